// Positive fractions for claims, which say what statements mean. None of this is compiled.

pub spec data Quantity { top: Int, bottom: Int } where top > 0 and bottom > 0

pub spec fn one() -> Quantity { Quantity { top: 1, bottom: 1 } }

pub spec fn Quantity.times(self, other: Quantity) -> Quantity {
  Quantity { top: @top * other.top, bottom: @bottom * other.bottom }
}

pub spec fn Quantity.per(self, other: Quantity) -> Quantity {
  Quantity { top: @top * other.bottom, bottom: @bottom * other.top }
}

pub spec fn Quantity.inverse(self) -> Quantity { Quantity { top: @bottom, bottom: @top } }

pub spec fn Quantity.is_at_most(self, other: Quantity) -> Bool {
  @top * other.bottom <= other.top * @bottom
}

// The same number, whatever its terms.
pub spec fn Quantity.equals(self, other: Quantity) -> Bool {
  @top * other.bottom == other.top * @bottom
}

pub proof fn order_is_transitive(a: Quantity, b: Quantity, c: Quantity) {
  claim if a.is_at_most(b) and b.is_at_most(c) { a.is_at_most(c) }
}

pub proof fn order_multiplies(a: Quantity, b: Quantity, c: Quantity, d: Quantity) {
  require a.is_at_most(b), c.is_at_most(d)
  claim a.times(c).is_at_most(b.times(d))
}

// If x / y <= a and y / z <= b, then x / z <= a b.
pub proof fn bounds_multiply(x: Quantity, y: Quantity, z: Quantity, a: Quantity, b: Quantity) {
  require x.per(y).is_at_most(a), y.per(z).is_at_most(b)
  claim x.per(z).is_at_most(a.times(b))

  order_multiplies(x.per(y), a, y.per(z), b)
  order_is_transitive(x.per(z), x.per(y).times(y.per(z)), a.times(b))
}

pub proof fn equals_divide(a: Quantity, b: Quantity, c: Quantity, d: Quantity) {
  require a.equals(b), c.equals(d)
  claim a.per(c).equals(b.per(d))
}

// If a = b / c and b = d, then a c = d.
pub proof fn division_undoes(a: Quantity, b: Quantity, c: Quantity, d: Quantity) {
  require a.equals(b.per(c)), b.equals(d)
  claim a.times(c).equals(d)
}
