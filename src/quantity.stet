// Positive fractions for claims, which say what statements mean. None of this is compiled.

pub spec data Quantity { top: Int, bottom: Int } where top > 0 and bottom > 0

pub spec fn one() -> Quantity { Quantity { top: 1, bottom: 1 } }

pub spec fn Quantity.times(self, other: Quantity) -> Quantity {
  Quantity { top: @top * other.top, bottom: @bottom * other.bottom }
}

pub spec fn Quantity.per(self, other: Quantity) -> Quantity {
  Quantity { top: @top * other.bottom, bottom: @bottom * other.top }
}

pub spec fn Quantity.inverse(self) -> Quantity { Quantity { top: @bottom, bottom: @top } }

pub spec fn Quantity.power(self, exponent: Int) -> Quantity {
  Quantity { top: @top.power(exponent), bottom: @bottom.power(exponent) }
}

// The exponent may be negative.
pub spec fn two_to(exponent: Int) -> Quantity {
  Quantity { top: 2.power(exponent), bottom: 2.power(-exponent) }
}

pub spec fn Quantity.is_at_most(self, other: Quantity) -> Bool {
  @top * other.bottom <= other.top * @bottom
}

// The same number, whatever its terms.
pub spec fn Quantity.equals(self, other: Quantity) -> Bool {
  @top * other.bottom == other.top * @bottom
}

pub proof fn order_is_transitive(a: Quantity, b: Quantity, c: Quantity) {
  claim if a.is_at_most(b) and b.is_at_most(c) { a.is_at_most(c) }
}

pub proof fn equals_keep_order(a: Quantity, like_a: Quantity, b: Quantity, like_b: Quantity) {
  require a.equals(like_a), b.equals(like_b)
  claim a.is_at_most(b) == like_a.is_at_most(like_b)
}

pub proof fn scaling_keeps_order(scale: Quantity, a: Quantity, b: Quantity) {
  claim scale.times(a).is_at_most(scale.times(b)) == a.is_at_most(b)
}

pub proof fn order_multiplies(a: Quantity, b: Quantity, c: Quantity, d: Quantity) {
  require a.is_at_most(b), c.is_at_most(d)
  claim a.times(c).is_at_most(b.times(d))
}

// If x / y <= a and y / z <= b, then x / z <= a b.
pub proof fn bounds_multiply(x: Quantity, y: Quantity, z: Quantity, a: Quantity, b: Quantity) {
  require x.per(y).is_at_most(a), y.per(z).is_at_most(b)
  claim x.per(z).is_at_most(a.times(b))

  order_multiplies(x.per(y), a, y.per(z), b)
}

// If a = b / c and b = d, then a c = d.
pub proof fn division_undoes(a: Quantity, b: Quantity, c: Quantity, d: Quantity) {
  require a.equals(b.per(c)), b.equals(d)
  claim a.times(c).equals(d)
}

pub proof fn power_keeps_order(a: Quantity, b: Quantity, exponent: Int) {
  require exponent >= 0
  claim if a.is_at_most(b) { a.power(exponent).is_at_most(b.power(exponent)) }
  claim if exponent > 0 and a.power(exponent).is_at_most(b.power(exponent)) { a.is_at_most(b) }

  power_of_product(a.top, b.bottom, exponent)
  if a.is_at_most(b) {
    power_grows_with_base(a.top * b.bottom, b.top * a.bottom, exponent)
  } else if exponent > 0 {
    power_grows_strictly(b.top * a.bottom, a.top * b.bottom, exponent)
  }
}

proof fn power_grows_strictly(low: Int, high: Int, exponent: Int) {
  require 0 < low < high, exponent > 0
  claim low.power(exponent) < high.power(exponent)
}

pub proof fn powers_multiply(a: Quantity, b: Quantity, exponent: Int) {
  claim a.times(b).power(exponent) == a.power(exponent).times(b.power(exponent))

  power_of_product(a.top, b.top, exponent)
  power_of_product(a.bottom, b.bottom, exponent)
}

pub proof fn exponents_add(base: Quantity, m: Int, n: Int) {
  require m >= 0, n >= 0
  claim base.power(m + n) == base.power(m).times(base.power(n))

  power_of_sum(base.top, m, n)
  power_of_sum(base.bottom, m, n)
}

pub proof fn exponents_multiply(base: Quantity, m: Int, n: Int) {
  require m >= 0, n >= 0
  claim base.power(m).power(n) == base.power(m * n)

  power_of_power(base.top, m, n)
}

pub proof fn twos_multiply(m: Int, n: Int) {
  claim two_to(m).times(two_to(n)).equals(two_to(m + n))

  (up, down) = (max(m, 0) + max(n, 0), max(-m, 0) + max(-n, 0))
  power_of_sum(2, max(m, 0), max(n, 0))
  power_of_sum(2, max(-m, 0), max(-n, 0))
  power_of_sum(2, up, max(-m - n, 0))
  power_of_sum(2, down, max(m + n, 0))
}

pub proof fn twos_keep_order(m: Int, n: Int) {
  claim two_to(m).is_at_most(two_to(n)) == (m <= n)

  twos_grow(max(m, 0) + max(-n, 0), max(n, 0) + max(-m, 0))
  twos_grow(max(n, 0) + max(-m, 0), max(m, 0) + max(-n, 0))
}

proof fn twos_grow(m: Int, n: Int) {
  claim if 0 <= m < n { 2.power(m) < 2.power(n) }
}
