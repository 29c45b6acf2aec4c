// What a statement means. The claims about contradictions, ranges and settling all rest on this.
import ./quantity { Quantity }
import ./ratio { Ratio }

// Both ends are included.
pub data Range { low: Ratio, high: Ratio }

pub spec fn Range.has(self, value: Quantity) -> Bool {
  @low.value().is_at_most(value) and value.is_at_most(@high.value())
}

pub proof fn Range.has_either(self, value: Quantity, same: Quantity) {
  require value.equals(same)
  claim @has(value) == @has(same)
}

pub fn Range.is_exact(self) -> Bool { @low.compare(@high) == 0 }

pub fn Range.per(self, divisor: Range) -> Range {
  claim result.low.value() == @low.value().per(divisor.high.value())
  claim result.high.value() == @high.value().per(divisor.low.value())

  // Whichever amounts an author had in mind on the two sides, their ratio is allowed.
  claim every mine: Quantity {
    every theirs: Quantity {
      if @has(mine) and divisor.has(theirs) { result.has(mine.per(theirs)) }
    }
  } by {
    quantity.order_multiplies(@low.value(), mine, divisor.high.value().inverse(), theirs.inverse())
    quantity.order_multiplies(mine, @high.value(), theirs.inverse(), divisor.low.value().inverse())
  }

  Range { low: @low.times(divisor.high.inverse()), high: @high.times(divisor.low.inverse()) }
}

// Measures are numbered in the order that they're first named.
pub type Measure = u32

// Says that one `left` is some number of `right` that's within the range.
pub data Statement { left: Measure, right: Measure, range: Range }

// Whether it's true in a world where each measure has the size that's listed for it.
pub spec fn Statement.holds(self, sizes: [Quantity]) -> Bool {
  @range.has(ratio_in(sizes, @left, @right))
}

pub spec fn Statement.is_same_as(self, other: Statement) -> Bool {
  (@left, @right) == (other.left, other.right)
    and @range.low.value().equals(other.range.low.value())
    and @range.high.value().equals(other.range.high.value())
}

// How many of `to` make one `from`.
pub spec fn ratio_in(sizes: [Quantity], from: Measure, to: Measure) -> Quantity {
  size_in(sizes, from).per(size_in(sizes, to))
}

pub spec fn size_in(sizes: [Quantity], measure: Measure) -> Quantity {
  sizes.get(measure) else quantity.one()
}
