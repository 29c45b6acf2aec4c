// Sizes that may be too long to write down. Each is a fraction of an earlier one.
//
// Two are compared as the search compares chains, by logarithms, then leading bits, and then in
// full. But here the answer is proved to be exact.
import ./leading
import ./logarithm { Bounds }
import ./quantity { Quantity }
import ./ratio { Ratio }

pub type Unit = u32
pub const base: Unit = 0  // its size is 1

data Definition { parent: Unit, factor: Ratio, estimate: leading.Fraction }

pub type Units { all: List<Definition>, logs: List<Bounds> }
  claim @all.size == @logs.size
  claim every unit, own in @all {
    @logs[unit].hold(own.estimate.exact) and (unit == base or is_derived(@all, unit))
  }

spec fn is_derived(all: [Definition], unit: Int) -> Bool {
  all.get(unit) is some(own)
    and own.parent < unit
    and own.estimate.exact == all[own.parent].estimate.exact.times(own.factor.value())
}

pub spec fn Units.value_of(self, unit: Unit) -> Quantity {
  if @all.get(unit) is some(own) { own.estimate.exact } else { quantity.one() }
}

pub fn Units.new() -> Units {
  Units {
    all: [Definition { parent: base, factor: ratio.one, estimate: leading.of(ratio.one) }],
    logs: [logarithm.of(ratio.one)],
  }
}

// Defines a unit that's `factor` times its parent.
pub fn Units.add(edit self, parent: Unit, factor: Ratio) -> Unit {
  claim @value_of(result) == (old self).value_of(parent).times(factor.value())

  estimate = @all[parent].estimate.times(leading.of(factor))
  @logs.push(@logs[parent].plus(logarithm.of(factor)))
  @all.push(Definition { parent, factor, estimate })
  Unit(@all.size - 1)
}

// Whether one `first` is at most `factor` of `second`.
pub fn Units.is_at_most(self, first: Unit, factor: Ratio, second: Unit) -> Bool {
  claim result == @value_of(first).is_at_most(@value_of(second).times(factor.value()))

  by_logs = @logs[second].plus(logarithm.of(factor)).compare(@logs[first])
  if by_logs != :too_close { return by_logs == :not_less }

  // Each step of a search's tree is a tie between a unit and its parent.
  if first != base and @all[first].parent == second {
    proof quantity.scaling_keeps_order(
      @value_of(second),
      @all[first].factor.value(),
      factor.value(),
    )
    return @all[first].factor.compare(factor) <= 0
  }

  if second != base and @all[second].parent == first {
    proof quantity.scaling_keeps_order(
      @value_of(first),
      quantity.one(),
      @all[second].factor.value().times(factor.value()),
    )
    return @all[second].factor.inverse().compare(factor) <= 0
  }

  by_bits = @all[second].estimate.times(leading.of(factor)).compare(@all[first].estimate)
  if by_bits != :too_close { return by_bits == :not_less }

  @is_exactly_at_most(first, factor, second)
}

// Multiplies out the definitions that the two units don't share.
fn Units.is_exactly_at_most(self, first: Unit, factor: Ratio, second: Unit) -> Bool {
  claim result == @value_of(first).is_at_most(@value_of(second).times(factor.value()))

  var mine = first, theirs = second
  var my_factors = List<Ratio>(), their_factors: List<Ratio> = [factor]
  while mine != theirs {
    invariant @value_of(first) == @value_of(mine).times(ratio.product_of(my_factors))
    invariant @value_of(second).times(factor.value())
      == @value_of(theirs).times(ratio.product_of(their_factors))

    if mine > theirs {
      my_factors.push(@all[mine].factor)
      mine = @all[mine].parent
    } else {
      their_factors.push(@all[theirs].factor)
      theirs = @all[theirs].parent
    }
  }

  (left, right) = (ratio.product(my_factors), ratio.product(their_factors))
  proof quantity.equals_keep_order(
    left.value(),
    ratio.product_of(my_factors),
    right.value(),
    ratio.product_of(their_factors),
  )
  proof quantity.scaling_keeps_order(
    @value_of(mine),
    ratio.product_of(my_factors),
    ratio.product_of(their_factors),
  )
  left.compare(right) <= 0
}
