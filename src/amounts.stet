// Writes the amounts in a line of advice, as fractions or in decimals.
import ./decimals
import ./numeral
import ./quantity { Quantity }
import ./ratio { Ratio }
import ./statement { Range }

// The amounts in "`count` league = `low` to `high` mile". There's no `high` if it equals `low`.
pub data Amounts { count: Text, low: Text, high: Text? }

// This much of the right measure is between the ends, as they read back.
spec fn Amounts.allow(self, amount: Quantity) -> Bool {
  numeral.value_of(@low) is some(least)
    and numeral.value_of(@high else @low) is some(most)
    and least.is_at_most(amount)
    and amount.is_at_most(most)
}

// They read back as the very range, scaled by the count.
spec fn Amounts.are_exact(self, range: Range, scale: Quantity) -> Bool {
  numeral.spells(@count, scale)
    and numeral.spells(@low, range.low.value().times(scale))
    and numeral.spells(@high else @low, range.high.value().times(scale))
}

// What would fit, and the exact amounts that it was rounded from, if it was.
pub data Advice { fit: Amounts, unrounded: Amounts? }

// Rounded advice never passes for exact advice, and the exact advice is never given twice.
spec fn Advice.discloses_rounding(self, range: Range, scale: Quantity) -> Bool {
  match @unrounded {
    none => @fit.are_exact(range, scale)
    some(exact) => exact.are_exact(range, scale) and not @fit.are_exact(range, scale)
  }
}

// The amounts are in decimals if there are `places`.
pub fn write(range: Range, typed: Range, places: Size?) -> Advice {
  claim result.discloses_rounding(range, scale_of(typed))
  claim places is not none or result.unrounded is none

  wanted = places else return Advice { fit: in_fractions(range, typed), unrounded: none }
  in_decimals(range, typed, wanted)
}

// Writes a range with the left amount that was typed, or with 1 if that wasn't a single value.
fn in_fractions(range: Range, typed: Range) -> Amounts {
  claim result.are_exact(range, scale_of(typed))

  count = count_for(typed)
  prove if range.low.value().equals(range.high.value()) {
    range.low.value().times(count.value()).equals(range.high.value().times(count.value()))
  }

  Amounts {
    count: count.written(),
    low: range.low.times(count).written(),
    high: if range.is_exact() { none } else { range.high.times(count).written() },
  }
}

// The same in decimals. The ends are rounded outward, even those of a single value, since a range
// that lost any of its values could contradict the kept statements or the other advice.
fn in_decimals(range: Range, typed: Range, places: Size) -> Advice {
  spec scale = scale_of(typed)
  claim numeral.spells(result.fit.count, scale)
  claim decimals.is_rounded(result.fit.low, range.low.value().times(scale), places, :down)
  claim decimals.is_rounded(
    result.fit.high else result.fit.low,
    range.high.value().times(scale),
    places,
    :up,
  )
  claim result.discloses_rounding(range, scale)

  // Rounding can't cause a contradiction: what's printed allows all that the exact range does.
  claim every value: Quantity {
    if range.has(value) { result.fit.allow(value.times(scale)) }
  }

  count = count_for(typed)
  low = decimals.rounded(range.low.times(count), places, :down)
  high = decimals.rounded(range.high.times(count), places, :up)
  fit = Amounts {
    count: decimals.exact(count),
    low: low.text,
    high: if high.text == low.text { none } else { high.text },
  }

  prove every value: Quantity {
    if range.has(value) { fit.allow(value.times(scale)) }
  } by {
    wider_ends_allow(fit, range, scale, value)
  }

  Advice {
    fit,
    unrounded: if low.is_exact and high.is_exact { none } else { in_fractions(range, typed) },
  }
}

proof fn wider_ends_allow(fit: Amounts, range: Range, scale: Quantity, value: Quantity) {
  spec (low, high) = (range.low.value().times(scale), range.high.value().times(scale))

  require numeral.value_of(fit.low) is some(least) and least.is_at_most(low)
  require numeral.value_of(fit.high else fit.low) is some(most) and high.is_at_most(most)

  claim if range.has(value) { fit.allow(value.times(scale)) }

  quantity.scaling_keeps_order(scale, range.low.value(), value)
  quantity.scaling_keeps_order(scale, value, range.high.value())
}

spec fn scale_of(typed: Range) -> Quantity {
  if typed.low.value().equals(typed.high.value()) { typed.low.value() } else { quantity.one() }
}

fn count_for(typed: Range) -> Ratio {
  if typed.is_exact() { typed.low } else { ratio.one }
}
