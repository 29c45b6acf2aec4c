// Writes ratios as decimals, of any length.
import big { Nat, NatDivision }
import ./ratio { Ratio }

pub type Direction = down | up

// As a decimal if it has one that ends, and otherwise as a fraction.
pub fn exact(amount: Ratio) -> Text {
  // Each place cancels a two and a five, and the denominator has fewer of either than it has bits.
  places = amount.denominator().bit_length()
  units = in_units(amount, places)
  if units.remainder.is_zero() { with_point(units.quotient, places) } else { amount.written() }
}

// An amount that's less than 1 in the last place takes more places, so it's never rounded to zero.
pub fn rounded(amount: Ratio, places: Size, direction: Direction) -> Text {
  last = max(places, first_place(amount))
  NatDivision { quotient, remainder } = in_units(amount, last)
  is_raised = direction == :up and not remainder.is_zero()
  with_point(if is_raised { quotient.add(Nat.from_u64(1)) } else { quotient }, last)
}

// The fewest places that reach a digit other than 0.
fn first_place(amount: Ratio) -> Size {
  // They're the fewest for which 10^places exceeds (denominator - 1) / numerator.
  below = amount.denominator().checked_sub(Nat.from_u64(1)) else panic("a denominator isn't zero")
  times = (below.div_rem(amount.numerator()) else panic("a numerator isn't zero")).quotient
  if times.is_zero() { 0 } else { times.decimal().size }
}

// How many units of the last place the amount has, and what's left over.
fn in_units(amount: Ratio, places: Size) -> NatDivision {
  amount.numerator().mul(Nat.from_u64(10).pow(places)).div_rem(amount.denominator())
    else panic("a denominator isn't zero")
}

// Writes so many units of the last place, with no zeros at the end after the point.
fn with_point(units: Nat, places: Size) -> Text {
  digits = units.decimal().pad_start(places + 1, '0')
  point = digits.size - places
  (whole, fraction) = (digits[..point], digits[point..].trim_end_chars("0"))
  if fraction.is_empty() { whole } else { whole + "." + fraction }
}
