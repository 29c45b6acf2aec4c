// Writes ratios as decimals, of any length.
import big { Nat, NatDivision }
import ./ratio { Ratio }

// As a decimal if it has one that ends, and otherwise as a fraction.
pub fn exact(amount: Ratio) -> Text {
  // Each place cancels a two and a five, and the denominator has fewer of either than it has bits.
  places = amount.denominator().bit_length()
  units = in_units(amount, places)
  if units.remainder.is_zero() { with_point(units.quotient, places) } else { amount.written() }
}

// How many units of the last place the amount has, and what's left over.
fn in_units(amount: Ratio, places: Size) -> NatDivision {
  amount.numerator().mul(Nat.from_u64(10).pow(places)).div_rem(amount.denominator())
    else panic("a denominator isn't zero")
}

// Writes so many units of the last place, with no zeros at the end after the point.
fn with_point(units: Nat, places: Size) -> Text {
  digits = units.decimal().pad_start(places + 1, '0')
  point = digits.size - places
  (whole, fraction) = (digits[..point], digits[point..].trim_end_chars("0"))
  if fraction.is_empty() { whole } else { whole + "." + fraction }
}
