// Writes ratios as decimals, of any length.
import big { Nat, NatDivision }
import ./numeral
import ./quantity { Quantity }
import ./ratio { Ratio }

pub type Direction = down | up

// As a decimal if it has one that ends, and otherwise as a fraction.
pub fn exact(amount: Ratio) -> Text {
  claim numeral.spells(result, amount.value())

  // Each place cancels a two and a five, and the denominator has fewer of either than it has bits.
  places = amount.denominator().bit_length()
  units = in_units(amount, places)
  if units.remainder.is_zero() { with_point(units.quotient, places) } else { amount.written() }
}

// The amount is at least 1 in this place.
spec fn reaches(amount: Quantity, place: Int) -> Bool { amount.bottom <= amount.top * pow10(place) }

// It's the place that was asked for, or else the first that the amount reaches.
spec fn is_last_place(last: Int, amount: Quantity, places: Int) -> Bool {
  reaches(amount, last) and (last == places or (last > places and not reaches(amount, last - 1)))
}

// So many units of the last place.
spec data Fixed { units: Int, places: Int } where units > 0

spec fn Fixed.value(self) -> Quantity { Quantity { top: @units, bottom: pow10(@places) } }

// It's less than one unit from the amount, and not on the wrong side.
spec fn Fixed.is_next_to(self, amount: Quantity, direction: Direction) -> Bool {
  excess = @units * amount.bottom - amount.top * pow10(@places)
  if direction == :up { 0 <= excess < amount.bottom } else { -amount.bottom < excess <= 0 }
}

pub spec fn is_rounded(text: [u8], amount: Quantity, places: Int, direction: Direction) -> Bool {
  any near: Fixed {
    is_last_place(near.places, amount, places)
      and near.is_next_to(amount, direction)
      and numeral.spells(text, near.value())
  }
}

pub data Rounded { text: Text, is_exact: Bool }

// An amount that's less than 1 in the last place takes more places, so it's never rounded to zero.
pub fn rounded(amount: Ratio, places: Size, direction: Direction) -> Rounded {
  claim is_rounded(result.text, amount.value(), places, direction)
  claim result.is_exact == numeral.spells(result.text, amount.value())
  claim if amount.top() * pow10(places) % amount.bottom() == 0 {
    numeral.spells(result.text, amount.value())
  }

  claim numeral.value_of(result.text) is some(written) and match direction {
    :down => written.is_at_most(amount.value())
    :up => amount.value().is_at_most(written)
  }

  first = first_place(amount)
  last = max(places, first)
  NatDivision { quotient, remainder } = in_units(amount, last)
  is_raised = direction == :up and not remainder.is_zero()
  units = if is_raised { quotient.add(Nat.from_u64(1)) } else { quotient }
  proof last_place_is_later(amount.value(), first, places)
  spec near = Fixed { units: units.value(), places: last }
  proof nothing_is_lost(near, amount.value(), places, direction)
  Rounded { text: with_point(units, last), is_exact: remainder.is_zero() }
}

// The fewest places that reach a digit other than 0.
fn first_place(amount: Ratio) -> Size {
  claim is_last_place(result, amount.value(), 0)

  // They're the fewest for which 10^places exceeds (denominator - 1) / numerator.
  below = amount.denominator().checked_sub(Nat.from_u64(1)) else panic("a denominator isn't zero")
  times = (below.div_rem(amount.numerator()) else panic("a numerator isn't zero")).quotient
  proof digits_are_counted(times.value())
  if times.is_zero() { 0 } else { times.decimal().size }
}

// How many units of the last place the amount has, and what's left over.
fn in_units(amount: Ratio, places: Size) -> NatDivision {
  claim result.quotient.value() * amount.bottom() + result.remainder.value()
    == amount.top() * pow10(places)
  claim result.remainder.value() < amount.bottom()

  proof numeral.tens_are_powers(places)
  amount.numerator().mul(Nat.from_u64(10).pow(places)).div_rem(amount.denominator())
    else panic("a denominator isn't zero")
}

// Writes so many units of the last place, with no zeros at the end after the point.
fn with_point(units: Nat, places: Size) -> Text {
  claim if units.value() > 0 {
    numeral.spells(result, Fixed { units: units.value(), places }.value())
  }

  digits = units.decimal().pad_start(places + 1, '0')
  point = digits.size - places
  (whole, fraction) = (digits[..point], digits[point..].trim_end_chars("0"))
  proof padding_adds_nothing(units.value(), places + 1)
  proof point_divides(digits, whole, fraction, places)
  if fraction.is_empty() { whole } else { whole + "." + fraction }
}

proof fn digits_are_counted(number: Int) {
  require number >= 0
  claim number < pow10(decimal(number).size)
  claim number == 0 or pow10(decimal(number).size - 1) <= number

  if number >= 10 { digits_are_counted(number / 10) }
}

proof fn last_place_is_later(amount: Quantity, first: Int, places: Int) {
  require is_last_place(first, amount, 0), places >= 0
  claim is_last_place(max(places, first), amount, places)
}

// If the places that were asked for can hold the amount, the decimal next to it is the amount.
proof fn nothing_is_lost(near: Fixed, amount: Quantity, places: Int, direction: Direction) {
  require is_last_place(near.places, amount, places), near.is_next_to(amount, direction)
  claim if amount.top * pow10(places) % amount.bottom == 0 { near.value().equals(amount) }

  // An amount that they hold is at least 1 in the last of them, so it was given no more.
  if near.places > places { pow10_grows(places, near.places - 1) }
}

proof fn padding_adds_nothing(number: Int, width: Int) {
  require number >= 0

  spec padded = decimal(number).pad_start(width, '0')
  claim numeral.spells_whole(padded, number)

  zeros = padded[..padded.size - decimal(number).size]
  numeral.zeros_are_zero(zeros)
  numeral.digits_join(zeros, decimal(number))
}

proof fn point_divides(digits: [u8], whole: [u8], fraction: [u8], places: Int) {
  require numeral.are_digits(digits), 0 <= fraction.size <= places < digits.size
  require whole == digits[..digits.size - places]
  require fraction == digits[whole.size..whole.size + fraction.size]
  require every c in digits[whole.size + fraction.size..] { c == '0' }

  spec units = value_of_digits(digits, 10)
  spec text = if fraction.is_empty() { whole } else { whole + "." + fraction }
  claim if units > 0 { numeral.spells(text, Fixed { units, places }.value()) }

  zeros = digits[whole.size + fraction.size..]
  numeral.zeros_are_zero(zeros)
  numeral.digits_join(whole + fraction, zeros)
  pow10_of_sum(fraction.size, zeros.size)
  top = value_of_digits(whole + fraction, 10)
  prove units == top * pow10(zeros.size)
  if units > 0 {
    if fraction.is_empty() {
      numeral.whole_is_found(text, 0, text.size, top)
    } else {
      numeral.pair_is_found(text, 0, text, whole, fraction)
    }
  }
}
