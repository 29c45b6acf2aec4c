// What a written number means. The claims of the code that reads and writes numbers all use this.
import big
import ./quantity { Quantity }

pub const digits = ascii_set("0123456789")
pub const blanks = ascii_set(" \t\n\r\u{c}")

// `end` is where the number's last digit ends. Either term may be zero.
pub spec data Numeral { top: Int, bottom: Int, end: Int }

pub spec fn Numeral.has_terms_of(self, value: Quantity) -> Bool {
  @top == value.top and @bottom == value.bottom
}

// The run of digits that begins here, as a whole number.
pub spec fn whole_at(text: [u8], start: Int) -> Numeral? {
  if not (0 <= start < text.size and digits.has(text[start])) { return none }
  end = text.skip(start, digits)
  Numeral { top: value_of_digits(text[start..end], 10), bottom: 1, end }
}

// The longest number that begins here, in the form 3, 7/2, 2.75 or 3 1/2.
pub spec fn number_at(text: [u8], start: Int) -> Numeral? {
  first = try whole_at(text, start)
  if text.get(first.end) == '/' {
    below = try whole_at(text, first.end + 1)
    return Numeral { top: first.top, bottom: below.top, end: below.end }
  }

  if text.get(first.end) == '.' {
    places = try whole_at(text, first.end + 1)
    scale = pow10(places.end - first.end - 1)
    return Numeral { top: first.top * scale + places.top, bottom: scale, end: places.end }
  }

  above = whole_at(text, text.skip(first.end, blanks)) else return first
  if text.get(above.end) != '/' { return first }
  below = try whole_at(text, above.end + 1)
  Numeral { top: first.top * below.top + above.top, bottom: below.top, end: below.end }
}

// The value of a text that's one number and nothing else.
pub spec fn value_of(text: [u8]) -> Quantity? {
  opaque

  found = try number_at(text, 0)
  if found.end != text.size or found.top <= 0 or found.bottom <= 0 { return none }
  Quantity { top: found.top, bottom: found.bottom }
}

pub spec fn spells(text: [u8], value: Quantity) -> Bool {
  value_of(text) is some(written) and written.equals(value)
}

pub spec fn are_digits(text: [u8]) -> Bool {
  text.size > 0 and every c in text { digits.has(c) }
}

pub spec fn spells_whole(text: [u8], value: Int) -> Bool {
  are_digits(text) and value_of_digits(text, 10) == value
}

// The word is there, and a blank or the end of the text follows it.
pub spec fn is_word_at(text: [u8], start: Int, word: [u8]) -> Bool {
  end = start + word.size
  0 <= start
    and end <= text.size
    and text[start..end] == word
    and (end == text.size or blanks.has(text[end]))
}

pub proof fn whole_is_found(text: [u8], start: Int, end: Int, value: Int) {
  require 0 <= start <= end <= text.size, spells_whole(text[start..end], value)
  require end == text.size or not digits.has(text[end])
  claim whole_at(text, start) == Numeral { top: value, bottom: 1, end }
}

// A word that's two runs of digits, with one sign between them.
pub proof fn pair_is_found(text: [u8], start: Int, word: [u8], first: [u8], second: [u8]) {
  require is_word_at(text, start, word), are_digits(first), are_digits(second)
  require word.size == first.size + 1 + second.size, not digits.has(word[first.size])
  require word[..first.size] == first, word[first.size + 1..] == second

  spec (middle, end) = (start + first.size, start + word.size)
  claim whole_at(text, start) == Numeral { top: value_of_digits(first, 10), bottom: 1, end: middle }
  claim whole_at(text, middle + 1) == Numeral { top: value_of_digits(second, 10), bottom: 1, end }
  claim text[middle] == word[first.size]
}

pub proof fn digits_join(high: [u8], low: [u8]) {
  claim value_of_digits(high + low, 10)
    == value_of_digits(high, 10) * pow10(low.size) + value_of_digits(low, 10)

  if low.size > 0 { digits_join(high, low[..low.size - 1]) }
}

pub proof fn zeros_are_zero(zeros: [u8]) {
  require every c in zeros { c == '0' }
  claim value_of_digits(zeros, 10) == 0
}

pub proof fn tens_are_powers(count: Int) {
  claim pow10(count) == big.power(10, count)
  claim pow10(count) == big.power(5, count) * big.power(2, count)

  if count > 0 { tens_are_powers(count - 1) }
}

pub proof fn skip_moves(text: [u8], start: Int, from: Int) {
  require 0 <= start, 0 <= from, start + from <= text.size
  claim start + text[start..].skip(from, blanks) == text.skip(start + from, blanks)
}
