// Reads one line, such as "2 barrel = 70 to 72 1/2 gallon | Ann, The Salt Road, ch. 2".
import big { Nat }
import system
import ./naming
import ./numeral { number_at }
import ./ratio { Ratio }
import ./sources
import ./statement { Range }

const spaces = ascii_set(" \t")
const byte_order_mark = "\u{feff}"
const ascii_line_breaks = ascii_set("\r\u{b}\u{c}")

// A statement whose measures have yet to be numbered.
pub data Parsed { left: Str, right: Str, range: Range }

pub table Problem  | message: Str {
  not_utf8         | "the line isn't UTF-8"
  stray_line_break | "the line has a line break inside it: end lines with LF or CR LF"
  no_source        | "expected \"|\" and a source after the statement"
  no_equals        | "expected one \"=\", as in \"1 league = 3 mile\""
  bad_number       | "expected a number, such as 3, 2.75, 7/2 or 3 1/2"
  zero             | "a number or a denominator can't be zero"
  backward_range   | "a range has to give its smaller end first"
  bad_name         | "expected the name of a measure: words that each begin with a letter"
  amount_in_name   | "a name can't have the word \"and\", \"or\" or \"to\": write the amount in figures, or join the words with hyphens"
  second_statement | "the source looks like a second statement: put each on a line of its own"
}

// Returns none for a comment or a blank line.
pub fn parse_line(line: [u8]) -> Parsed? {
  text = trim_line(line).utf8() else fail Problem.not_utf8
  if has_line_break(text) { fail Problem.stray_line_break }
  if is_ignored(text) { none } else { parse(text) }
}

// Joining files can put a byte order mark before the text of any line, where it counts as a space.
pub fn trim_line(line: [u8]) -> [u8] {
  var text = line.trim()
  while text.strip_prefix(byte_order_mark) is some(rest) { text = rest.trim_start() }
  text
}

pub fn is_ignored(trimmed_line: [u8]) -> Bool { trimmed_line.is_empty() or trimmed_line[0] == '#' }

// Whether a line may contain these bytes.
pub fn is_text(bytes: [u8]) -> Bool { bytes.utf8() is some(text) and not has_line_break(text) }

// An editor shows these as new lines, so they could hide a statement in a source or a comment.
fn has_line_break(text: Str) -> Bool {
  text.find_in(ascii_line_breaks) is not none
    or (not text.is_ascii() and text.chars.any(c => c is '\u{85}' | '\u{2028}' | '\u{2029}'))
}

pub fn parse(line: Str) -> Parsed {
  // The range is the right side's amount divided by the left's.
  claim if succeeds {
    line.bytes.cut('|').0.cut('=') is (before, some(after)) and any divisor: Range {
      any dividend: Range {
        is_side(before, divisor, result.left)
          and is_side(after, dividend, result.right)
          and result.range.low.value() == dividend.low.value().per(divisor.high.value())
          and result.range.high.value() == dividend.high.value().per(divisor.low.value())
      }
    }
  }

  (equation, some(source)) = line.cut('|') else fail Problem.no_source
  if sources.is_blank(source) { fail Problem.no_source }
  (left_side, some(right_side)) = equation.cut('=') else fail Problem.no_equals
  if right_side.has('=') { fail Problem.no_equals }

  (left_amount, left) = parse_side(left_side)
  (right_amount, right) = parse_side(right_side)
  if sources.looks_like_statement(source) { fail Problem.second_statement }
  Parsed { left, right, range: right_amount.per(left_amount) }
}

// The amount before the first name, in a line that `parse` accepts.
pub fn left_amount(line: Str) -> Range {
  (parse_side(line.cut('=').0) catch _ { panic("the line is a statement") }).0
}

// The side is this amount, and then this name.
spec fn is_side(side: [u8], amount: Range, name: [u8]) -> Bool {
  rest = after_number(side.trim(), amount.low) else return false
  if rest.starts_with("to") and (rest.size == 2 or spaces.has(rest[2])) {
    after_number(rest[rest.skip(2, numeral.blanks)..], amount.high) == name
  } else {
    amount.high == amount.low and rest == name
  }
}

// Reads an amount and a name, such as "3 to 4 sea mile".
fn parse_side(side: Str) -> (Range, Str) {
  claim if succeeds { is_side(side, result.0, result.1) }

  (low, after_low) = parse_number(side.trim())
  (word, after_word) = first_word(after_low)
  if word != "to" { return (Range { low, high: low }, checked_name(after_low)) }

  (high, name) = parse_number(after_word)
  if low.compare(high) > 0 { fail Problem.backward_range }
  (Range { low, high }, checked_name(name))
}

// What follows the number that the text begins with, or none if that isn't just this number.
spec fn after_number(text: [u8], value: Ratio) -> [u8]? {
  typed = try number_at(text, 0)
  if not typed.has_terms_of(value.value()) { return none }
  text[text.skip(typed.end, numeral.blanks)..]
}

// Returns the number at the start of the text, and what follows it.
fn parse_number(text: Str) -> (Ratio, Str) {
  claim if succeeds { after_number(text, result.0) == result.1.bytes }

  (word, rest) = first_word(text)
  (next_word, after_next) = first_word(rest)
  if next_word.has('/') and next_word[0].is_digit() {
    value = parse_mixed(word, next_word)
    proof numeral.whole_is_found(text, 0, word.size, value_of_digits(word, 10))
    proof if next_word.bytes.cut('/') is (above, some(below)) {
      numeral.pair_is_found(text, text.size - rest.size, next_word, above, below)
    }

    proof numeral.skip_moves(text, text.size - rest.size, next_word.size)
    return (value, after_next)
  }

  if word.cut('/') is (top, some(bottom)) {
    value = parse_whole(top).times(parse_whole(bottom).inverse())
    proof numeral.pair_is_found(text, 0, word, top, bottom)
    return (value, rest)
  }

  if word.cut('.') is (whole, some(places)) {
    value = parse_decimal(whole, places)
    proof numeral.pair_is_found(text, 0, word, whole, places)
    return (value, rest)
  }

  value = parse_whole(word)

  (value, rest)
}

fn parse_whole(text: Str) -> Ratio {
  claim if succeeds {
    numeral.spells_whole(text, result.top()) and result.bottom() == 1
  }

  if text.to_u64() is some(number) and number > 0 { return :short(number, 1) }
  ratio.of(parse_digits(text), Nat.from_u64(1)) else fail Problem.zero
}

fn parse_decimal(whole: Str, places: Str) -> Ratio {
  claim if succeeds {
    numeral.are_digits(whole)
      and numeral.are_digits(places)
      and result.bottom() == pow10(places.size)
      and result.top()
        == value_of_digits(whole, 10) * pow10(places.size) + value_of_digits(places, 10)
  }

  if whole.is_empty() or places.is_empty() { fail Problem.bad_number }
  proof numeral.digits_join(whole, places)
  proof numeral.tens_are_powers(places.size)
  ratio.of(parse_digits(whole + places), Nat.from_u64(10).pow(places.size)) else fail Problem.zero
}

fn parse_mixed(whole: Str, fraction: Str) -> Ratio {
  claim if succeeds {
    numeral.are_digits(whole)
      and fraction.bytes.cut('/') is (above, some(below))
      and numeral.are_digits(above)
      and numeral.spells_whole(below, result.bottom())
      and result.top() == value_of_digits(whole, 10) * result.bottom() + value_of_digits(above, 10)
  }

  (top, some(bottom)) = fraction.cut('/') else fail Problem.bad_number
  numerator = parse_digits(top)
  denominator = parse_digits(bottom)
  if numerator.is_zero() or denominator.is_zero() { fail Problem.zero }

  // "1 500/3" is likelier to be 1500/3 with a space for its thousands than a mixed number.
  if numerator.compare(denominator) >= 0 { fail Problem.bad_number }
  ratio.of(parse_digits(whole).mul(denominator).add(numerator), denominator)
    else panic("neither term is zero")
}

fn parse_digits(text: Str) -> Nat {
  claim if succeeds { numeral.spells_whole(text, result.value()) }

  Nat.parse_decimal(text, system.no_limit) else fail Problem.bad_number
}

fn first_word(text: Str) -> (Str, Str) {
  claim numeral.is_word_at(text, 0, result.0)
  claim every c in result.0.bytes { not spaces.has(c) }
  claim result.0.size == text.size or spaces.has(text[result.0.size])
  claim result.1.bytes == text.bytes[text.bytes.skip(result.0.size, numeral.blanks)..]

  end = text.find_in(spaces) else text.size
  (text[..end], text[end..].trim_start())
}

fn checked_name(name: Str) -> Str {
  if not naming.is_words(name) { fail Problem.bad_name }
  if naming.has_word_of_amount(name) { fail Problem.amount_in_name }
  name
}
