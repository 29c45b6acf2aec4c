// Reads the usual kind of line quickly. It gives up on any other, bad or not, and leaves that to
// parser.stet. It finds where the names are, but its caller has to check that they're valid.
import masks
import ./ledger { Page, Row }
import ./names { Span }
import ./numeral { blanks, number_at }
import ./quantity { Quantity }
import ./sources
import ./statement { Range }

// How many bytes have to follow a line's LF. They may be anything.
pub const padding = 128

const max_digits = 18
const powers_of_ten: List<Int> = List.filled_by(max_digits + 1, power => 10.pow(power))

// Each `end` is where the next part of the line begins.
data Digits { value: Int, end: Size }
data Number { top: Int, bottom: Int, end: Size }
data Amount { low: Number, high: Number }

spec fn Number.value(self) -> Quantity { Quantity { top: max(@top, 1), bottom: max(@bottom, 1) } }

// It's the number that's typed there, and one space follows it.
spec fn Number.is_at(self, text: [u8], start: Int) -> Bool {
  @top > 0
    and @bottom > 0
    and number_at(text, start) == numeral.Numeral { top: @top, bottom: @bottom, end: @end - 1 }
}

// It's one number, or two with "to" between them.
spec fn Amount.is_at(self, text: [u8], start: Int) -> Bool {
  @low.is_at(text, start)
    and if appears_at(text, "to ", @low.end) {
      @high.is_at(text, @low.end + 3)
    } else {
      @high == @low
    }
}

// Each term is above zero, and an amount that's one number has that for both ends.
spec fn Amount.is_valid(self) -> Bool {
  @low.top > 0
    and @low.bottom > 0
    and @high.top > 0
    and @high.bottom > 0
    and (@low.end != @high.end or @low == @high)
}

pub type Scanned { pub left: Span, pub right: Span, left_amount: Amount, right_amount: Amount }
  claim @left_amount.is_valid() and @right_amount.is_valid()

// Finds the next byte that's below a space or outside ASCII, which is usually the line's LF.
pub inline fn find_unusual(text: [u8], start: Size) -> Size {
  var at = start
  loop {
    block = text[at..at + 128]
    first = masks.bitmask_x64(k => i8.wrap(block[k]) < 0x20)
    second = masks.bitmask_x64(k => i8.wrap(block[64 + k]) < 0x20)
    if first | second != 0 {
      return at + first.trailing_zeros() + Int(first == 0) * second.trailing_zeros()
    }

    at += 128
  }
}

// The line is text with no stray line break, and its LF is at `end`.
pub inline fn scan(text: [u8], start: Size, end: Size) -> Scanned? {
  // Each amount is all that's between its name and the start of the line, or the "=".
  claim if result is some(scanned) {
    sign = text.skip(scanned.left.end, blanks)
    scanned.left_amount.is_at(text, text.skip(start, blanks))
      and scanned.left_amount.high.end == scanned.left.start
      and text.get(sign) == '='
      and scanned.right_amount.is_at(text, text.skip(sign + 1, blanks))
      and scanned.right_amount.high.end == scanned.right.start
  }

  left_amount =
    try scan_amount(text, if text[start] > ' ' { start } else { skip_blanks(text, start) })
  (left, after_equals) = try scan_name(text, left_amount.high.end, '=', end)
  right_amount = try scan_amount(text, after_equals)
  (right, source) = try scan_name(text, right_amount.high.end, '|', end)
  if text[source] >= 0x80 and is_no_source(text[source..end]) { return none }
  if may_have_equals(text, source, end) and sources.looks_like_statement(text[source..end]) {
    return none
  }

  Scanned { left, right, left_amount, right_amount }
}

// One look clears the usual source, which fits in a block.
inline fn may_have_equals(text: [u8], start: Size, end: Size) -> Bool {
  block = text[start..start + 64]
  start + masks.bitmask_x64(k => block[k] == '=').trailing_zeros() < end
}

pub inline fn Scanned.pack(self, edit page: Page) -> Row {
  // The row's range is the right amount divided by the left.
  claim page.packed(result) is some(range)
    and range.low.value() == @right_amount.low.value().per(@left_amount.high.value())
    and range.high.value() == @right_amount.high.value().per(@left_amount.low.value())
  claim page.rows == old page.rows and page.keeps_ranges(old page)

  (left, right) = (@left_amount, @right_amount)
  if left.low.end == left.high.end
      and (left.low.top | left.low.bottom | right.all_bits()) >> 31 == 0 {
    (a, b) = (right.low.top * left.low.bottom, right.low.bottom * left.low.top)
    (c, d) = (right.high.top * left.low.bottom, right.high.bottom * left.low.top)
    if (a | b | c | d) >> 32 == 0 {
      return Row { low_top: u32(a), low_bottom: u32(b), high_top: u32(c), high_bottom: u32(d) }
    }
  }

  page.pack(right.range().per(left.range()))
}

inline fn Amount.all_bits(self) -> Int { @low.top | @low.bottom | @high.top | @high.bottom }

inline fn Amount.range(self) -> Range {
  Range {
    low: :short(u64(@low.top), u64(@low.bottom)),
    high: :short(u64(@high.top), u64(@high.bottom)),
  }
}

// Returns what's before the sign, and where the text after it begins. There has to be some.
inline fn scan_name(text: [u8], start: Size, sign: u8, line_end: Size) -> (Span, Size)? {
  proved require not blanks.has(sign)
  claim if result is some((name, next)) {
    name.start == start
      and text[start] >= 'A'
      and name.end <= text.size
      and text.get(text.skip(name.end, blanks)) == sign
      and next == text.skip(text.skip(name.end, blanks) + 1, blanks)
  }

  if text[start] < 'A' { return none }

  var at = start
  loop {
    block = text[at..at + 32]
    found = masks.bitmask_x32(k => block[k] == sign)
    at += found.trailing_zeros()
    if at >= line_end { return none }
    if found != 0 { break }
  }

  if at == start { return none }
  around = text[at - 2..at + 3]
  if around[0] > ' ' and around[1] == ' ' and around[3] == ' ' and around[4] > ' ' {
    return (Span { start, end: at - 1 }, at + 2)
  }

  var end = at
  while is_blank(text[end - 1]) { end -= 1 }

  next = skip_blanks(text, at + 1)
  if text[next] > ' ' { (Span { start, end }, next) } else { none }
}

inline fn scan_amount(text: [u8], start: Size) -> Amount? {
  claim if result is some(amount) {
    amount.is_valid() and (amount.is_at(text, start) or is_blank_at(text, amount.high.end))
  }

  low = try scan_number(text, start)
  next = text[low.end..low.end + 3]
  if next.load_le16(0) != "to".bytes.load_le16(0) or next[2] is 'a'..='z' {
    return Amount { low, high: low }
  }

  if next[2] != ' ' { return none }

  high = try scan_number(text, low.end + 3)
  if i128(low.top) * high.bottom > i128(high.top) * low.bottom { return none }
  Amount { low, high }
}

spec fn is_blank_at(text: [u8], at: Int) -> Bool { text.get(at) is some(c) and blanks.has(c) }

// Reads a number and the space after it. If more blanks follow, so may the rest of a mixed number,
// and the caller has to give up.
inline fn scan_number(text: [u8], start: Size) -> Number? {
  claim if result is some(number) {
    number.top > 0
      and number.bottom > 0
      and number.end > start
      and (number.is_at(text, start) or is_blank_at(text, number.end))
  }

  first = try scan_digits(text, start)
  sign = text[first.end]
  if not text[first.end + 1].is_digit() {
    if sign != ' ' or first.value == 0 { return none }
    return Number { top: first.value, bottom: 1, end: first.end + 1 }
  }

  second = try scan_digits(text, first.end + 1)
  var top = first.value, bottom = second.value, end = second.end
  if sign != '/' {
    if sign == '.' {
      bottom = powers_of_ten[end - first.end - 1]
      proof table_has_powers(end - first.end - 1)
    } else {
      if sign != ' ' or text[end] != '/' { return none }
      third = try scan_digits(text, end + 1)
      if not (0 < second.value < third.value) { return none }
      (bottom, end) = (third.value, third.end)
    }

    top = try (try top.checked_mul(bottom)).checked_add(second.value)
  }

  if text[end] != ' ' or top == 0 or bottom == 0 { return none }
  Number { top, bottom, end: end + 1 }
}

proof fn table_has_powers(places: Int) {
  require 0 <= places <= max_digits
  claim powers_of_ten[places] == pow10(places)
}

spec fn Digits.are_at(self, text: [u8], start: Int) -> Bool {
  numeral.whole_at(text, start) == numeral.Numeral { top: @value, bottom: 1, end: @end }
}

// Reads up to seven digits at once, by joining neighbors in pairs, fours and eights.
inline fn scan_digits(text: [u8], start: Size) -> Digits? {
  claim if result is some(found) {
    found.are_at(text, start) and found.end - start <= max_digits
  }

  word = text.load_le64(start)
  count = count_digits(word)
  if count == 0 or count == 8 { return scan_many_digits(text, start) }

  value = join_digits(word, count)
  proof word_has_digits(text, start, count, value)
  Digits { value, end: start + count }
}

spec fn byte_of(word: u64, at: Int) -> u8 { u8.wrap(word >> (8 * (at & 7))) }

// How many of the word's bytes are digits, before the first that isn't.
inline fn count_digits(word: u64) -> Int {
  claim 0 <= result <= 8 and (result == 8 or not byte_of(word, result).is_digit())
  claim every at in 0..8 { at >= result or byte_of(word, at).is_digit() }

  digits = word ^ 0x3030_3030_3030_3030
  others = ((digits +% 0x7676_7676_7676_7676) | digits) & 0x8080_8080_8080_8080
  others.trailing_zeros() / 8
}

inline fn join_digits(word: u64, count: Int) -> Int {
  proved require 0 < count < 8 and every at in 0..8 { at >= count or byte_of(word, at).is_digit() }
  claim result == leading_value(word, count)

  digits = (word ^ 0x3030_3030_3030_3030) <<% (64 - 8 * count)
  pairs = ((digits *% (1 + (10 << 8))) >> 8) & 0x00ff_00ff_00ff_00ff
  fours = ((pairs *% (1 + (100 << 16))) >> 16) & 0x0000_ffff_0000_ffff
  Int((fours *% (1 + (10_000 << 32))) >> 32)
}

spec fn leading_value(word: u64, count: Int) -> Int {
  if count <= 0 {
    0
  } else {
    10 * leading_value(word, count - 1) + Int(byte_of(word, count - 1)) - 48
  }
}

proof fn word_has_digits(text: [u8], start: Int, count: Int, value: Int) {
  require 0 <= start, start + 8 <= text.size, 0 < count < 8

  spec word = text.load_le64(start)

  require not byte_of(word, count).is_digit(), value == leading_value(word, count)
  require every at in 0..8 { at >= count or byte_of(word, at).is_digit() }

  claim numeral.whole_at(text, start)
    == numeral.Numeral { top: value, bottom: 1, end: start + count }

  prove every at in 0..8 { byte_of(word, at) == text[start + at] }
  prove every done in 0..count + 1 {
    leading_value(word, done) == value_of_digits(text[start..start + done], 10)
  }

  numeral.whole_is_found(text, start, start + count, value)
}

inline fn scan_many_digits(text: [u8], start: Size) -> Digits? {
  proved require start <= text.size
  claim if result is some(found) {
    found.are_at(text, start) and found.end - start <= max_digits
  }

  var value = 0, end = start
  while text[end].is_digit() {
    invariant value == value_of_digits(text[start..end], 10)

    if end - start == max_digits { return none }
    value = 10 * value + Int(text[end] - '0')
    end += 1
  }

  if end == start { return none }
  Digits { value, end }
}

inline fn skip_blanks(text: [u8], start: Size) -> Size {
  claim start <= result < text.size and every at in start..result { is_blank(text[at]) }

  var at = start
  while is_blank(text[at]) { at += 1 }
  at
}

fn is_blank(byte: u8) -> Bool { byte == ' ' or byte == '\t' }

fn is_no_source(source: [u8]) -> Bool { sources.is_blank(source.utf8() else return true) }
