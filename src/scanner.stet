// Reads the usual kind of line quickly. It gives up on any other, bad or not, and leaves that to
// statement.stet. It finds where the names are, but its caller has to check that they're valid.
import masks
import ./ledger { Page, Row }
import ./names { Span }
import ./statement { Range }

// How many bytes have to follow a line's LF. They may be anything.
pub const padding = 128

const max_digits = 18
const powers_of_ten: List<Int> = List.filled_by(max_digits + 1, power => 10.pow(power))

// Each `end` is where the next part of the line begins.
data Digits { value: Int, end: Size }
data Number { top: Int, bottom: Int, end: Size }
data Amount { low: Number, high: Number }

pub type Scanned { pub left: Span, pub right: Span, left_amount: Amount, right_amount: Amount }

// Finds the next byte that's below a space or outside ASCII, which is usually the line's LF.
pub inline fn find_unusual(text: [u8], start: Size) -> Size {
  var at = start
  loop {
    block = text[at..at + 128]
    first = masks.bitmask_x64(k => i8.wrap(block[k]) < 0x20)
    second = masks.bitmask_x64(k => i8.wrap(block[64 + k]) < 0x20)
    if first | second != 0 {
      return at + first.trailing_zeros() + Int(first == 0) * second.trailing_zeros()
    }

    at += 128
  }
}

// The line is text with no stray line break, and its LF is at `end`.
pub inline fn scan(text: [u8], start: Size, end: Size) -> Scanned? {
  left_amount =
    try scan_amount(text, if text[start] > ' ' { start } else { skip_blanks(text, start) })
  (left, after_equals) = try scan_name(text, left_amount.high.end, '=', end)
  right_amount = try scan_amount(text, after_equals)
  (right, source) = try scan_name(text, right_amount.high.end, '|', end)
  if text[source] >= 0x80 and is_only_space(text[source..end]) { return none }
  Scanned { left, right, left_amount, right_amount }
}

pub inline fn Scanned.pack(self, edit page: Page) -> Row {
  (left, right) = (@left_amount, @right_amount)
  if left.low.end == left.high.end
      and (left.low.top | left.low.bottom | right.all_bits()) >> 31 == 0 {
    (a, b) = (right.low.top * left.low.bottom, right.low.bottom * left.low.top)
    (c, d) = (right.high.top * left.low.bottom, right.high.bottom * left.low.top)
    if (a | b | c | d) >> 32 == 0 {
      return Row { low_top: u32(a), low_bottom: u32(b), high_top: u32(c), high_bottom: u32(d) }
    }
  }

  page.pack(right.range().per(left.range()))
}

inline fn Amount.all_bits(self) -> Int { @low.top | @low.bottom | @high.top | @high.bottom }

inline fn Amount.range(self) -> Range {
  Range {
    low: :short(u64(@low.top), u64(@low.bottom)),
    high: :short(u64(@high.top), u64(@high.bottom)),
  }
}

// Returns what's before the sign, and where the text after it begins. There has to be some.
inline fn scan_name(text: [u8], start: Size, sign: u8, line_end: Size) -> (Span, Size)? {
  if text[start] < 'A' { return none }

  var at = start
  loop {
    block = text[at..at + 32]
    found = masks.bitmask_x32(k => block[k] == sign)
    at += found.trailing_zeros()
    if at >= line_end { return none }
    if found != 0 { break }
  }

  if at == start { return none }
  around = text[at - 2..at + 3]
  if around[0] > ' ' and around[1] == ' ' and around[3] == ' ' and around[4] > ' ' {
    return (Span { start, end: at - 1 }, at + 2)
  }

  var end = at
  while is_blank(text[end - 1]) { end -= 1 }
  next = skip_blanks(text, at + 1)
  if text[next] > ' ' { (Span { start, end }, next) } else { none }
}

inline fn scan_amount(text: [u8], start: Size) -> Amount? {
  low = try scan_number(text, start)
  next = text[low.end..low.end + 3]
  if next.load_le16(0) != "to".bytes.load_le16(0) or next[2] is 'a'..='z' {
    return Amount { low, high: low }
  }

  if next[2] != ' ' { return none }

  high = try scan_number(text, low.end + 3)
  if i128(low.top) * high.bottom > i128(high.top) * low.bottom { return none }
  Amount { low, high }
}

// Reads a number and the space after it.
inline fn scan_number(text: [u8], start: Size) -> Number? {
  first = try scan_digits(text, start)
  sign = text[first.end]
  if not text[first.end + 1].is_digit() {
    if sign != ' ' or first.value == 0 { return none }
    return Number { top: first.value, bottom: 1, end: first.end + 1 }
  }

  second = try scan_digits(text, first.end + 1)
  var top = first.value, bottom = second.value, end = second.end
  if sign != '/' {
    if sign == '.' {
      bottom = powers_of_ten[end - first.end - 1]
    } else {
      if sign != ' ' or text[end] != '/' { return none }
      third = try scan_digits(text, end + 1)
      if not (0 < second.value < third.value) { return none }
      (bottom, end) = (third.value, third.end)
    }

    top = try (try top.checked_mul(bottom)).checked_add(second.value)
  }

  if text[end] != ' ' or top == 0 or bottom == 0 { return none }
  Number { top, bottom, end: end + 1 }
}

// Reads up to seven digits at once, by joining neighbors in pairs, fours and eights.
inline fn scan_digits(text: [u8], start: Size) -> Digits? {
  word = text.load_le64(start) ^ 0x3030_3030_3030_3030
  others = ((word +% 0x7676_7676_7676_7676) | word) & 0x8080_8080_8080_8080
  count = others.trailing_zeros() / 8
  if count == 0 or count == 8 { return scan_many_digits(text, start) }

  digits = word <<% (64 - 8 * count)
  pairs = ((digits *% (1 + (10 << 8))) >> 8) & 0x00ff_00ff_00ff_00ff
  fours = ((pairs *% (1 + (100 << 16))) >> 16) & 0x0000_ffff_0000_ffff
  Digits { value: Int((fours *% (1 + (10_000 << 32))) >> 32), end: start + count }
}

inline fn scan_many_digits(text: [u8], start: Size) -> Digits? {
  var value = 0, end = start
  while text[end].is_digit() {
    if end - start == max_digits { return none }
    value = 10 * value + Int(text[end] - '0')
    end += 1
  }

  if end == start { none } else { Digits { value, end } }
}

inline fn skip_blanks(text: [u8], start: Size) -> Size {
  var at = start
  while is_blank(text[at]) { at += 1 }
  at
}

fn is_blank(byte: u8) -> Bool { byte == ' ' or byte == '\t' }

// Unicode has other spaces, and those are no source either.
fn is_only_space(source: [u8]) -> Bool { source.utf8()?.is_blank() != false }
