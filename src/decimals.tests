import ./parser

fn number(text: Str) -> Ratio { parser.left_amount("{text} ell").low }

test "an amount whose decimal ends is written as one, with no spare zeros" {
  (amount, text) = each(
    ("1", "1"),
    ("300/3", "100"),
    ("5/2", "2.5"),
    ("010.500", "10.5"),
    ("1/16", "0.0625"),
    ("3/750", "0.004"),
    ("100000000000000000000001/4", "25000000000000000000000.25"),
    ("1/1048576", "0.00000095367431640625"),
  )
  expect exact(number(amount)) == text
}

test "any other stays a fraction, in lowest terms" {
  (amount, text) = each(("1/3", "1/3"), ("2/60", "1/30"), ("3 1/7", "22/7"))
  expect exact(number(amount)) == text
}

test "a decimal has as many places as its denominator has twos or fives" {
  (base, places) = (each(u64(2), 5, 10), each(1, 13, 63, 64, 65, 1000))
  amount = ratio.of(Nat.from_u64(1), Nat.from_u64(base).pow(places)) else panic("neither is zero")
  text = exact(amount)
  expect text.starts_with("0.") and text.size == 2 + places
  expect number(text).compare(amount) == 0
}

fn both_ways(amount: Str, places: Size) -> (Text, Text) {
  (rounded(number(amount), places, :down).text, rounded(number(amount), places, :up).text)
}

test "an amount that the places can hold isn't rounded" {
  (amount, places, text) = each(
    ("35/4", 2, "8.75"),
    ("70/8", 12, "8.75"),
    ("100", 0, "100"),
    ("100", 2, "100"),
    ("1/100", 2, "0.01"),
  )
  expect both_ways(amount, places) == (text, text)
}

test "any other is rounded as asked, even if the other way is nearer" {
  expect both_ways("2/3", 2) == ("0.66", "0.67")
  expect both_ways("35/4", 1) == ("8.7", "8.8")
  expect both_ways("99.999", 2) == ("99.99", "100")
  expect both_ways("10.{"0".repeat(40)}1", 12) == ("10", "10.000000000001")
}

test "a small amount takes the fewest places that reach its first digit" {
  expect both_ways("1/250", 0) == ("0.004", "0.004")
  expect both_ways("1/300", 2) == ("0.003", "0.004")
  expect both_ways("1/4", 0) == ("0.2", "0.3")
  expect both_ways("0.96", 0) == ("0.9", "1")
  expect both_ways("1/999", 0) == ("0.001", "0.002")
  expect both_ways("1/1000", 0) == ("0.001", "0.001")
  expect both_ways("1/1001", 0) == ("0.0009", "0.001")

  zeros = "0".repeat(400)
  expect both_ways("0.{zeros}25", 12) == ("0.{zeros}2", "0.{zeros}3")
}

test "rounding down gives the digits of long division" (top: u32, bottom: u32) {
  (amount, places) = (Ratio.short(u64(top) + 1, u64(bottom) + 1), each(0, 1, 2, 12))
  (above, below) = (Int(top) + 1, Int(bottom) + 1)
  var text = "{above / below}.", rest = above % below, count = 0, has_digit = above >= below
  while count < places or not has_digit {
    digit = 10 * rest / below
    text.add("{digit}")
    (rest, count, has_digit) = (10 * rest % below, count + 1, has_digit or digit > 0)
  }

  expect rounded(amount, places, :down)
    == Rounded { text: "{text}0".without_trailing_zeros(), is_exact: rest == 0 }
}
