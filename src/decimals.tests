import ./statement

fn number(text: Str) -> Ratio { statement.left_amount("{text} ell").low }

test "an amount whose decimal ends is written as one, with no spare zeros" {
  (amount, text) = each(
    ("1", "1"),
    ("300/3", "100"),
    ("5/2", "2.5"),
    ("010.500", "10.5"),
    ("1/16", "0.0625"),
    ("3/750", "0.004"),
    ("100000000000000000000001/4", "25000000000000000000000.25"),
    ("1/1048576", "0.00000095367431640625"),
  )
  expect exact(number(amount)) == text
}

test "any other stays a fraction, in lowest terms" {
  (amount, text) = each(("1/3", "1/3"), ("2/60", "1/30"), ("3 1/7", "22/7"))
  expect exact(number(amount)) == text
}

test "a decimal has as many places as its denominator has twos or fives" {
  (base, places) = (each(u64(2), 5, 10), each(1, 13, 63, 64, 65, 1000))
  amount = ratio.of(Nat.from_u64(1), Nat.from_u64(base).pow(places)) else panic("neither is zero")
  text = exact(amount)
  expect text.starts_with("0.") and text.size == 2 + places
  expect number(text).compare(amount) == 0
}
