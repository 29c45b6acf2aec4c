// The reference is a series in 128-bit fixed point, so it shares no method with the code.
const reference_bits = 128

fn quotient(dividend: Nat, divisor: Nat) -> Nat {
  (dividend.div_rem(divisor) else panic("no divisor here is zero")).quotient
}

// ln(x / y) = 2 (z + z^3 / 3 + z^5 / 5 + ...), where z = (x - y) / (x + y). This is half of that.
fn half_natural_log(x: Nat, y: Nat) -> Nat {
  difference = x.checked_sub(y) else panic("x is at least y")
  z = quotient(difference.shl(reference_bits), x.add(y))
  var power = copy z, sum = Nat.zero(), divisor = u64(1)
  while not power.is_zero() {
    sum = sum.add(quotient(power, Nat.from_u64(divisor)))
    power = power.mul(z).mul(z).shr(2 * reference_bits)
    divisor += 2
  }

  sum
}

// The logarithm in the code's units, rounded down.
fn reference(number: Nat) -> Int {
  exponent = number.bit_length() - 1
  fraction = quotient(
    half_natural_log(number, Nat.from_u64(1).shl(exponent)).shl(fraction_bits),
    half_natural_log(Nat.from_u64(2), Nat.from_u64(1)),
  )

  (exponent << fraction_bits) + Int(fraction.to_u64() else panic("a fraction is below 1"))
}

fn is_within_error(estimate: Int, number: Nat) -> Bool {
  estimate <= reference(number) < estimate + max_error
}

expect reference(Nat.from_u64(10)) == 55_732_705  // log2(10) is 3.3219280948...

test "an estimate holds at the start, the middle and the end of each of the table's intervals" {
  width = u64(1) << (63 - index_bits)
  for index in 0..interval_count {
    for offset in [0, width / 2, width - 1] {
      number = u64(interval_count + index) * width + offset
      expect is_within_error(estimate_word(number), Nat.from_u64(number))
    }
  }
}

test "an estimate holds for any word" (number: ratio.Word) {
  expect is_within_error(estimate_word(number), Nat.from_u64(number))
}

test "an estimate holds for a long number" (lower: List<u64>, highest: ratio.Word) {
  number = Nat.from_limbs(lower + [highest])
  expect is_within_error(estimate_long(number), number)
}

test "a ratio's bounds hold its logarithm" (numerator: ratio.Word, denominator: ratio.Word) {
  value = Ratio.short(numerator, denominator)
  units = (F64(numerator) / F64(denominator)).log2() * F64(1 << fraction_bits)
  expect F64(of(value).low) <= units <= F64(of(value).high)
  for square in [of(value.times(value)), of(value).plus(of(value))] {
    expect F64(square.low) <= 2.0 * units <= F64(square.high)
  }
}

test "bounds tell apart ratios that aren't close, and only those" {
  expect of(:short(99_999, 100_000)).compare(of_one) == :less
  expect of(:short(100_001, 100_000)).compare(of_one) == :not_less
  expect of(:short(999_999_999_999, 1_000_000_000_000)).compare(of_one) == :too_close
}
