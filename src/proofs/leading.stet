// Why a term stays close to the number that it stands for.
part of leading

spec fn value_of(limbs: [u64; limb_count]) -> Int {
  limbs[0]
    + (1 << 64) * limbs[1]
    + (1 << 128) * limbs[2]
    + (1 << 192) * limbs[3]
    + (1 << 256) * limbs[4]
}

spec fn Term.mantissa(self) -> Int { value_of(@limbs) }

spec fn Term.is_normal(self) -> Bool { @limbs[limb_count - 1] >= 1 << 63 and @bit_length >= 1 }

// 2^320 times the number that the term stands for.
spec fn Term.scaled(self) -> Int { @mantissa() * power(2, @bit_length) }

// `rounded` is no more than `exact`, and less by at most one part in 2^319 for each rounding.
spec fn is_within(rounded: Int, exact: Int, roundings: Int) -> Bool {
  0 < rounded <= exact and exact * ((1 << 319) - roundings) <= rounded * (1 << 319)
}

spec fn Term.is_near(self, exact: Int, roundings: Int) -> Bool {
  @is_normal() and is_within(@scaled(), exact * (1 << 320), roundings)
}

proof fn value_is_of_limbs(limbs: [u64; limb_count]) { claim limbs_value(limbs) == value_of(limbs) }

proof fn errors_add(a: Int, b: Int, c: Int, first: Int, second: Int) {
  require is_within(a, b, first), is_within(b, c, second)
  require 0 <= first <= 1 << 64, 0 <= second <= 1 << 64
  claim is_within(a, c, first + second)
}

proof fn errors_scale(rounded: Int, exact: Int, roundings: Int, factor: Int) {
  require factor > 0
  claim is_within(rounded, exact, roundings)
    == is_within(rounded * factor, exact * factor, roundings)
}

proof fn product_is_near(product: Term, a: Term, b: Term, x: Int, y: Int, first: Int, second: Int) {
  require a.is_near(x, first), b.is_near(y, second), 0 <= first <= 1 << 60, 0 <= second <= 1 << 60
  require product.is_normal(), is_within(product.scaled() * (1 << 320), a.scaled() * b.scaled(), 1)
  claim product.is_near(x * y, first + second + 1)

  (wide_x, wide_y) = (x * (1 << 320), y * (1 << 320))
  errors_scale(a.scaled(), wide_x, first, b.scaled())
  errors_scale(b.scaled(), wide_y, second, wide_x)
  errors_add(a.scaled() * b.scaled(), wide_x * b.scaled(), wide_x * wide_y, first, second)
}

proof fn well_below_is_below(a: Term, b: Term, x: Int, y: Int, roundings: Int) {
  require a.is_near(x, roundings), b.is_near(y, roundings), 0 <= roundings <= 1 << 60
  require (a.mantissa() + (1 << 64)) * power(2, a.bit_length) <= b.scaled()
  claim x < y

  unit = power(2, a.bit_length)
  prove a.scaled() <= (1 << 320) * unit
  prove x * roundings <= x * (1 << 60)
}

proof fn shorter_is_below(a: Term, b: Term) {
  require a.is_normal(), b.is_normal()
  claim if a.bit_length < b.bit_length { a.scaled() <= b.scaled() }

  if a.bit_length < b.bit_length {
    big.power_of_two_is_monotonic(a.bit_length + 1, b.bit_length)
    prove a.scaled() <= (1 << 320) * power(2, a.bit_length)
    prove (1 << 319) * power(2, b.bit_length) <= b.scaled()
  }
}

proof fn cut_is_near(number: [u64], bits: Int, term: Term) {
  require number.size > 0, number[number.size - 1] != 0
  require bits == number[number.size - 1].leading_zeros(),
    term.bit_length == 64 * number.size - bits
  require every down in 0..limb_count {
    term.limbs[limb_count - 1 - down]
      == shifted(limb_of(number, down), limb_of(number, down + 1), bits)
  }

  claim term.is_near(limbs_value(number), 1)

  (a, b, c) = (limb_of(number, 0), limb_of(number, 1), limb_of(number, 2))
  (d, e, f) = (limb_of(number, 3), limb_of(number, 4), limb_of(number, 5))
  head = head_of(number, 6)
  prove place_value(12) == 1 << 384
  prove head
      == (1 << 320) * a + (1 << 256) * b + (1 << 192) * c + (1 << 128) * d + (1 << 64) * e + f by {
    unfold head_of(number, 6) 7
  }

  leading_bit_moves_up(a)
  shift_splits(a, b, bits)
  shift_splits(b, c, bits)
  shift_splits(c, d, bits)
  shift_splits(d, e, bits)
  shift_splits(e, f, bits)
  prove term.is_normal()
  prove term.mantissa() * (1 << 64) <= head * (1 << bits)

  head_is_close(number, 6)
  big.limb_place_value(number.size)
  big.exponents_add(2, bits, term.bit_length)
  big.power_of_two_is_shift(bits)
  cut_is_within(term.mantissa(), head, limbs_value(number), 1 << bits, power(2, term.bit_length))
}

proof fn cut_is_within(mantissa: Int, head: Int, exact: Int, shift: Int, unit: Int) {
  require mantissa >= 1 << 319, shift > 0, unit > 0
  require mantissa * (1 << 64) <= head * shift, (head + 1) * shift <= (mantissa + 1) * (1 << 64)
  require head * (shift * unit) <= exact * (1 << 384) < (head + 1) * (shift * unit)
  claim is_within(mantissa * unit, exact * (1 << 320), 1)
}

proof fn limb_is_added(
  whole: [u64],
  second: [u64],
  i: Int,
  k: Int,
  limb: u64,
  carry: u64,
  sum: u64,
  high: u64,
  before: Int,
) {
  require 0 <= i, 0 <= k < second.size, i + k < whole.size
  require sum + (1 << 64) * high == Int(limb) * second[k] + whole[i + k] + carry
  require limbs_value(whole) + place_value(2 * (i + k)) * carry
    == before + place_value(2 * i) * limb * limbs_value(second[..k])
  claim limbs_value(whole.with_item_at(i + k, sum)) + place_value(2 * (i + k + 1)) * high
    == before + place_value(2 * i) * limb * limbs_value(second[..k + 1])

  big.value_after_store(whole, i + k, sum)
  big.prefix_value_step(second, k)
  places_multiply(2 * i, 2 * k)
}

proof fn places_multiply(a: Int, b: Int) {
  require a >= 0, b >= 0
  claim place_value(a + b) == place_value(a) * place_value(b)
}

proof fn highest_limb_is_used(a: Term, b: Term, whole: [u64; 2 * limb_count]) {
  require a.is_normal(), b.is_normal()
  require limbs_value(whole) == limbs_value(a.limbs) * limbs_value(b.limbs)
  claim whole[2 * limb_count - 1] >= 1 << 62

  value_is_of_limbs(a.limbs)
  value_is_of_limbs(b.limbs)
  prove limbs_value(whole) >= 1 << 638
}

proof fn product_is_within(a: Term, b: Term, cut: Term, product: Term) {
  require a.is_normal(), b.is_normal(), cut.is_near(limbs_value(a.limbs) * limbs_value(b.limbs), 1)
  require product.limbs == cut.limbs, cut.bit_length >= 639
  require product.bit_length == a.bit_length + b.bit_length + cut.bit_length - 640
  claim product.is_normal() and is_within(product.scaled() * (1 << 320), a.scaled() * b.scaled(), 1)

  value_is_of_limbs(a.limbs)
  value_is_of_limbs(b.limbs)
  exact = a.mantissa() * b.mantissa()
  big.exponents_add(2, a.bit_length, b.bit_length)
  big.exponents_add(2, a.bit_length + b.bit_length, cut.bit_length)
  big.exponents_add(2, product.bit_length, 640)
  big.limb_place_value(10)
  prove place_value(20) == 1 << 640
  units = power(2, a.bit_length) * power(2, b.bit_length)
  prove power(2, cut.bit_length) * units == power(2, product.bit_length) * (1 << 640)
  prove cut.scaled() * units == product.scaled() * (1 << 640)
  prove exact * (1 << 320) * units == a.scaled() * b.scaled() * (1 << 320)
}
