// Why the bounds hold.
//
// A unit of logarithm stands for a factor of 2^(2^-24), which is between two known fractions. The
// build checks each sample against their powers. Between two samples, the powers of the higher
// fraction stay below the chord, and those of the lower one stay above a tangent.
part of logarithm

// The check is in fixed point, with this for 1.
const fixed_one: i128 = 1 << 62
const root_below: i128 = fixed_one + 190_530_850_132 - 4
const root_above: i128 = fixed_one + 190_530_850_132 + 4

// Every number is taken to be one part in 2^28 larger than it is, which leaves room for the check's
// own rounding. That cancels in a ratio.
const skew = (1 << 28) + 1
const knot_gap: i128 = skew << 22

// The most that a mantissa's bits after its offset can add.
const dropped: i128 = 1 << 19

// The build works out `audit`, and its type's claim carries the outcome into the proofs.
type Audit { has_passed: Bool }
  claim if @has_passed { is_table_sound() }

const audit = Audit.new()

fn Audit.new() -> Audit { Audit { has_passed: check_table() } }

spec fn is_table_sound() -> Bool {
  are_roots() and every index in 0..interval_count { is_sound(index) }
}

fn check_table() -> Bool {
  claim if result { is_table_sound() }

  if not is_power_at_most(root_below, 1 << fraction_bits, 2 * fixed_one) { return false }
  if not is_power_at_least(root_above, 1 << fraction_bits, 1, 2 * fixed_one) { return false }
  prove units_per_bit() == 1 << fraction_bits
  for index in 0..interval_count {
    invariant every done in 0..index { is_sound(done) }

    if not check_interval(index) { return false }
  }

  true
}

fn check_interval(index: Int) -> Bool {
  require 0 <= index < interval_count
  claim if result { is_sound(index) }

  (start, end) = (Int(samples[index]), Int(samples[index + 1]))
  (low, high) = (knot_gap * (interval_count + index), knot_gap * (interval_count + index + 1))
  slope = root_below - fixed_one
  start < end
    and is_power_at_most(root_above, start, low)
    and is_power_at_most(root_above, end, high)
    and is_power_at_least(root_below, start, fixed_one + 2 * slope, (low + dropped) * fixed_one)
    and is_power_at_least(
      root_below,
      start,
      fixed_one + (end - start + 2) * slope,
      (high + dropped) * fixed_one,
    )
}

fn is_power_at_most(base: i128, exponent: Int, limit: i128) -> Bool {
  require base >= fixed_one, exponent >= 0, limit > 0
  claim if result { fixed(base).power(exponent).is_at_most(fixed(limit)) }

  bound = power_bound(base, exponent, is_upper: true)
  bound <= limit
}

// The power is multiplied by `factor` before it's compared.
fn is_power_at_least(base: i128, exponent: Int, factor: i128, limit: i128) -> Bool {
  require base >= fixed_one, exponent >= 0, factor > 0, limit > 0
  claim if result { reaches(fixed(base).power(exponent), factor, limit) }

  bound = power_bound(base, exponent, is_upper: false)
  proof quantity.order_is_transitive(
    Quantity { top: limit, bottom: factor * fixed_one },
    fixed(bound),
    fixed(base).power(exponent),
  )
  bound * factor >= limit
}

// A power that's rounded up or down at each step.
fn power_bound(base: i128, exponent: Int, is_upper: Bool) -> i128 {
  require base >= fixed_one, exponent >= 0
  claim result >= fixed_one and is_bound(result, fixed(base).power(exponent), is_upper)

  if exponent == 0 { return fixed_one }
  half = power_bound(base, exponent / 2, is_upper)
  spec root = fixed(base).power(exponent / 2)
  square = product_bound(half, half, is_upper)
  proof quantity.exponents_add(fixed(base), exponent / 2, exponent / 2)
  if exponent % 2 == 0 { return square }

  whole = product_bound(square, base, is_upper)
  proof bounds_multiply(square, base, whole, root.times(root), fixed(base), is_upper)
  whole
}

fn product_bound(a: i128, b: i128, is_upper: Bool) -> i128 {
  require a >= fixed_one, b >= fixed_one
  claim result >= fixed_one and is_bound(result, fixed(a).times(fixed(b)), is_upper)

  a * b / fixed_one + Int(is_upper)
}

spec fn fixed(value: Int) -> Quantity { Quantity { top: max(value, 1), bottom: fixed_one } }

spec fn is_bound(bound: Int, value: Quantity, is_upper: Bool) -> Bool {
  if is_upper { value.is_at_most(fixed(bound)) } else { fixed(bound).is_at_most(value) }
}

spec fn reaches(value: Quantity, factor: Int, limit: Int) -> Bool {
  limit * value.bottom <= value.top * factor * fixed_one
}

proof fn bounds_multiply(a: Int, b: Int, product: Int, x: Quantity, y: Quantity, is_upper: Bool) {
  require is_bound(a, x, is_upper), is_bound(b, y, is_upper)
  require is_bound(product, fixed(a).times(fixed(b)), is_upper)
  claim is_bound(product, x.times(y), is_upper)

  if is_upper {
    quantity.order_multiplies(x, fixed(a), y, fixed(b))
    quantity.order_is_transitive(x.times(y), fixed(a).times(fixed(b)), fixed(product))
  } else {
    // Lower bounds multiply in the same way.
    quantity.order_multiplies(fixed(a), x, fixed(b), y)
    quantity.order_is_transitive(fixed(product), fixed(a).times(fixed(b)), x.times(y))
  }
}

spec fn are_roots() -> Bool {
  fixed(root_below).power(units_per_bit()).is_at_most(quantity.two_to(1))
    and quantity.two_to(1).is_at_most(fixed(root_above).power(units_per_bit()))
}

spec fn sample_at(index: Int) -> Int {
  opaque

  claim result >= 0

  Int(samples.get(index) else 0)
}

spec fn is_sound(index: Int) -> Bool {
  fits_interval(sample_at(index), sample_at(index + 1), knot_gap * (interval_count + index))
}

// What's known of two samples in a row, the first of which is for `knot`.
spec fn fits_interval(start: Int, end: Int, knot: Int) -> Bool {
  (least, slope) = (fixed(root_below).power(start), root_below - fixed_one)
  0 <= start < end
    and fixed(root_above).power(start).is_at_most(fixed(knot))
    and fixed(root_above).power(end).is_at_most(fixed(knot + knot_gap))
    and reaches(least, fixed_one + 2 * slope, (knot + dropped) * fixed_one)
    and reaches(
      least,
      fixed_one + (end - start + 2) * slope,
      (knot + knot_gap + dropped) * fixed_one,
    )
}

// Bernoulli's inequality: the powers of a / b stay above their tangent.
proof fn powers_top_tangent(a: Int, b: Int, n: Int) {
  require a > 0, b > 0, n >= 0
  claim b.power(n) * (b + n * (a - b)) <= a.power(n) * b

  if n > 0 {
    powers_top_tangent(a, b, n - 1)
    prove a * (b + (n - 1) * (a - b)) >= b * (b + n * (a - b))
    prove b.power(n - 1) * (a * (b + (n - 1) * (a - b))) >= b.power(n - 1) * (b * (b + n * (a - b)))
  }
}

// They stay below their chord from 0 to `end`.
proof fn powers_under_chord(a: Int, b: Int, n: Int, end: Int) {
  require a > 0, b > 0, 0 <= n <= end
  decreases end
  claim end * a.power(n) * b.power(end - n) <= (end - n) * b.power(end) + n * a.power(end)

  if 0 < n < end {
    powers_under_chord(a, b, n, end - 1)
    powers_top_tangent(b, a, end)
    chord_extends(
      a,
      b,
      n,
      end,
      a.power(n) * b.power(end - 1 - n),
      a.power(end - 1),
      b.power(end - 1),
    )
  }
}

proof fn chord_extends(a: Int, b: Int, n: Int, end: Int, point: Int, x: Int, y: Int) {
  require a > 0, b > 0, 0 < n < end
  require (end - 1) * point <= (end - 1 - n) * y + n * x
  require (a * x) * (a + end * (b - a)) <= (b * y) * a
  claim end * point * b <= (end - n) * (b * y) + n * (a * x)

  prove x * (a + end * (b - a)) <= b * y
  prove (end * b) * ((end - 1) * point) <= (end * b) * ((end - 1 - n) * y + n * x)
}

// A number that's `gain / rise` of the way from one knot to the next.
spec fn between(knot: Int, gain: Int, rise: Int) -> Quantity {
  Quantity { top: max(knot * rise + gain * knot_gap, 1), bottom: max(rise, 1) * fixed_one }
}

proof fn estimate_is_not_high(base: Quantity, start: Int, rise: Int, gain: Int, knot: Int) {
  require start >= 0, 0 <= gain < rise, knot > 0
  require base.power(start).is_at_most(fixed(knot))
  require base.power(start + rise).is_at_most(fixed(knot + knot_gap))
  claim base.power(start + gain).is_at_most(between(knot, gain, rise))

  powers_under_chord(base.top, base.bottom, gain, rise)
  quantity.exponents_add(base, start, gain)
  power_of_sum(base.bottom, gain, rise - gain)
  chord_is_below(
    base.power(start),
    base.power(gain),
    base.power(rise),
    base.bottom.power(rise - gain),
    rise,
    gain,
    knot,
  )
}

proof fn chord_is_below(
  first: Quantity,
  part: Quantity,
  whole: Quantity,
  rest: Int,
  rise: Int,
  gain: Int,
  knot: Int,
) {
  require 0 <= gain < rise, knot > 0, rest > 0, whole.bottom == part.bottom * rest
  require first.is_at_most(fixed(knot)), first.times(whole).is_at_most(fixed(knot + knot_gap))
  require rise * part.top * rest <= (rise - gain) * whole.bottom + gain * whole.top
  claim first.times(part).is_at_most(between(knot, gain, rise))

  (x, y, weight) = (first.top * fixed_one, first.bottom, (rise - gain) * whole.bottom)
  prove x * weight <= knot * y * weight
  prove gain * (x * whole.top) <= gain * ((knot + knot_gap) * y * whole.bottom)
  prove x * (rise * part.top * rest) <= x * (weight + gain * whole.top)
  prove rest * (x * rise * part.top) <= rest * ((knot * rise + gain * knot_gap) * y * part.bottom)
  prove x * rise * part.top <= (knot * rise + gain * knot_gap) * y * part.bottom
}

proof fn estimate_is_not_low(base: Int, start: Int, rise: Int, gain: Int, knot: Int) {
  require base > fixed_one, start >= 0, 0 <= gain < rise, knot > 0
  require reaches(fixed(base).power(start), fixed_one + 2 * (base - fixed_one), knot * fixed_one)
  require reaches(
    fixed(base).power(start),
    fixed_one + (rise + 2) * (base - fixed_one),
    (knot + knot_gap) * fixed_one,
  )
  claim between(knot, gain + 1, rise).is_at_most(fixed(base).power(start + gain + max_error))

  first = fixed(base).power(start)
  tangent = fixed(fixed_one + (gain + max_error) * (base - fixed_one))
  tangent_is_above(first, base - fixed_one, rise, gain + 1, knot)
  powers_top_tangent(base, fixed_one, gain + max_error)
  quantity.order_multiplies(first, first, tangent, fixed(base).power(gain + max_error))
  quantity.exponents_add(fixed(base), start, gain + max_error)
}

proof fn tangent_is_above(first: Quantity, slope: Int, rise: Int, gain: Int, knot: Int) {
  require slope > 0, 0 < gain <= rise, knot > 0
  require reaches(first, fixed_one + 2 * slope, knot * fixed_one)
  require reaches(first, fixed_one + (rise + 2) * slope, (knot + knot_gap) * fixed_one)
  claim between(knot, gain, rise).is_at_most(first.times(fixed(fixed_one + (gain + 2) * slope)))

  prove (rise - gain) * (knot * first.bottom)
    <= (rise - gain) * (first.top * (fixed_one + 2 * slope))
  prove gain * ((knot + knot_gap) * first.bottom)
    <= gain * (first.top * (fixed_one + (rise + 2) * slope))
  prove (knot * rise + gain * knot_gap) * first.bottom
    <= rise * first.top * (fixed_one + (gain + 2) * slope)
}

spec data Whole { value: Int }

spec fn begins_with(number: Int, mantissa: u64, exponent: Int) -> Bool {
  mantissa >= 1 << 63
    and exponent >= 0
    and mantissa * 2.power(exponent) <= number * (1 << 63) <= (mantissa + 1) * 2.power(exponent)
}

spec fn skewed(number: Int) -> Quantity { Quantity { top: skew * max(number, 1), bottom: 1 << 28 } }

spec fn is_estimate(estimate: Int, number: Int) -> Bool {
  is_between(estimate, estimate + max_error, skewed(number))
}

// The same as `Bounds.hold`, for numbers of any size.
spec fn is_between(low: Int, high: Int, value: Quantity) -> Bool {
  raised = value.power(units_per_bit())
  quantity.two_to(low).is_at_most(raised) and raised.is_at_most(quantity.two_to(high))
}

proof fn interpolation_is_estimate(
  number: Int,
  mantissa: u64,
  exponent: Int,
  index: Int,
  offset: Int,
  gain: Int,
) {
  require begins_with(number, mantissa, exponent),
    0 <= index < interval_count,
    0 <= offset < 1 << 32
  require mantissa >> 19 == (interval_count + index) * (1 << 32) + offset
  require gain == ((sample_at(index + 1) - sample_at(index)) * offset) >> 32
  claim is_estimate(exponent * (1 << fraction_bits) + sample_at(index) + gain, number)

  // This is the step that fails if a sample is wrong.
  prove audit.has_passed
  prove are_roots() and is_sound(index)

  (start, rise) = (sample_at(index), sample_at(index + 1) - sample_at(index))
  knot = knot_gap * (interval_count + index)
  scale = quantity.two_to(exponent)
  value = skewed(number).per(scale)
  estimate_is_not_high(fixed(root_above), start, rise, gain, knot)
  estimate_is_not_low(root_below, start, rise, gain, knot + dropped)
  number_is_between(number, 2.power(exponent), mantissa, interval_count + index, offset, gain, rise)
  quantity.order_is_transitive(
    fixed(root_above).power(start + gain),
    between(knot, gain, rise),
    value,
  )
  quantity.order_is_transitive(
    value,
    between(knot + dropped, gain + 1, rise),
    fixed(root_below).power(start + gain + max_error),
  )
  roots_give_bounds(
    fixed(root_below),
    fixed(root_above),
    start + gain,
    start + gain + max_error,
    value,
  )
  doubling_is_exact(exponent)
  products_are_between(
    start + gain,
    start + gain + max_error,
    value,
    exponent * units_per_bit(),
    exponent * units_per_bit(),
    scale,
  )
  equals_are_between(
    start + gain + exponent * units_per_bit(),
    start + gain + max_error + exponent * units_per_bit(),
    value.times(scale),
    skewed(number),
  )
}

proof fn number_is_between(
  number: Int,
  scale: Int,
  mantissa: Int,
  knot: Int,
  offset: Int,
  gain: Int,
  rise: Int,
) {
  require scale > 0, knot > 0, offset >= 0, 0 <= gain < rise
  require mantissa * scale <= number * (1 << 63) <= (mantissa + 1) * scale
  require (knot * (1 << 32) + offset) * (1 << 19)
    <= mantissa
    < (knot * (1 << 32) + offset + 1) * (1 << 19)
  require gain * (1 << 32) <= rise * offset < (gain + 1) * (1 << 32)

  spec value = skewed(number).per(Quantity { top: scale, bottom: 1 })
  claim between(knot_gap * knot, gain, rise).is_at_most(value)
  claim value.is_at_most(between(knot_gap * knot + dropped, gain + 1, rise))

  low = Quantity { top: skew * (knot * (1 << 32) + offset), bottom: 1 << 72 }
  high = Quantity { top: skew * (knot * (1 << 32) + offset + 1), bottom: 1 << 72 }
  prove value.is_at_most(high)
    and high.is_at_most(between(knot_gap * knot + dropped, gain + 1, rise))
  quantity.order_is_transitive(between(knot_gap * knot, gain, rise), low, value)
}

proof fn roots_give_bounds(below: Quantity, above: Quantity, low: Int, high: Int, value: Quantity) {
  require low >= 0,
    high >= 0,
    above.power(low).is_at_most(value),
    value.is_at_most(below.power(high))
  require below.power(units_per_bit()).is_at_most(quantity.two_to(1))
  require quantity.two_to(1).is_at_most(above.power(units_per_bit()))
  claim is_between(low, high, value)

  (n, two) = (units_per_bit(), quantity.two_to(1))
  powers_of_one(low)
  powers_of_one(high)
  prove two.power(low) == quantity.two_to(low) and two.power(high) == quantity.two_to(high)
  quantity.power_keeps_order(two, above.power(n), low)
  quantity.power_keeps_order(above.power(low), value, n)
  quantity.exponents_multiply(above, n, low)
  quantity.power_keeps_order(below.power(n), two, high)
  quantity.power_keeps_order(value, below.power(high), n)
}

proof fn doubling_is_exact(exponent: Int) {
  require exponent >= 0
  claim is_between(
    exponent * units_per_bit(),
    exponent * units_per_bit(),
    quantity.two_to(exponent),
  )

  power_of_power(2, exponent, units_per_bit())
  powers_of_one(units_per_bit())
}

proof fn equals_are_between(low: Int, high: Int, value: Quantity, same: Quantity) {
  require is_between(low, high, value), value.equals(same)
  claim is_between(low, high, same)

  n = units_per_bit()
  quantity.power_keeps_order(value, same, n)
  quantity.power_keeps_order(same, value, n)
}

proof fn products_are_between(a: Int, b: Int, x: Quantity, c: Int, d: Int, y: Quantity) {
  require is_between(a, b, x), is_between(c, d, y)
  claim is_between(a + c, b + d, x.times(y))

  n = units_per_bit()
  quantity.powers_multiply(x, y, n)
  quantity.twos_multiply(a, c)
  quantity.twos_multiply(b, d)

  // The low bounds multiply, and so do the high ones.
  quantity.order_multiplies(quantity.two_to(a), x.power(n), quantity.two_to(c), y.power(n))
  quantity.order_multiplies(x.power(n), quantity.two_to(b), y.power(n), quantity.two_to(d))
}

proof fn difference_holds(top: Int, bottom: Int, value: Quantity) {
  require is_estimate(top, value.top), is_estimate(bottom, value.bottom)
  claim is_between(top - bottom - max_error, top - bottom + max_error, value)

  divisor = skewed(value.bottom).inverse()
  products_are_between(
    top,
    top + max_error,
    skewed(value.top),
    -bottom - max_error,
    -bottom,
    divisor,
  )
  equals_are_between(
    top - bottom - max_error,
    top - bottom + max_error,
    skewed(value.top).times(divisor),
    value,
  )
}

proof fn sum_holds(first: Bounds, second: Bounds, sum: Bounds, x: Quantity, y: Quantity) {
  require sum.low == first.low + second.low, sum.high == first.high + second.high
  claim if first.hold(x) and second.hold(y) { sum.hold(x.times(y)) }

  if first.hold(x) and second.hold(y) {
    products_are_between(first.low, first.high, x, second.low, second.high, y)
  }
}

proof fn order_is_kept(lower: Bounds, higher: Bounds, x: Quantity, y: Quantity) {
  spec both_hold = lower.hold(x) and higher.hold(y)
  claim if both_hold and lower.high <= higher.low { x.is_at_most(y) }
  claim if both_hold and lower.high < higher.low { not y.is_at_most(x) }

  n = units_per_bit()
  quantity.twos_keep_order(higher.low, lower.high)
  quantity.power_keeps_order(x, y, n)
  quantity.power_keeps_order(y, x, n)
}

proof fn word_begins_with(number: u64) {
  require number != 0
  claim begins_with(number, number << number.leading_zeros(), 63 - number.leading_zeros())

  shift_is_power(63 - number.leading_zeros())
}

proof fn long_begins_with(number: [u64], mantissa: u64) {
  spec bits = limb_of(number, 0).leading_zeros()

  require limb_of(number, 0) != 0, mantissa == shifted(limb_of(number, 0), limb_of(number, 1), bits)

  claim begins_with(big.limbs_value(number), mantissa, 64 * number.size - 1 - bits)

  (high, low, exponent) = (limb_of(number, 0), limb_of(number, 1), 64 * number.size - 1 - bits)
  head = limbs.head_of(number, 2)
  prove head == (1 << 64) * high + low by { unfold limbs.head_of(number, 2) 3 }
  prove big.place_value(4) == 1 << 128
  limbs.leading_bit_moves_up(high)
  limbs.shift_splits(high, low, bits)
  limbs.head_is_close(number, 2)
  big.limb_place_value(number.size)
  big.exponents_add(2, bits, exponent + 1)
  big.power_of_two_is_shift(bits)
  powers_agree(exponent)
  unit = 2.power(exponent)
  prove big.place_value(2 * number.size) == 2 * (1 << bits) * unit
  prove mantissa * (1 << 64) <= head * (1 << bits)
    and (head + 1) * (1 << bits) <= (mantissa + 1) * (1 << 64)
  prove mantissa * (1 << 64) * unit <= head * (1 << bits) * unit
  prove (head + 1) * (1 << bits) * unit <= (mantissa + 1) * (1 << 64) * unit
}

proof fn powers_of_one(exponent: Int) { claim 1.power(exponent) == 1 }

proof fn powers_agree(exponent: Int) { claim big.power(2, exponent) == 2.power(exponent) }
