// Fixed-point bounds on base-2 logarithms, which compare products without multiplying them.
part proofs/logarithm

import big { Nat }
import ./limbs { limb_of, shifted }
import ./quantity { Quantity }
import ./ratio { Ratio }

// A logarithm is counted in units of 2^-24. That leaves the search room for a product of 2^37 bits,
// which would take over 40 GB to write down.
const fraction_bits = 24

const index_bits = 12
const interval_count = 1 << index_bits
const offset_bits = 32

// An estimate is never too high, and is too low by less than this many units. The table and the
// interpolation each round down by up to 1, and the curve is up to 0.19 above its chord. The bits
// that are dropped from the mantissa cost under 0.001.
const max_error = 3

// The logarithms of evenly spaced numbers from 1 to 2, rounded down.
const samples: List<u32> = List.filled_by(interval_count + 1, index => sample(index))

// The true logarithm is between these two, or equal to one of them.
pub data Bounds { low: Int, high: Int }

// That's said without logarithms: 2^low <= value^(2^24) <= 2^high.
pub spec fn Bounds.hold(self, value: Quantity) -> Bool {
  opaque

  raised = value.power(units_per_bit())
  quantity.two_to(@low).is_at_most(raised) and raised.is_at_most(quantity.two_to(@high))
}

spec fn units_per_bit() -> Int {
  opaque

  claim result > 0

  1 << fraction_bits
}

// How far apart the bounds for one ratio are. Those for a chain are the sums of its steps' bounds.
pub const step_width = 2 * max_error

pub fn of(value: Ratio) -> Bounds {
  claim result.hold(value.value())

  match value {
    :short(numerator, denominator) => of_words(numerator, denominator)
    :long(terms) => {
      (top, bottom) = (estimate_long(terms.numerator), estimate_long(terms.denominator))
      proof difference_holds(top, bottom, value.value())
      around(top - bottom)
    }
  }
}

pub inline fn of_words(numerator: ratio.Word, denominator: ratio.Word) -> Bounds {
  claim result.hold(Quantity { top: numerator, bottom: denominator })

  (top, bottom) = (estimate_word(numerator), estimate_word(denominator))
  proof difference_holds(top, bottom, Quantity { top: numerator, bottom: denominator })
  around(top - bottom)
}

fn around(estimate: Int) -> Bounds {
  Bounds { low: estimate - max_error, high: estimate + max_error }
}

pub const of_one: Bounds = Bounds { low: 0, high: 0 }

// The bounds for the product of the two numbers.
pub fn Bounds.plus(self, other: Bounds) -> Bounds {
  claim every mine: Quantity {
    every theirs: Quantity {
      if @hold(mine) and other.hold(theirs) { result.hold(mine.times(theirs)) }
    }
  } by {
    sum_holds(self, other, result, mine, theirs)
  }

  Bounds { low: @low + other.low, high: @high + other.high }
}

pub type Comparison = less | not_less | too_close

pub fn Bounds.compare(self, other: Bounds) -> Comparison {
  // Whatever the true logarithms are, any answer but `too_close` is right.
  claim every mine in @low..=@high {
    every theirs in other.low..=other.high {
      result == :too_close or (result == :less) == (mine < theirs)
    }
  }

  // So it's right about the numbers themselves.
  claim every mine: Quantity {
    every theirs: Quantity {
      if @hold(mine) and other.hold(theirs) {
        (result != :less or not theirs.is_at_most(mine))
          and (result != :not_less or theirs.is_at_most(mine))
      }
    }
  } by {
    order_is_kept(self, other, mine, theirs)
    order_is_kept(other, self, theirs, mine)
  }

  if @high < other.low { :less } else if @low >= other.high { :not_less } else { :too_close }
}

inline fn estimate_word(number: ratio.Word) -> Int {
  claim is_estimate(result, number)

  spare_bits = number.leading_zeros()
  proof word_begins_with(number)
  estimate_scaled(number << spare_bits, 63 - spare_bits)
}

fn estimate_long(number: Nat) -> Int {
  require not number.is_zero()
  claim is_estimate(result, number.value())

  spare_bits = limb_of(number.limbs, 0).leading_zeros()
  mantissa = shifted(limb_of(number.limbs, 0), limb_of(number.limbs, 1), spare_bits)
  proof long_begins_with(number.limbs, mantissa)
  estimate_scaled(mantissa, 64 * number.limbs.size - 1 - spare_bits)
}

// The mantissa is the number's first 64 bits, and the exponent is the place of the first.
inline fn estimate_scaled(mantissa: u64, exponent: Int) -> Int {
  claim every number: Whole {
    if begins_with(number.value, mantissa, exponent) { is_estimate(result, number.value) }
  }

  fraction = mantissa <<% 1
  index = Int(fraction >> (64 - index_bits))
  offset = Int((fraction <<% index_bits) >> (64 - offset_bits))
  start = Int(samples[index])
  rise = Int(samples[index + 1]) - start
  gain = (rise * offset) >> offset_bits

  prove every number: Whole {
    if begins_with(number.value, mantissa, exponent) {
      is_estimate(exponent * (1 << fraction_bits) + start + gain, number.value)
    }
  } by {
    interpolation_is_estimate(number.value, mantissa, exponent, index, offset, gain)
  }

  (exponent << fraction_bits) + start + gain
}

// Squaring a number doubles its logarithm, so each squaring reveals one more bit of it.
fn sample(index: Int) -> u32 {
  if index == interval_count { return 1 << fraction_bits }

  var mantissa = u64(interval_count + index) << (63 - index_bits), bits = u32(0)
  for _ in 0..fraction_bits {
    mantissa = mantissa.mul_high(mantissa)
    bits <<= 1
    if mantissa >> 63 == 1 { bits |= 1 } else { mantissa <<= 1 }
  }

  bits
}
