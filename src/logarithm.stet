// Fixed-point bounds on base-2 logarithms, which compare products without multiplying them.
import big { Nat }
import ./ratio { Ratio }

// A logarithm is counted in units of 2^-24. That leaves the search room for a product of 2^37 bits,
// which would take over 40 GB to write down.
const fraction_bits = 24

const index_bits = 12
const interval_count = 1 << index_bits
const offset_bits = 32

// An estimate is never too high, and is too low by less than this many units. The table and the
// interpolation each round down by up to 1, and the curve is up to 0.19 above its chord. The bits
// that are dropped from the mantissa cost under 0.001.
const max_error = 3

// The logarithms of evenly spaced numbers from 1 to 2, rounded down.
const samples: List<u32> = List.filled_by(interval_count + 1, index => sample(index))

// The true logarithm is between these two, or equal to one of them.
pub data Bounds { low: Int, high: Int }

// How far apart the bounds for one ratio are. Those for a chain are the sums of its steps' bounds.
pub const step_width = 2 * max_error

pub fn of(value: Ratio) -> Bounds {
  match value {
    :short(numerator, denominator) => of_words(numerator, denominator)
    :long(terms) => around(estimate_long(terms.numerator) - estimate_long(terms.denominator))
  }
}

pub inline fn of_words(numerator: ratio.Word, denominator: ratio.Word) -> Bounds {
  around(estimate_word(numerator) - estimate_word(denominator))
}

fn around(estimate: Int) -> Bounds {
  Bounds { low: estimate - max_error, high: estimate + max_error }
}

pub const of_one: Bounds = Bounds { low: 0, high: 0 }

// The bounds for the product of the two numbers.
pub fn Bounds.plus(self, other: Bounds) -> Bounds {
  Bounds { low: @low + other.low, high: @high + other.high }
}

pub type Comparison = less | not_less | too_close

pub fn Bounds.compare(self, other: Bounds) -> Comparison {
  // Whatever the true logarithms are, any answer but `too_close` is right.
  claim every mine in @low..=@high {
    every theirs in other.low..=other.high {
      result == :too_close or (result == :less) == (mine < theirs)
    }
  }

  if @high < other.low { :less } else if @low >= other.high { :not_less } else { :too_close }
}

inline fn estimate_word(number: ratio.Word) -> Int {
  exponent = number.bit_width() - 1
  estimate_scaled(number << (63 - exponent), exponent)
}

fn estimate_long(number: Nat) -> Int {
  require not number.is_zero()

  last = number.limbs.size - 1
  spare_bits = number.limbs[last].leading_zeros()
  var mantissa = number.limbs[last] << spare_bits
  if spare_bits > 0 and last > 0 { mantissa |= number.limbs[last - 1] >> (64 - spare_bits) }
  estimate_scaled(mantissa, number.bit_length() - 1)
}

// The mantissa is the number's first 64 bits, and the exponent is the place of the first.
inline fn estimate_scaled(mantissa: u64, exponent: Int) -> Int {
  fraction = mantissa <<% 1
  index = Int(fraction >> (64 - index_bits))
  offset = Int((fraction <<% index_bits) >> (64 - offset_bits))
  start = Int(samples[index])
  rise = Int(samples[index + 1]) - start
  (exponent << fraction_bits) + start + ((rise * offset) >> offset_bits)
}

// Squaring a number doubles its logarithm, so each squaring reveals one more bit of it.
fn sample(index: Int) -> u32 {
  if index == interval_count { return 1 << fraction_bits }

  var mantissa = u64(interval_count + index) << (63 - index_bits), bits = u32(0)
  for _ in 0..fraction_bits {
    mantissa = mantissa.mul_high(mantissa)
    bits <<= 1
    if mantissa >> 63 == 1 { bits |= 1 } else { mantissa <<= 1 }
  }

  bits
}
