// Long fractions that are cut down to the leading 320 bits of each term.
//
// They settle a close call in a fixed time, however long its chains are, unless the two products
// agree to some 77 digits. Then they say so, and the caller multiplies the chains out in full.
part proofs/leading

import big { limbs_value, place_value, power }
import ./limbs { head_is_close, head_of, leading_bit_moves_up, limb_of, shift_splits, shifted }
import ./logarithm { Comparison }
import ./quantity { Quantity }
import ./ratio { Ratio }

const limb_count = 5

// The lowest limb is first, and the highest bit of the last is set.
data Term { limbs: [u64; limb_count], bit_length: Int }

// Making or multiplying a term rounds down by less than one part in 2^319, so it takes 2^62
// roundings to lose as much as the lowest limb holds. A chain has under 2^32 steps.
type Roundings = Int where 0 <= it <= 1 << 60

pub type Fraction {
  top: Term,
  bottom: Term,
  roundings: Roundings,
  pub readonly exact: ProofOnly<Quantity>,
}
  claim @top.is_near(@exact.top, @roundings) and @bottom.is_near(@exact.bottom, @roundings)

pub fn of(value: Ratio) -> Fraction {
  claim result.exact == value.value()

  (top, bottom) = match value {
    :short(top, bottom) => (term_of([top]), term_of([bottom]))
    :long(terms) => (term_of(terms.numerator.limbs), term_of(terms.denominator.limbs))
  }

  Fraction { top, bottom, roundings: 1, exact: proof_only(value.value()) }
}

pub fn Fraction.times(self, other: Fraction) -> Fraction {
  claim result.exact == @exact.times(other.exact)

  (top, bottom) = (@top.times(other.top), @bottom.times(other.bottom))
  proof product_is_near(
    top, @top, other.top, @exact.top, other.exact.top, @roundings, other.roundings,
  )
  proof product_is_near(
    bottom, @bottom, other.bottom, @exact.bottom, other.exact.bottom, @roundings, other.roundings,
  )
  Fraction {
    top,
    bottom,
    roundings: @roundings + other.roundings + 1,
    exact: proof_only(@exact.times(other.exact)),
  }
}

pub fn Fraction.inverse(self) -> Fraction {
  claim result.exact == @exact.inverse()

  Fraction {
    top: @bottom,
    bottom: @top,
    roundings: @roundings,
    exact: proof_only(@exact.inverse()),
  }
}

pub fn Fraction.compare(self, other: Fraction) -> Comparison {
  // Rounding never hides a mismatch or makes one up: any answer but `too_close` is right.
  claim if result == :less { not other.exact.is_at_most(@exact) }
  claim if result == :not_less { other.exact.is_at_most(@exact) }

  Fraction { top, bottom, roundings, exact } = @times(other.inverse())
  if top.is_well_below(bottom) {
    proof well_below_is_below(top, bottom, exact.top, exact.bottom, roundings)
    :less
  } else if bottom.is_well_below(top) {
    proof well_below_is_below(bottom, top, exact.bottom, exact.top, roundings)
    :not_less
  } else {
    :too_close
  }
}

fn term_of(number: [u64]) -> Term {
  proved require number.size > 0 and number[number.size - 1] != 0
  claim result.is_near(limbs_value(number), 1)
  claim result.bit_length == 64 * number.size - number[number.size - 1].leading_zeros()

  spare_bits = number[number.size - 1].leading_zeros()
  var limbs = [u64(0); limb_count]
  for down in 0..limb_count {
    limbs[limb_count - 1 - down] =
      shifted(limb_of(number, down), limb_of(number, down + 1), spare_bits)
  }

  term = Term { limbs, bit_length: 64 * number.size - spare_bits }
  proof cut_is_near(number, spare_bits, term)
  term
}

fn Term.times(self, other: Term) -> Term {
  proved require @is_normal() and other.is_normal()
  claim result.is_normal()
    and is_within(result.scaled() * (1 << 320), @scaled() * other.scaled(), 1)

  whole = multiply(@limbs, other.limbs)
  proof highest_limb_is_used(self, other, whole)
  cut = term_of(whole)
  spare_bits = 64 * whole.size - cut.bit_length
  product = Term { limbs: cut.limbs, bit_length: @bit_length + other.bit_length - spare_bits }
  proof product_is_within(self, other, cut, product)
  product
}

inline fn multiply(first: [u64; limb_count], second: [u64; limb_count]) -> [u64; 2 * limb_count] {
  claim limbs_value(result) == limbs_value(first) * limbs_value(second)

  var whole = [u64(0); 2 * limb_count]
  proof big.value_of_zeros(whole)
  for i in 0..limb_count {
    invariant limbs_value(whole) == limbs_value(first[..i]) * limbs_value(second)
    invariant every at in i + limb_count..2 * limb_count { whole[at] == 0 }

    spec before = limbs_value(whole)
    var carry = u64(0)
    for k in 0..limb_count {
      invariant limbs_value(whole) + place_value(2 * (i + k)) * carry
        == before + place_value(2 * i) * first[i] * limbs_value(second[..k])

      (sum, high) = multiply_add(first[i], second[k], whole[i + k], carry)
      proof limb_is_added(whole, second, i, k, first[i], carry, sum, high, before)
      (whole[i + k], carry) = (sum, high)
    }

    proof big.value_after_store(whole, i + limb_count, carry)
    proof big.prefix_value_step(first, i)
    whole[i + limb_count] = carry
  }

  whole
}

// The low and high words of a b + c + d.
inline fn multiply_add(a: u64, b: u64, c: u64, d: u64) -> (u64, u64) {
  claim result.0 + (1 << 64) * result.1 == Int(a) * b + c + d

  low = (a *% b) +% d
  sum = low +% c
  (sum, a.mul_high(b) + u64(low < d) + u64(sum < low))
}

// Whether this is less than `other` even after it's given back all that rounding could have lost.
fn Term.is_well_below(self, other: Term) -> Bool {
  proved require @is_normal() and other.is_normal()
  claim if result {
    (@mantissa() + (1 << 64)) * power(2, @bit_length) <= other.scaled()
  }

  raised = @raised()
  if raised.bit_length != other.bit_length {
    proof shorter_is_below(raised, other)
    return raised.bit_length < other.bit_length
  }

  for at in reverse 0..limb_count {
    invariant every higher in at..limb_count { raised.limbs[higher] == other.limbs[higher] }

    if raised.limbs[at] != other.limbs[at] {
      prove if raised.limbs[at] < other.limbs[at] { raised.mantissa() <= other.mantissa() } by {
        cases at
      }

      return raised.limbs[at] < other.limbs[at]
    }
  }

  false
}

// Adds 1 to the second limb.
fn Term.raised(self) -> Term {
  proved require @is_normal()
  claim result.is_normal()
  claim (@mantissa() + (1 << 64)) * power(2, @bit_length) <= result.scaled()

  var limbs = @limbs
  for at in 1..limb_count {
    limbs[at] +%= 1
    if limbs[at] != 0 {
      prove value_of(limbs) == @mantissa() + (1 << 64)
      return Term { limbs, bit_length: @bit_length }
    }
  }

  limbs[limb_count - 1] = 1 << 63
  prove 2 * value_of(limbs) >= @mantissa() + (1 << 64)
  Term { limbs, bit_length: @bit_length + 1 }
}
