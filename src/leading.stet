// Long fractions that are cut down to the leading 320 bits of each term.
//
// They settle a close call in a fixed time, however long its chains are, unless the two products
// agree to some 77 digits. Then they say so, and the caller multiplies the chains out in full.
import ./logarithm { Comparison }
import ./ratio { Ratio }

const limb_count = 5

// The lowest limb is first, and the highest bit of the last is set. Making or multiplying one of
// these rounds down by less than one part in 2^319, so it takes 2^62 roundings to lose as much as
// the lowest limb holds. A chain has under 2^32 steps.
data Term { limbs: [u64; limb_count], bit_length: Int }

pub type Fraction { top: Term, bottom: Term }

pub fn of(value: Ratio) -> Fraction {
  match value {
    :short(top, bottom) => Fraction { top: term_of([top]), bottom: term_of([bottom]) }
    :long(terms) => {
      Fraction { top: term_of(terms.numerator.limbs), bottom: term_of(terms.denominator.limbs) }
    }
  }
}

pub fn Fraction.times(self, other: Fraction) -> Fraction {
  Fraction { top: @top.times(other.top), bottom: @bottom.times(other.bottom) }
}

pub fn Fraction.compare(self, other: Fraction) -> Comparison {
  mine = @top.times(other.bottom)
  theirs = other.top.times(@bottom)
  if mine.is_well_below(theirs) {
    :less
  } else if theirs.is_well_below(mine) {
    :not_less
  } else {
    :too_close
  }
}

fn term_of(number: [u64]) -> Term {
  spare_bits = number[number.size - 1].leading_zeros()
  var limbs = [u64(0); limb_count]
  for down in 0..min(limb_count, number.size) {
    at = number.size - 1 - down
    carried = if at > 0 and spare_bits > 0 { number[at - 1] >> (64 - spare_bits) } else { 0 }
    limbs[limb_count - 1 - down] = (number[at] <<% spare_bits) | carried
  }

  Term { limbs, bit_length: 64 * number.size - spare_bits }
}

fn Term.times(self, other: Term) -> Term {
  var whole = [u64(0); 2 * limb_count]
  for i in 0..limb_count {
    var carry = u64(0)
    for k in 0..limb_count {
      low = (@limbs[i] *% other.limbs[k]) +% carry
      sum = low +% whole[i + k]
      carry = @limbs[i].mul_high(other.limbs[k]) + u64(low < carry) + u64(sum < low)
      whole[i + k] = sum
    }

    whole[i + limb_count] = carry
  }

  cut = term_of(whole)
  spare_bits = 64 * whole.size - cut.bit_length
  Term { limbs: cut.limbs, bit_length: @bit_length + other.bit_length - spare_bits }
}

// Whether this is less than `other` even after it's given back all that rounding could have lost.
fn Term.is_well_below(self, other: Term) -> Bool {
  raised = @raised()
  if raised.bit_length != other.bit_length { return raised.bit_length < other.bit_length }
  for at in reverse 0..limb_count {
    if raised.limbs[at] != other.limbs[at] { return raised.limbs[at] < other.limbs[at] }
  }

  false
}

// Adds 1 to the second limb.
fn Term.raised(self) -> Term {
  var limbs = @limbs
  for at in 1..limb_count {
    limbs[at] +%= 1
    if limbs[at] != 0 { return Term { limbs, bit_length: @bit_length } }
  }

  limbs[limb_count - 1] = 1 << 63
  Term { limbs, bit_length: @bit_length + 1 }
}
