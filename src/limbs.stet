// The leading bits of a long number, whose limbs are listed from the lowest.
import big { limbs_value, place_value }

// Counts down from the highest limb, and goes on with zeros.
pub inline fn limb_of(number: [u64], down: Int) -> u64 { number.get(number.size - 1 - down) else 0 }

// The high word of two that are shifted left together.
pub inline fn shifted(high: u64, low: u64, bits: Int) -> u64 {
  (high <<% bits) | if bits > 0 { low >> (64 - bits) } else { 0 }
}

// The number's highest limbs, with zeros after its last.
pub spec fn head_of(number: [u64], count: Int) -> Int {
  if count <= 0 or number.is_empty() { return 0 }
  number[number.size - 1] * place_value(2 * (count - 1))
    + head_of(number[..number.size - 1], count - 1)
}

pub proof fn head_is_close(number: [u64], count: Int) {
  require count >= 0
  claim head_of(number, count) * place_value(2 * number.size)
    <= limbs_value(number) * place_value(2 * count)
    < (head_of(number, count) + 1) * place_value(2 * number.size)

  big.value_upper_bound(number)
  if count > 0 and not number.is_empty() {
    head_is_close(number[..number.size - 1], count - 1)
    big.prefix_value_step(number, number.size - 1)
  }
}

pub proof fn shift_splits(high: u64, low: u64, bits: Int) {
  require 0 <= bits < 64
  claim shifted(high, low, bits)
    == Int(high) * (1 << bits) % (1 << 64) + Int(low) * (1 << bits) / (1 << 64)

  claim Int(low) * (1 << bits) % (1 << 64) + (1 << bits) <= 1 << 64
}

pub proof fn leading_bit_moves_up(limb: u64) {
  require limb != 0
  claim 1 << 63 <= Int(limb) * (1 << limb.leading_zeros()) < 1 << 64
}
