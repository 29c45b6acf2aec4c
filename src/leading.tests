import big { Nat }

fn product(factors: [Ratio]) -> Fraction {
  var total = of(ratio.one)
  for factor in factors { total = total.times(of(factor)) }
  total
}

// 1 - 2^-bits
fn just_under_one(bits: Size) -> Ratio {
  power = Nat.from_u64(1).shl(bits)
  below = power.checked_sub(Nat.from_u64(1)) else panic("a power is at least 1")
  ratio.of(below, power) else panic("there's at least one bit")
}

test "a tie is too close however it was rounded, and a gap of 2^-250 isn't" (
  terms: List<(ratio.Word, ratio.Word)>,
) {
  factors = terms.map(((top, bottom)) => Ratio.short(top, bottom))
  forward = product(factors)
  expect forward.compare(product(factors.reversed())) == :too_close
  expect forward.compare(of(ratio.product(factors))) == :too_close

  lower = product(factors.reversed() + [just_under_one(250)])
  expect lower.compare(forward) == :less and forward.compare(lower) == :not_less
}

test "no gap is judged wrongly, where every limb carries" {
  for bits in 1..700 {
    under = just_under_one(bits)
    expect of(under).compare(of(ratio.one)) == if bits < 256 { :less } else { :too_close }
    expect product([under, under, under.times(under).inverse()]).compare(of(ratio.one))
      == :too_close
  }
}
