const largest: Word = 0xffff_ffff_ffff_ffff

expect "{Ratio.short(6, 4)}" == "3/2"
expect "{Ratio.short(6, 3).inverse()}" == "1/2"
expect "{product([])}" == "1"
expect of(Nat.zero(), Nat.from_u64(1)) is none
expect of(Nat.from_u64(1), Nat.zero()) is none

test "a product outgrows a word, and cancels back into one" {
  square = Ratio.short(largest, 1).times(:short(largest, 2))
  expect "{square}" == "340282366920938463426481119284349108225/2"
  expect square.bit_length() == 128
  expect square.times(:short(2, largest)).reduced() == :short(largest, 1)
}

test "ratios that differ by one part in 2^128 aren't equal" {
  nearer = Ratio.short(largest, largest - 1)
  farther = Ratio.short(largest - 1, largest - 2)
  expect nearer.compare(farther) == -1 and farther.compare(nearer) == 1
  expect nearer.compare(nearer) == 0
}

test "a product by halves equals one taken in order" (terms: List<(Word, Word)>) {
  var top = Nat.from_u64(1), bottom = Nat.from_u64(1)
  for (numerator, denominator) in terms {
    top = top.mul(Nat.from_u64(numerator))
    bottom = bottom.mul(Nat.from_u64(denominator))
  }

  found = product(terms.map(((numerator, denominator)) => Ratio.short(numerator, denominator)))
  expect found.numerator().mul(bottom) == top.mul(found.denominator())
}
