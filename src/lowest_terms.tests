import random

// Terms that often share a factor, be it a two, a five, a small one or a long one.
fn random_term(edit rng: random.Rng) -> Nat {
  var term = Nat.from_u64(1)
  for _ in 0..rng.below(4) {
    base = [2, 5, 10, 1 + rng.below(30), 999_999_999_999_999_989, 1 + rng.below(1 << 60)]
    term = term.mul(Nat.from_u64(u64(base[rng.below(6)])).pow([1, 1, 2, 30][rng.below(4)]))
  }

  term
}

test "a product is written just as Euclid's algorithm would leave it" {
  least_bits = each(16, 300)
  var rng = random.new(1)
  for _ in 0..150 {
    factors = List.filled_by(rng.below(20), _ => {
      ratio.of(random_term(edit rng), random_term(edit rng)) else panic("no term is zero")
    })

    product = ratio.product(factors)
    expect text_of(product, factors, least_bits) == "{product}"
  }
}
