// Writes the product of a chain in lowest terms.
//
// Euclid's algorithm takes quadratic time on its terms. But the factors are known, so it's much
// quicker to ask which of those have anything in common with the other term.
import big { Nat }
import parallel
import ./numeral
import ./ratio { Ratio }

// Shorter numbers than this are left to the library, on one core.
const long_bits = 16_384

const fives_in_word = 27

// It's only in lowest terms if the terms of `product` divide those that multiplying the factors out
// would give. But it always has the product's value.
pub fn text_of(product: Ratio, factors: [Ratio], least_bits: Int = long_bits) -> Text {
  claim numeral.spells(result, product.value())

  :long(terms) = product else return product.written()
  if product.bit_length() < least_bits { return product.written() }

  common = common_factor(terms, factors, least_bits)
  (top, bottom) = parallel.both_complete(
    () => decimal(ratio.divide_exactly(terms.numerator, common), least_bits),
    () => decimal(ratio.divide_exactly(terms.denominator, common), least_bits),
  )

  ratio.join_terms(top, bottom)
}

fn common_factor(terms: ratio.Terms, factors: [Ratio], least_bits: Int) -> Nat {
  (tops, bottoms) = parallel.both_complete(
    () => Side.new(factors, factor => factor.numerator()),
    () => Side.new(factors, factor => factor.denominator()),
  )

  // Whatever the terms share divides either side, so the shorter one will do.
  is_top_shorter = tops.bit_length() < bottoms.bit_length()
  tree = Tree.new(if is_top_shorter { tops.parts } else { bottoms.parts }, least_bits)
  fives = Nat.from_u64(5).pow(min(tops.fives, bottoms.fives))
  multiple = tree.product.mul(fives)
  (top, bottom) = parallel.both_complete(
    () => remainder(terms.numerator, multiple),
    () => remainder(terms.denominator, multiple),
  )

  (own, other) = if is_top_shorter { (top, bottom) } else { (bottom, top) }
  odd = gcd(own, gcd(other, tree.shared_with(other).mul(fives)))
  odd.shl(min(twos_in(terms.numerator), twos_in(terms.denominator)))
}

// The numerators or the denominators, without the twos and fives that decimals are full of.
data Side { parts: List<Nat>, fives: Size }

fn Side.new(factors: [Ratio], term_of: fn(Ratio) -> Nat) -> Side {
  var side = Side { parts: [], fives: 0 }
  for factor in factors {
    term = term_of(factor)
    var part = term.shr(twos_in(term))
    loop {
      count = fives_in(part)
      if count > 0 {
        part = ratio.divide_exactly(part, Nat.from_u64(u64(5).pow(count)))
      }

      side.fives += count
      if count < fives_in_word { break }
    }

    side.parts.push(part)
  }

  side
}

fn Side.bit_length(self) -> Int { @parts.sum(part => part.bit_length()) }

fn twos_in(number: Nat) -> Size { number.trailing_zeros() else panic("a term isn't zero") }

// How many times 5 divides the number, up to as many as a word has room for.
fn fives_in(number: Nat) -> Int {
  var rest = u64(0), count = 0
  for limb in reverse number.limbs { rest = rest.div_wide(limb, u64(5).pow(fives_in_word)).1 }
  if rest == 0 { return fives_in_word }
  while rest % 5 == 0 { (rest, count) = (rest / 5, count + 1) }
  count
}

// A product, and the two that it was made from unless it's short.
data Tree { product: Nat, halves: List<Tree> }

fn Tree.new(parts: [Nat], least_bits: Int) -> Tree {
  if parts.size == 1 or parts.sum(part => part.bit_length()) < least_bits {
    var product = Nat.from_u64(1)
    for part in parts { product = product.mul(part) }
    return Tree { product, halves: [] }
  }

  middle = parts.size / 2
  halves = parallel.map([parts[..middle], parts[middle..]], half => Tree.new(half, least_bits))
  Tree { product: halves[0].product.mul(halves[1].product), halves }
}

// A divisor of the product, and a multiple of all that it has in common with `number`.
fn Tree.shared_with(self, number: Nat) -> Nat {
  rest = remainder(number, @product)
  if @halves.is_empty() or rest.is_zero() { return @product.gcd(rest) }
  shares = parallel.map(@halves, half => half.shared_with(rest))
  shares[0].mul(shares[1])
}

fn gcd(longer: Nat, shorter: Nat) -> Nat { shorter.gcd(remainder(longer, shorter)) }

fn remainder(number: Nat, divisor: Nat) -> Nat {
  (number.div_rem(divisor) else panic("no divisor here is zero")).remainder
}

// Writes the two halves of a long number on two cores.
fn decimal(number: Nat, least_bits: Int) -> Text {
  claim numeral.spells_whole(result, number.value())

  if number.bit_length() < 8 * least_bits { return number.decimal() }

  places = number.bit_length() * 3 / 20
  halves = number.shr(places).div_rem(Nat.from_u64(5).pow(places)) else panic("a power isn't zero")
  (high, low) = parallel.both_complete(
    () => decimal(halves.quotient, least_bits),
    () => decimal(halves.remainder.shl(places).add(number.low_bits(places)), least_bits),
  )

  if low.size > places {
    panic("a remainder has no more digits than its divisor has zeros")
  }

  zeros = "0".repeat(places - low.size)
  proof halves_join(number.value(), places, high, zeros, low)
  high + zeros + low
}

proof fn halves_join(number: Int, places: Int, high: [u8], zeros: [u8], low: [u8]) {
  spec (twos, fives) = (big.power(2, places), big.power(5, places))

  require number >= 0, zeros.size + low.size == places, every c in zeros { c == '0' }
  require numeral.spells_whole(high, number / twos / fives)
  require numeral.spells_whole(low, number / twos % fives * twos + number % twos)

  claim numeral.spells_whole(high + zeros + low, number)

  numeral.zeros_are_zero(zeros)
  numeral.digits_join(zeros, low)
  numeral.digits_join(high, zeros + low)
  numeral.tens_are_powers(places)
}
