// Exact positive fractions of any size.
//
// Nearly every fraction fits in two machine words, and then nothing here allocates.
import big { Nat }
import parallel
import ./numeral
import ./quantity { Quantity }

pub type Word = u64 where it > 0

pub data Terms { numerator: Nat, denominator: Nat }
  where not numerator.is_zero() and not denominator.is_zero()

// A ratio needn't be in lowest terms, so use `compare` and not `==`.
pub type Ratio = short(Word, Word) | long(Frozen<Terms>)

pub const one: Ratio = :short(1, 1)

// Finding a common factor takes quadratic time, so `product` doesn't try on longer terms than this.
const max_bits_to_cancel = 256

// A second core isn't worth waking for less.
pub const least_factors_to_share = 512
const least_bits_to_share = 100_000

// The numerator and the denominator, for claims.
pub spec fn Ratio.top(self) -> Int {
  match self {
    :short(numerator, _) => Int(numerator)
    :long(terms) => terms.numerator.value()
  }
}

pub spec fn Ratio.bottom(self) -> Int {
  match self {
    :short(_, denominator) => Int(denominator)
    :long(terms) => terms.denominator.value()
  }
}

pub spec fn Ratio.value(self) -> Quantity { Quantity { top: @top(), bottom: @bottom() } }

// Returns none if either term is zero.
pub fn of(take numerator: Nat, take denominator: Nat) -> Ratio? {
  claim (result is none) == (old numerator.value() == 0 or old denominator.value() == 0)
  claim if result is some(made) {
    made.top() == old numerator.value() and made.bottom() == old denominator.value()
  }

  if numerator.is_zero() or denominator.is_zero() { return none }
  if numerator.to_u64() is some(top) and denominator.to_u64() is some(bottom) {
    return :short(top, bottom)
  }

  :long(Frozen.of(Terms { numerator, denominator }))
}

pub fn Ratio.numerator(self) -> Nat {
  claim result.value() == @top()

  match self {
    :short(numerator, _) => Nat.from_u64(numerator)
    :long(terms) => terms.numerator
  }
}

pub fn Ratio.denominator(self) -> Nat {
  claim result.value() == @bottom()

  match self {
    :short(_, denominator) => Nat.from_u64(denominator)
    :long(terms) => terms.denominator
  }
}

// The length of the longer term.
pub fn Ratio.bit_length(self) -> Int {
  match self {
    :short(numerator, denominator) => (numerator | denominator).bit_width()
    :long(terms) => max(terms.numerator.bit_length(), terms.denominator.bit_length())
  }
}

pub fn Ratio.inverse(self) -> Ratio {
  claim result.top() == @bottom() and result.bottom() == @top()

  match self {
    :short(numerator, denominator) => :short(denominator, numerator)
    :long(terms) => {
      :long(Frozen.of(Terms { numerator: terms.denominator, denominator: terms.numerator }))
    }
  }
}

pub fn Ratio.times(self, other: Ratio) -> Ratio {
  claim result.top() == @top() * other.top() and result.bottom() == @bottom() * other.bottom()

  if self is :short(a, b) and other is :short(c, d) and a.mul_high(c) == 0 and b.mul_high(d) == 0 {
    return :short(a * c, b * d)
  }

  (top, bottom) = if min(@bit_length(), other.bit_length()) < least_bits_to_share {
    (@numerator().mul(other.numerator()), @denominator().mul(other.denominator()))
  } else {
    parallel.both_complete(
      () => @numerator().mul(other.numerator()),
      () => @denominator().mul(other.denominator()),
    )
  }

  of(top, bottom) else panic("a product of positive numbers is positive")
}

// Returns -1, 0 or 1, as this is less than, equal to or greater than `other`.
pub fn Ratio.compare(self, other: Ratio) -> Int {
  claim result == (@top() * other.bottom() - other.top() * @bottom()).sign()

  if self is :short(a, b) and other is :short(c, d) { return compare_products(a, d, c, b) }
  @numerator().mul(other.denominator()).compare(other.numerator().mul(@denominator()))
}

fn compare_products(a: u64, b: u64, c: u64, d: u64) -> Int {
  claim result == (Int(a) * Int(b) - Int(c) * Int(d)).sign()

  (first, second) = (a.mul_high(b), c.mul_high(d))
  if first != second { return Int(first > second) - Int(first < second) }
  Int(a *% b > c *% d) - Int(a *% b < c *% d)
}

// The same number in lowest terms.
pub fn Ratio.reduced(self) -> Ratio {
  claim result.top() * @bottom() == @top() * result.bottom()

  match self {
    :short(numerator, denominator) => {
      common = numerator.gcd(denominator)
      if numerator % common != 0 or denominator % common != 0 { panic("a gcd divides both terms") }
      :short(numerator / common, denominator / common)
    }
    :long(terms) => {
      common = terms.numerator.gcd(terms.denominator)
      of(divide_exactly(terms.numerator, common), divide_exactly(terms.denominator, common))
        else panic("a factor of a positive number is positive")
    }
  }
}

pub fn divide_exactly(multiple: Nat, factor: Nat) -> Nat {
  claim result.value() * factor.value() == multiple.value()

  division = multiple.div_rem(factor) else panic("a common factor isn't zero")
  if not division.remainder.is_zero() { panic("a common factor leaves no remainder") }
  division.quotient
}

pub spec fn product_of_tops(factors: [Ratio]) -> Int {
  claim result > 0

  last = factors.last() else return 1
  product_of_tops(factors[..factors.size - 1]) * last.top()
}

pub spec fn product_of_bottoms(factors: [Ratio]) -> Int {
  claim result > 0

  last = factors.last() else return 1
  product_of_bottoms(factors[..factors.size - 1]) * last.bottom()
}

pub spec fn product_of(factors: [Ratio]) -> Quantity {
  Quantity { top: product_of_tops(factors), bottom: product_of_bottoms(factors) }
}

// Multiplies by halves, so that long terms meet only near the end.
pub fn product(factors: [Ratio]) -> Ratio {
  claim result.top() * product_of_bottoms(factors) == product_of_tops(factors) * result.bottom()

  if factors.is_empty() { return one }
  if factors.size == 1 { return factors[0] }

  middle = factors.size / 2
  (left, right) = if factors.size < least_factors_to_share {
    (product(factors[..middle]), product(factors[middle..]))
  } else {
    parallel.both_complete(() => product(factors[..middle]), () => product(factors[middle..]))
  }

  whole = left.times(right)
  proof products_split(factors, middle)
  if whole.bit_length() > max_bits_to_cancel { return whole }

  lowest = whole.reduced()
  proof equality_is_transitive(lowest, whole, product_of_tops(factors), product_of_bottoms(factors))
  lowest
}

proof fn products_split(factors: [Ratio], at: Int) {
  require 0 <= at <= factors.size
  claim product_of_tops(factors) == product_of_tops(factors[..at]) * product_of_tops(factors[at..])
  claim product_of_bottoms(factors)
    == product_of_bottoms(factors[..at]) * product_of_bottoms(factors[at..])

  if at < factors.size { products_split(factors[..factors.size - 1], at) }
}

proof fn equality_is_transitive(first: Ratio, second: Ratio, top: Int, bottom: Int) {
  require first.top() * second.bottom() == second.top() * first.bottom()
  require second.top() * bottom == top * second.bottom()
  claim first.top() * bottom == top * first.bottom()
}

pub Ratio is Shown {
  fn text(self) -> Text { @written() }
}

// In lowest terms, as "3" or "7/2".
pub fn Ratio.written(self) -> Text {
  claim numeral.spells(result, @value())

  lowest = @reduced()
  join_terms(lowest.numerator().decimal(), lowest.denominator().decimal())
}

pub fn join_terms(top: Str, bottom: Str) -> Text {
  spec above = value_of_digits(top, 10)
  spec below = value_of_digits(bottom, 10)
  claim if numeral.are_digits(top) and numeral.are_digits(bottom) and above > 0 and below > 0 {
    numeral.value_of(result) == Quantity { top: above, bottom: below }
  }

  if bottom == "1" { top } else { top + "/" + bottom }
}
