// The sentences that a finding is printed as. Their amounts are already text, and the claims are
// about what that text says.
import parallel
import ./evidence
import ./finding { Finding }
import ./lowest_terms
import ./numeral
import ./quantity { Quantity }
import ./ratio { Ratio }
import ./statement { Measure, ratio_in }

pub table Qualifier | words: Str {
  at_most           | "at most"
  at_least          | "at least"
  exactly           | "exactly"
}

// "1 `from` is at most 7/2 `to`".
pub data Sentence { from: Measure, qualifier: Qualifier, amount: Text, to: Measure }

pub spec fn Sentence.is_true(self, sizes: [Quantity]) -> Bool {
  amount = numeral.value_of(@amount) else return false
  @qualifier.relates(ratio_in(sizes, @from, @to), amount)
}

spec fn Qualifier.relates(self, truth: Quantity, amount: Quantity) -> Bool {
  match self {
    :at_most => truth.is_at_most(amount)
    :at_least => amount.is_at_most(truth)
    :exactly => truth.equals(amount)
  }
}

// A bound can be read either way: "1 league is at most 3 mile", or "1 mile is at least 1/3 league".
pub type Reading = at_most | at_least

pub spec fn Reading.value_of(self, bound: Quantity) -> Quantity {
  if self == :at_most { bound } else { bound.inverse() }
}

// What one statement contributes. `index` says where it is in the ledger.
pub data Premise { index: u32, sentence: Sentence }

// The premise is credited to one of the finding's statements, and is true wherever that is.
pub spec fn Premise.follows_from(self, found: Finding, at: Int) -> Bool {
  found.indexes.get(at) == @index
    and found.statements.get(at) is some(said)
    and every sizes: List<Quantity> {
      if said.holds(sizes) { @sentence.is_true(sizes) }
    }
}

// The chain's steps, in the order that they're read.
pub fn premises(found: Finding, reading: Reading) -> List<Premise> {
  spec steps = found.bound.steps
  claim result.size == steps.size
  claim every turn, premise in result {
    step = steps[if reading == :at_most { turn } else { steps.size - 1 - turn }]
    premise.follows_from(found, step.statement)
      and numeral.spells(
        premise.sentence.amount,
        reading.value_of(step.factor(found.statements).value()),
      )
  }

  count = found.bound.steps.size
  if count < ratio.least_factors_to_share {
    List.filled_by(count, turn => premise_at(found, reading, turn))
  } else {
    parallel.filled_by(count, turn => premise_at(found, reading, turn))
  }
}

fn premise_at(found: Finding, reading: Reading, turn: Int) -> Premise {
  spec steps = found.bound.steps
  require 0 <= turn < found.bound.steps.size
  spec own = steps[if reading == :at_most { turn } else { steps.size - 1 - turn }]
  claim result.follows_from(found, own.statement)
  claim numeral.spells(
    result.sentence.amount,
    reading.value_of(own.factor(found.statements).value()),
  )

  step =
    found.bound.steps[if reading == :at_most { turn } else { found.bound.steps.size - 1 - turn }]
  (said, factor) = (found.statements[step.statement], step.factor(found.statements))
  (start, end) = (step.start(found.statements), step.end(found.statements))
  is_exact = said.range.is_exact()
  sentence = word(start, end, reading, is_exact, reading.of(factor).written())
  prove every sizes: List<Quantity> {
    if said.holds(sizes) { sentence.is_true(sizes) }
  } by {
    quantity.order_is_transitive(
      said.range.high.value(),
      said.range.low.value(),
      ratio_in(sizes, said.left, said.right),
    )
    quantity.order_is_transitive(
      ratio_in(sizes, said.left, said.right),
      said.range.high.value(),
      said.range.low.value(),
    )
  }

  Premise { index: found.indexes[step.statement], sentence }
}

// What the whole chain shows.
pub fn conclusion(found: Finding, reading: Reading) -> Sentence {
  // The amount that's printed is the product that was proved, or for "at least", its inverse.
  claim numeral.spells(result.amount, reading.value_of(found.bound.factor.value()))
  claim (result.from, result.to)
    == if reading == :at_most {
      (found.bound.start, found.bound.end)
    } else {
      (found.bound.end, found.bound.start)
    }

  // It's true if the finding's statements are.
  claim every sizes: List<Quantity> {
    if every said in found.statements { said.holds(sizes) } { result.is_true(sizes) }
  }

  // "That's impossible": a contradiction's can't be true.
  claim every sizes: List<Quantity> {
    if found.bound.is_contradiction(found.statements) { not result.is_true(sizes) }
  }

  bound = found.bound
  factors = bound.steps.map(step => reading.of(step.factor(found.statements)))
  is_exact = found.statements.all(said => said.range.is_exact())
  amount = lowest_terms.text_of(reading.of(bound.factor), factors)
  sentence = word(bound.start, bound.end, reading, is_exact, amount)
  prove every sizes: List<Quantity> {
    if every said in found.statements { said.holds(sizes) } { sentence.is_true(sizes) }
  } by {
    evidence.whole_chain_is_implied(found.statements, bound, sizes)
  }

  prove every sizes: List<Quantity> {
    if bound.is_contradiction(found.statements) { not sentence.is_true(sizes) }
  } by {
    wording_is_true(
      sentence,
      bound.start,
      bound.end,
      reading,
      is_exact,
      bound.factor.value(),
      sizes,
    )
  }

  sentence
}

fn Reading.of(self, factor: Ratio) -> Ratio {
  match self {
    :at_most => factor
    :at_least => factor.inverse()
  }
}

// Words a bound from `start` to `end`. The amount has to suit the reading.
fn word(
  start: Measure,
  end: Measure,
  reading: Reading,
  is_exact: Bool,
  take amount: Text,
) -> Sentence {
  match reading {
    :at_most => Sentence {
      from: start,
      qualifier: if is_exact { :exactly } else { :at_most },
      amount,
      to: end,
    }
    :at_least => Sentence {
      from: end,
      qualifier: if is_exact { :exactly } else { :at_least },
      amount,
      to: start,
    }
  }
}

// Either way that it's read, a sentence says just what its bound does.
proof fn wording_is_true(
  sentence: Sentence,
  start: Measure,
  end: Measure,
  reading: Reading,
  is_exact: Bool,
  bound: Quantity,
  sizes: [Quantity],
) {
  require numeral.spells(sentence.amount, reading.value_of(bound))
  require (sentence.from, sentence.to)
    == if reading == :at_most { (start, end) } else { (end, start) }
  require sentence.qualifier
    == if is_exact { :exactly } else if reading == :at_most { :at_most } else { :at_least }

  spec truth = ratio_in(sizes, start, end)
  claim sentence.is_true(sizes)
    == (truth.is_at_most(bound) and (not is_exact or bound.is_at_most(truth)))

  if numeral.value_of(sentence.amount) is some(amount) {
    as_read = reading.value_of(truth)
    quantity.equals_keep_order(as_read, as_read, amount, reading.value_of(bound))
  }
}
