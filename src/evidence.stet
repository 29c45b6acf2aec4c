// What a chain of statements proves. The search only proposes chains. This module multiplies them
// out exactly, and nothing else can make a Bound.
import ./quantity { Quantity }
import ./ratio { Ratio }
import ./statement { Measure, Statement, ratio_in, size_in }

// One use of a statement. A forward step converts its left measure into its right one.
pub data Step { statement: u32, is_forward: Bool }

pub fn Step.reversed(self) -> Step { Step { statement: @statement, is_forward: not @is_forward } }

pub fn both_steps(statement: u32) -> [Step; 2] {
  [Step { statement, is_forward: true }, Step { statement, is_forward: false }]
}

// The same use of a statement that's now at another position.
pub fn Step.using(self, position: u32) -> Step {
  Step { statement: position, is_forward: @is_forward }
}

pub fn Step.start(self, statements: [Statement]) -> Measure {
  if @is_forward { statements[@statement].left } else { statements[@statement].right }
}

pub fn Step.end(self, statements: [Statement]) -> Measure { @reversed().start(statements) }

// One of the step's start is at most this many of its end.
pub fn Step.factor(self, statements: [Statement]) -> Ratio {
  range = statements[@statement].range
  if @is_forward { range.high } else { range.low.inverse() }
}

// The steps show that one `start` is at most `factor` of `end`.
pub type Bound {
  pub readonly start: Measure,
  pub readonly end: Measure,
  pub readonly steps: List<Step>,
  pub readonly factor: Ratio,
}

// Returns none unless the steps lead from `start` to `end`.
pub fn bound(statements: [Statement], start: Measure, end: Measure, steps: [Step]) -> Bound? {
  claim (result is not none) == is_chain(statements, start, end, steps)
  claim if result is some(found) {
    found.start == start
      and found.end == end
      and found.steps == steps
      and found.is_exact(statements)
  }

  var reached = start, is_linked = true, factors = List<Ratio>()
  for at, step in steps {
    invariant every measure: Measure {
      is_chain(statements, start, measure, steps[..at]) == (is_linked and measure == reached)
    }

    invariant if is_linked {
      ratio.product_of_tops(factors) == top_along(statements, steps[..at])
        and ratio.product_of_bottoms(factors) == bottom_along(statements, steps[..at])
    }

    is_linked = is_linked and step.statement < statements.size and step.start(statements) == reached
    if is_linked {
      factors.push(step.factor(statements))
      reached = step.end(statements)
    }
  }

  if not is_linked or reached != end { return none }
  Bound { start, end, steps, factor: ratio.product(factors) }
}

// Returns none unless the steps are a loop that makes `start` smaller than itself.
pub fn contradiction(statements: [Statement], start: Measure, steps: [Step]) -> Bound? {
  claim (result is not none)
    == (is_chain(statements, start, start, steps)
      and top_along(statements, steps) < bottom_along(statements, steps))
  claim if result is some(found) { found.is_contradiction(statements) and found.steps == steps }

  found = try bound(statements, start, start, steps)
  if found.factor.compare(ratio.one) < 0 { found } else { none }
}

// The steps lead from the start to the end, and the factor is their exact product.
pub spec fn Bound.is_exact(self, statements: [Statement]) -> Bool {
  is_chain(statements, @start, @end, @steps)
    and @factor.top() * bottom_along(statements, @steps)
      == top_along(statements, @steps) * @factor.bottom()
}

pub spec fn Bound.is_contradiction(self, statements: [Statement]) -> Bool {
  @is_exact(statements) and @start == @end and @factor.top() < @factor.bottom()
}

pub spec fn is_chain(statements: [Statement], start: Measure, end: Measure, steps: [Step]) -> Bool {
  last = steps.last() else return start == end
  used = statements.get(last.statement) else return false
  (from, to) = if last.is_forward { (used.left, used.right) } else { (used.right, used.left) }
  to == end and is_chain(statements, start, from, steps[..steps.size - 1])
}

spec fn top_along(statements: [Statement], steps: [Step]) -> Int {
  claim result > 0

  last = steps.last() else return 1
  used = statements.get(last.statement) else return 1
  top = if last.is_forward { used.range.high.top() } else { used.range.low.bottom() }
  top_along(statements, steps[..steps.size - 1]) * top
}

spec fn bottom_along(statements: [Statement], steps: [Step]) -> Int {
  claim result > 0

  last = steps.last() else return 1
  used = statements.get(last.statement) else return 1
  bottom = if last.is_forward { used.range.high.bottom() } else { used.range.low.top() }
  bottom_along(statements, steps[..steps.size - 1]) * bottom
}

// What follows says what a Bound means to an author. `sizes` gives each measure a size.

// Nobody is accused wrongly: no sizes make all of a contradiction's statements true.
pub proof fn contradiction_is_real(statements: [Statement], found: Bound, sizes: [Quantity]) {
  require found.is_contradiction(statements)
  claim not all_hold(statements, found.steps, sizes)

  if all_hold(statements, found.steps, sizes) { bound_is_implied(statements, found, sizes) }
}

// A bound rules out nothing that its statements allow.
pub proof fn bound_is_implied(statements: [Statement], found: Bound, sizes: [Quantity]) {
  require found.is_exact(statements), all_hold(statements, found.steps, sizes)
  claim ratio_in(sizes, found.start, found.end).is_at_most(found.factor.value())

  chain_is_implied(statements, found.start, found.end, found.steps, sizes)
}

// The same where all the statements hold. If they're all exact, the ratio is the bound itself.
pub proof fn whole_chain_is_implied(statements: [Statement], found: Bound, sizes: [Quantity]) {
  require found.is_exact(statements), every said in statements { said.holds(sizes) }

  spec truth = ratio_in(sizes, found.start, found.end)
  claim truth.is_at_most(found.factor.value())
  claim if have_no_range(statements) { found.factor.value().is_at_most(truth) }

  steps_are_listed(statements, found.start, found.end, found.steps)
  bound_is_implied(statements, found, sizes)
  if have_no_range(statements) {
    exact_chain_is_reached(statements, found.start, found.end, found.steps, sizes)
    quantity.order_is_transitive(
      found.factor.value(),
      product_along(statements, found.steps),
      truth,
    )
  }
}

spec fn have_no_range(statements: [Statement]) -> Bool {
  every said in statements { said.range.low.value().equals(said.range.high.value()) }
}

proof fn steps_are_listed(statements: [Statement], start: Measure, end: Measure, steps: [Step]) {
  require is_chain(statements, start, end, steps)
  claim every step in steps { step.statement < statements.size }

  if steps.last() is some(last) and statements.get(last.statement) is some(used) {
    middle = if last.is_forward { used.left } else { used.right }
    steps_are_listed(statements, start, middle, steps[..steps.size - 1])
  }
}

proof fn exact_chain_is_reached(
  statements: [Statement],
  start: Measure,
  end: Measure,
  steps: [Step],
  sizes: [Quantity],
) {
  require is_chain(statements, start, end, steps), have_no_range(statements)
  require every said in statements { said.holds(sizes) }
  claim ratio_in(sizes, end, start).is_at_most(product_along(statements, steps).inverse())

  if steps.last() is some(last) and statements.get(last.statement) is some(used) {
    earlier = steps[..steps.size - 1]
    middle = if last.is_forward { used.left } else { used.right }
    (low, high, truth) =
      (used.range.low.value(), used.range.high.value(), ratio_in(sizes, used.left, used.right))
    exact_chain_is_reached(statements, start, middle, earlier, sizes)
    quantity.order_is_transitive(high, low, truth)
    quantity.bounds_multiply(
      size_in(sizes, end),
      size_in(sizes, middle),
      size_in(sizes, start),
      if last.is_forward { high.inverse() } else { low },
      product_along(statements, earlier).inverse(),
    )
  }
}

spec fn product_along(statements: [Statement], steps: [Step]) -> Quantity {
  Quantity { top: top_along(statements, steps), bottom: bottom_along(statements, steps) }
}

spec fn all_hold(statements: [Statement], steps: [Step], sizes: [Quantity]) -> Bool {
  every step in steps {
    statements.get(step.statement) is some(said) and said.holds(sizes)
  }
}

proof fn chain_is_implied(
  statements: [Statement],
  start: Measure,
  end: Measure,
  steps: [Step],
  sizes: [Quantity],
) {
  require is_chain(statements, start, end, steps), all_hold(statements, steps, sizes)
  claim ratio_in(sizes, start, end).is_at_most(product_along(statements, steps))

  if steps.last() is some(last) and statements.get(last.statement) is some(used) {
    earlier = steps[..steps.size - 1]
    middle = if last.is_forward { used.left } else { used.right }
    chain_is_implied(statements, start, middle, earlier, sizes)
    quantity.bounds_multiply(
      size_in(sizes, start),
      size_in(sizes, middle),
      size_in(sizes, end),
      product_along(statements, earlier),
      if last.is_forward { used.range.high.value() } else { used.range.low.value().inverse() },
    )
  }
}
