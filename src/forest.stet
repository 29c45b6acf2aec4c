// The best chain that's known from a root to each measure, where a smaller product is better.
//
// The chains share their beginnings, so they form a tree for each root. Every measure has bounds on
// its chain's logarithm. Exact products are only worked out when a close call asks for them.
import ./evidence { Step }
import ./leading
import ./ledger { Ledger }
import ./logarithm { Bounds }
import ./ratio { Ratio }
import ./statement { Measure }

// How much longer than its last step a shortcut's factor may be and still be extended. Keeping
// every whole product instead would take quadratic memory on a long chain.
const shortcut_bits = 1024

pub type State =
  | unreached
  | attached
  // A measure above it has found a better chain, which has yet to be extended to this one. It keeps
  // the parent and the logarithm of its old chain, but the exact product is lost.
  | detached

pub data Node {
  state: State = :unreached,
  log: Bounds = logarithm.of_one,
  depth: u32 = 0,
  // The last step of the chain, and where that starts. They mean nothing at a root.
  step: Step = Step { statement: 0, is_forward: true },
  parent: Measure = 0,
  // A tree's attached measures form a ring in preorder, so a measure's descendants are the deeper
  // ones that directly follow it.
  previous: Measure = 0,
  next: Measure = 0,
}

// The exact product of the steps from an ancestor down to a measure.
data Shortcut { ancestor: Measure, factor: Ratio }

pub type Forest {
  pub readonly nodes: List<Node>,
  shortcuts: List<Shortcut?>,
  estimates: Map<Measure, leading.Fraction> = Map(),
  latest_tree: List<Measure> = [],
  statements: read Ledger,
}

pub fn Forest.new(measure_count: Size, statements: Ledger) -> Forest {
  Forest {
    nodes: List.filled(measure_count, Node {}),
    shortcuts: List<Shortcut?>.filled(measure_count, none),
    statements,
  }
}

pub fn Forest.add_root(edit self, root: Measure) {
  require @nodes[root].state == :unreached

  @nodes[root] = Node { state: :attached, previous: root, next: root }
  @shortcuts[root] = Shortcut { ancestor: root, factor: ratio.one }
  @estimates[root] = leading.of(ratio.one)
  @latest_tree.clear()
  @latest_tree.push(root)
}

// Gives `child` the chain to `parent` and one more step, and detaches what was below it.
pub fn Forest.attach(edit self, parent: Measure, step: Step, child: Measure, log: Bounds) {
  match @nodes[child].state {
    :unreached => @latest_tree.push(child)
    :attached => @detach(child)
    :detached => {}
  }

  next = @nodes[parent].next
  depth = @nodes[parent].depth + 1
  @nodes[child] = Node { state: :attached, log, depth, step, parent, previous: parent, next }
  @nodes[parent].next = child
  @nodes[next].previous = child
  @shortcuts[child] = none
  _ = @estimates.swap_remove(child)
}

// Detaches a measure and all that's below it.
fn Forest.detach(edit self, top: Measure) {
  require @nodes[top].state == :attached, @nodes[top].depth > 0

  var measure = top
  loop {
    @nodes[measure].state = :detached
    measure = @nodes[measure].next
    if @nodes[measure].depth <= @nodes[top].depth { break }
  }

  previous = @nodes[top].previous
  @nodes[previous].next = measure
  @nodes[measure].previous = previous
}

pub fn Forest.remove_latest_tree(edit self) {
  while @latest_tree.pop() is some(measure) { @nodes[measure].state = :unreached }
}

// Whether the chain to `end` passes through `measure`. Both are attached to one tree.
pub fn Forest.is_on_chain(self, measure: Measure, end: Measure) -> Bool {
  // The climb can't be longer than the measure has descendants. Counting those off as it goes makes
  // a failed climb no dearer than the `detach` that follows it.
  depth = @nodes[measure].depth
  var climber = end, descendant = measure
  while @nodes[climber].depth > depth {
    descendant = @nodes[descendant].next
    if @nodes[descendant].depth <= depth { return false }
    climber = @nodes[climber].parent
  }

  climber == measure
}

// The steps from `start`, which is on the chain to `end`, down to `end`.
pub fn Forest.steps_between(self, start: Measure, end: Measure) -> List<Step> {
  require @nodes[end].state == :attached

  var steps = List<Step>(), measure = end
  while measure != start {
    if @nodes[measure].depth == 0 { panic("the start is on the chain to the end") }
    steps.push(@nodes[measure].step)
    measure = @nodes[measure].parent
  }

  steps.reverse()
  steps
}

// Whether the chain to the step's start, followed by the step, has a smaller product than the chain
// to its end. Both are attached to one tree, and the part that they share isn't multiplied.
pub fn Forest.is_exactly_better(edit self, step: Step) -> Bool {
  var challenger = @statements.start(step), holder = @statements.end(step)
  if @shortcuts[challenger] is none
      or @shortcuts[challenger]?.ancestor != @shortcuts[holder]?.ancestor {
    offer = @estimate(challenger).times(leading.of(@statements.factor(step)))
    comparison = offer.compare(@estimate(holder))
    if comparison != :too_close { return comparison == :less }
  }

  @fill_shortcuts(challenger)
  @fill_shortcuts(holder)

  var challenger_factors: List<Ratio> = [@statements.factor(step)], holder_factors = List<Ratio>()
  while challenger != holder {
    if @nodes[challenger].depth >= @nodes[holder].depth {
      challenger_factors.push(@shortcut(challenger).factor)
      challenger = @shortcut(challenger).ancestor
    } else {
      holder_factors.push(@shortcut(holder).factor)
      holder = @shortcut(holder).ancestor
    }
  }

  ratio.product(challenger_factors).compare(ratio.product(holder_factors)) < 0
}

// The leading bits of the product of the chain to `end`.
fn Forest.estimate(edit self, end: Measure) -> leading.Fraction {
  var lacking = List<Measure>(), climber = end
  while not @estimates.has(climber) {
    lacking.push(climber)
    climber = @nodes[climber].parent
  }

  var product = @estimates.get(climber) else panic("the climb ended at an estimate")
  for measure in reverse lacking {
    product = product.times(leading.of(@statements.factor(@nodes[measure].step)))
    @estimates[measure] = product
  }

  product
}

fn Forest.shortcut(self, measure: Measure) -> read Shortcut {
  @shortcuts[measure] else panic("fill_shortcuts has been over this chain")
}

// Gives a shortcut to every measure on the chain to `end`.
fn Forest.fill_shortcuts(edit self, end: Measure) {
  var lacking = List<Measure>(), climber = end
  while @shortcuts[climber] is none {
    lacking.push(climber)
    climber = @nodes[climber].parent
  }

  for measure in reverse lacking { @shortcuts[measure] = @new_shortcut(@nodes[measure]) }
}

fn Forest.new_shortcut(self, node: Node) -> Shortcut {
  above = @shortcut(node.parent)
  factor = @statements.factor(node.step)
  if above.factor.bit_length() > shortcut_bits + factor.bit_length() {
    return Shortcut { ancestor: node.parent, factor }
  }

  Shortcut { ancestor: above.ancestor, factor: above.factor.times(factor).reduced() }
}
