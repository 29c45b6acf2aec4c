// Finds the chains with the smallest products, and the loops whose products are below 1.
//
// This is Bellman-Ford with Tarjan's subtree disassembly, which notices an impossible loop as soon
// as it closes: a measure is offered a better chain that passes through itself.
import ./evidence { Step }
import ./finding { Finding }
import ./forest { Forest }
import ./ledger { Ledger }
import ./logarithm { Bounds }
import ./network { Edge, Network }
import ./statement { Measure }
import ./world { World }

// Returns contradictions that share no statement, in the order of their earliest statements. The
// statements that aren't in them agree.
pub fn contradictions(measures: World) -> List<Finding> {
  claim every found in result { found.is_contradiction(measures.statements) }

  links = Network.new(measures.names.count(), measures.statements)
  var search = Search.new(measures), loops = List<List<Step>>()
  for measure in 0..measures.names.count() {
    var root = Measure(measure)
    while search.chains.nodes[measure].state == :unreached {
      if search.explore(links, root) is some(steps) {
        // Starting again from the loop spares crossing the part that had none.
        root = measures.statements.start(steps[0])
        search.set_aside(steps)
        loops.push(steps)
      } else {
        root = Measure(measure)
      }
    }
  }

  loops.sort_by_int(steps => steps[finding.find_earliest(steps)].statement)
  loops.map(steps => finding.of_loop(measures.statements, steps))
}

pub type Relation =
  | unrelated
  | conflicting(Finding)
  // The tightest bound from the first measure to the second, and the tightest one back.
  | between(there: Finding, back: Finding)

pub fn relate(measures: World, first: Measure, second: Measure) -> Relation {
  claim if result is :conflicting(found) { found.is_contradiction(measures.statements) }
  claim if result is :between(there, _) { there.is_bound(measures.statements, first, second) }
  claim if result is :between(_, back) { back.is_bound(measures.statements, second, first) }

  if measures.groups.of_measure[first] != measures.groups.of_measure[second] { return :unrelated }

  links = Network.new(measures.names.count(), measures.statements)
  Relation.between(
    tightest(measures, links, first, second),
    tightest(measures, links, second, first),
  ) catch impossible {
    :conflicting(finding.of_loop(measures.statements, impossible.steps))
  }
}

data ImpossibleLoop { steps: List<Step> }

// The two measures have to be related.
fn tightest(measures: World, links: Network, start: Measure, end: Measure) -> Finding {
  claim if succeeds { result.is_bound(measures.statements, start, end) }

  var search = Search.new(measures)
  if search.explore(links, start) is some(steps) { fail ImpossibleLoop { steps } }
  finding.of_chain(measures.statements, start, end, search.chains.steps_between(start, end))
}

type Search {
  statements: read Ledger,
  chains: Forest,
  // The measures whose edges have yet to be tried with their present chains.
  queue: Deque<Measure> = Deque(),
  // Those that wait until the queue is empty, when no measure is detached. A close call with a
  // detached measure has to. So does a newly reached one, so that a loop near the root closes
  // before the whole world is explored.
  postponed: Deque<Measure> = Deque(),
  is_queued: List<Bool>,     // for each measure, whether it's in either queue
  is_set_aside: List<Bool>,  // for each statement, whether it's in a loop that was found
}

fn Search.new(measures: World) -> Search {
  Search {
    statements: measures.statements,
    chains: Forest.new(measures.names.count(), measures.statements),
    is_queued: List.filled(measures.names.count(), false),
    is_set_aside: List.filled(measures.statements.count(), false),
  }
}

// Grows a tree from `root` until no chain in it can be bettered, or returns an impossible loop.
fn Search.explore(edit self, links: Network, root: Measure) -> List<Step>? {
  @chains.add_root(root)
  @enqueue(root)
  while @dequeue() is some(measure) {
    if @try_edges(links, measure) is some(steps) { return steps }
  }

  none
}

// Drops the tree that met this loop, and leaves the loop's statements out of later ones.
fn Search.set_aside(edit self, steps: [Step]) {
  for step in steps { @is_set_aside[step.statement] = true }
  while @dequeue() is not none {}
  @chains.remove_latest_tree()
}

fn Search.enqueue(edit self, measure: Measure) {
  if @is_queued[measure] { return }
  @is_queued[measure] = true
  @queue.push_back(measure)
}

fn Search.postpone(edit self, measure: Measure) {
  if @is_queued[measure] { return }
  @is_queued[measure] = true
  @postponed.push_back(measure)
}

fn Search.dequeue(edit self) -> Measure? {
  measure = try (@queue.pop_front() else @postponed.pop_front())
  @is_queued[measure] = false
  measure
}

// Offers the chain to `start` to each of its neighbors. Returns an impossible loop if one closes.
fn Search.try_edges(edit self, links: Network, start: Measure) -> List<Step>? {
  node = @chains.nodes[start]
  if node.state != :attached { return none }

  for edge in links.edges_from(start) {
    if @is_set_aside[edge.step.statement] { continue }

    // Going there and back by one statement never helps, and would often be a close call.
    if node.depth > 0 and edge.step == node.step.reversed() { continue }

    match @judge(edge, node.log.plus(edge.log)) {
      :no_better => {}
      :undecided => @postpone(start)
      :better => if @improve(start, edge) is some(steps) { return steps }
    }
  }

  none
}

// Gives the edge's end its better chain. Returns an impossible loop if one closes.
fn Search.improve(edit self, first_start: Measure, first_edge: Edge) -> List<Step>? {
  var start = first_start, edge = first_edge
  loop {
    former = @chains.nodes[edge.end]
    if former.state == :attached and @chains.is_on_chain(edge.end, start) {
      return @chains.steps_between(edge.end, start) + [edge.step]
    }

    @chains.attach(start, edge.step, edge.end, @chains.nodes[start].log.plus(edge.log))
    if former.state == :unreached { @postpone(edge.end) } else { @enqueue(edge.end) }

    // An exact statement passes the whole gain back to the former parent, however small it is.
    // Leaving that to `judge` would cost a close call at every step of a long loop.
    if former.state != :attached
        or not @statements.statement(former.step.statement).range.is_exact() {
      return none
    }

    start = edge.end
    edge = Edge.new(@statements, former.step.reversed())
  }
}

type Verdict = better | no_better | undecided

// Compares a chain that ends with `edge`, and whose logarithm is `log`, with the best so far.
fn Search.judge(edit self, edge: Edge, log: Bounds) -> Verdict {
  holder = @chains.nodes[edge.end]
  if holder.state == :unreached { return :better }

  // With the same last step, it's better just if the part before that step has been bettered.
  if holder.depth > 0 and holder.step == edge.step {
    return if holder.state == :detached { :better } else { :no_better }
  }

  match log.compare(holder.log) {
    :less => :better
    :not_less => :no_better
    :too_close if holder.state == :detached => :undecided
    :too_close => if @chains.is_exactly_better(edge.step) { :better } else { :no_better }
  }
}
