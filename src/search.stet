// Finds the chains with the smallest products, and the loops whose products are below 1.
//
// This is Bellman-Ford with Tarjan's subtree disassembly, which notices an impossible loop as soon
// as it closes: a measure is offered a better chain that passes through itself.
import ./evidence { Bound, Step }
import ./forest { Forest }
import ./logarithm { Bounds }
import ./network { Edge, Network }
import ./world { Measure, Statement, World }

// Returns contradictions that share no statement. The statements that aren't in them agree.
pub fn contradictions(measures: World) -> List<Bound> {
  claim every found in result { found.is_contradiction(measures.statements) }

  links = Network.new(measures.names.size, measures.statements)
  var search = Search.new(measures)
  for measure in 0..measures.names.size {
    if search.chains.nodes[measure].state == :unreached { search.explore(links, Measure(measure)) }
  }

  confirmed(measures.statements, search.loops)
}

pub type Relation =
  | unrelated
  | conflicting(List<Bound>)
  // The tightest bound from the first measure to the second, and the tightest one back.
  | between(there: Bound, back: Bound)

pub fn relate(measures: World, first: Measure, second: Measure) -> Relation {
  claim if result is :conflicting(loops) {
    loops.size > 0 and every found in loops { found.is_contradiction(measures.statements) }
  }

  claim if result is :between(there, back) {
    there.start == first
      and there.end == second
      and there.is_exact(measures.statements)
      and back.start == second
      and back.end == first
      and back.is_exact(measures.statements)
  }

  leaders = measures.group_leaders()
  if leaders[first] != leaders[second] { return :unrelated }

  links = Network.new(measures.names.size, measures.statements)
  Relation.between(
    tightest(measures, links, first, second),
    tightest(measures, links, second, first),
  ) catch conflict {
    :conflicting(confirmed(measures.statements, conflict.loops))
  }
}

data Conflict { loops: List<List<Step>> }

// The two measures have to be related.
fn tightest(measures: World, links: Network, start: Measure, end: Measure) -> Bound {
  claim if succeeds {
    result.start == start and result.end == end and result.is_exact(measures.statements)
  }

  var search = Search.new(measures)
  search.explore(links, start)
  if not search.loops.is_empty() { fail Conflict { loops: search.loops } }
  evidence.bound(measures.statements, start, end, search.chains.steps_between(start, end))
    else panic("a tree's steps join up")
}

// Multiplies each loop out, and puts them in the order of their earliest statements.
fn confirmed(statements: [Statement], loops: [List<Step>]) -> List<Bound> {
  claim result.size == loops.size
  claim every found in result { found.is_contradiction(statements) }

  loops.sorted_by(steps => steps[find_earliest(steps)].statement).map(proposed => {
    steps = from_earliest(proposed)
    evidence.contradiction(statements, steps[0].start(statements), steps)
      else panic("the search closes only impossible loops")
  })
}

// Rotates a loop so that it starts and ends at the left measure of its earliest statement.
fn from_earliest(steps: [Step]) -> List<Step> {
  at = find_earliest(steps)
  cut = if steps[at].is_forward { at } else { at + 1 }
  steps[cut..] + steps[..cut]
}

fn find_earliest(steps: [Step]) -> Int {
  steps.find_min_by(step => step.statement) else panic("a loop has a step")
}

type Search {
  chains: Forest,
  // The measures whose edges have yet to be tried with their present chains.
  queue: Deque<Measure> = Deque(),
  is_queued: List<Bool>,
  // Measures that had a close call with a detached one. None is detached once the queue is empty.
  postponed: List<Measure> = [],
  loops: List<List<Step>> = [],
  is_set_aside: List<Bool>,  // for each statement, whether it's in one of the loops
}

fn Search.new(measures: World) -> Search {
  Search {
    chains: Forest.new(measures.names.size, measures.statements),
    is_queued: List.filled(measures.names.size, false),
    is_set_aside: List.filled(measures.statements.size, false),
  }
}

// Grows a tree from `root` until no chain in it can be bettered.
fn Search.explore(edit self, links: Network, root: Measure) {
  @chains.add_root(root)
  @enqueue(root)
  while @queue.pop_front() is some(measure) {
    @is_queued[measure] = false
    if @chains.nodes[measure].state == :attached { @try_edges(links, measure) }
    if @queue.is_empty() {
      while @postponed.pop() is some(waiting) { @enqueue(waiting) }
    }
  }
}

fn Search.enqueue(edit self, measure: Measure) {
  if @is_queued[measure] { return }
  @is_queued[measure] = true
  @queue.push_back(measure)
}

fn Search.try_edges(edit self, links: Network, start: Measure) {
  node = @chains.nodes[start]
  for edge in links.edges_from(start) {
    if @is_set_aside[edge.step.statement] { continue }

    // Going there and back by one statement never helps, and would often be a close call.
    if node.depth > 0 and edge.step == node.step.reversed() { continue }

    log = node.log.plus(edge.log)
    match @judge(edge, log) {
      :no_better => {}
      :undecided => @postponed.push(start)
      :better if @closes_loop(start, edge.end) => {
        @set_aside(links, start, edge)
        if @chains.nodes[start].state != :attached { return }
      }
      :better => {
        @chains.attach(start, edge.step, edge.end, log)
        @enqueue(edge.end)
      }
    }
  }
}

type Verdict = better | no_better | undecided

// Compares a chain that ends with `edge`, and whose logarithm is `log`, with the best so far.
fn Search.judge(edit self, edge: Edge, log: Bounds) -> Verdict {
  holder = @chains.nodes[edge.end]
  if holder.state == :unreached { return :better }

  // With the same last step, it's better just if the part before that step has been bettered.
  if holder.depth > 0 and holder.step == edge.step {
    return if holder.state == :detached { :better } else { :no_better }
  }

  match log.compare(holder.log) {
    :less => :better
    :not_less => :no_better
    :too_close if holder.state == :detached => :undecided
    :too_close => if @chains.is_exactly_better(edge.step) { :better } else { :no_better }
  }
}

fn Search.closes_loop(self, start: Measure, end: Measure) -> Bool {
  @chains.nodes[end].state == :attached and @chains.is_on_chain(end, start)
}

// Records the loop that `closing` ends, and goes on as if its statements had never been made.
fn Search.set_aside(edit self, links: Network, start: Measure, closing: Edge) {
  steps = @chains.steps_between(closing.end, start) + [closing.step]
  for step in steps { @is_set_aside[step.statement] = true }
  if steps.size > 1 { @forget_chains(links, steps[0].end(@chains.statements)) }
  @loops.push(steps)
}

// Forgets every chain through `top`, and has the measures around those offer theirs again.
fn Search.forget_chains(edit self, links: Network, top: Measure) {
  @chains.detach(top)
  @chains.forget(top)
  var forgotten: List<Measure> = [top]
  while forgotten.pop() is some(measure) {
    for edge in links.edges_from(measure) {
      neighbor = @chains.nodes[edge.end]
      if neighbor.state == :detached and neighbor.parent == measure {
        @chains.forget(edge.end)
        forgotten.push(edge.end)
      } else if neighbor.state == :attached and not @is_set_aside[edge.step.statement] {
        @enqueue(edge.end)
      }
    }
  }
}
