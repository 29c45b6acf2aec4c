// Grows a tree of the chains with the smallest products, or meets a loop whose product is below 1.
//
// This is Bellman-Ford with Tarjan's subtree disassembly, which notices an impossible loop as soon
// as it closes: a measure is offered a better chain that passes through itself.
//
// The order in which edges are tried decides which loops and chains get printed, and the tests hold
// it to that of plain/search.tests.
import masks
import ./evidence { Step }
import ./forest { Forest, Stem, Tip }
import ./network { Edge, Facts, Link, Network }
import ./regions { Node }

const lead: u32 = 4  // how many turns ahead memory is asked for

// Up to this depth, it's cheap to look for a loop before detaching anything.
const shallow_depth = 32

// A node that waits until this many of the tree's nodes have had their first turn.
data Postponed { node: Node, first_turns: u32 }

// A node whose edges have yet to be tried with its present chain waits in one of three lines.
// - One that's had a turn before is in the forest's `bettered`, which goes first.
// - A newly reached one waits in the forest's `latest_tree`, so that a loop near the root closes
//   before the whole world is explored.
// - One that's had a close call with a detached node is postponed, and takes its turn among the new
//   ones. The first line is empty then, so no node is detached.
pub type Explorer { pub readonly chains: Forest, postponed: Deque<Postponed> = Deque() }

pub data ImpossibleLoop { steps: List<Step> }

pub fn Explorer.new(links: Network) -> Explorer {
  Explorer { chains: Forest.new(links.node_count()) }
}

// Grows a tree from `root` until no chain in it can be bettered, or fails with an impossible loop.
//
// If the statements are known to agree, it can stop sooner: once the chain to `goal` has the ratio
// of the sizes. Exact statements imply that ratio, so no part of the chain could be bettered.
pub fn Explorer.explore(
  edit self,
  facts: Facts,
  links: Network,
  root: Node,
  goal: Node = regions.nowhere,
) {
  @chains.add_root(root)
  @grow(facts, links, goal)
}

// Whether a step that's new to the network would better a chain of the latest tree, which has to be
// fully grown.
pub fn Explorer.is_gain(edit self, facts: Facts, links: Network, step: Step) -> Bool {
  start = facts.start(step)
  (stem, link) = (@chains.stem(start), links.find(start, step))
  @judge(facts, links, stem, link, links.edge(facts, link)) == :better
}

// Grows that tree again with such steps. If it fails with an impossible loop, the tree is spoiled.
pub fn Explorer.take_gains(edit self, facts: Facts, links: Network, steps: [Step]) {
  // A gain near the root detaches the starts of many others, which then get their turn anyway.
  for step in steps.sorted_by(step => @chains.tips[facts.start(step)].depth) {
    start = facts.start(step)
    if @chains.is_attached(start) and @chains.is_tried(start) {
      _ = @try_with_care(facts, links, start, links.find(start, step))
    }
  }

  @grow(facts, links, regions.nowhere)
}

simd fn Explorer.grow(edit self, facts: Facts, links: Network, goal: Node) {
  while not @chains.is_anchored_at_root(goal) and @next_turn(links) is some(node) {
    @chains.set_tried(node, true)
    if @chains.is_attached(node) { @try_edges(facts, links, node) }
  }
}

// Drops the tree that met a loop.
pub fn Explorer.abandon_tree(edit self) {
  @postponed.clear()
  @chains.remove_latest_tree()
}

inline fn Explorer.next_turn(edit self, links: Network) -> Node? {
  if @chains.bettered.serve() is some(node) {
    if @chains.bettered.peek(lead) is some(later) { @prefetch(links, later) }
    return node
  }

  if @postponed.first() is some(waiting) and waiting.first_turns == @chains.latest_tree.served {
    return @postponed.pop_front()?.node
  }

  if @chains.latest_tree.peek(lead) is some(later) { @prefetch(links, later) }
  @chains.latest_tree.serve()
}

inline fn Explorer.prefetch(self, links: Network, node: Node) {
  @chains.prefetch(node)
  links.prefetch(node)
}

// Offers the chain to `start` to each of its neighbors.
inline fn Explorer.try_edges(edit self, facts: Facts, links: Network, start: Node) {
  stem = @chains.stem(start)
  end = Int(links.starts[start + 1])
  var first = Int(links.starts[start])
  while first < end {
    var next = min(first + 64, end), promising = u64(0)
    for row in first..next by network.row_size {
      promising |= @chains.find_promising(stem, links.edges[row..row + network.row_size])
        <<% (row - first)
    }

    promising &= u64.max_value() >> (64 - (next - first))
    while promising != 0 {
      promising = @chains.take_simple_gains(stem, Link(first), links.edges[first..], promising)
      if promising == 0 { break }

      link = Link(first + masks.first_set_bit(promising))
      promising = masks.clear_first_set_bit(promising)
      if @try_with_care(facts, links, start, link) {
        // Nodes may have been detached, so the later edges have to be looked at afresh.
        next = Int(link) + 1
        break
      }
    }

    first = next
  }
}

// Returns whether the link was a gain.
fn Explorer.try_with_care(
  edit self,
  facts: Facts,
  links: Network,
  start: Node,
  link: Link,
) -> Bool {
  (stem, edge) = (@chains.stem(start), links.edge(facts, link))
  verdict = @judge(facts, links, stem, link, edge)
  if verdict == :better { @improve(facts, links, stem, link, edge) }
  if verdict == :undecided and @chains.is_tried(start) {
    @chains.set_tried(start, false)
    @postponed.push_back(Postponed { node: start, first_turns: @chains.latest_tree.joined })
  }

  verdict == :better
}

type Verdict = better | no_better | undecided

// Compares the stem's chain and one more edge with the best chain so far.
fn Explorer.judge(
  edit self,
  facts: Facts,
  links: Network,
  stem: Stem,
  link: Link,
  edge: Edge,
) -> Verdict {
  if edge.end == regions.nowhere { return :no_better }
  if not @chains.is_reached(edge.end) { return :better }

  // With the same last step, it's better just if the part before that step has been bettered.
  (holder, is_detached) = (@chains.tips[edge.end], not @chains.is_attached(edge.end))
  if holder.link == link {
    return if is_detached { :better } else { :no_better }
  }

  match stem.log_with(edge).compare(@chains.log(edge.end)) {
    :less => return :better
    :not_less => return :no_better
    :too_close => if is_detached { return :undecided }
  }

  if holder.anchor == stem.anchor and edge.traits & network.fits != 0 { return :no_better }

  // Going there and back by one statement never helps.
  own = @chains.tips[stem.node]
  if own.depth > 0
      and own.parent == edge.end
      and links.step(own.link) == links.step(link).reversed() {
    return :no_better
  }

  if @chains.is_exactly_better(facts, links, stem.node, link) { :better } else { :no_better }
}

// Gives the edge's end its better chain, or fails with the impossible loop that it closes.
fn Explorer.improve(edit self, facts: Facts, links: Network, stem: Stem, link: Link, edge: Edge) {
  // An exact statement passes the whole gain back to the former parent, however small it is.
  // Leaving that to `judge` would cost a close call at every step of a long loop.
  var top = edge.end, climbed = List<Tip>()
  while @chains.ends_exactly(top) {
    tip = @chains.tips[top]
    @prefetch(links, top)
    climbed.push(tip)
    top = tip.parent
  }

  // There's a loop if the gain reaches the stem's own chain.
  if @chains.is_attached(top) {
    is_shallow = @chains.tips[top].depth <= stem.depth <= shallow_depth
    if is_shallow and @chains.fork_of(top, stem.node) == top {
      fail @loop_of(links, stem, link, edge)
    }

    @chains.detach(facts, links, top)
    if not @chains.is_attached(stem.node) { fail @loop_of(links, stem, link, edge) }
  }

  @chains.attach(stem, link, edge)
  var gainer = edge.end
  for former in climbed {
    link_back = links.reverse(former.link, former.parent, gainer)
    edge_back = links.edge(facts, link_back)
    @chains.pass_back(@chains.stem(gainer), link_back, edge_back)
    gainer = edge_back.end
  }
}

fn Explorer.loop_of(self, links: Network, stem: Stem, link: Link, edge: Edge) -> ImpossibleLoop {
  fork = @chains.fork_of(stem.node, edge.end)
  back = @chains.steps_between(links, fork, edge.end).reversed().map(step => step.reversed())
  ImpossibleLoop {
    steps: @chains.steps_between(links, fork, stem.node) + [links.step(link)] + back,
  }
}
