// The best chain that's known from a root to each measure, where a smaller product is better.
//
// The chains share their beginnings, so they form a tree for each root. Every measure has bounds on
// its chain's logarithm. Exact products are only worked out when a close call asks for them.
part close_calls

import ./evidence { Step }
import ./logarithm { Bounds }
import ./network { Edge, Facts, Link, Network, Packed }
import ./regions { Node }

// A node's *bar* is twice the high bound on its chain's logarithm, and 1 more if it's attached and
// anchored at the root. That's all that most edges need to be compared with.
const unreached_bar = Int.max_value() - 1
const unbeatable_bar = Int.min_value()

// A node's marks, as bits.
const tried: u8 = 1  // its edges have been tried with its present chain

// A node above it has found a better chain, which has yet to be extended to this one. It keeps the
// last step and the logarithm of its old chain, but the exact product is lost.
const detached: u8 = 2
const ends_exactly = u8(network.exact)  // its last step's statement has no range
const has_children: u8 = 8              // that it gained by trying its edges
const has_passed_back: u8 = 16          // it has a child in `passed_back`
const has_estimate: u8 = 32
const has_shortcut: u8 = 64

const no_link: Link = 0xffff_ffff

// The end of a chain. Every step after the *anchor* is tight, so the sizes give the product of
// those.
pub data Tip { link: Link = no_link, parent: Node = 0, depth: u32 = 0, anchor: Node = 0 }

// A chain that's about to be extended, with the low bound on its logarithm.
pub data Stem { node: Node, log: Int, depth: u32, anchor: Node, is_anchored_at_root: Bool }

pub type Forest {
  bars: List<Int>,
  marks: List<u8>,
  pub readonly tips: List<Tip>,
  pub readonly latest_tree: List<Node> = [],  // in the order that they were reached
  max_depth: u32 = 0,                         // no chain in that tree is longer
  passed_back: Map<Node, Node> = Map(),
  products: Products = Products {},
}

pub fn Forest.new(node_count: Size) -> Forest {
  var forest = Forest {
    bars: List.filled(node_count, unreached_bar),
    marks: List.filled(node_count, u8(0)),
    tips: List.filled(node_count, Tip {}),
  }

  // No edge to the first looks like a gain. Every edge to the second does, but not a simple one.
  forest.bars[regions.nowhere] = unbeatable_bar
  forest.marks[regions.elsewhere] = has_children
  forest
}

pub fn Forest.is_reached(self, node: Node) -> Bool { @bars[node] != unreached_bar }

pub fn Forest.is_attached(self, node: Node) -> Bool {
  @is_reached(node) and not @is_marked(node, detached)
}

pub fn Forest.is_anchored_at_root(self, node: Node) -> Bool { @bars[node] & 1 == 1 }

pub fn Forest.ends_exactly(self, node: Node) -> Bool { @is_marked(node, ends_exactly) }

pub fn Forest.is_tried(self, node: Node) -> Bool { @is_marked(node, tried) }

pub fn Forest.set_tried(edit self, node: Node, is_tried: Bool) {
  @marks[node] = (@marks[node] & ~tried) | (tried * u8(is_tried))
}

fn Forest.is_marked(self, node: Node, marks: u8) -> Bool { @marks[node] & marks != 0 }

pub fn Forest.log(self, node: Node) -> Bounds {
  high = @bars[node] >> 1
  Bounds { low: high - logarithm.step_width * @tips[node].depth, high }
}

pub inline fn Forest.stem(edit self, node: Node) -> Stem {
  Tip { depth, anchor, .. } = @tips[node]
  @max_depth = max(@max_depth, depth + 1)
  Stem { node, log: @log(node).low, depth, anchor, is_anchored_at_root: @is_anchored_at_root(node) }
}

pub inline fn Stem.log_with(self, edge: Edge) -> Bounds {
  low = @log + edge.log
  Bounds { low, high: low + logarithm.step_width * (Int(@depth) + 1) }
}

pub fn Forest.add_root(edit self, root: Node) {
  require not @is_reached(root)

  (@bars[root], @tips[root], @max_depth) = (1, Tip { anchor: root }, 0)
  @latest_tree.clear()
  @latest_tree.push(root)
}

pub fn Forest.remove_latest_tree(edit self) {
  for node in @latest_tree { (@bars[node], @marks[node]) = (unreached_bar, 0) }
  @latest_tree.clear()
}

// A bit for each edge, which is clear if the edge is surely no gain: either the logarithms say so,
// or both chains are as the sizes have them and the edge fits those.
pub inline fn Forest.find_promising(self, stem: Stem, edges: [Packed]) -> u64 {
  require edges.size <= 64

  (bars, trusted) = (@bars[..], network.fits * Int(stem.is_anchored_at_root))
  var promising = u64(0)
  for packed in reverse edges {
    edge = network.unpack(packed)
    bar = bars[edge.end]
    is_promising = (stem.log + edge.log < bar >> 1) & (bar & packed & trusted == 0)
    promising = (promising <<% 1) | u64(is_promising)
  }

  promising
}

// Whether the logarithms show that the edge is a gain, and taking it would affect no other node.
pub inline fn Forest.is_simple_gain(self, stem: Stem, edge: Edge) -> Bool {
  stem.log_with(edge).high + logarithm.step_width * @max_depth < @bars[edge.end] >> 1
    and not @is_marked(edge.end, has_children | has_passed_back | ends_exactly)
    and edge.end != stem.node
}

// Gives the edge's end the stem's chain and one more step. Nothing is attached below that end.
pub inline fn Forest.attach(edit self, stem: Stem, link: Link, edge: Edge) {
  @extend(stem, link, edge)
  @marks[stem.node] |= has_children
}

// The same, for the one child that a node may gain before its edges are tried. Remembering that
// child spares `detach` from looking through edges that nothing has paid for.
pub fn Forest.pass_back(edit self, stem: Stem, link: Link, edge: Edge) {
  @extend(stem, link, edge)
  @marks[stem.node] |= has_passed_back
  @passed_back[stem.node] = edge.end
}

inline fn Forest.extend(edit self, stem: Stem, link: Link, edge: Edge) {
  if not @is_reached(edge.end) { @latest_tree.push(edge.end) }
  is_tight = edge.traits & network.tight != 0
  anchor = edge.end ^ ((edge.end ^ stem.anchor) * u32(is_tight))  // without a branch
  @tips[edge.end] = Tip { link, parent: stem.node, depth: stem.depth + 1, anchor }
  @bars[edge.end] = 2 * stem.log_with(edge).high + Int(is_tight & stem.is_anchored_at_root)
  @marks[edge.end] = u8(edge.traits & network.exact)
}

// Detaches a node and all that's below it.
pub fn Forest.detach(edit self, facts: Facts, links: Network, top: Node) {
  var waiting: List<Node> = [top]
  while waiting.pop() is some(node) {
    marks = @marks[node]
    if marks & detached != 0 { continue }

    @marks[node] = (marks & tried) | detached
    @bars[node] &= ~1
    if marks & has_passed_back != 0 and @passed_back.get(node) is some(child) {
      if @tips[child].parent == node { waiting.push(child) }
    }

    if marks & has_children == 0 { continue }
    for link in links.starts[node]..links.starts[node + 1] {
      end = links.edge(facts, link).end
      if @tips[end].link == link and @is_reached(end) { waiting.push(end) }
    }
  }
}

// The last node that two chains in one tree share.
pub fn Forest.fork_of(self, first_end: Node, second_end: Node) -> Node {
  var first = first_end, second = second_end
  while first != second {
    if @tips[first].depth < @tips[second].depth { swap(edit first, edit second) }
    if @tips[first].depth == 0 { panic("the chains have one root") }
    first = @tips[first].parent
  }

  first
}

// The steps from `start`, which is on the chain to `end`, down to `end`.
pub fn Forest.steps_between(self, links: Network, start: Node, end: Node) -> List<Step> {
  var steps = List<Step>(), node = end
  while node != start {
    if @tips[node].depth == 0 { panic("the start is on the chain to the end") }
    steps.push(links.step(@tips[node].link))
    node = @tips[node].parent
  }

  steps.reverse()
  steps
}
