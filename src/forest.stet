// The best chain that's known from a root to each measure, where a smaller product is better.
//
// The chains share their beginnings, so they form a tree for each root. Every measure has bounds on
// its chain's logarithm. Exact products are only worked out when a close call asks for them.
part close_calls

import masks
import cpu/simd
import ./evidence { Step }
import ./line { Line }
import ./logarithm { Bounds }
import ./network { Edge, Facts, Link, Network, Packed }
import ./regions { Node }

// A node's *bar* is twice the high bound on its chain's logarithm, and 1 more if it's attached and
// anchored at the root. That's all that most edges need to be compared with.
const unreached_bar = Int.max_value() - 1
const unbeatable_bar = Int.min_value()

// A node's marks, as bits.
const tried: u8 = 1  // its edges have been tried with its present chain

// A node above it has found a better chain, which has yet to be extended to this one. It keeps the
// last step and the logarithm of its old chain, but the exact product is lost.
const detached: u8 = 2
const ends_exactly = u8(network.exact)  // its last step's statement has no range
const has_children: u8 = 8              // that it gained by trying its edges
const has_passed_back: u8 = 16          // it has a child in `passed_back`
const has_estimate: u8 = 32
const has_shortcut: u8 = 64

const no_link: Link = 0xffff_ffff

// The end of a chain. Every step after the *anchor* is tight, so the sizes give the product of
// those.
pub data Tip { link: Link = no_link, parent: Node = 0, depth: u32 = 0, anchor: Node = 0 }

// It would take over 40 GB to write down a product beyond this.
type Log = Int where -(1 << 61) <= it <= 1 << 61

// A chain that's about to be extended, with the low bound on its logarithm.
pub data Stem { node: Node, log: Log, depth: u32, anchor: Node, is_anchored_at_root: Bool }

pub type Forest {
  bars: List<Int>,
  marks: List<u8>,
  pub readonly tips: List<Tip>,
  pub latest_tree: Line,  // its nodes, in the order that they were reached
  pub bettered: Line,     // the nodes that have found a better chain since their edges were tried
  max_depth: u32 = 0,     // no chain in the latest tree is longer
  has_earlier_trees: Bool = false,
  children: List<u32>,  // for a node that has some, a bit for each link to one, modulo 32
  passed_back: Map<Node, Node> = Map(),
  products: Products = Products {},
} where marks.size == bars.size and tips.size == bars.size

pub fn Forest.new(node_count: Size) -> Forest {
  var forest = Forest {
    bars: List.filled(node_count, unreached_bar),
    marks: List.filled(node_count, u8(0)),
    tips: List.filled(node_count, Tip {}),
    children: List.filled(node_count, u32(0)),
    latest_tree: Line.new(node_count),
    bettered: Line.new(node_count),
  }

  // No edge to the first looks like a gain. Every edge to the second does, but not a simple one.
  forest.bars[regions.nowhere] = unbeatable_bar
  forest.marks[regions.elsewhere] = has_children
  forest
}

pub inline fn Forest.prefetch(self, node: Node) {
  @tips.prefetch(node)
  @children.prefetch(node)
}

pub fn Forest.is_reached(self, node: Node) -> Bool { @bars[node] != unreached_bar }

pub fn Forest.is_attached(self, node: Node) -> Bool {
  @is_reached(node) and not @is_marked(node, detached)
}

pub fn Forest.is_anchored_at_root(self, node: Node) -> Bool { @bars[node] & 1 == 1 }

pub fn Forest.ends_exactly(self, node: Node) -> Bool { @is_marked(node, ends_exactly) }

pub fn Forest.is_tried(self, node: Node) -> Bool { @is_marked(node, tried) }

pub fn Forest.set_tried(edit self, node: Node, is_tried: Bool) {
  @marks[node] = (@marks[node] & ~tried) | (tried * u8(is_tried))
}

fn Forest.is_marked(self, node: Node, marks: u8) -> Bool { @marks[node] & marks != 0 }

pub fn Forest.log(self, node: Node) -> Bounds {
  high = @bars[node] >> 1
  Bounds { low: high - logarithm.step_width * Int(@tips[node].depth), high }
}

pub inline fn Forest.stem(edit self, node: Node) -> Stem {
  Tip { depth, anchor, .. } = @tips[node]
  @max_depth = max(@max_depth, depth + 1)
  Stem { node, log: @log(node).low, depth, anchor, is_anchored_at_root: @is_anchored_at_root(node) }
}

pub inline fn Stem.log_with(self, edge: Edge) -> Bounds {
  low = @log + edge.log
  Bounds { low, high: low + logarithm.step_width * (Int(@depth) + 1) }
}

pub fn Forest.add_root(edit self, root: Node) {
  require not @is_reached(root)

  (@bars[root], @tips[root], @max_depth) = (1, Tip { anchor: root }, 0)
  if @latest_tree.joined > 0 { @has_earlier_trees = true }
  @latest_tree.clear()
  @latest_tree.join_if(true, root)
}

pub fn Forest.remove_latest_tree(edit self) {
  if @has_earlier_trees or 8 * @latest_tree.joined < @bars.size {
    for node in @latest_tree.all() { (@bars[node], @marks[node]) = (unreached_bar, 0) }
  } else {
    @bars[regions.first_node..].fill(unreached_bar)
    @marks[regions.first_node..].fill(0)
  }

  @bettered.clear()
  @latest_tree.clear()
}

// A bit for each edge, which is clear if the edge is surely no gain: either the logarithms say so,
// or both chains are as the sizes have them and the edge fits those.
pub inline fn Forest.find_promising(self, stem: Stem, edges: [Packed]) -> u64 {
  require edges.size == network.row_size

  simd.enable_gathers()
  (bars, trusted) = (@bars[..], network.fits * Int(stem.is_anchored_at_root))
  var ends = [0; network.row_size], held = [0; network.row_size], promising = u64(0)
  for k in 0..network.row_size { ends[k] = network.end_of(edges[k]) }
  for k in 0..network.row_size { held[k] = bars[ends[k]] }
  for k in 0..network.row_size {
    is_promising =
      (stem.log < (held[k] >> 1) - network.log_of(edges[k])) & (held[k] & edges[k] & trusted == 0)
    promising |= if is_promising { u64(1) << k } else { 0 }
  }

  promising
}

// Takes the promising edges in order, for as long as the logarithms show that each is a gain, and
// it affects no node but its end. Returns the bits of those that are left.
pub simd fn Forest.take_simple_gains(
  edit self,
  stem: Stem,
  first: Link,
  edges: [Packed],
  promising: u64,
) -> u64 {
  worst_log = stem.log + logarithm.step_width * (Int(stem.depth) + 1 + @max_depth)
  var left = promising
  while left != 0 {
    at = masks.first_set_bit(left)
    edge = network.unpack(edges[at])
    if worst_log + edge.log >= @bars[edge.end] >> 1 or edge.end == stem.node { break }
    if @is_marked(edge.end, has_children | has_passed_back | ends_exactly) { break }

    @extend(stem, first + Link(at), edge)
    left = masks.clear_first_set_bit(left)
  }

  taken = promising ^ left
  if taken != 0 {
    @add_children(stem.node, first, u32.wrap(taken | (taken >> 32)))
  }

  left
}

// Gives the edge's end the stem's chain and one more step. Nothing is attached below that end.
pub fn Forest.attach(edit self, stem: Stem, link: Link, edge: Edge) {
  @extend(stem, link, edge)
  @add_children(stem.node, link, 1)
}

inline fn Forest.add_children(edit self, node: Node, first: Link, links: u32) {
  former = @children[node] * u32(@is_marked(node, has_children))
  @children[node] = former | links.rotate_left(first % 32)
  @marks[node] |= has_children
}

// The same, for the one child that a node may gain before its edges are tried. Remembering that
// child spares `detach` from looking through edges that nothing has paid for.
pub fn Forest.pass_back(edit self, stem: Stem, link: Link, edge: Edge) {
  @extend(stem, link, edge)
  @marks[stem.node] |= has_passed_back
  @passed_back[stem.node] = edge.end
}

inline fn Forest.extend(edit self, stem: Stem, link: Link, edge: Edge) {
  @latest_tree.join_if(not @is_reached(edge.end), edge.end)
  @bettered.join_if(@is_tried(edge.end), edge.end)
  is_tight = edge.traits & network.tight != 0
  anchor = edge.end ^ ((edge.end ^ stem.anchor) * u32(is_tight))  // without a branch
  @tips[edge.end] = Tip { link, parent: stem.node, depth: stem.depth + 1, anchor }
  @bars[edge.end] = 2 * stem.log_with(edge).high + Int(is_tight & stem.is_anchored_at_root)
  @marks[edge.end] = u8(edge.traits & network.exact)
}

// Detaches a node and all that's below it.
pub fn Forest.detach(edit self, facts: Facts, links: Network, top: Node) {
  var waiting: List<Node> = [top]
  while waiting.pop() is some(node) {
    marks = @marks[node]
    if marks & detached != 0 { continue }

    @marks[node] = (marks & tried) | detached
    @bars[node] &= ~1
    if marks & has_passed_back != 0 and @passed_back.get(node) is some(child) {
      if @tips[child].parent == node { waiting.push(child) }
    }

    if marks & has_children == 0 { continue }
    (first, last) = (Int(links.starts[node]), Int(links.starts[node + 1]))
    var offsets = u64(@children[node].rotate_right(first % 32))
    while offsets != 0 {
      for link in first + masks.first_set_bit(offsets)..last by 32 {
        end = links.edge(facts, Link(link)).end
        if @tips[end].link == link and @is_reached(end) { waiting.push(end) }
      }

      offsets = masks.clear_first_set_bit(offsets)
    }
  }
}

// The last node that two chains in one tree share.
pub fn Forest.fork_of(self, first_end: Node, second_end: Node) -> Node {
  var first = first_end, second = second_end
  while first != second {
    if @tips[first].depth < @tips[second].depth { swap(edit first, edit second) }
    if @tips[first].depth == 0 { panic("the chains have one root") }
    first = @tips[first].parent
  }

  first
}

// The steps from `start`, which is on the chain to `end`, down to `end`.
pub fn Forest.steps_between(self, links: Network, start: Node, end: Node) -> List<Step> {
  var steps = List<Step>(), node = end
  while node != start {
    if @tips[node].depth == 0 { panic("the start is on the chain to the end") }
    steps.push(links.step(@tips[node].link))
    node = @tips[node].parent
  }

  steps.reverse()
  steps
}

// The steps up from `start` to its fork with `end`, and down from there.
pub fn Forest.steps_across(self, links: Network, start: Node, end: Node) -> List<Step> {
  fork = @fork_of(start, end)
  up = @steps_between(links, fork, start).reversed().map(step => step.reversed())
  up + @steps_between(links, fork, end)
}
