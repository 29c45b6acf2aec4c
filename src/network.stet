// The steps that lead away from each measure of a region, packed in one list. Every statement gives
// two, and a measure's are in the order of their statements.
import parallel
import ./evidence { Step }
import ./ledger { Ledger, Page, Position, Row }
import ./logarithm
import ./regions { Node, Region }
import ./sizes { Sizes, Slack }
import ./statement { Measure }

// What's known of a step, as bits.
pub type Traits = Int
pub const fits = 1   // its factor is at least the ratio of its measures' sizes
pub const tight = 2  // it's just that ratio
pub const exact = 4  // its statement has no range

// `log` is the low bound on the logarithm of the step's factor.
pub data Edge { end: Node, log: Int, traits: Traits }

// From the lowest bit up, this has an edge's traits, its end and its logarithm. One that doesn't
// fit is packed as an edge to `regions.elsewhere`.
pub type Packed = Int
const end_shift = 3
const log_shift = 29
const log_limit = 1 << (63 - log_shift)

pub inline fn end_of(edge: Packed) -> Int { (edge & ((1 << log_shift) - 1)) >> end_shift }

pub inline fn log_of(edge: Packed) -> Int { edge >> log_shift }

pub inline fn unpack(edge: Packed) -> Edge {
  Edge { end: Node(end_of(edge)), log: log_of(edge), traits: edge & ((1 << end_shift) - 1) }
}

inline fn Edge.pack(self) -> Packed {
  if @end >> (log_shift - end_shift) != 0 or not (-log_limit <= @log < log_limit) {
    return Int(regions.elsewhere) << end_shift
  }

  @log * (1 << log_shift) + (Int(@end) << end_shift) + @traits
}

// What all the regions of a search share: the statements, and each measure's size and its node in
// its region.
pub data Facts { statements: read Ledger, world_sizes: read Sizes, node_of: List<Node> }

pub fn Facts.is_in_a_region(self, statement: u32) -> Bool {
  @node_of[@statements.row(statement).left] != regions.nowhere
}

pub fn Facts.start(self, step: Step) -> Node { @node_of[@statements.start(step)] }

// A statement's row, with nodes in place of its measures.
inline fn Facts.localized(self, row: Row) -> Row {
  Row { ..row, left: @node_of[row.left], right: @node_of[row.right] }
}

// The edges for a step and for its reverse.
fn Facts.edges(self, sizes: Sizes, step: Step) -> (Edge, Edge) {
  (number, at) = @statements.locate(step.statement)
  page = @statements.pages[number]
  (forward, back) = edges_of(sizes, page, @localized(page.rows[at]))
  if step.is_forward { (forward, back) } else { (back, forward) }
}

data Pair { left: Node, right: Node, forward: Packed, back: Packed }

simd fn edge_pairs(facts: Facts, sizes: Sizes, page: Size, positions: [Position]) -> List<Pair> {
  var pairs = List<Pair>()
  pairs.reserve_exact(positions.size)
  for_each_row(facts, page, positions, row => {
    (forward, back) = edges_of(sizes, facts.statements.pages[page], row)
    pairs.push(Pair {
      left: row.left,
      right: row.right,
      forward: forward.pack(),
      back: back.pack(),
    })
  })

  pairs
}

inline fn for_each_row(facts: Facts, page: Size, positions: [Position], visit: fn(Row)) {
  rows = facts.statements.pages[page].rows[..]
  for at in positions.first_items(lead) { rows.prefetch(at) }
  for turn, at in positions {
    if positions.get(turn + lead) is some(later) { rows.prefetch(later) }
    visit(facts.localized(rows[at]))
  }
}

inline fn edges_of(sizes: Sizes, page: Page, row: Row) -> (Edge, Edge) {
  (low, high, is_exact) = if row.is_outsize() {
    range = page.range_of(row)
    (logarithm.of(range.low), logarithm.of(range.high), range.is_exact())
  } else {
    (
      logarithm.of_words(row.low_top, row.low_bottom),
      logarithm.of_words(row.high_top, row.high_bottom),
      u64(row.low_top) * row.high_bottom == u64(row.high_top) * row.low_bottom,
    )
  }

  slack = sizes.slack(page, row) else Slack { low: -1, high: -1 }
  (
    Edge { end: row.right, log: high.low, traits: traits_of(slack.high, is_exact) },
    Edge { end: row.left, log: -low.high, traits: traits_of(slack.low, is_exact) },
  )
}

fn traits_of(slack: i128, is_exact: Bool) -> Traits {
  fits * Int(slack >= 0) + tight * Int(slack == 0) + exact * Int(is_exact)
}

// Edges are read in rows of this many, so the list has a spare row at its end.
pub const row_size = 8

const lead = 16  // how many statements ahead memory is asked for
const pages_per_batch = 64
const mending_rounds = 4

// A position in a network's list.
pub type Link = u32

// A node's links run from its start to the next node's.
pub type Network {
  pub readonly starts: List<Link>,
  pub readonly edges: List<Packed>,
  steps: List<u32>,                      // by `number_of`
  pub readonly measures: List<Measure>,  // by node
  pub readonly sizes: Sizes,             // by node
}

fn number_of(step: Step) -> u32 { 2 * step.statement + u32(not step.is_forward) }

fn step_of(number: u32) -> Step { Step { statement: number / 2, is_forward: number % 2 == 0 } }

pub fn Network.new(facts: Facts, region: Region) -> Network {
  sizes = facts.world_sizes.select(region.measures)
  var starts = count_links(facts, region)
  for node in 0..sizes.count() { starts[node + 1] += starts[node] }

  // Each start is now at the end of its node's links, and moves back as they're filled in.
  total = Int(starts[sizes.count()])
  var links = Network {
    starts,
    edges: List.filled(total + row_size, 0),
    steps: List.filled(total, u32(0)),
    measures: region.measures,
    sizes,
  }

  for batch in reverse 0..region.statements.size.ceil_div(pages_per_batch) {
    first = batch * pages_per_batch
    lists = region.statements.chunk_up_to(batch, pages_per_batch)
    made =
      parallel.filled_by(lists.size, at => edge_pairs(facts, links.sizes, first + at, lists[at]))
    for at, pairs in reverse made {
      links.prepend_all(pairs, facts.statements.starts[first + at], lists[at])
    }
  }

  links.mend_sizes(facts)
  links
}

// How many links each node has, and then a 0.
fn count_links(facts: Facts, region: Region) -> List<Link> {
  parallel.fold(
    region.statements.size,
    parts: min(region.statements.size.ceil_div(pages_per_batch), 4),
    identity: List.filled(region.measures.size + 1, Link(0)),
    add: (edit counts, page) => {
      for_each_row(facts, page, region.statements[page], row => {
        counts[row.left] += 1
        counts[row.right] += 1
      })
    },
    join: (edit counts, take more) => {
      for node, count in more { counts[node] += count }
    },
  )
}

fn Network.prepend_all(edit self, pairs: [Pair], page_start: u32, positions: [Position]) {
  for at, pair in reverse pairs {
    if pairs.get(at - lead) is some(later) {
      for node in [later.left, later.right] {
        @edges.prefetch(Int(@starts[node]) - 1)
        @steps.prefetch(Int(@starts[node]) - 1)
      }
    }

    step = Step { statement: page_start + positions[at], is_forward: true }
    @prepend(pair.right, pair.back, step.reversed())
    @prepend(pair.left, pair.forward, step)
  }
}

inline fn Network.prepend(edit self, start: Node, edge: Packed, step: Step) {
  link = @starts[start] - 1
  (@starts[start], @edges[link], @steps[link]) = (link, edge, number_of(step))
}

// If a common measure took its size from a slip, the sizes would settle few of the ties around it.
// So a node that most of its exact statements disagree with takes its size from one of those.
fn Network.mend_sizes(edit self, facts: Facts) {
  var disputed = List<Node>()
  for node in regions.first_node..Node(@node_count()) {
    if @count_with(node, exact) > 0 { disputed.push(node) }
  }

  // Where most nodes are outvoted, the statements have no consensus to follow.
  if 2 * disputed.count(node => @is_outvoted(node)) > @node_count() { return }
  for _ in 0..mending_rounds {
    for node in disputed {
      if @is_outvoted(node) { @resize(facts, node) }
    }
  }
}

fn Network.is_outvoted(self, node: Node) -> Bool {
  @count_with(node, exact | tight) < @count_with(node, exact)
}

// Counts a node's edges that have just these traits, apart from `fits`.
inline fn Network.count_with(self, node: Node, traits: Traits) -> Int {
  @edges[@starts[node]..@starts[node + 1]].count(edge => unpack(edge).traits & ~fits == traits)
}

fn Network.resize(edit self, facts: Facts, node: Node) {
  (first, end) = (@starts[node], @starts[node + 1])
  at = @edges[first..end].find_where(edge => unpack(edge).traits & ~fits == exact)
    else panic("the node is disputed")
  dissent = @step(first + Link(at))
  row = facts.localized(facts.statements.row(dissent.statement))
  if row.is_outsize() or not @sizes.adopt(row, dissent.is_forward) { return }

  for link in first..min(first + lead, end) { @prefetch_behind(facts, link) }
  for link in first..end {
    if link + lead < end { @prefetch_behind(facts, link + lead) }
    (out, back) = facts.edges(@sizes, @step(link))
    @edges[@reverse(link, node, out.end)] = back.pack()
    @edges[link] = out.pack()
  }
}

// Asks for a link's statement, and the edges of its end.
fn Network.prefetch_behind(self, facts: Facts, link: Link) {
  facts.statements.prefetch(@step(link).statement)
  @prefetch(unpack(@edges[link]).end)
}

pub inline fn Network.prefetch(self, node: Node) {
  for line in 0..3 { @edges.prefetch(Int(@starts[node]) + row_size * line) }
}

pub fn Network.node_count(self) -> Size { @starts.size - 1 }

pub fn Network.step(self, link: Link) -> Step { step_of(@steps[link]) }

// The whole edge, even if it couldn't be packed.
pub inline fn Network.edge(self, facts: Facts, link: Link) -> Edge {
  edge = unpack(@edges[link])
  if edge.end == regions.elsewhere { @remake_edge(facts, link) } else { edge }
}

fn Network.remake_edge(self, facts: Facts, link: Link) -> Edge {
  facts.edges(@sizes, @step(link)).0
}

// The link that goes back along one from `start` to `end`.
pub fn Network.reverse(self, link: Link, start: Node, end: Node) -> Link {
  // The end's edges are about to be needed anyway, whereas steps are seldom in the cache.
  edges = @edges[@starts[end]..@starts[end + 1]]
  if edges.size <= 64 and edges.count(edge => may_end_at(edge, start)) == 1 {
    if edges.find_where(edge => may_end_at(edge, start)) is some(at) {
      return @starts[end] + Link(at)
    }
  }

  @find(end, @step(link).reversed())
}

fn may_end_at(edge: Packed, node: Node) -> Bool {
  (end_of(edge) == node) | (end_of(edge) == regions.elsewhere)
}

// The link for a step that leaves `start`.
pub fn Network.find(self, start: Node, step: Step) -> Link {
  first = @starts[start]
  first + Link(@steps[first..@starts[start + 1]].partition_point(each => each < number_of(step)))
}

// Leaves a statement out of later searches.
pub fn Network.set_aside(edit self, facts: Facts, statement: u32) {
  for step in evidence.both_steps(statement) { @cut(@find(facts.start(step), step)) }
}

// Leaves out every statement that has a range.
pub fn Network.set_aside_inexact(edit self, facts: Facts) {
  for link in 0..Link(@steps.size) {
    if @edge(facts, link).traits & exact == 0 { @cut(link) }
  }
}

fn Network.cut(edit self, link: Link) {
  @edges[link] = Edge { end: regions.nowhere, log: 0, traits: 0 }.pack()
}

// Undoes `set_aside`.
pub fn Network.restore(edit self, facts: Facts, statement: u32) {
  for step in evidence.both_steps(statement) {
    @edges[@find(facts.start(step), step)] = facts.edges(@sizes, step).0.pack()
  }
}
