// The steps that lead away from each measure of a region, packed in one list. Every statement gives
// two, and a measure's are in the order of their statements.
import ./evidence { Step }
import ./ledger { Ledger, Page, Row }
import ./logarithm
import ./regions { Node, Region }
import ./sizes { Sizes }

// What's known of a step, as bits.
pub type Traits = Int
pub const fits = 1   // its factor is at least the ratio of its measures' sizes
pub const tight = 2  // it's just that ratio
pub const exact = 4  // its statement has no range

// `log` is the low bound on the logarithm of the step's factor.
pub data Edge { end: Node, log: Int, traits: Traits }

// From the lowest bit up, this has an edge's traits, its end and its logarithm.
pub type Packed = Int
const end_shift = 3
const log_shift = 29
const log_limit = 1 << (63 - log_shift)

pub inline fn unpack(edge: Packed) -> Edge {
  end = Node((edge & ((1 << log_shift) - 1)) >> end_shift)
  Edge { end, log: edge >> log_shift, traits: edge & ((1 << end_shift) - 1) }
}

inline fn Edge.pack(self) -> Packed {
  if @end >> (log_shift - end_shift) != 0 or not (-log_limit <= @log < log_limit) {
    return Int(regions.elsewhere) << end_shift
  }

  @log * (1 << log_shift) + (Int(@end) << end_shift) + @traits
}

// The statements, and each measure's node in its region.
pub data Facts { statements: read Ledger, node_of: [Node] }

// A statement's row, with nodes in place of its measures.
inline fn Facts.localized(self, row: Row) -> Row {
  Row { ..row, left: @node_of[row.left], right: @node_of[row.right] }
}

inline fn Facts.edge(self, sizes: Sizes, step: Step) -> Edge {
  (number, at) = @statements.locate(step.statement)
  page = @statements.pages[number]
  row = @localized(page.rows[at])
  if row.is_outsize() { return outsize_edge(sizes, page, row, step.is_forward) }

  turned = row.turned(step.is_forward)
  slack = sizes.slack(page, turned)?.high else -1
  is_exact = u64(row.low_top) * row.high_bottom == u64(row.high_top) * row.low_bottom
  log = logarithm.of_words(turned.high_top, turned.high_bottom).low
  Edge { end: turned.right, log, traits: traits_of(slack, is_exact) }
}

fn outsize_edge(sizes: Sizes, page: Page, row: Row, is_forward: Bool) -> Edge {
  (step, said) = (Step { statement: 0, is_forward }, [page.statement_of(row)])
  slack = sizes.slack(page, row).map(both => if is_forward { both.high } else { both.low })
  Edge {
    end: step.end(said),
    log: logarithm.of(step.factor(said)).low,
    traits: traits_of(slack else -1, said[0].range.is_exact()),
  }
}

fn traits_of(slack: Int, is_exact: Bool) -> Traits {
  fits * Int(slack >= 0) + tight * Int(slack == 0) + exact * Int(is_exact)
}

const mending_rounds = 4

// A position in a network's list.
pub type Link = u32

// A node's links run from its start to the next node's.
pub type Network {
  pub readonly starts: List<Link>,
  pub readonly edges: List<Packed>,
  steps: List<u32>,  // by `number_of`
  sizes: Sizes,      // by node
}

fn number_of(step: Step) -> u32 { 2 * step.statement + u32(not step.is_forward) }

fn step_of(number: u32) -> Step { Step { statement: number / 2, is_forward: number % 2 == 0 } }

pub fn Network.new(facts: Facts, world_sizes: Sizes, region: Region) -> Network {
  sizes = world_sizes.select(region.measures)
  var starts = List.filled(sizes.count() + 1, Link(0))
  for_each_step_backward(facts, region, (start, _) => { starts[start] += 1 })
  for node in 0..sizes.count() { starts[node + 1] += starts[node] }

  // Each entry is now at the end of its node's links, and moves back as they're filled in.
  var steps = List.filled(starts[sizes.count()], u32(0))
  for_each_step_backward(facts, region, (start, step) => {
    starts[start] -= 1
    steps[starts[start]] = number_of(step)
  })

  var edges = List.filled(steps.size, 0)
  edges.parallel_chunks(
    1 << 14,
    (first, edit part) => fill(edit part, steps[first..], facts, sizes),
  )
  var links = Network { starts, edges, steps, sizes }
  links.mend_sizes(facts)
  links
}

// If a common measure took its size from a slip, the sizes would settle few of the ties around it.
// So a node that most of its exact statements disagree with takes its size from one of those.
fn Network.mend_sizes(edit self, facts: Facts) {
  var disputed = List<Node>()
  for node in regions.first_node..Node(@node_count()) {
    if @count_with(node, exact) > 0 { disputed.push(node) }
  }

  for _ in 0..mending_rounds {
    for node in disputed {
      if @count_with(node, exact | tight) < @count_with(node, exact) { @resize(facts, node) }
    }
  }
}

// Counts a node's edges that have just these traits, apart from `fits`.
inline fn Network.count_with(self, node: Node, traits: Traits) -> Int {
  @edges[@starts[node]..@starts[node + 1]].count(edge => unpack(edge).traits & ~fits == traits)
}

fn Network.resize(edit self, facts: Facts, node: Node) {
  (first, end) = (@starts[node], @starts[node + 1])
  at = @edges[first..end].find_where(edge => unpack(edge).traits & ~fits == exact)
    else panic("the node is disputed")
  dissent = @step(first + Link(at))
  row = facts.localized(facts.statements.row(dissent.statement))
  if row.is_outsize() or not @sizes.adopt(row.turned(dissent.is_forward)) { return }

  fill(edit @edges[first..end], @steps[first..end], facts, @sizes)
  for link in first..end {
    back = @step(link).reversed()
    @edges[@find(@edge(facts, link).end, back)] = facts.edge(@sizes, back).pack()
  }
}

inline fn for_each_step_backward(facts: Facts, region: Region, visit: fn(Node, Step)) {
  for page, positions in reverse region.statements {
    (rows, first) = (facts.statements.pages[page].rows[..], facts.statements.starts[page])
    for at in reverse positions {
      visit(facts.node_of[rows[at].right], Step { statement: first + at, is_forward: false })
      visit(facts.node_of[rows[at].left], Step { statement: first + at, is_forward: true })
    }
  }
}

simd fn fill(edit edges: [Packed], steps: [u32], facts: Facts, sizes: Sizes) {
  for at, edit edge in edges {
    if steps.get(at + 32) is some(later) { facts.statements.prefetch(step_of(later).statement) }
    edge = facts.edge(sizes, step_of(steps[at])).pack()
  }
}

pub fn Network.node_count(self) -> Size { @starts.size - 1 }

pub fn Network.step(self, link: Link) -> Step { step_of(@steps[link]) }

// The whole edge, even if it couldn't be packed.
pub fn Network.edge(self, facts: Facts, link: Link) -> Edge {
  edge = unpack(@edges[link])
  if edge.end == regions.elsewhere { facts.edge(@sizes, @step(link)) } else { edge }
}

// The link for a step that leaves `start`.
pub fn Network.find(self, start: Node, step: Step) -> Link {
  first = @starts[start]
  first + Link(@steps[first..@starts[start + 1]].partition_point(each => each < number_of(step)))
}

// Leaves a statement out of later searches.
pub fn Network.set_aside(edit self, facts: Facts, statement: u32) {
  for is_forward in [false, true] {
    step = Step { statement, is_forward }
    link = @find(facts.node_of[facts.statements.start(step)], step)
    @edges[link] = Edge { end: regions.nowhere, log: 0, traits: 0 }.pack()
  }
}
