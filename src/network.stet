// The steps that lead away from each measure of a region, packed in one list. Every statement gives
// two, and a measure's are in the order of their statements.
import ./evidence { Step }
import ./ledger { Ledger }
import ./logarithm
import ./regions { Node, Region }
import ./sizes { Sizes }

// What's known of a step, as bits.
pub type Traits = Int
pub const fits = 1   // its factor is at least the ratio of its measures' sizes
pub const tight = 2  // it's just that ratio
pub const exact = 4  // its statement has no range

// `log` is the low bound on the logarithm of the step's factor.
pub data Edge { end: Node, log: Int, traits: Traits }

// From the lowest bit up, this has an edge's traits, its end and its logarithm.
pub type Packed = Int
const end_shift = 3
const log_shift = 29
const log_limit = 1 << (63 - log_shift)

pub inline fn unpack(edge: Packed) -> Edge {
  end = Node((edge & ((1 << log_shift) - 1)) >> end_shift)
  Edge { end, log: edge >> log_shift, traits: edge & ((1 << end_shift) - 1) }
}

inline fn Edge.pack(self) -> Packed {
  if @end >> (log_shift - end_shift) != 0 or not (-log_limit <= @log < log_limit) {
    return Int(regions.elsewhere) << end_shift
  }

  @log * (1 << log_shift) + (Int(@end) << end_shift) + @traits
}

// What edges are made from.
pub data Facts { statements: read Ledger, sizes: read Sizes, node_of: [Node] }

inline fn Facts.edge(self, step: Step) -> Edge {
  (number, at) = @statements.locate(step.statement)
  page = @statements.pages[number]
  @edge_of(page, page.rows[at], step.is_forward)
}

inline fn Facts.edge_of(self, page: ledger.Page, row: ledger.Row, is_forward: Bool) -> Edge {
  if row.is_outsize() { return @outsize_edge(page, row, is_forward) }

  turned = row.turned(is_forward)
  slack = @sizes.slack(page, turned)?.high else -1
  is_exact = u64(row.low_top) * row.high_bottom == u64(row.high_top) * row.low_bottom
  log = logarithm.of_words(turned.high_top, turned.high_bottom).low
  Edge { end: @node_of[turned.right], log, traits: traits_of(slack, is_exact) }
}

fn Facts.outsize_edge(self, page: ledger.Page, row: ledger.Row, is_forward: Bool) -> Edge {
  (step, said) = (Step { statement: 0, is_forward }, [page.statement_of(row)])
  slack = @sizes.slack(page, row).map(both => if is_forward { both.high } else { both.low })
  Edge {
    end: @node_of[step.end(said)],
    log: logarithm.of(step.factor(said)).low,
    traits: traits_of(slack else -1, said[0].range.is_exact()),
  }
}

fn traits_of(slack: Int, is_exact: Bool) -> Traits {
  fits * Int(slack >= 0) + tight * Int(slack == 0) + exact * Int(is_exact)
}

// A position in a network's list.
pub type Link = u32

// A node's links run from its start to the next node's.
pub type Network {
  pub readonly starts: List<Link>,
  pub readonly edges: List<Packed>,
  steps: List<u32>,  // by `number_of`
}

fn number_of(step: Step) -> u32 { 2 * step.statement + u32(not step.is_forward) }

fn step_of(number: u32) -> Step { Step { statement: number / 2, is_forward: number % 2 == 0 } }

pub fn Network.new(facts: Facts, region: Region) -> Network {
  var starts = List.filled(region.node_count + 1, Link(0))
  for_each_step_backward(facts, region, (start, _) => { starts[start] += 1 })
  for node in 0..region.node_count { starts[node + 1] += starts[node] }

  // Each entry is now at the end of its node's links, and moves back as they're filled in.
  var steps = List.filled(starts[region.node_count], u32(0))
  for_each_step_backward(facts, region, (start, step) => {
    starts[start] -= 1
    steps[starts[start]] = number_of(step)
  })

  var edges = List.filled(steps.size, 0)
  edges.parallel_chunks(1 << 14, (first, edit part) => fill(edit part, steps[first..], facts))
  Network { starts, edges, steps }
}

inline fn for_each_step_backward(facts: Facts, region: Region, visit: fn(Node, Step)) {
  for page, positions in reverse region.statements {
    (rows, first) = (facts.statements.pages[page].rows[..], facts.statements.starts[page])
    for at in reverse positions {
      visit(facts.node_of[rows[at].right], Step { statement: first + at, is_forward: false })
      visit(facts.node_of[rows[at].left], Step { statement: first + at, is_forward: true })
    }
  }
}

simd fn fill(edit edges: [Packed], steps: [u32], facts: Facts) {
  for at, edit edge in edges {
    if steps.get(at + 32) is some(later) { facts.statements.prefetch(step_of(later).statement) }
    if steps.get(at + 12) is some(later) {
      row = facts.statements.row(step_of(later).statement)
      facts.sizes.prefetch(row)
      facts.node_of.prefetch(row.turned(step_of(later).is_forward).right)
    }

    edge = facts.edge(step_of(steps[at])).pack()
  }
}

pub fn Network.node_count(self) -> Size { @starts.size - 1 }

pub fn Network.step(self, link: Link) -> Step { step_of(@steps[link]) }

// The whole edge, even if it couldn't be packed.
pub fn Network.edge(self, facts: Facts, link: Link) -> Edge {
  edge = unpack(@edges[link])
  if edge.end == regions.elsewhere { facts.edge(@step(link)) } else { edge }
}

// The link for a step that leaves `start`.
pub fn Network.find(self, start: Node, step: Step) -> Link {
  first = @starts[start]
  first + Link(@steps[first..@starts[start + 1]].partition_point(each => each < number_of(step)))
}

// Leaves a statement out of later searches.
pub fn Network.set_aside(edit self, facts: Facts, statement: u32) {
  for is_forward in [false, true] {
    step = Step { statement, is_forward }
    link = @find(facts.node_of[facts.statements.start(step)], step)
    @edges[link] = Edge { end: regions.nowhere, log: 0, traits: 0 }.pack()
  }
}
