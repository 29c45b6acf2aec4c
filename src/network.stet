// The steps that lead away from each measure, packed in one list. Every statement gives two.
import ./evidence { Step }
import ./ledger { Ledger }
import ./logarithm { Bounds }
import ./statement { Measure }

pub data Edge { step: Step, end: Measure, log: Bounds }

pub fn Edge.new(statements: Ledger, step: Step) -> Edge {
  Edge { step, end: statements.end(step), log: logarithm.of(statements.factor(step)) }
}

// A measure's edges run from its start to the next measure's.
pub type Network { starts: List<u32>, edges: List<Edge> }

pub fn Network.new(measure_count: Size, statements: Ledger) -> Network {
  var starts = List.filled(measure_count + 1, u32(0))
  for index in 0..statements.count() {
    said = statements.statement(u32(index))
    starts[said.left] += 1
    starts[said.right] += 1
  }

  for measure in 0..measure_count { starts[measure + 1] += starts[measure] }

  // Each entry is now at the end of its measure's edges, and moves back as they're filled in.
  blank = Edge { step: Step { statement: 0, is_forward: true }, end: 0, log: logarithm.of_one }
  var edges = List.filled(2 * statements.count(), blank)
  for index in reverse 0..statements.count() {
    for is_forward in [false, true] {
      step = Step { statement: u32(index), is_forward }
      edit start = starts[statements.start(step)]
      start -= 1
      edges[start] = Edge.new(statements, step)
    }
  }

  Network { starts, edges }
}

pub fn Network.edges_from(self, measure: Measure) -> [Edge] {
  @edges[@starts[measure]..@starts[measure + 1]]
}
