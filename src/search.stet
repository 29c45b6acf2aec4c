// Finds the contradictions in a world, or the tightest range between two of its measures.
import parallel
import ./evidence { Step }
import ./explorer { Explorer }
import ./finding { Finding }
import ./hunt
import ./network { Facts, Network }
import ./regions { Node, Regions }
import ./statement { Measure, Statement }
import ./world { World }

// Returns contradictions that share no statement, in the order of their earliest statements. The
// statements that aren't in them agree.
pub fn contradictions(measures: World) -> List<Finding> {
  claim every found in result { found.is_contradiction(measures.statements) }

  var loops = hunt.loops(
    measures.statements, measures.sizes, measures.groups, measures.clearance.suspects,
  ).loops
  loops.sort_by_int(steps => steps[finding.find_earliest(steps)].statement)
  loops.map(steps => finding.of_loop(measures.statements, steps))
}

pub type Relation =
  | unrelated
  | conflicting(Finding)
  // The tightest bound from the first measure to the second, and the tightest one back.
  | between(there: Finding, back: Finding)

pub fn relate(measures: World, first: Measure, second: Measure) -> Relation {
  claim if result is :conflicting(found) { found.is_contradiction(measures.statements) }
  claim if result is :between(there, _) { there.is_bound(measures.statements, first, second) }
  claim if result is :between(_, back) { back.is_bound(measures.statements, second, first) }

  // If they're called unrelated, no chain of known statements links them.
  claim every statements: List<Statement> {
    every steps: List<Step> {
      if result is :unrelated and (every said in statements { measures.knows(said) }) {
        not evidence.is_chain(statements, first, second, steps)
      }
    }
  }

  if not measures.groups.are_related(first, second) {
    prove every statements: List<Statement> {
      every steps: List<Step> {
        if (every said in statements { measures.knows(said) }) {
          not evidence.is_chain(statements, first, second, steps)
        }
      }
    } by {
      chain_stays_in_group(measures, statements, first, second, steps)
    }

    return :unrelated
  }

  (there, back) = best_chains(measures, first, second) catch impossible {
    return :conflicting(finding.of_loop(measures.statements, impossible.steps))
  }

  :between(
    finding.of_chain(measures.statements, first, second, there),
    finding.of_chain(measures.statements, second, first, back),
  )
}

proof fn chain_stays_in_group(
  measures: World,
  statements: [Statement],
  start: Measure,
  end: Measure,
  steps: [Step],
) {
  require every said in statements { measures.knows(said) }
  claim if evidence.is_chain(statements, start, end, steps) {
    start == end or measures.groups.has_together(start, end)
  }

  if steps.last() is some(last) and statements.get(last.statement) is some(used) {
    middle = if last.is_forward { used.left } else { used.right }
    chain_stays_in_group(measures, statements, start, middle, steps[..steps.size - 1])
  }
}

// The best chain each way between two measures of one group.
fn best_chains(measures: World, first: Measure, second: Measure) -> (List<Step>, List<Step>) {
  group = measures.groups.of_measure[first]
  Regions { all, node_of } = regions.of(measures.statements, measures.groups, [group])
  facts = Facts { statements: measures.statements, node_of }
  links = Network.new(facts, measures.sizes, all[0])
  (start, end) = (node_of[first], node_of[second])
  may_conflict = measures.clearance.suspects.has(group)
  parallel.both_complete(
    () => best_chain(facts, links, start, end, may_conflict),
    () => best_chain(facts, links, end, start, may_conflict),
  )
}

fn best_chain(
  facts: Facts,
  links: Network,
  start: Node,
  end: Node,
  may_conflict: Bool,
) -> List<Step> {
  var tree = Explorer.new(links)
  tree.explore(facts, links, start, goal: if may_conflict { regions.nowhere } else { end })
  tree.chains.steps_between(links, start, end)
}
