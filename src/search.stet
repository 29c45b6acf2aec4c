// Finds the contradictions in a world, or the tightest range between two of its measures.
part proofs/search

import parallel
import ./evidence { Bound, Step }
import ./explorer { Explorer }
import ./finding { Finding }
import ./groups { Group, Groups }
import ./hunt
import ./ledger { Ledger }
import ./network { Facts, Network }
import ./quantity { Quantity }
import ./regions { Node }
import ./setup
import ./sketch { Sketch }
import ./solution { Scope, Solution, group_holds }
import ./statement { Measure, Statement, ratio_in, size_in }
import ./world { World }

// Returns contradictions that share no statement, in the order of their earliest statements. The
// statements that aren't in them agree.
pub fn contradictions(measures: World) -> List<Finding> {
  claim every found in result { found.is_contradiction(measures.statements) }
  claim share_nothing(result)

  // No mismatch is missed: the other statements can all be true at once.
  claim any sizes: List<Quantity> { others_hold(measures, result, sizes) }

  suspects = measures.clearance.suspects
  if suspects.is_empty() {
    prove others_hold(measures, [], measures.clearance.solution.values())
    return []
  }

  var haul = hunt.loops(measures.statements, measures.sizes, measures.groups, suspects)
  haul.loops.sort_by_int(steps => steps[finding.find_earliest(steps)].statement)
  found = haul.loops.map(steps => finding.of_loop(measures.statements, steps))
  scope = Scope { groups: :only(Set.of(suspects)), left_out: blamed_in(found) }
  if not haul.solution.satisfies(measures.statements, measures.groups, scope) {
    panic("the statements outside the loops have a solution")
  }

  proof solutions_combine(measures, found, scope, haul.solution.values())
  found
}

pub spec fn share_nothing(findings: [Finding]) -> Bool {
  every later in 0..findings.size {
    every index in findings[later].indexes { not is_blamed(findings[..later], index) }
  }
}

spec fn is_blamed(findings: [Finding], index: u32) -> Bool {
  any found in findings { found.indexes.has(index) }
}

// The sizes make each statement true, unless it's in one of the findings. Where a group had to be
// searched, that's about the statements that are stored, which should be all of them.
pub spec fn others_hold(measures: World, findings: [Finding], sizes: [Quantity]) -> Bool {
  every said: Statement {
    every index: u32 {
      if measures.knows(said) {
        is_stored = measures.statements.has_at(index, said)
        is_excused = not is_stored or is_blamed(findings, index)
        said.holds(sizes) or (measures.is_suspect(said.left) and is_excused)
      }
    }
  }
}

fn blamed_in(findings: [Finding]) -> Set<u32> {
  claim share_nothing(findings)
  claim every index: u32 { result.has(index) == is_blamed(findings, index) }

  var indexes = Set<u32>()
  for at, found in findings {
    invariant every index: u32 { indexes.has(index) == is_blamed(findings[..at], index) }

    if found.indexes.any(index => indexes.has(index)) { panic("a loop's statements are set aside") }
    indexes.extend(found.indexes)
  }

  indexes
}

pub type Relation =
  | unrelated
  | conflicting(Finding)
  // The tightest bound from the first measure to the second, and the tightest one back.
  | between(there: Finding, back: Finding)

// Goes by all the statements but those that are left out. That mustn't break up a group.
pub fn relate(
  measures: World,
  first: Measure,
  second: Measure,
  left_out: Set<u32> = Set(),
) -> Relation {
  claim if result is :conflicting(found) { found.is_contradiction(measures.statements) }
  claim if result is :between(there, _) { there.is_bound(measures.statements, first, second) }
  claim if result is :between(_, back) { back.is_bound(measures.statements, second, first) }
  claim if result is :between(there, back) {
    every index in there.indexes + back.indexes { not left_out.has(index) }
  }

  // Statements that conflict never get a range, not even one that's empty.
  claim if result is :between(_, _) {
    measures.groups.of_measure.get(first) is some(group) and any sizes: List<Quantity> {
      group_holds(measures.statements, measures.groups, group, left_out, sizes)
    }
  }

  // The range is the tightest: the statements allow every value that's in it.
  claim every value: Quantity {
    if result is :between(there, back) and is_between(back, value, there) {
      any sizes: List<Quantity> { allow(measures, left_out, first, second, value, sizes) }
    }
  }

  // If they're called unrelated, no chain of known statements links them.
  claim every statements: List<Statement> {
    every steps: List<Step> {
      if result is :unrelated and (every said in statements { measures.knows(said) }) {
        not evidence.is_chain(statements, first, second, steps)
      }
    }
  }

  if not measures.groups.are_related(first, second) {
    prove every statements: List<Statement> {
      every steps: List<Step> {
        if (every said in statements { measures.knows(said) }) {
          not evidence.is_chain(statements, first, second, steps)
        }
      }
    } by {
      chain_stays_in_group(measures, statements, first, second, steps)
    }

    return :unrelated
  }

  (out, home) = best_chains(measures, first, second, left_out) catch impossible {
    return :conflicting(finding.of_loop(measures.statements, impossible.steps))
  }

  there = finding.of_chain(measures.statements, first, second, out.steps)
  back = finding.of_chain(measures.statements, second, first, home.steps)
  if not (there.avoids(left_out) and back.avoids(left_out)) {
    panic("a search takes only kept statements")
  }

  group = measures.groups.of_measure[first]
  (stored, linked, agreed) = (measures.statements, measures.groups, measures.clearance.solution)
  (highest, lowest) = parallel.both_complete(
    () => confirm_reached(stored, linked, group, left_out, there.bound, out.solution(agreed)),
    () => confirm_reached(stored, linked, group, left_out, back.bound, home.solution(agreed)),
  )

  prove every value: Quantity {
    if is_between(back, value, there) {
      any sizes: List<Quantity> { allow(measures, left_out, first, second, value, sizes) }
    }
  } by {
    solutions_blend(measures, left_out, first, second, value, there, back, highest, lowest)
  }

  :between(there, back)
}

pub spec fn is_between(back: Finding, value: Quantity, there: Finding) -> Bool {
  back.bound.factor.value().inverse().is_at_most(value)
    and value.is_at_most(there.bound.factor.value())
}

// The sizes make one `first` just `value` of `second`, and their group's kept statements true.
pub spec fn allow(
  measures: World,
  left_out: Set<u32>,
  first: Measure,
  second: Measure,
  value: Quantity,
  sizes: [Quantity],
) -> Bool {
  ratio_in(sizes, first, second).equals(value)
    and measures.groups.of_measure.get(first) is some(group)
    and group_holds(measures.statements, measures.groups, group, left_out, sizes)
}

// Checks that the group's statements can all be true with the bound at its limit.
fn confirm_reached(
  statements: Ledger,
  linked: Groups,
  group: Group,
  left_out: Set<u32>,
  bound: Bound,
  proposed: Solution,
) -> ProofOnly<List<Quantity>> {
  claim group_holds(statements, linked, group, left_out, result)
  claim bound.factor.value().is_at_most(ratio_in(result, bound.start, bound.end))

  is_reached = proposed.is_at_most(bound.end, bound.factor.inverse(), bound.start)
    and proposed.satisfies(statements, linked, Scope { groups: :only(Set.of([group])), left_out })
  if not is_reached { panic("no chain is better than the best") }
  proof_only(proposed.values())
}

// There's no sketch if exact statements fix the ratio, since then any solution reaches it.
data Best { steps: List<Step>, sizing: Sketch? }

fn Best.solution(self, agreed: Solution) -> Solution {
  var proposed = copy agreed
  if @sizing is some(tree) { tree.add_to(edit proposed) }
  proposed
}

// The best chain each way between two measures of one group.
fn best_chains(
  measures: World,
  first: Measure,
  second: Measure,
  left_out: Set<u32>,
) -> (Best, Best) {
  group = measures.groups.of_measure[first]
  (facts, links) = setup.in_one_network(measures, [group], left_out)
  (start, end) = (facts.node_of[first], facts.node_of[second])
  may_conflict = measures.clearance.suspects.has(group)
  parallel.both_complete(
    () => best_chain(facts, links, start, end, may_conflict),
    () => best_chain(facts, links, end, start, may_conflict),
  )
}

fn best_chain(facts: Facts, links: Network, start: Node, end: Node, may_conflict: Bool) -> Best {
  goal = if may_conflict { regions.nowhere } else { end }
  var tree = Explorer.new(links)
  tree.explore(facts, links, start, goal)
  Best {
    steps: tree.chains.steps_between(links, start, end),
    sizing: if tree.chains.is_anchored_at_root(goal) {
      none
    } else {
      sketch.of(facts, links, tree.chains)
    },
  }
}
