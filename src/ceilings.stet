// The most of one measure that the kept statements allow another to be, for many pairs at once.
import parallel
import ./evidence { Step }
import ./finding
import ./groups { Group, Groups }
import ./ledger { Ledger }
import ./quantity { Quantity }
import ./ratio { Ratio }
import ./solution { Scope, Solution, group_holds }
import ./statement { ratio_in }
import ./survey { Pair, Survey }
import ./world { World }

// The kept statements of its group rule out any more, and allow just so much.
pub spec fn is_ceiling(
  statements: Ledger,
  linked: Groups,
  left_out: Set<u32>,
  pair: Pair,
  most: Quantity,
) -> Bool {
  group = linked.of_measure.get(pair.from) else return false
  (every sizes: List<Quantity> {
    if group_holds(statements, linked, group, left_out, sizes) {
      ratio_in(sizes, pair.from, pair.to).is_at_most(most)
    }
  })
    and any sizes: List<Quantity> {
      group_holds(statements, linked, group, left_out, sizes)
        and most.is_at_most(ratio_in(sizes, pair.from, pair.to))
    }
}

// Each pair has to be in a group from which some statement is left out.
pub fn find(measures: World, left_out: Set<u32>, pairs: [Pair]) -> Map<Pair, Ratio> {
  claim every pair, most in result {
    is_ceiling(measures.statements, measures.groups, left_out, pair, most.value())
  }

  var found = Map<Pair, Ratio>()
  if pairs.is_empty() { return found }

  surveyed = Survey.new(measures, left_out)
  batches = surveyed.batches(measures.groups, Set.of(pairs).keys())
  (statements, linked, agreed) = (measures.statements, measures.groups, measures.clearance.solution)
  answers = parallel.map(
    batches,
    batch => find_batch(statements, linked, left_out, agreed, surveyed, batch),
  )
  for number, batch in batches {
    for at, pair in batch {
      invariant every done, most in found {
        is_ceiling(statements, linked, left_out, done, most.value())
      }

      found[pair] = answers[number][at]
    }
  }

  found
}

fn find_batch(
  statements: Ledger,
  linked: Groups,
  left_out: Set<u32>,
  agreed: Solution,
  surveyed: Survey,
  batch: [Pair],
) -> List<Ratio> {
  claim result.size == batch.size
  claim every at, most in result {
    is_ceiling(statements, linked, left_out, batch[at], most.value())
  }

  (chains, sizing) = surveyed.best_chains(batch)
  var proposed = copy agreed
  sizing.add_to(edit proposed)
  scope = Scope { groups: :only(Set.of(batch.map(pair => linked.of_measure[pair.from]))), left_out }
  if not proposed.satisfies(statements, linked, scope) { panic("no chain is better than the best") }

  parallel.filled_by(batch.size, at => {
    group = linked.of_measure[batch[at].from]
    confirm(statements, linked, group, left_out, proposed, batch[at], chains[at])
  })
}

// Multiplies a chain out, and checks that it's of kept statements and that the solution reaches it.
fn confirm(
  statements: Ledger,
  linked: Groups,
  group: Group,
  left_out: Set<u32>,
  proposed: Solution,
  pair: Pair,
  steps: [Step],
) -> Ratio {
  claim if group_holds(statements, linked, group, left_out, proposed.values()) {
    is_ceiling(statements, linked, left_out, pair, result.value())
  }

  chain = finding.of_chain(statements, pair.from, pair.to, steps)
  is_sound = linked.of_measure[pair.from] == group
    and chain.statements.all(said => linked.of_measure[said.left] == group)
    and chain.avoids(left_out)
    and proposed.is_at_most(pair.to, chain.bound.factor.inverse(), pair.from)
  if not is_sound { panic("a solution reaches its own chains") }

  prove every sizes: List<Quantity> {
    if group_holds(statements, linked, group, left_out, sizes) {
      ratio_in(sizes, pair.from, pair.to).is_at_most(chain.bound.factor.value())
    }
  } by {
    evidence.whole_chain_is_implied(chain.statements, chain.bound, sizes)
  }

  chain.bound.factor
}
