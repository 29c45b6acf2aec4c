// The most of one measure that the kept statements allow another to be, for many pairs at once.
import parallel
import ./finding
import ./groups { Groups }
import ./ledger { Ledger }
import ./ratio { Ratio }
import ./solution { Scope, Solution }
import ./survey { Pair, Survey }
import ./world { World }

// Each pair has to be in a group from which some statement is left out.
pub fn find(measures: World, left_out: Set<u32>, pairs: [Pair]) -> Map<Pair, Ratio> {
  var found = Map<Pair, Ratio>()
  if pairs.is_empty() { return found }

  surveyed = Survey.new(measures, left_out)
  batches = surveyed.batches(Set.of(pairs).keys())
  (statements, linked, agreed) = (measures.statements, measures.groups, measures.clearance.solution)
  answers = parallel.map(
    batches,
    batch => find_batch(statements, linked, left_out, agreed, surveyed, batch),
  )
  for number, batch in batches {
    for at, pair in batch { found[pair] = answers[number][at] }
  }

  found
}

// Each ceiling is the product of a chain of kept statements, and a solution reaches it.
fn find_batch(
  statements: Ledger,
  linked: Groups,
  left_out: Set<u32>,
  agreed: Solution,
  surveyed: Survey,
  batch: [Pair],
) -> List<Ratio> {
  (chains, sizing) = surveyed.best_chains(statements, batch)
  var proposed = copy agreed
  sizing.add_to(edit proposed)
  scope = Scope { groups: :only(Set.of(batch.map(pair => linked.of_measure[pair.from]))), left_out }
  if not proposed.satisfies(statements, linked, scope) { panic("no chain is better than the best") }

  parallel.filled_by(batch.size, at => {
    Pair { from, to } = batch[at]
    chain = finding.of_chain(statements, from, to, chains[at])
    if not chain.avoids(left_out) { panic("a search takes only kept statements") }
    if not proposed.is_at_most(to, chain.bound.factor.inverse(), from) {
      panic("a solution reaches its own chains")
    }

    chain.bound.factor
  })
}
