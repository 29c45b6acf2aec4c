// Settles which statements stand. Going down an order, each is kept if it and all those kept so far
// can be true at once, and is otherwise set aside.
import parallel
import ./finding { Finding }
import ./groups { Group }
import ./ledger { Ledger }
import ./quantity { Quantity }
import ./solution { Scope, group_holds }
import ./triage { Proposal, Rejection }
import ./world { World }

// A statement that's set aside, and the loop that it closes.
pub data Exclusion { index: u32, found: Finding }

// The exclusions are in the order of their lines, and `left_out` has their indexes.
pub data Canon { exclusions: List<Exclusion>, left_out: Set<u32> }

// `ranks` has a rank for each statement. A lower one comes first, and then an earlier line.
pub fn settle(measures: World, ranks: [Size]) -> Canon {
  // The kept statements can all be true at once.
  claim any sizes: List<Quantity> { kept_hold(measures, result.left_out, sizes) }

  // Nothing is set aside without a loop to show why.
  claim every index: u32 {
    result.left_out.has(index) == any each in result.exclusions { each.index == index }
  }

  claim every each in result.exclusions {
    each.is_justified(measures.statements, ranks, result.left_out)
  }

  var order = List.filled_by(ranks.size, index => u32(index))
  order.sort_by_int(index => ranks[index])
  Proposal { rejections, solution: proposed } = triage.propose(measures, order)

  sorted = rejections.sorted_by(rejection => rejection.index)
  left_out = Set.of(sorted.map(rejection => rejection.index))
  scope = Scope { groups: :all_but(Set()), left_out }
  if not proposed.satisfies(measures.statements, measures.groups, scope) {
    panic("the kept statements have a solution")
  }

  statements = measures.statements
  exclusions = parallel.map(sorted, rejection => confirm(statements, ranks, left_out, rejection))
  prove kept_hold(measures, left_out, proposed.values())
  Canon { exclusions, left_out }
}

pub spec fn kept_hold(measures: World, left_out: Set<u32>, sizes: [Quantity]) -> Bool {
  every group: Group {
    group_holds(measures.statements, measures.groups, group, left_out, sizes)
  }
}

// Its loop is impossible, and has only itself and kept statements that come before it.
pub spec fn Exclusion.is_justified(
  self,
  statements: Ledger,
  ranks: [Size],
  left_out: Set<u32>,
) -> Bool {
  @found.is_contradiction(statements)
    and @found.indexes.has(@index)
    and every other in @found.indexes {
      other == @index or (not left_out.has(other) and comes_before(ranks, other, @index))
    }
}

spec fn comes_before(ranks: [Size], first: u32, second: u32) -> Bool {
  ranks.get(first) is some(mine)
    and ranks.get(second) is some(theirs)
    and (mine < theirs or (mine == theirs and first < second))
}

fn confirm(
  statements: Ledger,
  ranks: [Size],
  left_out: Set<u32>,
  rejection: Rejection,
) -> Exclusion {
  claim result.index == rejection.index and result.is_justified(statements, ranks, left_out)

  found = finding.of_loop(statements, rejection.steps)
  if not is_fair(rejection.index, found.indexes, ranks, left_out) {
    panic("the rest of a statement's loop was kept before it")
  }

  Exclusion { index: rejection.index, found }
}

fn is_fair(index: u32, in_loop: [u32], ranks: [Size], left_out: Set<u32>) -> Bool {
  in_loop.has(index) and in_loop.all(other => {
    other == index or (not left_out.has(other) and (ranks[other], other) < (ranks[index], index))
  })
}
