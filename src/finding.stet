// Copies a chain's statements out of the ledger, and has them multiplied out.
import ./evidence { Bound, Step }
import ./ledger { Ledger }
import ./statement { Measure, Statement }

// The bound's steps refer to `statements`, and `indexes` says where each of those is in the ledger.
pub type Finding {
  pub readonly indexes: List<u32>,
  pub readonly statements: List<Statement>,
  pub readonly bound: Bound,
}
  claim @bound.is_exact(@statements)
  // It has no statement but those of its steps, so none is excused without being printed.
  claim @bound.steps.size == @statements.size
    and every at, step in @bound.steps { step.statement == at }

pub spec fn Finding.is_from(self, ledger: Ledger) -> Bool {
  @statements.size == @indexes.size
    and every at in 0..@indexes.size { ledger.has_at(@indexes[at], @statements[at]) }
}

pub spec fn Finding.is_contradiction(self, ledger: Ledger) -> Bool {
  @is_from(ledger) and @bound.is_contradiction(@statements)
}

pub spec fn Finding.is_bound(self, ledger: Ledger, start: Measure, end: Measure) -> Bool {
  @is_from(ledger) and @bound.start == start and @bound.end == end and @bound.is_exact(@statements)
}

pub fn Finding.avoids(self, left_out: Set<u32>) -> Bool {
  @indexes.all(index => not left_out.has(index))
}

pub fn of_chain(ledger: Ledger, start: Measure, end: Measure, steps: [Step]) -> Finding {
  claim result.is_bound(ledger, start, end)

  indexes = steps.map(step => step.statement)
  statements = indexes.map(index => ledger.statement(index))
  bound =
    evidence.bound(statements, start, end, renumbered(steps)) else panic("a tree's steps join up")
  Finding { indexes, statements, bound }
}

pub fn of_loop(ledger: Ledger, proposed: [Step]) -> Finding {
  claim result.is_contradiction(ledger)

  steps = from_earliest(proposed)
  indexes = steps.map(step => step.statement)
  statements = indexes.map(index => ledger.statement(index))
  bound = evidence.contradiction(statements, ledger.start(steps[0]), renumbered(steps))
    else panic("the search closes only impossible loops")
  Finding { indexes, statements, bound }
}

fn renumbered(steps: [Step]) -> List<Step> {
  List.filled_by(steps.size, at => steps[at].using(u32(at)))
}

// Rotates a loop so that it starts and ends at the left measure of its earliest statement.
fn from_earliest(steps: [Step]) -> List<Step> {
  at = find_earliest(steps)
  cut = if steps[at].is_forward { at } else { at + 1 }
  steps[cut..] + steps[..cut]
}

pub fn find_earliest(steps: [Step]) -> Int {
  steps.find_min_by(step => step.statement) else panic("a loop has a step")
}
