// Clears groups of any contradiction, without searching all of their statements.
//
// A statement that fits the sizes holds whatever its class's unit is. So a group agrees if its
// other statements are all between classes, and there are units for those classes that satisfy
// them.
import ./groups { Group, Groups }
import ./hunt
import ./ledger { Ledger, Page }
import ./sizes { Sizes }
import ./statement { Measure, Range, Statement }

// Returns the groups that it couldn't clear. `doubts` has the statements that don't fit the sizes.
pub fn find_suspects(
  sizes: Sizes,
  linked: Groups,
  doubts: Ledger,
  statement_count: Size,
) -> List<Group> {
  // With so many in doubt, it's as quick to search the statements themselves.
  is_worth_trying = 2 * doubts.count() <= statement_count
  var suspects = Set<Group>()
  for page in doubts.pages {
    for row in page.rows {
      if not is_worth_trying or sizes.class_of(row.left) == sizes.class_of(row.right) {
        suspects.add(linked.of_measure[row.left])
      }
    }
  }

  var between_units = List<Page>(), units = Map<Measure, Measure>(), owners = List<Group>()
  for page in doubts.pages {
    for row in page.rows {
      if suspects.has(linked.of_measure[row.left]) { continue }
      if owners.size % ledger.max_rows == 0 { between_units.push(Page {}) }
      between_units[between_units.size - 1].add(in_units(page.statement_of(row), sizes, edit units))
      owners.push(linked.of_measure[row.left])
    }
  }

  for index in blamed(Ledger.new(between_units), units.size) { suspects.add(owners[index]) }
  suspects.keys()
}

// What a statement says about the units of its measures' classes, which are numbered as they're
// met.
fn in_units(said: Statement, sizes: Sizes, edit units: Map<Measure, Measure>) -> Statement {
  scale = sizes.size_of(said.left).times(sizes.size_of(said.right).inverse())
  left = number_of(sizes.class_of(said.left), edit units)
  right = number_of(sizes.class_of(said.right), edit units)
  Statement { left, right, range: said.range.per(Range { low: scale, high: scale }) }
}

fn number_of(class: Measure, edit units: Map<Measure, Measure>) -> Measure {
  next = Measure(units.size)
  units.get_or_insert(class, next)
}

// One statement from each impossible loop.
fn blamed(statements: Ledger, measure_count: Size) -> List<u32> {
  var apart = Sizes.new()
  apart.grow_to(measure_count)
  linked = groups.find(apart, statements)
  all = List.filled_by(linked.count, group => Group(group))
  hunt.loops(statements, apart, linked, all).map(steps => steps[0].statement)
}
