// Clears groups of any contradiction, without searching all of their statements.
//
// A statement that fits the sizes holds whatever its class's unit is. So a group agrees if its
// other statements are all between classes, and there are units for those classes that satisfy
// them.
import ./groups { Group, Groups }
import ./hunt { Haul }
import ./ledger { Ledger, Page }
import ./sizes { Sizes }
import ./solution { Scope, Solution }
import ./statement { Measure, Range, Statement }
import ./units { Unit, Units }

// `suspects` are the groups that couldn't be cleared. The solution is for all the others.
pub data Clearance { suspects: List<Group>, solution: Solution }

pub spec fn Clearance.is_sound(self, sizes: Sizes, linked: Groups, doubts: Ledger) -> Bool {
  every said: Statement {
    if groups.is_known(said, sizes, doubts) and linked.of_measure.get(said.left) is some(group) {
      @suspects.has(group) or said.holds(@solution.values())
    }
  }
}

// `doubts` has the statements that don't fit the sizes.
pub fn clear(sizes: Sizes, linked: Groups, doubts: Ledger, statement_count: Size) -> Clearance {
  claim result.is_sound(sizes, linked, doubts)

  Proposal { suspects, all_units, unit_of_class } = propose(sizes, linked, doubts, statement_count)
  found = Solution { sizes: sizes.renamed(unit_of_class), units: all_units }
  if not found.satisfies(doubts, linked, Scope { groups: :all_but(suspects) }) {
    panic("a group that's cleared has a solution")
  }

  prove every said: Statement {
    if sizes.imply(said) { said.holds(found.values()) }
  } by {
    found.keeps_implied(said)
  }

  prove every said: Statement {
    if doubts.has(said) and linked.of_measure.get(said.left) is some(group) {
      suspects.has(group) or said.holds(found.values())
    }
  } by {
    doubts.has_an_index(said)
  }

  Clearance { suspects: suspects.keys(), solution: found }
}

data Proposal { suspects: Set<Group>, all_units: Units, unit_of_class: List<Unit> }

fn propose(sizes: Sizes, linked: Groups, doubts: Ledger, statement_count: Size) -> Proposal {
  // With so many in doubt, it's as quick to search the statements themselves.
  is_worth_trying = 2 * doubts.count() <= statement_count
  var suspects = Set<Group>()
  for page in doubts.pages {
    for row in page.rows {
      if not is_worth_trying or sizes.class_of(row.left) == sizes.class_of(row.right) {
        suspects.add(linked.of_measure[row.left])
      }
    }
  }

  var between_units = List<Page>(), numbers = Map<Measure, Measure>(), owners = List<Group>()
  for page in doubts.pages {
    for row in page.rows {
      if suspects.has(linked.of_measure[row.left]) { continue }
      if owners.size % ledger.max_rows == 0 { between_units.push(Page {}) }
      between_units[between_units.size - 1].add(
        in_units(page.statement_of(row), sizes, edit numbers)
      )
      owners.push(linked.of_measure[row.left])
    }
  }

  Haul { loops, solution: found } = hunt_all(Ledger.new(between_units), numbers.size)
  for steps in loops { suspects.add(owners[steps[0].statement]) }

  var all_units = found.units, unit_of_class = List.filled(sizes.count(), units.base)
  for class, number in numbers {
    unit_of_class[class] = all_units.add(found.sizes.class_of(number), found.sizes.size_of(number))
  }

  Proposal { suspects, all_units, unit_of_class }
}

// What a statement says about the units of its measures' classes, which are numbered as they're
// met.
fn in_units(said: Statement, sizes: Sizes, edit numbers: Map<Measure, Measure>) -> Statement {
  scale = sizes.size_of(said.left).times(sizes.size_of(said.right).inverse())
  left = number_of(sizes.class_of(said.left), edit numbers)
  right = number_of(sizes.class_of(said.right), edit numbers)
  Statement { left, right, range: said.range.per(Range { low: scale, high: scale }) }
}

fn number_of(class: Measure, edit numbers: Map<Measure, Measure>) -> Measure {
  next = Measure(numbers.size)
  numbers.get_or_insert(class, next)
}

fn hunt_all(statements: Ledger, measure_count: Size) -> Haul {
  var apart = Sizes.new()
  apart.grow_to(measure_count)
  linked = groups.find(apart, statements)
  all = List.filled_by(linked.count, group => Group(group))
  hunt.loops(statements, apart, linked, all)
}
