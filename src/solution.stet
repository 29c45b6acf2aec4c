// A size for every measure, and the check that those make statements true.
//
// A loop shows that some statements conflict. A solution shows that they don't, so the search has
// to come up with one whenever it says that they agree. Any code may propose one.
import parallel
import ./groups { Group, Groups }
import ./ledger { Ledger }
import ./quantity { Quantity }
import ./ratio { Ratio }
import ./sizes { Sizes }
import ./statement { Measure, Statement, ratio_in }
import ./units { Units }

// Each class of `sizes` is named after its unit.
pub data Solution { sizes: Sizes, units: Units }

// A place to start, where every class has the base for its unit.
pub fn Solution.new(sizes: Sizes) -> Solution {
  Solution { sizes: sizes.renamed(List.filled(sizes.count(), units.base)), units: Units.new() }
}

// The statements of some groups, less those at some indexes.
pub data Scope { groups: Choice, left_out: Set<u32> = Set() }
pub type Choice = only(Set<Group>) | all_but(Set<Group>)

pub spec fn Scope.has(self, linked: Groups, index: u32, said: Statement) -> Bool {
  linked.of_measure.get(said.left) is some(group)
    and @groups.has(group)
    and not @left_out.has(index)
}

pub fn Choice.has(self, group: Group) -> Bool {
  match self {
    :only(chosen) => chosen.has(group)
    :all_but(others) => not others.has(group)
  }
}

// The size of each measure.
pub spec fn Solution.values(self) -> [Quantity] {
  opaque

  claim result.size == min(@sizes.count(), 1 << 32)
  claim every measure: Measure {
    if measure < result.size { result[measure] == @value_of(measure) }
  }

  range_list(0, min(@sizes.count(), 1 << 32)).map(measure => @value_of(Measure(measure)))
}

spec fn Solution.value_of(self, measure: Measure) -> Quantity {
  @units.value_of(@sizes.class_in(measure)).times(@sizes.value_of(measure))
}

// Whether one `from` is at most `factor` of `to`.
pub fn Solution.is_at_most(self, from: Measure, factor: Ratio, to: Measure) -> Bool {
  claim result == ratio_in(@values(), from, to).is_at_most(factor.value())

  in_units = factor.times(@sizes.size_of(to).times(@sizes.size_of(from).inverse()))
  (first, second) = (@sizes.class_of(from), @sizes.class_of(to))
  prove ratio_in(@values(), from, to) == @value_of(from).per(@value_of(to))
  proof sizes_move_across(
    @units.value_of(first),
    @sizes.value_of(from),
    @units.value_of(second),
    @sizes.value_of(to),
    factor.value(),
  )
  @units.is_at_most(first, in_units, second)
}

proof fn sizes_move_across(
  unit: Quantity,
  size: Quantity,
  other_unit: Quantity,
  other_size: Quantity,
  factor: Quantity,
) {
  claim unit.times(size).per(other_unit.times(other_size)).is_at_most(factor)
    == unit.is_at_most(other_unit.times(factor.times(other_size.per(size))))
}

fn Solution.makes_true(self, said: Statement) -> Bool {
  claim result == said.holds(@values())

  @is_at_most(said.left, said.range.high, said.right)
    and @is_at_most(said.right, said.range.low.inverse(), said.left)
}

// A statement that fits the sizes is true, whatever the units are.
pub proof fn Solution.keeps_implied(self, said: Statement) {
  require @sizes.imply(said)
  claim said.holds(@values())

  said.range.has_either(
    @sizes.value_of(said.left).per(@sizes.value_of(said.right)),
    ratio_in(@values(), said.left, said.right),
  )
}

pub spec fn hold_in(sizes: [Quantity], statements: Ledger, linked: Groups, scope: Scope) -> Bool {
  every index: u32 {
    every said: Statement {
      if statements.has_at(index, said) and scope.has(linked, index, said) { said.holds(sizes) }
    }
  }
}

// The sizes make each of the group's statements true, unless it's left out.
pub spec fn group_holds(
  statements: Ledger,
  linked: Groups,
  group: Group,
  left_out: Set<u32>,
  sizes: [Quantity],
) -> Bool {
  every index: u32 {
    every said: Statement {
      if statements.has_at(index, said) and linked.of_measure.get(said.left) == group {
        said.holds(sizes) or left_out.has(index)
      }
    }
  }
}

// Whether every statement in the scope is true.
pub fn Solution.satisfies(self, statements: Ledger, linked: Groups, scope: Scope) -> Bool {
  claim if result { hold_in(@values(), statements, linked, scope) }

  verdicts = parallel.filled_by(statements.pages.size, number => {
    @satisfies_page(statements.pages[number], statements.starts[number], linked, scope)
  })

  verdicts.all(is_satisfied => is_satisfied)
}

fn Solution.satisfies_page(
  self,
  page: ledger.Page,
  start: u32,
  linked: Groups,
  scope: Scope,
) -> Bool {
  claim every index: u32 {
    if result and page.rows.get(index - start) is some(row) and page.said(row) is some(said) {
      said.holds(@values()) or not scope.has(linked, index, said)
    }
  }

  prove every said: Statement {
    if @sizes.imply(said) { said.holds(@values()) }
  } by {
    @keeps_implied(said)
  }

  doubts = @sizes.find_doubts(page)
  for turn, at in doubts {
    invariant every done in doubts[..turn] {
      if page.rows.get(done) is some(row)
          and page.said(row) is some(said)
          and u32.of(start + done) is some(index) {
        said.holds(@values()) or not scope.has(linked, index, said)
      }
    }

    row = page.rows[at]
    if not scope.groups.has(linked.of_measure[row.left]) or scope.left_out.has(start + at) {
      continue
    }

    if not @makes_true(page.statement_of(row)) { return false }
  }

  true
}
