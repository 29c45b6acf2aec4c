// The groups of measures that chains link, numbered in the order of their first measures.
import graph
import ./ledger { Ledger, Row }
import ./sizes { Sizes }
import ./statement { Measure, Statement }

pub type Group = u32

pub data Groups { count: Size, of_measure: List<Group> }

pub fn Groups.are_related(self, first: Measure, second: Measure) -> Bool {
  @of_measure[first] == @of_measure[second]
}

pub spec fn Groups.has_together(self, first: Measure, second: Measure) -> Bool {
  @of_measure.get(first) is some(group) and @of_measure.get(second) == group
}

// The statements that a world was read from are among these: those that fit its sizes, and those
// that are in doubt.
pub spec fn is_known(said: Statement, sizes: Sizes, doubts: Ledger) -> Bool {
  sizes.imply(said) or doubts.has(said)
}

// No statement links two groups.
pub spec fn Groups.are_closed(self, sizes: Sizes, doubts: Ledger) -> Bool {
  every said: Statement {
    if is_known(said, sizes, doubts) { @has_together(said.left, said.right) }
  }
}

// Only a statement that's in doubt can link two classes.
pub fn find(sizes: Sizes, doubts: Ledger) -> Groups {
  claim result.are_closed(sizes, doubts)

  var linked = graph.UnionFind.new()
  for number, page in doubts.pages {
    for row in page.rows {
      invariant every done in doubts.pages[..number] { are_linked(done.rows, sizes, linked) }

      _ = linked.union(sizes.class_of(row.left), sizes.class_of(row.right))
    }
  }

  spec sets = linked
  var of_leader: List<Group?> = List.filled(sizes.count(), none), count: Size = 0
  var of_measure = List<Group>()
  of_measure.reserve_exact(sizes.count())
  for measure in 0..sizes.count() {
    invariant of_measure.size == measure
    invariant every class: Int { linked.smallest_in_set(class) == sets.smallest_in_set(class) }
    invariant every done, group in of_measure {
      of_leader.get(sets.smallest_in_set(sizes.class_of(Measure(done)))) is some(known)
        and known == group
    }

    leader = linked.find(sizes.class_of(Measure(measure)))
    group = of_leader[leader] else Group(count)
    count += Int(of_leader[leader] is none)
    of_leader[leader] = group
    of_measure.push(group)
  }

  Groups { count, of_measure }
}

spec fn are_linked(rows: [Row], sizes: Sizes, linked: graph.UnionFind) -> Bool {
  every row in rows {
    row.left < sizes.count()
      and row.right < sizes.count()
      and linked.smallest_in_set(sizes.class_of(row.left))
        == linked.smallest_in_set(sizes.class_of(row.right))
  }
}
