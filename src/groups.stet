// The groups of measures that chains link, numbered in the order of their first measures.
import graph
import ./ledger { Ledger }
import ./sizes { Sizes }
import ./statement { Measure }

pub type Group = u32

pub data Groups { count: Size, of_measure: List<Group> }

pub fn Groups.are_related(self, first: Measure, second: Measure) -> Bool {
  @of_measure[first] == @of_measure[second]
}

// Only a statement that's in doubt can link two classes.
pub fn find(sizes: Sizes, doubts: Ledger) -> Groups {
  var linked = graph.UnionFind.new()
  for page in doubts.pages {
    for row in page.rows {
      _ = linked.union(sizes.class_of(row.left), sizes.class_of(row.right))
    }
  }

  // A group's number is first kept under the measure that `linked` knows the group by.
  unnumbered = Group.max_value()
  var of_measure = List.filled(sizes.count(), unnumbered), count: Size = 0
  for measure in 0..sizes.count() {
    leader = linked.find(sizes.class_of(Measure(measure)))
    if of_measure[leader] == unnumbered {
      of_measure[leader] = Group(count)
      count += 1
    }

    of_measure[measure] = of_measure[leader]
  }

  Groups { count, of_measure }
}
