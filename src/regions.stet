// Shares groups of measures out among regions, which can be searched side by side.
import parallel
import ./groups { Group, Groups }
import ./ledger { Ledger, Position }
import ./statement { Measure }

pub const max_regions = 16

// A region's measures are numbered in order, from `first_node`. The two nodes before that stand for
// the end of an edge that's been set aside, and of one that's too large to be packed.
pub type Node = u32
pub const nowhere: Node = 0
pub const elsewhere: Node = 1
pub const first_node: Node = 2

// `measures` has each node's measure, and `statements` has the positions of the region's rows in
// each page of the ledger.
pub data Region {
  measures: List<Measure> = List.filled(first_node, Measure(0)),
  statements: List<List<Position>> = [],
}

// `node_of` has `nowhere` for a measure that's in no region.
pub data Regions { all: List<Region>, node_of: List<Node> }

pub fn of(statements: Ledger, linked: Groups, wanted: [Group], most: Size) -> Regions {
  count = min(wanted.size, most)
  var region_of_group = List.filled(linked.count, u8(count))
  for at, group in wanted { region_of_group[group] = u8(at % count) }
  region_of = linked.of_measure.map(group => region_of_group[group])

  var all = List.filled(count, Region {}), node_of = List.filled(region_of.size, nowhere)
  for measure, number in region_of {
    edit region = all.get(number) else continue
    node_of[measure] = Node(region.measures.size)
    region.measures.push(Measure(measure))
  }

  sorted_pages = parallel.map(statements.pages, page => {
    // Each region has a stretch of `sorted`, and so do the rows that are in none.
    size = page.rows.size
    var sorted = List.filled((count + 1) * size, Position(0))
    var ends = List.filled_by(count + 1, number => number * size)
    for at, number in page.rows.map(row => region_of[row.left]) {
      sorted[ends[number]] = Position(at)
      ends[number] += 1
    }

    List.filled_by(count, number => copy sorted[number * size..ends[number]])
  })

  for lists in take sorted_pages {
    for number, rows in take lists { all[number].statements.push(rows) }
  }

  Regions { all, node_of }
}
