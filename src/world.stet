// A file of statements, with its measures numbered in the order that they're first named.
import graph
import ./ledger { Ledger, Page }
import ./names { Names }
import ./statement { Measure, Problem, Statement }

// A statement's line, as it was typed.
pub data Passage { line_number: Int, text: Str }

pub data World {
  names: Names,
  statements: Ledger,
  passages: List<Passage>,  // one for each statement
}

pub data BadLine { line_number: Int, problem: Problem }
pub data BadLines { lines: List<BadLine> }

// Fails with every line that's neither a statement, a comment nor blank.
pub fn parse(input: [u8]) -> World {
  var names = Names.new(), page = Page {}, passages = List<Passage>()
  var bad_lines = List<BadLine>(), line_number = 0
  for line in (input.strip_prefix("\u{feff}") else input).split('\n') {
    line_number += 1
    said = statement.parse_line(line) catch problem {
      bad_lines.push(BadLine { line_number, problem })
      continue
    }

    parsed = said else continue
    left = names.intern(parsed.left)
    page.add(Statement { left, right: names.intern(parsed.right), range: parsed.range })
    passages.push(Passage { line_number, text: line.trim().utf8() else panic("it was parsed") })
  }

  if not bad_lines.is_empty() { fail BadLines { lines: bad_lines } }
  World { names, statements: Ledger.new([page]), passages }
}

pub fn World.find(self, name: Str) -> Measure? { @names.find(name) }

// For each measure, the first of those that some chain links it to, counting itself.
pub fn World.group_leaders(self) -> List<Size> {
  var groups = graph.UnionFind.new()
  for page in @statements.pages {
    for said in page.rows { _ = groups.union(said.left, said.right) }
  }

  groups.labels(@names.count())
}

// Pairs such as "mile" and "miles" that no statement compares. If they were meant as one measure,
// the loops through it go unchecked.
pub fn World.likely_plurals(self) -> List<(Measure, Measure)> {
  pairs = @names.plural_pairs()
  var uncompared = Set.of(pairs)
  for page in @statements.pages {
    if uncompared.is_empty() { break }
    for said in page.rows {
      _ = uncompared.swap_remove((said.left, said.right))
      _ = uncompared.swap_remove((said.right, said.left))
    }
  }

  pairs.filter(pair => uncompared.has(pair))
}
