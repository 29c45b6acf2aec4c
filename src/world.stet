// A file of statements, with its measures numbered in the order that they're first named.
import graph
import ./names { Names }
import ./statement { Measure, Problem, Statement }

// A statement's line, as it was typed.
pub data Passage { line_number: Int, text: Str }

pub type World {
  pub readonly names: Names = Names.new(),
  pub readonly statements: List<Statement> = [],
  pub readonly passages: List<Passage> = [],  // one for each statement
}

pub data BadLine { line_number: Int, problem: Problem }
pub data BadLines { lines: List<BadLine> }

// Fails with every line that's neither a statement, a comment nor blank.
pub fn parse(input: [u8]) -> World {
  var world = World {}, bad_lines = List<BadLine>(), line_number = 0
  for line in (input.strip_prefix("\u{feff}") else input).split('\n') {
    line_number += 1
    world.add_line(line.trim(), line_number) catch problem {
      bad_lines.push(BadLine { line_number, problem })
    }
  }

  if not bad_lines.is_empty() { fail BadLines { lines: bad_lines } }
  world
}

fn World.add_line(edit self, line: [u8], line_number: Int) {
  from line

  text = line.utf8() else fail Problem.not_utf8
  if has_line_break(text) { fail Problem.stray_line_break }
  if text.is_empty() or text.starts_with("#") { return }

  parsed = statement.parse(text)
  left = @names.intern(parsed.left)
  right = @names.intern(parsed.right)
  @statements.push(Statement { left, right, range: parsed.range })
  @passages.push(Passage { line_number, text })
}

// An editor shows these as new lines, so they could hide a statement in a source or a comment.
fn has_line_break(text: Str) -> Bool {
  text.has('\r')
    or (not text.is_ascii() and text.chars.any(c => c is '\u{85}' | '\u{2028}' | '\u{2029}'))
}

pub fn World.find(self, name: Str) -> Measure? { @names.find(name) }

// For each measure, the first of those that some chain links it to, counting itself.
pub fn World.group_leaders(self) -> List<Size> {
  var groups = graph.UnionFind.new()
  for said in @statements { _ = groups.union(said.left, said.right) }
  groups.labels(@names.count())
}

// Pairs such as "mile" and "miles" that no statement compares. If they were meant as one measure,
// the loops through it go unchecked.
pub fn World.likely_plurals(self) -> List<(Measure, Measure)> {
  pairs = @names.plural_pairs()
  var uncompared = Set.of(pairs)
  for said in @statements {
    _ = uncompared.swap_remove((said.left, said.right))
    _ = uncompared.swap_remove((said.right, said.left))
  }

  pairs.filter(pair => uncompared.has(pair))
}
