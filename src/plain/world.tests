// The modules in this folder are the program as it was before it was tuned. The tests check that
// the fast one finds just the same measures, loops and chains, so don't tune these.
//
// A file of statements, with its measures numbered in the order that they're first named.
import graph
import unicode
import ../parser { Problem }
import ../statement { Measure, Statement }

const plain_letters = ascii_set_where(c => c is 'a'..='z' | '0'..='9' | '\'' | '-')

// A statement's line, as it was typed.
pub data Passage { line_number: Int, text: Str }

pub type World {
  pub readonly names: List<Str> = [],  // as each was first spelled
  pub readonly statements: List<Statement> = [],
  pub readonly passages: List<Passage> = [],  // one for each statement
  measure_by_key: Map<Text, Measure> = Map(),
}

pub data BadLine { line_number: Int, problem: Problem }
pub data BadLines { lines: List<BadLine> }

// Fails with every line that's neither a statement, a comment nor blank.
pub fn parse(input: [u8]) -> World {
  var world = World {}, bad_lines = List<BadLine>(), line_number = 0
  for line in input.split('\n') {
    line_number += 1
    world.add_line(text_of(line), line_number) catch problem {
      bad_lines.push(BadLine { line_number, problem })
    }
  }

  if not bad_lines.is_empty() { fail BadLines { lines: bad_lines } }
  world
}

// Before the text of a line, a byte order mark counts as a space.
fn text_of(line: [u8]) -> [u8] {
  if line.trim().strip_prefix("\u{feff}") is some(rest) { text_of(rest) } else { line.trim() }
}

fn World.add_line(edit self, line: [u8], line_number: Int) {
  from line

  text = line.utf8() else fail Problem.not_utf8
  if has_line_break(text) { fail Problem.stray_line_break }
  if text.is_empty() or text.starts_with("#") { return }

  parsed = parser.parse(text)
  left = @intern(parsed.left)
  right = @intern(parsed.right)
  @statements.push(Statement { left, right, range: parsed.range })
  @passages.push(Passage { line_number, text })
}

// An editor shows these as new lines, so they could hide a statement in a source or a comment.
fn has_line_break(text: Str) -> Bool {
  text.chars.any(c => c is '\r' | '\u{b}' | '\u{c}' | '\u{85}' | '\u{2028}' | '\u{2029}')
}

fn World.intern(edit self, name: Str) -> Measure {
  from name

  next = Measure(@names.size)
  is_own_key = name.bytes.skip(0, plain_letters) == name.size
  measure = if is_own_key {
    @measure_by_key.get_or_insert(name, next)
  } else {
    @measure_by_key.get_or_insert(key_of(name), next)
  }

  if measure == next { @names.push(name) }
  measure
}

fn key_of(name: Str) -> Text {
  unicode.name_key(name.words().list().join(" ")).replace("’", "'").replace("\u{2bc}", "'")
}

pub fn World.find(self, name: Str) -> Measure? { @measure_by_key.get(key_of(name)) }

// For each measure, the first of those that some chain links it to, counting itself.
pub fn World.group_leaders(self) -> List<Size> {
  var groups = graph.UnionFind.new()
  for said in @statements { _ = groups.union(said.left, said.right) }
  groups.labels(@names.size)
}

// Pairs such as "mile" and "miles" that no statement compares. If they were meant as one measure,
// the loops through it go unchecked.
pub fn World.likely_plurals(self) -> List<(Measure, Measure)> {
  var pairs = List<(Measure, Measure)>()
  for key, plural in @measure_by_key {
    words = key.words().list()
    for at, word in words {
      for (plural_ending, ending) in [("s", ""), ("es", ""), ("ies", "y"), ("s'", "'s")] {
        var changed: List<Text> = words.map(each => "{each}")
        changed[at] = (word.strip_suffix(plural_ending) else continue) + ending
        if @measure_by_key.get(changed.join(" ")) is some(singular) {
          pairs.push((singular, plural))
        }
      }
    }
  }

  var uncompared = Set.of(pairs)
  for said in @statements {
    _ = uncompared.swap_remove((said.left, said.right))
    _ = uncompared.swap_remove((said.right, said.left))
  }

  pairs.filter(pair => uncompared.has(pair))
}
