import random
import ./naming
import ./parser

// Returns whether the scanner took the line. If it did, the parser has to find the same in it.
fn is_scanned(line: Str) -> Bool {
  text = "{line}\n{"1 a = 2 b | Ann\n".repeat(padding / 16)}"
  scanned = scan(text, 0, line.size) else return false
  left = text[scanned.left.start..scanned.left.end]
  right = text[scanned.right.start..scanned.right.end]
  if not naming.is_name(left) or not naming.is_name(right) { return false }

  var page = Page {}
  row = scanned.pack(edit page)
  expect parser.parse(line.trim()) == parser.Parsed { left, right, range: page.range_of(row) }
  true
}

test "the usual lines are scanned" {
  expect is_scanned(
    each(
      "1 league = 3 to 3 1/2 mile      | Ann",
      "\t2 to 7/3 Realm812 day's ride=0.25 ton|Bo",
      "4294967295 écu\t=\t4294967296 里 | Cy",
      "123456789012345678 a name that is longer than one block of bytes = 0 1/999999999999 b | Di",
    )
  )
}

expect not is_scanned("1 a = 2 | Ann")

fn random_number(edit rng: random.Rng) -> Text {
  runs = List.filled_by(3, _ => {
    List.filled_by([1, 1, 2, 7, 8, 9, 10, 18, 19][rng.below(9)], _ => "{rng.below(10)}").join("")
  })

  [
    "{runs[0]}",
    "{runs[0]}.{runs[1]}",
    "{runs[0]}/{runs[1]}",
    "{runs[0]} {runs[1]}/{runs[2]}",
  ][rng.below(4)]
}

fn random_side(edit rng: random.Rng) -> Text {
  var side = random_number(edit rng)
  if rng.below(3) == 0 { side.add(" to {random_number(edit rng)}") }
  names = [
    "a", "Sea mile", "ton", "to", "To b", "to b", "to4 b", "to-do", "écu", "Tor b", "t o", "ore",
    "To-do b", "and1",
  ]
  "{side} {names[rng.below(names.size)]}"
}

test "a line that's scanned means just what the plain parser says, term for term" {
  var rng = random.new(each(u64(1), 2, 3, 4)), taken = 0
  for _ in 0..14_000 {
    source = ["A", "A", "É", "\u{a0}"][rng.below(4)]
    var chars = "{random_side(edit rng)} = {random_side(edit rng)} | {source}".char_list()
    for _ in 0..rng.below(3) {
      at = rng.below(chars.size)
      if rng.below(2) == 0 { chars.remove(at) }
      if rng.below(3) > 0 {
        chars.insert(at, rng.choice("  \t\u{c}0:/.=|#t".char_list()) else ' ')
      }
    }

    taken += Int(is_scanned(Text.from_chars(chars)))
  }

  expect taken > 500
}

test "the first unusual byte is found at any distance" {
  for distance in 0..300 {
    for unusual in ["\n", "\t", "é"] {
      expect find_unusual(" ".repeat(distance) + unusual + "\n".repeat(padding), 0) == distance
    }
  }
}
