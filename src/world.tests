import io
import random
import system { FakeDisk }
import unicode
import ./naming
import ./piece { BadLine }
import ./plain/world as plain
import ./reader { BadLines }
import ./samples { in_pieces, parse }

fn spellings(world: World) -> List<Str> {
  List.filled_by(world.names.count(), measure => world.names.spelling(Measure(measure)))
}

test "comments, blank lines, CR LF and a byte-order mark are passed over" {
  world = parse("\u{feff}# Lengths\r\n\r\n  1 league = 3 mile | Ann \r\n1 mile = 8 furlong | Bo")
  expect spellings(world) == ["league", "mile", "furlong"]
  expect world.statements.pages[0].rows.map(each => (each.left, each.right)) == [(0, 1), (1, 2)]
  expect world.passages([0, 1]).values() == [
    Passage { line_number: 3, text: "1 league = 3 mile | Ann" },
    Passage { line_number: 4, text: "1 mile = 8 furlong | Bo" },
  ]
}

test "case, spacing and the form of an accent or an apostrophe don't make a new measure" {
  world = parse("1 King’s  Écu = 2 Sou | Ann\n1 king's e\u{301}cu = 2 sou | Bo")
  expect spellings(world) == ["King’s  Écu", "Sou"]
  expect world.find(" KING'S ÉCU") == 0 and world.find("king's ecu") is none
}

// A spelling that's refused can't split a measure in two, since the editor is told of it.
fn expect_one_measure(spellings: [Text]) {
  accepted = spellings.filter(name => naming.is_name(name))
  if accepted.is_empty() { return }

  world = parse(accepted.map(name => "1 {name} = 1 {name} | Ann\n").join(""))
  expect world.names.count() == 1
  expect accepted.all(name => world.find(name) == 0)
}

test "no form of an apostrophe makes a new measure" {
  // Those that Unicode calls an apostrophe or a single quote, and what's typed in place of one.
  forms = "'\u{2bc}\u{55a}\u{ff07}\u{2018}\u{2019}\u{201b}`\u{b4}\u{2032}".char_list()
  (before, after) = each(("day", "s ride"), ("Days", " ride"), ("l", "écu"), ("м", "яра"))
  expect_one_measure(forms.map(form => "{before}{form}{after}"))
}

test "no letter's other case or other form makes a new measure" {
  for code in 0..0x2_0000 {
    letter = Char.of(u32(code)) else continue
    if letter == 'ı' { continue }  // Its capital is also that of "i", which is another letter.

    own = "{letter}"
    forms = [own, unicode.lower(own), unicode.upper(own), unicode.nfd(own)]
    if forms.any(form => form != own) {
      expect_one_measure(forms.flat_map(form => ["Ba{form}N", "bA{form}n"]))
    }
  }
}

test "every bad line is reported" {
  input = concat(["1 a = 2 b\n1 a = 2 b | Ann\n", [0xff], "\n# c\r1 a = 3 b | Bo\n# c\u{2028}d"])
  expect parse(input) fails BadLines {
    lines: [
      BadLine { line_number: 1, problem: :no_source },
      BadLine { line_number: 3, problem: :not_utf8 },
      BadLine { line_number: 4, problem: :stray_line_break },
      BadLine { line_number: 5, problem: :stray_line_break },
    ],
  }
}

// White space that isn't a gap in a line ends it, by Unicode's own tables.
fn ends_a_line(c: Char) -> Bool {
  c.is_space() and c != '\t' and unicode.category(c) != :space_separator
}

test "a source or a comment is refused just if it has a character that ends a line" {
  start = each("1 a = 2 b | Ann", "1 a = 2 b | Zoë", "# A note")
  var text = "", expected = List<BadLine>(), line_number = 0
  for code in 0..0x1_0000 {
    c = Char.of(u32(code)) else continue
    if c == '\n' { continue }

    text.add("{start}{c}1 a = 3 b\n")
    line_number += 1
    if ends_a_line(c) {
      expected.push(BadLine { line_number, problem: :stray_line_break })
    }
  }

  expect bad_lines_in(Input.of_bytes(text.into_bytes())) == expected
}

fn bad_lines_in(take input: Input) -> List<BadLine> {
  _ = read(input, :checking) catch BadLines(bad) { return bad.lines }
  []
}

// Whether the line is refused, at some place in a file that's cut up in some way. It's the only odd
// one there, since a bad name sends its whole piece to the plain parser.
fn is_refused(line: Str, edit rng: random.Rng) -> Bool {
  (usual, before) = ("1 ore = 2 ton | Ann\n", rng.below(12))
  after = ["", "\n", "\r\n", "\n{usual}", "\n1 a = 2 b | Ann = Bo\n"][rng.below(5)]
  text = "{usual.repeat(before)}{line}{after}"
  refused = bad_lines_in(in_pieces(text, [9, 100, 100_000]))
  expect refused.all(bad => bad.line_number == before + 1)
  not refused.is_empty()
}

fn random_gap(edit rng: random.Rng) -> Str { [" ", " ", " ", " ", "  ", "\t"][rng.below(6)] }

const words_of_amounts = "and or to to4 to0th to9-ish to12é to٤ to４".words().list()

const words_of_names = "a o t an andiron and1 band ore or2 for ton into auto4 t4 to-4 to's to-do or-else dawn-to-dusk".words()
    .list()
  + ["tö", "to\u{301}4", "oré", "écu", "里", "long".repeat(9)]

test "a name is refused just if it has a word of an amount, however and wherever it's typed" {
  var rng = random.new(each(u64(1), 2, 3, 4))
  for _ in 0..1000 {
    var words = List.filled_by(rng.below(4), _ => words_of_names[rng.below(words_of_names.size)])
    is_bad = words.is_empty() or rng.below(2) == 0
    if is_bad {
      words.insert(rng.below(words.size + 1), words_of_amounts[rng.below(words_of_amounts.size)])
    }

    var side = copy ["3", "3 1/2", "2.5 to 4", "1{"0".repeat(20)}"][rng.below(4)]
    for word in words {
      side.add(random_gap(edit rng))
      for c in word.chars {
        side.add(if rng.below(3) == 0 { unicode.upper("{c}") } else { "{c}" })
      }
    }

    line = ["{side} = 1 ton | Bo", "1 ton = {side} | Bo", "1 ton={side}|Bo"][rng.below(3)]
    expect (line, is_refused(line, edit rng)) == (line, is_bad)
  }
}

test "two statements that are each good are refused when they're run together" {
  var rng = random.new(each(u64(1), 2))
  for _ in 0..500 {
    lines = List.filled_by(2, _ => {
      gap = ["", " ", " ", " ", "\t", " ".repeat(70)][rng.below(6)]
      name = words_of_names[rng.below(words_of_names.size)]
      amount = ["3", "2.5 to 4", "1{"0".repeat(rng.below(150))}"][rng.below(3)]
      author = ["Ann", "Zoë", "Bo | vol. 2", "coins?id=3", "# 4", "|", "="][rng.below(7)]
      "1 {name}{gap}={gap}{amount} ton{gap}|{gap}{author}{".".repeat(rng.below(3) * rng.below(70))}"
    })

    expect not is_refused(lines[0], edit rng) and not is_refused(lines[1], edit rng)
    expect is_refused(lines[0] + lines[1], edit rng)
  }
}

test "a source is refused just if it has an \"=\" and a later \"|\", at any distance" {
  (signs, is_bad) = each(
    ("=|", true),
    ("|=|", true),
    ("=|=", true),
    ("==|", true),
    ("=", false),
    ("|", false),
    ("|=", false),
    ("||=", false),
    ("|==", false),
  )
  var rng = random.new(1)
  for distance in 0..140 {
    for padded in 0..=signs.size {
      filler = ["x", "x", " ", "é"][rng.below(4)].repeat(distance)
      line = "1 a = 2 b |{["", " "][rng.below(2)]}{signs[..padded]}{filler}{signs[padded..]}"
      expect is_refused(line, edit rng) == is_bad
    }
  }
}

test "a source that only looks like one is refused, whichever reader meets it" {
  source = each("\u{a0}", "\u{3000} \u{200b}", "\u{feff}")
  expect parse("1 a = 2{each(" ", "  ")}b | {source}") fails BadLines {
    lines: [BadLine { line_number: 1, problem: :no_source }],
  }

  expect parse("1 a = 2 b | {source}Zoë").statement_count == 1
}

test "a plural is pointed out until a statement compares it with its singular" {
  text = "1 mile = 2 inches | Ann\n1 Miles = 2 inch | Bo\n1 penny = 1 pennies | Cy"
  expect parse(text).likely_plurals() == [(3, 1), (0, 2)]
}

test "a word's plural gets a note wherever it stands, but not before a hyphen or with another" {
  (one, many) = each(
    ("barrel", "Barrels"),
    ("box", "BOXES"),
    ("penny", "pennies"),
    ("day's", "days’"),
    ("Écu", "e\u{301}cus"),
    ("half-mark", "half-marks"),
  )
  around: List<Text> = ["", "old ", "King’s\tglass  ", "ells ".repeat(100)]
  (before, after) = (each(around), " {each(around)}")
  pairs_in = [
    (one, many),
    ("{one}-full", "{many}-full"),
    ("{one} {one}", "{many} {many}"),
    ("foot", "feet"),
  ].map(((first, second)) => {
    parse("1 {before}{first}{after} = 1 x | A\n1 {before}{second}{after} = 1 x | B")
      .likely_plurals()
  })

  expect pairs_in == [[(0, 2)], [], [], []]
}

test "the notes are the plain reader's, in its order, whatever the names' length and spelling" {
  families = [
    "box boxe boxes Boxs",
    "y ie ies IES s es",
    "day day's days days' day’s DAYS\u{2bc} day'",
    "s' \u{2bc}s \u{2bc} s",
    "écu ÉCUS ma\u{df} mas keg \u{212a}eg\u{17f}",
  ].map(family => family.words().list())
  var rng = random.new(each(u64(1), 2, 3, 4)), note_count = 0
  for _ in 0..150 {
    slots = List.filled_by(1 + rng.below(3), _ => families[rng.below(families.size)])
    start = "as ".repeat(rng.below(2) * rng.below(120))
    names = List.filled_by(30, _ => {
      words = slots.filter_map(family => if rng.below(9) > 0 { rng.choice(family) } else { none })
      start + (if words.is_empty() { "x" } else { words.join(random_gap(edit rng)) })
    })

    text = names.chunks(2).map(pair => "1 {pair[0]} = 1 {pair[1]} | Ann\n").join("")
    expected = plain.parse(text).likely_plurals()
    input = in_pieces(text, [50, 100_000])
    purpose = if rng.below(2) == 0 { Purpose.checking } else { :relating(names[0]) }
    expect read(input, purpose).likely_plurals() == expected
    note_count += expected.size
  }

  expect note_count > 500
}

test "no note is lost or out of order among many names" {
  text = List.filled_by(5000, at => "1 ells of m{at} = 1 ell of m{4999 - at} | Ann\n").join("")
  notes = parse(text).likely_plurals()
  expect notes.size == 5000 and notes == plain.parse(text).likely_plurals()
}

// The names, statements and passages, or else the bad lines, are those of the plain reader.
fn expect_same_reading(text: [u8], piece_sizes: [Size]) {
  input = in_pieces(text, piece_sizes)
  expected = plain.parse(text) catch bad {
    lines = bad.lines.map(line => BadLine { line_number: line.line_number, problem: line.problem })
    _ = read(input, :settling) catch BadLines(found) {
      expect found.lines == lines
      return
    }

    panic("the plain reader refused this")
  }

  world = read(input, :settling)
  indexes = List.filled_by(world.statements.count(), index => u32(index))
  expect spellings(world) == expected.names
  expect indexes.map(index => world.statements.statement(index)) == expected.statements
  for index, passage in world.passages(indexes.filter(index => index % 7 < 3)) {
    expect passage.line_number == expected.passages[index].line_number
    expect passage.text == expected.passages[index].text
  }
}

const odd_lines: List<Text> = [
  "",
  " \t\r",
  "  # 1 a = 2 b | Ann",
  "\r\u{c}1 a\t= 2  b\tc |\u{1} \u{c}",
  "1 King’s  écu = 2.5 to 3 1/2 SOU | Zoë, « Ash » \r",
  "1 king's écu = 1{"0".repeat(30)} sou | {"Bo, ".repeat(800)}",
]

test "a file is read as the plain reader reads it, however it's cut up or damaged" {
  var rng = random.new(each(u64(1), 2, 3, 4))
  for _ in 0..100 {
    lines = List.filled_by(rng.below(60), _ => {
      odd_lines.get(rng.below(30))
        else "2 M{rng.below(40)} ell = 1 to 7/2 m{rng.below(40)} ell | Ann"
    })

    var text = concat([["", "\u{feff}"][rng.below(2)], lines.join("\n")])
    if rng.below(2) == 0 {
      text.insert(rng.below(text.size + 1), u8(rng.below([33, 256][rng.below(2)])))
    }

    expect_same_reading(text, [1, 7, 40, 300, 100_000])
  }
}

// Each statement's passage, or each refusal, with its line number.
fn lines_read(text: Str, piece_sizes: [Size]) -> List<(Int, Text)> {
  world = read(in_pieces(text, piece_sizes), :settling) catch BadLines(bad) {
    return bad.lines.map(line => (line.line_number, "{line.problem.message}"))
  }

  indexes = List.filled_by(world.statement_count, index => u32(index))
  world.passages(indexes).map((_, passage) => (passage.line_number, passage.text))
}

test "before the text of any line, a byte order mark is read just as a space is" {
  bad_lines: List<Text> = ["1 a = 2 b", "1 \u{feff}a = 2 b | Ann", "\u{200b}# a", "\u{b}"]
  var rng = random.new(each(u64(1), 2)), accepted = 0
  for _ in 0..150 {
    var marked = "", spaced = ""
    for _ in 0..rng.below(40) {
      margin = List.filled_by(rng.below(4), _ => ["\u{feff}", " ", "\t"][rng.below(3)]).join("")
      line = bad_lines.get(rng.below(200))
        else odd_lines.get(rng.below(12))
        else "1 m{rng.below(9)} = 2 m{rng.below(9)} | Ann"
      marked.add("{margin}{line}\n")
      spaced.add("{margin.replace("\u{feff}", " ")}{line}\n")
    }

    piece_sizes: List<Size> = [2, 7, 40, 300, 100_000]
    expect lines_read(marked, piece_sizes) == lines_read(spaced, piece_sizes)
    expect_same_reading(marked, piece_sizes)
    accepted += Int(bad_lines_in(Input.of_bytes(marked.into_bytes())).is_empty())
  }

  expect accepted > 50
}

test "a statement that fits still counts as comparing a plural" {
  text = "1 mile = 1 x | A\n1 miles = 1 x | A\n{"1 a = 2 b | A\n".repeat(40)}1 miles = 1 mile | A"
  purpose = each(Purpose.checking, :relating("a"))
  expect read(in_pieces(text, [20]), purpose).likely_plurals().is_empty()
}

test "a passage has to give its statement's measures, in order, and both ends of its range" {
  world = parse("1 a = 2 to 3 b | Ann\n1 c = 2 b | Bo")
  expect says("2 A = 4 to 6 b | Cy", 0, world.statements, world.names)

  other =
    each("1 c = 2 to 3 b", "1 a = 2 to 3 c", "1 b = 2 to 3 a", "1 a = 2 b", "1 a = 3 b", "# a")
  expect not says("{other} | Ann", 0, world.statements, world.names)
}

with Fs, Disk, FileInfo, FileControl = FakeDisk.new()

test "a passage is quoted from the file on disk, unless that has changed"
    with Stdin = system.FakeStdin.new("") {
  original = "1 a = 2 b | Ann\n\n1 b = 3 c | Bo"
  io.save("world", original)
  world = read(Input.open("world", piece_size: 10), :relating("a"))
  expect world.passages([1]).values() == [Passage { line_number: 3, text: "1 b = 3 c | Bo" }]

  edited = each("1 a = 2 b | Ann\n\n1 b = 30 c | Bo", "# {original.replace("\n", " ")}", "")
  file = io.open_to_write("world")
  file.resize(0)
  file.add(edited)
  expect world.passages([1]) fails io.Error { reason: :changed, .. }
}
