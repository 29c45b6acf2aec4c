// Reading a file: its lines, the bad ones among them, and the passages that are quoted.
import io
import random
import system { FakeDisk }
import unicode
import server/scenarios
import ./main { expect_error, expect_output, run_tool }
import ./piece { BadLine }
import ./plain/world as plain
import ./reader { BadLines }
import ./samples { in_pieces, parse }

pub fn spellings(world: World) -> List<Str> {
  List.filled_by(world.names.count(), measure => world.names.spelling(Measure(measure)))
}

test "comments, blank lines, CR LF and a byte-order mark are passed over" {
  world = parse("\u{feff}# Lengths\r\n\r\n  1 league = 3 mile | Ann \r\n1 mile = 8 furlong | Bo")
  expect spellings(world) == ["league", "mile", "furlong"]
  expect world.statements.pages[0].rows.map(each => (each.left, each.right)) == [(0, 1), (1, 2)]
  expect world.passages([0, 1]).values() == [
    Passage { line_number: 3, text: "1 league = 3 mile | Ann" },
    Passage { line_number: 4, text: "1 mile = 8 furlong | Bo" },
  ]
}

test "every bad line is reported" {
  input = concat(["1 a = 2 b\n1 a = 2 b | Ann\n", [0xff], "\n# c\r1 a = 3 b | Bo\n# c\u{2028}d"])
  expect parse(input) fails BadLines {
    lines: [
      BadLine { line_number: 1, problem: :no_source },
      BadLine { line_number: 3, problem: :not_utf8 },
      BadLine { line_number: 4, problem: :stray_line_break },
      BadLine { line_number: 5, problem: :stray_line_break },
    ],
  }
}

test "input that can't be read gets no verdict" with scenarios {
  stderr = """
    measures: line 1: expected "|" and a source after the statement
    measures: line 3: a number or a denominator can't be zero

    """
  expect_error("check -", "1 a = 2 b\n1 a = 2 a | Ann\n1 a = 0 b | Bo", stderr)
  expect_error("check x", "", "measures: \"x\": no such file or folder\n")
  expect run_tool("check").exit_code == 2
}

// White space that isn't a gap in a line ends it, by Unicode's own tables.
fn ends_a_line(c: Char) -> Bool {
  c.is_space() and c != '\t' and unicode.category(c) != :space_separator
}

test "a source or a comment is refused just if it has a character that ends a line" {
  start = each("1 a = 2 b | Ann", "1 a = 2 b | Zoë", "# A note")
  var text = "", expected = List<BadLine>(), line_number = 0
  for code in 0..0x1_0000 {
    c = Char.of(u32(code)) else continue
    if c == '\n' { continue }

    text.add("{start}{c}1 a = 3 b\n")
    line_number += 1
    if ends_a_line(c) {
      expected.push(BadLine { line_number, problem: :stray_line_break })
    }
  }

  expect bad_lines_in(Input.of_bytes(text.into_bytes())) == expected
}

test "a word processor's line break or page break can't hide a statement" with scenarios {
  input = "1 a = 2 b | Ann{each("\u{b}", "\u{c}")}1 a = 3 b | Bo"
  stderr = "measures: line 1: the line has a line break inside it: end lines with LF or CR LF\n"
  expect_error("check -", input, stderr)
}

fn bad_lines_in(take input: Input) -> List<BadLine> {
  _ = read(input, :checking) catch BadLines(bad) { return bad.lines }
  []
}

// Whether the line is refused, at some place in a file that's cut up in some way. It's the only odd
// one there, since a bad name sends its whole piece to the plain parser.
pub fn is_refused(line: Str, edit rng: random.Rng) -> Bool {
  (usual, before) = ("1 ore = 2 ton | Ann\n", rng.below(12))
  after = ["", "\n", "\r\n", "\n{usual}", "\n1 a = 2 b | Ann = Bo\n"][rng.below(5)]
  text = "{usual.repeat(before)}{line}{after}"
  refused = bad_lines_in(in_pieces(text, [9, 100, 100_000]))
  expect refused.all(bad => bad.line_number == before + 1)
  not refused.is_empty()
}

// The names, statements and passages, or else the bad lines, are those of the plain reader.
fn expect_same_reading(text: [u8], piece_sizes: [Size]) {
  input = in_pieces(text, piece_sizes)
  expected = plain.parse(text) catch bad {
    lines = bad.lines.map(line => BadLine { line_number: line.line_number, problem: line.problem })
    _ = read(input, :settling) catch BadLines(found) {
      expect found.lines == lines
      return
    }

    panic("the plain reader refused this")
  }

  world = read(input, :settling)
  indexes = List.filled_by(world.statements.count(), index => u32(index))
  expect spellings(world) == expected.names
  expect indexes.map(index => world.statements.statement(index)) == expected.statements
  for index, passage in world.passages(indexes.filter(index => index % 7 < 3)) {
    expect passage.line_number == expected.passages[index].line_number
    expect passage.text == expected.passages[index].text
  }
}

const odd_lines: List<Text> = [
  "",
  " \t\r",
  "  # 1 a = 2 b | Ann",
  "\r\u{c}1 a\t= 2  b\tc |\u{1} \u{c}",
  "1 King’s  écu = 2.5 to 3 1/2 SOU | Zoë, « Ash » \r",
  "1 king's écu = 1{"0".repeat(30)} sou | {"Bo, ".repeat(800)}",
]

test "a file is read as the plain reader reads it, however it's cut up or damaged" {
  var rng = random.new(each(u64(1), 2, 3, 4))
  for _ in 0..100 {
    lines = List.filled_by(rng.below(60), _ => {
      odd_lines.get(rng.below(30))
        else "2 M{rng.below(40)} ell = 1 to 7/2 m{rng.below(40)} ell | Ann"
    })

    var text = concat([["", "\u{feff}"][rng.below(2)], lines.join("\n")])
    if rng.below(2) == 0 {
      text.insert(rng.below(text.size + 1), u8(rng.below([33, 256][rng.below(2)])))
    }

    expect_same_reading(text, [1, 7, 40, 300, 100_000])
  }
}

// Each statement's passage, or each refusal, with its line number.
fn lines_read(text: Str, piece_sizes: [Size]) -> List<(Int, Text)> {
  world = read(in_pieces(text, piece_sizes), :settling) catch BadLines(bad) {
    return bad.lines.map(line => (line.line_number, "{line.problem.message}"))
  }

  indexes = List.filled_by(world.statement_count, index => u32(index))
  world.passages(indexes).map((_, passage) => (passage.line_number, passage.text))
}

test "before the text of any line, a byte order mark is read just as a space is" {
  bad_lines: List<Text> = ["1 a = 2 b", "1 \u{feff}a = 2 b | Ann", "\u{200b}# a", "\u{b}"]
  var rng = random.new(each(u64(1), 2)), accepted = 0
  for _ in 0..150 {
    var marked = "", spaced = ""
    for _ in 0..rng.below(40) {
      margin = List.filled_by(rng.below(4), _ => ["\u{feff}", " ", "\t"][rng.below(3)]).join("")
      line = bad_lines.get(rng.below(200))
        else odd_lines.get(rng.below(12))
        else "1 m{rng.below(9)} = 2 m{rng.below(9)} | Ann"
      marked.add("{margin}{line}\n")
      spaced.add("{margin.replace("\u{feff}", " ")}{line}\n")
    }

    piece_sizes: List<Size> = [2, 7, 40, 300, 100_000]
    expect lines_read(marked, piece_sizes) == lines_read(spaced, piece_sizes)
    expect_same_reading(marked, piece_sizes)
    accepted += Int(bad_lines_in(Input.of_bytes(marked.into_bytes())).is_empty())
  }

  expect accepted > 50
}

test "files that each begin with a byte order mark can be joined" with scenarios {
  first = "\u{feff}# Ann's books\n1 crown = 5 shilling | Ann\n"
  second = "\u{feff}# Bo's books\n\u{feff}\r\n\u{feff} \u{feff}1 shilling = 12 penny | Bo\n"
  stdout = """
    1 crown = 60 penny

      line 2: 1 crown = 5 shilling | Ann
        so 1 crown is exactly 5 shilling
      line 5: 1 shilling = 12 penny | Bo
        so 1 shilling is exactly 12 penny
      Together, 1 crown is exactly 5 × 12 = 60 penny.

    """
  expect_output("range world.txt crown penny", first + second, stdout)
}

test "a passage has to give its statement's measures, in order, and both ends of its range" {
  world = parse("1 a = 2 to 3 b | Ann\n1 c = 2 b | Bo")
  expect says("2 A = 4 to 6 b | Cy", 0, world.statements, world.names)

  other =
    each("1 c = 2 to 3 b", "1 a = 2 to 3 c", "1 b = 2 to 3 a", "1 a = 2 b", "1 a = 3 b", "# a")
  expect not says("{other} | Ann", 0, world.statements, world.names)
}

test "a passage is quoted from the file on disk, unless that has changed"
    with Fs, Disk, FileInfo, FileControl = FakeDisk.new(), Stdin = system.FakeStdin.new("") {
  original = "1 a = 2 b | Ann\n\n1 b = 3 c | Bo"
  io.save("world", original)
  world = read(Input.open("world", piece_size: 10), :relating("a"))
  expect world.passages([1]).values() == [Passage { line_number: 3, text: "1 b = 3 c | Bo" }]

  edited = each("1 a = 2 b | Ann\n\n1 b = 30 c | Bo", "# {original.replace("\n", " ")}", "")
  file = io.open_to_write("world")
  file.resize(0)
  file.add(edited)
  expect world.passages([1]) fails io.Error { reason: :changed, .. }
}
