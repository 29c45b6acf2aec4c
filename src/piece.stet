// Reads one piece of the input. It changes nothing that's shared, so pieces can be read side by
// side.
import cpu/simd512
import ./ledger { Page, Row }
import ./names { Names, Span, Strangers }
import ./parser { Problem }
import ./scanner
import ./statement { Measure }

// The piece's lines are those that begin in `start..end`. Each has an LF, and the scanner's padding
// follows the last.
pub data Lines { text: List<u8>, start: Size, end: Size }

pub data BadLine { line_number: Int, problem: Problem }

// Where a statement's line begins, and how many lines come before it in the piece.
pub data Mark { start: u32, lines_before: u32 }

// Only one statement in so many has a mark. The others are found by counting on from it.
pub const statements_per_mark = 16

pub data Piece {
  page: Page = Page {},
  marks: List<Mark> = [],
  line_count: Size = 0,
  bad_lines: List<BadLine> = [],
  // The names that have no number yet. Row n has mentions 2n and 2n + 1.
  strangers: Strangers = Strangers.new(),
}

pub fn read(lines: Lines, known: Names) -> Piece {
  read_with(lines, known, may_scan: true)
    else read_with(lines, known, may_scan: false)
    else panic("the plain parser has checked the names")
}

// Returns none if the scanner took something for a name that isn't one.
simd fn read_with(lines: Lines, known: Names, may_scan: Bool) -> Piece? {
  simd512.enable()
  text = lines.text[..]
  var piece = Piece {}, mentions = List<Span>(), start = lines.start
  likely_count = max(lines.end - lines.start, 0) / 64
  piece.page.rows.reserve(likely_count)
  mentions.reserve(2 * likely_count)
  while start < lines.end {
    if piece.page.rows.size == statements_per_mark * piece.marks.size {
      piece.marks.push(Mark { start: u32(start), lines_before: u32(piece.line_count) })
    }

    var end = scanner.find_unusual(text, start), is_text = true
    if text[end] != '\n' {
      unusual = end
      end += text[end..].find_or_end('\n')
      is_text = parser.is_text(text[unusual..end].trim_end())
    }

    piece.line_count += 1
    if may_scan and is_text and scanner.scan(text, start, end) is some(scanned) {
      row = scanned.pack(edit piece.page)
      piece.page.rows.push(row)
      mentions.push(scanned.left)
      mentions.push(scanned.right)
    } else {
      piece.parse_plainly(text, Span { start, end }, edit mentions)
    }

    start = end + 1
  }

  measures = try known.look_up_all(text, mentions, edit piece.strangers)
  for at, edit row in piece.page.rows {
    (row.left, row.right) = (measures[2 * at], measures[2 * at + 1])
  }

  piece
}

fn Piece.parse_plainly(edit self, text: [u8], span: Span, edit mentions: List<Span>) {
  line = text[span.start..span.end]
  said = parser.parse_line(line) catch problem {
    @bad_lines.push(BadLine { line_number: @line_count, problem })
    return
  }

  parsed = said else return
  row = @page.pack(parsed.range)
  @page.rows.push(row)
  for (name, sign) in [(parsed.left, u8('=')), (parsed.right, u8('|'))] {
    end = span.start + line.cut(sign).0.trim_end().size
    mentions.push(Span { start: end - name.size, end })
  }
}

// Gives the rows' unnumbered measures these numbers, in order.
pub fn fill_in(edit rows: [Row], measures: [Measure]) {
  var used = 0
  for edit row in rows {
    fill_if_unnumbered(edit row.left, measures, edit used)
    fill_if_unnumbered(edit row.right, measures, edit used)
  }
}

// Every bit of `unnumbered` is set, which spares a branch that couldn't be predicted.
inline fn fill_if_unnumbered(edit measure: Measure, measures: [Measure], edit used: Int) {
  next = measures.get(used) else return
  is_unnumbered = measure == names.unnumbered
  measure &= next | (u32(is_unnumbered) -% 1)
  used += Int(is_unnumbered)
}
