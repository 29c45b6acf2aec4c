// A file of statements, with its measures numbered in the order that they're first named.
import parallel
import ./agreement { Clearance }
import ./groups { Groups }
import ./input { Input }
import ./ledger { Ledger }
import ./names { Names }
import ./parser
import ./piece
import ./plurals
import ./reader { Landmarks, Reader }
import ./sizes { Sizes }
import ./statement { Measure, Statement }
import ./storage { Purpose }

pub type World {
  pub readonly names: Names,
  pub readonly sizes: Sizes,
  pub readonly groups: Groups,
  pub readonly clearance: Clearance,
  pub readonly statement_count: Size,
  // The stored statements, which may be more than its purpose needs. If it needs any, there's a
  // page for each piece.
  pub readonly statements: Ledger,
  pub readonly doubts: ProofOnly<Ledger>,  // the statements that don't fit the sizes
  plural_pairs: List<(Measure, Measure)>,
  input: Input,
  landmarks: List<Landmarks>,
}
  claim @groups.are_closed(@sizes, @doubts)
  claim @clearance.is_sound(@sizes, @groups, @doubts)

// Each statement in the file is known, even if it isn't stored. That much is only tested.
pub spec fn World.knows(self, said: Statement) -> Bool { groups.is_known(said, @sizes, @doubts) }

pub spec fn World.is_suspect(self, measure: Measure) -> Bool {
  @groups.of_measure.get(measure) is some(group) and @clearance.suspects.has(group)
}

// Fails with every line that's neither a statement, a comment nor blank.
pub fn read(take input: Input, purpose: Purpose) -> World {
  var found = Reader.new(purpose)
  found.read_all(input)
  doubts = found.take_doubts()
  (plural_pairs, linked) = parallel.both_complete(
    () => plurals.find_pairs(found.names),
    () => groups.find(found.sizes, doubts),
  )

  clearance = agreement.clear(found.sizes, linked, doubts, found.statement_count)
  need = purpose.need(found.names, clearance, has_plural_pairs: not plural_pairs.is_empty())
  statements = match need {
    :nothing => Ledger.new([])
    :group_of(measure) => found.take_statements(input, class => linked.are_related(class, measure))
    :everything => found.take_statements(input, _ => true)
  }

  Reader { names, sizes, statement_count, landmarks, .. } = take found
  World {
    names,
    sizes,
    groups: linked,
    clearance,
    statement_count,
    statements,
    doubts: proof_only(doubts),
    plural_pairs,
    input,
    landmarks,
  }
}

// A statement's line, as it was typed.
pub data Passage { line_number: Int, text: Text }

// Reads these statements' lines again.
pub fn World.passages(self, indexes: [u32]) -> Map<u32, Passage> {
  // Nobody is misquoted: each passage says just what the statement at its index does.
  claim if succeeds {
    every index, passage in result { is_quoted(passage.text, index, @statements, @names) }
  }

  var sorted = copy indexes
  sorted.sort_by_int(index => index)
  sorted.dedup()
  batches =
    reader.on_all_cores(sorted.chunks(512).list(), some_indexes => @passages_in_order(some_indexes))
  @input.fail_if_changed()

  var found = List<Passage>()
  for batch in take batches { found.append(batch) }
  (statements, known) = (@statements, @names)
  verdicts =
    parallel.filled_by(sorted.size, at => says(found[at].text, sorted[at], statements, known))
  if verdicts.has(false) { panic("a passage is found where its statement was read") }

  var passages = Map<u32, Passage>()
  for at, passage in take found {
    invariant every index, quoted in passages { is_quoted(quoted.text, index, @statements, @names) }

    passages[sorted[at]] = passage
  }

  passages
}

// The plain parser finds the statement's measures in the text, and the same ends to its range.
pub spec fn is_quoted(text: Str, index: u32, statements: Ledger, known: Names) -> Bool {
  any said: Statement {
    statements.has_at(index, said)
      and restated(text, known) is some(again)
      and again.is_same_as(said)
  }
}

fn says(text: Str, index: u32, statements: Ledger, known: Names) -> Bool {
  claim if result { is_quoted(text, index, statements, known) }

  said = statements.statement(index)
  restated(text, known) is some(again)
    and (again.left, again.right) == (said.left, said.right)
    and again.range.low.compare(said.range.low) == 0
    and again.range.high.compare(said.range.high) == 0
}

fn restated(text: Str, known: Names) -> Statement? {
  parsed = parser.parse(text) catch _ { return none }
  Statement {
    left: try known.find_spelling(parsed.left),
    right: try known.find_spelling(parsed.right),
    range: parsed.range,
  }
}

fn World.passages_in_order(self, indexes: [u32]) -> List<Passage> {
  var passages = List<Passage>()
  places = indexes.map(index => {
    (page, row) = @statements.locate(index)
    (page, @landmarks[page].position_in_piece(row))
  })

  for run in places.chunks_by(((page, row)) => (page, row / piece.statements_per_mark)) {
    (page, first_row) = run[0]
    mark = @landmarks[page].marks[first_row / piece.statements_per_mark]
    offset = @input.offset_of(page) + mark.start
    var text = List<u8>(), start: Size = 0, row = first_row.round_down(piece.statements_per_mark)
    var line_number = @landmarks[page].lines_before + mark.lines_before
    for (_, wanted) in run {
      while row <= wanted {
        if start > text.size { @input.fail_if_changed() }  // The lines ran out too soon.
        end = @input.find_line_end(edit text, offset, start)
        line = parser.trim_line(text[start..end])
        (start, line_number) = (end + 1, line_number + 1)
        if parser.is_ignored(line) { continue }
        if row == wanted {
          passages.push(Passage { line_number, text: line.utf8_lossy() })
        }

        row += 1
      }
    }
  }

  passages
}

pub fn World.find(self, name: Str) -> Measure? { @names.find(name) }

// Whether some chain links a statement's measures to this one.
pub fn World.is_linked(self, index: u32, measure: Measure) -> Bool {
  @groups.are_related(@statements.row(index).left, measure)
}

// Pairs such as "mile" and "miles" that no statement compares. If they were meant as one measure,
// the loops through it go unchecked.
pub fn World.likely_plurals(self) -> List<(Measure, Measure)> {
  var uncompared = Set.of(@plural_pairs)
  for page in @statements.pages {
    if uncompared.is_empty() { break }
    for said in page.rows {
      _ = uncompared.swap_remove((said.left, said.right))
      _ = uncompared.swap_remove((said.right, said.left))
    }
  }

  @plural_pairs.filter(pair => uncompared.has(pair))
}
