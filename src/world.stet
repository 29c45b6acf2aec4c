// A file of statements, with its measures numbered in the order that they're first named.
import cores
import parallel
import ./agreement
import ./groups { Group, Groups }
import ./ledger { Ledger, Page }
import ./names { Names }
import ./piece { BadLine, Mark }
import ./sizes { Sizes }
import ./source { Source }
import ./statement { Measure }

// Pieces are read in rounds, and new names are numbered between rounds. Each round is as long as
// all before it, because new names get rarer.
const first_round = 8

pub type World {
  pub readonly names: Names,
  pub readonly statements: Ledger,  // with a page for each piece
  pub readonly sizes: Sizes,
  pub readonly groups: Groups,
  pub readonly suspects: List<Group>,  // the other groups have no contradiction
  input: Source,
  landmarks: List<Landmarks>,  // for each piece
}

data Landmarks { lines_before: Size, marks: List<Mark> }

pub data BadLines { lines: List<BadLine> }

// Fails with every line that's neither a statement, a comment nor blank.
pub fn read(take input: Source) -> World {
  var names = Names.new(), pages = List<Page>(), landmarks = List<Landmarks>()
  var bad_lines = List<BadLine>(), lines_before: Size = 0
  var sizes = Sizes.new(), doubted = List<List<u32>>()
  while pages.size < input.piece_count() {
    count = min(max(pages.size, first_round), input.piece_count() - pages.size)
    round = on_all_cores(List.filled_by(count, at => pages.size + at), number => {
      var part = piece.read(input.lines(number), names)
      part.page.rows.shrink_to_fit()
      doubts = sizes.find_doubts(part.page)
      (part, doubts)
    })

    for (taken, doubts) in take round {
      var part = taken
      part.introduce(edit names)
      sizes.grow_to(names.count())
      sizes.learn(part.page.rows, doubts)
      doubted.push(doubts)
      for bad in part.bad_lines {
        bad_lines.push(BadLine { ..bad, line_number: lines_before + bad.line_number })
      }

      landmarks.push(Landmarks { lines_before, marks: take part.marks })
      lines_before += part.line_count
      pages.push(take part.page)
    }
  }

  if not bad_lines.is_empty() { fail BadLines { lines: bad_lines } }
  doubts = Ledger.new(parallel.filled_by(pages.size, number => {
    page = pages[number].select(doubted[number])
    page.select(sizes.find_doubts(page))
  }))

  linked = groups.find(sizes, doubts)
  statements = Ledger.new(pages)
  suspects = agreement.find_suspects(sizes, linked, doubts, statements.count())
  World { names, statements, sizes, groups: linked, suspects, input, landmarks }
}

// A small input starts no threads.
inline fn on_all_cores<T: Any, R: Copy + Owned, E: Copy>(
  items: [T],
  work: concurrent fn(T) -> R fails E,
) -> List<R> {
  if items.size > 1 { cores.map(items, work) } else { items.map(item => work(item)) }
}

// A statement's line, as it was typed.
pub data Passage { line_number: Int, text: Text }

// Reads these statements' lines again.
pub fn World.passages(self, indexes: [u32]) -> Map<u32, Passage> {
  var sorted = copy indexes
  sorted.sort_by_int(index => index)
  sorted.dedup()
  found = on_all_cores(sorted.chunks(512).list(), some_indexes => @passages_in_order(some_indexes))
  @input.fail_if_changed()

  var passages = Map<u32, Passage>()
  for batch in take found {
    for passage in take batch { passages[sorted[passages.size]] = passage }
  }

  passages
}

fn World.passages_in_order(self, indexes: [u32]) -> List<Passage> {
  var passages = List<Passage>()
  places = indexes.map(index => @statements.locate(index))
  for run in places.chunks_by(((page, row)) => (page, row / piece.statements_per_mark)) {
    (page, first_row) = run[0]
    mark = @landmarks[page].marks[first_row / piece.statements_per_mark]
    offset = @input.offset_of(page) + mark.start
    var text = List<u8>(), start: Size = 0, row = first_row.round_down(piece.statements_per_mark)
    var line_number = @landmarks[page].lines_before + mark.lines_before
    for (_, wanted) in run {
      while row <= wanted {
        end = @input.find_line_end(edit text, offset, start)
        line = text[start..end].trim()
        (start, line_number) = (end + 1, line_number + 1)
        if statement.is_ignored(line) { continue }
        if row == wanted {
          passages.push(Passage { line_number, text: line.utf8_lossy() })
        }

        row += 1
      }
    }
  }

  passages
}

pub fn World.find(self, name: Str) -> Measure? { @names.find(name) }

// Pairs such as "mile" and "miles" that no statement compares. If they were meant as one measure,
// the loops through it go unchecked.
pub fn World.likely_plurals(self) -> List<(Measure, Measure)> {
  pairs = @names.plural_pairs()
  var uncompared = Set.of(pairs)
  for page in @statements.pages {
    if uncompared.is_empty() { break }
    for said in page.rows {
      _ = uncompared.swap_remove((said.left, said.right))
      _ = uncompared.swap_remove((said.right, said.left))
    }
  }

  pairs.filter(pair => uncompared.has(pair))
}
