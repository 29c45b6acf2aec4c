// Reads the input in rounds. In a round, every core reads pieces with the names and sizes that are
// known so far. Between rounds, what was new is taken in, in the order of the input.
import cores
import ./input { Input }
import ./ledger { Ledger, Page, Position }
import ./names { Names, Strangers }
import ./piece { BadLine, Mark, Piece }
import ./sizes { Sizes }
import ./statement { Measure }
import ./storage { Purpose }

// Each later round is as long as all before it, because there's less and less that's new.
const first_round = 8

pub data Landmarks { lines_before: Size, marks: List<Mark>, thinning: Thinning? }

// A page that lacks the rows of some classes, and where its other rows were in their piece.
pub data Thinning { classes: List<Measure>, positions: List<Position> }

pub fn Landmarks.position_in_piece(self, row: Int) -> Int {
  if @thinning is some(thinned) { thinned.positions[row] } else { row }
}

// Each list has an item for each piece.
pub data Reader {
  purpose: Purpose,
  // Until this is set, each piece's page is dropped, and only its rows that are in doubt remain.
  is_storing: Bool,
  names: Names = Names.new(),
  sizes: Sizes = Sizes.new(),
  pages: List<Page?> = [],  // none for one that was dropped
  doubts: List<Page> = [],
  landmarks: List<Landmarks> = [],
  line_count: Size = 0,
  statement_count: Size = 0,
}

pub fn Reader.new(purpose: Purpose) -> Reader {
  Reader { purpose, is_storing: purpose.stores_from_the_start() }
}

pub data BadLines { lines: List<BadLine> }

// Fails with every line that's neither a statement, a comment nor blank.
pub fn Reader.read_all(edit self, input: Input) {
  var bad_lines = List<BadLine>()

  // A small file isn't worth the risk of reading it twice.
  if input.piece_count() <= first_round { @is_storing = true }
  while @pages.size < input.piece_count() {
    count = min(max(@pages.size, first_round), input.piece_count() - @pages.size)
    unrelated = @likely_unrelated()
    var round =
      on_all_cores(List.filled_by(count, at => @pages.size + at), at => @sift(input, at, unrelated))
    @doubts.append(learn_from(edit round, edit @names, edit @sizes))
    for sifted in take round {
      for bad in sifted.part.bad_lines {
        bad_lines.push(BadLine { ..bad, line_number: @line_count + bad.line_number })
      }

      @take_in(sifted)
    }
  }

  if not bad_lines.is_empty() { fail BadLines { lines: bad_lines } }
}

// The classes whose rows needn't be stored. Once the measure that a range starts from is in a large
// class, the other large ones are probably in other groups.
fn Reader.likely_unrelated(self) -> List<Measure> {
  :relating(name) = @purpose else return []
  own = @sizes.class_of(@names.find(name) else return [])
  large = @sizes.large_classes()
  if large.has(own) { large.filter(class => class != own) } else { [] }
}

// A piece, with a copy of the rows that aren't known to fit the sizes, and their positions.
data Sifted {
  part: Piece,
  row_count: Size,
  doubts: Page,
  positions: List<Position>,
  has_conflict: Bool,
  thinning: Thinning?,
}

fn Reader.sift(self, input: Input, number: Size, unrelated: [Measure]) -> Sifted {
  var part = piece.read(input.lines(number), @names)
  row_count = part.page.rows.size
  var positions = @sizes.find_doubts(part.page), thinning: Thinning? = none
  doubts = part.page.select(positions)
  has_conflict = doubts.rows.any(row => @sizes.slack(doubts, row) is not none)
  if not unrelated.is_empty() {
    stored = @sizes.find_outside(unrelated, part.page.rows, positions)
    part.page = part.page.select(stored)
    positions = positions.map(at => Position(stored.partition_point(each => each < at)))
    thinning = Thinning { classes: unrelated, positions: stored }
  }

  if @is_storing { part.page.rows.shrink_to_fit() } else { part.page = Page {} }
  Sifted { part, row_count, doubts, positions, has_conflict, thinning }
}

fn Sifted.is_stored(self) -> Bool { @part.page.rows.size == @row_count or @thinning is not none }

// One core numbers the new measures while another follows it with their sizes. Returns the rows
// that are still in doubt.
fn learn_from(edit round: [Sifted], edit names: Names, edit sizes: Sizes) -> List<Page> {
  var doubts = List<Page>(), handovers = List.filled(4, (Page {}, 0))
  _ = handovers.pipeline(
    round.size,
    (at, edit handover) => {
      page = round[at].take_numbered_doubts(edit names)
      handover = (page, names.count())
      true
    },
    (_, edit handover) => {
      sizes.grow_to(handover.1)
      sizes.learn(edit handover.0)
      doubts.push(replace(edit handover.0, Page {}))
    },
  )

  doubts
}

fn Sifted.take_numbered_doubts(edit self, edit names: Names) -> Page {
  var doubts = replace(edit @doubts, Page {})
  piece.fill_in(edit doubts.rows, names.add_all(replace(edit @part.strangers, Strangers.new())))
  if @is_stored() {
    for turn, row in doubts.rows {
      edit stored = @part.page.rows[@positions[turn]]
      (stored.left, stored.right) = (row.left, row.right)
    }
  }

  doubts
}

fn Reader.take_in(edit self, take sifted: Sifted) {
  @pages.push(if sifted.is_stored() { take sifted.part.page } else { none })
  @landmarks.push(Landmarks {
    lines_before: @line_count,
    marks: take sifted.part.marks,
    thinning: take sifted.thinning,
  })

  @line_count += sifted.part.line_count
  @statement_count += sifted.row_count

  // A conflict will need a search, so the later pieces might as well be stored now.
  if sifted.has_conflict { @is_storing = true }
}

// The statements that don't fit the final sizes.
pub fn Reader.take_doubts(edit self) -> Ledger {
  var pages = @doubts.take()
  sizes = @sizes
  pages.parallel_each((_, edit page) => { page = page.select(sizes.find_doubts(page)) })
  Ledger.new(pages)
}

// Has at least the statements of the classes that are needed. Pieces that lack any are read again.
pub fn Reader.take_statements(edit self, input: Input, is_needed: fn(Measure) -> Bool) -> Ledger {
  for at in 0..@pages.size {
    if @landmarks[at].thinning is some(thinned) and thinned.classes.any(class => is_needed(class)) {
      @pages[at] = none
      @landmarks[at].thinning = none
    }
  }

  missing = List.filled_by(@pages.size, at => at).filter(at => @pages[at] is none)
  found = on_all_cores(missing, at => {
    var page = piece.read(input.lines(at), @names).page
    page.rows.shrink_to_fit()
    page
  })

  input.fail_if_changed()
  for turn, page in take found { @pages[missing[turn]] = page }
  var pages = List<Page>()
  for page in take @pages.take() { pages.push(page else panic("each has now been read")) }
  Ledger.new(pages)
}

// A small input starts no threads.
pub inline fn on_all_cores<T: Any, R: Copy + Owned, E: Copy>(
  items: [T],
  work: concurrent fn(T) -> R fails E,
) -> List<R> {
  if items.size > 1 { cores.map(items, work) } else { items.map(item => work(item)) }
}
