// The statements, packed in 24 bytes each. They're in pages, so that each core can fill its own.
import ./evidence { Step }
import ./ratio { Ratio }
import ./statement { Measure, Range, Statement }

const statements_per_entry = 64

// A range whose terms don't fit has 0 for `low_top`, and its position in `outsize` for
// `low_bottom`.
pub data Row {
  left: Measure = 0,
  right: Measure = 0,
  low_top: u32,
  low_bottom: u32,
  high_top: u32,
  high_bottom: u32,
} where low_top == 0 or (low_bottom > 0 and high_top > 0 and high_bottom > 0)

pub fn Row.is_outsize(self) -> Bool { @low_top == 0 }

// A row's position in its page.
pub type Position = u16
pub const max_rows = 1 << 16

pub data Page { rows: List<Row> = [], outsize: List<Range> = [] }

// The range that a row stands for, if it was made for this page.
pub spec fn Page.packed(self, row: Row) -> Range? {
  if row.low_top == 0 { return @outsize.get(row.low_bottom) }
  Range { low: :short(row.low_top, row.low_bottom), high: :short(row.high_top, row.high_bottom) }
}

pub spec fn Page.said(self, row: Row) -> Statement? {
  Statement { left: row.left, right: row.right, range: try @packed(row) }
}

// Every row that was made for `earlier` means the same here.
pub spec fn Page.keeps_ranges(self, earlier: Page) -> Bool {
  earlier.outsize.is_prefix_of(@outsize)
}

// Makes a row for this page, whose measures have yet to be filled in.
pub fn Page.pack(edit self, take range: Range) -> Row {
  claim @packed(result) == old range
  claim @rows == old @rows and @keeps_ranges(old self)

  if range.low is :short(a, b) and range.high is :short(c, d) and (a | b | c | d) >> 32 == 0 {
    return Row { low_top: u32(a), low_bottom: u32(b), high_top: u32(c), high_bottom: u32(d) }
  }

  @outsize.push(range)
  Row { low_top: 0, low_bottom: u32(@outsize.size - 1), high_top: 0, high_bottom: 0 }
}

pub fn Page.add(edit self, said: Statement) {
  claim @rows.size == old @rows.size + 1 and @said(@rows[@rows.size - 1]) == said
  claim (old @rows).is_prefix_of(@rows) and @keeps_ranges(old self)

  row = @pack(said.range)
  @rows.push(Row { ..row, left: said.left, right: said.right })
}

pub fn Page.range_of(self, row: Row) -> Range {
  claim @packed(row) == result

  if row.is_outsize() { return @outsize[row.low_bottom] }
  Range { low: :short(row.low_top, row.low_bottom), high: :short(row.high_top, row.high_bottom) }
}

// A page of just the rows at these positions.
pub fn Page.select(self, positions: [Position]) -> Page {
  claim result.rows.size == positions.size
  claim every turn, at in positions {
    at < @rows.size and result.said(result.rows[turn]) == @said(@rows[at])
  }

  var chosen = Page {}
  chosen.rows.reserve_exact(positions.size)
  for turn, at in positions {
    invariant chosen.rows.size == turn
    invariant every done in 0..turn {
      positions[done] < @rows.size
        and @said(@rows[positions[done]]) is some(said)
        and chosen.said(chosen.rows[done]) == said
    }

    row = @rows[at]
    if row.is_outsize() { chosen.add(@statement_of(row)) } else { chosen.rows.push(row) }
  }

  chosen
}

pub fn Page.statement_of(self, row: Row) -> Statement {
  claim @said(row) == result

  Statement { left: row.left, right: row.right, range: @range_of(row) }
}

pub type Ledger {
  pub readonly pages: List<Page>,
  pub readonly starts: List<u32>,  // the index of each page's first statement, and then the total
  directory: List<u32>,            // the page of every 64th statement
}
  claim are_starts(@starts, @pages)

spec fn are_starts(starts: [u32], pages: [Page]) -> Bool {
  starts.size == pages.size + 1
    and starts[0] == 0
    and every number, page in pages { starts[number + 1] == starts[number] + page.rows.size }
}

pub fn Ledger.new(take pages: List<Page>) -> Ledger {
  claim result.pages == old pages

  var starts: List<u32> = [0], directory = List<u32>(), total = 0
  for number, page in pages {
    total += page.rows.size
    starts.push(u32(total))
    directory.grow_to(total.ceil_div(statements_per_entry), u32(number))
  }

  Ledger { pages, starts, directory }
}

pub fn Ledger.count(self) -> Size { @starts[@pages.size] }

pub spec fn Ledger.has(self, said: Statement) -> Bool {
  any page in @pages {
    any row in page.rows { page.said(row) == said }
  }
}

// Whether a statement has this index, when the pages' rows are counted in order.
pub spec fn Ledger.has_at(self, index: Int, said: Statement) -> Bool {
  any number, page in @pages {
    page.rows.get(index - @starts[number]) is some(row) and page.said(row) == said
  }
}

pub proof fn Ledger.has_an_index(self, said: Statement) {
  require @has(said)
  claim any index: u32 { @has_at(index, said) }

  if @pages.find_where(page => page.rows.any(row => page.said(row) == said)) is some(number) {
    page = @pages[number]
    if page.rows.find_where(row => page.said(row) == said) is some(at) {
      prove @has_at(u32(@starts[number] + at), said)
    }
  }
}

// The number of a statement's page, and its position there.
pub inline fn Ledger.locate(self, index: u32) -> (Int, Int) {
  claim 0 <= result.0 < @pages.size and @starts[result.0] + result.1 == index

  var page = Int(@directory[index / statements_per_entry])
  while @starts[page + 1] <= index { page += 1 }
  (page, index - @starts[page])
}

pub inline fn Ledger.prefetch(self, index: u32) {
  (page, at) = @locate(index)
  @pages[page].rows.prefetch(at)
}

pub inline fn Ledger.row(self, index: u32) -> Row {
  (page, at) = @locate(index)
  @pages[page].rows[at]
}

pub fn Ledger.statement(self, index: u32) -> Statement {
  claim @has_at(index, result)

  (page, at) = @locate(index)
  @pages[page].statement_of(@pages[page].rows[at])
}

pub fn Ledger.start(self, step: Step) -> Measure {
  step.using(0).start([@statement(step.statement)])
}

pub fn Ledger.factor(self, step: Step) -> Ratio {
  step.using(0).factor([@statement(step.statement)])
}
