// The sizes that exact statements give the measures.
//
// Measures that they link are in one *class*, and each is a known fraction of its class's unit.
// Once two measures share a class their ratio never changes, so a statement that fits them always
// will. No answer rests on the sizes being the true ones: a slip among them only leaves more in
// doubt.
import ./ledger { Page, Position, Row }
import ./ratio { Ratio }
import ./statement { Measure }

const lead = 8  // how many rows ahead memory is asked for

type Term = u32 where it > 0
data Fraction { top: Term, bottom: Term }

// A class is named after one of its members.
data Member { class: Measure, size: Fraction }

// The count of a class that was once too varied to move into another. It isn't tried again.
const immovable: u32 = 0xffff_ffff

// A class's members form a ring. The one that it's named after has their count.
data Ring { next: Measure, count: u32 }

pub type Sizes { members: List<Member> = [], rings: List<Ring> = [] }

pub fn Sizes.new() -> Sizes { Sizes {} }

// Gives each new measure a class of its own.
pub fn Sizes.grow_to(edit self, count: Size) {
  for measure in Measure(@members.size)..Measure(count) {
    @members.push(Member { class: measure, size: Fraction { top: 1, bottom: 1 } })
    @rings.push(Ring { next: measure, count: 1 })
  }
}

pub fn Sizes.count(self) -> Size { @members.size }

pub fn Sizes.class_of(self, measure: Measure) -> Measure { @members[measure].class }

pub fn Sizes.size_of(self, measure: Measure) -> Ratio {
  :short(@members[measure].size.top, @members[measure].size.bottom)
}

pub inline fn Sizes.prefetch(self, row: Row) {
  @members.prefetch(row.left)
  @members.prefetch(row.right)
}

// The room that each end of a range leaves the ratio of two sizes. Only the sign matters: it's 0 if
// the ratio is at that end, and negative if it's beyond.
pub data Slack { low: i128, high: i128 }

pub fn Slack.fits(self) -> Bool { @low | @high >= 0 }

// Returns none unless the row's measures are known, and in one class.
pub inline fn Sizes.slack(self, page: Page, row: Row) -> Slack? {
  left = try @members.get(row.left)
  right = try @members.get(row.right)
  if left.class != right.class { return none }

  top = u64(left.size.top) * right.size.bottom
  bottom = u64(left.size.bottom) * right.size.top
  if row.is_outsize() { return slack_in(page.range_of(row), :short(top, bottom)) }
  Slack {
    low: excess(top, row.low_bottom, bottom, row.low_top),
    high: excess(bottom, row.high_top, top, row.high_bottom),
  }
}

inline fn excess(a: u64, b: u32, c: u64, d: u32) -> i128 { i128(a) * b - i128(c) * d }

fn slack_in(range: statement.Range, value: Ratio) -> Slack {
  Slack { low: value.compare(range.low), high: range.high.compare(value) }
}

pub inline fn Sizes.fits(self, page: Page, row: Row) -> Bool {
  @slack(page, row) is some(slack) and slack.fits()
}

// The positions of the rows that aren't yet known to fit.
pub simd fn Sizes.find_doubts(self, page: Page) -> List<Position> {
  var doubts = List<Position>()
  for at, row in page.rows {
    if page.rows.get(at + 2 * lead) is some(later) { @prefetch(later) }
    if not @fits(page, row) { doubts.push(Position(at)) }
  }

  doubts
}

// Those among the first measures' classes that have over one measure in 16.
pub fn Sizes.large_classes(self) -> List<Measure> {
  var large = List<Measure>()
  for member in @members.first_items(256) {
    count = @rings[member.class].count
    if count != immovable and count > @count() / 16 { large.push_unique(member.class) }
  }

  large
}

// The positions of the rows that are in doubt, or in none of the classes.
pub simd fn Sizes.find_outside(
  self,
  classes: [Measure],
  rows: [Row],
  doubts: [Position],
) -> List<Position> {
  // A row that's in doubt may have a measure with no number yet.
  owners = rows.map(row => @members.get(row.left)?.class else row.left)
  var is_outside = List.filled(rows.size, true), positions = List.filled(rows.size, Position(0))
  for class in classes {
    for at, edit is_kept in is_outside { is_kept = is_kept & (owners[at] != class) }
  }

  for at in doubts { is_outside[at] = true }
  var count = 0
  for at, is_kept in is_outside {
    positions[count] = Position(at)
    count += Int(is_kept)
  }

  copy positions[..count]
}

// Merges the classes that the page's exact statements link, and drops the statements that did so.
pub fn Sizes.learn(edit self, edit page: Page) {
  var kept = 0
  for at in 0..page.rows.size {
    if page.rows.get(at + lead) is some(later) {
      @prefetch(later)
      for measure in [later.left, later.right] { @rings.prefetch(measure) }
    }

    row = page.rows[at]
    if is_plainly_exact(row) and @merge(row) { continue }
    page.rows[kept] = row
    kept += 1
  }

  page.rows.truncate(kept)
  page.rows.shrink_to_fit()
}

fn Sizes.merge(edit self, row: Row) -> Bool {
  (left, right) = (@class_of(row.left), @class_of(row.right))
  if left == right { return false }

  stated = Fraction { top: row.low_top, bottom: row.low_bottom }
  if @rings[left].count < @rings[right].count {
    @move_class(row.left, stated, row.right)
  } else {
    @move_class(row.right, stated.inverse(), row.left)
  }
}

// The sizes of just these measures, which are numbered by their positions. It can't learn any more.
pub fn Sizes.select(self, measures: [Measure]) -> Sizes {
  Sizes { members: measures.map(measure => @members[measure]) }
}

// Resizes one side of an exact row to fit it, and returns whether that could be done. Other
// statements about that measure may no longer fit.
pub fn Sizes.adopt(edit self, row: Row, is_left: Bool) -> Bool {
  stated = Fraction { top: row.low_top, bottom: row.low_bottom }
  (mover, factor, host) = if is_left {
    (row.left, stated, row.right)
  } else {
    (row.right, stated.inverse(), row.left)
  }

  size = @members[host].size.times(factor) else return false
  @members[mover] = Member { class: @class_of(host), size }
  true
}

fn is_plainly_exact(row: Row) -> Bool {
  (row.low_top == row.high_top) & (row.low_bottom == row.high_bottom) & (not row.is_outsize())
}

// Moves the class of `mover`, which is `stated` times `host`, unless a size would outgrow its
// terms.
fn Sizes.move_class(edit self, mover: Measure, stated: Fraction, host: Measure) -> Bool {
  (former, class) = (@class_of(mover), @class_of(host))
  if @rings[former].count == immovable { return false }
  unit = @new_unit(mover, stated, host) else {
    @rings[former].count = immovable
    return false
  }

  var measure = mover
  loop {
    size = unit.times(@members[measure].size) else panic("new_unit has tried every member")
    @members[measure] = Member { class, size }
    measure = @rings[measure].next
    if measure == mover { break }
  }

  (@rings[mover].next, @rings[class].next) = (@rings[class].next, @rings[mover].next)
  if @rings[class].count != immovable { @rings[class].count += @rings[former].count }
  true
}

// The unit of the mover's class in terms of the host's, if every member's new size would fit.
fn Sizes.new_unit(self, mover: Measure, stated: Fraction, host: Measure) -> Fraction? {
  new_size = try @members[host].size.times(stated)
  if @rings[mover].next == mover { return new_size }

  unit = try new_size.times(@members[mover].size.inverse())
  var measure = mover
  loop {
    _ = try unit.times(@members[measure].size)
    measure = @rings[measure].next
    if measure == mover { return unit }
  }
}

fn Fraction.inverse(self) -> Fraction { Fraction { top: @bottom, bottom: @top } }

// Cancels only as far as it has to. Along a chain, the first guess is usually enough.
inline fn Fraction.times(self, other: Fraction) -> Fraction? {
  (top, bottom) = (u64(@top) * other.top, u64(@bottom) * other.bottom)
  if fitted(top, bottom) is some(product) { return product }

  guess = if @top % other.bottom == 0 { other.bottom } else { u32(u64(@top).gcd(other.bottom)) }
  if fitted(u64(@top / guess) * other.top, u64(other.bottom / guess) * @bottom) is some(product) {
    return product
  }

  common = top.gcd(bottom)
  fitted(top / common, bottom / common)
}

inline fn fitted(top: u64, bottom: u64) -> Fraction? {
  if (top | bottom) >> 32 == 0 { Fraction { top: u32(top), bottom: u32(bottom) } } else { none }
}
