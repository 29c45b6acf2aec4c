// The sizes that exact statements give the measures.
//
// Measures that they link are in one *class*, and each is a known fraction of its class's unit.
// Once two measures share a class their ratio never changes, so a statement that fits them always
// will. No answer rests on the sizes being the true ones: a slip among them only leaves more in
// doubt.
import ./ledger { Page, Position, Row }
import ./quantity { Quantity }
import ./ratio { Ratio }
import ./statement { Measure, Statement }

const lead = 8  // how many rows ahead memory is asked for

type Term = u32 where it > 0
data Fraction { top: Term, bottom: Term }

const whole_unit = Fraction { top: 1, bottom: 1 }

// A class is named after one of its members.
data Member { class: Measure, size: Fraction }

// The count of a class that was once too varied to move into another. It isn't tried again.
const immovable: u32 = 0xffff_ffff

// A class's members form a ring. The one that it's named after has their count.
data Ring { next: Measure, count: u32 }

pub type Sizes { members: List<Member> = [], rings: List<Ring> = [] }
  claim are_counted(@rings, @members)

spec fn are_counted(rings: [Ring], members: [Member]) -> Bool {
  (rings.size != members.size or every member in members { member.class < rings.size })
    and (rings.size == members.size or rings.is_empty())
    and every class, ring in rings {
      ring.count == immovable or ring.count == count_in(members, class)
    }
}

spec fn count_in(members: [Member], class: Int) -> Int {
  members.count(member => member.class == class)
}

spec fn Fraction.value(self) -> Quantity { Quantity { top: @top, bottom: @bottom } }

// A measure's size in its class's unit.
pub spec fn Sizes.value_of(self, measure: Measure) -> Quantity {
  if @members.get(measure) is some(member) { member.size.value() } else { quantity.one() }
}

pub spec fn Sizes.class_in(self, measure: Measure) -> Measure {
  if @members.get(measure) is some(member) { member.class } else { measure }
}

pub spec fn Sizes.are_classmates(self, first: Measure, second: Measure) -> Bool {
  first < @count() and second < @count() and @class_in(first) == @class_in(second)
}

// Whether the statement is true whatever the classes' units are.
pub spec fn Sizes.imply(self, said: Statement) -> Bool {
  @are_classmates(said.left, said.right)
    and said.range.has(@value_of(said.left).per(@value_of(said.right)))
}

pub spec fn Sizes.imply_row(self, page: Page, row: Row) -> Bool {
  page.said(row) is some(said) and @imply(said)
}

// A statement that fitted the earlier sizes fits these, so it was safe to drop.
pub spec fn Sizes.imply_all_of(self, earlier: Sizes) -> Bool {
  every said: Statement {
    if earlier.imply(said) { @imply(said) }
  }
}

pub fn Sizes.new() -> Sizes { Sizes {} }

// Gives each new measure a class of its own.
pub fn Sizes.grow_to(edit self, count: Size) {
  require @rings.size == @members.size
  claim @imply_all_of(old self)

  for measure in Measure(@members.size)..Measure(count) {
    @members.push(Member { class: measure, size: whole_unit })
    @rings.push(Ring { next: measure, count: 1 })
  }
}

pub fn Sizes.count(self) -> Size { @members.size }

pub fn Sizes.class_of(self, measure: Measure) -> Measure { @members[measure].class }

pub fn Sizes.size_of(self, measure: Measure) -> Ratio {
  claim result.value() == @value_of(measure)

  :short(@members[measure].size.top, @members[measure].size.bottom)
}

pub inline fn Sizes.prefetch(self, row: Row) {
  @members.prefetch(row.left)
  @members.prefetch(row.right)
}

// The room that each end of a range leaves the ratio of two sizes. Only the sign matters: it's 0 if
// the ratio is at that end, and negative if it's beyond.
pub data Slack { low: i128, high: i128 }

pub fn Slack.fits(self) -> Bool { (@low >= 0) & (@high >= 0) }

// Returns none unless the row's measures are known, and in one class.
pub inline fn Sizes.slack(self, page: Page, row: Row) -> Slack? {
  claim (result is some(slack) and slack.low >= 0 and slack.high >= 0) == @imply_row(page, row)

  left = try @members.get(row.left)
  right = try @members.get(row.right)
  if left.class != right.class { return none }

  top = u64(left.size.top) * right.size.bottom
  bottom = u64(left.size.bottom) * right.size.top
  if row.is_outsize() { return slack_in(page.range_of(row), :short(top, bottom)) }
  Slack {
    low: excess(top, row.low_bottom, bottom, row.low_top),
    high: excess(bottom, row.high_top, top, row.high_bottom),
  }
}

inline fn excess(a: u64, b: u32, c: u64, d: u32) -> i128 { i128(a) * b - i128(c) * d }

fn slack_in(range: statement.Range, value: Ratio) -> Slack {
  Slack { low: value.compare(range.low), high: range.high.compare(value) }
}

pub inline fn Sizes.fits(self, page: Page, row: Row) -> Bool {
  claim result == @imply_row(page, row)

  @slack(page, row) is some(slack) and slack.fits()
}

// The positions of the rows that aren't yet known to fit.
pub simd fn Sizes.find_doubts(self, page: Page) -> List<Position> {
  claim every at, row in page.rows { result.any(doubt => doubt == at) or @imply_row(page, row) }

  var doubts = List<Position>()
  for at, row in page.rows {
    if page.rows.get(at + 2 * lead) is some(later) { @prefetch(later) }
    if not @fits(page, row) { doubts.push(Position(at)) }
  }

  doubts
}

// Those among the first measures' classes that have over one measure in 16.
pub fn Sizes.large_classes(self) -> List<Measure> {
  var large = List<Measure>()
  for member in @members.first_items(256) {
    count = @rings[member.class].count
    if count != immovable and count > @count() / 16 { large.push_unique(member.class) }
  }

  large
}

// The positions of the rows that are in doubt, or in none of the classes.
pub simd fn Sizes.find_outside(
  self,
  classes: [Measure],
  rows: [Row],
  doubts: [Position],
) -> List<Position> {
  // A row that's in doubt may have a measure with no number yet.
  owners = rows.map(row => @members.get(row.left)?.class else row.left)
  var is_outside = List.filled(rows.size, true), positions = List.filled(rows.size, Position(0))
  for class in classes {
    for at, edit is_listed in is_outside { is_listed = is_listed & (owners[at] != class) }
  }

  for at in doubts { is_outside[at] = true }
  var count = 0
  for at, is_listed in is_outside {
    positions[count] = Position(at)
    count += Int(is_listed)
  }

  copy positions[..count]
}

// Merges the classes that the page's exact statements link, and drops the statements that did so.
pub fn Sizes.learn(edit self, edit page: Page) {
  claim @imply_all_of(old self)
  claim page.outsize == old page.outsize
  claim every row in old page.rows { page.rows.has(row) or @imply_row(old page, row) }

  var remaining = 0
  for at in 0..page.rows.size {
    invariant 0 <= remaining <= at and page.rows[at..] == (old page.rows)[at..]
    invariant every row in (old page.rows)[..at] {
      page.rows[..remaining].has(row) or @imply_row(old page, row)
    }

    if page.rows.get(at + lead) is some(later) {
      @prefetch(later)
      for measure in [later.left, later.right] { @rings.prefetch(measure) }
    }

    row = page.rows[at]
    if is_plainly_exact(row) and @merge(row) { continue }
    page.rows[remaining] = row
    remaining += 1
  }

  page.rows.truncate(remaining)
  page.rows.shrink_to_fit()
}

fn Sizes.merge(edit self, row: Row) -> Bool {
  proved require is_plainly_exact(row)
  claim @imply_all_of(old self)
  claim if result { @imply_row(Page {}, row) }

  (left, right) = (@class_of(row.left), @class_of(row.right))
  if left == right { return false }

  stated = Fraction { top: row.low_top, bottom: row.low_bottom }
  if @rings[left].count < @rings[right].count {
    @move_class(row.left, stated, row.right)
  } else {
    @move_class(row.right, stated.inverse(), row.left)
  }
}

// The sizes of just these measures, which are numbered by their positions. It can't learn any more.
pub fn Sizes.select(self, measures: [Measure]) -> Sizes {
  Sizes { members: measures.map(measure => @members[measure]) }
}

// The same sizes, with each class renamed. It can't learn any more.
pub fn Sizes.renamed(self, names: [Measure]) -> Sizes {
  claim result.imply_all_of(self)

  Sizes {
    members: @members.map(member => Member { class: names[member.class], size: member.size }),
  }
}

// Puts a measure in a class, with the size that another has in `other`.
pub fn Sizes.place(edit self, measure: Measure, class: Measure, other: Sizes, model: Measure) {
  require @rings.is_empty()

  @members[measure] = Member { class, size: other.members[model].size }
}

// Resizes one side of an exact row to fit it, and returns whether that could be done. Other
// statements about that measure may no longer fit.
pub fn Sizes.adopt(edit self, row: Row, is_left: Bool) -> Bool {
  require @rings.is_empty()

  stated = Fraction { top: row.low_top, bottom: row.low_bottom }
  (mover, factor, host) = if is_left {
    (row.left, stated, row.right)
  } else {
    (row.right, stated.inverse(), row.left)
  }

  size = @members[host].size.times(factor) else return false
  @members[mover] = Member { class: @class_of(host), size }
  true
}

fn is_plainly_exact(row: Row) -> Bool {
  (row.low_top == row.high_top) & (row.low_bottom == row.high_bottom) & (not row.is_outsize())
}

// Moves the class of `mover`, which is `stated` times `host`, unless a size would outgrow its
// terms.
fn Sizes.move_class(edit self, mover: Measure, stated: Fraction, host: Measure) -> Bool {
  proved require mover < @count() and host < @count() and not @are_classmates(mover, host)
  claim @imply_all_of(old self)
  claim if result {
    @are_classmates(mover, host) and @value_of(mover).per(@value_of(host)).equals(stated.value())
  }

  (former, class) = (@class_of(mover), @class_of(host))
  if @rings[former].count == immovable { return false }
  unit = @new_unit(mover, stated, host) else {
    @rings[former].count = immovable
    return false
  }

  move_ring(edit @members, @rings, mover, class, unit)
  (@rings[mover].next, @rings[class].next) = (@rings[class].next, @rings[mover].next)
  if @rings[class].count != immovable { @rings[class].count += @rings[former].count }
  @rings[former].count = 0
  prove every said: Statement {
    if (old self).imply(said) { @imply(said) }
  } by {
    if (old self).class_of(said.left) == former {
      scaling_keeps_range(
        said.range,
        unit.value(),
        (old self).value_of(said.left),
        (old self).value_of(said.right),
        @value_of(said.left),
        @value_of(said.right),
      )
    }
  }

  proof quantity.order_is_transitive(
    @value_of(mover),
    unit.value().times((old self).value_of(mover)),
    @value_of(host).times(stated.value()),
  )
  proof quantity.order_is_transitive(
    @value_of(host).times(stated.value()),
    unit.value().times((old self).value_of(mover)),
    @value_of(mover),
  )
  true
}

// Puts all of the mover's class into another, in which its old unit is `unit`.
fn move_ring(
  edit members: [Member],
  rings: [Ring],
  mover: Measure,
  class: Measure,
  unit: Fraction,
) {
  spec former = (old members)[mover].class
  proved require mover < members.size and former < rings.size and former != class
  proved require rings[former].count == count_in(members, former)
  claim every measure, was in old members {
    if was.class == former {
      members[measure].is_moved(was, class, unit)
    } else {
      members[measure] == was
    }
  }

  claim count_in(members, class) == count_in(old members, class) + rings[former].count
  claim every other: Measure {
    other == former or other == class or count_in(members, other) == count_in(old members, other)
  }

  leaving = members[mover].class
  var measure = mover
  for moved in 0..rings[leaving].count {
    invariant count_in(members, former) == rings[former].count - moved

    invariant every at, was in old members {
      members[at] == was or (was.class == former and members[at].is_moved(was, class, unit))
    }

    if members[measure].class != leaving { panic("a ring has each member of its class once") }
    size = unit.times(members[measure].size) else panic("new_unit has tried every member")
    members[measure] = Member { class, size }
    measure = rings[measure].next
  }
}

spec fn Member.is_moved(self, was: Member, class: Measure, unit: Fraction) -> Bool {
  @class == class and @size.value().equals(unit.value().times(was.size.value()))
}

proof fn scaling_keeps_range(
  range: statement.Range,
  unit: Quantity,
  left: Quantity,
  right: Quantity,
  new_left: Quantity,
  new_right: Quantity,
) {
  require new_left.equals(unit.times(left)), new_right.equals(unit.times(right))
  claim range.has(new_left.per(new_right)) == range.has(left.per(right))

  range.has_either(new_left.per(new_right), unit.times(left).per(unit.times(right)))
}

// The unit of the mover's class in terms of the host's, if every member's new size would fit.
fn Sizes.new_unit(self, mover: Measure, stated: Fraction, host: Measure) -> Fraction? {
  claim if result is some(unit) {
    unit.value().times(@value_of(mover)).equals(@value_of(host).times(stated.value()))
  }

  new_size = try @members[host].size.times(stated)
  if @rings[mover].next == mover and @members[mover].size == whole_unit { return new_size }

  unit = try new_size.times(@members[mover].size.inverse())
  proof quantity.division_undoes(
    unit.value(),
    new_size.value(),
    @value_of(mover),
    @value_of(host).times(stated.value()),
  )

  var measure = mover
  loop {
    _ = try unit.times(@members[measure].size)
    measure = @rings[measure].next
    if measure == mover { return unit }
  }
}

fn Fraction.inverse(self) -> Fraction { Fraction { top: @bottom, bottom: @top } }

// Cancels only as far as it has to. Along a chain, the first guess is usually enough.
inline fn Fraction.times(self, other: Fraction) -> Fraction? {
  claim if result is some(product) { product.value().equals(@value().times(other.value())) }

  (top, bottom) = (u64(@top) * other.top, u64(@bottom) * other.bottom)
  if fitted(top, bottom) is some(product) { return product }

  guess = if @top % other.bottom == 0 { other.bottom } else { u32(u64(@top).gcd(other.bottom)) }
  (own, theirs) = cancel(@top, other.bottom, guess)
  if fitted(own * other.top, theirs * @bottom) is some(product) { return product }

  lowest = cancel(top, bottom, top.gcd(bottom))
  fitted(lowest.0, lowest.1)
}

inline fn cancel(top: u64, bottom: u64, common: u64) -> (u64, u64) {
  claim result.0 * bottom == top * result.1

  if top % common != 0 or bottom % common != 0 { panic("a gcd divides both terms") }
  (top / common, bottom / common)
}

inline fn fitted(top: u64, bottom: u64) -> Fraction? {
  if (top | bottom) >> 32 == 0 { Fraction { top: u32(top), bottom: u32(bottom) } } else { none }
}
