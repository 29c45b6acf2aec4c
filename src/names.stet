// The measures' names, in a hash table that many cores can read at once.
//
// A *simple* name is in ASCII, with single spaces, and is its own key apart from case. Any other
// name has two entries, for its key and for that very spelling. So a spelling that's been met
// before is found without working out its key, and finding it shows that it's a valid name.
import masks
import unicode
import ./statement { Measure }

// Begins each key that isn't a simple name, so that no name in a statement can match it.
const key_mark = "="

const bucket_size = 12
const max_load = 9
const case_bits: u64 = 0x2020_2020_2020_2020

// An entry has its measure, its text's size and then the text. It starts at 4 times its place.
type Place = u32
const header_size = 8

// A tag is a byte of an entry's hash, or 0 for none. A full bucket spills into the next.
data Bucket { tags: [u8; 16] = [0; 16], places: [Place; bucket_size] = [0; bucket_size] }

// Where a name is in a text.
pub data Span { start: Size, end: Size }

pub type Names {
  buckets: List<Bucket> = [Bucket {}, Bucket {}],
  entries: List<u8> = [],
  entry_count: Size = 0,
  first_spellings: List<Place> = [],
}

pub fn Names.new() -> Names { Names {} }

pub fn Names.count(self) -> Size { @first_spellings.size }

pub fn Names.spelling(self, measure: Measure) -> Str {
  @text_at(@first_spellings[measure]).utf8() else panic("only text is entered")
}

pub fn Names.find(self, name: Str) -> Measure? { @look_up(key_of(name)) }

// Numbers a valid name, unless it has a number.
pub fn Names.intern(edit self, name: Str) -> Measure {
  if @look_up(name) is some(measure) { return measure }
  @add(name, hash_of(name), if is_simple(name) { "" } else { key_of(name) })
}

// Enters a spelling that's new. The key is empty for a simple one.
fn Names.add(edit self, name: [u8], hash: u64, key: [u8]) -> Measure {
  next = Measure(@count())
  if not key.is_empty() {
    if @look_up(key) is some(measure) {
      _ = @enter(name, hash, measure)
      return measure
    }

    _ = @enter(key, hash_of(key), next)
  }

  @first_spellings.push(@enter(name, hash, next))
  next
}

// Pairs such as "mile" and "miles", in the order of the plurals.
pub fn Names.plural_pairs(self) -> List<(Measure, Measure)> {
  var pairs = List<(Measure, Measure)>(), singular = List<u8>()
  for plural, place in @first_spellings {
    name = @text_at(place)
    last = name[name.size - 1]
    if last < 0x80 and last.lower_ascii() != 's' { continue }

    key = if is_simple(name) { name.lower_ascii() } else { key_of(name.utf8_lossy()).into_bytes() }
    for (plural_ending, ending) in [("s", ""), ("es", ""), ("ies", "y")] {
      singular.clear()
      singular.extend(key.strip_suffix(plural_ending) else continue)
      singular.extend(ending)
      if @look_up(singular) is some(measure) { pairs.push((measure, Measure(plural))) }
    }
  }

  pairs
}

fn key_of(name: Str) -> Text {
  key = unicode.name_key(name.words().list().join(" ").replace("’", "'"))
  if is_simple(key) { key } else { key_mark + key }
}

fn is_simple(name: [u8]) -> Bool {
  name.split(' ').all(word => {
    word.first()?.is_letter() == true and word.skip(0, statement.ascii_in_names) == word.size
  })
}

fn Names.look_up(self, text: [u8]) -> Measure? { @probe(text, hash_of(text)) }

fn Names.probe(self, text: [u8], hash: u64) -> Measure? {
  var at = @home_of(hash)
  loop {
    bucket = @buckets[at]
    var slots = bucket.slots_tagged(tag_of(hash))
    while slots != 0 {
      place = bucket.places[masks.first_set_bit(slots)]
      entered = @text_at(place)
      if entered == text or (text.is_ascii() and entered.equals_no_case_ascii(text)) {
        return @measure_at(place)
      }

      slots = masks.clear_first_set_bit(slots)
    }

    if not bucket.is_full() { return none }
    at = (at + 1) % @buckets.size
  }
}

fn Names.enter(edit self, text: [u8], hash: u64, measure: Measure) -> Place {
  if @entry_count == max_load * @buckets.size { @grow() }
  start = @entries.size
  @entries.grow_by(header_size + text.size.round_up(4), 0)
  @entries.store_le32(start, measure)
  @entries.store_le32(start + 4, u32(text.size))
  @entries[start + header_size..][..text.size].copy_from(text)
  @entry_count += 1
  @link(Place(start / 4), hash)
  Place(start / 4)
}

fn Names.grow(edit self) {
  @buckets = List.filled(4 * @buckets.size, Bucket {})
  var place: Place = 0
  for _ in 0..@entry_count {
    (hash, size) = (hash_of(@text_at(place)), @text_at(place).size)
    @link(place, hash)
    place += Place((header_size + size).ceil_div(4))
  }
}

fn Names.link(edit self, place: Place, hash: u64) {
  var at = @home_of(hash)
  while @buckets[at].is_full() { at = (at + 1) % @buckets.size }
  edit bucket = @buckets[at]
  slot = masks.first_set_bit(bucket.slots_tagged(0))
  bucket.tags[slot] = tag_of(hash)
  bucket.places[slot] = place
}

fn Names.measure_at(self, place: Place) -> Measure { @entries.load_le32(4 * Int(place)) }

fn Names.text_at(self, place: Place) -> [u8] {
  start = 4 * Int(place) + header_size
  @entries[start..start + @entries.load_le32(start - 4)]
}

fn Names.home_of(self, hash: u64) -> Int { Int(hash >> 8) & (@buckets.size - 1) }

fn tag_of(hash: u64) -> u8 { max(u8.wrap(hash), 1) }

fn Bucket.is_full(self) -> Bool { @tags[bucket_size - 1] != 0 }

inline fn Bucket.slots_tagged(self, tag: u8) -> u64 {
  masks.bitmask_x16(slot => @tags[slot] == tag)
}

// It ignores the case of ASCII letters.
inline fn hash_of(text: [u8]) -> u64 {
  if text.size < 8 { return mix(text.load_le64_padded(), 0, 0) }

  last = text.size - 8
  var hash = mix(text.load_le64(0), text.load_le64(last), u64(last)), at = 8
  loop {
    hash = mix(text.load_le64(min(at, last)), text.load_le64(min(at + 8, last)), hash)
    at += 16
    if at >= last { return hash }
  }
}

inline fn mix(first: u64, second: u64, hash: u64) -> u64 {
  a = (first | case_bits) ^ 0xa076_1d64_78bd_642f
  b = (second | case_bits) ^ 0xe703_7ed1_a0b4_28db ^ hash
  (a *% b) ^ a.mul_high(b)
}
