// The measures' names, in a hash table that many cores can read at once.
//
// A simple name (naming.stet) has one entry. Any other has two, for its key and for that very
// spelling. So a spelling that's been met before is found without working out its key, and finding
// it shows that it's a valid name.
import masks
import ./naming
import ./statement { Measure }

// Begins each key that isn't a simple name, so that no name in a statement can match it.
const key_mark = "="

pub const unnumbered: Measure = 0xffff_ffff

const bucket_size = 12
const max_load = 9
const lead = 16  // how many lookups ahead memory is asked for
const case_bits: u64 = 0x2020_2020_2020_2020

// An entry has its measure, its text's size and then the text. It starts at 4 times its place.
type Place = u32
const header_size = 8

// A tag is a byte of an entry's hash, or 0 for none. A full bucket spills into the next.
data Bucket { tags: [u8; 16] = [0; 16], places: [Place; bucket_size] = [0; bucket_size] }

// Where a name is in a text.
pub data Span { start: Size, end: Size }

inline fn Span.of(self, text: [u8]) -> [u8] { text[@start..@end] }

pub type Names {
  buckets: List<Bucket> = [Bucket {}, Bucket {}],
  entries: List<u8> = [],
  entry_count: Size = 0,
  first_spellings: List<Place> = [],
  keys: List<Place> = [],  // for each measure
}

pub fn Names.new() -> Names { Names {} }

pub fn Names.count(self) -> Size { @first_spellings.size }

pub fn Names.spelling(self, measure: Measure) -> Str {
  @text_at(@first_spellings[measure]).utf8() else panic("only text is entered")
}

pub fn Names.add_spelling(self, edit out: List<u8>, measure: Measure) {
  out.extend(@text_at(@first_spellings[measure]))
}

pub fn Names.find(self, name: Str) -> Measure? { @look_up(marked_key(name)) }

// This is quicker, but may only find a name as some statement spells it.
pub fn Names.find_spelling(self, name: Str) -> Measure? { @look_up(name) }

// Valid names that weren't in the table. `text` has each one's spelling, and then its key.
pub type Strangers { text: List<u8>, all: List<Stranger> }
data Stranger { name_size: u32, key_size: u32, hash: u64 }

pub fn Strangers.new() -> Strangers { Strangers { text: [], all: [] } }

// Returns the measure of each mention, or none if one isn't a valid name. One that's new is
// `unnumbered` for now, and joins the strangers. At least 32 bytes of the text follow each
// mention's start.
pub simd fn Names.look_up_all(
  self,
  text: [u8],
  mentions: [Span],
  edit strangers: Strangers,
) -> List<Measure>? {
  // A lookup waits for memory twice, so each is done in three stages, some passes apart.
  var hashes = List.filled(mentions.size, u64(0)), found = List.filled(mentions.size, u32(0))
  var doubtful = List<u32>()
  for ahead in 0..mentions.size + 2 * lead {
    if ahead < mentions.size {
      hashes[ahead] = hash_of(mentions[ahead].of(text))
      @buckets.prefetch(@home_of(hashes[ahead]))
    }

    if hashes.get(ahead - lead) is some(hash) { found[ahead - lead] = @fetch_likely_place(hash) }

    at = ahead - 2 * lead
    if at < 0 { continue }
    if @is_surely_at(found[at], text, mentions[at]) {
      found[at] = @measure_at(found[at])
    } else {
      doubtful.push(u32(at))
    }
  }

  for at in doubtful {
    name = mentions[at].of(text)
    known = @probe(name, hashes[at])
    found[at] = known else unnumbered
    if known is not none { continue }

    is_simple = naming.is_surely_simple(text, mentions[at].start, mentions[at].end)
    key = if is_simple { "" } else { try key_if_valid(name) }
    strangers.text.extend(name)
    strangers.text.extend(key)
    strangers.all.push(Stranger {
      name_size: u32(name.size),
      key_size: u32(key.size),
      hash: hashes[at],
    })
  }

  found
}

// Numbers the strangers in order, and returns their measures.
pub fn Names.add_all(edit self, strangers: Strangers) -> List<Measure> {
  var rest = strangers.text[..], measures = List<Measure>()
  for at, stranger in strangers.all {
    if strangers.all.get(at + lead) is some(later) { @buckets.prefetch(@home_of(later.hash)) }
    if strangers.all.get(at + lead / 2) is some(later) { _ = @fetch_likely_place(later.hash) }

    name = rest[..stranger.name_size]
    key = rest[name.size..][..stranger.key_size]
    measures.push(@probe(name, stranger.hash) else @add(name, stranger.hash, key))
    rest = rest[name.size + key.size..]
  }

  measures
}

// The first entry with the hash's tag, or any place if there's none.
inline fn Names.fetch_likely_place(self, hash: u64) -> Place {
  bucket = @buckets[@home_of(hash)]
  slot = masks.first_set_bit(bucket.slots_tagged(tag_of(hash)) | (1 << (bucket_size - 1)))
  place = bucket.places[slot]
  @entries.prefetch(4 * Int(place))
  @entries.prefetch(4 * Int(place) + header_size + 31)
  place
}

inline fn Names.is_surely_at(self, place: Place, text: [u8], name: Span) -> Bool {
  start = 4 * Int(place)
  if start + header_size + 32 > @entries.size { return false }

  entry = @entries[start..start + header_size + 32]
  block = text[name.start..name.start + 32]
  size = name.end - name.start
  differences = masks.bitmask_x32(k => block[k] != entry[header_size + k])
  entry.load_le32(4) == size and differences.trailing_zeros() >= size
}

// The key is empty for a simple name.
fn key_if_valid(name: [u8]) -> Text? {
  if naming.is_simple(name) {
    return if naming.has_word_of_amount(name) { none } else { "" }
  }

  spelling = try name.utf8()
  if naming.is_name(spelling) { marked_key(spelling) } else { none }
}

// Enters a spelling that's new. The key is empty for a simple one.
fn Names.add(edit self, name: [u8], hash: u64, key: [u8]) -> Measure {
  next = Measure(@count())
  if not key.is_empty() {
    if @look_up(key) is some(measure) {
      _ = @enter(name, hash, measure)
      return measure
    }

    @keys.push(@enter(key, hash_of(key), next))
  }

  place = @enter(name, hash, next)
  @first_spellings.push(place)
  if key.is_empty() { @keys.push(place) }
  next
}

// A measure's key without its mark, though ASCII letters may be in either case.
pub fn Names.key(self, measure: Measure) -> [u8] {
  key = @text_at(@keys[measure])
  key.strip_prefix(key_mark) else key
}

pub fn Names.find_key(self, key: [u8]) -> Measure? {
  if naming.is_simple(key) { @look_up(key) } else { @look_up(concat([key_mark, key])) }
}

fn marked_key(name: Str) -> Text {
  key = naming.key_of(name)
  if naming.is_simple(key) { key } else { key_mark + key }
}

fn Names.look_up(self, text: [u8]) -> Measure? { @probe(text, hash_of(text)) }

inline fn Names.probe(self, text: [u8], hash: u64) -> Measure? {
  var at = @home_of(hash)
  loop {
    bucket = @buckets[at]
    var slots = bucket.slots_tagged(tag_of(hash))
    while slots != 0 {
      place = bucket.places[masks.first_set_bit(slots)]
      entered = @text_at(place)
      if entered == text or entered.equals_no_case_ascii(text) { return @measure_at(place) }

      slots = masks.clear_first_set_bit(slots)
    }

    if not bucket.is_full() { return none }
    at = (at + 1) & (@buckets.size - 1)
  }
}

fn Names.enter(edit self, text: [u8], hash: u64, measure: Measure) -> Place {
  if @entry_count == max_load * @buckets.size { @grow() }
  start = @entries.size
  @entries.put_le32(measure)
  @entries.put_le32(u32(text.size))
  @entries.extend(text)
  @entries.put_le32(0)
  @entries.truncate(start + header_size + text.size.round_up(4))
  @entry_count += 1
  @link(Place(start / 4), hash)
  Place(start / 4)
}

fn Names.grow(edit self) {
  @buckets = List.filled(4 * @buckets.size, Bucket {})
  var place: Place = 0, batch = List<(Place, u64)>()
  for done in 0..@entry_count by 64 {
    batch.clear()
    for _ in 0..min(@entry_count - done, 64) {
      hash = hash_of(@text_at(place))
      @buckets.prefetch(@home_of(hash))
      batch.push((place, hash))
      place += Place((header_size + @text_at(place).size).ceil_div(4))
    }

    for (entry, hash) in batch { @link(entry, hash) }
  }
}

fn Names.link(edit self, place: Place, hash: u64) {
  var at = @home_of(hash)
  while @buckets[at].is_full() { at = (at + 1) & (@buckets.size - 1) }
  edit bucket = @buckets[at]
  slot = masks.first_set_bit(bucket.slots_tagged(0))
  bucket.tags[slot] = tag_of(hash)
  bucket.places[slot] = place
}

fn Names.measure_at(self, place: Place) -> Measure { @entries.load_le32(4 * Int(place)) }

fn Names.text_at(self, place: Place) -> [u8] {
  start = 4 * Int(place) + header_size
  @entries[start..start + @entries.load_le32(start - 4)]
}

fn Names.home_of(self, hash: u64) -> Int { Int(hash >> 8) & (@buckets.size - 1) }

fn tag_of(hash: u64) -> u8 { max(u8.wrap(hash), 1) }

fn Bucket.is_full(self) -> Bool { @tags[bucket_size - 1] != 0 }

inline fn Bucket.slots_tagged(self, tag: u8) -> u64 {
  masks.bitmask_x16(slot => @tags[slot] == tag)
}

// It ignores the case of ASCII letters, just as `probe` does.
inline fn hash_of(text: [u8]) -> u64 {
  if text.size < 8 { return mix(text.load_le64_padded(), 0, 0) }

  last = text.size - 8
  var hash = mix(text.load_le64(last / 2), 0, u64(last))
  if last > 16 {
    for at in 8..last by 16 {
      hash = mix(text.load_le64(at), text.load_le64(min(at + 8, last)), hash)
    }
  }

  mix(text.load_le64(0), text.load_le64(last), hash)
}

// A hash of a word and its position in a name.
pub fn hash_of_word(word: [u8], position: Size) -> u64 { mix(0, 0, hash_of(word) +% u64(position)) }

inline fn mix(first: u64, second: u64, hash: u64) -> u64 {
  a = without_case(first) ^ 0xa076_1d64_78bd_642f
  b = without_case(second) ^ 0xe703_7ed1_a0b4_28db ^ hash
  (a *% b) ^ a.mul_high(b)
}

// Sets the case bit of each byte that's in ASCII. In any other, that bit tells letters apart.
inline fn without_case(word: u64) -> u64 { word | ((~word >> 2) & case_bits) }
