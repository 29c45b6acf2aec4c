// Finds the names that are alike but for a regular plural ending on one word.
import parallel
import ./names { Names, hash_of_word }
import ./statement { Measure }

// Each plural ending, and what the singular has in its place.
const endings = [("s", ""), ("es", ""), ("ies", "y"), ("s'", "'s")]
const most_bytes_added = 2

// Looking up a whole key for each of its words takes quadratic time. So from this size on, a
// singular is only looked up if some key has its fingerprint.
const long_key = 64

// Each core tries this many names at a time.
const batch_size = 4096

// Pairs such as "barrel of ale" and "barrels of ale", in the order of the plurals.
pub fn find_pairs(known: Names) -> List<(Measure, Measure)> {
  var fingerprints = Set<u64>()
  for measure in 0..known.count() {
    key = known.key(Measure(measure))
    if key.size >= long_key - most_bytes_added { fingerprints.add(fingerprint_of(key)) }
  }

  batches = parallel.filled_by(known.count().ceil_div(batch_size), batch => {
    var pairs = List<(Measure, Measure)>()
    for measure in batch * batch_size..min((batch + 1) * batch_size, known.count()) {
      add_pairs(edit pairs, known, Measure(measure), fingerprints)
    }

    pairs
  })

  batches.join([])
}

fn add_pairs(
  edit pairs: List<(Measure, Measure)>,
  known: Names,
  plural: Measure,
  fingerprints: Set<u64>,
) {
  key = known.key(plural)
  fingerprint: u64? = if key.size >= long_key { fingerprint_of(key) } else { none }
  var next = 0
  for position, word in key.split(' ') {
    (start, end) = (next, next + word.size)
    next = end + 1
    if word.last() is not some('s' | 'S' | '\'') { continue }

    for (plural_ending, ending) in endings {
      if not word.last_items(plural_ending.size).equals_no_case_ascii(plural_ending) { continue }

      singular = concat([word[..word.size - plural_ending.size], ending])
      if fingerprint is some(sum) {
        changed = sum -% hash_of_word(word, position) +% hash_of_word(singular, position)
        if not fingerprints.has(changed) { continue }
      }

      if known.find_key(concat([key[..start], singular, key[end..]])) is some(measure) {
        pairs.push((measure, plural))
      }
    }
  }
}

// It's a sum, so one word can be changed without reading the others.
fn fingerprint_of(key: [u8]) -> u64 {
  var sum = u64(0)
  for position, word in key.split(' ') { sum +%= hash_of_word(word, position) }
  sum
}
