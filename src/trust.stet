// Ranks statements by their sources. A lower rank comes first.
import parallel
import unicode
import ./naming
import ./parser
import ./world { World }

// The source that the notes on plurals advise.
const spelling = "spelling"

pub data UnknownSource { name: Text }

// Returns each statement's rank, or fails with the first trusted name that no source matches.
pub fn ranks(measures: World, trusted: [Text]) -> List<Size> {
  passages = measures.passages(List.filled_by(measures.statement_count, index => u32(index)))
  sources = parallel.filled_by(measures.statement_count, index => {
    passage = passages.get(u32(index)) else panic("each passage was read")
    key_of(passage.text.cut('|').1 else panic("a statement has a source"))
  })

  keys = trusted.map(name => key_of(name))
  for at, key in keys {
    if not sources.any(source => matches(source, key)) { fail UnknownSource { name: trusted[at] } }
  }

  sources.map(source => rank_of(source, keys))
}

fn rank_of(source: Str, trusted: [Text]) -> Size {
  if source == spelling { return 0 }
  1 + (trusted.find_where(key => matches(source, key)) else trusted.size)
}

// A source, unlike a name, may have format characters and spaces of any kind. The former go first,
// since one could stand between two spaces, or between a letter and its accent.
fn key_of(source: Str) -> Text {
  if not source.is_ascii() and source.chars.any(c => parser.is_format(c)) {
    return key_of(Text.from_chars(source.char_list().filter(c => not parser.is_format(c))))
  }

  naming.folded(unicode.words(source).join(" "))
}

// Both are keys. A blank one matches nothing.
fn matches(source: Str, key: Str) -> Bool {
  rest = source.strip_prefix(key) else return false
  not key.is_empty() and not (rest.decode_char(0) is some((next, _)) and continues_word(next))
}

// A mark belongs to the letter before it, whether or not Unicode has one character for the two.
fn continues_word(c: Char) -> Bool {
  unicode.is_letter(c)
    or unicode.is_digit(c)
    or unicode.category(c) is :nonspacing_mark | :spacing_mark | :enclosing_mark
}
