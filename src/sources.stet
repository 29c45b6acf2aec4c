// The rules for sources: which are refused, and which match a SOURCE that's trusted.
import unicode
import ./naming

// Pasted text can carry these unseen, as a zero-width space or a soft hyphen. Sources ignore them.
fn is_format(c: Char) -> Bool { unicode.category(c) == :format }

pub fn is_blank(source: Str) -> Bool { source.chars.all(c => c.is_space() or is_format(c)) }

// A source does if the next line has been run on to it.
pub fn looks_like_statement(source: [u8]) -> Bool {
  source.cut('=').1 is some(rest) and rest.has('|')
}

// A source, unlike a name, may have format characters and spaces of any kind. The former go first,
// since one could stand between two spaces, or between a letter and its accent.
pub fn key_of(source: Str) -> Text {
  has_format = not source.is_ascii() and source.chars.any(c => is_format(c))
  if has_format { folded_words(without_format(source)) } else { folded_words(source) }
}

fn without_format(text: Str) -> Text {
  Text.from_chars(text.char_list().filter(c => not is_format(c)))
}

fn folded_words(text: Str) -> Text { naming.folded(unicode.words(text).join(" ")) }

// Both are keys. A blank one matches nothing.
pub fn matches(source: Str, key: Str) -> Bool {
  rest = source.strip_prefix(key) else return false
  not key.is_empty() and not (rest.decode_char(0) is some((next, _)) and continues_word(next))
}

// A mark belongs to the letter before it, whether or not Unicode has one character for the two.
fn continues_word(c: Char) -> Bool {
  unicode.is_letter(c)
    or unicode.is_digit(c)
    or unicode.category(c) is :nonspacing_mark | :spacing_mark | :enclosing_mark
}
