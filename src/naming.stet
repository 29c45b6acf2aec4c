// The rules for names: which are allowed, and which spellings are one name.
//
// They're strict, so that "3 or 4 mile" and "1 crown >= 9 penny" can't pass for exact ratios.
import masks
import unicode

const ascii_in_names = ascii_set_where(c => c is 'a'..='z' | 'A'..='Z' | '0'..='9' | '\'' | '-')

pub fn is_name(name: Str) -> Bool { is_words(name) and not has_word_of_amount(name) }

pub fn is_words(name: Str) -> Bool {
  not name.is_empty() and name.trim().size == name.size and name.words().all(word => is_word(word))
}

// As in "3 and a half mile", "4 shilling or more" and "3 to4 mile".
pub fn has_word_of_amount(name: [u8]) -> Bool {
  name.words().any(word => {
    if word.first_items(2).equals_no_case_ascii("to") {
      word.size == 2 or (word.decode_char(2) is some((next, _)) and unicode.is_digit(next))
    } else {
      word.equals_no_case_ascii("and") or word.equals_no_case_ascii("or")
    }
  })
}

fn is_word(word: Str) -> Bool {
  if word.bytes.skip(0, ascii_in_names) == word.size { return word[0].is_letter() }

  chars = word.char_list()
  unicode.is_letter(chars[0])
    and chars.all(c => c is '\'' | '’' | '-' or is_letter_mark_or_number(c))
}

fn is_letter_mark_or_number(c: Char) -> Bool {
  unicode.is_printable(c)
    and not unicode.is_punctuation_or_symbol(c)
    and not unicode.is_default_ignorable(c)
}

// Two spellings are one name just if they have the same key.
pub fn key_of(name: Str) -> Text { folded(name.words().list().join(" ")) }

// It's the same for any case, and any form of an accent or apostrophe.
pub fn folded(text: Str) -> Text {
  // Unicode counts the second of these apostrophes as a letter, so a name may have it.
  unicode.name_key(text).replace("’", "'").replace("\u{2bc}", "'")
}

// A *simple* name is in ASCII, with single spaces, and is its own key apart from case.
pub fn is_simple(name: [u8]) -> Bool {
  name.split(' ').all(word => {
    word.first()?.is_letter() == true and word.skip(0, ascii_in_names) == word.size
  })
}

// A quick test that `text[start..end]` is a name, and a simple one. It leaves some of those to the
// plain tests. At least 32 bytes of the text follow `start`.
pub inline fn is_surely_simple(text: [u8], start: Size, end: Size) -> Bool {
  size = end - start
  if size > 32 { return false }

  block = text[start..start + 32]
  all = (u64(1) << size) - 1
  letters = all & masks.bitmask_x32(k => (block[k] | 0x20) -% 'a' < 26)
  spaces = all & masks.bitmask_x32(k => block[k] == ' ')
  others =
    all & masks.bitmask_x32(k => (block[k] -% '0' < 10) | (block[k] == '\'') | (block[k] == '-'))
  word_starts = (spaces << 1) | 1
  letters | spaces | others == all and word_starts & (~letters | may_begin_amount(block)) == 0
}

// The places in a block that have the first two letters of "and", "or" or "to".
inline fn may_begin_amount(block: [u8]) -> u64 {
  pair_mask(block, 'a', 'n') | pair_mask(block, 'o', 'r') | pair_mask(block, 't', 'o')
}

inline fn pair_mask(block: [u8], first: u8, second: u8) -> u64 {
  masks.bitmask_x32(k => block[k] | 0x20 == first)
    & (masks.bitmask_x32(k => block[k] | 0x20 == second) >> 1)
}
