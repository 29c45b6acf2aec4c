import random
import unicode
import ./samples

fn ranks_of(sources: [Str], trusted: [Text]) -> List<Size> {
  ranks(samples.parse(sources.map(source => "# a | b\n1 a = 2 b |{source}\n").join("")), trusted)
}

test "spelling comes first, then each trusted source in turn, and then the rest" {
  sources = ["Cy", "Bo, p. 1", "Ann, ch. 2", " SPELLING ", "spelling, p. 3", "Ann, ch. 1"]
  expect ranks_of(sources, []) == [1, 1, 1, 0, 1, 1]
  expect ranks_of(sources, ["Ann, ch. 1", "Bo", "Ann"]) == [4, 2, 3, 0, 4, 1]
}

test "a statement takes its best rank, and that leaves no other name unmatched" {
  expect ranks_of(["Ann, ch. 1", "spelling", "Bo"], ["Ann", "Ann, ch. 1", "spelling", "ann"])
    == [1, 0, 5]
}

test "a source matches whatever its case, spacing, accents and apostrophes" {
  (source, name) = each(
    ("Ann", "Ann"),
    ("Ann, ch. 2", "ann"),
    ("Ann's letter", "Ann"),
    ("Ann-Marie", "Ann"),
    ("Ann | vol. 2", "Ann | vol"),
    ("\u{a0}Ann\t\u{2009}Lee p. 3", "  ann   lee "),
    ("Ann Lee", "Ann\u{a0}Lee"),
    ("Rene\u{301}, p. 1", "RENÉ"),
    ("René", "rene\u{301}"),
    ("O’Day", "o\u{2bc}day"),
    ("O\u{2bc}Day", "O"),
    ("Straße 2", "STRASSE"),
    ("ΟΔΥΣΣΕΥΣ", "οδυσσευς"),
  )
  expect ranks_of([source, "Zed"], ["{name}"]) == [1, 2]
}

test "it doesn't if it goes on with a letter, a digit or an accent, or begins otherwise" {
  (source, name) = each(
    ("Anna", "Ann"),
    ("Anné", "Ann"),
    ("Ann2", "Ann"),
    ("ch. 1２", "ch. 1"),
    ("ch.2", "ch."),
    ("ch.2", "ch. 2"),
    ("Rene\u{301}", "Rene"),
    ("Iq\u{301}", "Iq"),
    ("रामा", "राम"),
    ("Ann", "Ann Lee"),
    ("Bo, letter to Ann", "Ann"),
    ("Bo | Ann", "Ann"),
    ("(Ann)", ""),
    ("(Ann)", " \u{a0}"),
  )
  expect ranks_of([source, "Zed"], ["Zed", "{name}"]) fails UnknownSource { .. }
}

fn format_characters() -> List<Char> {
  var found = List<Char>()
  for code in 0..0xf_0000 {
    if Char.of(u32(code)) is some(c) and unicode.category(c) == :format { found.push(c) }
  }

  found
}

fn sprinkled(text: Str, extras: [Char], edit rng: random.Rng) -> Text {
  var chars = text.char_list()
  for _ in 0..rng.below(4) {
    chars.insert(rng.below(chars.size + 1), extras[rng.below(extras.size)])
  }

  Text.from_chars(chars)
}

// It's none if a source or a name is refused.
fn outcome_of(sources: [Text], trusted: [Text]) -> List<Size>? {
  ranks_of(sources.map(source => source[..]), trusted) catch _ { none }
}

test "no format character changes a rank or a refusal, wherever it stands" {
  texts = "Ann;Anna;Ann, ch. 2;ann  lee;Ann\u{a0}Lee;O’Day;O;; \u{3000}".split(';').list()
    + ["Rene", "René", "Rene\u{301}", "spelling", " Spelling ", "spelling (Ed)"]
  extras = format_characters()
  var rng = random.new(each(u64(1), 2, 3, 4)), ranked = 0
  for _ in 0..500 {
    sources: List<Text> = List.filled_by(6, _ => "{texts[rng.below(texts.size)]}")
    trusted: List<Text> = List.filled_by(rng.below(3), _ => "{texts[rng.below(texts.size)]}")
    expected = outcome_of(sources, trusted)
    pasted = [sources, trusted].map(all => all.map(text => sprinkled(text, extras, edit rng)))
    expect (pasted, outcome_of(pasted[0], pasted[1])) == (pasted, expected)
    ranked += Int(expected is not none)
  }

  expect ranked > 100
}
