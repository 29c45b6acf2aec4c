import random
import unicode
import server/scenarios
import ./main { expect_error, expect_output }
import ./samples

fn ranks_of(sources: [Str], trusted: [Text]) -> List<Size> {
  ranks(samples.parse(sources.map(source => "# a | b\n1 a = 2 b |{source}\n").join("")), trusted)
}

test "spelling comes first, then each trusted source in turn, and then the rest" {
  sources = ["Cy", "Bo, p. 1", "Ann, ch. 2", " SPELLING ", "spelling, p. 3", "Ann, ch. 1"]
  expect ranks_of(sources, []) == [1, 1, 1, 0, 1, 1]
  expect ranks_of(sources, ["Ann, ch. 1", "Bo", "Ann"]) == [4, 2, 3, 0, 4, 1]
}

test "a statement takes its best rank, and that leaves no other name unmatched" {
  expect ranks_of(["Ann, ch. 1", "spelling", "Bo"], ["Ann", "Ann, ch. 1", "spelling", "ann"])
    == [1, 0, 5]
}

test "a source matches whatever its case, spacing, accents and apostrophes" {
  (source, name) = each(
    ("Ann", "Ann"),
    ("Ann, ch. 2", "ann"),
    ("Ann's letter", "Ann"),
    ("Ann-Marie", "Ann"),
    ("Ann | vol. 2", "Ann | vol"),
    ("\u{a0}Ann\t\u{2009}Lee p. 3", "  ann   lee "),
    ("Ann Lee", "Ann\u{a0}Lee"),
    ("Rene\u{301}, p. 1", "RENÉ"),
    ("René", "rene\u{301}"),
    ("O’Day", "o\u{2bc}day"),
    ("O\u{2bc}Day", "O"),
    ("Straße 2", "STRASSE"),
    ("ΟΔΥΣΣΕΥΣ", "οδυσσευς"),
  )
  expect ranks_of([source, "Zed"], ["{name}"]) == [1, 2]
}

test "it doesn't if it goes on with a letter, a digit or an accent, or begins otherwise" {
  (source, name) = each(
    ("Anna", "Ann"),
    ("Anné", "Ann"),
    ("Ann2", "Ann"),
    ("ch. 1２", "ch. 1"),
    ("ch.2", "ch."),
    ("ch.2", "ch. 2"),
    ("Rene\u{301}", "Rene"),
    ("Iq\u{301}", "Iq"),
    ("रामा", "राम"),
    ("Ann", "Ann Lee"),
    ("Bo, letter to Ann", "Ann"),
    ("Bo | Ann", "Ann"),
    ("(Ann)", ""),
    ("(Ann)", " \u{a0}"),
  )
  expect ranks_of([source, "Zed"], ["Zed", "{name}"]) fails UnknownSource { .. }
}

test "a line about spelling outranks a trusted source, and notes come last" with scenarios {
  input = """
    1 league = 3 mile | Ann
    1 league = 4 miles | Bo
    1 miles = 1 mile | spelling
    1 tun = 6 barrels | Bo
    1 barrel = 36 gallon | Cy

    """
  stdout = """
    Set aside line 1:
      line 1: 1 league = 3 mile | Ann
        so 1 league is exactly 3 mile
      line 3: 1 miles = 1 mile | spelling
        so 1 mile is exactly 1 miles
      line 2: 1 league = 4 miles | Bo
        so 1 miles is exactly 1/4 league
      Together, 1 league is exactly 3 × 1 × 1/4 = 3/4 league.
      That's impossible.
      It would fit as: 1 league = 4 mile

    Kept 4 of 5 statements.
    Note: barrel and barrels were taken as two measures. If they're one, add: 1 barrels = 1 barrel | spelling

    """
  expect_output("settle - --trust Bo", input, stdout, exit_code: 1)
}

test "a chapter can be trusted above the rest of its author" with scenarios {
  input = """
    1 rod = 1/3 chain | Ann
    1 rod = 0.333333333333333333333333333333 chain | O’Day, ch. 12
    3 rod = 1 chain | O’Day, ch. 1, p. 4

    """
  stdout = """
    Set aside line 2:
      line 2: 1 rod = 0.333333333333333333333333333333 chain | O’Day, ch. 12
        so 1 rod is exactly 333333333333333333333333333333/1000000000000000000000000000000 chain
      line 3: 3 rod = 1 chain | O’Day, ch. 1, p. 4
        so 1 chain is exactly 3 rod
      Together, 1 rod is exactly 333333333333333333333333333333/1000000000000000000000000000000 × 3 = 999999999999999999999999999999/1000000000000000000000000000000 rod.
      That's impossible.
      It would fit as: 1 rod = 1/3 chain

    Kept 2 of 3 statements.

    """
  expect_output(`settle - --trust "o'day,  ch. 1" --trust "O'Day"`, input, stdout, exit_code: 1)
}

test "a hyphen ends a trusted word, and a signed line about spelling has no rank" with scenarios {
  input = """
    1 crown = 4 shilling | spelling (Ed)
    1.000 crown = 6 shilling | Ann-Marie
    1 crown = 5 shilling | Ann

    """
  stdout = """
    1 crown = 6 shilling

      line 2: 1.000 crown = 6 shilling | Ann-Marie
        so 1 crown is exactly 6 shilling
    Set aside: line 1, line 3.

    """
  expect_output("range - crown shilling --trust Ann", input, stdout)
}

test "a source that's blank or matches nothing is an error" with scenarios {
  input = "1 crown = 5 shilling | Ann\n1 crown = 5 shilling | Bo, letter to An\n"
  (command, name) = (each("settle -", "range - crown shilling"), each("An", "", " "))
  stderr = "measures: no source begins with \"{name}\"\n"
  expect_error("{command} --trust Bo --trust '{name}'", input, stderr)
}

fn format_characters() -> List<Char> {
  var found = List<Char>()
  for code in 0..0xf_0000 {
    if Char.of(u32(code)) is some(c) and unicode.category(c) == :format { found.push(c) }
  }

  found
}

fn sprinkled(text: Str, extras: [Char], edit rng: random.Rng) -> Text {
  var chars = text.char_list()
  for _ in 0..rng.below(4) {
    chars.insert(rng.below(chars.size + 1), extras[rng.below(extras.size)])
  }

  Text.from_chars(chars)
}

// It's none if a source or a name is refused.
fn outcome_of(sources: [Text], trusted: [Text]) -> List<Size>? {
  ranks_of(sources.map(source => source[..]), trusted) catch _ { none }
}

test "no format character changes a rank or a refusal, wherever it stands" {
  texts = "Ann;Anna;Ann, ch. 2;ann  lee;Ann\u{a0}Lee;O’Day;O;; \u{3000}".split(';').list()
    + ["Rene", "René", "Rene\u{301}", "spelling", " Spelling ", "spelling (Ed)"]
  extras = format_characters()
  var rng = random.new(each(u64(1), 2, 3, 4)), ranked = 0
  for _ in 0..500 {
    sources: List<Text> = List.filled_by(6, _ => "{texts[rng.below(texts.size)]}")
    trusted: List<Text> = List.filled_by(rng.below(3), _ => "{texts[rng.below(texts.size)]}")
    expected = outcome_of(sources, trusted)
    pasted = [sources, trusted].map(all => all.map(text => sprinkled(text, extras, edit rng)))
    expect (pasted, outcome_of(pasted[0], pasted[1])) == (pasted, expected)
    ranked += Int(expected is not none)
  }

  expect ranked > 100
}

test "a pasted source keeps its trust, and is quoted as it was typed" with scenarios {
  line = "1 crown = 5 shilling | \u{200b}Ann, ch. 2"
  input = "1 crown = 6 shilling | Bo\n{line}\n1 mile = 8 furlong | Ann, ch. 3\n"
  stdout = """
    1 crown = 5 shilling

      line 2: {line}
        so 1 crown is exactly 5 shilling
    Set aside: line 1.

    """
  expect_output("range - crown shilling --trust Ann", input, stdout)
}

test "a line about spelling keeps its rank with a direction mark after it" with scenarios {
  input = "1 league = 3 miles | Ann\n1 league = 4 mile | Bo\n1 miles = 1 mile | spelling \u{200e}\n"
  stdout = """
    1 league = 3 mile

      line 1: 1 league = 3 miles | Ann
        so 1 league is exactly 3 miles
      line 3: 1 miles = 1 mile | spelling \u{fffd}
        so 1 miles is exactly 1 mile
      Together, 1 league is exactly 3 × 1 = 3 mile.
    Set aside: line 2.

    """
  expect_output("range - league mile --settled", input, stdout)
}

test "a format character neither spoils a SOURCE nor ends a source's word" with scenarios {
  input = "1 crown = 6 shilling | Ann\u{ad}a\n1 crown = 5 shilling | Ann, ch. 2\n"
  stdout = """
    Set aside line 1:
      line 1: 1 crown = 6 shilling | Ann\u{ad}a
        so 1 crown is exactly 6 shilling
      line 2: 1 crown = 5 shilling | Ann, ch. 2
        so 1 shilling is exactly 1/5 crown
      Together, 1 crown is exactly 6 × 1/5 = 6/5 crown.
      That's impossible.
      It would fit as: 1 crown = 5 shilling

    Kept 1 of 2 statements.

    """
  expect_output("settle - --trust A\u{2060}nn", input, stdout, exit_code: 1)
}
