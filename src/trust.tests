import ./samples

fn ranks_of(sources: [Str], trusted: [Text]) -> List<Size> {
  ranks(samples.parse(sources.map(source => "# a | b\n1 a = 2 b |{source}\n").join("")), trusted)
}

test "spelling comes first, then each trusted source in turn, and then the rest" {
  sources = ["Cy", "Bo, p. 1", "Ann, ch. 2", " SPELLING ", "spelling, p. 3", "Ann, ch. 1"]
  expect ranks_of(sources, []) == [1, 1, 1, 0, 1, 1]
  expect ranks_of(sources, ["Ann, ch. 1", "Bo", "Ann"]) == [4, 2, 3, 0, 4, 1]
}

test "a statement takes its best rank, and that leaves no other name unmatched" {
  expect ranks_of(["Ann, ch. 1", "spelling", "Bo"], ["Ann", "Ann, ch. 1", "spelling", "ann"])
    == [1, 0, 5]
}

test "a source matches whatever its case, spacing, accents and apostrophes" {
  (source, name) = each(
    ("Ann", "Ann"),
    ("Ann, ch. 2", "ann"),
    ("Ann's letter", "Ann"),
    ("Ann-Marie", "Ann"),
    ("Ann | vol. 2", "Ann | vol"),
    ("\u{a0}Ann\t\u{2009}Lee p. 3", "  ann   lee "),
    ("Ann Lee", "Ann\u{a0}Lee"),
    ("Rene\u{301}, p. 1", "RENÉ"),
    ("René", "rene\u{301}"),
    ("O’Day", "o\u{2bc}day"),
    ("O\u{2bc}Day", "O"),
    ("Straße 2", "STRASSE"),
    ("ΟΔΥΣΣΕΥΣ", "οδυσσευς"),
  )
  expect ranks_of([source, "Zed"], ["{name}"]) == [1, 2]
}

test "it doesn't if it goes on with a letter, a digit or an accent, or begins otherwise" {
  (source, name) = each(
    ("Anna", "Ann"),
    ("Anné", "Ann"),
    ("Ann2", "Ann"),
    ("ch. 1２", "ch. 1"),
    ("ch.2", "ch."),
    ("ch.2", "ch. 2"),
    ("Rene\u{301}", "Rene"),
    ("Iq\u{301}", "Iq"),
    ("रामा", "राम"),
    ("Ann", "Ann Lee"),
    ("Bo, letter to Ann", "Ann"),
    ("Bo | Ann", "Ann"),
    ("(Ann)", ""),
    ("(Ann)", " \u{a0}"),
  )
  expect ranks_of([source, "Zed"], ["Zed", "{name}"]) fails UnknownSource { .. }
}
