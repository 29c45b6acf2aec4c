// The notes on names that look like a singular and its plural.
import random
import server/scenarios
import ./main { checked, expect_output, ranged, settled }
import ./plain/world as plain
import ./samples { in_pieces, parse, random_gap }
import ./storage { Purpose }
import ./world

test "a plural is pointed out until a statement compares it with its singular" {
  text = "1 mile = 2 inches | Ann\n1 Miles = 2 inch | Bo\n1 penny = 1 pennies | Cy"
  expect parse(text).likely_plurals() == [(3, 1), (0, 2)]
}

test "a statement that fits still counts as comparing a plural" {
  text = "1 mile = 1 x | A\n1 miles = 1 x | A\n{"1 a = 2 b | A\n".repeat(40)}1 miles = 1 mile | A"
  purpose = each(Purpose.checking, :relating("a"))
  expect world.read(in_pieces(text, [20]), purpose).likely_plurals().is_empty()
}

test "a statement that's set aside still compares a plural with its singular" {
  text = "1 a = 1 mile | Ann\n1 a = 2 miles | Bo\n1 miles = 1 mile | Cy"
  expect settled(text).text.ends_with("Kept 2 of 3 statements.\n")
  expect ranged(text, "a", "mile", []).text.ends_with("Set aside: line 3.\n")
}

test "both commands point out a plural, and the advice joins it to its singular" {
  text = "1 league = 3 miles | Ann\n1 league = 4 mile | Bo\n"
  advice = "1 miles = 1 mile | spelling\n"
  note = "Note: mile and miles were taken as two measures. If they're one, add: {advice}"
  expect checked(text).text == "No contradiction in 2 statements.\n{note}"
  expect ranged(text, "league", "mile").text.ends_with(note)

  mended = text + advice
  expect checked(mended).text.ends_with("\n1 contradiction in 3 statements.\n")
}

test "a plural before a name's last word gets a note" with scenarios {
  input = """
    1 tun = 6 barrels of ale | Ann
    1 tun = 8 barrel of ale | Bo
    2 days' ride = 16 league | Cy
    1 day's ride = 9 league | Di

    """
  stdout = """
    These groups of measures are unrelated to each other:
      tun, barrels of ale, barrel of ale
      days' ride, league, day's ride

    No contradiction in 4 statements.
    Note: barrel of ale and barrels of ale were taken as two measures. If they're one, add: 1 barrels of ale = 1 barrel of ale | spelling
    Note: day's ride and days' ride were taken as two measures. If they're one, add: 1 days' ride = 1 day's ride | spelling

    """
  expect_output("check -", input, stdout)
}

test "range gives that note too, unless a statement compares the two names" with scenarios {
  input = """
    1 tun = 6 barrels of ale | Ann
    1 barrels of ale = 1 barrel of ale | spelling
    1 barrel of ale = 36 gallon | Bo
    1 cart = 4 Boxes of salt | Cy
    1 box of salt = 9 pound | Cy

    """
  stdout = """
    1 tun = 216 gallon

      line 1: 1 tun = 6 barrels of ale | Ann
        so 1 tun is exactly 6 barrels of ale
      line 2: 1 barrels of ale = 1 barrel of ale | spelling
        so 1 barrels of ale is exactly 1 barrel of ale
      line 3: 1 barrel of ale = 36 gallon | Bo
        so 1 barrel of ale is exactly 36 gallon
      Together, 1 tun is exactly 6 × 1 × 36 = 216 gallon.
    Note: box of salt and Boxes of salt were taken as two measures. If they're one, add: 1 Boxes of salt = 1 box of salt | spelling

    """
  expect_output("range - tun gallon", input, stdout)
}

test "a word's plural gets a note wherever it stands, but not before a hyphen or with another" {
  (one, many) = each(
    ("barrel", "Barrels"),
    ("box", "BOXES"),
    ("penny", "pennies"),
    ("day's", "days’"),
    ("Écu", "e\u{301}cus"),
    ("half-mark", "half-marks"),
  )
  around: List<Text> = ["", "old ", "King’s\tglass  ", "ells ".repeat(100)]
  (before, after) = (each(around), " {each(around)}")
  pairs_in = [
    (one, many),
    ("{one}-full", "{many}-full"),
    ("{one} {one}", "{many} {many}"),
    ("foot", "feet"),
  ].map(((first, second)) => {
    parse("1 {before}{first}{after} = 1 x | A\n1 {before}{second}{after} = 1 x | B")
      .likely_plurals()
  })

  expect pairs_in == [[(0, 2)], [], [], []]
}

test "the notes are the plain reader's, in its order, whatever the names' length and spelling" {
  families = [
    "box boxe boxes Boxs",
    "y ie ies IES s es",
    "day day's days days' day’s DAYS\u{2bc} day'",
    "s' \u{2bc}s \u{2bc} s",
    "écu ÉCUS ma\u{df} mas keg \u{212a}eg\u{17f}",
  ].map(family => family.words().list())
  var rng = random.new(each(u64(1), 2, 3, 4)), note_count = 0
  for _ in 0..150 {
    slots = List.filled_by(1 + rng.below(3), _ => families[rng.below(families.size)])
    start = "as ".repeat(rng.below(2) * rng.below(120))
    names = List.filled_by(30, _ => {
      words = slots.filter_map(family => if rng.below(9) > 0 { rng.choice(family) } else { none })
      start + (if words.is_empty() { "x" } else { words.join(random_gap(edit rng)) })
    })

    text = names.chunks(2).map(pair => "1 {pair[0]} = 1 {pair[1]} | Ann\n").join("")
    expected = plain.parse(text).likely_plurals()
    input = in_pieces(text, [50, 100_000])
    purpose = if rng.below(2) == 0 { Purpose.checking } else { :relating(names[0]) }
    expect world.read(input, purpose).likely_plurals() == expected
    note_count += expected.size
  }

  expect note_count > 500
}

test "no note is lost or out of order among many names" {
  text = List.filled_by(5000, at => "1 ells of m{at} = 1 ell of m{4999 - at} | Ann\n").join("")
  notes = parse(text).likely_plurals()
  expect notes.size == 5000 and notes == plain.parse(text).likely_plurals()
}
