// Which names are allowed, and which are one measure.
import random
import server/scenarios
import ./main { checked, expect_output, expect_refused }
import ./samples { parse, random_gap, words_of_names }
import ./world { is_refused, spellings }

test "case, spacing and the form of an accent or an apostrophe don't make a new measure" {
  world = parse("1 King’s  Écu = 2 Sou | Ann\n1 king's e\u{301}cu = 2 sou | Bo")
  expect spellings(world) == ["King’s  Écu", "Sou"]
  expect world.find(" KING'S ÉCU") == 0 and world.find("king's ecu") is none
}

// A spelling that's refused can't split a measure in two, since the editor is told of it.
fn expect_one_measure(forms: [Text]) {
  accepted = forms.filter(name => is_name(name))
  if accepted.is_empty() { return }

  world = parse(accepted.map(name => "1 {name} = 1 {name} | Ann\n").join(""))
  expect world.names.count() == 1
  expect accepted.all(name => world.find(name) == 0)
}

test "no form of an apostrophe makes a new measure" {
  // Those that Unicode calls an apostrophe or a single quote, and what's typed in place of one.
  forms = "'\u{2bc}\u{55a}\u{ff07}\u{2018}\u{2019}\u{201b}`\u{b4}\u{2032}".char_list()
  (before, after) = each(("day", "s ride"), ("Days", " ride"), ("l", "écu"), ("м", "яра"))
  expect_one_measure(forms.map(form => "{before}{form}{after}"))
}

test "a conflict is found when one author's keyboard types the apostrophe as a letter" {
  text = "1 day's ride = 8 league | Ann\n1 day\u{2bc}s ride = 9 league | Bo"
  expect checked(text).has_contradiction
}

test "no letter's other case or other form makes a new measure" {
  for code in 0..0x2_0000 {
    letter = Char.of(u32(code)) else continue
    if letter == 'ı' { continue }  // Its capital is also that of "i", which is another letter.

    own = "{letter}"
    forms = [own, unicode.lower(own), unicode.upper(own), unicode.nfd(own)]
    if forms.any(form => form != own) {
      expect_one_measure(forms.flat_map(form => ["Ba{form}N", "bA{form}n"]))
    }
  }
}

test "the Turkish I and ı don't match" with scenarios {
  input = """
    1 Işık = 2 span | Ann
    1 ışık = 3 ell | Bo

    """
  stdout = "Işık and ışık are unrelated: no chain of statements links them.\n"
  expect_output("range - Işık ışık", input, stdout)
}

test "part of an amount can't become a new measure" with scenarios {
  (input, line_number) = each(
    ("1 league = 3 and a half mile | Ann\n1 league = 3 mile | Bo\n", 1),
    ("1 crown = 4 or more shilling | Ann\n1 crown = 3 shilling | Bo\n", 1),
    ("1 crown = 3 shilling | Bo\n4 shilling OR more = 1 crown | Ann\n", 2),
    ("1 league = 3 to4 mile | Ann\n1 league = 5 mile | Bo\n", 1),
  )
  message = `a name can't have the word "and", "or" or "to": `
    + "write the amount in figures, or join the words with hyphens"
  expect_refused(input, line_number, message)
}

test "a source may have \"and\", \"or\" or \"to\", and so may part of a word" with scenarios {
  input = """
    1 dawn-to-dusk ride = 8 to 9 league | Ann and Bo, To Sea or Not
    1 andiron = 2 ore | Bo
    1 ton = 3 to 4 ore | Cy

    """
  stdout = """
    These groups of measures are unrelated to each other:
      dawn-to-dusk ride, league
      andiron, ore, ton

    No contradiction in 3 statements.

    """
  expect_output("check -", input, stdout)
}

test "a name still can't have a byte order mark" with scenarios {
  input = "1 crown = 5 shilling | Ann\n\u{feff}1 mile = 8 fur\u{feff}long | Bo\n"
  expect_refused(input, 2, "expected the name of a measure: words that each begin with a letter")
}

const words_of_amounts = "and or to to4 to0th to9-ish to12é to٤ to４".words().list()

test "a name is refused just if it has a word of an amount, however and wherever it's typed" {
  var rng = random.new(each(u64(1), 2, 3, 4))
  for _ in 0..1000 {
    var words = List.filled_by(rng.below(4), _ => words_of_names[rng.below(words_of_names.size)])
    is_bad = words.is_empty() or rng.below(2) == 0
    if is_bad {
      words.insert(rng.below(words.size + 1), words_of_amounts[rng.below(words_of_amounts.size)])
    }

    var side = copy ["3", "3 1/2", "2.5 to 4", "1{"0".repeat(20)}"][rng.below(4)]
    for word in words {
      side.add(random_gap(edit rng))
      for c in word.chars {
        side.add(if rng.below(3) == 0 { unicode.upper("{c}") } else { "{c}" })
      }
    }

    line = ["{side} = 1 ton | Bo", "1 ton = {side} | Bo", "1 ton={side}|Bo"][rng.below(3)]
    expect (line, is_refused(line, edit rng)) == (line, is_bad)
  }
}
