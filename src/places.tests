// The advice in decimals, by settle --places.
import server/scenarios
import ./advice { advice_for }
import ./main { expect_output, run_tool, settled }
import ./parser
import ./samples

test "--places is only for settle, and needs a whole number from 0 to 12" with scenarios {
  input = "1 crown = 5 shilling | Ann\n1 crown = 6 shilling | Bo\n"
  command = each(
    "settle - --places 13",
    "settle - --places 1.5",
    "settle - --places -1",
    "settle - --places two",
    "settle - --places 99999999999999999999",
    "settle - --places=",
    "settle - --places",
    "settle - --places --trust Ann",
    "check - --places 2",
    "range - crown shilling --places 2",
    "range - crown shilling --settled --places 2",
  )
  result = run_tool(command, input)
  expect result.exit_code == 2 and result.stdout == "" and result.stderr.contains("--places")
}

test "--places gives the advice in decimals, and the loops keep their fractions" with scenarios {
  input = """
    1 league = 3 to 4 mile | Ann
    2 1/2 league = 12 to 13 mile | Bo
    2 league = 7 to 9 mile | Cy
    3 rod = 1 to 2 chain | Ann
    1 rod = 1 chain | Bo

    """
  stdout = """
    Set aside line 2:
      line 1: 1 league = 3 to 4 mile | Ann
        so 1 league is at most 4 mile
      line 2: 2 1/2 league = 12 to 13 mile | Bo
        so 1 mile is at most 5/24 league
      Together, 1 league is at most 4 × 5/24 = 5/6 league.
      That's impossible.
      It would fit as: 2.5 league = 8.75 to 10 mile

    Set aside line 5:
      line 4: 3 rod = 1 to 2 chain | Ann
        so 1 rod is at most 2/3 chain
      line 5: 1 rod = 1 chain | Bo
        so 1 chain is exactly 1 rod
      Together, 1 rod is at most 2/3 × 1 = 2/3 rod.
      That's impossible.
      It would fit as: 1 rod = 0.33 to 0.67 chain
      Rounded outward from: 1 rod = 1/3 to 2/3 chain

    Kept 3 of 5 statements.

    """
  expect_output("settle - --places 2", input, stdout, exit_code: 1)
}

test "--places goes with --trust, and leaves the notes" with scenarios {
  input = """
    1 crown = 5 shilling | Ann
    1 shilling = 12 penny | Bo
    2 crown = 125 penny | Cy
    1 purse = 20 crowns | Bo

    """
  stdout = """
    Set aside line 2:
      line 1: 1 crown = 5 shilling | Ann
        so 1 crown is exactly 5 shilling
      line 2: 1 shilling = 12 penny | Bo
        so 1 shilling is exactly 12 penny
      line 3: 2 crown = 125 penny | Cy
        so 1 penny is exactly 2/125 crown
      Together, 1 crown is exactly 5 × 12 × 2/125 = 24/25 crown.
      That's impossible.
      It would fit as: 1 shilling = 12.5 penny

    Kept 3 of 4 statements.
    Note: crown and crowns were taken as two measures. If they're one, add: 1 crowns = 1 crown | spelling

    """
  expect_output("settle world.txt --places 3 --trust Cy", input, stdout, exit_code: 1)
}

test "with no places, the advice is whole unless it's less than 1" with scenarios {
  input = """
    3 league = 10 to 14 mile | Ann
    1 league = 6 mile | Bo
    1 ounce = 250 grain | Ann
    1 grain = 1/200 ounce | Bo

    """
  stdout = """
    Set aside line 2:
      line 1: 3 league = 10 to 14 mile | Ann
        so 1 league is at most 14/3 mile
      line 2: 1 league = 6 mile | Bo
        so 1 mile is exactly 1/6 league
      Together, 1 league is at most 14/3 × 1/6 = 7/9 league.
      That's impossible.
      It would fit as: 1 league = 3 to 5 mile
      Rounded outward from: 1 league = 10/3 to 14/3 mile

    Set aside line 4:
      line 3: 1 ounce = 250 grain | Ann
        so 1 ounce is exactly 250 grain
      line 4: 1 grain = 1/200 ounce | Bo
        so 1 grain is exactly 1/200 ounce
      Together, 1 ounce is exactly 250 × 1/200 = 5/4 ounce.
      That's impossible.
      It would fit as: 1 grain = 0.004 ounce

    Kept 2 of 4 statements.

    """
  expect_output("settle - --places 0", input, stdout, exit_code: 1)
}

test "the left amount isn't rounded" with scenarios {
  input = """
    1 yard = 3 foot | Ann
    1/3 yard = 2 foot | Bo
    1 mile = 8 furlong | Ann
    1/16 mile = 1 furlong | Bo

    """
  stdout = """
    Set aside line 2:
      line 1: 1 yard = 3 foot | Ann
        so 1 yard is exactly 3 foot
      line 2: 1/3 yard = 2 foot | Bo
        so 1 foot is exactly 1/6 yard
      Together, 1 yard is exactly 3 × 1/6 = 1/2 yard.
      That's impossible.
      It would fit as: 1/3 yard = 1 foot

    Set aside line 4:
      line 3: 1 mile = 8 furlong | Ann
        so 1 mile is exactly 8 furlong
      line 4: 1/16 mile = 1 furlong | Bo
        so 1 furlong is exactly 1/16 mile
      Together, 1 mile is exactly 8 × 1/16 = 1/2 mile.
      That's impossible.
      It would fit as: 0.0625 mile = 0.5 furlong

    Kept 2 of 4 statements.

    """
  expect_output("settle - --places 1", input, stdout, exit_code: 1)
}

test "a long decimal has no exponent or commas" with scenarios {
  input = """
    4 hoard = 100000000000000000000001 penny | Ann
    1 hoard = 7 penny | Bo

    """
  stdout = """
    Set aside line 2:
      line 1: 4 hoard = 100000000000000000000001 penny | Ann
        so 1 hoard is exactly 100000000000000000000001/4 penny
      line 2: 1 hoard = 7 penny | Bo
        so 1 penny is exactly 1/7 hoard
      Together, 1 hoard is exactly 100000000000000000000001/4 × 1/7 = 100000000000000000000001/28 hoard.
      That's impossible.
      It would fit as: 1 hoard = 25000000000000000000000.25 penny

    Kept 1 of 2 statements.

    """
  expect_output("settle - --places 12", input, stdout, exit_code: 1)
}

test "a single value that the places can't hold becomes a range around it" {
  expect advice_for("3 rod = 1 chain | Ann\n1 rod = 1 chain | Bo", 2)
    == ["1 rod = 0.33 to 0.34 chain"]
  expect advice_for("1/3 ell = 1 ell | Ann", 1) == ["1/3 ell = 0.3 to 0.4 ell"]
}

test "the ends are rounded outward, even where inward is nearer" {
  text = "1 a = 1.26 to 1.34 b | Ann\n1 a = 9 b | Bo\n10 to 20 b = 90 a | Cy"
  expect advice_for(text, 1) == ["1 a = 1.2 to 1.4 b", "1 b = 0.7 to 0.8 a"]
}

test "a single value that's rounded doesn't look like a choice" with scenarios {
  input = "2 rod = 3 chain | Ann\n1 rod = 2 chain | Bo\n"
  stdout = """
    Set aside line 2:
      line 1: 2 rod = 3 chain | Ann
        so 1 rod is exactly 3/2 chain
      line 2: 1 rod = 2 chain | Bo
        so 1 chain is exactly 1/2 rod
      Together, 1 rod is exactly 3/2 × 1/2 = 3/4 rod.
      That's impossible.
      It would fit as: 1 rod = 1 to 2 chain
      Rounded outward from: 1 rod = 3/2 chain

    Kept 1 of 2 statements.

    """
  expect_output("settle - --places 0", input, stdout, exit_code: 1)
}

test "if just one end is rounded, the exact advice follows, all in fractions" with scenarios {
  input = "3 league = 9 to 10 mile | Ann\n2.5 league = 9 mile | Bo\n"
  stdout = """
    Set aside line 2:
      line 1: 3 league = 9 to 10 mile | Ann
        so 1 league is at most 10/3 mile
      line 2: 2.5 league = 9 mile | Bo
        so 1 mile is exactly 5/18 league
      Together, 1 league is at most 10/3 × 5/18 = 25/27 league.
      That's impossible.
      It would fit as: 2.5 league = 7.5 to 8.4 mile
      Rounded outward from: 5/2 league = 15/2 to 25/3 mile

    Kept 1 of 2 statements.

    """
  expect_output("settle - --places 1", input, stdout, exit_code: 1)
}

test "with --places, each piece of rounded advice is followed by its exact advice" with scenarios {
  input = """
    3 rod = 1 chain | Ann
    1 rod = 1 chain | Bo
    1 ounce = 4 to 300 grain | Ann
    1 grain = 1 ounce | Bo

    """
  stdout = """
    Set aside line 2:
      line 1: 3 rod = 1 chain | Ann
        so 1 rod is exactly 1/3 chain
      line 2: 1 rod = 1 chain | Bo
        so 1 chain is exactly 1 rod
      Together, 1 rod is exactly 1/3 × 1 = 1/3 rod.
      That's impossible.
      It would fit as: 1 rod = 0.33 to 0.34 chain
      Rounded outward from: 1 rod = 1/3 chain

    Set aside line 4:
      line 3: 1 ounce = 4 to 300 grain | Ann
        so 1 ounce is at least 4 grain
      line 4: 1 grain = 1 ounce | Bo
        so 1 grain is exactly 1 ounce
      Together, 1 ounce is at least 4 × 1 = 4 ounce.
      That's impossible.
      It would fit as: 1 grain = 0.003 to 0.25 ounce
      Rounded outward from: 1 grain = 1/300 to 1/4 ounce

    Kept 2 of 4 statements.

    """
  expect_output("settle - --places 2", input, stdout, exit_code: 1)
}

fn is_same_statement(first: Str, second: Str) -> Bool {
  (one, other) = (first + " | Ann", second + " | Ann")
  (mine, theirs) = (parser.parse(one).range, parser.parse(other).range)
  mine.low.compare(theirs.low) == 0 and mine.high.compare(theirs.high) == 0
}

test "the exact advice follows just the advice that says something else" {
  places = each(0, 2, 12)
  var followed = 0, alone = 0
  for seed in 0..40 {
    text = samples.shared_world(seed)
    (exact, report) = (advice_for(text), settled(text, places).text)
    lines = report.lines()
    var turn = 0
    for at, line in lines {
      fit = line.strip_prefix("  It would fit as: ") else continue
      if is_same_statement(fit, exact[turn]) {
        expect lines[at + 1] == ""
        alone += 1
      } else {
        expect lines[at + 1] == "  Rounded outward from: {exact[turn]}" and lines[at + 2] == ""
        followed += 1
      }

      turn += 1
    }
  }

  expect followed > 10 and alone > 10
}

fn without_advice(report: Str) -> List<Text> {
  report.lines()
    .filter(line => not line.starts_with("  Rounded outward from: "))
    .map(line => "{line.cut_text("It would fit as:").0}")
}

test "--places changes only the advice" {
  (seed, places) = (each(0..40), each(0, 12))
  text = samples.shared_world(seed)
  (plain, rounded) = (settled(text), settled(text, places))
  expect without_advice(rounded.text) == without_advice(plain.text)
  expect rounded.has_contradiction == plain.has_contradiction
}
