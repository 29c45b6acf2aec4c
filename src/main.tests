// The helpers that run the whole program, and the tests that aren't about any one subject.
import random
import tasks
import server/scenarios { CommandResult, run_command, start_command }
import ./model
import ./parser
import ./samples
import ./reader

pub const saltmarch: [u8] = embed "../examples/saltmarch.txt"

pub data Printed { text: Text, has_contradiction: Bool }

fn Answer.printed(self) -> Printed {
  Printed { text: @parts.join(""), has_contradiction: @has_contradiction }
}

// These three call a command directly, which is quicker than running the tool.
pub fn checked(input: [u8]) -> Printed { check(samples.parse(input)).printed() }

pub fn ranged(input: [u8], from: Str, to: Str, trusted: [Text]? = none) -> Printed {
  range(samples.parse(input), from, to, trusted).printed()
}

pub fn settled(input: [u8], places: Size? = none) -> Printed {
  settle(samples.parse(input), places: places).printed()
}

// Runs the real main on a simulated machine. `input` is in world.txt if the arguments name that,
// and otherwise on standard input.
pub fn run_tool(arguments: Str, input: [u8] = []) -> CommandResult {
  stdin: [u8] = if arguments.contains("world.txt") { [] } else { input }
  var outcome = CommandResult {}
  scenarios.run(main, autostart: false, files: [("world.txt", input)], () => {
    outcome = run_command(arguments, input: stdin)
  })

  outcome
}

pub fn expect_output(arguments: Str, input: [u8], stdout: Str, exit_code: Int = 0) {
  expect run_tool(arguments, input) == CommandResult { exit_code, stdout }
}

pub fn expect_error(arguments: Str, input: [u8], stderr: Str) {
  expect run_tool(arguments, input) == CommandResult { exit_code: 2, stderr }
}

// Every command refuses the input for this one line.
pub fn expect_refused(input: Str, line_number: Int, message: Str) {
  command =
    each("check -", "range - crown shilling", "settle -", "range - crown shilling --settled")
  expect_error(command, input, "measures: line {line_number}: {message}\n")
}

test "both commands point out a plural, and the advice joins it to its singular" {
  text = "1 league = 3 miles | Ann\n1 league = 4 mile | Bo\n"
  advice = "1 miles = 1 mile | spelling\n"
  note = "Note: mile and miles were taken as two measures. If they're one, add: {advice}"
  expect checked(text).text == "No contradiction in 2 statements.\n{note}"
  expect ranged(text, "league", "mile").text.ends_with(note)

  mended = text + advice
  expect checked(mended).text.ends_with("\n1 contradiction in 3 statements.\n")
}

test "a plural before a name's last word gets a note" with scenarios {
  input = """
    1 tun = 6 barrels of ale | Ann
    1 tun = 8 barrel of ale | Bo
    2 days' ride = 16 league | Cy
    1 day's ride = 9 league | Di

    """
  stdout = """
    These groups of measures are unrelated to each other:
      tun, barrels of ale, barrel of ale
      days' ride, league, day's ride

    No contradiction in 4 statements.
    Note: barrel of ale and barrels of ale were taken as two measures. If they're one, add: 1 barrels of ale = 1 barrel of ale | spelling
    Note: day's ride and days' ride were taken as two measures. If they're one, add: 1 days' ride = 1 day's ride | spelling

    """
  expect_output("check -", input, stdout)
}

test "range gives that note too, unless a statement compares the two names" with scenarios {
  input = """
    1 tun = 6 barrels of ale | Ann
    1 barrels of ale = 1 barrel of ale | spelling
    1 barrel of ale = 36 gallon | Bo
    1 cart = 4 Boxes of salt | Cy
    1 box of salt = 9 pound | Cy

    """
  stdout = """
    1 tun = 216 gallon

      line 1: 1 tun = 6 barrels of ale | Ann
        so 1 tun is exactly 6 barrels of ale
      line 2: 1 barrels of ale = 1 barrel of ale | spelling
        so 1 barrels of ale is exactly 1 barrel of ale
      line 3: 1 barrel of ale = 36 gallon | Bo
        so 1 barrel of ale is exactly 36 gallon
      Together, 1 tun is exactly 6 × 1 × 36 = 216 gallon.
    Note: box of salt and Boxes of salt were taken as two measures. If they're one, add: 1 Boxes of salt = 1 box of salt | spelling

    """
  expect_output("range - tun gallon", input, stdout)
}

test "a conflict is found when one author's keyboard types the apostrophe as a letter" {
  text = "1 day's ride = 8 league | Ann\n1 day\u{2bc}s ride = 9 league | Bo"
  expect checked(text).has_contradiction
}

test "input that can't be read gets no verdict" with scenarios {
  stderr = """
    measures: line 1: expected "|" and a source after the statement
    measures: line 3: a number or a denominator can't be zero

    """
  expect_error("check -", "1 a = 2 b\n1 a = 2 a | Ann\n1 a = 0 b | Bo", stderr)
  expect_error("check x", "", "measures: \"x\": no such file or folder\n")
  expect run_tool("check").exit_code == 2
}

test "a word processor's line break or page break can't hide a statement" with scenarios {
  input = "1 a = 2 b | Ann{each("\u{b}", "\u{c}")}1 a = 3 b | Bo"
  stderr = "measures: line 1: the line has a line break inside it: end lines with LF or CR LF\n"
  expect_error("check -", input, stderr)
}

test "part of an amount can't become a new measure" with scenarios {
  (input, line_number) = each(
    ("1 league = 3 and a half mile | Ann\n1 league = 3 mile | Bo\n", 1),
    ("1 crown = 4 or more shilling | Ann\n1 crown = 3 shilling | Bo\n", 1),
    ("1 crown = 3 shilling | Bo\n4 shilling OR more = 1 crown | Ann\n", 2),
    ("1 league = 3 to4 mile | Ann\n1 league = 5 mile | Bo\n", 1),
  )
  message = `a name can't have the word "and", "or" or "to": `
    + "write the amount in figures, or join the words with hyphens"
  expect_refused(input, line_number, message)
}

test "a source may have \"and\", \"or\" or \"to\", and so may part of a word" with scenarios {
  input = """
    1 dawn-to-dusk ride = 8 to 9 league | Ann and Bo, To Sea or Not
    1 andiron = 2 ore | Bo
    1 ton = 3 to 4 ore | Cy

    """
  stdout = """
    These groups of measures are unrelated to each other:
      dawn-to-dusk ride, league
      andiron, ore, ton

    No contradiction in 3 statements.

    """
  expect_output("check -", input, stdout)
}

test "joining two files can't lose a statement" with scenarios {
  input = "1 crown = 5 shilling | Ann, ch. 3" + "1 crown = 6 shilling | Bo, p. 8\n"
  expect_refused(
    input,
    1,
    "the source looks like a second statement: put each on a line of its own",
  )
}

test "a source may have a \"|\" and then an \"=\", and a comment may have anything" with scenarios {
  input = """
    1 crown = 5 shilling | Ann | vol. 2
    # 1 crown = 7 shilling | Cy1 crown = 8 shilling | Di
    1 crown = 5 to 6 shilling | wiki.example/coins?id=3
    1 shilling = 12 penny | Bo | wiki.example/coins?id=4

    """
  expect_output("check -", input, "No contradiction in 3 statements.\n")
}

test "damaged input neither hangs nor crashes the program" (position: u16, new_byte: u8?) {
  var input = copy saltmarch
  index = Int(position) % input.size
  if new_byte is some(byte) { input[index] = byte } else { input.truncate(index) }
  _ = tasks.isolated(limits: tasks.Limits { cpu: :total(1s), memory: 1 << 28 }, () => {
    (checked(input).text.size + settled(input).text.size) catch reader.BadLines(bad) {
      bad.lines.size
    }
  })
}

test "a reader that goes away ends the tool with 141" with scenarios {
  scenarios.run(main, autostart: false, files: [("world.txt", saltmarch)], () => {
    process = start_command("check world.txt")
    process.close_output()
    expect process.wait_for_exit(1m) == 141
  })
}

test "the advice goes by all the kept statements, and keeps a single left amount" with scenarios {
  input = """
    1 league = 3 to 4 mile | Ann
    2 1/2 league = 12 to 13 mile | Bo
    1 league = 28 to 40 furlong | Cy
    1 mile = 8 furlong | Cy
    3 to 4 tun = 24 barrel | Di
    1 tun = 8 to 9 barrel | Ed
    1 to 2 tun = 7 barrel | Flo
    2 ell = 3 ell | Flo

    """
  stdout = """
    Set aside line 2:
      line 1: 1 league = 3 to 4 mile | Ann
        so 1 league is at most 4 mile
      line 2: 2 1/2 league = 12 to 13 mile | Bo
        so 1 mile is at most 5/24 league
      Together, 1 league is at most 4 × 5/24 = 5/6 league.
      That's impossible.
      It would fit as: 5/2 league = 35/4 to 10 mile

    Set aside line 7:
      line 6: 1 tun = 8 to 9 barrel | Ed
        so 1 tun is at least 8 barrel
      line 7: 1 to 2 tun = 7 barrel | Flo
        so 1 barrel is at least 1/7 tun
      Together, 1 tun is at least 8 × 1/7 = 8/7 tun.
      That's impossible.
      It would fit as: 1 tun = 8 barrel

    Set aside line 8:
      line 8: 2 ell = 3 ell | Flo
        so 1 ell is exactly 3/2 ell
      That's impossible.
      It would fit as: 2 ell = 2 ell

    Kept 5 of 8 statements.

    """
  expect_output("settle -", input, stdout, exit_code: 1)
}

fn advice_for(text: Str, places: Size? = none) -> List<Text> {
  report = settled(text, places).text
  report.lines().filter_map(line => line.strip_prefix("  It would fit as: ").map(fit => "{fit}"))
}

test "the advice has names as first spelled, and amounts in lowest terms" {
  expect advice_for("3 Sea  Mile = 1 to 2 league | Ann\n1.50 sea mile = 9 LEAGUE | Bo")
    == ["3/2 Sea Mile = 1/2 to 1 league"]
  expect advice_for("1 a = 3 b | Ann\n2 to 4/2 b = 9 a | Bo") == ["2 b = 2/3 a"]
  expect advice_for("1 a = 1 to 3 b | Ann\n1 a = 9 b | Bo\n1 a = 3 to 4 b | Cy") == ["1 a = 3 b"]
  expect advice_for("1 to 2 ell = 3 ell | Ann") == ["1 ell = 1 ell"]
}

test "any or all of the set-aside lines can be rewritten as advised" {
  places: Size? = each(none, 0, 2, 12)
  for seed in samples.seeds(200) {
    text = if seed % 2 == 0 {
      samples.shared_world(seed)
    } else {
      model.file_of(model.random_world(seed))
    }

    numbers = settled(text).text.lines().filter_map(line => {
      (try line.strip_prefix("Set aside line ")).trim_suffix(":").to_int()
    })

    var lines = text.lines().map(line => "{line}"), rng = random.new(u64(seed))
    for at, fit in advice_for(text, places) {
      lines[numbers[at] - 1] = if seed % 3 == 0 and rng.below(2) == 0 { "" } else { "{fit} | Ed" }
    }

    expect not checked(lines.join("\n")).has_contradiction
  }
}

// Among so many, a group is searched in another way, and gets its advice along with the others.
test "unrelated worlds get the same advice together as apart" {
  texts = List
    .filled_by(2000, seed => {
      model.file_of(model.random_world(seed)).replace(" m", " world{seed} m")
    })
    .filter(text => text.size < 4000)
  expect advice_for(texts.join("")) == texts.flat_map(text => advice_for(text))
}

test "a line about spelling outranks a trusted source, and notes come last" with scenarios {
  input = """
    1 league = 3 mile | Ann
    1 league = 4 miles | Bo
    1 miles = 1 mile | spelling
    1 tun = 6 barrels | Bo
    1 barrel = 36 gallon | Cy

    """
  stdout = """
    Set aside line 1:
      line 1: 1 league = 3 mile | Ann
        so 1 league is exactly 3 mile
      line 3: 1 miles = 1 mile | spelling
        so 1 mile is exactly 1 miles
      line 2: 1 league = 4 miles | Bo
        so 1 miles is exactly 1/4 league
      Together, 1 league is exactly 3 × 1 × 1/4 = 3/4 league.
      That's impossible.
      It would fit as: 1 league = 4 mile

    Kept 4 of 5 statements.
    Note: barrel and barrels were taken as two measures. If they're one, add: 1 barrels = 1 barrel | spelling

    """
  expect_output("settle - --trust Bo", input, stdout, exit_code: 1)
}

test "a chapter can be trusted above the rest of its author" with scenarios {
  input = """
    1 rod = 1/3 chain | Ann
    1 rod = 0.333333333333333333333333333333 chain | O’Day, ch. 12
    3 rod = 1 chain | O’Day, ch. 1, p. 4

    """
  stdout = """
    Set aside line 2:
      line 2: 1 rod = 0.333333333333333333333333333333 chain | O’Day, ch. 12
        so 1 rod is exactly 333333333333333333333333333333/1000000000000000000000000000000 chain
      line 3: 3 rod = 1 chain | O’Day, ch. 1, p. 4
        so 1 chain is exactly 3 rod
      Together, 1 rod is exactly 333333333333333333333333333333/1000000000000000000000000000000 × 3 = 999999999999999999999999999999/1000000000000000000000000000000 rod.
      That's impossible.
      It would fit as: 1 rod = 1/3 chain

    Kept 2 of 3 statements.

    """
  expect_output(`settle - --trust "o'day,  ch. 1" --trust "O'Day"`, input, stdout, exit_code: 1)
}

test "a source that's blank or matches nothing is an error" with scenarios {
  input = "1 crown = 5 shilling | Ann\n1 crown = 5 shilling | Bo, letter to An\n"
  (command, name) = (each("settle -", "range - crown shilling"), each("An", "", " "))
  stderr = "measures: no source begins with \"{name}\"\n"
  expect_error("{command} --trust Bo --trust '{name}'", input, stderr)
}

test "a statement that's set aside still compares a plural with its singular" {
  text = "1 a = 1 mile | Ann\n1 a = 2 miles | Bo\n1 miles = 1 mile | Cy"
  expect settled(text).text.ends_with("Kept 2 of 3 statements.\n")
  expect ranged(text, "a", "mile", []).text.ends_with("Set aside: line 3.\n")
}

test "--places gives the advice in decimals, and the loops keep their fractions" with scenarios {
  input = """
    1 league = 3 to 4 mile | Ann
    2 1/2 league = 12 to 13 mile | Bo
    2 league = 7 to 9 mile | Cy
    3 rod = 1 to 2 chain | Ann
    1 rod = 1 chain | Bo

    """
  stdout = """
    Set aside line 2:
      line 1: 1 league = 3 to 4 mile | Ann
        so 1 league is at most 4 mile
      line 2: 2 1/2 league = 12 to 13 mile | Bo
        so 1 mile is at most 5/24 league
      Together, 1 league is at most 4 × 5/24 = 5/6 league.
      That's impossible.
      It would fit as: 2.5 league = 8.75 to 10 mile

    Set aside line 5:
      line 4: 3 rod = 1 to 2 chain | Ann
        so 1 rod is at most 2/3 chain
      line 5: 1 rod = 1 chain | Bo
        so 1 chain is exactly 1 rod
      Together, 1 rod is at most 2/3 × 1 = 2/3 rod.
      That's impossible.
      It would fit as: 1 rod = 0.33 to 0.67 chain
      Rounded outward from: 1 rod = 1/3 to 2/3 chain

    Kept 3 of 5 statements.

    """
  expect_output("settle - --places 2", input, stdout, exit_code: 1)
}

test "--places goes with --trust, and leaves the notes" with scenarios {
  input = """
    1 crown = 5 shilling | Ann
    1 shilling = 12 penny | Bo
    2 crown = 125 penny | Cy
    1 purse = 20 crowns | Bo

    """
  stdout = """
    Set aside line 2:
      line 1: 1 crown = 5 shilling | Ann
        so 1 crown is exactly 5 shilling
      line 2: 1 shilling = 12 penny | Bo
        so 1 shilling is exactly 12 penny
      line 3: 2 crown = 125 penny | Cy
        so 1 penny is exactly 2/125 crown
      Together, 1 crown is exactly 5 × 12 × 2/125 = 24/25 crown.
      That's impossible.
      It would fit as: 1 shilling = 12.5 penny

    Kept 3 of 4 statements.
    Note: crown and crowns were taken as two measures. If they're one, add: 1 crowns = 1 crown | spelling

    """
  expect_output("settle world.txt --places 3 --trust Cy", input, stdout, exit_code: 1)
}

test "with no places, the advice is whole unless it's less than 1" with scenarios {
  input = """
    3 league = 10 to 14 mile | Ann
    1 league = 6 mile | Bo
    1 ounce = 250 grain | Ann
    1 grain = 1/200 ounce | Bo

    """
  stdout = """
    Set aside line 2:
      line 1: 3 league = 10 to 14 mile | Ann
        so 1 league is at most 14/3 mile
      line 2: 1 league = 6 mile | Bo
        so 1 mile is exactly 1/6 league
      Together, 1 league is at most 14/3 × 1/6 = 7/9 league.
      That's impossible.
      It would fit as: 1 league = 3 to 5 mile
      Rounded outward from: 1 league = 10/3 to 14/3 mile

    Set aside line 4:
      line 3: 1 ounce = 250 grain | Ann
        so 1 ounce is exactly 250 grain
      line 4: 1 grain = 1/200 ounce | Bo
        so 1 grain is exactly 1/200 ounce
      Together, 1 ounce is exactly 250 × 1/200 = 5/4 ounce.
      That's impossible.
      It would fit as: 1 grain = 0.004 ounce

    Kept 2 of 4 statements.

    """
  expect_output("settle - --places 0", input, stdout, exit_code: 1)
}

test "a single value that's rounded doesn't look like a choice" with scenarios {
  input = "2 rod = 3 chain | Ann\n1 rod = 2 chain | Bo\n"
  stdout = """
    Set aside line 2:
      line 1: 2 rod = 3 chain | Ann
        so 1 rod is exactly 3/2 chain
      line 2: 1 rod = 2 chain | Bo
        so 1 chain is exactly 1/2 rod
      Together, 1 rod is exactly 3/2 × 1/2 = 3/4 rod.
      That's impossible.
      It would fit as: 1 rod = 1 to 2 chain
      Rounded outward from: 1 rod = 3/2 chain

    Kept 1 of 2 statements.

    """
  expect_output("settle - --places 0", input, stdout, exit_code: 1)
}

test "if just one end is rounded, the exact advice follows, all in fractions" with scenarios {
  input = "3 league = 9 to 10 mile | Ann\n2.5 league = 9 mile | Bo\n"
  stdout = """
    Set aside line 2:
      line 1: 3 league = 9 to 10 mile | Ann
        so 1 league is at most 10/3 mile
      line 2: 2.5 league = 9 mile | Bo
        so 1 mile is exactly 5/18 league
      Together, 1 league is at most 10/3 × 5/18 = 25/27 league.
      That's impossible.
      It would fit as: 2.5 league = 7.5 to 8.4 mile
      Rounded outward from: 5/2 league = 15/2 to 25/3 mile

    Kept 1 of 2 statements.

    """
  expect_output("settle - --places 1", input, stdout, exit_code: 1)
}

test "the left amount isn't rounded" with scenarios {
  input = """
    1 yard = 3 foot | Ann
    1/3 yard = 2 foot | Bo
    1 mile = 8 furlong | Ann
    1/16 mile = 1 furlong | Bo

    """
  stdout = """
    Set aside line 2:
      line 1: 1 yard = 3 foot | Ann
        so 1 yard is exactly 3 foot
      line 2: 1/3 yard = 2 foot | Bo
        so 1 foot is exactly 1/6 yard
      Together, 1 yard is exactly 3 × 1/6 = 1/2 yard.
      That's impossible.
      It would fit as: 1/3 yard = 1 foot

    Set aside line 4:
      line 3: 1 mile = 8 furlong | Ann
        so 1 mile is exactly 8 furlong
      line 4: 1/16 mile = 1 furlong | Bo
        so 1 furlong is exactly 1/16 mile
      Together, 1 mile is exactly 8 × 1/16 = 1/2 mile.
      That's impossible.
      It would fit as: 0.0625 mile = 0.5 furlong

    Kept 2 of 4 statements.

    """
  expect_output("settle - --places 1", input, stdout, exit_code: 1)
}

test "a long decimal has no exponent or commas" with scenarios {
  input = """
    4 hoard = 100000000000000000000001 penny | Ann
    1 hoard = 7 penny | Bo

    """
  stdout = """
    Set aside line 2:
      line 1: 4 hoard = 100000000000000000000001 penny | Ann
        so 1 hoard is exactly 100000000000000000000001/4 penny
      line 2: 1 hoard = 7 penny | Bo
        so 1 penny is exactly 1/7 hoard
      Together, 1 hoard is exactly 100000000000000000000001/4 × 1/7 = 100000000000000000000001/28 hoard.
      That's impossible.
      It would fit as: 1 hoard = 25000000000000000000000.25 penny

    Kept 1 of 2 statements.

    """
  expect_output("settle - --places 12", input, stdout, exit_code: 1)
}

test "--places is only for settle, and needs a whole number from 0 to 12" with scenarios {
  input = "1 crown = 5 shilling | Ann\n1 crown = 6 shilling | Bo\n"
  command = each(
    "settle - --places 13",
    "settle - --places 1.5",
    "settle - --places -1",
    "settle - --places two",
    "settle - --places 99999999999999999999",
    "settle - --places=",
    "settle - --places",
    "settle - --places --trust Ann",
    "check - --places 2",
    "range - crown shilling --places 2",
    "range - crown shilling --settled --places 2",
  )
  result = run_tool(command, input)
  expect result.exit_code == 2 and result.stdout == "" and result.stderr.contains("--places")
}

test "a single value that the places can't hold becomes a range around it" {
  expect advice_for("3 rod = 1 chain | Ann\n1 rod = 1 chain | Bo", 2)
    == ["1 rod = 0.33 to 0.34 chain"]
  expect advice_for("1/3 ell = 1 ell | Ann", 1) == ["1/3 ell = 0.3 to 0.4 ell"]
}

test "the ends are rounded outward, even where inward is nearer" {
  text = "1 a = 1.26 to 1.34 b | Ann\n1 a = 9 b | Bo\n10 to 20 b = 90 a | Cy"
  expect advice_for(text, 1) == ["1 a = 1.2 to 1.4 b", "1 b = 0.7 to 0.8 a"]
}

fn without_advice(report: Str) -> List<Text> {
  report.lines()
    .filter(line => not line.starts_with("  Rounded outward from: "))
    .map(line => "{line.cut_text("It would fit as:").0}")
}

test "--places changes only the advice" {
  (seed, places) = (each(0..40), each(0, 12))
  text = samples.shared_world(seed)
  (plain, rounded) = (settled(text), settled(text, places))
  expect without_advice(rounded.text) == without_advice(plain.text)
  expect rounded.has_contradiction == plain.has_contradiction
}

fn is_same_statement(first: Str, second: Str) -> Bool {
  (one, other) = (first + " | Ann", second + " | Ann")
  (mine, theirs) = (parser.parse(one).range, parser.parse(other).range)
  mine.low.compare(theirs.low) == 0 and mine.high.compare(theirs.high) == 0
}

test "the exact advice follows just the advice that says something else" {
  places = each(0, 2, 12)
  var followed = 0, alone = 0
  for seed in 0..40 {
    text = samples.shared_world(seed)
    (exact, report) = (advice_for(text), settled(text, places).text)
    lines = report.lines()
    var turn = 0
    for at, line in lines {
      fit = line.strip_prefix("  It would fit as: ") else continue
      if is_same_statement(fit, exact[turn]) {
        expect lines[at + 1] == ""
        alone += 1
      } else {
        expect lines[at + 1] == "  Rounded outward from: {exact[turn]}" and lines[at + 2] == ""
        followed += 1
      }

      turn += 1
    }
  }

  expect followed > 10 and alone > 10
}

test "a pasted source keeps its trust, and is quoted as it was typed" with scenarios {
  line = "1 crown = 5 shilling | \u{200b}Ann, ch. 2"
  input = "1 crown = 6 shilling | Bo\n{line}\n1 mile = 8 furlong | Ann, ch. 3\n"
  stdout = """
    1 crown = 5 shilling

      line 2: {line}
        so 1 crown is exactly 5 shilling
    Set aside: line 1.

    """
  expect_output("range - crown shilling --trust Ann", input, stdout)
}

test "a line about spelling keeps its rank with a direction mark after it" with scenarios {
  input = "1 league = 3 miles | Ann\n1 league = 4 mile | Bo\n1 miles = 1 mile | spelling \u{200e}\n"
  stdout = """
    1 league = 3 mile

      line 1: 1 league = 3 miles | Ann
        so 1 league is exactly 3 miles
      line 3: 1 miles = 1 mile | spelling \u{fffd}
        so 1 miles is exactly 1 mile
      Together, 1 league is exactly 3 × 1 = 3 mile.
    Set aside: line 2.

    """
  expect_output("range - league mile --settled", input, stdout)
}

test "a format character neither spoils a SOURCE nor ends a source's word" with scenarios {
  input = "1 crown = 6 shilling | Ann\u{ad}a\n1 crown = 5 shilling | Ann, ch. 2\n"
  stdout = """
    Set aside line 1:
      line 1: 1 crown = 6 shilling | Ann\u{ad}a
        so 1 crown is exactly 6 shilling
      line 2: 1 crown = 5 shilling | Ann, ch. 2
        so 1 shilling is exactly 1/5 crown
      Together, 1 crown is exactly 6 × 1/5 = 6/5 crown.
      That's impossible.
      It would fit as: 1 crown = 5 shilling

    Kept 1 of 2 statements.

    """
  expect_output("settle - --trust A\u{2060}nn", input, stdout, exit_code: 1)
}

test "format characters and spaces aren't a source" with scenarios {
  input = "1 crown = 5 shilling | Ann\n1 mile = 8 furlong | \u{200e} \u{ad}\n"
  expect_refused(input, 2, `expected "|" and a source after the statement`)
}

test "files that each begin with a byte order mark can be joined" with scenarios {
  first = "\u{feff}# Ann's books\n1 crown = 5 shilling | Ann\n"
  second = "\u{feff}# Bo's books\n\u{feff}\r\n\u{feff} \u{feff}1 shilling = 12 penny | Bo\n"
  stdout = """
    1 crown = 60 penny

      line 2: 1 crown = 5 shilling | Ann
        so 1 crown is exactly 5 shilling
      line 5: 1 shilling = 12 penny | Bo
        so 1 shilling is exactly 12 penny
      Together, 1 crown is exactly 5 × 12 = 60 penny.

    """
  expect_output("range world.txt crown penny", first + second, stdout)
}

test "a name still can't have a byte order mark" with scenarios {
  input = "1 crown = 5 shilling | Ann\n\u{feff}1 mile = 8 fur\u{feff}long | Bo\n"
  expect_refused(input, 2, "expected the name of a measure: words that each begin with a letter")
}

test "the Turkish I and ı don't match" with scenarios {
  input = """
    1 Işık = 2 span | Ann
    1 ışık = 3 ell | Bo

    """
  stdout = "Işık and ışık are unrelated: no chain of statements links them.\n"
  expect_output("range - Işık ışık", input, stdout)
}

test "with --places, each piece of rounded advice is followed by its exact advice" with scenarios {
  input = """
    3 rod = 1 chain | Ann
    1 rod = 1 chain | Bo
    1 ounce = 4 to 300 grain | Ann
    1 grain = 1 ounce | Bo

    """
  stdout = """
    Set aside line 2:
      line 1: 3 rod = 1 chain | Ann
        so 1 rod is exactly 1/3 chain
      line 2: 1 rod = 1 chain | Bo
        so 1 chain is exactly 1 rod
      Together, 1 rod is exactly 1/3 × 1 = 1/3 rod.
      That's impossible.
      It would fit as: 1 rod = 0.33 to 0.34 chain
      Rounded outward from: 1 rod = 1/3 chain

    Set aside line 4:
      line 3: 1 ounce = 4 to 300 grain | Ann
        so 1 ounce is at least 4 grain
      line 4: 1 grain = 1 ounce | Bo
        so 1 grain is exactly 1 ounce
      Together, 1 ounce is at least 4 × 1 = 4 ounce.
      That's impossible.
      It would fit as: 1 grain = 0.003 to 0.25 ounce
      Rounded outward from: 1 grain = 1/300 to 1/4 ounce

    Kept 2 of 4 statements.

    """
  expect_output("settle - --places 2", input, stdout, exit_code: 1)
}

test "a hyphen ends a trusted word, and a signed line about spelling has no rank" with scenarios {
  input = """
    1 crown = 4 shilling | spelling (Ed)
    1.000 crown = 6 shilling | Ann-Marie
    1 crown = 5 shilling | Ann

    """
  stdout = """
    1 crown = 6 shilling

      line 2: 1.000 crown = 6 shilling | Ann-Marie
        so 1 crown is exactly 6 shilling
    Set aside: line 1, line 3.

    """
  expect_output("range - crown shilling --trust Ann", input, stdout)
}
