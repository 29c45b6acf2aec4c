// The helpers that run the whole program, and the tests that aren't about any one subject.
import tasks
import server/scenarios { CommandResult, run_command, start_command }
import ./samples
import ./reader

pub const saltmarch: [u8] = embed "../examples/saltmarch.txt"

pub data Printed { text: Text, has_contradiction: Bool }

fn Answer.printed(self) -> Printed {
  Printed { text: @parts.join(""), has_contradiction: @has_contradiction }
}

// These three call a command directly, which is quicker than running the tool.
pub fn checked(input: [u8]) -> Printed { check(samples.parse(input)).printed() }

pub fn ranged(input: [u8], from: Str, to: Str, trusted: [Text]? = none) -> Printed {
  range(samples.parse(input), from, to, trusted).printed()
}

pub fn settled(input: [u8], places: Size? = none) -> Printed {
  settle(samples.parse(input), places: places).printed()
}

// Runs the real main on a simulated machine. `input` is in world.txt if the arguments name that,
// and otherwise on standard input.
pub fn run_tool(arguments: Str, input: [u8] = []) -> CommandResult {
  stdin: [u8] = if arguments.contains("world.txt") { [] } else { input }
  var outcome = CommandResult {}
  scenarios.run(main, autostart: false, files: [("world.txt", input)], () => {
    outcome = run_command(arguments, input: stdin)
  })

  outcome
}

pub fn expect_output(arguments: Str, input: [u8], stdout: Str, exit_code: Int = 0) {
  expect run_tool(arguments, input) == CommandResult { exit_code, stdout }
}

pub fn expect_error(arguments: Str, input: [u8], stderr: Str) {
  expect run_tool(arguments, input) == CommandResult { exit_code: 2, stderr }
}

// Every command refuses the input for this one line.
pub fn expect_refused(input: Str, line_number: Int, message: Str) {
  command =
    each("check -", "range - crown shilling", "settle -", "range - crown shilling --settled")
  expect_error(command, input, "measures: line {line_number}: {message}\n")
}

test "both commands point out a plural, and the advice joins it to its singular" {
  text = "1 league = 3 miles | Ann\n1 league = 4 mile | Bo\n"
  advice = "1 miles = 1 mile | spelling\n"
  note = "Note: mile and miles were taken as two measures. If they're one, add: {advice}"
  expect checked(text).text == "No contradiction in 2 statements.\n{note}"
  expect ranged(text, "league", "mile").text.ends_with(note)

  mended = text + advice
  expect checked(mended).text.ends_with("\n1 contradiction in 3 statements.\n")
}

test "a plural before a name's last word gets a note" with scenarios {
  input = """
    1 tun = 6 barrels of ale | Ann
    1 tun = 8 barrel of ale | Bo
    2 days' ride = 16 league | Cy
    1 day's ride = 9 league | Di

    """
  stdout = """
    These groups of measures are unrelated to each other:
      tun, barrels of ale, barrel of ale
      days' ride, league, day's ride

    No contradiction in 4 statements.
    Note: barrel of ale and barrels of ale were taken as two measures. If they're one, add: 1 barrels of ale = 1 barrel of ale | spelling
    Note: day's ride and days' ride were taken as two measures. If they're one, add: 1 days' ride = 1 day's ride | spelling

    """
  expect_output("check -", input, stdout)
}

test "range gives that note too, unless a statement compares the two names" with scenarios {
  input = """
    1 tun = 6 barrels of ale | Ann
    1 barrels of ale = 1 barrel of ale | spelling
    1 barrel of ale = 36 gallon | Bo
    1 cart = 4 Boxes of salt | Cy
    1 box of salt = 9 pound | Cy

    """
  stdout = """
    1 tun = 216 gallon

      line 1: 1 tun = 6 barrels of ale | Ann
        so 1 tun is exactly 6 barrels of ale
      line 2: 1 barrels of ale = 1 barrel of ale | spelling
        so 1 barrels of ale is exactly 1 barrel of ale
      line 3: 1 barrel of ale = 36 gallon | Bo
        so 1 barrel of ale is exactly 36 gallon
      Together, 1 tun is exactly 6 × 1 × 36 = 216 gallon.
    Note: box of salt and Boxes of salt were taken as two measures. If they're one, add: 1 Boxes of salt = 1 box of salt | spelling

    """
  expect_output("range - tun gallon", input, stdout)
}

test "a conflict is found when one author's keyboard types the apostrophe as a letter" {
  text = "1 day's ride = 8 league | Ann\n1 day\u{2bc}s ride = 9 league | Bo"
  expect checked(text).has_contradiction
}

test "input that can't be read gets no verdict" with scenarios {
  stderr = """
    measures: line 1: expected "|" and a source after the statement
    measures: line 3: a number or a denominator can't be zero

    """
  expect_error("check -", "1 a = 2 b\n1 a = 2 a | Ann\n1 a = 0 b | Bo", stderr)
  expect_error("check x", "", "measures: \"x\": no such file or folder\n")
  expect run_tool("check").exit_code == 2
}

test "a word processor's line break or page break can't hide a statement" with scenarios {
  input = "1 a = 2 b | Ann{each("\u{b}", "\u{c}")}1 a = 3 b | Bo"
  stderr = "measures: line 1: the line has a line break inside it: end lines with LF or CR LF\n"
  expect_error("check -", input, stderr)
}

test "part of an amount can't become a new measure" with scenarios {
  (input, line_number) = each(
    ("1 league = 3 and a half mile | Ann\n1 league = 3 mile | Bo\n", 1),
    ("1 crown = 4 or more shilling | Ann\n1 crown = 3 shilling | Bo\n", 1),
    ("1 crown = 3 shilling | Bo\n4 shilling OR more = 1 crown | Ann\n", 2),
    ("1 league = 3 to4 mile | Ann\n1 league = 5 mile | Bo\n", 1),
  )
  message = `a name can't have the word "and", "or" or "to": `
    + "write the amount in figures, or join the words with hyphens"
  expect_refused(input, line_number, message)
}

test "a source may have \"and\", \"or\" or \"to\", and so may part of a word" with scenarios {
  input = """
    1 dawn-to-dusk ride = 8 to 9 league | Ann and Bo, To Sea or Not
    1 andiron = 2 ore | Bo
    1 ton = 3 to 4 ore | Cy

    """
  stdout = """
    These groups of measures are unrelated to each other:
      dawn-to-dusk ride, league
      andiron, ore, ton

    No contradiction in 3 statements.

    """
  expect_output("check -", input, stdout)
}

test "joining two files can't lose a statement" with scenarios {
  input = "1 crown = 5 shilling | Ann, ch. 3" + "1 crown = 6 shilling | Bo, p. 8\n"
  expect_refused(
    input,
    1,
    "the source looks like a second statement: put each on a line of its own",
  )
}

test "a source may have a \"|\" and then an \"=\", and a comment may have anything" with scenarios {
  input = """
    1 crown = 5 shilling | Ann | vol. 2
    # 1 crown = 7 shilling | Cy1 crown = 8 shilling | Di
    1 crown = 5 to 6 shilling | wiki.example/coins?id=3
    1 shilling = 12 penny | Bo | wiki.example/coins?id=4

    """
  expect_output("check -", input, "No contradiction in 3 statements.\n")
}

test "damaged input neither hangs nor crashes the program" (position: u16, new_byte: u8?) {
  var input = copy saltmarch
  index = Int(position) % input.size
  if new_byte is some(byte) { input[index] = byte } else { input.truncate(index) }
  _ = tasks.isolated(limits: tasks.Limits { cpu: :total(1s), memory: 1 << 28 }, () => {
    (checked(input).text.size + settled(input).text.size) catch reader.BadLines(bad) {
      bad.lines.size
    }
  })
}

test "a reader that goes away ends the tool with 141" with scenarios {
  scenarios.run(main, autostart: false, files: [("world.txt", saltmarch)], () => {
    process = start_command("check world.txt")
    process.close_output()
    expect process.wait_for_exit(1m) == 141
  })
}

test "a statement that's set aside still compares a plural with its singular" {
  text = "1 a = 1 mile | Ann\n1 a = 2 miles | Bo\n1 miles = 1 mile | Cy"
  expect settled(text).text.ends_with("Kept 2 of 3 statements.\n")
  expect ranged(text, "a", "mile", []).text.ends_with("Set aside: line 3.\n")
}

test "format characters and spaces aren't a source" with scenarios {
  input = "1 crown = 5 shilling | Ann\n1 mile = 8 furlong | \u{200e} \u{ad}\n"
  expect_refused(input, 2, `expected "|" and a source after the statement`)
}

test "files that each begin with a byte order mark can be joined" with scenarios {
  first = "\u{feff}# Ann's books\n1 crown = 5 shilling | Ann\n"
  second = "\u{feff}# Bo's books\n\u{feff}\r\n\u{feff} \u{feff}1 shilling = 12 penny | Bo\n"
  stdout = """
    1 crown = 60 penny

      line 2: 1 crown = 5 shilling | Ann
        so 1 crown is exactly 5 shilling
      line 5: 1 shilling = 12 penny | Bo
        so 1 shilling is exactly 12 penny
      Together, 1 crown is exactly 5 × 12 = 60 penny.

    """
  expect_output("range world.txt crown penny", first + second, stdout)
}

test "a name still can't have a byte order mark" with scenarios {
  input = "1 crown = 5 shilling | Ann\n\u{feff}1 mile = 8 fur\u{feff}long | Bo\n"
  expect_refused(input, 2, "expected the name of a measure: words that each begin with a letter")
}

test "the Turkish I and ı don't match" with scenarios {
  input = """
    1 Işık = 2 span | Ann
    1 ışık = 3 ell | Bo

    """
  stdout = "Işık and ışık are unrelated: no chain of statements links them.\n"
  expect_output("range - Işık ışık", input, stdout)
}
