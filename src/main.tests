// The helpers that run the whole program, and the tests that aren't about any one subject.
// Each command and each subject has a file of its own, such as range.tests or trust.tests.
import tasks
import server/scenarios { CommandResult, run_command, start_command }
import ./reader
import ./samples

pub const saltmarch: [u8] = embed "../examples/saltmarch.txt"

pub data Printed { text: Text, has_contradiction: Bool }

fn Answer.printed(self) -> Printed {
  Printed { text: @parts.join(""), has_contradiction: @has_contradiction }
}

// These three call a command directly, which is quicker than running the tool.
pub fn checked(input: [u8]) -> Printed { check(samples.parse(input)).printed() }

pub fn ranged(input: [u8], from: Str, to: Str, trusted: [Text]? = none) -> Printed {
  range(samples.parse(input), from, to, trusted).printed()
}

pub fn settled(input: [u8], places: Size? = none) -> Printed {
  settle(samples.parse(input), places: places).printed()
}

// Runs the real main on a simulated machine. `input` is in world.txt if the arguments name that,
// and otherwise on standard input.
pub fn run_tool(arguments: Str, input: [u8] = []) -> CommandResult {
  stdin: [u8] = if arguments.contains("world.txt") { [] } else { input }
  var outcome = CommandResult {}
  scenarios.run(main, autostart: false, files: [("world.txt", input)], () => {
    outcome = run_command(arguments, input: stdin)
  })

  outcome
}

pub fn expect_output(arguments: Str, input: [u8], stdout: Str, exit_code: Int = 0) {
  expect run_tool(arguments, input) == CommandResult { exit_code, stdout }
}

pub fn expect_error(arguments: Str, input: [u8], stderr: Str) {
  expect run_tool(arguments, input) == CommandResult { exit_code: 2, stderr }
}

// Every command refuses the input for this one line.
pub fn expect_refused(input: Str, line_number: Int, message: Str) {
  command =
    each("check -", "range - crown shilling", "settle -", "range - crown shilling --settled")
  expect_error(command, input, "measures: line {line_number}: {message}\n")
}

test "damaged input neither hangs nor crashes the program" (position: u16, new_byte: u8?) {
  var input = copy saltmarch
  index = Int(position) % input.size
  if new_byte is some(byte) { input[index] = byte } else { input.truncate(index) }
  _ = tasks.isolated(limits: tasks.Limits { cpu: :total(1s), memory: 1 << 28 }, () => {
    (checked(input).text.size + settled(input).text.size) catch reader.BadLines(bad) {
      bad.lines.size
    }
  })
}

test "a reader that goes away ends the tool with 141" with scenarios {
  scenarios.run(main, autostart: false, files: [("world.txt", saltmarch)], () => {
    process = start_command("check world.txt")
    process.close_output()
    expect process.wait_for_exit(1m) == 141
  })
}
