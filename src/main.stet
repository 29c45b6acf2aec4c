// The command line, the input and the exit codes.
import cli
import cores
import io
import system
import ./advice
import ./canon
import ./input { Input }
import ./reader
import ./report
import ./search
import ./storage { Purpose }
import ./trust
import ./world { World }

// Checks that a fictional world's statements about its measures can all be true.
//
// FILE has a statement and its source on each line, or is - for standard input:
//
//     1 league = 3 mile | Ann, The Salt Road, ch. 2
//     2 barrel = 63 to 72 1/2 gallon | Bo, Harrow Fair, p. 31
//
// To settle conflicts, statements are taken in order: those whose source is "spelling", those whose
// source begins with each `--trust SOURCE` in turn, and then the rest. Each is kept if it can be
// true along with those kept so far. `range --settled` answers from the kept ones.
//
// `settle --places N` gives its advice in decimals. Low ends are rounded down and high ends up, so
// that it still fits: with 2 places, exactly 1/3 becomes 0.33 to 0.34. The exact advice follows any
// that was rounded.
type Command =
  // print the passages that conflict
  | check(file: cli.FileOrDash)
  // print how many TO there are in one FROM
  | range(file: cli.FileOrDash, from: Text, to: Text, RangeOptions)
  // print which statements to set aside, and how each would fit
  | settle(file: cli.FileOrDash, SettleOptions)

data RangeOptions {
  settled: Bool,      // use only the statements that settle keeps
  trust: List<Text>,  // the same, with SOURCE trusted as in settle
}

data SettleOptions {
  trust: List<Text>,  // prefer sources that begin with SOURCE, after any earlier --trust
  places: Places?,    // give the advice in decimals, rounded outward to N places
}

type Places = Int where 0 <= it <= 12

Command is cli.Cli
RangeOptions is cli.Cli { trust as "--trust SOURCE" }
SettleOptions is cli.Cli { trust as "--trust SOURCE", places as "--places N" }

table Exit      | code: u8 {
  ok            | 0
  contradiction | 1
  bad_input     | 2
  lost_output   | 3
}

data Answer { parts: List<Text>, has_contradiction: Bool }
data UnknownMeasure { name: Text }

fn check(measures: World) -> Answer {
  found = search.contradictions(measures)
  Answer { parts: report.of_check(measures, found), has_contradiction: not found.is_empty() }
}

// With a list of trusted sources, even an empty one, the statements are settled first.
fn range(measures: World, from: Str, to: Str, trusted: [Text]? = none) -> Answer {
  first = measures.find(from) else fail UnknownMeasure { name: from }
  second = measures.find(to) else fail UnknownMeasure { name: to }
  left_out = if trusted is some(sources) {
    canon.settle(measures, trust.ranks(measures, sources)).left_out
  } else {
    Set<u32>()
  }

  relation = search.relate(measures, first, second, left_out)
  Answer {
    parts: [report.of_range(measures, first, second, relation, left_out)],
    has_contradiction: relation is :conflicting(_),
  }
}

fn settle(measures: World, trusted: [Text] = [], places: Size? = none) -> Answer {
  settled = canon.settle(measures, trust.ranks(measures, trusted))
  Answer {
    parts: report.of_settle(measures, settled, advice.mend_all(measures, settled), places),
    has_contradiction: not settled.exclusions.is_empty(),
  }
}

fn run(command: Command) -> Answer {
  match command {
    :check(file) => check(read_world(file, :checking))
    :range(file, from, to, options) if options.settled or not options.trust.is_empty() => {
      range(read_world(file, :settling), from, to, options.trust[..])
    }
    :range(file, from, to, _) => range(read_world(file, :relating(from)), from, to)
    :settle(file, options) => settle(read_world(file, :settling), options.trust, options.places)
  }
}

fn read_world(file: cli.FileOrDash, purpose: Purpose) -> World {
  input = Input.open(file.path())
  if input.piece_count() <= 1 { cores.at_most(1) }  // Starting threads would take longer.
  world.read(input, purpose)
}

fn complain(message: Str) { io.print_error("measures: {system.unquoted_line(message)}") }

fn main() -> u8 {
  command = cli.read<Command>("measures") catch e { return cli.report(e) }
  answer = run(command) catch e {
    match e {
      io.Error(failure) => complain("{failure}")
      UnknownMeasure(unknown) => complain("no statement names \"{unknown.name}\"")
      trust.UnknownSource(unknown) => complain("no source begins with \"{unknown.name}\"")
      reader.BadLines(bad) => for line in bad.lines {
        complain("line {line.line_number}: {line.problem.message}")
      }
    }

    return Exit.bad_input.code
  }

  io.with_stdout(add => for part in answer.parts { add(part) }) catch e {
    complain("the output is incomplete: {e}")
    return Exit.lost_output.code
  }

  if answer.has_contradiction { Exit.contradiction.code } else { Exit.ok.code }
}
