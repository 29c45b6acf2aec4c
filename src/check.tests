// What the check command prints.
import server/scenarios
import ./main { expect_output, run_tool, saltmarch }

test "check prints the conflicting passages and their product" with scenarios {
  stdout = """
    Contradiction 1:
      line 14: 1 crown = 5 shilling | Ann, The Salt Road, ch. 3
        so 1 crown is exactly 5 shilling
      line 15: 1 shilling = 12 penny | Bo, Harrow Fair, p. 8
        so 1 shilling is exactly 12 penny
      line 16: 2 crown = 125 penny | Cy, The Courier, ch. 7
        so 1 penny is exactly 2/125 crown
      Together, 1 crown is exactly 5 × 12 × 2/125 = 24/25 crown.
      That's impossible.

    These groups of measures are unrelated to each other:
      league, mile, furlong, day's ride
      tun, barrel, gallon
      crown, shilling, penny

    1 contradiction in 9 statements.

    """
  expect_output("check world.txt", saltmarch, stdout, exit_code: 1)
}

test "a loop of ranges is read from its first line, in the direction that fails" with scenarios {
  input = "1 a = 2 to 3 b | Ann\n1 a = 4 to 5 b | Bo\n1 c = 4 to 5 d | Cy\n1 c = 3 d | Di"
  stdout = """
    Contradiction 1:
      line 1: 1 a = 2 to 3 b | Ann
        so 1 a is at most 3 b
      line 2: 1 a = 4 to 5 b | Bo
        so 1 b is at most 1/4 a
      Together, 1 a is at most 3 × 1/4 = 3/4 a.
      That's impossible.

    Contradiction 2:
      line 3: 1 c = 4 to 5 d | Cy
        so 1 c is at least 4 d
      line 4: 1 c = 3 d | Di
        so 1 d is exactly 1/3 c
      Together, 1 c is at least 4 × 1/3 = 4/3 c.
      That's impossible.

    These groups of measures are unrelated to each other:
      a, b
      c, d

    2 contradictions in 4 statements.

    """
  expect_output("check -", input, stdout, exit_code: 1)
}

test "statements that agree, or none at all, pass" with scenarios {
  expect_output(
    "check -",
    "1 a = 2 b | Ann\n1 b = 0.5 a | Bo",
    "No contradiction in 2 statements.\n",
  )
  expect_output("check -", "", "No contradiction in 0 statements.\n")
}

test "a gap of one part in 10^22 is a contradiction, and ranges that only touch aren't"
    with scenarios {
  input = """
    1 league = 3 to 4 mile | Ann
    1 mile = 8 furlong | Bo
    1 league = 32.000000000000000000001 to 40 furlong | Cy
    1 tun = 5 to 6 barrel | Ann
    1 tun = 6 to 7 barrel | Bo

    """
  stdout = """
    Contradiction 1:
      line 1: 1 league = 3 to 4 mile | Ann
        so 1 league is at most 4 mile
      line 2: 1 mile = 8 furlong | Bo
        so 1 mile is exactly 8 furlong
      line 3: 1 league = 32.000000000000000000001 to 40 furlong | Cy
        so 1 furlong is at most 1000000000000000000000/32000000000000000000001 league
      Together, 1 league is at most 4 × 8 × 1000000000000000000000/32000000000000000000001 = 32000000000000000000000/32000000000000000000001 league.
      That's impossible.

    These groups of measures are unrelated to each other:
      league, mile, furlong
      tun, barrel

    1 contradiction in 5 statements.

    """
  expect_output("check -", input, stdout, exit_code: 1)
}

test "a source can't send commands to the terminal" with scenarios {
  expect run_tool("check -", "1 a = 2 a |\t\u{1b}[2J").stdout.contains("| \u{fffd}[2J")
}
