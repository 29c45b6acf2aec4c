// What the range command prints, with and without settling.
import server/scenarios
import ./main { expect_error, expect_output, ranged, run_tool, saltmarch }

test "range prints both ends and their chains, despite a conflict elsewhere" with scenarios {
  stdout = """
    1 league = 3 to 10/3 mile (about 3 to 3.33333)

      line 4: 1 league = 3 to 3 1/2 mile | Ann, The Salt Road, ch. 2
        so 1 league is at least 3 mile

      line 6: 2 day's ride = 15 to 18 league | Cy, The Courier, ch. 1
        so 1 league is at most 2/15 day's ride
      line 7: 1 day's ride = 200 furlong | Ann, The Salt Road, ch. 9
        so 1 day's ride is exactly 200 furlong
      line 5: 1 mile = 8 furlong | Bo, Harrow Fair, p. 14
        so 1 furlong is exactly 1/8 mile
      Together, 1 league is at most 2/15 × 200 × 1/8 = 10/3 mile.

    """
  expect_output("range world.txt League mile", saltmarch, stdout)
}

test "each end of a range has its own chain, and a measure may be asked for in any case"
    with scenarios {
  input = """
    1 tun = 5 to 6 barrel | Ann
    3 barrel = 100 to 110 gallon | Bo
    1 tun = 150 to 200 gallon | Cy
    1 crown = 5 shilling | Ann
    1 crown = 6 shilling | Bo

    """
  stdout = """
    1 tun = 500/3 to 200 gallon (about 166.667 to 200)

      line 1: 1 tun = 5 to 6 barrel | Ann
        so 1 tun is at least 5 barrel
      line 2: 3 barrel = 100 to 110 gallon | Bo
        so 1 barrel is at least 100/3 gallon
      Together, 1 tun is at least 5 × 100/3 = 500/3 gallon.

      line 3: 1 tun = 150 to 200 gallon | Cy
        so 1 tun is at most 200 gallon

    """
  expect_output("range world.txt TUN gallon", input, stdout)
}

test "an exact ratio needs one chain, and a measure with itself needs none" with scenarios {
  stdout = """
    1 barrel = 1/6 tun (about 0.166667)

      line 10: 1 tun = 6 barrel | Bo, Harrow Fair, p. 31
        so 1 barrel is exactly 1/6 tun

    """
  expect_output("range world.txt barrel tun", saltmarch, stdout)
  expect_output("range world.txt tun tun", saltmarch, "1 tun = 1 tun\n")
}

test "a ratio beyond a float's reach is printed exactly, with no approximation" {
  huge = "1{"0".repeat(400)}"
  text = "3 a = {huge} b | Ann"
  expect ranged(text, "a", "b").text.starts_with("1 a = {huge}/3 b\n")
  expect ranged(text, "b", "a").text.starts_with("1 b = 3/{huge} a\n")
}

test "unrelated, conflicting and unknown measures have no range" with scenarios {
  expect_output(
    "range world.txt league crown",
    saltmarch,
    "league and crown are unrelated: no chain of statements links them.\n",
  )

  expect_error("range world.txt league ell", saltmarch, "measures: no statement names \"ell\"\n")

  conflict = run_tool("range world.txt penny crown", saltmarch)
  expect conflict.exit_code == 1 and conflict.stdout.contains("5 × 12 × 2/125 = 24/25 crown")
  expect conflict.stdout.ends_with(
    "There's no range between penny and crown while statements linked to them conflict.\n"
  )
}

test "a measure that no statement names is an error on standard input too" with scenarios {
  expect_error(
    "range - league ell",
    "1 league = 3 mile | Ann\n",
    "measures: no statement names \"ell\"\n",
  )
}

test "a contradiction gives no range even if it's off the chain between the two measures"
    with scenarios {
  input = """
    1 crown = 4 to 5 shilling | Ann
    1 crown = 6 to 7 shilling | Bo
    1 shilling = 12 penny | Bo
    1 penny = 4 farthing | Cy

    """
  stdout = """
    Contradiction:
      line 1: 1 crown = 4 to 5 shilling | Ann
        so 1 crown is at most 5 shilling
      line 2: 1 crown = 6 to 7 shilling | Bo
        so 1 shilling is at most 1/6 crown
      Together, 1 crown is at most 5 × 1/6 = 5/6 crown.
      That's impossible.

    There's no range between penny and farthing while statements linked to them conflict.

    """
  expect_output("range - penny farthing", input, stdout, exit_code: 1)
}

test "--settled gives a range from the kept statements" with scenarios {
  input = """
    1 league = 3 to 4 mile | Ann
    1 league = 5 mile | Bo
    2 league = 5 to 7 mile | Cy

    """
  stdout = """
    1 league = 3 to 7/2 mile (about 3 to 3.5)

      line 1: 1 league = 3 to 4 mile | Ann
        so 1 league is at least 3 mile

      line 3: 2 league = 5 to 7 mile | Cy
        so 1 league is at most 7/2 mile
    Set aside: line 2.

    """
  expect_output("range - league mile --settled", input, stdout)
}

test "--trust settles a range, which lists the linked lines that were set aside" with scenarios {
  input = """
    # Coin
    1 crown = 6 shilling | Anna, The Courier, ch. 7
    1 shilling = 12 penny | Bo, Harrow Fair, p. 8
    2 crown = 120 penny | ANN, The Salt Road, ch. 3
    1 penny = 4 farthing | Bo, Harrow Fair, p. 9
    1 penny = 5 farthing | Cy
    # Drink
    1 tun = 6 barrel | Bo
    1 tun = 7 barrel | Cy
    1 cart = 2 tuns | Cy

    """
  stdout = """
    1 crown = 240 farthing

      line 4: 2 crown = 120 penny | ANN, The Salt Road, ch. 3
        so 1 crown is exactly 60 penny
      line 5: 1 penny = 4 farthing | Bo, Harrow Fair, p. 9
        so 1 penny is exactly 4 farthing
      Together, 1 crown is exactly 60 × 4 = 240 farthing.
    Set aside: line 2, line 6.
    Note: tun and tuns were taken as two measures. If they're one, add: 1 tuns = 1 tun | spelling

    """
  expect_output("range - crown farthing --trust Ann --trust Bo", input, stdout)
}

test "the whole file says which measures are known, unrelated or in need of a note" with scenarios {
  input = "2 ell = 3 ell | Ann\n1 mile = 1 miles | Bo\n1 rod = 2 rods | Cy\n1 rod = 3 rods | Di"
  (pair, stdout) = each(
    ("ell ell", "1 ell = 1 ell\nSet aside: line 1.\n"),
    ("mile mile", "1 mile = 1 mile\n"),
    ("ell rod", "ell and rod are unrelated: no chain of statements links them.\n"),
  )
  expect_output("range - {pair} --settled", input, stdout)
  expect_error("range - ell yard --settled", input, "measures: no statement names \"yard\"\n")
}
