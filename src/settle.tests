// What the settle command prints. Its advice and its options have tests of their own.
import server/scenarios
import ./main { expect_output }

const coins = """
  1 crown = 6 shilling | Anna, The Courier, ch. 7
  1 shilling = 12 penny | Bo, Harrow Fair, p. 8
  2 crown = 120 penny | ANN, The Salt Road, ch. 3
  1 penny = 4 farthing | Bo, Harrow Fair, p. 9

  """

const coins_loop = """
    line 1: 1 crown = 6 shilling | Anna, The Courier, ch. 7
      so 1 crown is exactly 6 shilling
    line 2: 1 shilling = 12 penny | Bo, Harrow Fair, p. 8
      so 1 shilling is exactly 12 penny
    line 3: 2 crown = 120 penny | ANN, The Salt Road, ch. 3
      so 1 penny is exactly 1/60 crown
    Together, 1 crown is exactly 6 × 12 × 1/60 = 6/5 crown.
    That's impossible.
  """

test "settle sets aside the last line of a loop" with scenarios {
  fit = "  It would fit as: 2 crown = 144 penny"
  stdout = "Set aside line 3:\n{coins_loop}\n{fit}\n\nKept 3 of 4 statements.\n"
  expect_output("settle -", coins, stdout, exit_code: 1)
}

test "a trusted source stands against an earlier line" with scenarios {
  fit = "  It would fit as: 1 crown = 5 shilling"
  stdout = "Set aside line 1:\n{coins_loop}\n{fit}\n\nKept 3 of 4 statements.\n"
  expect_output("settle world.txt --trust ann --trust Bo", coins, stdout, exit_code: 1)
}

test "settle gives just the count if all agree, and lists no groups" with scenarios {
  (input, count) = each(
    ("", "0 of 0 statements"),
    ("1 a = 2 b | Ann", "1 of 1 statement"),
    ("1 a = 2 b | Ann\n1 c = 2 d | Bo\n".repeat(500), "1,000 of 1,000 statements"),
  )
  expect_output("settle -", input, "Kept {count}.\n")
}

test "settle keeps ranges that only touch, and a measure that may equal itself" with scenarios {
  input = """
    1 league = 3 to 4 mile | Ann
    1 league = 4 to 5 mile | Bo
    1 to 2 ell = 2 ell | Cy

    """
  stdout = "Kept 3 of 3 statements.\n"
  expect_output("settle -", input, stdout)
}
