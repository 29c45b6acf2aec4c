fn meaning(equation: Str) -> Text {
  line = "{equation} | Ann"
  parsed = parse(line)
  "{parsed.left}: {parsed.range.low}..{parsed.range.high} {parsed.right}"
}

expect meaning("1 league = 3 mile") == "league: 3..3 mile"
expect meaning("4 league=6\tsea mile") == "league: 3/2..3/2 sea mile"
expect meaning("0.1 ell = 0.30 span") == "ell: 3..3 span"
expect meaning("1/3 ell = 3 1/2 span") == "ell: 21/2..21/2 span"
expect meaning("2 barrel = 70 to 72 1/2 gallon") == "barrel: 35..145/4 gallon"
expect meaning("2 to 3 barrel = 5 to 7 keg") == "barrel: 5/3..7/2 keg"
expect meaning("1 king’s écu = 2 half-mark2") == "king’s écu: 2..2 half-mark2"
expect meaning("1 कोस = 2 里") == "कोस: 2..2 里"

expect parse("1 league = 3 mile") fails :no_source
expect parse("1 league = 3 mile | ") fails :no_source
expect parse("1 league = 3 mile | a | b = # c").right == "mile"
expect parse("1 league = 3 mile | a = b | # c") fails :second_statement
expect meaning("1 league is 3 mile") fails :no_equals
expect meaning("1 league = 3 mile = 24 furlong") fails :no_equals
expect meaning("1 league = 4 to 3 mile") fails :backward_range

test "a malformed amount is refused" {
  amount = each(
    "",
    "-3",
    "+3",
    "1,000",
    "1e3",
    "3.",
    ".5",
    "1.2.3",
    "3..4",
    "3-4",
    "1/",
    "1/2/3",
    "1.5/2",
    "1 500/3",
    "1.5 1/2",
    "3 to",
    "½",
  )
  expect meaning("1 league = {amount} mile") fails :bad_number
}

test "zero is refused" {
  expect meaning("1 league = {each("0", "0.00", "0/3", "3/0", "1 1/0", "0 to 3")} mile") fails :zero
}

test "a name can't swallow part of an amount, or hide a character" {
  name = each(
    "",
    "or 4 mile",
    "000 mile",
    "- 4 mile",
    "½ mile",
    "mile >",
    "mi\u{200b}le",
    "mile # x",
    "mile/day",
  )
  expect meaning("1 league = 3 {name}") fails :bad_name
}

test "no digit of a long number is lost" {
  zeros = "0".repeat(6000)
  exact = "1{zeros}1/1{zeros}0"
  expect meaning("1 a = 1.{zeros}1 b") == "a: {exact}..{exact} b"
}

test "a printed ratio reads back the same" (terms: List<(ratio.Word, ratio.Word)>) {
  value = ratio.product(terms.map(((top, bottom)) => Ratio.short(top, bottom)))
  line = "1 a = {value} b | Ann"
  expect parse(line).range.low.compare(value) == 0
}
