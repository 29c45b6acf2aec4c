fn spellings(world: World) -> List<Str> {
  List.filled_by(world.names.count(), measure => world.names.spelling(Measure(measure)))
}

test "comments, blank lines, CR LF and a byte-order mark are passed over" {
  world = parse("\u{feff}# Lengths\r\n\r\n  1 league = 3 mile | Ann \r\n1 mile = 8 furlong | Bo")
  expect spellings(world) == ["league", "mile", "furlong"]
  expect world.statements.pages[0].rows.map(each => (each.left, each.right)) == [(0, 1), (1, 2)]
  expect world.passages == [
    Passage { line_number: 3, text: "1 league = 3 mile | Ann" },
    Passage { line_number: 4, text: "1 mile = 8 furlong | Bo" },
  ]
}

test "case, spacing and the form of an accent or an apostrophe don't make a new measure" {
  world = parse("1 King’s  Écu = 2 Sou | Ann\n1 king's e\u{301}cu = 2 sou | Bo")
  expect spellings(world) == ["King’s  Écu", "Sou"]
  expect world.find(" KING'S ÉCU") == 0 and world.find("king's ecu") is none
}

test "every bad line is reported" {
  input = concat(["1 a = 2 b\n1 a = 2 b | Ann\n", [0xff], "\n# c\r1 a = 3 b | Bo\n# c\u{2028}d"])
  expect parse(input) fails BadLines {
    lines: [
      BadLine { line_number: 1, problem: :no_source },
      BadLine { line_number: 3, problem: :not_utf8 },
      BadLine { line_number: 4, problem: :stray_line_break },
      BadLine { line_number: 5, problem: :stray_line_break },
    ],
  }
}

test "a plural is pointed out until a statement compares it with its singular" {
  text = "1 mile = 2 inches | Ann\n1 Miles = 2 inch | Bo\n1 penny = 1 pennies | Cy"
  expect parse(text).likely_plurals() == [(3, 1), (0, 2)]
}
