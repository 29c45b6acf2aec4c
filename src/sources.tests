// Which sources are refused. trust.tests has how they're matched and ranked.
import random
import server/scenarios
import ./main { expect_output, expect_refused }
import ./piece { BadLine }
import ./reader { BadLines }
import ./samples { parse, words_of_names }
import ./world { is_refused }

test "a character is ignored just if it's a format character" {
  for code in 0..0xf_0000 {
    c = Char.of(u32(code)) else continue
    if unicode.category(c) is :unassigned | :private_use | :other_letter
        and not unicode.is_default_ignorable(c) {
      continue
    }

    is_format = unicode.category(c) == :format
    expect (c, key_of("A{c}nn") == key_of("Ann")) == (c, is_format)
  }
}

test "format characters and spaces aren't a source" with scenarios {
  input = "1 crown = 5 shilling | Ann\n1 mile = 8 furlong | \u{200e} \u{ad}\n"
  expect_refused(input, 2, `expected "|" and a source after the statement`)
}

test "a source that only looks like one is refused, whichever reader meets it" {
  source = each("\u{a0}", "\u{3000} \u{200b}", "\u{feff}")
  expect parse("1 a = 2{each(" ", "  ")}b | {source}") fails BadLines {
    lines: [BadLine { line_number: 1, problem: :no_source }],
  }

  expect parse("1 a = 2 b | {source}Zoë").statement_count == 1
}

test "joining two files can't lose a statement" with scenarios {
  input = "1 crown = 5 shilling | Ann, ch. 3" + "1 crown = 6 shilling | Bo, p. 8\n"
  expect_refused(
    input,
    1,
    "the source looks like a second statement: put each on a line of its own",
  )
}

test "a source may have a \"|\" and then an \"=\", and a comment may have anything" with scenarios {
  input = """
    1 crown = 5 shilling | Ann | vol. 2
    # 1 crown = 7 shilling | Cy1 crown = 8 shilling | Di
    1 crown = 5 to 6 shilling | wiki.example/coins?id=3
    1 shilling = 12 penny | Bo | wiki.example/coins?id=4

    """
  expect_output("check -", input, "No contradiction in 3 statements.\n")
}

test "two statements that are each good are refused when they're run together" {
  var rng = random.new(each(u64(1), 2))
  for _ in 0..500 {
    lines = List.filled_by(2, _ => {
      gap = ["", " ", " ", " ", "\t", " ".repeat(70)][rng.below(6)]
      name = words_of_names[rng.below(words_of_names.size)]
      amount = ["3", "2.5 to 4", "1{"0".repeat(rng.below(150))}"][rng.below(3)]
      author = ["Ann", "Zoë", "Bo | vol. 2", "coins?id=3", "# 4", "|", "="][rng.below(7)]
      "1 {name}{gap}={gap}{amount} ton{gap}|{gap}{author}{".".repeat(rng.below(3) * rng.below(70))}"
    })

    expect not is_refused(lines[0], edit rng) and not is_refused(lines[1], edit rng)
    expect is_refused(lines[0] + lines[1], edit rng)
  }
}

test "a source is refused just if it has an \"=\" and a later \"|\", at any distance" {
  (signs, is_bad) = each(
    ("=|", true),
    ("|=|", true),
    ("=|=", true),
    ("==|", true),
    ("=", false),
    ("|", false),
    ("|=", false),
    ("||=", false),
    ("|==", false),
  )
  var rng = random.new(1)
  for distance in 0..140 {
    for padded in 0..=signs.size {
      filler = ["x", "x", " ", "é"][rng.below(4)].repeat(distance)
      line = "1 a = 2 b |{["", " "][rng.below(2)]}{signs[..padded]}{filler}{signs[padded..]}"
      expect is_refused(line, edit rng) == is_bad
    }
  }
}
