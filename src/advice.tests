// The advice for a line that's set aside.
import random
import server/scenarios
import ./main { checked, expect_output, settled }
import ./model
import ./samples

test "the advice goes by all the kept statements, and keeps a single left amount" with scenarios {
  input = """
    1 league = 3 to 4 mile | Ann
    2 1/2 league = 12 to 13 mile | Bo
    1 league = 28 to 40 furlong | Cy
    1 mile = 8 furlong | Cy
    3 to 4 tun = 24 barrel | Di
    1 tun = 8 to 9 barrel | Ed
    1 to 2 tun = 7 barrel | Flo
    2 ell = 3 ell | Flo

    """
  stdout = """
    Set aside line 2:
      line 1: 1 league = 3 to 4 mile | Ann
        so 1 league is at most 4 mile
      line 2: 2 1/2 league = 12 to 13 mile | Bo
        so 1 mile is at most 5/24 league
      Together, 1 league is at most 4 × 5/24 = 5/6 league.
      That's impossible.
      It would fit as: 5/2 league = 35/4 to 10 mile

    Set aside line 7:
      line 6: 1 tun = 8 to 9 barrel | Ed
        so 1 tun is at least 8 barrel
      line 7: 1 to 2 tun = 7 barrel | Flo
        so 1 barrel is at least 1/7 tun
      Together, 1 tun is at least 8 × 1/7 = 8/7 tun.
      That's impossible.
      It would fit as: 1 tun = 8 barrel

    Set aside line 8:
      line 8: 2 ell = 3 ell | Flo
        so 1 ell is exactly 3/2 ell
      That's impossible.
      It would fit as: 2 ell = 2 ell

    Kept 5 of 8 statements.

    """
  expect_output("settle -", input, stdout, exit_code: 1)
}

pub fn advice_for(text: Str, places: Size? = none) -> List<Text> {
  report = settled(text, places).text
  report.lines().filter_map(line => line.strip_prefix("  It would fit as: ").map(fit => "{fit}"))
}

test "the advice has names as first spelled, and amounts in lowest terms" {
  expect advice_for("3 Sea  Mile = 1 to 2 league | Ann\n1.50 sea mile = 9 LEAGUE | Bo")
    == ["3/2 Sea Mile = 1/2 to 1 league"]
  expect advice_for("1 a = 3 b | Ann\n2 to 4/2 b = 9 a | Bo") == ["2 b = 2/3 a"]
  expect advice_for("1 a = 1 to 3 b | Ann\n1 a = 9 b | Bo\n1 a = 3 to 4 b | Cy") == ["1 a = 3 b"]
  expect advice_for("1 to 2 ell = 3 ell | Ann") == ["1 ell = 1 ell"]
}

test "any or all of the set-aside lines can be rewritten as advised" {
  places: Size? = each(none, 0, 2, 12)
  for seed in samples.seeds(200) {
    text = if seed % 2 == 0 {
      samples.shared_world(seed)
    } else {
      model.file_of(model.random_world(seed))
    }

    numbers = settled(text).text.lines().filter_map(line => {
      (try line.strip_prefix("Set aside line ")).trim_suffix(":").to_int()
    })

    var lines = text.lines().map(line => "{line}"), rng = random.new(u64(seed))
    for at, fit in advice_for(text, places) {
      lines[numbers[at] - 1] = if seed % 3 == 0 and rng.below(2) == 0 { "" } else { "{fit} | Ed" }
    }

    expect not checked(lines.join("\n")).has_contradiction
  }
}

// Among so many, a group is searched in another way, and gets its advice along with the others.
test "unrelated worlds get the same advice together as apart" {
  texts = List
    .filled_by(2000, seed => {
      model.file_of(model.random_world(seed)).replace(" m", " world{seed} m")
    })
    .filter(text => text.size < 4000)
  expect advice_for(texts.join("")) == texts.flat_map(text => advice_for(text))
}
