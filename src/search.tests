import big
import ./canon
import ./evidence { Bound }
import ./model
import ./plain/search as plain_search
import ./plain/world as plain_world
import ./samples

test "each loop is impossible, no two share a statement, and the other statements agree" {
  for seed in samples.seeds(2000) {
    all_said = model.random_world(seed)
    text = model.file_of(all_said)
    var is_blamed = List.filled(all_said.size, false)
    for found in contradictions(samples.parse(text)) {
      expect model.upper_bounds(found.indexes.map(index => all_said[index])) is none
      for index in found.indexes {
        expect not is_blamed[index]
        is_blamed[index] = true
      }
    }

    var others = List<model.Said>()
    for index, said in all_said {
      if not is_blamed[index] { others.push(said) }
    }

    expect model.upper_bounds(others) is not none
  }
}

fn is_equal(found: Finding, expected: model.Fraction?) -> Bool {
  factor = model.Fraction {
    top: found.bound.factor.numerator(),
    bottom: found.bound.factor.denominator(),
  }

  expected is some(fraction) and fraction.compare(factor) == 0
}

test "every pair of measures is related as the model says" {
  for seed in samples.seeds(500) {
    all_said = model.random_world(seed)
    text = model.file_of(all_said)
    measures = samples.parse(text)
    for start in 0..model.max_measures {
      first = measures.find("m{start}") else continue
      group = model.linked_to(all_said, start)
      bounds = model.upper_bounds(all_said.filter(said => group.has(said.left)))
      for end in 0..model.max_measures {
        second = measures.find("m{end}") else continue
        match relate(measures, first, second) {
          :unrelated => { expect not group.has(end) }
          :conflicting(_) => { expect group.has(end) and bounds is none }
          :between(there, back) => {
            most = bounds else panic("the model found a contradiction")
            expect is_equal(there, most.get((start, end)))
              and is_equal(back, most.get((end, start)))
          }
        }
      }
    }
  }
}

test "once they're settled, each pair is related as the model says of the kept statements" {
  for seed in samples.seeds(200) {
    all_said = model.random_world(seed)
    measures = samples.parse(model.file_of(all_said))
    left_out = canon.settle(measures, List.filled(all_said.size, 0)).left_out
    kept = model.kept(all_said, List.filled_by(all_said.size, at => at))
    most = model.upper_bounds(kept.map(at => all_said[at])) else panic("those agree")
    for start in 0..model.max_measures {
      first = measures.find("m{start}") else continue
      for end in 0..model.max_measures {
        second = measures.find("m{end}") else continue
        expect match relate(measures, first, second, left_out) {
          :unrelated => not model.linked_to(all_said, start).has(end)
          :conflicting(_) => false
          :between(there, back) => {
            is_equal(there, most.get((start, end))) and is_equal(back, most.get((end, start)))
          }
        }
      }
    }
  }
}

fn is_same(measures: World, found: Finding, plain: plain_world.World, expected: Bound) -> Bool {
  passages = measures.passages(found.indexes)
  found.bound.start == expected.start
    and found.bound.steps.map(step => step.is_forward)
      == expected.steps.map(step => step.is_forward)
    and found.indexes.filter_map(index => passages.get(index)?.line_number)
      == expected.steps.map(step => plain.passages[step.statement].line_number)
}

const piece_sizes: List<Size> = [50, 400, 100_000]

// The groups, loops and chains are those of the plain search.
fn expect_same_findings(text: Str) {
  checked = world.read(samples.in_pieces(text, piece_sizes), :checking)
  plain = plain_world.parse(text)
  (loops, plain_loops) = (contradictions(checked), plain_search.contradictions(plain))
  expect loops.size == plain_loops.size and checked.statement_count == plain.statements.size
  for at, found in loops { expect is_same(checked, found, plain, plain_loops[at]) }

  leaders = plain.group_leaders()
  firsts = Set.of(leaders).keys()
  expect checked.groups.of_measure.map(group => firsts[group]) == leaders

  for at in 0..min(plain.names.size, 3) {
    (first, second) = (Measure(at), Measure(plain.names.size - 1 - at))
    measures = world.read(samples.in_pieces(text, piece_sizes), :relating(plain.names[at]))
    expect match (relate(measures, first, second), plain_search.relate(plain, first, second)) {
      (:unrelated, :unrelated) => true
      (:conflicting(found), :conflicting(expected)) => is_same(measures, found, plain, expected)
      (:between(there, back), :between(out, home)) => {
        is_same(measures, there, plain, out) and is_same(measures, back, plain, home)
      }
      else => false
    }
  }
}

test "the loops and chains are the very ones that the plain search finds" {
  for seed in samples.seeds(1000) {
    expect_same_findings(model.file_of(model.random_world(seed)))
  }
}

test "they're the same in larger worlds too" {
  for seed in samples.seeds(400) { expect_same_findings(samples.shared_world(seed)) }
}

fn blamed(text: Str) -> List<List<u32>> {
  contradictions(samples.parse(text)).map(found => found.indexes)
}

expect blamed("").is_empty()
expect blamed("1 a = 1 a | Ann").is_empty()
expect blamed("1 a = 2 a | Ann\n2 a = 1 a | Bo") == [[0], [1]]

test "ranges that only touch agree, and the least gap between them doesn't" {
  expect blamed("1 a = 2 to 3 b | Ann\n1 a = 3 to 4 b | Bo").is_empty()
  expect blamed("1 a = 2 to 3 b | Ann\n1 a = 3.{"0".repeat(9000)}1 to 4 b | Bo") == [[0, 1]]
}

test "rounding doesn't add up around a long loop" {
  var text = ""
  for at in 0..2000 { text.add("1 m{at} = 3 m{at + 1} | Ann\n") }
  excess = each(-1, 0, 1)
  text.add("1 m0 = {big.Integer.from_int(3).pow(2000).add_int(excess)} m2000 | Bo\n")
  expect blamed(text).sum(steps => steps.size) == if excess == 0 { 0 } else { 2001 }
}
