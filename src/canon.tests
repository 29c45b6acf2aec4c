import random
import ./model
import ./samples
import ./search

fn random_ranks(seed: Int, count: Size) -> List<Size> {
  var rng = random.new(u64(seed))
  List.filled_by(count, _ => rng.below([1, 3, 100][seed % 3]))
}

test "the statements that are kept are the model's, and each other has a loop of earlier ones" {
  for seed in samples.seeds(400) {
    all_said = model.random_world(seed)
    ranks = random_ranks(seed, all_said.size)
    all = List.filled_by(all_said.size, at => at)
    order = all.sorted_by(at => (ranks[at], at))
    kept = model.kept(all_said, order)
    settled = settle(samples.parse(model.file_of(all_said)), ranks)
    expect settled.exclusions.map(each => Int(each.index)) == all.filter(at => not kept.has(at))

    for Exclusion { index, found } in settled.exclusions {
      earlier = order[..order.find(index) else panic("each has a turn")]
      expect found.indexes.filter(other => not (kept.has(other) and earlier.has(other))) == [index]
      expect model.upper_bounds(found.indexes.map(other => all_said[other])) is none
    }
  }
}

// A loop for each that's set aside, and a solution for the rest, leave just one possible answer.
test "larger worlds get past the checks, and lose a statement of each contradiction" {
  for seed in samples.seeds(400) {
    measures = samples.parse(samples.shared_world(seed))
    left_out = settle(measures, random_ranks(seed, measures.statement_count)).left_out
    for found in search.contradictions(measures) {
      expect found.indexes.any(index => left_out.has(index))
    }
  }
}

fn loops_in(text: Str) -> List<(u32, List<u32>)> {
  measures = samples.parse(text)
  settled = settle(measures, List.filled(measures.statement_count, 0))
  settled.exclusions.map(each => (each.index, each.found.indexes.sorted()))
}

expect loops_in("").is_empty()
expect loops_in("1 a = 2 a | Ann\n1 to 2 a = 2 a | Bo") == [(0, [0])]

test "a statement that's set aside counts against no other, not even by its end that fits" {
  expect loops_in("1 a = 1 to 4 b | Ann\n1 a = 5 to 6 b | Bo\n1 a = 2 b | Cy") == [(1, [0, 1])]
}

test "ranges that only touch are kept, and the least gap sets one aside" {
  expect loops_in("1 a = 2 to 3 b | Ann\n1 a = 3 to 4 b | Bo").is_empty()
  expect loops_in("1 a = 2 to 3 b | Ann\n1 a = 3.{"0".repeat(9000)}1 to 4 b | Bo") == [(1, [0, 1])]
}

// Wherever the batches are cut, one of them has the last three lines for some count.
test "a line isn't set aside for a loop with an earlier one that's set aside too" {
  count = each(1..30)
  narrowing = List.filled_by(count, at => "1 a = 1 to {99 - at} b | Ann\n").join("")
  text = "{narrowing}1 a = 1 to 50 b | Ann\n1 a = 60 to 70 b | Bo\n1 a = 1 to 40 b | Cy\n"
  expect loops_in(text) == [(u32(count + 1), [u32(count), u32(count + 1)])]
}

test "many loops don't all go the long way round, once a short cut is kept" {
  chain = List.filled_by(50, at => "1 m{at} = 1 m{at + 1} | Ann\n").join("")
  loops = loops_in("{chain}1 m0 = 1 m50 | Bo\n{"1 m0 = 2 m49 | Cy\n".repeat(100)}")
  expect loops.size == 100 and loops.count(((_, indexes)) => indexes.size == 3) >= 95
}

test "a tree can be grown afresh hundreds of times" {
  chain = List.filled_by(300, at => "1 m{at} = 1 m{at + 1} | Ann\n").join("")
  expect loops_in("{chain}{"1 m0 = 2 m300 | Bo\n".repeat(200)}").size == 200
}

test "a loop needs its statement, and can't have one that comes later or was set aside" {
  expect is_fair(1, [0, 1], [0, 0], Set.of([1]))
  expect not is_fair(1, [0], [0, 0], Set.of([1]))
  expect not is_fair(1, [0, 1], [1, 0], Set.of([1]))
  expect not is_fair(0, [0, 1], [0, 0], Set.of([0]))
  expect not is_fair(1, [0, 1], [0, 0], Set.of([0, 1]))
}
