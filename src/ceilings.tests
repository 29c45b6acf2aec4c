import ./canon
import ./model
import ./samples

test "the ceilings are the model's, between any measures of a group that had a conflict" {
  for seed in samples.seeds(400) {
    all_said = model.random_world(seed)
    measures = samples.parse(model.file_of(all_said))
    left_out = canon.settle(measures, List.filled(all_said.size, 0)).left_out
    kept = List.filled_by(all_said.size, at => u32(at)).filter(index => not left_out.has(index))
    bounds = model.upper_bounds(kept.map(index => all_said[index])) else panic("those agree")

    var expected = Map<Pair, model.Fraction>()
    for (start, end), most in bounds {
      if not left_out.any(index => bounds.has((start, all_said[index].left))) { continue }
      from = measures.find("m{start}") else panic("a statement names it")
      to = measures.find("m{end}") else panic("a statement names it")
      expected[Pair { from, to }] = most
    }

    found = find(measures, left_out, expected.keys())
    for pair, most in expected {
      expect found.get(pair) is some(ceiling)
        and most.compare(model.Fraction { top: ceiling.numerator(), bottom: ceiling.denominator() })
          == 0
    }
  }
}
