// What the search's claims rest on, and what follows from them.
part of search

proof fn chain_stays_in_group(
  measures: World,
  statements: [Statement],
  start: Measure,
  end: Measure,
  steps: [Step],
) {
  require every said in statements { measures.knows(said) }
  claim if evidence.is_chain(statements, start, end, steps) {
    start == end or measures.groups.has_together(start, end)
  }

  if steps.last() is some(last) and statements.get(last.statement) is some(used) {
    middle = if last.is_forward { used.left } else { used.right }
    chain_stays_in_group(measures, statements, start, middle, steps[..steps.size - 1])
  }
}

// Each group takes its sizes from one solution or the other.
spec fn combined(measures: World, searched: [Quantity]) -> [Quantity] {
  opaque

  claim every measure: Measure {
    size_in(result, measure) == size_in(solution_for(measures, searched, measure), measure)
  }

  range_list(0, 1 << 32)
    .map(at => size_in(solution_for(measures, searched, Measure(at)), Measure(at)))
}

spec fn solution_for(measures: World, searched: [Quantity], measure: Measure) -> [Quantity] {
  if measures.is_suspect(measure) { searched } else { measures.clearance.solution.values() }
}

proof fn solutions_combine(
  measures: World,
  findings: [Finding],
  scope: Scope,
  searched: [Quantity],
) {
  require solution.hold_in(searched, measures.statements, measures.groups, scope)
  require every group in measures.clearance.suspects { scope.groups.has(group) }
  require every index: u32 { scope.left_out.has(index) == is_blamed(findings, index) }
  claim any sizes: List<Quantity> { others_hold(measures, findings, sizes) }

  prove others_hold(measures, findings, combined(measures, searched))
}

// Scaling a solution gives another, and so does taking the larger size of each measure from two.
// That reaches any value between the two ends of a range.
proof fn solutions_blend(
  measures: World,
  left_out: Set<u32>,
  first: Measure,
  second: Measure,
  value: Quantity,
  there: Finding,
  back: Finding,
  highest: [Quantity],
  lowest: [Quantity],
) {
  require measures.groups.of_measure.get(first) is some(group)
    and group_holds(measures.statements, measures.groups, group, left_out, highest)
    and group_holds(measures.statements, measures.groups, group, left_out, lowest)
  require there.bound.factor.value().is_at_most(ratio_in(highest, first, second))
  require back.bound.factor.value().is_at_most(ratio_in(lowest, second, first))
  require is_between(back, value, there)
  claim any sizes: List<Quantity> { allow(measures, left_out, first, second, value, sizes) }

  quantity.order_is_transitive(
    ratio_in(lowest, first, second),
    back.bound.factor.value().inverse(),
    value,
  )
  (up, down) = (value.per(size_in(highest, first)), size_in(lowest, second).inverse())
  sizes = blended(up, highest, down, lowest)
  blend_has_value(
    value,
    size_in(highest, first),
    size_in(highest, second),
    size_in(lowest, first),
    size_in(lowest, second),
  )
  prove every said: Statement {
    if said.holds(highest) and said.holds(lowest) { said.holds(sizes) }
  } by {
    blend_keeps_range(
      said.range,
      up,
      size_in(highest, said.left),
      size_in(highest, said.right),
      down,
      size_in(lowest, said.left),
      size_in(lowest, said.right),
    )
  }

  prove allow(measures, left_out, first, second, value, sizes)
}

spec fn blended(
  up: Quantity,
  highest: [Quantity],
  down: Quantity,
  lowest: [Quantity],
) -> [Quantity] {
  opaque

  claim result.size == 1 << 32
  claim every measure: Measure {
    size_in(result, measure)
      == larger(up.times(size_in(highest, measure)), down.times(size_in(lowest, measure)))
  }

  range_list(0, 1 << 32).map(
    at => larger(up.times(size_in(highest, Measure(at))), down.times(size_in(lowest, Measure(at))))
  )
}

spec fn larger(a: Quantity, b: Quantity) -> Quantity {
  if a.is_at_most(b) { b } else { a }
}

proof fn blend_has_value(value: Quantity, a: Quantity, b: Quantity, c: Quantity, d: Quantity) {
  require value.is_at_most(a.per(b)), c.per(d).is_at_most(value)

  spec (up, down) = (value.per(a), d.inverse())
  claim larger(up.times(a), down.times(c)).per(larger(up.times(b), down.times(d))).equals(value)

  quantity.equals_keep_order(up.times(a), value, down.times(c), c.per(d))
  quantity.equals_keep_order(up.times(b), up.times(b), down.times(d), quantity.one())
  prove larger(up.times(b), down.times(d)).equals(quantity.one())
}

proof fn blend_keeps_range(
  range: statement.Range,
  up: Quantity,
  a: Quantity,
  b: Quantity,
  down: Quantity,
  c: Quantity,
  d: Quantity,
) {
  require range.has(a.per(b)), range.has(c.per(d))
  claim range.has(larger(up.times(a), down.times(c)).per(larger(up.times(b), down.times(d))))

  range.has_either(a.per(b), up.times(a).per(up.times(b)))
  range.has_either(c.per(d), down.times(c).per(down.times(d)))

  // The high end bounds the ratio, and the low end bounds its inverse.
  larger_keeps_bound(up.times(a), up.times(b), down.times(c), down.times(d), range.high.value())
  larger_keeps_bound(
    up.times(b),
    up.times(a),
    down.times(d),
    down.times(c),
    range.low.value().inverse(),
  )
}

proof fn larger_keeps_bound(a: Quantity, b: Quantity, c: Quantity, d: Quantity, bound: Quantity) {
  require a.per(b).is_at_most(bound), c.per(d).is_at_most(bound)
  claim larger(a, c).per(larger(b, d)).is_at_most(bound)

  quantity.order_multiplies(a, a, larger(b, d).inverse(), b.inverse())
  quantity.order_multiplies(c, c, larger(b, d).inverse(), d.inverse())
  quantity.order_is_transitive(a.per(larger(b, d)), a.per(b), bound)
}
