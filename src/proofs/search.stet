// What the search's claims rest on, and what follows from them.
part of search

proof fn chain_stays_in_group(
  measures: World,
  statements: [Statement],
  start: Measure,
  end: Measure,
  steps: [Step],
) {
  require every said in statements { measures.knows(said) }
  claim if evidence.is_chain(statements, start, end, steps) {
    start == end or measures.groups.has_together(start, end)
  }

  if steps.last() is some(last) and statements.get(last.statement) is some(used) {
    middle = if last.is_forward { used.left } else { used.right }
    chain_stays_in_group(measures, statements, start, middle, steps[..steps.size - 1])
  }
}

// Each group takes its sizes from one solution or the other.
spec fn combined(measures: World, searched: [Quantity]) -> [Quantity] {
  opaque

  claim every measure: Measure {
    size_in(result, measure) == size_in(solution_for(measures, searched, measure), measure)
  }

  range_list(0, 1 << 32)
    .map(at => size_in(solution_for(measures, searched, Measure(at)), Measure(at)))
}

spec fn solution_for(measures: World, searched: [Quantity], measure: Measure) -> [Quantity] {
  if measures.is_suspect(measure) { searched } else { measures.clearance.solution.values() }
}

proof fn solutions_combine(
  measures: World,
  findings: [Finding],
  scope: Scope,
  searched: [Quantity],
) {
  require solution.hold_in(searched, measures.statements, measures.groups, scope)
  require every group in measures.clearance.suspects { scope.groups.has(group) }
  require every index: u32 { scope.left_out.has(index) == is_blamed(findings, index) }
  claim any sizes: List<Quantity> { others_hold(measures, findings, sizes) }

  prove others_hold(measures, findings, combined(measures, searched))
}
