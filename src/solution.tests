import ./samples

const lengths = """
  1 league = 3 to 4 mile | Ann
  1 mile = 8 furlong | Bo
  1 crown = 5 shilling | Cy
  """

// Whether the statements hold if the measures have these sizes.
fn are_true(sizes: [ratio.Word], scope: Scope) -> Bool {
  measures = samples.parse(lengths)
  var proposed = Solution { sizes: Sizes.new(), units: Units.new() }
  proposed.sizes.grow_to(sizes.size)
  for size in sizes[1..] { _ = proposed.units.add(units.base, :short(size, sizes[0])) }
  proposed.satisfies(measures.statements, measures.groups, scope)
}

test "sizes pass up to each end of a range, and not beyond" {
  everything = Scope { groups: :only(Set.of([0, 1])) }
  expect are_true([each(24, 25, 32), 8, 1, 5, 1], everything)
  expect not are_true([each(23, 33), 8, 1, 5, 1], everything)
  expect not are_true([27, 9, 1, 5, 1], everything)
}

test "only what's outside the scope may be false" {
  sizes: List<ratio.Word> = [24, 8, 1, 6, 1]
  expect are_true(sizes, Scope { groups: :only(Set.of([0])) })
  expect are_true(sizes, Scope { groups: :only(Set.of([0, 1])), left_out: Set.of([2]) })
  expect are_true(sizes, Scope { groups: :all_but(Set.of([1])) })
  expect not are_true(sizes, Scope { groups: :all_but(Set.of([0])) })
  expect not are_true(sizes, Scope { groups: :only(Set.of([1])), left_out: Set.of([0, 1]) })
}
