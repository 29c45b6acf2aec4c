import big { Nat }

// 1 + 10^-places
fn hair(places: Size) -> Ratio {
  power = Nat.from_u64(10).pow(places)
  ratio.of(power.add(Nat.from_u64(1)), power) else panic("a power isn't zero")
}

test "a tie holds both ways, and a gap of any size only one way" {
  var all = Units.new(), trunk = base
  for _ in 0..20 { trunk = all.add(trunk, :short(999_999_999_989, 7)) }
  var first = trunk, second = trunk
  for step in 1..=u64(30) {
    first = all.add(first, :short(step, 11))
    second = all.add(second, :short(31 - step, 11))
  }

  expect all.is_at_most(first, ratio.one, second) and all.is_at_most(second, ratio.one, first)

  gap = hair(each(1, 30, 200))
  expect all.is_at_most(first, gap, second) and not all.is_at_most(first, gap.inverse(), second)
}

test "a unit ties with its parent both ways" {
  var all = Units.new()
  parent = all.add(base, :short(5, 3))
  child = all.add(parent, :short(7, 2))
  for (first, tie, second) in [
    (child, Ratio.short(7, 2), parent),
    (parent, Ratio.short(2, 7), child),
  ] {
    expect all.is_at_most(first, tie, second)
    expect not all.is_at_most(first, tie.times(hair(200).inverse()), second)
  }
}
