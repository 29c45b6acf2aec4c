// How to mend the statements that were set aside.
import ./canon { Canon }
import ./ceilings
import ./decimals
import ./numeral
import ./quantity { Quantity }
import ./ratio { Ratio }
import ./statement { Range, Statement }
import ./survey { Pair }
import ./world { World }

// For each exclusion, a statement with the same sides, and the tightest range that all the kept
// ones allow.
pub fn mend_all(measures: World, settled: Canon) -> List<Statement> {
  claim result.size == settled.exclusions.size
  claim every at, mended in result {
    is_tightest(measures, settled.left_out, mended) and any said: Statement {
      measures.statements.has_at(settled.exclusions[at].index, said)
        and (said.left, said.right) == (mended.left, mended.right)
    }
  }

  // Following the advice can't cause a contradiction: any sizes that suit the kept statements suit
  // all the mended ones too.
  claim every sizes: List<Quantity> {
    if canon.kept_hold(measures, settled.left_out, sizes) {
      every mended in result { mended.holds(sizes) }
    }
  }

  originals = settled.exclusions.map(each => measures.statements.statement(each.index))
  pairs = originals.flat_map(said => {
    [Pair { from: said.left, to: said.right }, Pair { from: said.right, to: said.left }]
  })

  found = ceilings.find(measures, settled.left_out, pairs)
  originals.map(said => mend(said, found))
}

// Each end of its range is a limit that the kept statements set, and can reach.
pub spec fn is_tightest(measures: World, left_out: Set<u32>, said: Statement) -> Bool {
  (there, back) =
    (Pair { from: said.left, to: said.right }, Pair { from: said.right, to: said.left })
  ceilings.is_ceiling(
    measures.statements,
    measures.groups,
    left_out,
    there,
    said.range.high.value(),
  )
    and ceilings.is_ceiling(
      measures.statements,
      measures.groups,
      left_out,
      back,
      said.range.low.value().inverse(),
    )
}

fn mend(said: Statement, found: Map<Pair, Ratio>) -> Statement {
  there = found.get(Pair { from: said.left, to: said.right }) else panic("each pair was asked for")
  back = found.get(Pair { from: said.right, to: said.left }) else panic("each pair was asked for")
  Statement {
    left: said.left,
    right: said.right,
    range: Range { low: back.inverse(), high: there },
  }
}

// The amounts in "`count` league = `low` to `high` mile". There's no `high` if it equals `low`.
pub data Amounts { count: Text, low: Text, high: Text? }

// This much of the right measure is between the ends, as they read back.
spec fn Amounts.allow(self, amount: Quantity) -> Bool {
  numeral.value_of(@low) is some(least)
    and numeral.value_of(@high else @low) is some(most)
    and least.is_at_most(amount)
    and amount.is_at_most(most)
}

// They read back as the very range, scaled by the count.
spec fn Amounts.are_exact(self, range: Range, scale: Quantity) -> Bool {
  numeral.spells(@count, scale)
    and numeral.spells(@low, range.low.value().times(scale))
    and numeral.spells(@high else @low, range.high.value().times(scale))
}

// What would fit, and the exact amounts that it was rounded from, if it was.
pub data Advice { fit: Amounts, unrounded: Amounts? }

// The amounts are in decimals if there are `places`.
pub fn write(range: Range, typed: Range, places: Size?) -> Advice {
  // Rounded advice never passes for exact advice, and the exact advice is never given twice.
  spec scale = scale_of(typed)
  claim (result.unrounded is none) == result.fit.are_exact(range, scale)
  claim if result.unrounded is some(exact) { exact.are_exact(range, scale) }
  claim places is not none or result.unrounded is none

  wanted = places else return Advice { fit: amounts(range, typed), unrounded: none }
  (fit, is_exact) = decimal_amounts(range, typed, wanted)
  Advice { fit, unrounded: if is_exact { none } else { amounts(range, typed) } }
}

// Writes a range with the left amount that was typed, or with 1 if that wasn't a single value.
fn amounts(range: Range, typed: Range) -> Amounts {
  claim result.are_exact(range, scale_of(typed))

  count = count_for(typed)
  prove if range.low.value().equals(range.high.value()) {
    range.low.value().times(count.value()).equals(range.high.value().times(count.value()))
  }

  Amounts {
    count: count.written(),
    low: range.low.times(count).written(),
    high: if range.is_exact() { none } else { range.high.times(count).written() },
  }
}

// The same in decimals. The ends are rounded outward, even those of a single value, since a range
// that lost any of its values could contradict the kept statements or the other advice. It also
// returns whether they're exact.
fn decimal_amounts(range: Range, typed: Range, places: Size) -> (Amounts, Bool) {
  spec scale = scale_of(typed)
  claim numeral.spells(result.0.count, scale)
  claim decimals.is_rounded(result.0.low, range.low.value().times(scale), places, :down)
  claim decimals.is_rounded(
    result.0.high else result.0.low,
    range.high.value().times(scale),
    places,
    :up,
  )
  claim result.1 == result.0.are_exact(range, scale)

  // Rounding can't cause a contradiction: what's printed allows all that the exact range does.
  claim every value: Quantity {
    if range.has(value) { result.0.allow(value.times(scale)) }
  }

  count = count_for(typed)
  low = decimals.rounded(range.low.times(count), places, :down)
  high = decimals.rounded(range.high.times(count), places, :up)
  fit = Amounts {
    count: decimals.exact(count),
    low: low.text,
    high: if high.text == low.text { none } else { high.text },
  }

  prove every value: Quantity {
    if range.has(value) { fit.allow(value.times(scale)) }
  } by {
    wider_ends_allow(fit, range, scale, value)
  }

  (fit, low.is_exact and high.is_exact)
}

proof fn wider_ends_allow(fit: Amounts, range: Range, scale: Quantity, value: Quantity) {
  spec (low, high) = (range.low.value().times(scale), range.high.value().times(scale))

  require numeral.value_of(fit.low) is some(least) and least.is_at_most(low)
  require numeral.value_of(fit.high else fit.low) is some(most) and high.is_at_most(most)

  claim if range.has(value) { fit.allow(value.times(scale)) }

  quantity.scaling_keeps_order(scale, range.low.value(), value)
  quantity.scaling_keeps_order(scale, value, range.high.value())
}

spec fn scale_of(typed: Range) -> Quantity {
  if typed.low.value().equals(typed.high.value()) { typed.low.value() } else { quantity.one() }
}

fn count_for(typed: Range) -> Ratio {
  if typed.is_exact() { typed.low } else { ratio.one }
}
