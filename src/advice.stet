// How to mend the statements that were set aside.
import ./canon { Canon }
import ./ceilings
import ./ratio { Ratio }
import ./statement { Range, Statement }
import ./survey { Pair }
import ./world { World }

// For each exclusion, a statement with the same sides, and the tightest range that all the kept
// ones allow.
pub fn mend_all(measures: World, settled: Canon) -> List<Statement> {
  originals = settled.exclusions.map(each => measures.statements.statement(each.index))
  pairs = originals.flat_map(said => {
    [Pair { from: said.left, to: said.right }, Pair { from: said.right, to: said.left }]
  })

  found = ceilings.find(measures, settled.left_out, pairs)
  originals.map(said => mend(said, found))
}

fn mend(said: Statement, found: Map<Pair, Ratio>) -> Statement {
  there = found.get(Pair { from: said.left, to: said.right }) else panic("each pair was asked for")
  back = found.get(Pair { from: said.right, to: said.left }) else panic("each pair was asked for")
  Statement {
    left: said.left,
    right: said.right,
    range: Range { low: back.inverse(), high: there },
  }
}

// The amounts in "`count` league = `low` to `high` mile". There's no `high` if it equals `low`.
pub data Amounts { count: Text, low: Text, high: Text? }

// Writes a range with the left amount that was typed, or with 1 if that wasn't a single value.
pub fn amounts(range: Range, typed: Range) -> Amounts {
  count = if typed.is_exact() { typed.low } else { ratio.one }
  Amounts {
    count: count.written(),
    low: range.low.times(count).written(),
    high: if range.is_exact() { none } else { range.high.times(count).written() },
  }
}
