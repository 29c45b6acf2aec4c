// Finds how to mend the statements that were set aside. amounts.stet writes that advice.
import ./canon { Canon }
import ./ceilings
import ./quantity { Quantity }
import ./ratio { Ratio }
import ./statement { Range, Statement }
import ./survey { Pair }
import ./world { World }

// For each exclusion, a statement with the same sides, and the tightest range that all the kept
// ones allow.
pub fn mend_all(measures: World, settled: Canon) -> List<Statement> {
  claim result.size == settled.exclusions.size
  claim every at, mended in result {
    is_tightest(measures, settled.left_out, mended) and any said: Statement {
      measures.statements.has_at(settled.exclusions[at].index, said)
        and (said.left, said.right) == (mended.left, mended.right)
    }
  }

  // Following the advice can't cause a contradiction: any sizes that suit the kept statements suit
  // all the mended ones too.
  claim every sizes: List<Quantity> {
    if canon.kept_hold(measures, settled.left_out, sizes) {
      every mended in result { mended.holds(sizes) }
    }
  }

  originals = settled.exclusions.map(each => measures.statements.statement(each.index))
  pairs = originals.flat_map(said => {
    [Pair { from: said.left, to: said.right }, Pair { from: said.right, to: said.left }]
  })

  found = ceilings.find(measures, settled.left_out, pairs)
  originals.map(said => mend(said, found))
}

// Each end of its range is a limit that the kept statements set, and can reach.
pub spec fn is_tightest(measures: World, left_out: Set<u32>, said: Statement) -> Bool {
  (there, back) =
    (Pair { from: said.left, to: said.right }, Pair { from: said.right, to: said.left })
  ceilings.is_ceiling(
    measures.statements,
    measures.groups,
    left_out,
    there,
    said.range.high.value(),
  )
    and ceilings.is_ceiling(
      measures.statements,
      measures.groups,
      left_out,
      back,
      said.range.low.value().inverse(),
    )
}

fn mend(said: Statement, found: Map<Pair, Ratio>) -> Statement {
  there = found.get(Pair { from: said.left, to: said.right }) else panic("each pair was asked for")
  back = found.get(Pair { from: said.right, to: said.left }) else panic("each pair was asked for")
  Statement {
    left: said.left,
    right: said.right,
    range: Range { low: back.inverse(), high: there },
  }
}
