// Ranks statements by their sources. A lower rank comes first.
import parallel
import ./sources
import ./world { World }

// The source that the notes on plurals advise.
const spelling = "spelling"

pub data UnknownSource { name: Text }

// Returns each statement's rank, or fails with the first trusted name that no source matches.
pub fn ranks(measures: World, trusted: [Text]) -> List<Size> {
  passages = measures.passages(List.filled_by(measures.statement_count, index => u32(index)))
  cited = parallel.filled_by(measures.statement_count, index => {
    passage = passages.get(u32(index)) else panic("each passage was read")
    sources.key_of(passage.text.cut('|').1 else panic("a statement has a source"))
  })

  keys = trusted.map(name => sources.key_of(name))
  for at, key in keys {
    if not cited.any(source => sources.matches(source, key)) {
      fail UnknownSource { name: trusted[at] }
    }
  }

  cited.map(source => rank_of(source, keys))
}

fn rank_of(source: Str, trusted: [Text]) -> Size {
  if source == spelling { return 0 }
  1 + (trusted.find_where(key => sources.matches(source, key)) else trusted.size)
}
