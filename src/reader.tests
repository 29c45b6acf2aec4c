// The claims about a world take these two things for granted.
import ./plain/world as plain
import ./samples
import ./statement { Statement }
import ./world

const piece_sizes: List<Size> = [60, 500]

fn all_in(statements: Ledger) -> List<Statement> {
  List.filled_by(statements.count(), index => statements.statement(u32(index)))
}

fn fits(said: Statement, sizes: Sizes) -> Bool {
  value = sizes.size_of(said.left).times(sizes.size_of(said.right).inverse())
  sizes.class_of(said.left) == sizes.class_of(said.right)
    and said.range.low.compare(value) <= 0
    and value.compare(said.range.high) <= 0
}

test "the statements in doubt are just those that don't fit the final sizes" {
  for seed in samples.seeds(200) {
    text = samples.shared_world(seed)
    expected = plain.parse(text)
    for purpose in [Purpose.checking, :relating(expected.names.first() else "unknown")] {
      var found = Reader.new(purpose)
      found.read_all(samples.in_pieces(text, piece_sizes))
      doubts = found.take_doubts()
      expect all_in(doubts) == expected.statements.filter(said => not fits(said, found.sizes))
    }
  }
}

test "every statement of a group that may be searched is stored" {
  for seed in samples.seeds(200) {
    text = samples.shared_world(seed)
    expected = plain.parse(text)
    checked = world.read(samples.in_pieces(text, piece_sizes), :checking)
    expect checked.clearance.suspects.is_empty()
      or all_in(checked.statements) == expected.statements

    leaders = expected.group_leaders()
    for home, name in expected.names.first_items(3) {
      stored = all_in(world.read(samples.in_pieces(text, piece_sizes), :relating(name)).statements)
      expect stored.filter(said => leaders[said.left] == leaders[home])
        == expected.statements.filter(said => leaders[said.left] == leaders[home])
    }
  }
}
