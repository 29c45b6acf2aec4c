import ./samples
import ./setup

test "a measure that took its size from a slip gets the size that the other statements give it" {
  measures = samples.parse(
    "1 a = 5 b | Bo\n{"1 a = 2 b | Ann\n1 b = 3 c | Ann\n1 a = 6 c | Ann\n".repeat(3)}"
  )
  (facts, links) = setup.in_one_network(measures, [0])
  for link, edge in links.edges[..2 * measures.statements.count()] {
    expect (unpack(edge).traits & tight == 0) == (links.step(Link(link)).statement == 0)
  }
}
