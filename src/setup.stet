// Sets up a search of some groups of measures.
import ./groups { Group, Groups }
import ./ledger { Ledger }
import ./network { Facts, Network }
import ./regions { Region, Regions }
import ./sizes { Sizes }
import ./world { World }

// Shares the groups out among regions, so that each core can make a region's network and search it.
pub fn in_regions(
  statements: Ledger,
  sizes: Sizes,
  linked: Groups,
  wanted: [Group],
  most: Size = regions.max_regions,
) -> (Facts, List<Region>) {
  from statements, sizes

  Regions { all, node_of } = take regions.of(statements, linked, wanted, most)
  (Facts { statements, world_sizes: sizes, node_of }, all)
}

// One network of all the groups' statements, but for those that are left out.
pub fn in_one_network(
  measures: World,
  wanted: [Group],
  left_out: Set<u32> = Set(),
) -> (Facts, Network) {
  require not wanted.is_empty()
  from measures

  (facts, all) = in_regions(measures.statements, measures.sizes, measures.groups, wanted, most: 1)
  [region] = all else panic("the groups share one region")
  var links = Network.new(facts, region)
  for index in left_out {
    if facts.is_in_a_region(index) { links.set_aside(facts, index) }
  }

  (facts, links)
}
