// Reads a solution off the trees of a search that has run its course. Nothing here is trusted.
//
// Each measure is made as small as its root allows, which puts every step of a tree at its limit.
// Measures with one anchor then have the ratios of their sizes, so they share a unit.
import ./forest { Forest }
import ./network { Facts, Network }
import ./ratio { Ratio }
import ./regions { Node }
import ./sizes { Sizes }
import ./solution { Solution }
import ./statement { Measure }
import ./units { Unit }

// An anchor's unit is `factor` times that of another anchor, which is nearer the root.
data Definition { anchor: Node, parent: Node, factor: Ratio }

// The lists are by node, apart from the definitions.
pub type Sketch {
  measures: List<Measure>,
  sizes: Sizes,
  anchors: List<Node>,
  definitions: List<Definition>,
}

pub fn of(facts: Facts, links: Network, chains: Forest) -> Sketch {
  var anchors = List<Node>()
  for node, tip in chains.tips {
    if tip.anchor == node and tip.depth > 0 { anchors.push(Node(node)) }
  }

  anchors.sort_by_int(node => chains.tips[node].depth)
  definitions = anchors.map(anchor => {
    (above, product) = chains.known_stretch(facts, links, anchor)
    factor = links.sizes.size_of(above).times(links.sizes.size_of(anchor).times(product).inverse())
    Definition { anchor, parent: chains.tips[above].anchor, factor }
  })

  Sketch {
    measures: links.measures,
    sizes: links.sizes,
    anchors: chains.tips.map(tip => tip.anchor),
    definitions,
  }
}

// Gives these measures their sizes, and leaves the others alone.
pub fn Sketch.add_to(self, edit proposed: Solution) {
  var unit_of: List<Unit> = List.filled(@anchors.size, units.base)
  for each in @definitions {
    unit_of[each.anchor] = proposed.units.add(unit_of[each.parent], each.factor)
  }

  for node in regions.first_node..Node(@anchors.size) {
    proposed.sizes.place(@measures[node], unit_of[@anchors[node]], @sizes, node)
  }
}
