// Finds the best chains of kept statements between many pairs of measures. Nothing here is trusted:
// ceilings.stet checks what it proposes.
//
// Measures that exact statements link have fixed ratios, so one search does for all of them. It
// starts from the first, which is their *head*.
import ./evidence { Step }
import ./explorer { Explorer }
import ./forest { Forest }
import ./groups { Groups }
import ./network { Facts, Network }
import ./regions { Node }
import ./setup
import ./sketch { Sketch }
import ./statement { Measure }
import ./world { World }

pub data Pair { from: Measure, to: Measure }

// `exact` has a tree of exact statements for each head.
pub type Survey { facts: Facts, links: Network, exact: Forest, heads: List<Node> }

// It covers the groups that may have had a conflict, of which there has to be one.
pub fn Survey.new(measures: World, left_out: Set<u32>) -> Survey {
  (facts, links) = setup.in_one_network(measures, measures.clearance.suspects, left_out)
  var exact_links = copy links
  exact_links.set_aside_inexact(facts)

  var trees = Explorer.new(links), heads = List.filled(links.node_count(), regions.nowhere)
  for root in regions.first_node..Node(links.node_count()) {
    if trees.chains.is_reached(root) { continue }

    trees.explore(facts, exact_links, root) catch _ { panic("the kept statements agree") }
    for node in trees.chains.latest_tree.all() { heads[node] = root }
  }

  Survey { facts, links, exact: trees.chains, heads }
}

// Puts together the pairs that start from measures with one head. Checking a batch takes a pass
// over the whole world, so each has a head from every group that has any left.
pub fn Survey.batches(self, linked: Groups, pairs: [Pair]) -> List<List<Pair>> {
  var batches = List<List<Pair>>(), heads_taken = List.filled(linked.count, 0)
  for _, same_head in pairs.group_by(pair => @heads[@facts.node_of[pair.from]]) {
    edit taken = heads_taken[linked.of_measure[same_head[0].from]]
    if taken == batches.size { batches.push([]) }
    batches[taken].extend(same_head)
    taken += 1
  }

  batches
}

// A chain for each pair of a batch, and sizes that are meant to put them all at their limits.
pub fn Survey.best_chains(self, batch: [Pair]) -> (List<List<Step>>, Sketch) {
  var trees = Explorer.new(@links), chains = List<List<Step>>()
  for pair in batch {
    (start, end) = (@facts.node_of[pair.from], @facts.node_of[pair.to])
    head = @heads[start]
    if not trees.chains.is_reached(head) {
      trees.explore(@facts, @links, head) catch _ { panic("the kept statements agree") }
    }

    chains.push(
      if @heads[end] == head {
        @exact.steps_across(@links, start, end)
      } else {
        @exact.steps_across(@links, start, head) + trees.chains.steps_between(@links, head, end)
      }
    )
  }

  (chains, sketch.of(@facts, @links, trees.chains))
}
