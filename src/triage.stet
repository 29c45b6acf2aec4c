// Takes statements in order, and rejects each that closes an impossible loop with those that were
// kept before it. Nothing here is trusted: canon.stet checks what it proposes.
//
// Each group has one tree of best chains, which stands for a solution of its kept statements. A
// statement that betters no chain fits that solution, so most cost only two comparisons.
import graph
import parallel
import ./evidence { Step }
import ./explorer { Explorer, ImpossibleLoop }
import ./groups { Groups }
import ./logarithm
import ./network { Facts, Network }
import ./regions { Node, Regions }
import ./sketch { Sketch }
import ./solution { Solution }
import ./world { World }

pub data Rejection { index: u32, steps: List<Step> }

// The solution is meant to satisfy all the statements that weren't rejected.
pub data Proposal { rejections: List<Rejection>, solution: Solution }

// `order` has the index of each statement. The rejections are in no fixed order.
pub fn propose(measures: World, order: [u32]) -> Proposal {
  Regions { all, node_of } =
    regions.of(measures.statements, measures.groups, measures.clearance.suspects)
  facts = Facts { statements: measures.statements, node_of }
  closers = find_closers(measures, order)
  (sizes, linked) = (measures.sizes, measures.groups)
  outcomes =
    parallel.map(all, region => sift(facts, Network.new(facts, sizes, region), linked, closers))

  var proposal = Proposal { rejections: [], solution: measures.clearance.solution }
  for (rejections, sizing) in take outcomes {
    proposal.rejections.append(rejections)
    sizing.add_to(edit proposal.solution)
  }

  proposal
}

// For each group, the statements whose measures are already linked by those before them, in order.
//
// Any other statement is sure to be kept, and is in no loop until its turn has passed. So all of
// those can be in the tree from the start.
fn find_closers(measures: World, order: [u32]) -> List<List<u32>> {
  var linked = graph.UnionFind.new(), closers = List.filled(measures.groups.count, List<u32>())
  for index in order {
    row = measures.statements.row(index)
    if not linked.union(row.left, row.right) {
      closers[measures.groups.of_measure[row.left]].push(index)
    }
  }

  closers
}

// Goes through one region's groups.
fn sift(
  facts: Facts,
  take links: Network,
  linked: Groups,
  closers: [List<u32>],
) -> (List<Rejection>, Sketch) {
  var trees = Explorer.new(links), rejections = List<Rejection>()
  for root in regions.first_node..Node(links.node_count()) {
    if trees.chains.is_reached(root) { continue }

    waiting = closers[linked.of_measure[links.measures[root]]]
    for index in waiting { links.set_aside(facts, index) }
    trees.explore(facts, links, root) catch _ { panic("only a closer makes a loop") }
    var steps_since_growing = 0
    for index in waiting {
      links.restore(facts, index)
      admit(edit trees, facts, links, index) catch impossible {
        links.set_aside(facts, index)
        steps_since_growing += impossible.steps.size
        rejections.push(Rejection { index, steps: impossible.steps })
      }

      // A tree keeps its chain in a tie, however many steps a later statement could save. A new
      // tree takes those short cuts, and costs less than printing this many steps did.
      if steps_since_growing > waiting.size {
        trees.abandon_tree()
        trees.explore(facts, links, root) catch _ { panic("the kept statements agree") }
        steps_since_growing = 0
      }
    }
  }

  (rejections, sketch.of(facts, links, trees.chains))
}

// Makes the latest tree fit one more statement, or fails with its loop and leaves the tree be.
fn admit(edit trees: Explorer, facts: Facts, links: Network, index: u32) {
  for step in evidence.both_steps(index) {
    if not trees.is_gain(facts, links, step) { continue }

    // The tree itself shows most slips, which spares copying it to try the step.
    way_back = trees.chains.steps_across(links, facts.start(step.reversed()), facts.start(step))
    steps = [step] + way_back
    if is_plainly_impossible(facts, steps) { fail ImpossibleLoop { steps } }

    var trial = copy trees
    trial.take_gain(facts, links, step)
    trees = trial
    return
  }
}

fn is_plainly_impossible(facts: Facts, steps: [Step]) -> Bool {
  steps.sum(step => logarithm.of(facts.statements.factor(step)).high) < 0
}
