// Finds the contradictions in a world, or the tightest range between two of its measures.
import parallel
import ./evidence { Step }
import ./explorer { Explorer, ImpossibleLoop }
import ./finding { Finding }
import ./groups { Group }
import ./network { Facts, Network }
import ./regions { Node, Region, Regions }
import ./sizes { Sizes }
import ./statement { Measure }
import ./world { World }

// A core moves to another region once its trees have reached this many nodes, so that five regions
// keep four cores busy to the end.
const nodes_per_shift = 100_000

// Returns contradictions that share no statement, in the order of their earliest statements. The
// statements that aren't in them agree.
pub fn contradictions(measures: World) -> List<Finding> {
  claim every found in result { found.is_contradiction(measures.statements) }

  wanted = List.filled_by(measures.groups.count, group => Group(group))
  Regions { all, node_of } = regions.of(measures.statements, measures.groups, wanted)
  var loops = all_loops(Facts { statements: measures.statements, node_of }, measures.sizes, all)
  loops.sort_by_int(steps => steps[finding.find_earliest(steps)].statement)
  loops.map(steps => finding.of_loop(measures.statements, steps))
}

type Job = unstarted(Region) | started(Hunt)
data Agenda { jobs: Deque<Job> = Deque(), loops: List<List<Step>> = [] }

fn all_loops(facts: Facts, sizes: Sizes, take all: List<Region>) -> List<List<Step>> {
  var agenda = Agenda {}
  for region in take all { agenda.jobs.push_back(:unstarted(region)) }
  parallel.work_through(
    agenda,
    at_once: regions.max_regions,
    next: (edit plan) => plan.jobs.pop_front(),
    run: (take job) => {
      var hunt = match take job {
        :unstarted(region) => Hunt.new(Network.new(facts, sizes, region))
        :started(resumed) => resumed
      }

      hunt.work_a_shift(facts)
      hunt
    },
    finish: (edit plan, take hunt) => {
      if hunt.is_over() {
        plan.loops.append(take hunt.loops)
      } else {
        plan.jobs.push_back(:started(hunt))
      }
    },
  ).loops
}

// The search for all of a region's loops.
type Hunt {
  links: Network,
  trees: Explorer,
  next_root: Node = regions.first_node,
  first_unreached: Node = regions.first_node,
  loops: List<List<Step>> = [],
}

fn Hunt.new(take links: Network) -> Hunt {
  trees = Explorer.new(links)
  Hunt { links, trees }
}

fn Hunt.is_over(self) -> Bool { @first_unreached == @links.node_count() }

fn Hunt.work_a_shift(edit self, facts: Facts) {
  var reached = 0
  while reached < nodes_per_shift and not @is_over() { reached += @grow_tree(facts) }
}

// Returns how many nodes the tree reached.
fn Hunt.grow_tree(edit self, facts: Facts) -> Size {
  @trees.explore(facts, @links, @next_root) catch impossible {
    reached = @trees.chains.latest_tree.joined
    @trees.abandon_tree()
    for step in impossible.steps { @links.set_aside(facts, step.statement) }

    // Starting again from the loop spares crossing the part that had none.
    @next_root = facts.node_of[facts.statements.start(impossible.steps[0])]
    @loops.push(impossible.steps)
    return reached
  }

  while not @is_over() and @trees.chains.is_reached(@first_unreached) { @first_unreached += 1 }
  @next_root = @first_unreached
  @trees.chains.latest_tree.joined
}

pub type Relation =
  | unrelated
  | conflicting(Finding)
  // The tightest bound from the first measure to the second, and the tightest one back.
  | between(there: Finding, back: Finding)

pub fn relate(measures: World, first: Measure, second: Measure) -> Relation {
  claim if result is :conflicting(found) { found.is_contradiction(measures.statements) }
  claim if result is :between(there, _) { there.is_bound(measures.statements, first, second) }
  claim if result is :between(_, back) { back.is_bound(measures.statements, second, first) }

  if measures.groups.of_measure[first] != measures.groups.of_measure[second] { return :unrelated }

  (there, back) = best_chains(measures, first, second) catch impossible {
    return :conflicting(finding.of_loop(measures.statements, impossible.steps))
  }

  :between(
    finding.of_chain(measures.statements, first, second, there),
    finding.of_chain(measures.statements, second, first, back),
  )
}

// The best chain each way between two measures of one group.
fn best_chains(measures: World, first: Measure, second: Measure) -> (List<Step>, List<Step>) {
  group = measures.groups.of_measure[first]
  Regions { all, node_of } = regions.of(measures.statements, measures.groups, [group])
  facts = Facts { statements: measures.statements, node_of }
  links = Network.new(facts, measures.sizes, all[0])
  (start, end) = (node_of[first], node_of[second])
  parallel.both_complete(
    () => best_chain(facts, links, start, end),
    () => best_chain(facts, links, end, start),
  )
}

fn best_chain(facts: Facts, links: Network, start: Node, end: Node) -> List<Step> {
  var tree = Explorer.new(links)
  tree.explore(facts, links, start)
  tree.chains.steps_between(links, start, end)
}
