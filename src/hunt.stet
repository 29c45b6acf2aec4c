// Finds impossible loops until the statements outside them agree.
import parallel
import ./evidence { Step }
import ./explorer { Explorer }
import ./groups { Group, Groups }
import ./ledger { Ledger }
import ./network { Facts, Network }
import ./regions { Node, Region }
import ./setup
import ./sizes { Sizes }
import ./sketch { Sketch }
import ./solution { Solution }

// A core moves to another region once its trees have reached this many nodes, so that the regions
// finish together even if they outnumber the cores.
const nodes_per_shift = 100_000

// The solution is meant to satisfy the wanted statements that are in none of the loops.
pub data Haul { loops: List<List<Step>> = [], solution: Solution }

type Job = unstarted(Region) | started(Hunt)
type Progress = paused(Hunt) | over(List<List<Step>>, Sketch)
data Agenda { unstarted: List<Region>, paused: List<Hunt> = [], haul: Haul }

// The hunt that's furthest behind goes first, so that a slow one never waits.
fn Agenda.next(edit self) -> Job? {
  if @unstarted.pop() is some(region) { return :unstarted(region) }
  :started(@paused.swap_remove(try @paused.find_min_by(hunt => hunt.loops.size)))
}

// Returns loops in the wanted groups that share no statement, in no fixed order.
pub fn loops(statements: Ledger, sizes: Sizes, linked: Groups, wanted: [Group]) -> Haul {
  if wanted.is_empty() { return Haul { solution: Solution.new(sizes) } }

  (facts, all) = setup.in_regions(statements, sizes, linked, wanted)
  parallel.work_through(
    Agenda { unstarted: all, haul: Haul { solution: Solution.new(sizes) } },
    at_once: regions.max_regions,
    next: (edit plan) => plan.next(),
    run: (take job) => {
      var hunt = match take job {
        :unstarted(region) => Hunt.new(Network.new(facts, region))
        :started(resumed) => resumed
      }

      hunt.work_a_shift(facts)
      hunt.progress(facts)
    },
    finish: (edit plan, take progress) => match take progress {
      :paused(hunt) => plan.paused.push(hunt)
      :over(found, sizing) => {
        plan.haul.loops.append(found)
        sizing.add_to(edit plan.haul.solution)
      }
    },
  ).haul
}

// The search for all of a region's loops.
type Hunt {
  links: Network,
  trees: Explorer,
  next_root: Node = regions.first_node,
  first_unreached: Node = regions.first_node,
  loops: List<List<Step>> = [],
}

fn Hunt.new(take links: Network) -> Hunt {
  trees = Explorer.new(links)
  Hunt { links, trees }
}

fn Hunt.is_over(self) -> Bool { @first_unreached == @links.node_count() }

fn Hunt.progress(take self, facts: Facts) -> Progress {
  if not @is_over() { return :paused(self) }
  :over(take @loops, sketch.of(facts, @links, @trees.chains))
}

fn Hunt.work_a_shift(edit self, facts: Facts) {
  var reached = 0
  while reached < nodes_per_shift and not @is_over() { reached += @grow_tree(facts) }
}

// Returns how many nodes the tree reached.
fn Hunt.grow_tree(edit self, facts: Facts) -> Size {
  @trees.explore(facts, @links, @next_root) catch impossible {
    reached = @trees.chains.latest_tree.joined
    @trees.abandon_tree()
    for step in impossible.steps { @links.set_aside(facts, step.statement) }

    // Starting again from the loop spares crossing the part that had none.
    @next_root = facts.start(impossible.steps[0])
    @loops.push(impossible.steps)
    return reached
  }

  while not @is_over() and @trees.chains.is_reached(@first_unreached) { @first_unreached += 1 }
  @next_root = @first_unreached
  @trees.chains.latest_tree.joined
}
