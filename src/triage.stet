// Takes statements in order, and rejects each that closes an impossible loop with those that were
// kept before it. Nothing here is trusted: canon.stet checks what it proposes.
//
// Each group has one tree of best chains, which stands for a solution of its kept statements. A
// statement that betters no chain fits that solution, so most cost only two comparisons. One that
// does is a *gain*, and can better most of the tree. So gains are taken in batches, which share
// that work.
import graph
import parallel
import ./evidence { Step }
import ./explorer { Explorer, ImpossibleLoop }
import ./groups { Groups }
import ./logarithm
import ./network { Facts, Network }
import ./regions { Node }
import ./setup
import ./sketch { Sketch }
import ./solution { Solution }
import ./world { World }

// Copying a tree takes less time than growing one, by about this factor.
const copies_per_growth = 32

pub data Rejection { index: u32, steps: List<Step> }

// The solution is meant to satisfy all the statements that weren't rejected.
pub data Proposal { rejections: List<Rejection>, solution: Solution }

// `order` has the index of each statement. The rejections are in no fixed order.
pub fn propose(measures: World, order: [u32]) -> Proposal {
  linked = measures.groups
  (facts, all) =
    setup.in_regions(measures.statements, measures.sizes, linked, measures.clearance.suspects)
  closers = find_closers(measures, order)
  outcomes = parallel.map(all, region => sift(facts, Network.new(facts, region), linked, closers))

  var proposal = Proposal { rejections: [], solution: measures.clearance.solution }
  for (rejections, sizing) in take outcomes {
    proposal.rejections.append(rejections)
    sizing.add_to(edit proposal.solution)
  }

  proposal
}

// For each group, the statements whose measures are already linked by those before them, in order.
//
// Any other statement is sure to be kept, and is in no loop until its turn has passed. So all of
// those can be in the tree from the start.
fn find_closers(measures: World, order: [u32]) -> List<List<u32>> {
  var linked = graph.UnionFind.new(), closers = List.filled(measures.groups.count, List<u32>())
  for index in order {
    row = measures.statements.row(index)
    if not linked.union(row.left, row.right) {
      closers[measures.groups.of_measure[row.left]].push(index)
    }
  }

  closers
}

// Goes through one region's groups.
fn sift(
  facts: Facts,
  take links: Network,
  linked: Groups,
  closers: [List<u32>],
) -> (List<Rejection>, Sketch) {
  trees = Explorer.new(links)
  var sieve = Sieve { links, trees }
  for root in regions.first_node..Node(sieve.links.node_count()) {
    if sieve.trees.chains.is_reached(root) { continue }
    sieve.sift_group(facts, root, closers[linked.of_measure[sieve.links.measures[root]]])
  }

  (sieve.rejections, sketch.of(facts, sieve.links, sieve.trees.chains))
}

// The fields after `rejections` are about the group in hand, whose tree is the latest.
type Sieve {
  links: Network,
  trees: Explorer,
  rejections: List<Rejection> = [],
  root: Node = regions.nowhere,
  closer_count: Size = 0,
  waiting: Deque<u32> = Deque(),  // the closers that are undecided, and so left out of `links`
  steps_since_growing: Int = 0,
  is_small: Bool = false,  // growing its tree again is quicker than copying the region's
}

// A statement that's in the network on trial, and its step that would better a chain.
data Offer { index: u32, gain: Step? }

fn Sieve.sift_group(edit self, facts: Facts, root: Node, closers: [u32]) {
  for index in closers { @links.set_aside(facts, index) }
  @trees.explore(facts, @links, root) catch _ { panic("only a closer makes a loop") }
  (@root, @closer_count, @waiting) = (root, closers.size, Deque.of(copy closers))
  @steps_since_growing = 0
  @is_small =
    copies_per_growth * (closers.size + @trees.chains.latest_tree.joined) < @links.node_count()

  // A batch that hides a loop is partly wasted, so batches only grow while that's rare.
  var streak = 0
  while not @waiting.is_empty() {
    batch = @next_batch(facts, most_gains: 1 + streak / 2)
    if batch.is_empty() or @try_to_keep(facts, batch, most_to_retry: batch.size) {
      streak += batch.count(offer => offer.gain is not none)
    } else {
      streak /= 2
    }

    if @is_tree_stale() {
      @regrow(facts) catch _ { panic("the kept statements agree") }
    }
  }
}

// The batch begins with a gain, as any statements before that are kept. The tree itself shows most
// slips, and those are rejected at once, since it has only kept statements from before the batch.
fn Sieve.next_batch(edit self, facts: Facts, most_gains: Int) -> List<Offer> {
  var batch = List<Offer>(), gains = 0
  while gains < most_gains and not @is_tree_stale() and @waiting.pop_front() is some(index) {
    @links.restore(facts, index)
    gain = evidence.both_steps(index).first_where(step => @trees.is_gain(facts, @links, step))
    if gain is some(step) {
      way_back = @trees.chains.steps_across(@links, facts.start(step.reversed()), facts.start(step))
      steps = [step] + way_back
      if is_plainly_impossible(facts, steps) {
        @reject(facts, index, steps)
        continue
      }

      gains += 1
    }

    if gains > 0 { batch.push(Offer { index, gain }) }
  }

  batch
}

// Makes the tree fit the batch, and returns true. If there's a loop, it tries again with no more
// than `most_to_retry` of the first statements, and the rest have to wait again.
fn Sieve.try_to_keep(edit self, facts: Facts, batch: [Offer], most_to_retry: Size) -> Bool {
  @take_gains(facts, batch.filter_map(offer => offer.gain)) catch impossible {
    in_loop = Set.of(impossible.steps.map(step => step.statement))
    last = batch.find_last_where(offer => in_loop.has(offer.index))
      else panic("the kept statements agree")
    end = min(last, most_to_retry)
    for offer in reverse batch[end..] {
      @links.set_aside(facts, offer.index)
      @waiting.push_front(offer.index)
    }

    // The loop only counts against its last statement once all before that are known to be kept.
    if @try_to_keep(facts, batch[..end], end / 2) and end == last {
      @reject(facts, @waiting.pop_front() else panic("it was put back"), impossible.steps)
    }

    return false
  }

  true
}

// A failure spoils a small group's tree until this is called again, and leaves any other's be.
fn Sieve.take_gains(edit self, facts: Facts, gains: [Step]) {
  if @is_small {
    @regrow(facts)
  } else if not gains.is_empty() {
    var trial = copy @trees
    trial.take_gains(facts, @links, gains)
    @trees = trial
  }
}

fn Sieve.reject(edit self, facts: Facts, index: u32, take steps: List<Step>) {
  @links.set_aside(facts, index)
  @steps_since_growing += steps.size
  @rejections.push(Rejection { index, steps })
}

// A tree keeps its chain in a tie, however many steps a later statement could save. A new tree
// takes those short cuts, and costs less than printing this many steps did.
fn Sieve.is_tree_stale(self) -> Bool { @steps_since_growing > @closer_count }

fn Sieve.regrow(edit self, facts: Facts) {
  @steps_since_growing = 0
  @trees.abandon_tree()
  @trees.explore(facts, @links, @root)
}

fn is_plainly_impossible(facts: Facts, steps: [Step]) -> Bool {
  steps.sum(step => logarithm.of(facts.statements.factor(step)).high) < 0
}
