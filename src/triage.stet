// Takes statements in order, and rejects each that closes an impossible loop with those that were
// kept before it. Nothing here is trusted: canon.stet checks what it proposes.
//
// Most statements fit their group's tree (grove.stet), and cost only two comparisons. A gain can
// better most of the tree, so gains are taken in batches, which share that work.
import graph
import parallel
import ./evidence { Step }
import ./groups { Groups }
import ./grove { Grove, Offer, Tree }
import ./network { Facts, Network }
import ./regions { Node, Region }
import ./setup
import ./sketch { Sketch }
import ./solution { Solution }
import ./world { World }

pub data Rejection { index: u32, steps: List<Step> }

// The solution is meant to satisfy all the statements that weren't rejected.
pub data Proposal { rejections: List<Rejection>, solution: Solution }

// `order` has the index of each statement. The rejections are in no fixed order.
pub fn propose(measures: World, order: [u32]) -> Proposal {
  linked = measures.groups
  (facts, all) =
    setup.in_regions(measures.statements, measures.sizes, linked, measures.clearance.suspects)
  closers = find_closers(measures, order)
  outcomes = parallel.map(all, region => sift_region(facts, region, linked, closers))

  var proposal = Proposal { rejections: [], solution: measures.clearance.solution }
  for (rejections, sizing) in take outcomes {
    proposal.rejections.append(rejections)
    sizing.add_to(edit proposal.solution)
  }

  proposal
}

// For each group, the statements whose measures are already linked by those before them, in order.
//
// Any other statement is sure to be kept, and is in no loop until its turn has passed. So all of
// those can be in the tree from the start.
fn find_closers(measures: World, order: [u32]) -> List<List<u32>> {
  var linked = graph.UnionFind.new(), closers = List.filled(measures.groups.count, List<u32>())
  for index in order {
    row = measures.statements.row(index)
    if not linked.union(row.left, row.right) {
      closers[measures.groups.of_measure[row.left]].push(index)
    }
  }

  closers
}

fn sift_region(
  facts: Facts,
  region: Region,
  linked: Groups,
  closers: [List<u32>],
) -> (List<Rejection>, Sketch) {
  var grove = Grove.new(facts, Network.new(facts, region)), rejections = List<Rejection>()
  for root in regions.first_node..Node(region.measures.size) {
    if grove.has_tree_at(root) { continue }
    group = linked.of_measure[region.measures[root]]
    rejections.append(sift_group(edit grove, root, closers[group]))
  }

  (rejections, grove.sketch())
}

// The work on one group.
type Sieve {
  tree: Tree,
  waiting: Deque<u32>,  // the closers that are undecided, and so aren't in the network
  rejections: List<Rejection> = [],
}

fn sift_group(edit grove: Grove, root: Node, closers: [u32]) -> List<Rejection> {
  var sieve = Sieve { tree: Tree.plant(edit grove, root, closers), waiting: Deque.of(copy closers) }

  // A batch that hides a loop is partly wasted, so batches only grow while that's rare.
  var streak = 0
  while not sieve.waiting.is_empty() {
    batch = sieve.next_batch(edit grove, most_gains: 1 + streak / 2)
    if not batch.is_empty() {
      outcome = sieve.tree.fit(edit grove, batch)
      gains = batch.count(offer => offer.gain is not none)
      streak = if outcome.kept == batch.size { streak + gains } else { streak / 2 }
      sieve.take_back(batch[outcome.kept..], outcome.refutation)
    }

    sieve.tree.renew_if_stale(edit grove)
  }

  take sieve.rejections
}

// The batch begins with a gain, as any statements before that are kept. The tree itself shows most
// slips, and those are rejected at once, since it has only kept statements from before the batch.
fn Sieve.next_batch(edit self, edit grove: Grove, most_gains: Int) -> List<Offer> {
  var batch = List<Offer>(), gains = 0
  while gains < most_gains and not @tree.is_stale() and @waiting.pop_front() is some(index) {
    offer = grove.offer(index)
    if offer.gain is some(step) {
      if grove.plain_loop(step) is some(steps) {
        grove.withdraw(index)
        @reject(index, steps)
        continue
      }

      gains += 1
    }

    if gains > 0 { batch.push(offer) }
  }

  batch
}

// Offers that weren't kept wait for another turn, but the first is rejected if it was refuted.
fn Sieve.take_back(edit self, offers: [Offer], take refutation: List<Step>?) {
  var undecided = offers
  if take refutation is some(steps) {
    @reject(offers[0].index, steps)
    undecided = offers[1..]
  }

  for offer in reverse undecided { @waiting.push_front(offer.index) }
}

fn Sieve.reject(edit self, index: u32, take steps: List<Step>) {
  @tree.count_steps(steps)
  @rejections.push(Rejection { index, steps })
}
