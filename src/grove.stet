// The trees of best chains that triage.stet works on, as statements come and go.
//
// Each group has one tree, which stands for a solution of its kept statements. A statement that
// betters no chain fits that solution. One that does is a *gain*, and the tree has to be refitted.
import ./evidence { Step }
import ./explorer { Explorer }
import ./logarithm
import ./network { Facts, Network }
import ./regions { Node }
import ./sketch { Sketch }

// Copying a tree takes less time than growing one, by about this factor.
const copies_per_growth = 32

// A region's network, and a tree for each of its groups that has had its turn.
pub type Grove { facts: read Facts, links: Network, trees: Explorer }

pub fn Grove.new(facts: Facts, take links: Network) -> Grove {
  from facts

  trees = Explorer.new(links)
  Grove { facts, links, trees }
}

pub fn Grove.has_tree_at(self, node: Node) -> Bool { @trees.chains.is_reached(node) }

pub fn Grove.sketch(self) -> Sketch { sketch.of(@facts, @links, @trees.chains) }

// A statement that's in the network on trial, and its step that would better a chain.
pub data Offer { index: u32, gain: Step? }

// Puts a statement of the latest tree's group into the network.
pub fn Grove.offer(edit self, index: u32) -> Offer {
  @links.restore(@facts, index)
  gain = evidence.both_steps(index).first_where(step => @trees.is_gain(@facts, @links, step))
  Offer { index, gain }
}

// Takes a statement out of the network, until it's offered again.
pub fn Grove.withdraw(edit self, index: u32) { @links.set_aside(@facts, index) }

// The loop of a gain and the tree's way back, if the logarithms alone show that it's impossible.
pub fn Grove.plain_loop(self, gain: Step) -> List<Step>? {
  way_back = @trees.chains.steps_across(@links, @facts.start(gain.reversed()), @facts.start(gain))
  steps = [gain] + way_back
  log = steps.sum(step => logarithm.of(@facts.statements.factor(step)).high)
  if log < 0 { steps } else { none }
}

// How a tree is fitted to new gains. An attempt may meet a loop, so neither way builds on what the
// last attempt left.
type Refit =
  | from_root  // it's grown anew, which is quicker for a group that's a small part of its region
  | on_a_copy  // the gains are added to a copy of all the region's trees

// The latest tree of a grove, which is the only one that can change.
pub type Tree { root: Node, refit: Refit, closer_count: Size, steps_since_growing: Int = 0 }

// Grows a group's tree from all its statements but the closers, which are withdrawn.
pub fn Tree.plant(edit grove: Grove, root: Node, closers: [u32]) -> Tree {
  for index in closers { grove.withdraw(index) }
  grove.trees.explore(grove.facts, grove.links, root) catch _ {
    panic("only a closer makes a loop")
  }

  cost_of_growing = copies_per_growth * (closers.size + grove.trees.chains.latest_tree.joined)
  refit: Refit = if cost_of_growing < grove.links.node_count() { :from_root } else { :on_a_copy }
  Tree { root, refit, closer_count: closers.size }
}

// The first `kept` offers of a batch agree with the statements that were kept before. If there's a
// `refutation`, it's an impossible loop of the next offer with those.
pub data Outcome { kept: Size, refutation: List<Step>? = none }

// Fits the tree to the whole batch, or else to some of its first offers, and withdraws the others.
// It ends only after an attempt has succeeded, so the tree always fits the network.
pub fn Tree.fit(edit self, edit grove: Grove, batch: [Offer]) -> Outcome {
  var outcome = Outcome { kept: batch.size }, most_to_retry = batch.size
  while @attempt(edit grove, batch[..outcome.kept]) is some(steps) {
    tried = batch[..outcome.kept]
    last = last_in_loop(tried, steps)
    end = min(last, most_to_retry)
    for offer in tried[end..] { grove.withdraw(offer.index) }

    // The loop only counts against its last offer if all before that turn out to be kept.
    outcome = Outcome { kept: end, refutation: if end == last { steps } else { none } }

    // The first retry has all the offers before that one, as most batches hide just one loop. With
    // many loops, each such retry might drop only one offer. So any later one drops at least half,
    // and n offers take about log n attempts.
    most_to_retry = end / 2
  }

  outcome
}

fn last_in_loop(offers: [Offer], steps: [Step]) -> Size {
  in_loop = Set.of(steps.map(step => step.statement))
  offers.find_last_where(offer => in_loop.has(offer.index)) else panic("the kept statements agree")
}

// Fits the tree to the offers, or returns an impossible loop. After a loop, only another attempt
// may use the tree.
fn Tree.attempt(edit self, edit grove: Grove, offers: [Offer]) -> List<Step>? {
  match @refit {
    :from_root => @regrow(edit grove)
    :on_a_copy => grove.take_gains_on_a_copy(offers.filter_map(offer => offer.gain))
  } catch impossible {
    return impossible.steps
  }

  none
}

fn Grove.take_gains_on_a_copy(edit self, gains: [Step]) {
  if gains.is_empty() { return }

  var trial = copy @trees
  trial.take_gains(@facts, @links, gains)
  @trees = trial
}

fn Tree.regrow(edit self, edit grove: Grove) {
  @steps_since_growing = 0
  grove.trees.abandon_tree()
  grove.trees.explore(grove.facts, grove.links, @root)
}

// Notes a loop that will be printed.
pub fn Tree.count_steps(edit self, steps: [Step]) { @steps_since_growing += steps.size }

// A tree keeps its chain in a tie, however many steps a later statement could save. A new tree
// takes those short cuts, and costs less than printing this many steps did.
pub fn Tree.is_stale(self) -> Bool { @steps_since_growing > @closer_count }

// No statement may be on trial.
pub fn Tree.renew_if_stale(edit self, edit grove: Grove) {
  if @is_stale() {
    @regrow(edit grove) catch _ { panic("the kept statements agree") }
  }
}
