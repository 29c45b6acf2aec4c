// Compares two chains by long fractions, where their logarithms are too close.
part of forest

import ./leading
import ./ratio { Ratio }

// How much longer than its last step a shortcut's factor may be and still be extended. Keeping
// every whole product instead would take quadratic memory on a long chain.
const shortcut_bits = 1024

// Chains of up to this many steps aren't worth estimating, as most of their close calls are ties.
const short_chain = 8

// The exact product of the steps from an ancestor down to a node.
data Shortcut { ancestor: Node, factor: Ratio }

// An entry is out of date unless its node is marked as having it.
data Products {
  estimates: Map<Node, leading.Fraction> = Map(),
  shortcuts: Map<Node, Shortcut> = Map(),
}

// Whether the chain to `start`, followed by the link, has a smaller product than the chain to its
// end. Both are attached to one tree, and the part that they share isn't multiplied in full.
pub fn Forest.is_exactly_better(
  edit self,
  facts: Facts,
  links: Network,
  start: Node,
  link: Link,
) -> Bool {
  factor = facts.statements.factor(links.step(link))
  var challenger = start, holder = links.edge(facts, link).end
  if @is_marked(challenger, has_shortcut) and @is_marked(holder, has_shortcut) {
    (mine, theirs) = (@shortcut(challenger), @shortcut(holder))
    if mine.ancestor == theirs.ancestor {
      return mine.factor.times(factor).compare(theirs.factor) < 0
    }
  }

  if max(@tips[challenger].depth, @tips[holder].depth) > short_chain {
    offer = @estimate(facts, links, challenger).times(leading.of(factor))
    comparison = offer.compare(@estimate(facts, links, holder))
    if comparison != :too_close { return comparison == :less }
  }

  @fill_shortcuts(facts, links, challenger)
  @fill_shortcuts(facts, links, holder)
  var challenger_factors: List<Ratio> = [factor], holder_factors = List<Ratio>()
  while challenger != holder {
    if @tips[challenger].depth >= @tips[holder].depth {
      challenger_factors.push(@shortcut(challenger).factor)
      challenger = @shortcut(challenger).ancestor
    } else {
      holder_factors.push(@shortcut(holder).factor)
      holder = @shortcut(holder).ancestor
    }
  }

  ratio.product(challenger_factors).compare(ratio.product(holder_factors)) < 0
}

// A node above this one, and the product of the steps from there. It takes a shortcut if a close
// call has made one, as the same tie will have to be settled again when a solution is checked.
pub fn Forest.known_stretch(self, facts: Facts, links: Network, node: Node) -> (Node, Ratio) {
  if @is_marked(node, has_shortcut) { return (@shortcut(node).ancestor, @shortcut(node).factor) }
  (@tips[node].parent, facts.statements.factor(links.step(@tips[node].link)))
}

// The leading bits of the product of the chain to `end`.
fn Forest.estimate(edit self, facts: Facts, links: Network, end: Node) -> leading.Fraction {
  for node in reverse @mark_chain(end, has_estimate) {
    tip = @tips[node]
    @products.estimates[node] = if tip.depth == 0 {
      leading.of(ratio.one)
    } else {
      @cached_estimate(tip.parent).times(leading.of(facts.statements.factor(links.step(tip.link))))
    }
  }

  @cached_estimate(end)
}

// Gives a shortcut to every node on the chain to `end`.
fn Forest.fill_shortcuts(edit self, facts: Facts, links: Network, end: Node) {
  for node in reverse @mark_chain(end, has_shortcut) {
    @products.shortcuts[node] = @new_shortcut(facts, links, node)
  }
}

fn Forest.new_shortcut(self, facts: Facts, links: Network, node: Node) -> Shortcut {
  tip = @tips[node]
  if tip.depth == 0 { return Shortcut { ancestor: node, factor: ratio.one } }

  above = @shortcut(tip.parent)
  factor = facts.statements.factor(links.step(tip.link))
  if above.factor.bit_length() > shortcut_bits + factor.bit_length() {
    return Shortcut { ancestor: tip.parent, factor }
  }

  Shortcut { ancestor: above.ancestor, factor: above.factor.times(factor).reduced() }
}

// Marks the nodes on the chain to `end`, and returns those that lacked the mark, deepest first.
fn Forest.mark_chain(edit self, end: Node, mark: u8) -> List<Node> {
  var lacking = List<Node>(), climber = end
  while not @is_marked(climber, mark) {
    @marks[climber] |= mark
    lacking.push(climber)
    if @tips[climber].depth > 0 { climber = @tips[climber].parent }
  }

  lacking
}

fn Forest.cached_estimate(self, node: Node) -> read leading.Fraction {
  @products.estimates.get(node) else panic("a marked node has an estimate")
}

fn Forest.shortcut(self, node: Node) -> read Shortcut {
  @products.shortcuts.get(node) else panic("a marked node has a shortcut")
}
