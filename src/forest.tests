import ./samples
import ./setup

fn forward(statement: Int) -> Step { Step { statement: u32(statement), is_forward: true } }

fn node(measure: Int) -> Node { regions.first_node + Node(measure) }

// Looks at a tree at measure 0, made of the first `count` statements.
fn with_tree(text: Str, count: Int, look: fn(edit Forest, Facts, Network)) {
  measures = samples.parse(text)
  (facts, links) = setup.in_one_network(measures, [0])
  var forest = Forest.new(links.node_count())
  forest.add_root(node(0))
  for index in 0..count { forest.follow(facts, links, index) }
  look(edit forest, facts, links)
}

fn Forest.follow(edit self, facts: Facts, links: Network, statement: Int) {
  start = node(facts.statements.start(forward(statement)))
  link = links.find(start, forward(statement))
  @attach(@stem(start), link, links.edge(facts, link))
}

fn Forest.would_gain(edit self, facts: Facts, links: Network, statement: Int) -> Bool {
  start = node(facts.statements.start(forward(statement)))
  @is_exactly_better(facts, links, start, links.find(start, forward(statement)))
}

const fork = """
  1 a = 2 b | Ann
  1 b = 3 c | Ann
  1 c = 5 d | Ann
  1 a = 7 e | Ann
  1 e = 1/4 b | Ann
  """

test "a chain passes through its ancestors alone" {
  with_tree(fork, 4, (edit forest, _, links) => {
    expect [0, 1, 2, 3, 4].filter(at => forest.fork_of(node(at), node(2)) == node(at)) == [0, 1, 2]
    expect forest.steps_between(links, node(1), node(3)) == [forward(1), forward(2)]
  })
}

test "a better chain detaches what was below its end" {
  with_tree(fork, 4, (edit forest, facts, links) => {
    expect forest.would_gain(facts, links, 4)
    forest.detach(facts, links, node(1))
    forest.follow(facts, links, 4)
    expect List.filled_by(5, at => forest.is_attached(node(at))) == [true, true, false, false, true]
    expect forest.steps_between(links, node(0), node(1)) == [forward(3), forward(4)]
    expect not forest.would_gain(facts, links, 4)
  })
}

test "a close call is exact across many shortcuts, wherever the chains part" {
  trunk = each(0, 1, 17, 18, 19, 40)
  var text = ""
  for at in 0..trunk + 60 { text.add("1 a{at} = 999999999999999989 a{at + 1} | Ann\n") }
  text.add("1 a{trunk} = 1 b0 | Bo\n")
  for at in 0..60 { text.add("1 b{at} = 999999999999999989 b{at + 1} | Bo\n") }
  for amount in ["0.{"9".repeat(50)}", "1", "1.{"0".repeat(50)}1"] {
    text.add("1 a{trunk + 60} = {amount} b60 | Cy\n")
  }

  count = text.lines().size - 3
  with_tree(text, count, (edit forest, facts, links) => {
    expect [0, 1, 2].map(at => forest.would_gain(facts, links, count + at)) == [true, false, false]
  })
}
