import ./samples
import ./world

fn forward(statement: Int) -> Step { Step { statement: u32(statement), is_forward: true } }

// A tree at measure 0, made of the first `count` statements.
fn grown(measures: world.World, count: Int) -> Forest {
  var forest = Forest.new(measures.names.count(), measures.statements)
  forest.add_root(0)
  for index in 0..count {
    said = measures.statements.statement(u32(index))
    forest.attach(said.left, forward(index), said.right, logarithm.of_one)
  }

  forest
}

const fork = """
  1 a = 2 b | Ann
  1 b = 3 c | Ann
  1 c = 5 d | Ann
  1 a = 7 e | Ann
  1 e = 1/4 b | Ann
  """

test "a chain passes through its ancestors alone" {
  measures = samples.parse(fork)
  forest = grown(measures, 4)
  expect [u32(0), 1, 2, 3, 4].filter(measure => forest.is_on_chain(measure, 2)) == [0, 1, 2]
  expect forest.steps_between(1, 3) == [forward(1), forward(2)]
}

test "a better chain detaches what was below its end" {
  measures = samples.parse(fork)
  var forest = grown(measures, 4)
  expect forest.is_exactly_better(forward(4))
  forest.attach(4, forward(4), 1, logarithm.of_one)
  expect forest.nodes.map(node => node.state == :attached) == [true, true, false, false, true]
  expect forest.steps_between(0, 1) == [forward(3), forward(4)]
  expect not forest.is_exactly_better(forward(4))
}

test "a close call is exact across many shortcuts, wherever the chains part" {
  trunk = each(0, 1, 17, 18, 19, 40)
  var text = ""
  for at in 0..trunk + 60 { text.add("1 a{at} = 999999999999999989 a{at + 1} | Ann\n") }
  text.add("1 a{trunk} = 1 b0 | Bo\n")
  for at in 0..60 { text.add("1 b{at} = 999999999999999989 b{at + 1} | Bo\n") }
  for amount in ["0.{"9".repeat(50)}", "1", "1.{"0".repeat(50)}1"] {
    text.add("1 a{trunk + 60} = {amount} b60 | Cy\n")
  }

  measures = samples.parse(text)
  count = measures.statements.count() - 3
  var forest = grown(measures, count)
  expect [0, 1, 2].map(at => forest.is_exactly_better(forward(count + at))) == [true, false, false]
}
