import ./plain/world

const lengths = """
  1 league = 3 to 4 mile | Ann
  1 mile = 8 furlong | Bo
  1 league = 33 furlong | Cy
  """

fn forward(statement: u32) -> Step { Step { statement, is_forward: true } }
fn backward(statement: u32) -> Step { Step { statement, is_forward: false } }

test "a chain takes the high end of a range forward, and the low end backward" {
  statements = world.parse(lengths).statements
  expect bound(statements, 0, 2, [forward(0), forward(1)])?.factor == :short(32, 1)
  expect bound(statements, 2, 0, [backward(1), backward(0)])?.factor == :short(1, 24)
  expect bound(statements, 1, 1, [])?.factor == ratio.one
}

test "steps that don't join up prove nothing" {
  statements = world.parse(lengths).statements
  expect bound(statements, 0, 2, [forward(0), forward(2)]) is none
  expect bound(statements, 0, 2, [forward(0)]) is none
  expect bound(statements, 0, 2, [forward(3)]) is none
}

test "only a loop whose product is below 1 is a contradiction" {
  statements = world.parse(lengths).statements
  expect contradiction(statements, 0, [forward(0), forward(1), backward(2)])?.factor
    == :short(32, 33)
  expect contradiction(statements, 0, [forward(2), backward(1), backward(0)]) is none
  expect contradiction(statements, 1, [forward(1), backward(1)]) is none
  expect contradiction(statements, 2, [backward(1)]) is none
}
