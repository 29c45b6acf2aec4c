import ./plain/world

// The statements that are still in doubt once the sizes have been learned from all of them.
fn doubts_in(text: Str) -> List<Position> {
  measures = world.parse(text)
  var page = Page {}, sizes = Sizes.new()
  for said in measures.statements { page.add(said) }
  sizes.grow_to(measures.names.size)
  var unused = copy page
  sizes.learn(edit unused)
  expect sizes.find_doubts(unused).size == sizes.find_doubts(page).size
  sizes.find_doubts(page)
}

const two_classes_joined = "1 a = 2 b | Ann\n3 c = 5 d | Ann\n1 d = 7 e | Ann\n1 b = 6 c | Ann\n"

test "a statement fits if its range has the ratio of the sizes, if only at an end" {
  amount = each("140", "140 to 141", "1 to 140", "140 to 140.{"0".repeat(30)}1")
  expect doubts_in("{two_classes_joined}1 a = {amount} e | Bo").is_empty()
}

test "any other is left in doubt" {
  amount = each("141", "141 to 142", "1 to 139", "140.{"0".repeat(30)}1")
  expect doubts_in("{two_classes_joined}1 a = {amount} e | Bo\n1 a = 1 to 2 f | Cy") == [4, 5]
}

test "classes stay apart, and whole, if their sizes would outgrow 32 bits together" {
  text = "1 a = 65537 b | A\n1 c = 65539 d | A\n1 b = 1 c | A\n1 d = 1 e | A\n1 c = 65539 e | A"
  expect doubts_in(text) == [2]
}
