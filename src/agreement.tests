import ./samples

const two_classes = "1 x = 2 y | Ann\n1 a = 2 b | Ann\n1 b = 3 c | Ann\n1 d = 5 e | Ann\n"

fn suspects_with(lines: Str) -> List<Group> {
  samples.parse(two_classes + lines).clearance.suspects
}

test "a group is cleared unless a statement in a class, or a loop between classes, fails" {
  expect suspects_with("1 a = 5 to 6 c | Bo").is_empty()
  expect suspects_with("1 a = 7 to 8 c | Bo") == [1]
  expect suspects_with("1 c = 1 to 2 d | Bo\n1 a = 60 to 70 e | Bo").is_empty()
  expect suspects_with("1 c = 1 to 2 d | Bo\n1 a = 60.{"0".repeat(99)}1 to 70 e | Bo") == [1]
}
