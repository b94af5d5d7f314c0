// Node 0 has the children 1 and 2, node 1 has 3 and 4, and node 3 has 5.
fn sample() -> Shape {
  var shape = Shape.new()
  for parent in [0, 0, 1, 1, 3] { _ = shape.add(parent) }
  shape
}

test "a branch lists parents before their children" {
  expect sample().branch(root) == [0, 1, 2, 3, 4, 5]
  expect sample().branch(1) == [1, 3, 4, 5]
  expect sample().branch(2) == [2]
}

test "only the root has no parent" {
  expect sample().parent(root) is none and sample().parent(5) == 3
}
