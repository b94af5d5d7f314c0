// Node 0 has the children 1 and 2, node 1 has 3 and 4, and node 3 has 5.
fn sample() -> Shape {
  var shape = Shape.new()
  for parent in [0, 0, 1, 1, 3] { _ = shape.add(parent) }
  shape
}

test "a branch lists parents before their children" {
  expect sample().branch(root) == [0, 1, 2, 3, 4, 5]
  expect sample().branch(1) == [1, 3, 4, 5]
  expect sample().branch(2) == [2]
}

test "only the root has no parent" {
  expect sample().parent(root) is none and sample().parent(5) == 3
}

test "a move names the ancestors that the branch loses and gains" {
  expect route(5, 2) == Route { lost: [3, 1], gained: [2] }
  expect route(5, 4) == Route { lost: [3], gained: [4] }
  expect route(5, root) == Route { lost: [3, 1], gained: [] }
  expect route(4, 5) == Route { lost: [], gained: [5, 3] }
  expect route(5, 3) == Route { lost: [], gained: [] }
}

fn route(branch: Size, new_parent: Size) -> Route? {
  var shape = sample()
  shape.move(branch, new_parent)
}

test "a route has each of its two nodes and their ancestors, apart from those that they share" {
  expect sample().route(5, 2) == Route { lost: [5, 3, 1], gained: [2] }
  expect sample().route(5, 1) == Route { lost: [5, 3], gained: [] }
  expect sample().route(root, 4) == Route { lost: [], gained: [4, 1] }
  expect sample().route(3, 3) == Route { lost: [], gained: [] }
}

test "a branch takes its descendants along" {
  var shape = sample()
  _ = shape.move(3, 2)
  expect shape.branch(1) == [1, 4] and shape.branch(2) == [2, 3, 5] and shape.parent(3) == 2
}

test "any one of several children can leave, and the rest keep their order" {
  var shape = Shape.new()
  children = List.filled_by(4, _ => shape.add(root))
  leaver = each(1, 3, 4)
  _ = shape.move(leaver, 2)
  expect shape.branch(root)[1..] == children.filter(child => child != leaver) + [leaver]
}

test "a branch can't be moved beneath itself" {
  (branch, new_parent) = each((1, 1), (1, 3), (1, 5), (root, root), (root, 2))
  var shape = sample()
  expect shape.move(branch, new_parent) is none
  expect shape.parents == sample().parents and shape.kin == sample().kin
}

test "a closed branch is no longer listed, and its nodes have the nearest open one as their heir" {
  var shape = sample()
  shape.close(3)
  expect shape.branch(root) == [0, 1, 2, 4] and shape.children(1) == [4]
  expect shape.branch(3).is_empty() and shape.children(3).is_empty()
  expect [4, 5].map(node => shape.heir(node)) == [4, 1]

  shape.close(1)
  expect [4, 5].map(node => shape.heir(node)) == [root, root]
}
