test "a larger branch gets a larger share" {
  var shape = Shape.new()
  clinic = shape.add(root)
  for _ in 0..8 { _ = shape.add(clinic) }
  expect divide(110, shape) == [0, 30, 10, 10, 10, 10, 10, 10, 10, 10]
}

test "a root by itself needs no share" { expect divide(100, Shape.new()) == [0] }

test "the shares use up the allowance, apart from rounding" (
  allowance: Allowance,
  picks: List<u8>,
) {
  var shape = Shape.new()
  _ = shape.add(root)
  for pick in picks { _ = shape.add(pick % shape.size()) }

  used = divide(allowance, shape).sum()
  expect allowance - shape.size() < used <= allowance
}

test "a division leaves a room's share for every eight nodes, and one more" {
  var shape = Shape.new(), budget = Budget.new(130)
  clinic = shape.add(root)
  for _ in 0..8 { _ = shape.add(clinic) }
  expect budget.take_spare() is none

  expect budget.divide(shape, shape.branch(root)) == [0, 30, 10, 10, 10, 10, 10, 10, 10, 10]
  expect List.filled_by(3, _ => budget.take_spare()) == [10, 10, none]
}

test "a division is due once an eighth of the shares have been given back" {
  var shape = Shape.new(), budget = Budget.new(1_000)
  clinic = shape.add(root)
  rooms = List.filled_by(62, _ => shape.add(clinic))
  _ = budget.divide(shape, shape.branch(root))

  // The weights add up to 69, and the clinic's is 7.
  (closed, is_due) =
    each((rooms[..8], false), (rooms[..9], true), ([clinic, rooms[0], rooms[1]][..], true))
  expect budget.give_back(closed) == is_due
}
