// Returns a root and its child, which has a share of 10.
fn family() -> (Counter, Counter) {
  var parent = Counter.new(0, none)
  slot = parent.add_link()
  (parent, Counter.new(10, Uplink { parent: 0, slot }))
}

fn spill(edit counter: Counter, amount: Int) -> Notice {
  counter.gather(amount) else panic("the change was held back")
}

test "changes are held back until they exceed the share" {
  sign = each(1, -1)
  var child = family().1
  expect child.gather(4 * sign) is none and child.gather(6 * sign) is none
  expect spill(edit child, sign).snapshot.total == 11 * sign
}

test "changes that cancel out never climb" {
  var child = family().1
  for _ in 0..100 {
    expect child.gather(10) is none and child.gather(-10) is none
  }
}

test "a snapshot that comes twice, or late, changes nothing" {
  var parent = family().0, child = family().1
  first = spill(edit child, 11)
  second = spill(edit child, 20)
  for notice in [second, first, second] {
    expect parent.receive(notice) is none and parent.total() == 31
  }
}

test "even a small change has to help, until the latest snapshot is settled" {
  var child = family().1
  first = spill(edit child, 11)
  expect child.gather(1) == first

  second = spill(edit child, 20)
  child.settle(first.snapshot.version)
  expect child.gather(1) == second

  child.settle(second.snapshot.version)
  expect child.gather(1) is none and child.total() == 34
}
