// Returns a root and its child, which has a share of 10.
fn family() -> (Counter, Counter) {
  var parent = Counter.new(0, none)
  slot = parent.add_link()
  (parent, Counter.new(10, Uplink { parent: 0, slot }))
}

fn spill(edit counter: Counter, amount: Int) -> Notice {
  counter.gather(amount) else panic("the change was held back")
}

test "changes are held back until they exceed the share" {
  sign = each(1, -1)
  var child = family().1
  expect child.gather(4 * sign) is none and child.gather(6 * sign) is none
  expect spill(edit child, sign).snapshot.total == 11 * sign
}

test "changes that cancel out never climb" {
  var child = family().1
  for _ in 0..100 {
    expect child.gather(10) is none and child.gather(-10) is none
  }
}

test "a snapshot that comes twice, or late, changes nothing" {
  var parent = family().0, child = family().1
  first = spill(edit child, 11)
  second = spill(edit child, 20)
  for notice in [second, first, second] {
    expect parent.receive(notice) is :absorbed and parent.total() == 31
  }
}

test "even a small change has to help, until the latest snapshot is settled" {
  var child = family().1
  first = spill(edit child, 11)
  expect child.gather(1) == first

  second = spill(edit child, 20)
  child.settle(first.snapshot.version)
  expect child.gather(1) == second

  child.settle(second.snapshot.version)
  expect child.gather(1) is none and child.total() == 34
}

test "a closed link takes no snapshots, even once its slot has been reused" {
  var parent = family().0, child = family().1
  first = spill(edit child, 11)
  _ = parent.receive(first)
  expect parent.close_link(first.to) == first.snapshot

  late = spill(edit child, 20)
  expect parent.receive(late) is :link_closed
  expect parent.close_link(first.to) == first.snapshot

  expect parent.open_link(2, Snapshot {}) == first.to.slot
  expect parent.receive(late) is :link_closed and parent.close_link(first.to) is none
  expect parent.total() == 11
}

test "a step of a move does nothing when it's repeated, or comes after a later move's" {
  var node = family().1
  for move in [1, 2] {
    node.shift(move, 100)
    _ = node.open_link(move, Snapshot {})
    node.redirect(Uplink { parent: move, slot: 0, made_by: move })
  }

  expect node.total() == 200 and node.own_total() == 0 and node.uplink?.parent == 2

  before = copy node
  move = each(1, 2)
  node.shift(move, 7)
  expect node.open_link(move, Snapshot { version: 9, total: 7 }) == move - 1
  node.redirect(Uplink { parent: 7, slot: 7, made_by: move })
  expect node == before
}
