// Returns a node that has a parent, and a share of 10.
fn new_child() -> Counter { Counter.new(10, Uplink { parent: 0, slot: 0 }) }

fn spill(edit counter: Counter, amount: Int) -> Notice {
  counter.gather(amount) else panic("the change was held back")
}

test "changes are held back until they exceed the share" {
  sign = each(1, -1)
  var child = new_child()
  expect child.gather(4 * sign) is none and child.gather(6 * sign) is none
  expect spill(edit child, sign).snapshot.total == 11 * sign
}

test "changes that cancel out never climb" {
  var child = new_child()
  for _ in 0..100 {
    expect child.gather(10) is none and child.gather(-10) is none
  }
}

test "what comes from a child isn't among the node's own reports" {
  var node = new_child()
  expect node.gather(2) is none and node.receive(5) is none
  expect node.total() == 7 and node.own_total() == 2
}

test "even a small change has to help, until the latest snapshot is settled" {
  var child = new_child()
  first = spill(edit child, 11)
  expect child.gather(1) == first and child.receive(0) == first

  second = spill(edit child, 20)
  child.settle(first.snapshot.version)
  expect child.gather(1) == second

  child.settle(second.snapshot.version)
  expect child.gather(1) is none and child.total() == 34
}

test "a shift or a redirect does nothing when it's repeated, or comes after a later revision's" {
  var node = new_child()
  for revision in [1, 2] {
    node.shift(revision, 100)
    node.redirect(Uplink { parent: revision, slot: 0, made_by: revision })
  }

  expect node.total() == 200 and node.own_total() == 0 and node.uplink?.parent == 2

  before = copy node
  revision = each(1, 2)
  node.shift(revision, 7)
  node.redirect(Uplink { parent: 7, slot: 7, made_by: revision })
  expect node == before
}

test "a smaller share passes up what no longer fits, and a late division does nothing" {
  var child = new_child()
  expect child.gather(7) is none and child.lower_share(1, 7) is none
  expect child.lower_share(2, 6)?.snapshot.total == 7

  child.raise_share(1, 50)
  _ = child.lower_share(1, 0)
  expect child.share == 6 and child.total() == 7
}
