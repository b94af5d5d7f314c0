// Worked examples at the edges of the rules, through the public calls alone.

import ./tally {
  BeneathItself, Node, Plan, children_of, close, exact_total, move, open, parent_of, quick_total,
  rebook, report, root,
}

locked port Gloves = tally.Tree

// Returns a plan, its north and its south, and the one room, which is directly beneath the north.
fn town() -> (Plan, Node, Node, Node) {
  var plan = Plan.new()
  north = plan.add(root)
  south = plan.add(root)
  room = plan.add(north)
  (plan, north, south, room)
}

test "a quick total can be negative after a rebooking, until an exact read flushes it" {
  (plan, north, south, room) = town()
  with Gloves = plan.start(1_000, threads: each(0, 4)) {
    report(Gloves, room, 30)
    rebook(Gloves, room, south, 30)
    expect [north, south, root].map(node => quick_total(Gloves, node)) == [-30, 30, 0]

    expect exact_total(Gloves, root) == 30
    expect [north, south, root].map(node => quick_total(Gloves, node)) == [0, 30, 30]
  }
}

test "a branch can close with a negative total, and be rebooked to afterward" {
  (plan, north, south, room) = town()
  with Gloves = plan.start(1_000, threads: each(0, 4)) {
    report(Gloves, room, 30)
    rebook(Gloves, room, south, 50)
    expect close(Gloves, north) == -20
    expect [root, south].map(node => exact_total(Gloves, node)) == [30, 50]

    rebook(Gloves, south, room, 8)
    expect [root, south].map(node => exact_total(Gloves, node)) == [30, 42]
  }
}

test "a closing's total can outgrow an Int, and so can its heir's" {
  (plan, north, _, room) = town()
  with Gloves = plan.start(1_000, threads: each(0, 4)) {
    for _ in 0..2 { report(Gloves, room, 9_223_372_036_854_775_807) }
    expect close(Gloves, room) == 18_446_744_073_709_551_614

    report(Gloves, room, 9_223_372_036_854_775_807)
    for top in [north, root] {
      expect exact_total(Gloves, top) == 27_670_116_110_564_327_421
    }

    expect exact_total(Gloves, room) == 0
  }
}

test "nothing is held back if each thread's part of the allowance rounds down to 0" {
  (plan, _, _, room) = town()
  with Gloves = plan.start(3, threads: 4) {
    for thread in 0..4 {
      report(Gloves, room, 1, thread)
      expect quick_total(Gloves, root) == thread + 1
    }
  }
}

fn refusal_of<E: Shown>(call: fn() fails E) -> Text? {
  call() catch e { return "{e}" }
  none
}

test "a refusal says why" {
  (plan, north, _, _) = town()
  with Gloves = plan.start(1_000, threads: each(0, 4)) {
    expect refusal_of(() => { _ = close(Gloves, root) }) == "the root can't be closed"

    _ = close(Gloves, north)
    expect refusal_of(() => { _ = close(Gloves, north) }) == "the node is closed"
    expect refusal_of(() => { _ = open(Gloves, north) }) == "the node is closed"
    expect refusal_of(() => move(Gloves, north, root)) == "the node is closed"
  }
}

test "a tree can start with only its root, and end that way" {
  with Gloves = Plan.new().start(1_000, threads: each(0, 4)) {
    report(Gloves, root, 5)
    expect parent_of(Gloves, root) is none and children_of(Gloves, root).is_empty()
    expect move(Gloves, root, root) fails BeneathItself {}

    room = open(Gloves, root)
    rebook(Gloves, root, room, 2)
    expect close(Gloves, room) == 2
    expect exact_total(Gloves, root) == 5 and children_of(Gloves, root).is_empty()
  }
}
