import ./city { City, Gloves, city }

locked port Masks = Tree

test "a change climbs only as far as it has to" {
  City { plan, north, clinic, room, .. } = city()
  with Gloves = plan.start(40) {
    report(Gloves, room, 10)
    expect [room, clinic, north, root].map(node => quick_total(Gloves, node)) == [10, 0, 0, 0]

    report(Gloves, clinic, -5)
    report(Gloves, room, 1)
    expect [room, clinic, north, root].map(node => quick_total(Gloves, node)) == [11, 6, 0, 0]

    report(Gloves, clinic, 5)
    expect [room, clinic, north, root].map(node => quick_total(Gloves, node)) == [11, 11, 11, 11]
  }
}

test "a report that fits in its node's share takes only that node's lock" {
  City { plan, room, .. } = city()
  with Gloves = plan.start(40) {
    report(Gloves, room, 10)
    expect Gloves.gather.calls.size == 1 and Gloves.receive.calls.is_empty()

    // The share is free again once a change has climbed.
    report(Gloves, room, 1)
    climbs = Gloves.receive.calls.size
    report(Gloves, room, 10)
    expect Gloves.receive.calls.size == climbs
  }
}

test "a thread's report that fits in its share takes only that thread's lock" {
  City { plan, room, .. } = city()
  with Gloves = plan.start(400, threads: 2) {
    for thread in 0..2 { report(Gloves, room, 10, thread) }
    expect Gloves.report_at_desk.calls.map(call => call.args._key) == [desk_key(0), desk_key(1)]
    expect Gloves.gather.calls.is_empty() and Gloves.post.calls.is_empty()
  }
}

test "a report of ten billion takes only its thread's lock too, if it fits in its share" {
  City { plan, room, .. } = city()
  with Gloves = plan.start(400_000_000_000, threads: 2) {
    report(Gloves, room, 10_000_000_000, thread: 1)
    expect Gloves.post.calls.is_empty()
    expect exact_total(Gloves, root) == 10_000_000_000
  }
}

test "there can be more threads than locks" {
  City { plan, room, .. } = city()
  with Gloves = plan.start(1_000_000, threads: 300) {
    for thread in 0..300 { report(Gloves, room, 1, thread) }
    expect Gloves.gather.calls.is_empty() and exact_total(Gloves, root) == 300
  }
}

test "a move and an exact read reach every thread" {
  City { plan, north, south, clinic, room, .. } = city()
  threads = each(1, 5, 64, lock_count, 300)
  with Gloves = plan.start(40 * threads, threads) {
    for to in [south, north, south] {
      for thread in 0..threads { report(Gloves, room, 1_001, thread) }
      move(Gloves, clinic, to)
    }

    for thread in 0..threads {
      for amount in [1_000, 1] { report(Gloves, room, amount, thread) }
    }

    expect exact_total(Gloves, root) == 4_004 * threads
    expect [north, south].map(node => quick_total(Gloves, node)) == [0, 4_004 * threads]
  }
}

test "a quick total stays within the allowance while all threads fill every node together" {
  City { plan, north, south, clinic, room, .. } = city()
  threads = each(0, 1, 5, lock_count, 300)
  reporters = max(threads, 1)
  sign = each(1, -1)
  with Gloves = plan.start(80 * reporters, threads) {
    for round in 1..=30 {
      for thread in 0..reporters {
        for node in [room, clinic, north, south, root] { report(Gloves, node, sign, thread) }
      }

      expect (quick_total(Gloves, root) - 5 * sign * round * reporters).abs() <= 80 * reporters
    }
  }
}

test "an exact read flushes its branch, and leaves the others alone" {
  City { plan, north, south, clinic, room, .. } = city()
  with Gloves = plan.start(40) {
    for node in [south, clinic, room] { report(Gloves, node, 3) }
    expect quick_total(Gloves, north) == 0

    expect exact_total(Gloves, north) == 6
    expect [clinic, north, root].map(node => quick_total(Gloves, node)) == [6, 6, 6]
    expect exact_total(Gloves, root) == 9
  }
}

test "a clinic takes its count to its new district, including what it's holding back" {
  City { plan, north, south, clinic, room, .. } = city()
  with Gloves = plan.start(40) {
    report(Gloves, room, 500)
    report(Gloves, room, 7)
    move(Gloves, clinic, south)
    expect parent_of(Gloves, clinic) == south
    expect [north, south, root].map(node => quick_total(Gloves, node)) == [0, 500, 500]

    report(Gloves, room, 100)
    expect [north, south, root].map(node => exact_total(Gloves, node)) == [0, 607, 607]
  }
}

// If it closed the link and opened another in the same slot, a helper would take that for the work
// of a later move, and end this one too soon.
test "a move to the same parent leaves the link alone" {
  City { plan, north, clinic, .. } = city()
  with Gloves = plan.start(40) {
    move(Gloves, clinic, north)
    expect Gloves.close_link.calls.is_empty() and parent_of(Gloves, clinic) == north
  }
}

test "a branch can't be moved beneath itself" {
  City { plan, north, clinic, room, .. } = city()
  with Gloves = plan.start(40) {
    expect move(Gloves, each(root, north, clinic), each(clinic, room)) fails BeneathItself {}
    expect [room, clinic, north].map(node => parent_of(Gloves, node)) == [clinic, north, root]
  }
}

test "a reporter that's stopped after its first step holds nobody up" {
  City { plan, room, .. } = city()
  with Gloves = plan.start(40) {
    expect Gloves.gather(room.key, room, 500) is not none

    report(Gloves, room, 1)
    expect quick_total(Gloves, root) == 500 and exact_total(Gloves, root) == 501
  }
}

test "a thread that's stopped before it posts holds nobody up" {
  City { plan, room, .. } = city()
  with Gloves = plan.start(400, threads: 1) {
    expect Gloves.report_at_desk(desk_key(0), room, 500)

    report(Gloves, room, 1, thread: 0)
    expect quick_total(Gloves, root) == 500 and exact_total(Gloves, root) == 501
  }
}

test "a mover that's stopped before the threads have heard of its move holds nobody up" {
  City { plan, north, south, clinic, room, .. } = city()
  with Gloves = plan.start(40, threads: 2) {
    report(Gloves, room, 500, thread: 0)
    expect Gloves.begin_move(directory_key, clinic, south) is :begun(_)
    report(Gloves, room, 100, thread: 1)
    expect [north, south, root].map(node => quick_total(Gloves, node)) == [0, 600, 600]

    move(Gloves, room, north)
    report(Gloves, clinic, 1, thread: 1)
    expect [north, south, root].map(node => exact_total(Gloves, node)) == [600, 1, 601]
  }
}

type NextCall = report | exact_total | parent_of | move

test "a mover that's stopped partway has its move finished by the next call that meets it" {
  City { plan, north, south, clinic, room, .. } = city()
  with Gloves = plan.start(40) {
    report(Gloves, room, 500)
    expect Gloves.begin_move(directory_key, clinic, south) is :begun(_)
    (uplink, _) = Gloves.attachment(clinic.key)
    _ = Gloves.close_link(north.key, 1, uplink)

    match each(NextCall.all) {
      :report => for amount in [100, -100] { report(Gloves, room, amount) }
      :exact_total => expect exact_total(Gloves, south) == 500
      :parent_of => expect parent_of(Gloves, clinic) == south
      :move => move(Gloves, north, south)
    }

    expect [north, south, root].map(node => quick_total(Gloves, node)) == [0, 500, 500]
  }
}

test "an exact read flushes all of a tree that has many nodes to each lock" {
  var plan = Plan.new()
  clinics = List.filled_by(100, _ => plan.add(root))
  rooms = List.filled_by(12_000, i => plan.add(clinics[i % 100]))
  with Gloves = plan.start(1_000_000, threads: each(0, 2)) {
    for room in rooms { report(Gloves, room, 1) }
    expect exact_total(Gloves, root) == 12_000 and quick_total(Gloves, root) == 12_000
  }
}

test "a change that has climbed a long way leaves each node on it free to hold others back" {
  var plan = Plan.new(), chain: List<Node> = [root]
  for i in 0..100 { chain.push(plan.add(chain[i])) }

  with Gloves = plan.start(100_000) {
    report(Gloves, chain[100], 1_000_000)
    climbs = Gloves.receive.calls.size
    for node in chain { report(Gloves, node, 1) }
    expect climbs == 100 and Gloves.receive.calls.size == climbs
  }
}

test "one plan starts separate trees" {
  City { plan, room, .. } = city()
  with Gloves = plan.start(0), Masks = plan.start(0) {
    report(Gloves, room, 2)
    report(Masks, room, 5)
    expect quick_total(Gloves, root) == 2 and quick_total(Masks, root) == 5
  }
}

test "a total can outgrow an Int" {
  City { plan, room, .. } = city()
  amount = each(Int.min_value(), Int.max_value())
  with Gloves = plan.start(each(0, Int.max_value()), threads: each(0, 1)) {
    for _ in 0..3 { report(Gloves, room, amount) }
    expect quick_total(Gloves, root) == i128(amount) * 3
    expect exact_total(Gloves, root) == i128(amount) * 3
  }
}
