// Opens and closes nodes, one call at a time.

import ./city { City, Gloves, city, totals }
import ./progress { Round }
import ./tally {
  BeneathItself, Closed, IsRoot, close, is_open, Node, Plan, children_of, directory_key,
  exact_total, move, open, parent_of, quick_total, rebook, report, root,
}

locked port Masks = tally.Tree

test "an opened clinic counts and moves like a planned one" {
  City { plan, north, south, clinic, room, .. } = city(rooms: 2)
  with Gloves = plan.start(100, threads: each(0, 4)) {
    report(Gloves, room, 30, thread: 1)
    opened = open(Gloves, south)
    room_3 = open(Gloves, opened)
    expect totals([opened]) == [0]

    report(Gloves, room_3, 500, thread: 2)
    expect totals([room_3, opened, south, root]) == [500, 500, 500, 530]

    move(Gloves, opened, north)
    expect totals([north, south]) == [530, 0] and children_of(Gloves, north) == [clinic, opened]
    expect move(Gloves, north, room_3) fails BeneathItself {}

    for to in [south, north] { move(Gloves, clinic, to) }
    expect children_of(Gloves, north) == [clinic, opened]
  }
}

test "a closed branch leaves its count to its heir, which takes its late reports" {
  City { plan, north, south, clinic, room, room_2, .. } = city(rooms: 2)
  with Gloves = plan.start(100, threads: each(0, 4)) {
    for thread, (node, amount) in [(room, 30), (room_2, 12), (clinic, 5), (north, 7)] {
      report(Gloves, node, amount, thread)
    }

    expect close(Gloves, room) == 30
    expect not is_open(Gloves, room) and quick_total(Gloves, room) == 0
    expect children_of(Gloves, clinic) == [room_2]
    expect totals([room, clinic, north, root]) == [0, 47, 54, 54]

    room_3 = open(Gloves, clinic)
    report(Gloves, room, 4, thread: 3)
    expect totals([room, room_3, clinic, root]) == [0, 0, 51, 58]

    // When an heir closes, its own heir takes over.
    move(Gloves, clinic, south)
    expect close(Gloves, clinic) == 51
    expect not is_open(Gloves, room_2) and not is_open(Gloves, room_3)
    expect children_of(Gloves, south).is_empty() and parent_of(Gloves, room) == south
    report(Gloves, room, 10)
    expect totals([south, north, root]) == [61, 7, 68]

    move(Gloves, south, north)
    report(Gloves, room_2, -1, thread: 1)
    expect totals([south, north, root]) == [60, 67, 67]

    // Refusals change nothing.
    for node in [clinic, room_2] { expect close(Gloves, node) fails Closed {} }
    expect open(Gloves, room_2) fails Closed {}
    for (branch, to) in [
      (room_2, north),
      (north, clinic),
      (clinic, room),
      (room_2, clinic),
      (clinic, south),
      (root, clinic),
    ] {
      expect move(Gloves, branch, to) fails Closed {}
    }

    expect close(Gloves, root) fails IsRoot {}
    expect totals([south, north, root]) == [60, 67, 67]
  }
}

test "a thousand rooms open and close, and the city's quick total stays within the allowance" {
  var plan = Plan.new(), rooms = List<Node>(), sum = 60
  rooms.push(plan.add(root))
  allowance = each(100, 0)
  with Gloves = plan.start(allowance, threads: each(0, 4)) {
    report(Gloves, rooms[0], 60)
    for turn in 0..2_001 {
      expect (quick_total(Gloves, root) - sum).abs() <= allowance
      if turn < 1_000 {
        rooms.push(open(Gloves, root))
      } else {
        _ = close(Gloves, rooms[turn - 1_000])
      }

      expect (quick_total(Gloves, root) - sum).abs() <= allowance
      report(Gloves, rooms[if turn < 1_000 { turn + 1 } else { turn - 1_000 }], 1, turn % 4)
      sum += 1
    }

    expect (quick_total(Gloves, root) - 2_061).abs() <= allowance and totals([root]) == [2_061]
  }
}

test "trees from one plan open equal nodes, and leave the plan and its other trees alone" {
  City { plan, south, clinic, room, room_2, .. } = city(rooms: 2)
  threads = each(0, 4)
  with Gloves = plan.start(100, threads), Masks = plan.start(100, threads: each(0, 4)) {
    first = open(Gloves, clinic)
    _ = close(Gloves, room)
    second = open(Gloves, south)

    expect open(Masks, clinic) == first
    _ = close(Masks, room)
    expect open(Masks, room) fails Closed {}
    move(Masks, room_2, first)
    expect open(Masks, south) == second

    report(Gloves, second, 9, thread: 1)
    report(Masks, second, 2, thread: 2)
    expect exact_total(Gloves, south) == 9 and exact_total(Masks, south) == 2
  }

  with Gloves = plan.start(100, threads) {
    expect children_of(Gloves, clinic) == [room, room_2] and children_of(Gloves, south).is_empty()
  }
}

test "an exact read doesn't visit closed nodes" {
  City { plan, north, clinic, room, .. } = city(rooms: 2)
  with Gloves = plan.start(100) {
    report(Gloves, room, 30)
    _ = close(Gloves, clinic)
    before = Gloves.flush.calls.size
    expect totals([north]) == [30] and Gloves.flush.calls.size == before + 1
  }
}

test "a large branch's counters are sealed a lock at a time, and children before their parents" {
  var plan = Plan.new()
  north = plan.add(root)
  clinics = List.filled_by(3, _ => plan.add(north))
  rooms = List.filled_by(900, i => plan.add(clinics[i % 3], lock: i % 5))
  with Gloves = plan.start(100_000) {
    for room in rooms { report(Gloves, room, 1) }
    expect close(Gloves, north) == 900

    keys = Gloves.seal.calls.map(call => call.args.key)
    expect keys[..900].chunks_by(key => key % tally.stripe_count).size == 5
    expect keys[900..] == [clinics[2], clinics[1], clinics[0], north].map(node => Int(node.key))
  }
}

type NextCall = report | move | open | close | rebook

test "a closer that's stopped partway has its closing finished by the next call that meets it" {
  City { plan, north, south, clinic, room, .. } = city(rooms: 2)
  threads = each(0, 4)
  with Gloves = plan.start(100, threads) {
    report(Gloves, room, 500, thread: 2)
    :begun(closing) =
      Gloves.begin_closing(directory_key, clinic) else panic("nothing is in its way")
    if threads > 0 {
      Gloves.revise_desk(tally.desk_key(0), :closing(closing))
    } else {
      _ = Gloves.seal(room.key, closing.number)
    }

    expect is_open(Gloves, room) and quick_total(Gloves, room) == 500
    match each(NextCall.all) {
      :report => report(Gloves, room, 0, thread: 0)
      :move => expect move(Gloves, room, south) fails Closed {}
      :open => expect open(Gloves, clinic) fails Closed {}
      :close => expect close(Gloves, room) fails Closed {}
      :rebook => rebook(Gloves, room, north, 7)
    }

    expect not is_open(Gloves, room) and quick_total(Gloves, room) == 0
    expect totals([clinic, north, root]) == [0, 500, 500]
  }
}

// The first round of the clinic's closing, and of the division that follows it. Each has three
// nodes, and four desks if there are any.
table Stop         | threads: Size | round: Round {
  sealing          | 0             | Round { revision: 1, job: :sealing, part_count: 3 }
  lowering         | 0             | Round { revision: 2, job: :lowering, part_count: 3 }
  sealing_at_desk  | 4             | Round { revision: 1, job: :revising_desks, part_count: 4 }
  dividing_at_desk | 4             | Round { revision: 2, job: :revising_desks, part_count: 4 }
}

test "helpers that are stopped with parts of a closing or a division hold nobody up" {
  City { plan, north, south, clinic, room, room_2, .. } = city(rooms: 2)
  stop = each(Stop.all)
  with Gloves = plan.start(1_000, stop.threads) {
    for thread in 0..4 {
      for node in [room, room_2, clinic, south] { report(Gloves, node, 1, thread) }
    }

    :begun(closing) =
      Gloves.begin_closing(directory_key, clinic) else panic("nothing is in its way")
    if stop.round.revision > closing.number { expect tally.finish_closing(Gloves, closing) == 12 }
    for _ in 0..each(1, 2, 9) {
      expect Gloves.next_part(tally.progress_key, stop.round) is not none
    }

    report(Gloves, open(Gloves, north), 500, thread: 1)
    expect not is_open(Gloves, clinic) and totals([north, south, root]) == [512, 4, 516]

    // The closing's own caller still gets its total, if it carries on later.
    expect tally.finish_closing(Gloves, closing) == 12
    expect totals([north, south, root]) == [512, 4, 516]
  }
}

test "an opener that's stopped holds nobody up, and its node is ready for whoever finds it" {
  var plan = Plan.new()
  south = plan.add(root)

  // With this many nodes, the second opening needs no new division.
  for _ in 0..8 { _ = plan.add(root) }

  with Gloves = plan.start(100, threads: each(0, 4)) {
    first = open(Gloves, south)
    expect Gloves.begin_opening(directory_key, south) is :begun(_)

    rooms = children_of(Gloves, south)
    for room in rooms { report(Gloves, room, 500, thread: 3) }
    expect rooms.size == 2 and rooms[0] == first and quick_total(Gloves, south) == 1000
  }
}

// Counts the steps that take a change out of its node, or out of its thread.
fn climbs() -> Size { Gloves.receive.calls.size + Gloves.post.calls.size }

test "each room holds back a fair part of the allowance as soon as it opens" {
  threads = each(0, 4)
  with Gloves = Plan.new().start(1_000_000 * max(threads, 1), threads) {
    for count in 1..=200 {
      room = open(Gloves, root)
      before = climbs()
      report(Gloves, room, 600_000 / (count + 1), thread: 1)
      expect climbs() == before
    }
  }
}

test "closed rooms give their part of the allowance back" {
  var plan = Plan.new()
  rooms = List.filled_by(200, _ => plan.add(root))
  threads = each(0, 4)
  with Gloves = plan.start(1_000_000 * max(threads, 1), threads) {
    for count in reverse 1..200 {
      _ = close(Gloves, rooms[count])
      _ = totals([root])
      before = climbs()
      report(Gloves, rooms[0], 500_000 / (count + 1), thread: 1)
      expect climbs() == before
    }
  }
}

test "changes climb about as seldom in a city that grew as in one that was planned" {
  threads = each(0, 4)
  var plan = Plan.new()
  planned = rooms_of_city(parent => plan.add(parent))
  limit = with Gloves = plan.start(20_000, threads) { climbs_of_reports(planned) * 3 / 2 }

  with Gloves = Plan.new().start(20_000, threads) {
    rooms = rooms_of_city(parent => open(Gloves, parent))
    for turn in 0..1_000 { _ = close(Gloves, open(Gloves, rooms[turn % rooms.size])) }
    expect 0 < climbs_of_reports(rooms) <= limit
  }
}

// Adds 5 districts, each with 5 clinics of 8 rooms.
fn rooms_of_city<E>(add: fn(Node) -> Node fails E) -> List<Node> fails E {
  var level: List<Node> = [root]
  for count in [5, 5, 8] {
    level = level.flat_map(parent => List.filled_by(count, _ => add(parent)))
  }

  level
}

fn climbs_of_reports(rooms: [Node]) -> Int {
  before = climbs()
  for turn in 0..20_000 { report(Gloves, rooms[turn / 4 % rooms.size], 5, turn % 4) }
  climbs() - before
}

test "openings don't take a quick total past the allowance, however full the rooms are" {
  threads = each(0, 4)
  sign = each(1, -1)
  with Gloves = Plan.new().start(400, threads) {
    var rooms = List<Node>(), sum = 0
    for _ in 0..20 {
      rooms.push(open(Gloves, root))
      for turn in 0..200 {
        expect (quick_total(Gloves, root) - sum).abs() <= 400
        report(Gloves, rooms[turn / 4 % rooms.size], sign, turn % 4)
        sum += sign
      }
    }
  }
}
