// Tries a very wide tree and a very deep one, both planned and opened.

import tally { Node }
import ./checks { check }

locked port Gloves = tally.Tree

fn try_a_million_rooms(threads: Size) {
  var plan = tally.Plan.new()
  clinics = List.filled_by(2, _ => plan.add(tally.root))
  rooms = List.filled_by(1_000_000, _ => plan.add(clinics[0]))

  with Gloves = plan.start(10_000_000, threads) {
    for room in rooms { tally.report(Gloves, room, 3, thread: 1) }
    tally.move(Gloves, rooms[0], clinics[1])
    check(tally.exact_total(Gloves, tally.root) == 3_000_000, "the wide tree's total is wrong")
    check(tally.quick_total(Gloves, clinics[1]) == 3, "the room's count didn't move")
    check(tally.close(Gloves, clinics[0]) == 2_999_997, "the wide clinic's last total is wrong")
  }
}

fn try_a_long_chain(threads: Size) {
  var plan = tally.Plan.new(), chain: List<Node> = [tally.root]
  for i in 0..200_000 { chain.push(plan.add(chain[i])) }

  with Gloves = plan.start(1_000, threads) {
    tally.report(Gloves, chain[200_000], 5_000, thread: 1)
    tally.move(Gloves, chain[100_000], tally.root)
    check(tally.exact_total(Gloves, tally.root) == 5_000, "the deep tree's total is wrong")
    check(tally.quick_total(Gloves, chain[1]) == 0, "the branch's count didn't move")
    check(tally.close(Gloves, chain[100_000]) == 5_000, "the deep branch's last total is wrong")
  }
}

// These would take minutes if each visited the whole tree.
fn try_wide_rebookings(threads: Size) {
  var plan = tally.Plan.new()
  clinics = List.filled_by(2, _ => plan.add(tally.root))
  rooms = List.filled_by(1_000_000, i => plan.add(clinics[i % 2]))

  with Gloves = plan.start(10_000_000, threads) {
    for i in 0..rooms.size by 2 {
      tally.rebook(Gloves, rooms[i], rooms[i + 1], Int.min_value())
    }

    total = i128(Int.min_value()) * 500_000
    check(tally.exact_total(Gloves, tally.root) == 0, "rebookings changed the wide tree's total")
    check(tally.quick_total(Gloves, clinics[0]) == -total, "a clinic didn't follow its rooms")
    check(tally.close(Gloves, clinics[1]) == total, "a clinic's last total lacks its rebookings")
  }
}

fn try_deep_rebookings(threads: Size) {
  var plan = tally.Plan.new(), chain: List<Node> = [tally.root]
  for i in 0..200_000 { chain.push(plan.add(chain[i])) }

  with Gloves = plan.start(1_000, threads) {
    tally.rebook(Gloves, chain[1], chain[200_000], 5_000)
    check(tally.close(Gloves, chain[100_000]) == 5_000, "the deep branch lacks its rebooking")
    tally.rebook(Gloves, chain[200_000], tally.root, 2_000)
    check(tally.quick_total(Gloves, chain[99_999]) == 3_000, "the deep heir didn't give its part")
    check(tally.exact_total(Gloves, chain[1]) == -2_000, "the deep heir's ancestors didn't follow")
  }
}

// Each room is opened beneath the city, or beneath the last room, and then they close one by one.
fn try_openings(threads: Size, count: Size, is_chain: Bool) {
  with Gloves = tally.Plan.new().start(1_000_000_000, threads) {
    var rooms: List<Node> = [tally.root]
    for i in 0..count {
      rooms.push(tally.open(Gloves, rooms[if is_chain { i } else { 0 }]))
    }

    tally.report(Gloves, rooms[count], 7, thread: 1)
    for i in reverse 1..=count {
      total = tally.close(Gloves, rooms[i])
      check(total == if is_chain or i == count { 7 } else { 0 }, "a room's last total is wrong")
    }

    // These would take minutes if they visited the closed rooms.
    for late in 1..=100_000 {
      tally.report(Gloves, rooms[1], 1, thread: 1)
      check(tally.exact_total(Gloves, tally.root) == 7 + late, "a late report was lost")
    }
  }
}

fn main() {
  for threads in [0, 2] {
    try_a_million_rooms(threads)
    try_a_long_chain(threads)
    try_wide_rebookings(threads)
    try_deep_rebookings(threads)
    try_openings(threads, 1_000_000, is_chain: false)
    try_openings(threads, 100_000, is_chain: true)
  }
}
