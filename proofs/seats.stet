// A tree without `threads`, as a list of each node's counter and its link to its parent. This shows
// that their steps account for every report. counters.stet ties that list to the real stripes.

import ../counter { Counter, Snapshot }
import ../outline {
  Outline, max_nodes, root, total_after_change, total_is_bounded, total_with_child,
}
import ../revision { Move, route_gives_new_totals }

// `latest` is the last snapshot that the parent took. The root's is never used.
pub spec data Seat { counter: Counter, latest: Snapshot }

// Whether the parent has all that the node has sent it.
pub spec fn Seat.is_delivered(self) -> Bool { @latest == @counter.snapshot }

// What has reached each node and not yet its parent.
pub spec fn lags(seats: [Seat]) -> List<Int> {
  range_list(0, seats.size).map(node => if node == root {
    0
  } else {
    seats[node].counter.snapshot.total + seats[node].counter.pending - seats[node].latest.total
  })
}

pub spec fn shares_of(seats: [Seat]) -> List<Int> { seats.map(seat => Int(seat.counter.share)) }

// Whether each quick total lacks just what hasn't yet come up from the nodes beneath it. `reported`
// has the sum of the reports that have been made at each node, and `rebooked` that of the
// rebookings.
pub spec fn add_up(seats: [Seat], tree: Outline, reported: [Int], rebooked: [Int]) -> Bool {
  opaque

  seats.size == tree.size()
    and reported.size == tree.size()
    and rebooked.size == tree.size()
    and every top, seat in seats {
      seat.counter.count() + tree.total(lags(seats), top) - lags(seats)[top]
        == tree.total(reported, top) + tree.total(rebooked, top)
    }
}

pub proof fn new_seats_add_up(seats: [Seat], tree: Outline, reported: [Int], rebooked: [Int]) {
  require seats.size == tree.size(),
    reported.size == tree.size(),
    every count in reported { count == 0 }
  require rebooked == reported
  require every seat in seats {
    seat.counter.count() == 0 and seat.counter.shifted == 0 and seat.latest.total == 0
  }

  claim add_up(seats, tree, reported, rebooked)

  prove lags(seats) == reported
}

// A report, or a step such as a flush that's like a report of 0.
pub proof fn report_adds_up(
  seats: [Seat],
  tree: Outline,
  reported: [Int],
  rebooked: [Int],
  node: Int,
  counter: Counter,
  amount: Int,
) {
  spec was = seats[node].counter
  spec after = seats.with_item_at(node, Seat { ..seats[node], counter })

  require add_up(seats, tree, reported, rebooked),
    0 <= node < seats.size,
    reported.size == seats.size
  require counter.count() == was.count() + amount, counter.shifted == was.shifted

  claim add_up(after, tree, reported.with_item_at(node, reported[node] + amount), rebooked)

  now = reported.with_item_at(node, reported[node] + amount)
  total_after_change(tree, lags(seats), lags(after), node)
  total_after_change(tree, reported, now, node)
}

// The parent takes a child's snapshot, and adds what's new in it.
pub spec fn after_delivery(
  seats: [Seat],
  child: Int,
  latest: Snapshot,
  parent: Int,
  counter: Counter,
) -> List<Seat> {
  require 0 <= child < seats.size, 0 <= parent < seats.size

  seats
    .with_item_at(child, Seat { ..seats[child], latest })
    .with_item_at(parent, Seat { ..seats[parent], counter })
}

pub proof fn delivery_adds_up(
  seats: [Seat],
  tree: Outline,
  reported: [Int],
  rebooked: [Int],
  child: Int,
  latest: Snapshot,
  counter: Counter,
) {
  spec parent = tree.parents[child]
  spec was = seats[parent].counter
  spec after = after_delivery(seats, child, latest, parent, counter)

  require add_up(seats, tree, reported, rebooked),
    seats.size == tree.size(),
    root < child < seats.size
  require counter.count() == was.count() + latest.total - seats[child].latest.total,
    counter.shifted == was.shifted

  claim add_up(after, tree, reported, rebooked)

  between = lags(seats).with_item_at(child, lags(after)[child])
  unfold add_up(seats, tree, reported, rebooked)
  unfold add_up(after, tree, reported, rebooked)
  total_after_change(tree, lags(seats), between, child)
  total_after_change(tree, between, lags(after), parent)
}

// A move shifts what the old parent had from the branch. The rest goes along in the branch's nodes.
pub proof fn move_adds_up(
  seats: [Seat],
  after: [Seat],
  tree: Outline,
  reported: [Int],
  rebooked: [Int],
  move: Move,
) {
  spec branch = seats[move.branch.number]
  spec amount = branch.latest.total + branch.counter.shifted

  require add_up(seats, tree, reported, rebooked),
    move.suits(tree),
    seats.size == tree.size(),
    tree.size() <= max_nodes
  require after.size == seats.size, lags(after) == lags(seats)
  require every node, seat in after {
    seat.counter.count() == seats[node].counter.count() + move.change_at(node, amount)
  }

  claim add_up(after, tree.moved(move.branch.number, move.new_parent.number), reported, rebooked)

  route_gives_new_totals(move, tree, reported)
  route_gives_new_totals(move, tree, rebooked)
  route_gives_new_totals(move, tree, lags(seats))
}

// A node that opens has counted nothing, and so changes no total.
pub proof fn opening_adds_up(
  seats: [Seat],
  tree: Outline,
  reported: [Int],
  rebooked: [Int],
  parent: Int,
  seat: Seat,
) {
  require add_up(seats, tree, reported, rebooked), tree.has(parent)
  require seat.counter.count() == 0, seat.counter.shifted == 0, seat.latest.total == 0
  claim add_up(seats + [seat], tree.with_child(parent), reported + [0], rebooked + [0])

  prove lags(seats + [seat]) == lags(seats) + [0]

  total_with_child(tree, lags(seats), parent)
  total_with_child(tree, reported, parent)
  total_with_child(tree, rebooked, parent)
}

// A rebooking changes each quick total just as it does the true one, and nothing climbs.
pub proof fn rebooking_adds_up(
  seats: [Seat],
  after: [Seat],
  tree: Outline,
  reported: [Int],
  rebooked: [Int],
  now_rebooked: [Int],
) {
  require add_up(seats, tree, reported, rebooked),
    seats.size == tree.size(),
    now_rebooked.size == tree.size()
  require after.size == seats.size, lags(after) == lags(seats)
  require every top, seat in after {
    seat.counter.count() - seats[top].counter.count()
      == tree.total(now_rebooked, top) - tree.total(rebooked, top)
  }

  claim add_up(after, tree, reported, now_rebooked)
}

// Once every snapshot has been delivered, a quick total lacks no more than the shares.
pub proof fn count_is_close(
  seats: [Seat],
  tree: Outline,
  reported: [Int],
  rebooked: [Int],
  top: Int,
) {
  spec limit = shares_of(seats).sum()

  require add_up(seats, tree, reported, rebooked), 0 <= top < seats.size
  require every node in 1..seats.size { seats[node].is_delivered() }

  claim -limit
    <= seats[top].counter.count() - tree.total(reported, top) - tree.total(rebooked, top)
    <= limit

  beneath = lags(seats).with_item_at(top, 0)
  total_after_change(tree, lags(seats), beneath, top)
  total_is_bounded(tree, beneath, shares_of(seats), top)
}
