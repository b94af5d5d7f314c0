// One caller at a time, on a tree without `threads`. These take the steps that with_counters.stet
// does, and counter_calls.tests checks that they leave every total and uplink just as the real
// calls do.

import ../counter { Notice }
import ../outline { root }
import ../revision { Division, Revision }
import ../tally { Node, UnknownNode }
import ./counters { Counters, Number, Past }

// Whether no report or rebooking has been made, and nothing has moved, opened or closed.
spec fn has_same_truth(past: Past, was: Past) -> Bool {
  (past.allowance, past.tree, past.keys, past.reported)
      == (was.allowance, was.tree, was.keys, was.reported)
    and past.estate == was.estate
}

spec fn has_only_climbed(past: Past, was: Past) -> Bool {
  past == Past { ..was, seats: past.seats } and past.has_same_terms(was)
}

// A report is added at its node, and leaves nothing climbing.
pub fn report(edit counters: Counters, node: Node, amount: Int) {
  spec was = old counters.past

  proved require counters.past.is_at_rest(),
    counters.past.has(node),
    counters.past.estate.is_open(node.number)
  claim counters.past.is_at_rest()
    and has_same_truth(counters.past, was.with_report(node.number, amount))
    and counters.past.current == was.current

  number: ProofOnly<Number> = proof_only(Number { of: node.number })
  if counters.gather(node, amount) is some(notice) {
    carry(edit counters, node.key, notice, number)
  }
}

// An exact total is the sum of all the reports and rebookings in the branch.
pub fn exact_total(edit counters: Counters, top: Node) -> i128 fails UnknownNode {
  spec was = old counters.past

  proved require counters.past.is_at_rest()
  claim succeeds == was.has(top)
  claim if succeeds { result == was.true_total(top.number) }
  claim counters.past.is_at_rest() and has_only_climbed(counters.past, was)

  (keys, nodes, adjustment) = counters.branch(top)
  var total: i128 = 0
  for at, key in reverse keys {
    invariant counters.past.is_at_rest() and has_only_climbed(counters.past, was)
    invariant total == nodes[at..].sum(node => was.reported.get(node) else 0)

    number: ProofOnly<Number> = proof_only(Number { of: nodes[at] })
    (own_total, held_back) = counters.flush(key, number)
    total += own_total
    if held_back is some(notice) { carry(edit counters, key, notice, number) }
  }

  adjustment + total
}

// An opening adds a node that has no reports, and changes nothing else. Returns none if it's
// refused.
pub fn open(edit counters: Counters, parent: Node) -> Node? fails UnknownNode {
  spec was = old counters.past

  proved require counters.past.is_at_rest(), counters.past.current is none
  claim counters.past.is_at_rest()
    and counters.past.current is none
    and counters.past.allowance == was.allowance
  claim succeeds == was.has(parent)
  claim if succeeds { (result is not none) == was.estate.is_open(parent.number) }
  claim if succeeds and result is some(node) {
    was.tree.has(parent.number)
      and counters.past.tree == was.tree.with_child(parent.number)
      and (counters.past.keys == was.keys + [node.key] and node.number == was.keys.size)
      and (counters.past.reported == was.reported + [0]
        and counters.past.estate == was.estate.with_node())
  } else {
    has_same_truth(counters.past, was)
  }

  loop {
    match counters.open(parent) {
      :begun(opening) => return opening.node
      :behind(:division(division)) => redivide(edit counters, division)
      :behind(_) => never
      :closed => return none
    }
  }
}

// A closing returns the sum of all the reports and rebookings in the branch, and changes none of
// those and no parent. Returns none if it's refused.
pub fn close(edit counters: Counters, top: Node) -> i128? fails UnknownNode {
  spec was = old counters.past

  proved require counters.past.is_at_rest(), counters.past.current is none
  claim counters.past.is_at_rest() and counters.past.current is none
  claim has_same_truth(counters.past, Past { ..was, estate: counters.past.estate })
  claim counters.past.estate.rebooked == was.estate.rebooked
  claim succeeds == was.has(top)
  claim if succeeds { (result is not none) == was.estate.is_open(top.number) }
  claim if succeeds and result is some(total) {
    total == was.true_total(top.number)
      and every node, is_closed in counters.past.estate.is_closed {
        is_closed == (was.estate.is_closed[node] or was.tree.is_within(node, top.number))
      }
  } else {
    counters.past == was
  }

  closing = try counters.begin_closing(top)
  nodes = closing.branch.nodes
  var own_total: i128 = 0
  for at, key in reverse closing.keys {
    invariant counters.past.is_at_rest() and has_same_truth(counters.past, was)
    invariant counters.past.current == Revision.closing(closing)
    invariant own_total == nodes[at..].sum(node => was.reported.get(node) else 0)

    // The closing may only end once every node is sealed.
    invariant every done in at..nodes.size {
      counters.past.seats.get(nodes[done]) is some(seat) and seat.counter.sealed_by != 0
    }

    number: ProofOnly<Number> = proof_only(Number { of: nodes[at] })
    (own, held_back) = counters.seal(key, closing.number, number)
    own_total += own
    if held_back is some(notice) { carry(edit counters, key, notice, number) }
  }

  total = own_total + closing.branch.adjustment
  if counters.end_closing(closing, total) is some(division) { redivide(edit counters, division) }
  total
}

fn redivide(edit counters: Counters, division: Division) {
  spec was = old counters.past

  proved require counters.past.is_at_rest(), counters.past.current == Revision.division(division)
  claim counters.past.is_at_rest()
    and has_same_truth(counters.past, was)
    and counters.past.current is none

  for at, node in reverse division.nodes {
    invariant counters.past.is_at_rest()
      and has_same_truth(counters.past, was)
      and counters.past.current == was.current
    invariant counters.past.has_lowered(division, at)

    if counters.lower_share(division, at) is some(notice) {
      carry(edit counters, node.key, notice, proof_only(Number { of: node.number }))
    }
  }

  for at in 0..division.nodes.size {
    invariant counters.past.is_at_rest()
      and has_same_truth(counters.past, was)
      and counters.past.current == was.current
    invariant counters.past.has_lowered(division, 0)

    counters.raise_share(division, at)
  }

  counters.end_division(division)
}

// A node that a change has climbed out of, and the version of its snapshot.
data Passed { key: Size, version: Size, node: ProofOnly<Number> }

// Whether the parent has the node's snapshot, which is this version.
spec fn is_ready(past: Past, passed: Passed) -> Bool {
  past.keys.get(passed.node.of) == passed.key
    and past.seats.get(passed.node.of) is some(seat)
    and seat.is_delivered()
    and seat.latest.version == passed.version
}

// Whether the only nodes that aren't settled are among these.
spec fn is_at_rest_but(past: Past, passed: [Passed], climber: Int) -> Bool {
  every node in 1..past.seats.size {
    past.seats[node].counter.is_settled()
      or node == climber
      or any each in passed { each.node.of == node }
  }
}

fn carry(edit counters: Counters, from: Size, first: Notice, start: ProofOnly<Number>) {
  spec was = old counters.past

  proved require counters.past.keys.get(start.of) == from,
    is_at_rest_but(counters.past, [], start.of)
  proved require counters.past.seats[start.of].counter.owes(first)
  claim counters.past.is_at_rest() and has_only_climbed(counters.past, was)

  var notice = first, key = from, passed = List<Passed>()
  spec var climber = start.of
  loop {
    invariant has_only_climbed(counters.past, was)
      and is_at_rest_but(counters.past, passed, climber)
    invariant was.keys.get(climber) == key and counters.past.seats[climber].counter.owes(notice)
    invariant every each in passed {
      is_ready(counters.past, each) and was.tree.ranks[each.node.of] > was.tree.ranks[climber]
    }

    node: ProofOnly<Number> = proof_only(Number { of: climber })
    passed.push(Passed { key, version: notice.snapshot.version, node })
    :passed_on(next) = counters.receive(notice, node) else break
    (key, notice) = (notice.to.parent, next)
    spec climber = was.tree.parents[climber]
  }

  for at, each in reverse passed {
    invariant has_only_climbed(counters.past, was)
      and is_at_rest_but(counters.past, passed[..at], root)
    invariant every other in passed { is_ready(counters.past, other) }

    counters.settle(each.key, each.version, each.node)
  }
}
