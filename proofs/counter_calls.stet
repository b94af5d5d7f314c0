// One caller at a time, on a tree without `threads`. These take the steps that climbing.stet does,
// and counter_calls.tests checks that they leave every total and uplink just as the real calls do.

import ../counter { Notice }
import ../outline { root }
import ../shape { listing_gives_total }
import ../tally { Node, UnknownKey }
import ./counters { Counters, Number, Past }

// Whether no report has been made, and nothing has moved.
spec fn has_same_truth(past: Past, was: Past) -> Bool {
  (past.allowance, past.tree, past.keys, past.reported)
    == (was.allowance, was.tree, was.keys, was.reported)
}

// A report is added at its node, and leaves nothing climbing.
pub fn report(edit counters: Counters, node: Node, amount: Int) {
  spec was = old counters.past

  proved require counters.past.is_at_rest(), counters.past.has(node)
  claim counters.past.is_at_rest()
    and has_same_truth(counters.past, was.with_report(node.number, amount))

  number: ProofOnly<Number> = proof_only(Number { of: node.number })
  if counters.gather(node.key, amount, number) is some(notice) {
    carry(edit counters, node.key, notice, number)
  }
}

// An exact total is the sum of all the reports in the branch.
pub fn exact_total(edit counters: Counters, top: Node) -> i128 fails UnknownKey {
  spec was = old counters.past

  proved require counters.past.is_at_rest()
  claim succeeds == was.has(top)
  claim if succeeds { result == was.tree.total(was.reported, top.number) }
  claim counters.past.is_at_rest() and has_same_truth(counters.past, was)

  (keys, nodes) = counters.branch(top)
  var total: i128 = 0
  for at, key in reverse keys {
    invariant counters.past.is_at_rest() and has_same_truth(counters.past, was)
    invariant total == nodes[at..].sum(node => was.reported.get(node) else 0)

    number: ProofOnly<Number> = proof_only(Number { of: nodes[at] })
    (own_total, held_back) = counters.flush(key, number)
    total += own_total
    if held_back is some(notice) { carry(edit counters, key, notice, number) }
  }

  proof listing_gives_total(was.tree, nodes, top.number, was.reported)
  total
}

// A node that a change has climbed out of, and the version of its snapshot.
data Passed { key: Size, version: Size, node: ProofOnly<Number> }

// Whether the parent has the node's snapshot, which is this version.
spec fn is_ready(past: Past, passed: Passed) -> Bool {
  past.keys.get(passed.node.of) == passed.key
    and past.seats.get(passed.node.of) is some(seat)
    and seat.is_delivered()
    and seat.latest.version == passed.version
}

// Whether the only nodes that aren't settled are among these.
spec fn is_at_rest_but(past: Past, passed: [Passed], climber: Int) -> Bool {
  every node in 1..past.seats.size {
    past.seats[node].counter.is_settled()
      or node == climber
      or any each in passed { each.node.of == node }
  }
}

fn carry(edit counters: Counters, from: Size, first: Notice, start: ProofOnly<Number>) {
  spec was = old counters.past

  proved require counters.past.keys.get(start.of) == from,
    is_at_rest_but(counters.past, [], start.of)
  proved require counters.past.seats[start.of].counter.owes(first)
  claim counters.past.is_at_rest() and has_same_truth(counters.past, was)

  var notice = first, key = from, passed = List<Passed>()
  spec var climber = start.of
  loop {
    invariant has_same_truth(counters.past, was) and is_at_rest_but(counters.past, passed, climber)
    invariant was.keys.get(climber) == key and counters.past.seats[climber].counter.owes(notice)
    invariant every each in passed {
      is_ready(counters.past, each) and was.tree.ranks[each.node.of] > was.tree.ranks[climber]
    }

    node: ProofOnly<Number> = proof_only(Number { of: climber })
    passed.push(Passed { key, version: notice.snapshot.version, node })
    :passed_on(next) = counters.receive(notice, node) else break
    (key, notice) = (notice.to.parent, next)
    spec climber = was.tree.parents[climber]
  }

  for at, each in reverse passed {
    invariant has_same_truth(counters.past, was)
      and is_at_rest_but(counters.past, passed[..at], root)
    invariant every other in passed { is_ready(counters.past, other) }

    counters.settle(each.key, each.version, each.node)
  }
}
