// The steps of `relink`, `shift_rebooked` and `attach` in with_counters.stet, taken on the real
// stripes with no other thread's in between.

import ../counter { Counter, Snapshot, Uplink }
import ../outline { root }
import ../revision { Move, Opening, Rebooking, RevisionNumber, lists }
import ../tally {
  Node, Tree, are_linked, counter_at, has_counter, link_at, share_a_slot, stripe_count,
}
import ./counters { Past }

// Whether a counter differs by no more than this shift, and its uplink.
spec fn is_shifted(now: Counter, was: Counter, amount: Int) -> Bool {
  now.shifted == was.shifted + amount
    and (now.share, now.pending, now.received) == (was.share, was.pending, was.received)
    and (now.snapshot, now.settled_version, now.sealed_by)
      == (was.snapshot, was.settled_version, was.sealed_by)
}

spec fn has_same_directory(now: [Tree], was: [Tree]) -> Bool {
  now.size == was.size and every at, stripe in now {
    stripe.directory == was[at].directory
      and stripe.kind == was[at].kind
      and stripe.plan_size == was[at].plan_size
      and stripe.counters.size == was[at].counters.size
  }
}

pub fn relink(edit stripes: List<Tree>, move: Move, past: ProofOnly<Past>) {
  spec branch = past.seats[move.branch.number]

  proved require past.is_kept_in(stripes), past.is_sound(), past.is_at_rest()
  proved require move.suits(past.tree), move.is_well_formed(), move.number > past.last_revision
  proved require past.has(move.branch), past.has(move.new_parent)
  proved require every node in move.lost { past.has(node) },
    every node in move.gained { past.has(node) }
  proved require every stripe in stripes { stripe.links.last_revision() <= past.last_revision }
  claim has_same_directory(stripes, old stripes)
  claim every stripe in stripes { stripe.links.last_revision() <= move.number }
  claim are_linked(
    stripes,
    past.keys,
    past.tree.moved(move.branch.number, move.new_parent.number),
    past.keys.size,
  )
  claim every node, seat in past.seats {
    counter = counter_at(stripes, past.keys[node])
    is_shifted(
      counter,
      seat.counter,
      move.change_at(node, branch.latest.total + branch.counter.shifted),
    )
      and counter.last_revision <= move.number
      and (counter.uplink?.made_by else 0) <= move.number
      and (node == root or link_at(stripes, counter.uplink)?.latest == seat.latest)
  }

  (old_uplink, shifted) = stripes[move.branch.key % stripe_count].attachment(move.branch.key)

  // This step and those like it show that the real function's early returns aren't taken.
  prove old_uplink.made_by < move.number
  old_parent = old_uplink.parent
  closed = stripes[old_parent % stripe_count].close_link(old_parent, move.number, old_uplink)

  // The old link is still there.
  prove closed == branch.latest
  latest = closed else never

  // At rest, the old parent has nothing to be carried.
  notice = stripes[old_parent % stripe_count].notice(old_parent)
  prove notice is none

  prove every node, seat in past.seats {
    counter_at(stripes, past.keys[node]) == seat.counter
      and (node == move.branch.number
        or link_at(stripes, seat.counter.uplink) == link_at(old stripes, seat.counter.uplink))
  }

  amount = latest.total + shifted
  shift_all(edit stripes, move.lost, move.number, -amount, past)
  shift_all(edit stripes, move.gained, move.number, amount, past)
  prove every node, seat in past.seats {
    counter = counter_at(stripes, past.keys[node])
    is_shifted(counter, seat.counter, move.change_at(node, amount))
      and counter.uplink == seat.counter.uplink
      and counter.last_revision <= move.number
  }

  prove every node, seat in past.seats {
    node == move.branch.number
      or link_at(stripes, seat.counter.uplink) == link_at(old stripes, seat.counter.uplink)
  }

  link_to_new_parent(edit stripes, move, latest, past)
}

// Opens a link at the new parent, and has the branch use it.
fn link_to_new_parent(
  edit stripes: List<Tree>,
  move: Move,
  latest: Snapshot,
  past: ProofOnly<Past>,
) {
  spec was = old stripes

  proved require past.keys.all_distinct(key => key),
    every key in past.keys { has_counter(stripes, key) }
  proved require past.has(move.branch), past.has(move.new_parent)
  proved require counter_at(stripes, move.branch.key).uplink is some(to)
    and to.made_by < move.number
  proved require every stripe in stripes { stripe.links.last_revision() < move.number }
  claim has_same_directory(stripes, was)
    and every stripe in stripes { stripe.links.last_revision() <= move.number }
  claim every node, key in past.keys {
    (after, before) = (counter_at(stripes, key), counter_at(was, key))
    if node == move.branch.number {
      is_shifted(after, before, 0)
        and after.last_revision == before.last_revision
        and after.uplink?.parent == move.new_parent.key
        and after.uplink?.made_by == move.number
        and link_at(stripes, after.uplink)?.latest == latest
    } else {
      after == before
        and if link_at(was, before.uplink) is some(link) {
          link_at(stripes, before.uplink) == link
            and not share_a_slot(before.uplink, counter_at(stripes, move.branch.key).uplink)
        }
    }
  }

  new_parent = move.new_parent.key
  opened = stripes[new_parent % stripe_count].open_link(new_parent, move.number, latest)

  // No later revision has opened a link here.
  prove opened is not none
  uplink = Uplink { parent: new_parent, slot: opened else never, made_by: move.number }
  stripes[move.branch.key % stripe_count].redirect(move.branch.key, uplink)
}

// Whether the counters of these nodes have taken a revision's shift, and nothing else has changed.
spec fn are_shifted(
  now: [Tree],
  was: [Tree],
  keys: [Size],
  nodes: [Node],
  revision: RevisionNumber,
  amount: Int,
) -> Bool {
  has_same_directory(now, was)
    and (every at, stripe in now { identical(stripe.links, was[at].links) })
    and every node, key in keys {
      has_counter(was, key) and has_counter(now, key) and {
        (after, before) = (counter_at(now, key), counter_at(was, key))
        if lists(nodes, node) and before.last_revision < revision {
          is_shifted(after, before, amount)
            and after.uplink == before.uplink
            and after.last_revision == revision
        } else {
          after == before
        }
      }
    }
}

fn shift_all(
  edit stripes: List<Tree>,
  nodes: [Node],
  revision: RevisionNumber,
  amount: i128,
  past: ProofOnly<Past>,
) {
  proved require past.keys.all_distinct(key => key),
    every key in past.keys { has_counter(stripes, key) }
  proved require every node in nodes { past.has(node) }
  claim are_shifted(stripes, old stripes, past.keys, nodes, revision, amount)

  for at, node in nodes {
    invariant are_shifted(stripes, old stripes, past.keys, nodes[..at], revision, amount)

    stripes[node.key % stripe_count].shift(node.key, revision, amount)
  }
}

// Shifts a rebooked amount at the counters on its route, and leaves everything else as it was.
pub fn shift_rebooked(edit stripes: List<Tree>, rebooking: Rebooking, past: ProofOnly<Past>) {
  spec was = old stripes

  proved require past.is_kept_in(stripes), past.is_sound(), rebooking.number > past.last_revision
  proved require every node in rebooking.lost {
    past.has(node) and not lists(rebooking.gained, node.number)
  }

  proved require every node in rebooking.gained { past.has(node) }
  claim has_same_directory(stripes, was)
  claim every at, stripe in stripes { identical(stripe.links, was[at].links) }
  claim every node, seat in past.seats {
    counter = counter_at(stripes, past.keys[node])
    is_shifted(counter, seat.counter, rebooking.change_at(node))
      and counter.uplink == seat.counter.uplink
      and counter.last_revision <= rebooking.number
  }

  Rebooking { number, amount, lost, gained } = rebooking
  shift_all(edit stripes, lost, number, -i128(amount), past)
  shift_all(edit stripes, gained, number, amount, past)
}

// Gives a node that's opening its link and its counter, and leaves all the others as they were.
pub fn attach(edit stripes: List<Tree>, opening: Opening, past: ProofOnly<Past>) {
  spec was = old stripes
  spec key = opening.node.key

  proved require past.is_kept_in(stripes), past.has(opening.parent)
  proved require key / stripe_count == stripes[key % stripe_count].counters.size
  proved require every stripe in stripes { stripe.links.last_revision() < opening.number }
  claim stripes.size == was.size and every at, stripe in stripes {
    stripe.directory == was[at].directory
      and stripe.kind == was[at].kind
      and stripe.plan_size == was[at].plan_size
      and stripe.links.last_revision() <= opening.number
      and stripe.counters.size == was[at].counters.size + Int(at == key % stripe_count)
  }

  claim are_linked(
    stripes,
    past.keys + [key],
    past.tree.with_child(opening.parent.number),
    past.keys.size + 1,
  )
  claim counter_at(stripes, key).uplink is some(to)
    and to.made_by == opening.number
    and counter_at(stripes, key) == Counter.new(opening.share, to)
    and link_at(stripes, to)?.latest == Snapshot {}
  claim every node, seat in past.seats {
    counter_at(stripes, past.keys[node]) == seat.counter
      and link_at(stripes, seat.counter.uplink) == link_at(was, seat.counter.uplink)
  }

  parent = opening.parent.key
  opened = stripes[parent % stripe_count].open_link(parent, opening.number, Snapshot {})

  // No later revision has opened a link here.
  prove opened is not none
  uplink = Uplink { parent, slot: opened else never, made_by: opening.number }
  stripes[opening.node.key % stripe_count].add_counter(opening.node.key, opening.share, uplink)
  prove every node, seat in past.seats {
    has_counter(stripes, past.keys[node])
      and counter_at(stripes, past.keys[node]) == seat.counter
      and link_at(stripes, seat.counter.uplink) == link_at(was, seat.counter.uplink)
      and not share_a_slot(seat.counter.uplink, uplink)
  }
}
