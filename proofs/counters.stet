// A tree without `threads`. Counters holds the real stripes from `Plan.start`, and each of its
// methods but `move`, `open` and `rebook` takes one real step. Each keeps the type's claims.

import ../counter { Counter, Notice, Snapshot }
import ../directory { Directory, OpeningTurn }
import ../outline { Outline, grand_total_has_everything, max_nodes, root }
import ../revision { Closing, Division, Revision, lists, numbers_of }
import ../shape { lists_open, open_listing_gives_total }
import ../shares
import ../tally {
  Allowance, Delivery, Node, Plan, Tree, UnknownNode, are_linked, counter_at, directory_key,
  has_counter, link_at, lock_count, stripe_count,
}
import ./heirs {
  Estate, adjustments_are_owed, closing_keeps_balance, heirs_give_total, move_keeps_balance,
  opening_keeps_balance, rebooking_keeps_balance,
}
import ./relinking { attach, relink, shift_rebooked }
import ./seats {
  Seat, add_up, after_delivery, count_is_close, delivery_adds_up, lags, move_adds_up,
  new_seats_add_up, opening_adds_up, rebooking_adds_up, report_adds_up, shares_of,
}

// `reported` has the sum of the reports that have been made at each node. `spare` is the part of
// the allowance that's set aside for openings, and `current` is the closing or division that's
// under way.
pub spec data Past {
  allowance: Int,
  tree: Outline,
  keys: List<Size>,
  plan_size: Size,
  reported: List<Int>,
  seats: List<Seat>,
  last_revision: Int,
  current: Revision?,
  estate: Estate,
  spare: Int,
}

// Whether the stripes hold just these seats, linked as the tree says.
pub spec fn Past.is_kept_in(self, stripes: [Tree]) -> Bool {
  stripes.size == stripe_count
    and @keys.size == @tree.size()
    and @seats.size == @tree.size()
    and @keys.all_distinct(key => key)
    and are_linked(stripes, @keys, @tree, @keys.size)
    and every node, seat in @seats {
      has_counter(stripes, @keys[node])
        and counter_at(stripes, @keys[node]) == seat.counter
        and (node == root or link_at(stripes, seat.counter.uplink)?.latest == seat.latest)
    }
}

pub spec fn Past.is_sound(self) -> Bool {
  @tree.size() <= max_nodes
    and @seats.size == @tree.size()
    and @reported.size == @tree.size()
    and add_up(@seats, @tree, @reported, @estate.rebooked)
    and shares_of(@seats).sum() <= @allowance
    and every node, seat in @seats {
      seat.counter.own_count() == @reported[node]
        and seat.counter.last_revision <= @last_revision
        and (seat.counter.uplink?.made_by else 0) <= @last_revision
        and (seat.is_delivered()
          or (seat.latest.version < seat.counter.snapshot.version
            and not seat.counter.is_settled()))
    }
}

// Whether closed nodes are sealed and have no shares, their heirs have their reports, and there's
// room for the shares that are still to be given out.
spec fn Past.is_in_order(self) -> Bool {
  @estate.is_balanced(@tree)
    and @estate.agrees_with(@reported)
    and @seats.size == @reported.size
    and (every node, seat in @seats {
      if seat.counter.sealed_by == 0 {
        @estate.is_open(node)
      } else {
        seat.counter.share == 0 and (@estate.is_closed[node] or @is_closing(node))
      }
    })
    and match @current {
      none | some(:closing(_)) => shares_of(@seats).sum() + @spare <= @allowance
      some(:division(_)) => true
      else => false
    }
}

pub spec fn Past.is_closing(self, node: Int) -> Bool {
  @current is some(:closing(closing)) and any each in closing.branch.nodes { each == node }
}

// Whether every node has the share and the seal that it had.
pub spec fn Past.has_same_terms(self, was: Past) -> Bool {
  @seats.size == was.seats.size and every node, seat in @seats {
    seat.counter.share == was.seats[node].counter.share
      and seat.counter.sealed_by == was.seats[node].counter.sealed_by
  }
}

pub spec fn Past.has(self, node: Node) -> Bool {
  @keys.get(node.number) == node.key and node.suits(@plan_size)
}

// Whether no change is still climbing. That's so between one caller's calls.
pub spec fn Past.is_at_rest(self) -> Bool {
  every node in 1..@seats.size { @seats[node].counter.is_settled() }
}

pub spec fn Past.with_counter(self, node: Int, counter: Counter) -> Past {
  require 0 <= node < @seats.size

  Past { ..self, seats: @seats.with_item_at(node, Seat { ..@seats[node], counter }) }
}

pub spec fn Past.with_report(self, node: Int, amount: Int) -> Past {
  require 0 <= node < @reported.size

  Past { ..self, reported: @reported.with_item_at(node, @reported[node] + amount) }
}

pub type Counters { pub readonly stripes: List<Tree>, pub readonly past: ProofOnly<Past> }
  claim @past.is_kept_in(@stripes)
  claim @past.is_sound()
  claim @past.is_in_order()
  claim every stripe in @stripes {
    stripe.kind is :counters and stripe.links.last_revision() <= @past.last_revision
  }
  claim every stripe in @stripes { stripe.plan_size == @past.plan_size }
  // No planned node ever joins the tree, so one that's planned after the start stays refused.
  claim every method {
    @past.plan_size == old @past.plan_size and every node: Node {
      if node.opened_after == 0 { @past.has(node) == (old @past).has(node) }
    }
  }
  claim @stripes[directory_key].directory is some(directory)
    and is_directory_of(directory.value, @past)
    and every lock in 0..lock_count {
      directory.value.nodes_per_lock[lock] == @stripes[lock].counters.size
    }
  claim every method except [open, lower_share, raise_share, seal] {
    @past.has_same_terms(old @past)
  }

spec fn is_directory_of(directory: Directory, past: Past) -> Bool {
  directory.shape.outline == past.tree
    and (directory.keys == past.keys and directory.plan_size == past.plan_size)
    and directory.last_revision == past.last_revision
    and directory.current_revision == past.current
    and directory.budget.allowance == past.allowance
    and directory.budget.spares.sum() == past.spare
    and past.estate.is_kept_in(directory)
}

// The number of a node, where the real step is only told its key.
pub spec data Number { of: Int }

port Steps = Tree

pub fn Counters.start(plan: Plan, allowance: Allowance) -> Counters {
  claim result.past.allowance == allowance and result.past.tree == plan.shape.outline
  claim result.past.keys == plan.keys and result.past.reported.all(count => count == 0)
  claim result.past.plan_size == plan.keys.size
  claim result.past.estate.rebooked.all(count => count == 0)
  claim result.past.is_at_rest()
    and result.past.current is none
    and result.past.estate.is_closed.all(is_closed => not is_closed)

  divided = shares.divide(allowance, plan.shape)
  stripes = plan.start(allowance)
  spec seats = plan.keys.map(key => Seat { counter: counter_at(stripes, key), latest: Snapshot {} })
  spec reported = plan.keys.map(_ => 0)
  spec estate = Estate.new(plan.shape.outline)
  prove every seat in seats {
    seat.counter == Counter.new(seat.counter.share, seat.counter.uplink)
  }

  prove shares_of(seats) == divided and shares_of(seats).sum() <= allowance
  prove estate.agrees_with(reported) and every node in 0..seats.size { estate.is_open(node) }
  proof new_seats_add_up(seats, plan.shape.outline, reported, estate.rebooked)
  Counters {
    stripes,
    past: proof_only(
      Past {
        allowance,
        tree: plan.shape.outline,
        keys: plan.keys,
        plan_size: plan.keys.size,
        reported,
        seats,
        last_revision: 0,
        current: none,
        estate,
        spare: 0,
      }
    ),
  }
}

pub fn Counters.gather(edit self, node: Node, amount: Int) -> Notice? {
  spec was = old @past
  spec at = node.number

  proved require @past.has(node), @past.estate.is_open(at)
  claim @past == was.with_counter(at, @past.seats[at].counter).with_report(at, amount)
  claim @past.seats[at].counter.owes(result)

  notice = @stripes[node.key % stripe_count].gather(node.key, node, amount) catch _ { never }
  spec counter = counter_at(@stripes, node.key)
  proof report_adds_up(was.seats, was.tree, was.reported, was.estate.rebooked, at, counter, amount)
  @past = proof_only(was.with_counter(at, counter).with_report(at, amount))
  notice
}

// Also returns the sum of the node's own reports.
pub fn Counters.flush(edit self, key: Size, node: ProofOnly<Number>) -> (i128, Notice?) {
  spec was = old @past

  proved require @past.keys.get(node.of) == key
  claim @past == was.with_counter(node.of, @past.seats[node.of].counter)
  claim result.0 == was.reported[node.of] and @past.seats[node.of].counter.owes(result.1)

  flushed = @stripes[key % stripe_count].flush(key)
  spec counter = counter_at(@stripes, key)
  proof report_adds_up(was.seats, was.tree, was.reported, was.estate.rebooked, node.of, counter, 0)
  @past = proof_only(was.with_counter(node.of, counter))
  flushed
}

// A snapshot may only be settled once the parent has taken it.
pub fn Counters.settle(edit self, key: Size, version: Size, node: ProofOnly<Number>) {
  spec was = old @past

  proved require @past.keys.get(node.of) == key, version <= @past.seats[node.of].latest.version
  claim @past == was.with_counter(node.of, @past.seats[node.of].counter)
  claim @past.seats[node.of].counter.snapshot == was.seats[node.of].counter.snapshot
  claim @past.seats[node.of].counter.is_settled() or not was.seats[node.of].counter.is_settled()
  claim @past.seats[node.of].counter.is_settled()
    or version != was.seats[node.of].counter.snapshot.version

  @stripes[key % stripe_count].settle(key, version)
  spec counter = counter_at(@stripes, key)
  proof report_adds_up(was.seats, was.tree, was.reported, was.estate.rebooked, node.of, counter, 0)
  @past = proof_only(was.with_counter(node.of, counter))
}

pub fn Counters.receive(edit self, notice: Notice, child: ProofOnly<Number>) -> Delivery {
  spec was = old @past
  spec parent = was.tree.parents[child.of]

  proved require @past.tree.has(child.of), @past.seats[child.of].counter.owes(notice)
  claim @past == Past {
    ..was,
    seats: after_delivery(
      was.seats,
      child.of,
      notice.snapshot,
      parent,
      @past.seats[parent].counter,
    ),
  }

  claim match result {
    :absorbed => @past.seats[parent].counter.owes(none)
    :passed_on(next) => @past.seats[parent].counter.owes(next)
    :link_closed => false
  }

  key = notice.to.parent
  delivery = @stripes[key % stripe_count].receive(key, notice)
  spec counter = counter_at(@stripes, key)
  proof delivery_adds_up(
    was.seats, was.tree, was.reported, was.estate.rebooked, child.of, notice.snapshot, counter,
  )
  @past = proof_only(
    Past { ..was, seats: after_delivery(was.seats, child.of, notice.snapshot, parent, counter) }
  )
  delivery
}

// Takes all the steps of a move, with no other thread's in between. Returns false if it's refused.
pub fn Counters.move(edit self, branch: Node, new_parent: Node) -> Bool fails UnknownNode {
  spec was = old @past

  proved require @past.is_at_rest(), @past.current is none
  claim succeeds == (was.has(branch) and was.has(new_parent))
  claim if succeeds {
    result
      == (was.estate.is_open(branch.number)
        and was.estate.is_open(new_parent.number)
        and not was.tree.is_within(new_parent.number, branch.number))
  }

  claim @past.is_at_rest()
    and (@past.allowance, @past.keys, @past.reported) == (was.allowance, was.keys, was.reported)
    and (@past.current is none and @past.estate == was.estate)
  claim @past.tree.parents
    == if succeeds and result {
      was.tree.parents.with_item_at(branch.number, new_parent.number)
    } else {
      was.tree.parents
    }

  // The grand total doesn't change, even for a quick read.
  claim @past.seats[root].counter.count() == was.seats[root].counter.count()

  move = match @stripes[directory_key].begin_move(directory_key, branch, new_parent) {
    :begun(ours) => ours
    :behind(_) => never
    :already_there => return true
    :refused | :closed => return false
  }

  spec tree = was.tree.moved(branch.number, new_parent.number)
  spec directory = (@stripes[directory_key].directory else never).value
  prove directory.shape.outline == tree
    and directory.keys == was.keys
    and directory.last_revision == move.number
  relink(edit @stripes, move, proof_only(was))
  prove @stripes[directory_key].directory?.value == directory
  end_revision(edit @stripes[directory_key], move.number)

  spec seats = range_list(0, tree.size())
    .map(node => Seat { ..was.seats[node], counter: counter_at(@stripes, was.keys[node]) })
  prove lags(seats) == lags(was.seats) and shares_of(seats) == shares_of(was.seats)
  proof move_adds_up(was.seats, seats, was.tree, was.reported, was.estate.rebooked, move)
  proof move_keeps_balance(was.estate, was.tree, branch.number, new_parent.number)
  spec past = Past { ..was, tree, seats, last_revision: move.number }
  prove past.is_kept_in(@stripes)
  prove past.is_sound()
  @past = proof_only(past)
  true
}

// Takes all the steps of a rebooking, with no other thread's in between.
pub fn Counters.rebook(edit self, from: Node, to: Node, amount: Int) fails UnknownNode {
  spec was = old @past

  proved require @past.is_at_rest(), @past.current is none
  claim succeeds == (was.has(from) and was.has(to))
  claim @past.is_at_rest() and @past.current is none
  claim (@past.allowance, @past.tree, @past.keys, @past.reported)
    == (was.allowance, was.tree, was.keys, was.reported)
  claim if succeeds {
    @past.estate == was.estate.rebooking(was.tree, from.number, to.number, amount)
      and @past.estate.has_rebooked(was.estate, was.tree, from.number, to.number, amount)
  } else {
    @past == was
  }

  // The grand total doesn't change, for an exact read or a quick one.
  claim @past.true_total(root) == was.true_total(root)
  claim @past.seats[root].counter.count() == was.seats[root].counter.count()

  turn = @stripes[directory_key].begin_rebooking(directory_key, from, to, amount)
  :begun(rebooking) = turn else never
  spec directory = (@stripes[directory_key].directory else never).value
  spec giver = was.tree.heir(was.estate.is_closed, from.number)
  spec taker = was.tree.heir(was.estate.is_closed, to.number)
  prove every top in 0..was.tree.size() {
    lists(rebooking.lost, top) == was.tree.is_only_above(top, giver, taker)
      and lists(rebooking.gained, top) == was.tree.is_only_above(top, taker, giver)
  } by {
    prove lists(rebooking.lost, top) == numbers_of(rebooking.lost).has(top)
    prove lists(rebooking.gained, top) == numbers_of(rebooking.gained).has(top)
  }

  shift_rebooked(edit @stripes, rebooking, proof_only(was))
  prove @stripes[directory_key].directory?.value == directory
  end_revision(edit @stripes[directory_key], rebooking.number)

  spec estate = was.estate.rebooking(was.tree, from.number, to.number, amount)
  spec seats = range_list(0, was.tree.size())
    .map(node => Seat { ..was.seats[node], counter: counter_at(@stripes, was.keys[node]) })
  prove lags(seats) == lags(was.seats) and shares_of(seats) == shares_of(was.seats)
  proof rebooking_keeps_balance(was.estate, was.tree, from.number, to.number, amount)
  proof rebooking_adds_up(
    was.seats, seats, was.tree, was.reported, was.estate.rebooked, estate.rebooked,
  )
  spec past = Past { ..was, seats, estate, last_revision: rebooking.number }
  prove past.is_kept_in(@stripes)
  prove past.is_sound()
  @past = proof_only(past)
}

fn end_revision(edit stripe: Tree, number: Size) {
  spec was = old stripe

  claim stripe.counters == was.counters
    and identical(stripe.links, was.links)
    and stripe.kind == was.kind
    and stripe.plan_size == was.plan_size
  claim was.directory is some(before)
    and stripe.directory is some(after)
    and after.value.shape.outline == before.value.shape.outline
    and after.value.keys == before.value.keys
    and after.value.plan_size == before.value.plan_size
    and after.value.adjustments == before.value.adjustments
    and after.value.shape.is_closed == before.value.shape.is_closed
    and after.value.nodes_per_lock == before.value.nodes_per_lock
    and after.value.budget == before.value.budget
    and after.value.last_revision == before.value.last_revision
    and (number != before.value.last_revision or after.value.current_revision is none)

  stripe.end_revision(directory_key, number)
}

// Takes all the steps of an opening, unless it's refused or has to wait for a division.
pub fn Counters.open(edit self, parent: Node) -> OpeningTurn fails UnknownNode {
  spec was = old @past

  proved require @past.is_at_rest(), @past.current is none
  claim succeeds == was.has(parent)
  claim @past.is_at_rest() and @past.allowance == was.allowance
  claim if succeeds { (result is :closed) == not was.estate.is_open(parent.number) }
  claim if succeeds and result is :begun(opening) {
    was.tree.has(parent.number)
      and @past.tree == was.tree.with_child(parent.number)
      and (@past.keys == was.keys + [opening.node.key] and opening.node.number == was.keys.size)
      and (@past.reported == was.reported + [0] and @past.estate == was.estate.with_node())
      and @past.current is none
  } else {
    (@past.tree, @past.keys, @past.reported, @past.estate)
        == (was.tree, was.keys, was.reported, was.estate)
      and if succeeds and result is :behind(division) {
        division is :division(_) and @past.current == division
      } else {
        @past.current is none
      }
  }

  turn = @stripes[directory_key].begin_opening(directory_key, parent)
  spec directory = (@stripes[directory_key].directory else never).value
  spec begun = Past {
    ..was,
    last_revision: directory.last_revision,
    spare: directory.budget.spares.sum(),
  }

  :begun(opening) = turn else {
    @past = proof_only(Past { ..begun, current: directory.current_revision })
    return turn
  }

  attach(edit @stripes, opening, proof_only(was))
  prove @stripes[directory_key].directory?.value == directory
  end_revision(edit @stripes[directory_key], opening.number)

  spec seat = Seat { counter: counter_at(@stripes, opening.node.key), latest: Snapshot {} }
  proof opening_adds_up(was.seats, was.tree, was.reported, was.estate.rebooked, parent.number, seat)
  proof opening_keeps_balance(was.estate, was.tree, parent.number)
  spec past = Past {
    ..begun,
    tree: was.tree.with_child(parent.number),
    keys: was.keys + [opening.node.key],
    reported: was.reported + [0],
    seats: was.seats + [seat],
    estate: was.estate.with_node(),
  }

  prove shares_of(past.seats) == shares_of(was.seats) + [Int(opening.share)]
  prove past.is_kept_in(@stripes)
  prove past.is_sound()
  @past = proof_only(past)
  turn
}

// Whether this is the current division, and it has a node and a share at this position.
pub spec fn Past.is_dividing(self, division: Division, at: Int) -> Bool {
  @current == Revision.division(division)
    and 0 <= at < division.nodes.size
    and at < division.shares.size
}

// Whether none of these nodes has more than the share that the division gives it.
pub spec fn Past.has_lowered(self, division: Division, from: Int) -> Bool {
  every at in from..division.nodes.size {
    @seats.get(division.nodes.get(at)?.number else -1) is some(seat)
      and division.shares.get(at) is some(share)
      and seat.counter.share <= share
  }
}

pub fn Counters.lower_share(edit self, division: Division, at: Size) -> Notice? {
  spec was = old @past
  spec node = division.nodes[at].number

  proved require @past.is_dividing(division, at)
  claim @past.has(division.nodes[at]) and @past == was.with_counter(node, @past.seats[node].counter)
  claim @past.seats[node].counter.share == min(division.shares[at], was.seats[node].counter.share)
  claim @past.seats[node].counter.owes(result)

  key = division.nodes[at].key
  notice = @stripes[key % stripe_count].lower_share(key, division.number, division.shares[at])
  spec counter = counter_at(@stripes, key)
  proof report_adds_up(was.seats, was.tree, was.reported, was.estate.rebooked, node, counter, 0)
  prove shares_of(was.with_counter(node, counter).seats)
    == shares_of(was.seats).with_item_at(node, counter.share)
  @past = proof_only(was.with_counter(node, counter))
  notice
}

// No share may be raised until all have been lowered.
pub fn Counters.raise_share(edit self, division: Division, at: Size) {
  spec was = old @past
  spec node = division.nodes[at].number

  proved require @past.is_dividing(division, at), @past.has_lowered(division, 0), @past.is_at_rest()
  claim @past.has(division.nodes[at]) and @past == was.with_counter(node, @past.seats[node].counter)
  claim @past.has_lowered(division, 0) and @past.is_at_rest()

  key = division.nodes[at].key
  @stripes[key % stripe_count].raise_share(key, division.number, division.shares[at])
  spec counter = counter_at(@stripes, key)
  proof report_adds_up(was.seats, was.tree, was.reported, was.estate.rebooked, node, counter, 0)
  prove numbers_of(division.nodes).has(node) and was.estate.is_open(node)
  prove every other, each in division.nodes { other == at or each.number != node } by {
    prove numbers_of(division.nodes)[other] == each.number
      and numbers_of(division.nodes)[at] == node
  }

  proof lowered_shares_fit(was.with_counter(node, counter), division)
  @past = proof_only(was.with_counter(node, counter))
}

proof fn lowered_shares_fit(past: Past, division: Division) {
  require division.is_of(past.tree, past.estate.is_closed, past.keys), past.has_lowered(division, 0)
  require past.seats.size == past.tree.size(),
    past.estate.is_closed.size == past.tree.size(),
    past.tree.size() <= max_nodes
  require every node, seat in past.seats {
    seat.counter.share == 0 or not past.estate.is_closed[node]
  }

  claim shares_of(past.seats).sum() <= division.shares.sum()

  (nodes, shares) = (numbers_of(division.nodes), shares_of(past.seats))
  open_listing_gives_total(past.tree, past.estate.is_closed, nodes, root, shares)
  grand_total_has_everything(past.tree, shares)
}

pub fn Counters.end_division(edit self, division: Division) {
  proved require @past.current == Revision.division(division), @past.has_lowered(division, 0)
  claim @past == Past { ..old @past, current: none }

  proof lowered_shares_fit(@past, division)
  end_revision(edit @stripes[directory_key], division.number)
  @past = proof_only(Past { ..@past, current: none })
}

pub fn Counters.begin_closing(edit self, top: Node) -> Closing? fails UnknownNode {
  spec was = old @past

  proved require @past.current is none
  claim succeeds == was.has(top)
  claim if succeeds { (result is not none) == was.estate.is_open(top.number) }
  claim if succeeds and result is some(closing) {
    @past == Past { ..was, last_revision: closing.number, current: Revision.closing(closing) }
      and closing.branch.nodes.first() == top.number
      and closing.keys.size == closing.branch.nodes.size
      and every at, node in closing.branch.nodes { was.keys.get(node) == closing.keys[at] }
  } else {
    @past == was
  }

  :begun(closing) = @stripes[directory_key].begin_closing(directory_key, top) else return none
  @past =
    proof_only(Past { ..was, last_revision: closing.number, current: Revision.closing(closing) })
  closing
}

// Also returns the sum of the node's own reports.
pub fn Counters.seal(
  edit self,
  key: Size,
  number: Size,
  node: ProofOnly<Number>,
) -> (i128, Notice?) {
  spec was = old @past

  proved require @past.keys.get(node.of) == key,
    @past.is_closing(node.of),
    number == @past.last_revision,
    number > 0
  claim @past == was.with_counter(node.of, @past.seats[node.of].counter)
  claim result.0 == was.reported[node.of] and @past.seats[node.of].counter.owes(result.1)
  claim @past.seats[node.of].counter.sealed_by != 0

  sealed = @stripes[key % stripe_count].seal(key, number)
  spec counter = counter_at(@stripes, key)
  proof report_adds_up(was.seats, was.tree, was.reported, was.estate.rebooked, node.of, counter, 0)
  prove shares_of(was.with_counter(node.of, counter).seats)
    == shares_of(was.seats).with_item_at(node.of, 0)
  @past = proof_only(was.with_counter(node.of, counter))
  sealed
}

// Just the branch closes, and `total` is the sum of all its reports and rebookings. A division may
// then begin.
pub fn Counters.end_closing(edit self, closing: Closing, total: i128) -> Division? {
  spec was = old @past
  spec top = closing.branch.nodes.first() else root

  proved require @past.current == Revision.closing(closing)
  proved require every node in closing.branch.nodes {
    @past.seats.get(node) is some(seat) and seat.counter.sealed_by != 0
  }

  proved require total
    == closing.branch.nodes.sum(node => @past.reported.get(node) else 0) + closing.branch.adjustment
  claim total == was.estate.total(was.tree, was.reported, top)
  claim @past.estate.rebooked == was.estate.rebooked
  claim (@past.allowance, @past.tree, @past.keys, @past.reported, @past.seats)
    == (was.allowance, was.tree, was.keys, was.reported, was.seats)
  claim every node, is_closed in @past.estate.is_closed {
    is_closed == (was.estate.is_closed[node] or was.tree.is_within(node, top))
  }

  claim if result is some(division) {
    @past.current == Revision.division(division)
  } else {
    @past.current is none
  }

  proof adjustments_are_owed(
    was.estate,
    (@stripes[directory_key].directory else never).value,
    closing.branch.nodes,
    top,
  )
  @stripes[directory_key].end_closing(directory_key, closing.number, total)
  next = @stripes[directory_key].current_revision(directory_key)
  spec directory = (@stripes[directory_key].directory else never).value
  proof heirs_give_total(was.estate, was.tree, closing.branch.nodes, top, was.reported)
  proof closing_keeps_balance(was.estate, was.tree, top, was.reported)

  @past = proof_only(
    Past {
      ..was,
      last_revision: directory.last_revision,
      current: next,
      estate: was.estate.closing(was.tree, top, was.reported),
      spare: directory.budget.spares.sum(),
    }
  )
  if next is some(:division(division)) { division } else { none }
}

// Returns the keys of a branch's open nodes, their numbers, and the sum of their adjustments.
pub fn Counters.branch(self, top: Node) -> (List<Size>, List<Size>, i128) fails UnknownNode {
  claim succeeds == @past.has(top)
  claim if succeeds {
    (keys, nodes, adjustment) = result
    lists_open(@past.tree, @past.estate.is_closed, nodes, top.number)
      and keys.size == nodes.size
      and (every at, node in nodes { @past.keys.get(node) == keys[at] })
      and nodes.sum(node => @past.reported.get(node) else 0) + adjustment
        == @past.true_total(top.number)
  }

  (_, keys, adjustment) = @stripes[directory_key].branch(directory_key, top)
  directory = (@stripes[directory_key].directory else never).value
  nodes = directory.branch(top).nodes
  proof adjustments_are_owed(@past.estate, directory, nodes, top.number)
  proof if @past.estate.is_open(top.number) {
    heirs_give_total(@past.estate, @past.tree, nodes, top.number, @past.reported)
  }

  (keys, nodes, adjustment)
}

// The outline keeps each closed node beneath its heir, so an open branch's total has their reports
// and rebookings.
pub spec fn Past.true_total(self, top: Int) -> Int {
  if @estate.is_open(top) { @estate.total(@tree, @reported, top) } else { 0 }
}

// Between calls, a quick total is within the allowance of the true one.
pub fn Counters.quick_total(self, node: Node) -> i128 {
  proved require @past.is_at_rest(), @past.has(node)
  claim -@past.allowance <= result - @past.true_total(node.number) <= @past.allowance
  claim result == 0 or @past.estate.is_open(node.number)

  proof count_is_close(@past.seats, @past.tree, @past.reported, @past.estate.rebooked, node.number)
  read_quickly(@stripes, node)
}

fn read_quickly(stripes: List<Tree>, node: Node) -> i128 {
  spec counter = counter_at(stripes, node.key)

  proved require has_counter(stripes, node.key)
  proved require node.suits(stripes[node.key % stripe_count].plan_size)
  claim result
    == if counter.sealed_by != 0
        and stripes[directory_key].directory?.value.shape.is_closed.get(node.number) == true {
          0
        } else {
          counter.count()
        }

  with Steps = copy stripes { tally.quick_total(Steps, node) }
}
