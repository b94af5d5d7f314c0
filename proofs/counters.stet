// A tree without `threads`. Counters holds the real stripes from `Plan.start`, and each of its
// methods but `move` takes one real step. Each keeps the type's claims.

import ../counter { Counter, Notice, Snapshot, Uplink }
import ../directory { Directory, Move }
import ../outline { Outline, root }
import ../tally {
  Allowance, Delivery, Node, Plan, Tree, UnknownKey, are_linked, counter_at, directory_key,
  has_counter, link_at, stripe_count,
}
import ./seats {
  Seat, add_up, after_delivery, count_is_close, delivery_adds_up, new_seats_add_up, report_adds_up,
  shares_of,
}

// `reported` has the sum of the reports that have been made at each node.
pub spec data Past {
  allowance: Int,
  tree: Outline,
  keys: List<Size>,
  reported: List<Int>,
  seats: List<Seat>,
  last_move: Int,
}

// Whether the stripes hold just these seats, linked as the tree says.
pub spec fn Past.is_kept_in(self, stripes: [Tree]) -> Bool {
  stripes.size == stripe_count
    and @keys.size == @tree.size()
    and @seats.size == @tree.size()
    and @keys.all_distinct(key => key)
    and are_linked(stripes, @keys, @tree, @keys.size)
    and every node, seat in @seats {
      has_counter(stripes, @keys[node])
        and counter_at(stripes, @keys[node]) == seat.counter
        and (node == root or link_at(stripes, seat.counter.uplink)?.latest == seat.latest)
    }
}

pub spec fn Past.is_sound(self) -> Bool {
  @tree.size() <= 1 << 48
    and @seats.size == @tree.size()
    and @reported.size == @tree.size()
    and add_up(@seats, @tree, @reported)
    and shares_of(@seats).sum() <= @allowance
    and every node, seat in @seats {
      seat.counter.own_count() == @reported[node]
        and seat.counter.last_shift <= @last_move
        and (seat.counter.uplink?.made_by else 0) <= @last_move
        and (seat.is_delivered()
          or (seat.latest.version < seat.counter.snapshot.version
            and not seat.counter.is_settled()))
    }
}

pub spec fn Past.with_counter(self, node: Int, counter: Counter) -> Past {
  require 0 <= node < @seats.size

  Past { ..self, seats: @seats.with_item_at(node, Seat { ..@seats[node], counter }) }
}

pub spec fn Past.with_report(self, node: Int, amount: Int) -> Past {
  require 0 <= node < @reported.size

  Past { ..self, reported: @reported.with_item_at(node, @reported[node] + amount) }
}

pub type Counters { stripes: List<Tree>, pub readonly past: ProofOnly<Past> }
  claim @past.is_kept_in(@stripes)
  claim @past.is_sound()
  claim every stripe in @stripes {
    stripe.board is none and stripe.links.last_move() <= @past.last_move
  }
  claim @stripes[directory_key].directory is some(directory)
    and is_directory_of(directory.value, @past)

spec fn is_directory_of(directory: Directory, past: Past) -> Bool {
  directory.shape.outline == past.tree
    and directory.keys == past.keys
    and directory.last_move == past.last_move
    and directory.current_move is none
}

// The number of a node, where the real step is only told its key.
pub spec data Number { of: Int }

pub fn Counters.start(plan: Plan, allowance: Allowance) -> Counters {
  claim result.past.allowance == allowance and result.past.tree == plan.shape.outline
  claim result.past.keys == plan.keys and result.past.reported.all(count => count == 0)
  claim every seat in result.past.seats { seat.counter.is_settled() }

  stripes = plan.start(allowance)
  spec seats = plan.keys.map(key => Seat { counter: counter_at(stripes, key), latest: Snapshot {} })
  spec reported = plan.keys.map(_ => 0)
  proof new_seats_add_up(seats, plan.shape.outline, reported)
  Counters {
    stripes,
    past: proof_only(
      Past { allowance, tree: plan.shape.outline, keys: plan.keys, reported, seats, last_move: 0 }
    ),
  }
}

pub fn Counters.gather(edit self, key: Size, amount: Int, node: ProofOnly<Number>) -> Notice? {
  spec was = old @past

  proved require @past.keys.get(node.of) == key
  claim @past
    == was.with_counter(node.of, @past.seats[node.of].counter).with_report(node.of, amount)
  claim @past.seats[node.of].counter.owes(result)

  notice = @stripes[key % stripe_count].gather(key, amount) catch _ { never }
  spec counter = counter_at(@stripes, key)
  proof report_adds_up(was.seats, was.tree, was.reported, node.of, counter, amount)
  @past = proof_only(was.with_counter(node.of, counter).with_report(node.of, amount))
  notice
}

// Also returns the sum of the node's own reports.
pub fn Counters.flush(edit self, key: Size, node: ProofOnly<Number>) -> (i128, Notice?) {
  spec was = old @past

  proved require @past.keys.get(node.of) == key
  claim @past == was.with_counter(node.of, @past.seats[node.of].counter)
  claim result.0 == was.reported[node.of] and @past.seats[node.of].counter.owes(result.1)

  flushed = @stripes[key % stripe_count].flush(key)
  spec counter = counter_at(@stripes, key)
  proof report_adds_up(was.seats, was.tree, was.reported, node.of, counter, 0)
  @past = proof_only(was.with_counter(node.of, counter))
  flushed
}

// A snapshot may only be settled once the parent has taken it.
pub fn Counters.settle(edit self, key: Size, version: Size, node: ProofOnly<Number>) {
  spec was = old @past

  proved require @past.keys.get(node.of) == key, version <= @past.seats[node.of].latest.version
  claim @past == was.with_counter(node.of, @past.seats[node.of].counter)
  claim @past.seats[node.of].counter.is_settled()
    or version != was.seats[node.of].counter.snapshot.version

  @stripes[key % stripe_count].settle(key, version)
  spec counter = counter_at(@stripes, key)
  proof report_adds_up(was.seats, was.tree, was.reported, node.of, counter, 0)
  @past = proof_only(was.with_counter(node.of, counter))
}

pub fn Counters.receive(edit self, notice: Notice, child: ProofOnly<Number>) -> Delivery {
  spec was = old @past
  spec parent = was.tree.parents[child.of]

  proved require @past.tree.has(child.of), @past.seats[child.of].counter.owes(notice)
  claim @past == Past {
    ..was,
    seats: after_delivery(
      was.seats,
      child.of,
      notice.snapshot,
      parent,
      @past.seats[parent].counter,
    ),
  }

  claim match result {
    :absorbed => @past.seats[parent].counter.owes(none)
    :passed_on(next) => @past.seats[parent].counter.owes(next)
    :link_closed => false
  }

  key = notice.to.parent
  delivery = @stripes[key % stripe_count].receive(key, notice)
  spec counter = counter_at(@stripes, key)
  proof delivery_adds_up(was.seats, was.tree, was.reported, child.of, notice.snapshot, counter)
  @past = proof_only(
    Past { ..was, seats: after_delivery(was.seats, child.of, notice.snapshot, parent, counter) }
  )
  delivery
}
