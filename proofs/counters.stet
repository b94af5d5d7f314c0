// A tree without `threads`. Counters holds the real stripes from `Plan.start`, and each of its
// methods but `move` takes one real step. Each keeps the type's claims.

import ../counter { Counter, Notice, Snapshot, Uplink }
import ../directory { Directory }
import ../outline { Outline, root }
import ../shape { lists_branch }
import ../tally {
  Allowance, Delivery, Node, Plan, Tree, UnknownKey, are_linked, counter_at, directory_key,
  has_counter, link_at, stripe_count,
}
import ./relinking { relink }
import ./seats {
  lags, move_adds_up, Seat, add_up, after_delivery, count_is_close, delivery_adds_up,
  new_seats_add_up, report_adds_up, shares_of,
}

// `reported` has the sum of the reports that have been made at each node.
pub spec data Past {
  allowance: Int,
  tree: Outline,
  keys: List<Size>,
  reported: List<Int>,
  seats: List<Seat>,
  last_revision: Int,
}

// Whether the stripes hold just these seats, linked as the tree says.
pub spec fn Past.is_kept_in(self, stripes: [Tree]) -> Bool {
  stripes.size == stripe_count
    and @keys.size == @tree.size()
    and @seats.size == @tree.size()
    and @keys.all_distinct(key => key)
    and are_linked(stripes, @keys, @tree, @keys.size)
    and every node, seat in @seats {
      has_counter(stripes, @keys[node])
        and counter_at(stripes, @keys[node]) == seat.counter
        and (node == root or link_at(stripes, seat.counter.uplink)?.latest == seat.latest)
    }
}

pub spec fn Past.is_sound(self) -> Bool {
  @tree.size() <= 1 << 48
    and @seats.size == @tree.size()
    and @reported.size == @tree.size()
    and add_up(@seats, @tree, @reported)
    and shares_of(@seats).sum() <= @allowance
    and every node, seat in @seats {
      seat.counter.own_count() == @reported[node]
        and seat.counter.sealed_by == 0
        and seat.counter.last_revision <= @last_revision
        and (seat.counter.uplink?.made_by else 0) <= @last_revision
        and (seat.is_delivered()
          or (seat.latest.version < seat.counter.snapshot.version
            and not seat.counter.is_settled()))
    }
}

pub spec fn Past.has(self, node: Node) -> Bool { @keys.get(node.number) == node.key }

// Whether no change is still climbing. That's so between one caller's calls.
pub spec fn Past.is_at_rest(self) -> Bool {
  every node in 1..@seats.size { @seats[node].counter.is_settled() }
}

pub spec fn Past.with_counter(self, node: Int, counter: Counter) -> Past {
  require 0 <= node < @seats.size

  Past { ..self, seats: @seats.with_item_at(node, Seat { ..@seats[node], counter }) }
}

pub spec fn Past.with_report(self, node: Int, amount: Int) -> Past {
  require 0 <= node < @reported.size

  Past { ..self, reported: @reported.with_item_at(node, @reported[node] + amount) }
}

pub type Counters { pub readonly stripes: List<Tree>, pub readonly past: ProofOnly<Past> }
  claim @past.is_kept_in(@stripes)
  claim @past.is_sound()
  claim every stripe in @stripes {
    stripe.board is none and stripe.links.last_revision() <= @past.last_revision
  }
  claim @stripes[directory_key].directory is some(directory)
    and is_directory_of(directory.value, @past)

spec fn is_directory_of(directory: Directory, past: Past) -> Bool {
  directory.shape.outline == past.tree
    and directory.keys == past.keys
    and directory.last_revision == past.last_revision
    and directory.current_revision is none
    and directory.inherited.is_empty()
    and every is_closed in directory.shape.is_closed { not is_closed }
}

// The number of a node, where the real step is only told its key.
pub spec data Number { of: Int }

port Steps = Tree

pub fn Counters.start(plan: Plan, allowance: Allowance) -> Counters {
  claim result.past.allowance == allowance and result.past.tree == plan.shape.outline
  claim result.past.keys == plan.keys and result.past.reported.all(count => count == 0)
  claim result.past.is_at_rest()

  stripes = plan.start(allowance)
  spec seats = plan.keys.map(key => Seat { counter: counter_at(stripes, key), latest: Snapshot {} })
  spec reported = plan.keys.map(_ => 0)
  proof new_seats_add_up(seats, plan.shape.outline, reported)
  Counters {
    stripes,
    past: proof_only(
      Past {
        allowance,
        tree: plan.shape.outline,
        keys: plan.keys,
        reported,
        seats,
        last_revision: 0,
      }
    ),
  }
}

pub fn Counters.gather(edit self, key: Size, amount: Int, node: ProofOnly<Number>) -> Notice? {
  spec was = old @past

  proved require @past.keys.get(node.of) == key
  claim @past
    == was.with_counter(node.of, @past.seats[node.of].counter).with_report(node.of, amount)
  claim @past.seats[node.of].counter.owes(result)

  notice = @stripes[key % stripe_count].gather(key, amount) catch _ { never }
  spec counter = counter_at(@stripes, key)
  proof report_adds_up(was.seats, was.tree, was.reported, node.of, counter, amount)
  @past = proof_only(was.with_counter(node.of, counter).with_report(node.of, amount))
  notice
}

// Also returns the sum of the node's own reports.
pub fn Counters.flush(edit self, key: Size, node: ProofOnly<Number>) -> (i128, Notice?) {
  spec was = old @past

  proved require @past.keys.get(node.of) == key
  claim @past == was.with_counter(node.of, @past.seats[node.of].counter)
  claim result.0 == was.reported[node.of] and @past.seats[node.of].counter.owes(result.1)

  flushed = @stripes[key % stripe_count].flush(key)
  spec counter = counter_at(@stripes, key)
  proof report_adds_up(was.seats, was.tree, was.reported, node.of, counter, 0)
  @past = proof_only(was.with_counter(node.of, counter))
  flushed
}

// A snapshot may only be settled once the parent has taken it.
pub fn Counters.settle(edit self, key: Size, version: Size, node: ProofOnly<Number>) {
  spec was = old @past

  proved require @past.keys.get(node.of) == key, version <= @past.seats[node.of].latest.version
  claim @past == was.with_counter(node.of, @past.seats[node.of].counter)
  claim @past.seats[node.of].counter.snapshot == was.seats[node.of].counter.snapshot
  claim @past.seats[node.of].counter.is_settled() or not was.seats[node.of].counter.is_settled()
  claim @past.seats[node.of].counter.is_settled()
    or version != was.seats[node.of].counter.snapshot.version

  @stripes[key % stripe_count].settle(key, version)
  spec counter = counter_at(@stripes, key)
  proof report_adds_up(was.seats, was.tree, was.reported, node.of, counter, 0)
  @past = proof_only(was.with_counter(node.of, counter))
}

pub fn Counters.receive(edit self, notice: Notice, child: ProofOnly<Number>) -> Delivery {
  spec was = old @past
  spec parent = was.tree.parents[child.of]

  proved require @past.tree.has(child.of), @past.seats[child.of].counter.owes(notice)
  claim @past == Past {
    ..was,
    seats: after_delivery(
      was.seats,
      child.of,
      notice.snapshot,
      parent,
      @past.seats[parent].counter,
    ),
  }

  claim match result {
    :absorbed => @past.seats[parent].counter.owes(none)
    :passed_on(next) => @past.seats[parent].counter.owes(next)
    :link_closed => false
  }

  key = notice.to.parent
  delivery = @stripes[key % stripe_count].receive(key, notice)
  spec counter = counter_at(@stripes, key)
  proof delivery_adds_up(was.seats, was.tree, was.reported, child.of, notice.snapshot, counter)
  @past = proof_only(
    Past { ..was, seats: after_delivery(was.seats, child.of, notice.snapshot, parent, counter) }
  )
  delivery
}

// Takes all the steps of a move, with no other thread's in between. Returns false if it's refused.
pub fn Counters.move(edit self, branch: Node, new_parent: Node) -> Bool fails UnknownKey {
  spec was = old @past

  proved require @past.is_at_rest()
  claim succeeds == (was.has(branch) and was.has(new_parent))
  claim if succeeds {
    result == not was.tree.is_within(new_parent.number, branch.number)
  }

  claim @past.is_at_rest()
    and (@past.allowance, @past.keys, @past.reported) == (was.allowance, was.keys, was.reported)
  claim @past.tree.parents
    == if succeeds and result {
      was.tree.parents.with_item_at(branch.number, new_parent.number)
    } else {
      was.tree.parents
    }

  // The grand total doesn't change, even for a quick read.
  claim @past.seats[root].counter.count() == was.seats[root].counter.count()

  move = match @stripes[directory_key].begin_move(directory_key, branch, new_parent) {
    :begun(ours) => ours
    :behind(_) | :closed => never
    :already_there => return true
    :refused => return false
  }

  spec tree = was.tree.moved(branch.number, new_parent.number)
  spec directory = (@stripes[directory_key].directory else never).value
  prove directory.shape.outline == tree
    and directory.keys == was.keys
    and directory.last_revision == move.number
  relink(edit @stripes, move, proof_only(was))
  prove @stripes[directory_key].directory?.value == directory
  end_revision(edit @stripes[directory_key], move.number)

  spec seats = range_list(0, tree.size())
    .map(node => Seat { ..was.seats[node], counter: counter_at(@stripes, was.keys[node]) })
  prove lags(seats) == lags(was.seats) and shares_of(seats) == shares_of(was.seats)
  proof move_adds_up(was.seats, seats, was.tree, was.reported, move)
  spec past = Past { ..was, tree, seats, last_revision: move.number }
  prove past.is_kept_in(@stripes)
  prove past.is_sound()
  @past = proof_only(past)
  true
}

fn end_revision(edit stripe: Tree, number: Size) {
  spec was = old stripe

  claim stripe.counters == was.counters
    and identical(stripe.links, was.links)
    and stripe.board == was.board
  claim was.directory is some(before)
    and stripe.directory is some(after)
    and after.value.shape.outline == before.value.shape.outline
    and after.value.keys == before.value.keys
    and after.value.inherited == before.value.inherited
    and after.value.shape.is_closed == before.value.shape.is_closed
    and after.value.last_revision == before.value.last_revision
    and (number != before.value.last_revision or after.value.current_revision is none)

  stripe.end_revision(directory_key, number)
}

// Returns the keys of a branch's nodes, and their numbers.
pub fn Counters.branch(self, top: Node) -> (List<Size>, List<Size>) fails UnknownKey {
  claim succeeds == @past.has(top)
  claim if succeeds {
    (keys, nodes) = result
    lists_branch(@past.tree, nodes, top.number)
      and keys.size == nodes.size
      and every at, node in nodes { @past.keys.get(node) == keys[at] }
  }

  :counter_keys(keys) = @stripes[directory_key].branch(directory_key, top).0 else never
  (keys, (@stripes[directory_key].directory else never).value.branch(top).nodes)
}

// Between calls, a quick total is within the allowance of the true one.
pub fn Counters.quick_total(self, node: Node) -> i128 {
  proved require @past.is_at_rest(), @past.has(node)
  claim -@past.allowance
    <= result - @past.tree.total(@past.reported, node.number)
    <= @past.allowance

  proof count_is_close(@past.seats, @past.tree, @past.reported, node.number)
  read_quickly(@stripes, node)
}

fn read_quickly(stripes: List<Tree>, node: Node) -> i128 {
  proved require has_counter(stripes, node.key), counter_at(stripes, node.key).sealed_by == 0
  claim result == counter_at(stripes, node.key).count()

  with Steps = copy stripes { tally.quick_total(Steps, node) }
}
