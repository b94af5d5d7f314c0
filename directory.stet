// The one record of where each node is. It puts revisions in order, and lets one go ahead at a
// time. A report only needs it if it runs into a move, or if its node is closed or closing. A quick
// read of a counter only does in the second case.

import ./kind { Kind }
import ./node { Node }
import ./outline { rebooked_at, root }
import ./revision {
  Branch, Closing, Division, Move, Opening, Rebooking, Revision, RevisionNumber, numbers_of,
}
import ./shape { Route, Shape, has_parents_first }
import ./shares { Allowance, Budget }
import ./tally { deal_key, lock_count, stripe_count }

// The answers to requests. One that's `behind` a revision has to be made again after it.
pub type MoveTurn = begun(Move) | behind(Revision) | already_there | refused | closed
pub type OpeningTurn = begun(Opening) | behind(Revision) | closed
pub type ClosingTurn = begun(Closing) | behind(Revision) | closed
pub type RebookingTurn = begun(Rebooking) | behind(Revision) | done

// `keys` has the key of each node's counter, and is shared with the plan until a node opens.
// `shape` is as it will be after `current_revision`, unless that's a closing. Those take effect as
// they end.
pub type Directory {
  pub readonly shape: Shape,
  pub readonly keys: Frozen<List<Size>>,
  pub readonly plan_size: Size,
  pub readonly nodes_per_lock: [Size; lock_count],
  // What counts at each node besides its own reports. That's what it was left by the branches that
  // closed directly beneath it, so that an exact read needn't visit them, and what rebookings have
  // given it or taken from it. The list is only as long as those have needed.
  pub readonly adjustments: List<i128> = [],
  pub readonly budget: Budget,
  kind: Kind,
  pub readonly last_revision: RevisionNumber = 0,
  pub readonly current_revision: Revision? = none,
}
  claim if @current_revision is some(revision) { revision.number() == @last_revision }
  claim @keys.size == @shape.size() and @adjustments.size <= @shape.size()
  claim 0 < @plan_size <= @keys.size
  // A branch stays just as it was listed until its closing ends.
  claim if @current_revision is some(:closing(closing)) {
    closing.branch.nodes.first() is some(top) and closing.branch.is_of(top, @shape, @adjustments)
  }
  // A division gives a share to each open node. Those, and the shares of the nodes that open before
  // the next division, fit in the allowance.
  claim if @current_revision is some(:division(division)) {
    division.is_of(@shape.outline, @shape.is_closed, @keys.value)
      and division.shares.sum() + @budget.spares.sum() <= @budget.allowance
      and every node in division.nodes { node.suits(@plan_size) }
  }
  claim every method {
    @budget.allowance == old @budget.allowance and @plan_size == old @plan_size
  }
  claim every method except [begin_opening] { @nodes_per_lock == old @nodes_per_lock }
  // Nothing but a new revision or a rebooking changes the tree, and nothing but a revision's end
  // lets another begin.
  claim every method except [
    begin_move,
    begin_opening,
    begin_closing,
    end_closing,
    begin_division,
    rebook,
    begin_rebooking,
  ] {
    identical(self, Directory { ..old self, current_revision: @current_revision })
  }

// `allowance` is what the nodes have to share, at each desk if there are any.
pub fn Directory.new(
  take shape: Shape,
  take keys: Frozen<List<Size>>,
  nodes_per_lock: [Size; lock_count],
  allowance: Allowance,
  kind: Kind,
) -> Directory {
  require keys.size == shape.size()

  Directory {
    plan_size: keys.size,
    shape,
    keys,
    nodes_per_lock,
    budget: Budget.new(allowance),
    kind,
  }
}

pub fn Directory.has(self, node: Node) -> Bool {
  // A node that was planned after the tree started is never one of its own, whatever has opened.
  claim if node.opened_after == 0 and node.number >= @plan_size { not result }

  @keys.get(node.number) == node.key and node.suits(@plan_size)
}

pub fn Directory.is_open(self, node: Node) -> Bool { not @shape.is_closed[node.number] }

// Returns the nearest open node above this one.
pub fn Directory.parent(self, node: Node) -> Node? {
  @node(@shape.heir(try @shape.parent(node.number)))
}

// Returns them in the order that they were planned or opened.
pub fn Directory.children(self, node: Node) -> List<Node> {
  @nodes(@shape.children(node.number).sorted())
}

// A closed node's branch is empty.
pub fn Directory.branch(self, top: Node) -> Branch {
  claim result.is_of(top.number, @shape, @adjustments)
    and (if @is_open(top) { result.nodes.first() == top.number } else { result.nodes.is_empty() })
    and has_parents_first(@shape.outline, result.nodes)

  nodes = @shape.branch(top.number)
  Branch { adjustment: nodes.sum(node => @adjustments.get(node) else 0), nodes }
}

// On a tree with counters, puts a branch's leaves last, and those that share a lock together.
// Threads that revise different parts of the list then seldom want the same lock. Parents stay
// ahead of their children.
fn Directory.group_by_lock(self, edit nodes: List<Size>) {
  claim is_permutation(old nodes, nodes) and nodes.first() == (old nodes).first()
  claim every node: Size { nodes.has(node) == (old nodes).has(node) }
  claim nodes.all_distinct(node => node) == (old nodes).all_distinct(node => node)

  if @kind is :desks(_) or nodes.size <= lock_count { return }
  nodes[1..].sort_by_int(node => if @shape.is_leaf(node) { @keys[node] % stripe_count } else { -1 })
}

pub fn Directory.keys_of(self, take numbers: List<Size>) -> List<Size> {
  claim result == numbers.map(node => @keys[node])

  var nodes = numbers
  for edit node in nodes { node = @keys[node] }
  nodes
}

internal fn Directory.begin_move(edit self, branch: Node, new_parent: Node) -> MoveTurn {
  spec was = (old self).shape.outline

  proved require @has(branch), @has(new_parent)
  claim (result is :closed)
    == (old @current_revision is none
      and not ((old self).is_open(branch) and (old self).is_open(new_parent)))
  claim @shape.is_closed == old @shape.is_closed
    and @adjustments == old @adjustments
    and @budget == old @budget
  claim match result {
    :behind(earlier) => old @current_revision == earlier
    :closed => true
    :refused => old @current_revision is none and was.is_within(new_parent.number, branch.number)
    :already_there => old @current_revision is none and (old self).parent(branch) == new_parent
    :begun(move) => old @current_revision is none
      and move.suits(was)
      and (move.branch, move.new_parent, move.number)
        == (branch, new_parent, old @last_revision + 1)
      and (@current_revision == Revision.move(move) and @keys == old @keys)
      and @shape.outline == was.moved(branch.number, new_parent.number)
  }

  claim result is :begun(_) or identical(self, old self)
  claim if result is :begun(move) {
    move.is_well_formed() and (move.lost + move.gained).all(node => @has(node))
  }

  if @current_revision is some(earlier) { return :behind(earlier) }
  if not (@is_open(branch) and @is_open(new_parent)) { return :closed }

  // A move's steps rely on the old parent and the new one being different nodes.
  if @parent(branch) == new_parent { return :already_there }

  route = @shape.move(branch.number, new_parent.number) else return :refused
  prove every node in route.lost { not route.gained.has(node) }
  @last_revision += 1
  move = Move {
    number: @last_revision,
    branch,
    new_parent,
    lost: @nodes(route.lost),
    gained: @nodes(route.gained),
  }

  @current_revision = Revision.move(move)
  :begun(move)
}

// The new node depends only on the plan and on how many have opened, so it's the same in each tree.
internal fn Directory.begin_opening(edit self, parent: Node) -> OpeningTurn {
  spec was = old self

  proved require @has(parent)
  claim (result is :closed) == (was.current_revision is none and not was.is_open(parent))
  claim match result {
    :behind(earlier) =>
      @current_revision == earlier and (identical(self, was) or @has_begun_division(was))
    :closed => identical(self, was)
    :begun(opening) => was.current_revision is none
      and (opening.parent, opening.number, opening.node.number)
        == (parent, was.last_revision + 1, was.shape.size())
      and (opening.node.opened_after != 0 and @has(opening.node))
      and @current_revision == Revision.opening(opening)
      and (@keys == was.keys + [opening.node.key] and @adjustments == was.adjustments)
      and @shape.outline == was.shape.outline.with_child(parent.number)
      and @shape.is_closed == was.shape.is_closed + [false]
      and opening.share + @budget.spares.sum() == was.budget.spares.sum()
  }

  claim if result is :begun(opening) {
    lock = opening.node.number % lock_count
    opening.node.key == was.nodes_per_lock[lock] * stripe_count + lock
      and every other, count in @nodes_per_lock {
        count == was.nodes_per_lock[other] + Int(other == lock)
      }
  } else {
    @nodes_per_lock == was.nodes_per_lock
  }

  if @current_revision is some(earlier) { return :behind(earlier) }
  if not @is_open(parent) { return :closed }

  share = @budget.take_spare() else return :behind(@begin_division())
  number = @shape.add(parent.number)
  key = deal_key(edit @nodes_per_lock, number % lock_count)
  @keys.edit_value(keys => keys.push(key))
  @last_revision += 1
  opening = Opening { number: @last_revision, node: @node(number), parent, share }
  @current_revision = Revision.opening(opening)
  :begun(opening)
}

// `top` mustn't be the root.
internal fn Directory.begin_closing(edit self, top: Node) -> ClosingTurn {
  spec was = old self

  proved require @has(top)
  claim (result is :closed) == (was.current_revision is none and not was.is_open(top))
  claim if result is :behind(earlier) { was.current_revision == earlier }
  claim if result is :begun(closing) {
    was.current_revision is none
      and (closing.number == was.last_revision + 1 and closing.branch.nodes.first() == top.number)
      and closing.keys == closing.branch.nodes.map(node => @keys[node])
      and identical(self, Directory {
        ..was,
        last_revision: closing.number,
        current_revision: Revision.closing(closing),
      })
  } else {
    identical(self, was)
  }

  if @current_revision is some(earlier) { return :behind(earlier) }
  if not @is_open(top) { return :closed }

  var branch = @branch(top)
  @group_by_lock(edit branch.nodes)
  keys = Frozen.of(@keys_of(branch.nodes))
  closing = Closing { number: @last_revision + 1, branch: Frozen.of(branch), keys }
  @last_revision += 1
  @current_revision = Revision.closing(closing)
  :begun(closing)
}

// Closes the branch, and leaves its last total to its parent. That may begin a division. Each
// thread that helped with the closing calls this, but only the first has any effect.
pub fn Directory.end_closing(edit self, number: RevisionNumber, total: i128) {
  spec was = old self

  claim @shape.outline == was.shape.outline and @keys == was.keys
  claim if was.current_revision is some(:closing(closing)) and closing.number == number {
    @has_closed(was, closing.branch.nodes.first() else root, total) and match @current_revision {
      none => @last_revision == number and @budget.spares == was.budget.spares
      some(next) => next is :division(_) and @last_revision == number + 1
    }
  } else {
    identical(self, was)
  }

  if number != @last_revision { return }
  some(:closing(closing)) = @current_revision else return

  top = closing.branch.nodes[0]
  heir = @shape.parent(top) else panic("the root never closes")
  @shape.close(top)
  @adjustments.grow_to(heir + 1, 0)
  @adjustments[heir] += total
  is_due = @budget.give_back(closing.branch.nodes)
  @current_revision = none
  if is_due { _ = @begin_division() }
}

// Whether just this branch has closed, and its parent has inherited just this total.
pub spec fn Directory.has_closed(self, was: Directory, top: Int, total: Int) -> Bool {
  tree = was.shape.outline
  root < top < tree.size()
    and @shape.is_closed.size == tree.size()
    and not was.shape.is_closed[top]
    and every node in 0..tree.size() {
      @shape.is_closed[node] == (was.shape.is_closed[node] or tree.is_within(node, top))
        and (@adjustments.get(node) else 0)
          == (was.adjustments.get(node) else 0) + if node == tree.parents[top] { total } else { 0 }
    }
}

pub spec fn Directory.has_begun_division(self, was: Directory) -> Bool {
  was.current_revision is none
    and (@current_revision is some(:division(_)) and @last_revision == was.last_revision + 1)
    and (identical(@shape, was.shape) and @keys == was.keys and @adjustments == was.adjustments)
}

fn Directory.begin_division(edit self) -> Revision {
  proved require @current_revision is none
  claim @has_begun_division(old self) and @current_revision == result

  var numbers = @shape.branch(root)
  @group_by_lock(edit numbers)
  nodes = Frozen.of(@nodes(numbers))
  shares = Frozen.of(@budget.divide(@shape, numbers))
  division = Revision.division(Division { number: @last_revision + 1, nodes, shares })
  @last_revision += 1
  @current_revision = division
  division
}

// Takes an amount from one node and gives it to another, or to their heirs. An exact read sees both
// sides or neither. Returns the nodes whose quick totals have to follow.
internal fn Directory.rebook(edit self, from: Node, to: Node, amount: Int) -> Route {
  proved require @has(from), @has(to), @current_revision is none
  claim @has_rebooked(old self, from.number, to.number, amount)
  claim identical(self, Directory { ..old self, adjustments: @adjustments })
  claim result.leads(@shape.outline, @heir(from.number), @heir(to.number))

  (giver, taker) = (@shape.heir(from.number), @shape.heir(to.number))
  @adjustments.grow_to(max(giver, taker) + 1, 0)
  @adjustments[giver] -= amount
  @adjustments[taker] += amount
  @shape.route(giver, taker)
}

pub spec fn Directory.heir(self, node: Int) -> Int {
  require @shape.outline.has(node)

  @shape.outline.heir(@shape.is_closed, node)
}

// Whether one node's heir has lost just this amount, the other's has gained it, and no others have
// changed.
pub spec fn Directory.has_rebooked(self, was: Directory, from: Int, to: Int, amount: Int) -> Bool {
  tree = was.shape.outline
  tree.has(from) and tree.has(to) and every node in 0..tree.size() {
    (@adjustments.get(node) else 0)
      == (was.adjustments.get(node) else 0)
        + rebooked_at(node, was.heir(from), was.heir(to), amount)
  }
}

// Follows `rebook` under the same lock, if the quick totals are in counters.
internal fn Directory.begin_rebooking(edit self, route: Route, amount: Int) -> Rebooking {
  proved require @current_revision is none
  claim (result.number, result.amount) == (old @last_revision + 1, amount)
  claim numbers_of(result.lost) == route.lost and numbers_of(result.gained) == route.gained
  claim (every node in result.lost { @has(node) }) and every node in result.gained { @has(node) }
  claim identical(self, Directory {
    ..old self,
    last_revision: result.number,
    current_revision: Revision.rebooking(result),
  })

  @last_revision += 1
  rebooking = Rebooking {
    number: @last_revision,
    amount,
    lost: @nodes(route.lost),
    gained: @nodes(route.gained),
  }

  @current_revision = Revision.rebooking(rebooking)
  rebooking
}

// Each thread that helped with any other revision calls this, perhaps after the next one has begun.
pub fn Directory.end_revision(edit self, number: RevisionNumber) {
  claim @current_revision == if number == @last_revision { none } else { old @current_revision }

  if number == @last_revision { @current_revision = none }
}

fn Directory.node(self, number: Size) -> Node { Node.new(number, @keys[number], @plan_size) }

fn Directory.nodes(self, numbers: [Size]) -> List<Node> { numbers.map(number => @node(number)) }
