// The one record of where each node is. It puts revisions in order, and lets one go ahead at a
// time. Quick reads of counters never need it, and a report only does if it runs into a move.

import ./counter { RevisionNumber }
import ./outline { Outline, root, total_after_move }
import ./shape { Shape, has_parents_first, lists_branch, lists_only_above }
import ./shares { Allowance, Budget }
import ./tally { deal_key, lock_count }

// A node's number in the shape, and the key of its counter.
pub type Node { internal number: Size, internal key: Size }

pub Node is Equal

// All that a thread needs to finish a move. `lost` and `gained` are the ancestors that the branch
// loses and gains.
pub data Move {
  number: RevisionNumber,
  branch: Node,
  new_parent: Node,
  lost: List<Node>,
  gained: List<Node>,
}

// Whether this move changes `tree`, and names the right ancestors for it.
pub spec fn Move.suits(self, tree: Outline) -> Bool {
  (branch, new_parent) = (@branch.number, @new_parent.number)
  tree.can_move(branch, new_parent)
    and tree.parents[branch] != new_parent
    and lists_only_above(tree, numbers_of(@lost), tree.parents[branch], new_parent)
    and lists_only_above(tree, numbers_of(@gained), new_parent, tree.parents[branch])
}

// Whether neither list has the root, and no node is listed twice.
pub spec fn Move.is_well_formed(self) -> Bool {
  numbers_of(@lost).all_distinct(node => node)
    and numbers_of(@gained).all_distinct(node => node)
    and not lists(@lost, root)
    and not lists(@gained, root)
    and every node in @lost { not lists(@gained, node.number) }
}

// How the move changes a node's total, if the branch's is `amount`.
pub spec fn Move.change_at(self, node: Int, amount: Int) -> Int {
  (if lists(@gained, node) { amount } else { 0 }) - (if lists(@lost, node) { amount } else { 0 })
}

// Shifting a branch's total along a move's route gives every node its total in the new tree.
pub proof fn route_gives_new_totals(move: Move, tree: Outline, counts: [Int]) {
  require move.suits(tree), counts.size == tree.size(), tree.size() <= 1 << 48
  claim every top in 0..tree.size() {
    tree.moved(move.branch.number, move.new_parent.number).total(counts, top)
      == tree.total(counts, top) + move.change_at(top, tree.total(counts, move.branch.number))
  } by {
    total_after_move(tree, counts, move.branch.number, move.new_parent.number, top)
    prove lists(move.lost, top) == numbers_of(move.lost).has(top)
    prove lists(move.gained, top) == numbers_of(move.gained).has(top)
  }
}

pub spec fn lists(nodes: [Node], number: Int) -> Bool {
  any node in nodes { node.number == number }
}

pub spec fn numbers_of(nodes: [Node]) -> List<Size> { nodes.map(node => node.number) }

// All that a thread needs to finish opening a node.
pub data Opening { number: RevisionNumber, node: Node, parent: Node, share: Allowance }

// A new share for each node. Parents are listed before their children.
pub data Division { number: RevisionNumber, nodes: List<Node>, shares: List<Allowance> }

// A change to the tree itself, which takes many steps. Any thread can make those.
pub type Revision = move(Move) | opening(Opening) | division(Division)

pub fn Revision.number(self) -> RevisionNumber {
  match self {
    :move(move) => move.number
    :opening(opening) => opening.number
    :division(division) => division.number
  }
}

// The answers to requests. One that's `behind` a revision has to be made again after it.
pub type Turn = begun(Move) | behind(Revision) | already_there | refused
pub type OpeningTurn = begun(Opening) | behind(Revision)

// `keys` has the key of each node's counter, and is shared with the plan until a node opens.
// `shape` is as it will be after `current_revision`.
pub type Directory {
  pub readonly shape: Shape,
  pub readonly keys: Frozen<List<Size>>,
  nodes_per_lock: [Size; lock_count],
  pub readonly budget: Budget,
  pub readonly last_revision: RevisionNumber = 0,
  pub readonly current_revision: Revision? = none,
}
  claim if @current_revision is some(revision) { revision.number() == @last_revision }
  // Nothing but a new revision changes the tree, and nothing but its end lets another begin.
  claim every method except [begin_move, begin_opening, begin_division] {
    identical(self, Directory { ..old self, current_revision: @current_revision })
  }

// `allowance` is what the nodes have to share, at each desk if there are any.
pub fn Directory.new(
  take shape: Shape,
  take keys: Frozen<List<Size>>,
  nodes_per_lock: [Size; lock_count],
  allowance: Allowance,
) -> Directory {
  Directory { shape, keys, nodes_per_lock, budget: Budget.new(allowance) }
}

pub fn Directory.has(self, node: Node) -> Bool { @keys.get(node.number) == node.key }

pub fn Directory.parent(self, node: Node) -> Node? { @node(try @shape.parent(node.number)) }

// Returns them in the order that they were planned or opened.
pub fn Directory.children(self, node: Node) -> List<Node> {
  @nodes(@shape.children(node.number).sorted())
}

// Returns the numbers of `top` and every node beneath it, with each parent before its children.
pub fn Directory.branch(self, top: Node) -> List<Size> {
  claim lists_branch(@shape.outline, result, top.number)
    and has_parents_first(@shape.outline, result)

  @shape.branch(top.number)
}

// Returns their keys instead.
pub fn Directory.branch_keys(self, top: Node) -> List<Size> {
  claim result == @branch(top).map(node => @keys[node])

  var nodes = @branch(top)
  for edit node in nodes { node = @keys[node] }
  nodes
}

internal fn Directory.begin_move(edit self, branch: Node, new_parent: Node) -> Turn {
  spec was = (old self).shape.outline

  proved require @has(branch), @has(new_parent)
  claim match result {
    :behind(earlier) => old @current_revision == earlier
    :refused => old @current_revision is none and was.is_within(new_parent.number, branch.number)
    :already_there => old @current_revision is none and (old self).parent(branch) == new_parent
    :begun(move) => old @current_revision is none
      and move.suits(was)
      and (move.branch, move.new_parent, move.number)
        == (branch, new_parent, old @last_revision + 1)
      and (@current_revision == Revision.move(move) and @keys == old @keys)
      and @shape.outline == was.moved(branch.number, new_parent.number)
  }

  claim result is :begun(_) or identical(self, old self)
  claim if result is :begun(move) {
    move.is_well_formed() and (move.lost + move.gained).all(node => @has(node))
  }

  if @current_revision is some(earlier) { return :behind(earlier) }

  // A move's steps rely on the old parent and the new one being different nodes.
  if @parent(branch) == new_parent { return :already_there }

  route = @shape.move(branch.number, new_parent.number) else return :refused
  prove every node in route.lost { not route.gained.has(node) }
  @last_revision += 1
  move = Move {
    number: @last_revision,
    branch,
    new_parent,
    lost: @nodes(route.lost),
    gained: @nodes(route.gained),
  }

  @current_revision = Revision.move(move)
  :begun(move)
}

// The new node depends only on how many came before it, so it's the same in each of a plan's trees.
internal fn Directory.begin_opening(edit self, parent: Node) -> OpeningTurn {
  proved require @has(parent)

  if @current_revision is some(earlier) { return :behind(earlier) }

  share = @budget.take_spare() else return :behind(@begin_division())
  number = @shape.add(parent.number)
  key = deal_key(edit @nodes_per_lock, number % lock_count)
  @keys.edit_value(keys => keys.push(key))
  @last_revision += 1
  opening = Opening { number: @last_revision, node: Node { number, key }, parent, share }
  @current_revision = Revision.opening(opening)
  :begun(opening)
}

fn Directory.begin_division(edit self) -> Revision {
  nodes = @shape.branch(root)
  shares = @budget.divide(@shape, nodes)
  division =
    Revision.division(Division { number: @last_revision + 1, nodes: @nodes(nodes), shares })
  @last_revision += 1
  @current_revision = division
  division
}

// Each thread that helped with a revision calls this, perhaps after the next one has begun.
pub fn Directory.end_revision(edit self, number: RevisionNumber) {
  claim @current_revision == if number == @last_revision { none } else { old @current_revision }

  if number == @last_revision { @current_revision = none }
}

fn Directory.node(self, number: Size) -> Node { Node { number, key: @keys[number] } }

fn Directory.nodes(self, numbers: [Size]) -> List<Node> { numbers.map(number => @node(number)) }
