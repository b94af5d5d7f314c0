// Terms and lemmas for the claims about revisions.

part of revision

// Whether this move changes `tree`, and names the right ancestors for it.
pub spec fn Move.suits(self, tree: Outline) -> Bool {
  (branch, new_parent) = (@branch.number, @new_parent.number)
  tree.can_move(branch, new_parent)
    and tree.parents[branch] != new_parent
    and lists_only_above(tree, numbers_of(@lost), tree.parents[branch], new_parent)
    and lists_only_above(tree, numbers_of(@gained), new_parent, tree.parents[branch])
}

// Whether neither list has the root, and no node is listed twice.
pub spec fn Move.is_well_formed(self) -> Bool {
  numbers_of(@lost).all_distinct(node => node)
    and numbers_of(@gained).all_distinct(node => node)
    and not lists(@lost, root)
    and not lists(@gained, root)
    and every node in @lost { not lists(@gained, node.number) }
}

// How the move changes a node's total, if the branch's is `amount`.
pub spec fn Move.change_at(self, node: Int, amount: Int) -> Int {
  (if lists(@gained, node) { amount } else { 0 }) - (if lists(@lost, node) { amount } else { 0 })
}

// Shifting a branch's total along a move's route gives every node its total in the new tree.
pub proof fn route_gives_new_totals(move: Move, tree: Outline, counts: [Int]) {
  require move.suits(tree), counts.size == tree.size(), tree.size() <= max_nodes
  claim every top in 0..tree.size() {
    tree.moved(move.branch.number, move.new_parent.number).total(counts, top)
      == tree.total(counts, top) + move.change_at(top, tree.total(counts, move.branch.number))
  } by {
    total_after_move(tree, counts, move.branch.number, move.new_parent.number, top)
    prove lists(move.lost, top) == numbers_of(move.lost).has(top)
    prove lists(move.gained, top) == numbers_of(move.gained).has(top)
  }
}

pub spec fn lists(nodes: [Node], number: Int) -> Bool {
  any node in nodes { node.number == number }
}

pub spec fn numbers_of(nodes: [Node]) -> List<Size> { nodes.map(node => node.number) }

pub spec fn Branch.is_of(self, top: Int, shape: Shape, adjustments: [i128]) -> Bool {
  lists_open(shape.outline, shape.is_closed, @nodes, top)
    and @adjustment == @nodes.sum(node => adjustments.get(node) else 0)
}

pub spec fn Division.is_of(self, tree: Outline, is_closed: [Bool], keys: [Size]) -> Bool {
  lists_open(tree, is_closed, numbers_of(@nodes), root)
    and @shares.size == @nodes.size
    and every node in @nodes { keys.get(node.number) == node.key }
}

// How the rebooking changes a node's total.
pub spec fn Rebooking.change_at(self, node: Int) -> Int {
  (if lists(@gained, node) { @amount } else { 0 }) - (if lists(@lost, node) { @amount } else { 0 })
}
