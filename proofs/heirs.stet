// An exact read doesn't visit closed nodes. This shows that the open ones' adjustments make up for
// that, in every open branch, however the tree has been moved, opened and closed. They also have
// just what has been rebooked into that branch.

import ../directory { Directory }
import ../outline {
  Outline, max_nodes, rebooked_counts, root, total_after_change, total_after_move,
  total_after_rebooking, total_of_sum, total_with_child,
}
import ../shape { lists_open, open_listing_gives_total }

// An open node is `owed` its adjustment. A closed one owes the sum of its own reports, so its entry
// is minus that. `rebooked` has all that has been rebooked to each node, less all that has been
// rebooked from it. A true total is made of that and the reports.
pub spec data Estate { is_closed: List<Bool>, owed: List<Int>, rebooked: List<Int> }

pub spec fn Estate.is_open(self, node: Int) -> Bool { @is_closed.get(node) == false }

// Whether each open branch's adjustments are just the reports of the closed nodes that are in it,
// and what has been rebooked there.
pub spec fn Estate.is_balanced(self, tree: Outline) -> Bool {
  opaque

  @is_closed.size == tree.size()
    and @owed.size == tree.size()
    and @rebooked.size == tree.size()
    and every top in 0..tree.size() {
      @is_closed[top] or tree.total(@owed, top) == tree.total(@rebooked, top)
    }
}

// The true total of an open branch. `counts` has the sum of the reports at each node.
pub spec fn Estate.total(self, tree: Outline, counts: [Int], top: Int) -> Int {
  tree.total(counts, top) + tree.total(@rebooked, top)
}

// Whether `counts` has what the closed nodes owe.
pub spec fn Estate.agrees_with(self, counts: [Int]) -> Bool {
  counts.size == @is_closed.size and counts.size == @owed.size and every node, count in counts {
    if @is_closed[node] { count == -@owed[node] }
  }
}

// Whether the directory has these nodes closed, and has what the open ones are owed.
pub spec fn Estate.is_kept_in(self, directory: Directory) -> Bool {
  directory.shape.is_closed == @is_closed and every node, is_closed in @is_closed {
    is_closed or @owed.get(node) == (directory.adjustments.get(node) else 0)
  }
}

pub proof fn adjustments_are_owed(estate: Estate, directory: Directory, nodes: [Size], top: Int) {
  require estate.is_kept_in(directory),
    lists_open(directory.shape.outline, estate.is_closed, nodes, top)
  claim nodes.sum(node => directory.adjustments.get(node) else 0)
    == nodes.sum(node => estate.owed.get(node) else 0)
}

// Whether each node that had closed still is closed, with the same count.
pub spec fn Estate.follows(self, earlier: Estate) -> Bool {
  earlier.is_closed.size <= @is_closed.size and every node, is_closed in earlier.is_closed {
    if is_closed {
      @is_closed[node] and @owed.get(node) == earlier.owed.get(node)
    }
  }
}

pub spec fn Estate.new(tree: Outline) -> Estate {
  claim result.is_balanced(tree)
  claim every top in 0..tree.size() { tree.total(result.rebooked, top) == 0 }

  nodes = range_list(0, tree.size())
  Estate { is_closed: nodes.map(_ => false), owed: nodes.map(_ => 0), rebooked: nodes.map(_ => 0) }
}

pub spec fn Estate.with_node(self) -> Estate {
  Estate { is_closed: @is_closed + [false], owed: @owed + [0], rebooked: @rebooked + [0] }
}

// A closed node stands for its heir.
pub spec fn Estate.rebooking(self, tree: Outline, from: Int, to: Int, amount: Int) -> Estate {
  require tree.has(from), tree.has(to)

  (giver, taker) = (tree.heir(@is_closed, from), tree.heir(@is_closed, to))
  Estate {
    ..self,
    owed: rebooked_counts(@owed, giver, taker, amount),
    rebooked: rebooked_counts(@rebooked, giver, taker, amount),
  }
}

// Whether each open branch has lost just this amount if it has `from`, and gained just that if it
// has `to`.
pub spec fn Estate.has_rebooked(
  self,
  was: Estate,
  tree: Outline,
  from: Int,
  to: Int,
  amount: Int,
) -> Bool {
  every top in 0..tree.size() {
    if was.is_open(top) {
      tree.total(@rebooked, top)
        == tree.total(was.rebooked, top) + tree.change_by_rebooking(from, to, top, amount)
    }
  }
}

// `counts` has the sum of the reports at each node.
pub spec fn Estate.closing(self, tree: Outline, top: Int, counts: [Int]) -> Estate {
  require tree.has(top),
    counts.size == tree.size(),
    @is_closed.size == tree.size(),
    @owed.size == tree.size()

  nodes = range_list(0, tree.size())
  Estate {
    is_closed: nodes.map(node => @is_closed[node] or tree.is_within(node, top)),
    owed: nodes.map(node => if tree.is_within(node, top) {
      -counts[node]
    } else {
      @owed[node] + if node == tree.parents[top] { @total(tree, counts, top) } else { 0 }
    }),
    rebooked: @rebooked,
  }
}

// An open branch's listed reports, and those nodes' adjustments, add up to its total.
pub proof fn heirs_give_total(
  estate: Estate,
  tree: Outline,
  nodes: [Size],
  top: Int,
  counts: [Int],
) {
  require estate.is_balanced(tree),
    estate.agrees_with(counts),
    estate.is_open(top),
    tree.size() <= max_nodes
  require lists_open(tree, estate.is_closed, nodes, top)
  claim nodes.sum(node => counts.get(node) else 0) + nodes.sum(node => estate.owed.get(node) else 0)
    == estate.total(tree, counts, top)

  both = range_list(0, counts.size).map(node => counts[node] + estate.owed[node])
  open_listing_gives_total(tree, estate.is_closed, nodes, top, both)
  total_of_sum(tree, counts, estate.owed, both, top)
}

pub proof fn move_keeps_balance(estate: Estate, tree: Outline, branch: Int, new_parent: Int) {
  require estate.is_balanced(tree), estate.is_open(branch), tree.can_move(branch, new_parent)
  claim estate.is_balanced(tree.moved(branch, new_parent))

  prove every top in 0..tree.size() {
    tree.moved(branch, new_parent).total(estate.owed, top) - tree.total(estate.owed, top)
      == tree.moved(branch, new_parent).total(estate.rebooked, top)
        - tree.total(estate.rebooked, top)
  } by {
    total_after_move(tree, estate.owed, branch, new_parent, top)
    total_after_move(tree, estate.rebooked, branch, new_parent, top)
  }
}

pub proof fn opening_keeps_balance(estate: Estate, tree: Outline, parent: Int) {
  require estate.is_balanced(tree), tree.has(parent)
  claim estate.with_node().is_balanced(tree.with_child(parent))

  total_with_child(tree, estate.owed, parent)
  total_with_child(tree, estate.rebooked, parent)
}

pub proof fn rebooking_keeps_balance(
  estate: Estate,
  tree: Outline,
  from: Int,
  to: Int,
  amount: Int,
) {
  spec after = estate.rebooking(tree, from, to, amount)
  spec giver = tree.heir(estate.is_closed, from)
  spec taker = tree.heir(estate.is_closed, to)

  require estate.is_balanced(tree), tree.has(from), tree.has(to)

  claim after.is_balanced(tree) and after.has_rebooked(estate, tree, from, to, amount)
  claim every top in 0..tree.size() {
    tree.total(after.rebooked, top)
      == tree.total(estate.rebooked, top) + tree.change_by_rebooking(giver, taker, top, amount)
  }

  total_after_rebooking(tree, estate.owed, giver, taker, amount)
  total_after_rebooking(tree, estate.rebooked, giver, taker, amount)
}

pub proof fn closing_keeps_balance(estate: Estate, tree: Outline, branch: Int, counts: [Int]) {
  require estate.is_balanced(tree),
    estate.agrees_with(counts),
    estate.is_open(branch),
    branch != root
  require counts.size == tree.size()
  claim estate.closing(tree, branch, counts).is_balanced(tree)

  after = estate.closing(tree, branch, counts)
  nodes = range_list(0, tree.size())
  both = nodes.map(node => counts[node] + estate.owed[node])
  given = nodes.map(node => tree.part_of(branch, node, both[node]))
  left = nodes.map(node => estate.owed[node] - given[node])
  unfold estate.is_balanced(tree)
  total_of_sum(tree, counts, estate.owed, both, branch)
  total_after_change(tree, left, after.owed, tree.parents[branch])
  prove every top in 0..tree.size() {
    if not after.is_closed[top] {
      tree.total(after.owed, top) == tree.total(estate.rebooked, top)
    }
  } by {
    total_of_sum(tree, left, given, estate.owed, top)
    total_of_one_branch(tree, both, given, branch, top)
  }
}

// To a node outside a branch, the branch's counts are all in its total, or none of them is.
proof fn total_of_one_branch(tree: Outline, counts: [Int], inside: [Int], branch: Int, top: Int) {
  require not tree.is_within(top, branch), inside.size == counts.size
  require every node, count in inside { count == tree.part_of(branch, node, counts[node]) }
  claim tree.total(inside, top) == tree.part_of(top, branch, tree.total(counts, branch))

  prove every node in 0..counts.size {
    if tree.is_within(node, branch) { tree.is_within(node, top) == tree.is_within(branch, top) }
  } by {
    goes_with_branch(tree, node, branch, top)
  }
}

proof fn goes_with_branch(tree: Outline, node: Int, branch: Int, top: Int) {
  require tree.is_within(node, branch), not tree.is_within(top, branch)
  decreases tree.ranks[node]
  claim tree.is_within(node, top) == tree.is_within(branch, top)

  if node != branch { goes_with_branch(tree, tree.parents[node], branch, top) }
}
