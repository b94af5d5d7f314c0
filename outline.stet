// What the claims mean by a tree, a branch and a branch's total. None of this is compiled.

// Nodes are numbered from 0.
pub const root = 0

// The root's entry in `parents` is never used. A node's rank is above its parent's, so following
// parents from any node leads to the root.
pub spec type Outline { pub readonly parents: List<Int>, pub readonly ranks: List<Int> }
  claim @parents.size > 0 and @ranks.size == @parents.size
  claim every rank in @ranks { rank >= 0 }
  claim every node in 1..@parents.size {
    0 <= @parents[node] < @parents.size and @ranks[@parents[node]] < @ranks[node]
  }

pub spec fn Outline.only_root() -> Outline { Outline { parents: [root], ranks: [0] } }

pub spec fn Outline.size(self) -> Int { @parents.size }

pub spec fn Outline.has(self, node: Int) -> Bool { 0 <= node < @parents.size }

// Whether `node` is `top`, or is somewhere beneath it.
pub spec fn Outline.is_within(self, node: Int, top: Int) -> Bool {
  decreases @ranks.get(node) else 0
  claim if result {
    @has(node) and @has(top) and (node == top or @ranks[top] < @ranks[node])
  }

  claim if top == root { result == @has(node) }

  @has(node) and (node == top or (node != root and @is_within(@parents[node], top)))
}

pub spec fn Outline.with_child(self, parent: Int) -> Outline {
  require @has(parent)

  Outline { parents: @parents + [parent], ranks: @ranks + [@ranks[parent] + 1] }
}

pub spec fn Outline.can_move(self, branch: Int, new_parent: Int) -> Bool {
  @has(branch) and @has(new_parent) and not @is_within(new_parent, branch)
}

// The tree after a move, which is this one if the move has to be refused.
pub spec fn Outline.moved(self, branch: Int, new_parent: Int) -> Outline {
  opaque

  claim result.parents
    == if @can_move(branch, new_parent) {
      @parents.with_item_at(branch, new_parent)
    } else {
      @parents
    }

  if not @can_move(branch, new_parent) { return self }
  lift = @ranks[new_parent] + 1
  Outline {
    parents: @parents.with_item_at(branch, new_parent),
    ranks: range_list(0, @size())
      .map(node => @ranks[node] + if @is_within(node, branch) { lift } else { 0 }),
  }
}

// Whether `top` is `from` or one of its ancestors, and isn't `other` or one of that node's.
pub spec fn Outline.is_only_above(self, top: Int, from: Int, other: Int) -> Bool {
  @is_within(from, top) and not @is_within(other, top)
}

pub proof fn within_is_transitive(outline: Outline, node: Int, middle: Int, top: Int) {
  require outline.is_within(node, middle), outline.is_within(middle, top)
  decreases outline.ranks[node]
  claim outline.is_within(node, top)

  if node != middle {
    within_is_transitive(outline, outline.parents[node], middle, top)
  }
}

// Adds up a branch. `counts` has a number for each node.
pub spec fn Outline.total(self, counts: [Int], top: Int) -> Int {
  opaque

  range_list(0, counts.size).sum(node => @part_of(top, node, counts[node]))
}

// What an amount at `node` adds to the total of `top`.
pub spec fn Outline.part_of(self, top: Int, node: Int, amount: Int) -> Int {
  if @is_within(node, top) { amount } else { 0 }
}

pub proof fn total_after_change(tree: Outline, before: [Int], after: [Int], node: Int) {
  require 0 <= node < before.size, after.size == before.size
  require every other in 0..before.size { other == node or after[other] == before[other] }
  claim every top in 0..tree.size() {
    tree.total(after, top)
      == tree.total(before, top) + tree.part_of(top, node, after[node] - before[node])
  } by {
    unfold tree.total(after, top)
    unfold tree.total(before, top)
    sum_differs_at(
      range_list(0, before.size),
      node,
      at => tree.part_of(top, at, after[at]),
      at => tree.part_of(top, at, before[at]),
    )
  }
}
