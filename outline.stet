// What the claims mean by a tree, a branch and a branch's total. None of this is compiled.

// Nodes are numbered from 0.
pub const root = 0

// No list in a running program is longer than this, so no real tree is larger. A proof's lists have
// no limit, so it has to say this of a tree before it takes a node's number for a Size.
pub const max_nodes = 1 << 48

// The root's entry in `parents` is never used. A node's rank is above its parent's, so following
// parents from any node leads to the root.
pub spec type Outline { pub readonly parents: List<Int>, pub readonly ranks: List<Int> }
  claim @parents.size > 0 and @ranks.size == @parents.size
  claim every rank in @ranks { rank >= 0 }
  claim every node in 1..@parents.size {
    0 <= @parents[node] < @parents.size and @ranks[@parents[node]] < @ranks[node]
  }

pub spec fn Outline.only_root() -> Outline { Outline { parents: [root], ranks: [0] } }

pub spec fn Outline.size(self) -> Int { @parents.size }

pub spec fn Outline.has(self, node: Int) -> Bool { 0 <= node < @parents.size }

// Whether `node` is `top`, or is somewhere beneath it.
pub spec fn Outline.is_within(self, node: Int, top: Int) -> Bool {
  decreases @ranks.get(node) else 0
  claim if result {
    @has(node) and @has(top) and (node == top or @ranks[top] < @ranks[node])
  }

  claim if top == root { result == @has(node) }

  @has(node) and (node == top or (node != root and @is_within(@parents[node], top)))
}

pub spec fn Outline.with_child(self, parent: Int) -> Outline {
  require @has(parent)

  Outline { parents: @parents + [parent], ranks: @ranks + [@ranks[parent] + 1] }
}

pub spec fn Outline.can_move(self, branch: Int, new_parent: Int) -> Bool {
  @has(branch) and @has(new_parent) and not @is_within(new_parent, branch)
}

// The tree after a move, which is this one if the move has to be refused.
pub spec fn Outline.moved(self, branch: Int, new_parent: Int) -> Outline {
  opaque

  claim result.parents
    == if @can_move(branch, new_parent) {
      @parents.with_item_at(branch, new_parent)
    } else {
      @parents
    }

  if not @can_move(branch, new_parent) { return self }
  lift = @ranks[new_parent] + 1
  Outline {
    parents: @parents.with_item_at(branch, new_parent),
    ranks: range_list(0, @size())
      .map(node => @ranks[node] + if @is_within(node, branch) { lift } else { 0 }),
  }
}

// Whether `top` is `from` or one of its ancestors, and isn't `other` or one of that node's.
pub spec fn Outline.is_only_above(self, top: Int, from: Int, other: Int) -> Bool {
  @is_within(from, top) and not @is_within(other, top)
}

pub proof fn within_is_transitive(outline: Outline, node: Int, middle: Int, top: Int) {
  require outline.is_within(node, middle), outline.is_within(middle, top)
  decreases outline.ranks[node]
  claim outline.is_within(node, top)

  if node != middle {
    within_is_transitive(outline, outline.parents[node], middle, top)
  }
}

// Whether the root is open, and each closed node's children are closed.
pub spec fn is_closed_downward(tree: Outline, is_closed: [Bool]) -> Bool {
  is_closed.size == tree.size() and not is_closed[root] and every node in 1..tree.size() {
    if is_closed[tree.parents[node]] { is_closed[node] }
  }
}

// Then no open node is anywhere beneath a closed one.
pub proof fn closed_reaches_down(tree: Outline, is_closed: [Bool], node: Int, top: Int) {
  require is_closed_downward(tree, is_closed), tree.is_within(node, top), is_closed[top]
  decreases tree.ranks[node]
  claim is_closed[node]

  if node != top {
    closed_reaches_down(tree, is_closed, tree.parents[node], top)
  }
}

// The node itself if it's open, and otherwise the nearest open one above it.
pub spec fn Outline.heir(self, is_closed: [Bool], node: Int) -> Int {
  require @has(node)
  decreases @ranks[node]
  claim @has(result) and (result == root or is_closed.get(result) != true)

  if node != root and is_closed.get(node) == true { @heir(is_closed, @parents[node]) } else { node }
}

// Adds up a branch. `counts` has a number for each node.
pub spec fn Outline.total(self, counts: [Int], top: Int) -> Int {
  opaque

  range_list(0, counts.size).sum(node => @part_of(top, node, counts[node]))
}

// What an amount at `node` adds to the total of `top`.
pub spec fn Outline.part_of(self, top: Int, node: Int, amount: Int) -> Int {
  if @is_within(node, top) { amount } else { 0 }
}

pub proof fn total_after_change(tree: Outline, before: [Int], after: [Int], node: Int) {
  require 0 <= node < before.size, after.size == before.size
  require every other in 0..before.size { other == node or after[other] == before[other] }
  claim every top in 0..tree.size() {
    tree.total(after, top)
      == tree.total(before, top) + tree.part_of(top, node, after[node] - before[node])
  } by {
    sum_differs_at(
      range_list(0, before.size),
      node,
      at => tree.part_of(top, at, after[at]),
      at => tree.part_of(top, at, before[at]),
    )
  }
}

pub proof fn total_is_bounded(tree: Outline, counts: [Int], limits: [Int], top: Int) {
  require limits.size == counts.size
  require every node in 0..counts.size { -limits[node] <= counts[node] <= limits[node] }
  claim -limits.sum() <= tree.total(counts, top) <= limits.sum()
}

// The root's total has every count, however the tree is arranged. So no move changes it.
pub proof fn grand_total_has_everything(tree: Outline, counts: [Int]) {
  require counts.size == tree.size()
  claim tree.total(counts, root) == counts.sum()
}

// How a move changes the total of `top`, if the branch's is `amount`.
pub spec fn Outline.change_by_move(
  self,
  branch: Int,
  new_parent: Int,
  top: Int,
  amount: Int,
) -> Int {
  require @has(branch)

  @part_of(top, new_parent, amount) - @part_of(top, @parents[branch], amount)
}

proof fn within_after_move(tree: Outline, branch: Int, new_parent: Int, node: Int, top: Int) {
  require tree.can_move(branch, new_parent), tree.has(node)
  decreases tree.moved(branch, new_parent).ranks[node]
  claim Int(tree.moved(branch, new_parent).is_within(node, top))
    == Int(tree.is_within(node, top))
      + tree.change_by_move(branch, new_parent, top, Int(tree.is_within(node, branch)))

  if node != root {
    within_after_move(tree, branch, new_parent, tree.moved(branch, new_parent).parents[node], top)
  }
}

// A branch takes all of its count with it.
pub proof fn total_after_move(
  tree: Outline,
  counts: [Int],
  branch: Int,
  new_parent: Int,
  top: Int,
) {
  require tree.can_move(branch, new_parent), counts.size == tree.size()
  claim tree.moved(branch, new_parent).total(counts, top)
    == tree.total(counts, top)
      + tree.change_by_move(branch, new_parent, top, tree.total(counts, branch))

  after = tree.moved(branch, new_parent)
  unfold after.total(counts, top)
  unfold tree.total(counts, top)
  unfold tree.total(counts, branch)
  prove every node in 0..counts.size {
    after.part_of(top, node, counts[node])
      == tree.part_of(top, node, counts[node])
        + tree.change_by_move(branch, new_parent, top, tree.part_of(branch, node, counts[node]))
  } by {
    within_after_move(tree, branch, new_parent, node, top)
  }

  prove every end in 0..=counts.size {
    range_list(0, end).sum(node => after.part_of(top, node, counts[node]))
      == range_list(0, end).sum(node => tree.part_of(top, node, counts[node]))
        + tree.change_by_move(
          branch,
          new_parent,
          top,
          range_list(0, end).sum(node => tree.part_of(branch, node, counts[node])),
        )
  }
}

// Whether `larger` is this tree, with any number of nodes added.
pub spec fn Outline.grows_into(self, larger: Outline) -> Bool {
  @parents.is_prefix_of(larger.parents)
}

proof fn within_after_growth(tree: Outline, larger: Outline, node: Int, top: Int) {
  require tree.grows_into(larger), tree.has(node)
  decreases tree.ranks[node]
  claim larger.is_within(node, top) == tree.is_within(node, top)

  if node != root { within_after_growth(tree, larger, tree.parents[node], top) }
}

// Adding nodes changes no total, and a new node's is 0.
pub proof fn total_after_growth(tree: Outline, larger: Outline, counts: [Int], top: Int) {
  require tree.grows_into(larger), counts.size <= tree.size()
  claim larger.total(counts, top) == tree.total(counts, top)
  claim tree.has(top) or larger.total(counts, top) == 0

  prove every node in 0..counts.size {
    larger.is_within(node, top) == tree.is_within(node, top)
  } by {
    within_after_growth(tree, larger, node, top)
  }
}

// A node that has no count is like one that has a count of 0.
pub proof fn total_with_zeros(tree: Outline, counts: [Int], longer: [Int], top: Int) {
  require counts.size <= longer.size,
    every node, count in longer { count == (counts.get(node) else 0) }
  claim tree.total(longer, top) == tree.total(counts, top)

  prove every end in counts.size..=longer.size {
    range_list(0, end).sum(node => tree.part_of(top, node, longer[node]))
      == range_list(0, counts.size).sum(node => tree.part_of(top, node, longer[node]))
  }
}

pub proof fn total_with_child(tree: Outline, counts: [Int], parent: Int) {
  spec larger = tree.with_child(parent)

  require tree.has(parent), counts.size == tree.size()

  claim every top in 0..larger.size() {
    larger.total(counts + [0], top) == if tree.has(top) { tree.total(counts, top) } else { 0 }
  } by {
    total_with_zeros(larger, counts, counts + [0], top)
    total_after_growth(tree, larger, counts, top)
  }
}

pub proof fn total_of_sum(tree: Outline, a: [Int], b: [Int], both: [Int], top: Int) {
  require a.size == both.size,
    b.size == both.size,
    every node, count in both { count == a[node] + b[node] }
  claim tree.total(both, top) == tree.total(a, top) + tree.total(b, top)
}

// Adds up several lists of counts, node by node.
pub spec fn Outline.merged(self, lists: [List<Int>]) -> List<Int> {
  range_list(0, @size()).map(node => lists.sum(counts => counts.get(node) else 0))
}

pub proof fn total_of_merged(tree: Outline, lists: [List<Int>], top: Int) {
  require every counts in lists { counts.size <= tree.size() }
  claim tree.total(tree.merged(lists), top) == lists.sum(counts => tree.total(counts, top))

  merged = tree.merged(lists)
  if lists.last() is some(last) {
    rest = lists[..lists.size - 1]
    padded = range_list(0, tree.size()).map(node => last.get(node) else 0)
    total_of_merged(tree, rest, top)
    total_with_zeros(tree, last, padded, top)
    total_of_sum(tree, tree.merged(rest), padded, merged, top)
  } else {
    unfold tree.total(merged, top)
  }
}

// How the total of `top` changes when an amount is taken from one node and given to another.
pub spec fn Outline.change_by_rebooking(self, from: Int, to: Int, top: Int, amount: Int) -> Int {
  @part_of(top, to, amount) - @part_of(top, from, amount)
}

// How that changes a node's own count.
pub spec fn rebooked_at(node: Int, from: Int, to: Int, amount: Int) -> Int {
  (if node == to { amount } else { 0 }) - (if node == from { amount } else { 0 })
}

pub spec fn rebooked_counts(counts: [Int], from: Int, to: Int, amount: Int) -> List<Int> {
  range_list(0, counts.size).map(node => counts[node] + rebooked_at(node, from, to, amount))
}

// The two nodes' ancestors follow them, so those that they share don't change.
pub proof fn total_after_rebooking(tree: Outline, counts: [Int], from: Int, to: Int, amount: Int) {
  require 0 <= from < counts.size, 0 <= to < counts.size
  claim every top in 0..tree.size() {
    tree.total(rebooked_counts(counts, from, to, amount), top)
      == tree.total(counts, top) + tree.change_by_rebooking(from, to, top, amount)
  }

  between = counts.with_item_at(from, counts[from] - amount)
  total_after_change(tree, counts, between, from)
  total_after_change(tree, between, rebooked_counts(counts, from, to, amount), to)
}
