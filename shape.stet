// Says which node is beneath which. Nodes are numbered from 0, which is the root.
//
// A closed node keeps its number and its parent, but isn't listed among that parent's children.

part proofs/shape

import ./outline {
  Outline, closed_reaches_down, is_closed_downward, max_nodes, within_is_transitive,
}

pub const root = outline.root

// A node's children are chained from the one that joined last. The root, which is nobody's child,
// stands for the end of a chain.
type Kin { youngest_child: Size = root, older_sibling: Size = root, younger_sibling: Size = root }

pub type Shape {
  parents: List<Size?>,
  kin: List<Kin>,
  pub readonly is_closed: List<Bool>,
  pub readonly outline: ProofOnly<Outline>,
  arrivals: ProofOnly<Arrivals>,
}
  // The parents are an outline's, so following them from any node leads to the root.
  claim @parents.size == @outline.size() and @parents[root] is none
  claim every node in 1..@parents.size {
    @parents[node] is some(parent) and parent == @outline.parents[node]
  }
  // The root is open, and no open node is beneath a closed one.
  claim is_closed_downward(@outline, @is_closed)
  // The chains of children agree with the parents, and an open node's has no closed ones.
  claim are_chained(@kin, @arrivals.parents, @arrivals.times)
  claim @kin.size == @parents.size and every node in 1..@parents.size {
    parent = @outline.parents[node]
    if @arrivals.parents[node] == -1 {
      @is_closed[node]
    } else {
      @arrivals.parents[node] == parent and @is_closed[node] == @is_closed[parent]
    }
  }
  claim every time in @arrivals.times { time < @arrivals.now }

pub fn Shape.new() -> Shape {
  Shape {
    parents: [none],
    kin: [Kin {}],
    is_closed: [false],
    outline: proof_only(Outline.only_root()),
    arrivals: proof_only(Arrivals { parents: [root], times: [0], now: 1 }),
  }
}

pub fn Shape.size(self) -> Size { @parents.size }

pub fn Shape.parent(self, node: Size) -> Size? { @parents[node] }

// Whether an open node has no open children.
pub fn Shape.is_leaf(self, node: Size) -> Bool { @kin[node].youngest_child == root }

// Returns the node itself if it's open, and otherwise the nearest open one above it.
pub fn Shape.heir(self, node: Size) -> Size {
  require node < @parents.size
  claim result < @parents.size and not @is_closed[result] and (result == node or @is_closed[node])
  claim result == @outline.heir(@is_closed, node)

  // So a report counts in just the same open nodes' totals, whichever of the two it's made at.
  claim every top in 0..@parents.size {
    @is_closed[top] or @outline.is_within(result, top) == @outline.is_within(node, top)
  }

  var at = node
  while @is_closed[at] { at = @parents[at] else panic("the root never closes") }

  at
}

// Adds a node beneath `parent`, and returns its number.
pub fn Shape.add(edit self, parent: Size) -> Size {
  require parent < @parents.size, not @is_closed[parent]
  claim result == old @parents.size and @outline == (old @outline).with_child(parent)
  claim @is_closed == old @is_closed + [false]

  node = @parents.size
  @parents.push(parent)
  @kin.push(Kin {})
  @is_closed.push(false)
  adopt(edit @kin, parent, node)
  @outline = proof_only(@outline.with_child(parent))
  @arrivals = proof_only(@arrivals.after(node, parent))
  node
}

// Whether `nodes` has each open node of a branch once, and no others.
pub spec fn lists_open(tree: Outline, is_closed: [Bool], nodes: [Size], top: Int) -> Bool {
  nodes.all_distinct(node => node) and every node: Size {
    nodes.has(node) == (tree.is_within(node, top) and is_closed.get(node) == false)
  }
}

// Adding up such a list gives the branch's total, if the closed nodes have no counts.
pub proof fn open_listing_gives_total(
  tree: Outline,
  is_closed: [Bool],
  nodes: [Size],
  top: Int,
  counts: [Int],
) {
  require lists_open(tree, is_closed, nodes, top),
    counts.size == tree.size(),
    tree.size() <= max_nodes
  require is_closed.size == tree.size(),
    every node, count in counts { count == 0 or not is_closed[node] }
  claim nodes.sum(node => counts.get(node) else 0) == tree.total(counts, top)

  sum_by_members(nodes, counts)
  sum_same(
    range_list(0, counts.size),
    node => if is_among(nodes, node) { counts[node] } else { 0 },
    node => tree.part_of(top, node, counts[node]),
  )
}

// Whether each node but the first comes after its parent.
pub spec fn has_parents_first(tree: Outline, nodes: [Size]) -> Bool {
  every at in 1..nodes.size {
    any earlier in 0..at { tree.parents.get(nodes[at]) == Int(nodes[earlier]) }
  }
}

// Returns the open nodes of a branch, with each parent before its children.
pub fn Shape.branch(self, top: Size) -> List<Size> {
  require top < @parents.size
  claim lists_open(@outline, @is_closed, result, top)
  claim (if @is_closed[top] { result.is_empty() } else { result.first() == top })
    and has_parents_first(@outline, result)

  if @is_closed[top] {
    prove every node: Size {
      if @outline.is_within(node, top) { @is_closed[node] }
    } by {
      closed_reaches_down(@outline, @is_closed, node, top)
    }

    return []
  }

  var nodes: List<Size> = [top], at = 0
  while at < nodes.size {
    invariant 0 <= at <= nodes.size and nodes.first() == top and nodes.all_distinct(node => node)
    invariant every node in nodes { @outline.is_within(node, top) and not @is_closed[node] }
    invariant every i in 1..nodes.size {
      any earlier in 0..min(i, at) { @outline.parents[nodes[i]] == nodes[earlier] }
    }

    // The nodes before `at` have had all of their children listed.
    invariant every node in 1..@parents.size {
      if any i in 0..at { nodes[i] == @outline.parents[node] } {
        nodes.has(node) or @is_closed[node]
      }
    }

    @add_children(nodes[at], edit nodes)
    at += 1
  }

  prove every node: Size {
    if @outline.is_within(node, top) and not @is_closed[node] { nodes.has(node) }
  } by {
    reaches_all(@outline, @is_closed, nodes, top, node)
  }

  nodes
}

// Returns a node's open children, in the order that they joined.
pub fn Shape.children(self, parent: Size) -> List<Size> {
  require parent < @parents.size
  claim result.all_distinct(node => node) and every node: Size {
    result.has(node)
      == (@parents.get(node) is some(some(above)) and above == parent and not @is_closed[node])
  }

  var nodes = List<Size>()
  if not @is_closed[parent] { @add_children(parent, edit nodes) }
  nodes
}

// Adds an open node's open children to a list, in the order that they joined.
inline fn Shape.add_children(self, parent: Size, edit nodes: List<Size>) {
  spec before = old nodes

  proved require parent < @parents.size, not @is_closed[parent]
  claim before.is_prefix_of(nodes)
  claim every j in before.size..nodes.size {
    0 < nodes[j] < @parents.size
      and @outline.parents[nodes[j]] == parent
      and not @is_closed[nodes[j]]
      and every i in before.size..j { nodes[i] != nodes[j] }
  }

  claim every child in 1..@parents.size {
    if @outline.parents[child] == parent and not @is_closed[child] {
      any i in before.size..nodes.size { nodes[i] == child }
    }
  }

  start = nodes.size
  var child = @kin[parent].youngest_child
  while child != root {
    spec chained = @arrivals.parents
    spec times = @arrivals.times

    invariant child == root or (child < @parents.size and chained[child] == parent)
    invariant every j in start..nodes.size {
      0 < nodes[j] < @parents.size
        and chained[nodes[j]] == parent
        and (child == root or times[child] < times[nodes[j]])
        and every i in start..j { nodes[i] != nodes[j] }
    }

    invariant every other in 1..@parents.size {
      if chained[other] == parent and (child == root or times[child] < times[other]) {
        any i in start..nodes.size { nodes[i] == other }
      }
    }

    nodes.push(child)
    child = @kin[child].older_sibling
  }

  nodes[start..].reverse()
}

// Returns `node`, its parent, and so on up to the root.
fn Shape.path_to_root(self, node: Size) -> List<Size> {
  require node < @parents.size
  claim is_path_to_root(@outline, result, node)

  var path: List<Size> = [node], at = node
  while @parents[at] is some(parent) {
    invariant at < @parents.size and path.has(at) and leads_up(@outline, path)
    invariant every below in path { @outline.is_within(below, at) }
    invariant every other: Size {
      @outline.is_within(node, other) == (path.has(other) or @outline.is_within(at, other))
    }

    prove every below in path { @outline.is_within(below, parent) } by {
      within_is_transitive(@outline, below, at, parent)
    }

    path.push(parent)
    at = parent
  }

  path
}

// The ancestors that a branch loses and gains in a move, or an amount in a rebooking. Those that it
// keeps are in neither list.
pub data Route { lost: List<Size>, gained: List<Size> }

// Whether `nodes` has just the ancestors that `from` doesn't share with `other`, once each. A node
// counts as its own ancestor here.
pub spec fn lists_only_above(tree: Outline, nodes: [Size], from: Int, other: Int) -> Bool {
  nodes.all_distinct(node => node)
    and every top: Size { nodes.has(top) == tree.is_only_above(top, from, other) }
}

pub spec fn Route.leads(self, tree: Outline, from: Int, to: Int) -> Bool {
  lists_only_above(tree, @lost, from, to) and lists_only_above(tree, @gained, to, from)
}

// How a node's total changes when this amount goes along the route.
pub spec fn Route.change_at(self, node: Size, amount: Int) -> Int {
  (if @gained.has(node) { amount } else { 0 }) - (if @lost.has(node) { amount } else { 0 })
}

// Returns the nodes whose totals change when something goes from one node to another.
pub fn Shape.route(self, from: Size, to: Size) -> Route {
  require from < @parents.size, to < @parents.size
  claim result.leads(@outline, from, to)

  @route_onto(from, to, @path_to_root(to))
}

// Does the same for a caller that already has the path up from `to`.
fn Shape.route_onto(self, from: Size, to: Size, take above_to: List<Size>) -> Route {
  require from < @parents.size, to < @parents.size
  proved require is_path_to_root(@outline, above_to, to)
  claim result.leads(@outline, from, to)

  route = without_common_end(@path_to_root(from), above_to)
  prove route.lost.all(top => not route.gained.has(top)) by {
    if not route.lost.is_empty() and not route.gained.is_empty() {
      b = route.gained[route.gained.size - 1]
      prove every top in route.lost { not route.gained.has(top) } by {
        within_is_transitive(@outline, from, top, b)
      }
    }
  }

  route
}

// Puts `branch` beneath `new_parent`. Returns none, and changes nothing, if that's in the branch.
pub fn Shape.move(edit self, branch: Size, new_parent: Size) -> Route? {
  spec was = old @outline

  require branch < @parents.size, new_parent < @parents.size
  require not @is_closed[branch], not @is_closed[new_parent]
  claim (result is none) == was.is_within(new_parent, branch)
  claim if result is none {
    identical(self, old self)
  } else {
    @parents == (old @parents).with_item_at(branch, new_parent)
  }

  claim @outline == was.moved(branch, new_parent) and @is_closed == old @is_closed
  claim if result is some(route) {
    lists_only_above(was, route.lost, was.parents[branch], new_parent)
      and lists_only_above(was, route.gained, new_parent, was.parents[branch])
  }

  // The grand total is never among those that a move changes.
  claim if result is some(route) { not route.lost.has(root) and not route.gained.has(root) }

  above_new = @path_to_root(new_parent)
  if above_new.has(branch) { return none }

  old_parent = @parents[branch] else panic("the root is on every path")
  route = @route_onto(old_parent, new_parent, above_new)
  disown(edit @kin, old_parent, branch)
  prove are_chained(@kin, @arrivals.parents.with_item_at(branch, -1), @arrivals.times)
  adopt(edit @kin, new_parent, branch)
  @arrivals = proof_only(@arrivals.after(branch, new_parent))
  @parents[branch] = new_parent
  @outline = proof_only(@outline.moved(branch, new_parent))
  route
}

// Closes an open node and everything beneath it.
pub fn Shape.close(edit self, top: Size) {
  spec was_closed = old @is_closed

  require top < @parents.size, not @is_closed[top]
  claim @outline == old @outline and top != root
  claim every node, is_closed in @is_closed {
    is_closed == (was_closed[node] or @outline.is_within(node, top))
  }

  parent = @parents[top] else panic("the root never closes")
  nodes = @branch(top)
  for at, node in nodes {
    invariant @is_closed.size == was_closed.size and every other, is_closed in @is_closed {
      is_closed == (was_closed[other] or any i in 0..at { nodes[i] == other })
    }

    @is_closed[node] = true
  }

  prove every node, is_closed in @is_closed {
    is_closed == (was_closed[node] or @outline.is_within(node, top))
  } by {
    prove nodes.has(node) == any i in 0..nodes.size { nodes[i] == node }
  }

  disown(edit @kin, parent, top)
  @arrivals = proof_only(Arrivals { ..@arrivals, parents: @arrivals.parents.with_item_at(top, -1) })
}

fn without_common_end(take old_path: List<Size>, take new_path: List<Size>) -> Route {
  claim result.lost.is_prefix_of(old_path) and result.gained.is_prefix_of(new_path)
  claim old_path[result.lost.size..] == new_path[result.gained.size..]
  claim result.lost.is_empty() or result.lost.last() != result.gained.last()

  var lost = old_path, gained = new_path
  while not lost.is_empty() and lost.last() == gained.last() {
    _ = lost.pop()
    _ = gained.pop()
  }

  Route { lost, gained }
}

fn adopt(edit kin: [Kin], parent: Size, child: Size) {
  older = replace(edit kin[parent].youngest_child, child)
  kin[child].older_sibling = older
  kin[child].younger_sibling = root
  if older != root { kin[older].younger_sibling = child }
}

fn disown(edit kin: [Kin], parent: Size, child: Size) {
  Kin { older_sibling: older, younger_sibling: younger, .. } = kin[child]
  if older != root { kin[older].younger_sibling = younger }
  if younger != root {
    kin[younger].older_sibling = older
  } else {
    kin[parent].youngest_child = older
  }
}
