// Terms and lemmas for the proofs in shape.stet.

part of shape

// When each node joined its parent, by a clock that ticks at each add and move. The top of a
// closed branch has left its parent's chain, so here its parent is -1.
spec data Arrivals { parents: List<Int>, times: List<Int>, now: Int }

spec fn Arrivals.after(self, node: Int, parent: Int) -> Arrivals {
  require 0 <= node <= @times.size, @parents.size == @times.size

  times = if node < @times.size { @times.with_item_at(node, @now) } else { @times + [@now] }
  parents = if node < @times.size {
    @parents.with_item_at(node, parent)
  } else {
    @parents + [parent]
  }

  Arrivals { parents, times, now: @now + 1 }
}

// Whether each node's chain has just its children, in the order that they joined. A child whose
// parent is given as -1 is in no chain.
spec fn are_chained(kin: [Kin], parents: [Int], times: [Int]) -> Bool {
  kin.size == parents.size
    and times.size == parents.size
    and (every node in 0..kin.size {
      youngest = kin[node].youngest_child
      youngest == root or (parents.get(youngest) == node and kin[youngest].younger_sibling == root)
    })
    and every child in 1..kin.size {
      parents[child] == -1 or is_in_place(kin, parents, times, child)
    }
}

// Whether a child is in its parent's chain, with no sibling left out next to it.
inline spec fn is_in_place(kin: [Kin], parents: [Int], times: [Int], child: Int) -> Bool {
  require 0 <= child < kin.size, kin.size == parents.size, kin.size == times.size

  parent = parents[child]
  youngest = kin.get(parent)?.youngest_child else root
  Kin { older_sibling: older, younger_sibling: younger, .. } = kin[child]
  root < youngest < kin.size
    and times[child] <= times[youngest]
    and (older == root
      or (parents.get(older) == parent
        and times[older] < times[child]
        and kin[older].younger_sibling == child))
    and (if younger == root {
      youngest == child
    } else {
      parents.get(younger) == parent and kin[younger].older_sibling == child
    })
    and every other in 1..kin.size {
      if parents[other] == parent and other != child and times[other] <= times[child] {
        older != root and times[other] <= times[older]
      }
    }
}

// A list that has `top`, and the open children of all that it has, has the branch's open nodes.
proof fn reaches_all(tree: Outline, is_closed: [Bool], nodes: [Int], top: Int, node: Int) {
  require is_closed_downward(tree, is_closed)
  require nodes.has(top), tree.is_within(node, top), not is_closed[node]
  require every child in 1..tree.size() {
    if any parent in nodes { parent == tree.parents[child] } {
      nodes.has(child) or is_closed[child]
    }
  }

  decreases tree.ranks[node]
  claim nodes.has(node)

  if node != top { reaches_all(tree, is_closed, nodes, top, tree.parents[node]) }
}

// Whether each node in a list is strictly beneath all of those that come after it.
spec fn leads_up(tree: Outline, path: [Size]) -> Bool {
  every j in 0..path.size {
    every i in 0..j { path[i] != path[j] and tree.is_within(path[i], path[j]) }
  }
}

spec fn is_path_to_root(tree: Outline, path: [Size], node: Int) -> Bool {
  leads_up(tree, path) and every other: Size { path.has(other) == tree.is_within(node, other) }
}

spec fn is_among(nodes: [Size], node: Int) -> Bool {
  any each in nodes { each == node }
}

proof fn sum_by_members(nodes: [Size], counts: [Int]) {
  require nodes.all_distinct(node => node), every node in nodes { 0 <= node < counts.size }
  claim nodes.sum(node => counts.get(node) else 0)
    == range_list(0, counts.size).sum(node => if is_among(nodes, node) { counts[node] } else { 0 })

  if nodes.last() is some(last) {
    rest = nodes[..nodes.size - 1]
    sum_by_members(rest, counts)
    sum_differs_at(
      range_list(0, counts.size),
      last,
      node => if is_among(nodes, node) { counts[node] } else { 0 },
      node => if is_among(rest, node) { counts[node] } else { 0 },
    )
  }
}
