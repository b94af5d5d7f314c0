// Says which node is beneath which. Nodes are numbered from 0, which is the root.

import ./outline { Outline, within_is_transitive }

pub const root = outline.root

// A node's children are chained from the one that joined last. The root, which is nobody's child,
// stands for the end of a chain.
type Kin { youngest_child: Size = root, older_sibling: Size = root, younger_sibling: Size = root }

pub type Shape { parents: List<Size?>, kin: List<Kin>, pub readonly outline: ProofOnly<Outline> }
  // The parents are an outline's, so following them from any node leads to the root.
  claim @parents.size == @outline.size() and @parents[root] is none
  claim every node in 1..@parents.size {
    @parents[node] is some(parent) and parent == @outline.parents[node]
  }

pub fn Shape.new() -> Shape {
  Shape { parents: [none], kin: [Kin {}], outline: proof_only(Outline.only_root()) }
}

pub fn Shape.size(self) -> Size { @parents.size }

pub fn Shape.parent(self, node: Size) -> Size? { @parents[node] }

// Adds a node beneath `parent`, and returns its number.
pub fn Shape.add(edit self, parent: Size) -> Size {
  require parent < @parents.size
  claim result == old @parents.size and @outline == (old @outline).with_child(parent)

  node = @parents.size
  @parents.push(parent)
  @outline = proof_only(@outline.with_child(parent))
  @kin.push(Kin {})
  adopt(edit @kin, parent, node)
  node
}

// Returns `top` and every node beneath it, with each parent before its children.
pub fn Shape.branch(self, top: Size) -> List<Size> {
  var nodes: List<Size> = [top], at = 0
  while at < nodes.size {
    start = nodes.size
    var child = @kin[nodes[at]].youngest_child
    while child != root {
      nodes.push(child)
      child = @kin[child].older_sibling
    }

    nodes[start..].reverse()
    at += 1
  }

  nodes
}

// Whether each node in a list is strictly beneath all of those that come after it.
spec fn leads_up(tree: Outline, path: [Size]) -> Bool {
  every j in 0..path.size {
    every i in 0..j { path[i] != path[j] and tree.is_within(path[i], path[j]) }
  }
}

// Returns `node`, its parent, and so on up to the root.
fn Shape.path_to_root(self, node: Size) -> List<Size> {
  require node < @parents.size
  claim every other: Size { result.has(other) == @outline.is_within(node, other) }
  claim leads_up(@outline, result)

  var path: List<Size> = [node], at = node
  while @parents[at] is some(parent) {
    invariant at < @parents.size and path.has(at) and leads_up(@outline, path)
    invariant every below in path { @outline.is_within(below, at) }
    invariant every other: Size {
      @outline.is_within(node, other) == (path.has(other) or @outline.is_within(at, other))
    }

    prove every below in path { @outline.is_within(below, parent) } by {
      within_is_transitive(@outline, below, at, parent)
    }

    path.push(parent)
    at = parent
  }

  path
}

// The ancestors that a branch loses and gains in a move. Those that it keeps are in neither list.
pub data Route { lost: List<Size>, gained: List<Size> }

// Whether `nodes` has just the ancestors that `from` doesn't share with `other`, once each. A node
// counts as its own ancestor here.
pub spec fn lists_only_above(tree: Outline, nodes: [Size], from: Int, other: Int) -> Bool {
  nodes.all_distinct(node => node)
    and every top: Size { nodes.has(top) == tree.is_only_above(top, from, other) }
}

// Puts `branch` beneath `new_parent`. Returns none, and changes nothing, if that's in the branch.
pub fn Shape.move(edit self, branch: Size, new_parent: Size) -> Route? {
  spec was = old @outline

  require branch < @parents.size, new_parent < @parents.size
  claim (result is none) == was.is_within(new_parent, branch)
  claim if result is none {
    identical(self, old self)
  } else {
    @parents == (old @parents).with_item_at(branch, new_parent)
  }

  claim @outline == was.moved(branch, new_parent)
  claim if result is some(route) {
    lists_only_above(was, route.lost, was.parents[branch], new_parent)
      and lists_only_above(was, route.gained, new_parent, was.parents[branch])
  }

  // The grand total is never among those that a move changes.
  claim if result is some(route) { not route.lost.has(root) and not route.gained.has(root) }

  above_new = @path_to_root(new_parent)
  if above_new.has(branch) { return none }

  old_parent = @parents[branch] else panic("the root is on every path")
  route = without_common_end(@path_to_root(old_parent), above_new)
  prove route.lost.all(top => not route.gained.has(top)) by {
    if not route.lost.is_empty() and not route.gained.is_empty() {
      a = route.lost[route.lost.size - 1]
      b = route.gained[route.gained.size - 1]
      prove every top in route.lost { not route.gained.has(top) } by {
        prove was.is_within(top, a) and was.is_within(top, b)
        within_is_transitive(was, new_parent, top, a)
        within_is_transitive(was, old_parent, top, b)
        prove route.gained.has(a) and route.lost.has(b)
        prove was.is_within(a, b) and was.is_within(b, a)
      }
    }
  }

  disown(edit @kin, old_parent, branch)
  adopt(edit @kin, new_parent, branch)
  @parents[branch] = new_parent
  @outline = proof_only(@outline.moved(branch, new_parent))
  route
}

fn without_common_end(take old_path: List<Size>, take new_path: List<Size>) -> Route {
  claim result.lost.is_prefix_of(old_path) and result.gained.is_prefix_of(new_path)
  claim old_path[result.lost.size..] == new_path[result.gained.size..]
  claim result.lost.is_empty() or result.lost.last() != result.gained.last()

  spec (whole_old, whole_new) = (old_path, new_path)
  var lost = old_path, gained = new_path
  while not lost.is_empty() and lost.last() == gained.last() {
    invariant lost.is_prefix_of(whole_old) and gained.is_prefix_of(whole_new)
    invariant whole_old[lost.size..] == whole_new[gained.size..]

    _ = lost.pop()
    _ = gained.pop()
  }

  Route { lost, gained }
}

fn adopt(edit kin: [Kin], parent: Size, child: Size) {
  older = replace(edit kin[parent].youngest_child, child)
  kin[child].older_sibling = older
  kin[child].younger_sibling = root
  if older != root { kin[older].younger_sibling = child }
}

fn disown(edit kin: [Kin], parent: Size, child: Size) {
  Kin { older_sibling: older, younger_sibling: younger, .. } = kin[child]
  if older != root { kin[older].younger_sibling = younger }
  if younger != root {
    kin[younger].older_sibling = older
  } else {
    kin[parent].youngest_child = older
  }
}
