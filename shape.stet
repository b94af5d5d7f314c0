// Says which node is beneath which. Nodes are numbered from 0, which is the root.

pub const root = 0

// A node's rank is above its parent's, which is how the proofs know that there's no cycle.
spec data Ranks { of: List<Int> }

// A node's children are chained from the one that joined last. The root, which is nobody's child,
// stands for the end of a chain.
type Kin { youngest_child: Size = root, older_sibling: Size = root, younger_sibling: Size = root }

pub type Shape { parents: List<Size?>, kin: List<Kin>, ranks: ProofOnly<Ranks> }
  // Following parents from any node leads to the root.
  claim @parents.size > 0 and @ranks.of.size == @parents.size and @parents[root] is none
  claim every node in 0..@parents.size {
    @ranks.of[node] >= 0 and match @parents[node] {
      some(parent) => parent < @parents.size and @ranks.of[parent] < @ranks.of[node]
      none => node == root
    }
  }

// Whether `node` is `branch`, or is somewhere beneath it.
spec fn Shape.is_within(self, node: Int, branch: Int) -> Bool {
  require 0 <= node < @parents.size
  decreases @ranks.of[node]

  node == branch or (@parents[node] is some(parent) and @is_within(parent, branch))
}

pub fn Shape.new() -> Shape {
  Shape { parents: [none], kin: [Kin {}], ranks: proof_only(Ranks { of: [0] }) }
}

pub fn Shape.size(self) -> Size { @parents.size }

pub fn Shape.parent(self, node: Size) -> Size? { @parents[node] }

// Adds a node beneath `parent`, and returns its number.
pub fn Shape.add(edit self, parent: Size) -> Size {
  require parent < @parents.size

  node = @parents.size
  @parents.push(parent)
  @ranks = proof_only(Ranks { of: @ranks.of + [@ranks.of[parent] + 1] })
  @kin.push(Kin {})
  adopt(edit @kin, parent, node)
  node
}

// Returns `top` and every node beneath it, with each parent before its children.
pub fn Shape.branch(self, top: Size) -> List<Size> {
  var nodes: List<Size> = [top], at = 0
  while at < nodes.size {
    start = nodes.size
    var child = @kin[nodes[at]].youngest_child
    while child != root {
      nodes.push(child)
      child = @kin[child].older_sibling
    }

    nodes[start..].reverse()
    at += 1
  }

  nodes
}

// Returns `node`, its parent, and so on up to the root.
fn Shape.path_to_root(self, node: Size) -> List<Size> {
  require node < @parents.size
  claim every other: Size { result.has(other) == @is_within(node, other) }
  claim result.has(node)
  claim every other in result {
    other < @parents.size and if @parents[other] is some(parent) { result.has(parent) }
  }

  var path: List<Size> = [node], at = node
  while @parents[at] is some(parent) {
    invariant at < @parents.size and path.has(at) and path.has(node)
    invariant every other: Size {
      @is_within(node, other) == (path.has(other) or @is_within(at, other))
    }

    invariant every other in path {
      other < @parents.size
        and (other == at or if @parents[other] is some(above) { path.has(above) })
    }

    path.push(parent)
    at = parent
  }

  path
}

// The ancestors that a branch loses and gains in a move. Those that it keeps are in neither list.
pub data Route { lost: List<Size>, gained: List<Size> }

// Puts `branch` beneath `new_parent`. Returns none, and changes nothing, if that's in the branch.
pub fn Shape.move(edit self, branch: Size, new_parent: Size) -> Route? {
  require branch < @parents.size, new_parent < @parents.size
  claim (result is none) == (old self).is_within(new_parent, branch)
  claim if result is none {
    identical(self, old self)
  } else {
    @parents == (old @parents).with_item_at(branch, new_parent)
  }

  var gained = @path_to_root(new_parent)
  if gained.has(branch) { return none }

  // The new parent and its ancestors keep their ranks, and every other node's goes above them.
  spec lift = @ranks.of[new_parent] + 1
  spec new_ranks = range_list(0, @parents.size)
    .map(node => @ranks.of[node] + if gained.has(node) { 0 } else { lift })

  old_parent = @parents[branch] else panic("the root is on every path")
  var lost = @path_to_root(old_parent)
  while not lost.is_empty() and lost.last() == gained.last() {
    _ = lost.pop()
    _ = gained.pop()
  }

  disown(edit @kin, old_parent, branch)
  adopt(edit @kin, new_parent, branch)
  @parents[branch] = new_parent
  @ranks = proof_only(Ranks { of: new_ranks })
  Route { lost, gained }
}

fn adopt(edit kin: [Kin], parent: Size, child: Size) {
  older = replace(edit kin[parent].youngest_child, child)
  kin[child].older_sibling = older
  kin[child].younger_sibling = root
  if older != root { kin[older].younger_sibling = child }
}

fn disown(edit kin: [Kin], parent: Size, child: Size) {
  Kin { older_sibling: older, younger_sibling: younger, .. } = kin[child]
  if older != root { kin[older].younger_sibling = younger }
  if younger != root {
    kin[younger].older_sibling = older
  } else {
    kin[parent].youngest_child = older
  }
}
