// Says which node is beneath which. Nodes are numbered from 0, which is the root.

pub const root = 0

pub type Shape { parents: List<Size?>, children: List<List<Size>> }

pub fn Shape.new() -> Shape { Shape { parents: [none], children: [[]] } }

pub fn Shape.size(self) -> Size { @parents.size }

pub fn Shape.parent(self, node: Size) -> Size? { @parents[node] }

// Adds a node beneath `parent`, and returns its number.
pub fn Shape.add(edit self, parent: Size) -> Size {
  require parent < @parents.size

  node = @parents.size
  @parents.push(parent)
  @children.push([])
  @children[parent].push(node)
  node
}

// Returns `top` and every node beneath it, with each parent before its children.
pub fn Shape.branch(self, top: Size) -> List<Size> {
  var nodes: List<Size> = [top], at = 0
  while at < nodes.size {
    nodes.extend(@children[nodes[at]])
    at += 1
  }

  nodes
}

// Returns `node`, its parent, and so on up to the root.
fn Shape.path_to_root(self, node: Size) -> List<Size> {
  var path: List<Size> = [node], at = node
  while @parents[at] is some(parent) {
    path.push(parent)
    at = parent
  }

  path
}

// The ancestors that a branch loses and gains in a move. Those that it keeps are in neither list.
pub data Route { lost: List<Size>, gained: List<Size> }

// Puts `branch` beneath `new_parent`. Returns none, and changes nothing, if that's in the branch.
pub fn Shape.move(edit self, branch: Size, new_parent: Size) -> Route? {
  require branch < @parents.size, new_parent < @parents.size

  var gained = @path_to_root(new_parent)
  if gained.has(branch) { return none }

  old_parent = @parents[branch] else panic("the root is on every path")
  var lost = @path_to_root(old_parent)
  while not lost.is_empty() and lost.last() == gained.last() {
    _ = lost.pop()
    _ = gained.pop()
  }

  @children[old_parent].retain(child => child != branch)
  @children[new_parent].push(branch)
  @parents[branch] = new_parent
  Route { lost, gained }
}
