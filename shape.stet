// Says which node is beneath which. Nodes are numbered from 0, which is the root.

pub const root = 0

pub type Shape { parents: List<Size?>, children: List<List<Size>> }

pub fn Shape.new() -> Shape { Shape { parents: [none], children: [[]] } }

pub fn Shape.size(self) -> Size { @parents.size }

pub fn Shape.parent(self, node: Size) -> Size? { @parents[node] }

// Adds a node beneath `parent`, and returns its number.
pub fn Shape.add(edit self, parent: Size) -> Size {
  require parent < @parents.size

  node = @parents.size
  @parents.push(parent)
  @children.push([])
  @children[parent].push(node)
  node
}

// Returns `top` and every node beneath it, with each parent before its children.
pub fn Shape.branch(self, top: Size) -> List<Size> {
  var nodes: List<Size> = [top], at = 0
  while at < nodes.size {
    nodes.extend(@children[nodes[at]])
    at += 1
  }

  nodes
}
