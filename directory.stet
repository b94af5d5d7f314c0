// The one record of where each node is. It puts moves in order, and lets one go ahead at a time.
// Quick reads never need it, and a report only does if it runs into a move.

import ./counter { MoveNumber }
import ./shape { Shape }

// All that a thread needs to finish a move. Nodes are given by their keys. `lost` and `gained` are
// the ancestors that the branch loses and gains.
pub data Move {
  number: MoveNumber,
  branch: Size,
  new_parent: Size,
  lost: List<Size>,
  gained: List<Size>,
}

// The answer to a request for a move. One that's `behind` another has to be made again after it.
pub type Turn = begun(Move) | behind(Move) | already_there | refused

// `keys` has the key of each node's counter. `shape` is as it will be after `current_move`.
pub type Directory {
  shape: Shape,
  keys: List<Size>,
  last_move: MoveNumber = 0,
  pub readonly current_move: Move? = none,
}

pub fn Directory.new(take shape: Shape, take keys: List<Size>) -> Directory {
  Directory { shape, keys }
}

pub fn Directory.has(self, node: Size, key: Size) -> Bool { @keys.get(node) == key }

// Returns the number and the key of a node's parent.
pub fn Directory.parent(self, node: Size) -> (Size, Size)? {
  parent = try @shape.parent(node)
  (parent, @keys[parent])
}

// Returns the keys of `top` and every node beneath it, with each parent before its children.
pub fn Directory.branch(self, top: Size) -> List<Size> { @keys_of(@shape.branch(top)) }

pub fn Directory.begin_move(edit self, branch: Size, new_parent: Size) -> Turn {
  if @current_move is some(earlier) { return :behind(earlier) }

  // A move's steps rely on the old parent and the new one being different nodes.
  if @shape.parent(branch) == new_parent { return :already_there }

  route = @shape.move(branch, new_parent) else return :refused
  @last_move += 1
  move = Move {
    number: @last_move,
    branch: @keys[branch],
    new_parent: @keys[new_parent],
    lost: @keys_of(route.lost),
    gained: @keys_of(route.gained),
  }

  @current_move = move
  :begun(move)
}

// Each thread that helped with a move calls this, perhaps after the next one has begun.
pub fn Directory.end_move(edit self, number: MoveNumber) {
  if number == @last_move { @current_move = none }
}

fn Directory.keys_of(self, nodes: [Size]) -> List<Size> { nodes.map(node => @keys[node]) }
