// The one record of where each node is. Reports and quick reads don't need it.

import ./shape { Shape }

// `keys` has the key of each node's counter.
pub type Directory { shape: Shape, keys: List<Size> }

pub fn Directory.new(take shape: Shape, take keys: List<Size>) -> Directory {
  Directory { shape, keys }
}

pub fn Directory.has(self, node: Size, key: Size) -> Bool { @keys.get(node) == key }

// Returns the keys of `top` and every node beneath it, with each parent before its children.
pub fn Directory.branch(self, top: Size) -> List<Size> { @keys_of(@shape.branch(top)) }

fn Directory.keys_of(self, nodes: [Size]) -> List<Size> { nodes.map(node => @keys[node]) }
