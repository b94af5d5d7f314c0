// Divides the error allowance among the nodes.

import ./shape { Shape, root }

pub type Allowance = Int where it >= 0

// Returns each node's share. The root has nobody to hold changes back from, so it needs none.
//
// A node's share goes by the square root of the size of its branch. If the leaves are equally busy,
// that's the division that has changes climb the fewest times in all.
pub fn divide(allowance: Allowance, shape: Shape) -> List<Allowance> {
  claim result.sum() <= allowance
  claim result.size == shape.size() and result[root] == 0

  var weights: List<Size> = branch_sizes(shape).map(size => size.isqrt())
  weights[root] = 0
  in_proportion(allowance, weights)
}

fn branch_sizes(shape: Shape) -> List<Size> {
  claim result.size == shape.size()

  var sizes = List<Size>.filled(shape.size(), 1)
  for node in reverse shape.branch(root) {
    if shape.parent(node) is some(parent) { sizes[parent] += sizes[node] }
  }

  sizes
}

// Rounds each part down, so that the parts never add up to more than the allowance.
fn in_proportion(allowance: Allowance, weights: [Size]) -> List<Allowance> {
  claim result.sum() <= allowance
  claim result.size == weights.size
  claim every at, weight in weights {
    if weight == 0 { result[at] == 0 }
  }

  whole = weights.sum()
  var parts = List<Allowance>()
  for at, weight in weights {
    invariant parts.sum() * whole <= allowance * weights[..at].sum()

    parts.push(if whole == 0 { 0 } else { Int(i128(allowance) * weight / whole) })
  }

  parts
}
