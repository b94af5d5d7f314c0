// Divides the error allowance among the nodes.

import ./shape { Shape, root }

pub type Allowance = Int where it >= 0

// Returns each node's share. The root has nobody to hold changes back from, so it needs none.
//
// A node's share goes by the square root of the size of its branch. If the leaves are equally busy,
// that's the division that has changes climb the fewest times in all.
pub fn divide(allowance: Allowance, shape: Shape) -> List<Allowance> {
  claim result.sum() <= allowance
  claim result.size == shape.size() and result[root] == 0

  var weights = List<Size>()
  weigh(edit weights, shape, shape.branch(root))
  in_proportion(allowance, weights)
}

// Gives a weight to each of `nodes`, which are listed with parents first. Takes no time for others.
fn weigh(edit weights: List<Size>, shape: Shape, nodes: [Size]) {
  claim weights.size == max(old weights.size, shape.size()) and weights[root] == 0

  weights.grow_to(shape.size(), 1)
  for node in nodes { weights[node] = 1 }
  for node in reverse nodes {
    // By now its children have all added the sizes of their branches to it.
    if shape.parent(node) is some(parent) { weights[parent] += weights[node] }
    weights[node] = weights[node].isqrt()
  }

  weights[root] = 0
}

// Keeps the shares fair as a tree grows and shrinks.
//
// Dividing the allowance again takes a step for each node. So each division sets aside some spare
// shares for the nodes that will open, and the next is only due when those have run out, or about
// as much has closed. A tree starts with none, so one that never changes uses its whole allowance.
pub type Budget {
  pub readonly allowance: Allowance,
  pub readonly spares: List<Allowance> = [],
  // Each node's weight at the last division.
  weights: List<Size> = [],
  // How much more weight may close before its shares have to go to the other nodes.
  leeway: Int = 0,
}

// More spares would take more from the shares in use, and fewer would make divisions more frequent.
const nodes_per_spare = 8

pub fn Budget.new(allowance: Allowance) -> Budget { Budget { allowance } }

// Returns a new share for each of `nodes`, which are all the open ones, with parents first.
pub fn Budget.divide(edit self, shape: Shape, nodes: [Size]) -> List<Allowance> {
  claim result.sum() + @spares.sum() <= @allowance and @allowance == old @allowance
  claim result.size == nodes.size and not @spares.is_empty()

  weigh(edit @weights, shape, nodes)
  var weights = nodes.map(node => @weights[node])
  @leeway = weights.sum() / nodes_per_spare
  weights.grow_by(nodes.size / nodes_per_spare + 1, 1)
  var parts = in_proportion(@allowance, weights)
  @spares = parts.split_off(nodes.size)
  parts
}

// Returns the share of a node that's opening, or none if a division is due first.
pub fn Budget.take_spare(edit self) -> Allowance? {
  claim (result else 0) + @spares.sum() == (old @spares).sum() and @allowance == old @allowance

  @spares.pop()
}

// Notes that these nodes have closed. Returns whether a division is due.
pub fn Budget.give_back(edit self, nodes: [Size]) -> Bool {
  claim @spares == old @spares and @allowance == old @allowance

  // A node that has opened since the last division has a room's share.
  @leeway -= nodes.sum(node => @weights.get(node) else 1)
  @leeway < 0
}

// Rounds each part down, so that the parts never add up to more than the allowance.
fn in_proportion(allowance: Allowance, weights: [Size]) -> List<Allowance> {
  claim result.sum() <= allowance
  claim result.size == weights.size
  claim every at, weight in weights {
    if weight == 0 { result[at] == 0 }
  }

  whole = weights.sum()
  var parts = List<Allowance>()
  for at, weight in weights {
    invariant parts.sum() * whole <= allowance * weights[..at].sum()

    parts.push(if whole == 0 { 0 } else { Int(i128(allowance) * weight / whole) })
  }

  parts
}
