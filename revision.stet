// The changes to a tree, other than reports, that take many steps. Any thread can make those, so a
// revision has all that's needed to finish it.

part proofs/revision

import ./node { Node }
import ./outline { Outline, max_nodes, root, total_after_move }
import ./shape { Shape, lists_only_above, lists_open }
import ./shares { Allowance }

// Revisions are numbered from 1, in the order that they're made. 0 stands for the tree's start.
pub type RevisionNumber = Size

// Each thread that meets a revision gets a copy of it, so a list of a whole branch has to be
// Frozen.
pub type Revision =
  | move(Move)
  | opening(Opening)
  | closing(Closing)
  | division(Division)
  | rebooking(Rebooking)

pub fn Revision.number(self) -> RevisionNumber {
  match self {
    :move(move) => move.number
    :opening(opening) => opening.number
    :closing(closing) => closing.number
    :division(division) => division.number
    :rebooking(rebooking) => rebooking.number
  }
}

// `lost` and `gained` are the ancestors that the branch loses and gains.
pub data Move {
  number: RevisionNumber,
  branch: Node,
  new_parent: Node,
  lost: List<Node>,
  gained: List<Node>,
}

pub data Opening { number: RevisionNumber, node: Node, parent: Node, share: Allowance }

// A branch's open nodes, with parents before their children, and the sum of their adjustments.
pub data Branch { nodes: List<Size>, adjustment: i128 }

// `keys` has the keys of the branch's nodes.
pub data Closing { number: RevisionNumber, branch: Frozen<Branch>, keys: Frozen<List<Size>> }

// A new share for each open node. Parents are listed before their children.
pub data Division {
  number: RevisionNumber,
  nodes: Frozen<List<Node>>,
  shares: Frozen<List<Allowance>>,
}

// A rebooking is only a revision on a tree without `threads`. The quick totals of the `lost` nodes
// have to fall by the amount, and those of the `gained` ones to rise.
pub data Rebooking { number: RevisionNumber, amount: Int, lost: List<Node>, gained: List<Node> }
