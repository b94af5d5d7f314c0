// Adds up what the desks have posted, so that a quick total needs only one lock, and only reads.
//
// A move takes effect here as it begins, all at once. The desks learn of it one at a time, and
// until one has, its changes climb the old way. So the board moves those too, as they're posted.

import ./desk { Entry, Posting }
import ./directory { Move, Node }

// `own` is the part of `total` that was reported at the node itself.
type Sums { total: i128 = 0, own: i128 = 0 }

// `entry_counts` has the number of each desk's entries that have been added.
pub type Board { sums: List<Sums>, entry_counts: List<Size>, last_move: Move? = none }

pub fn Board.new(nodes: Size, desks: Size) -> Board {
  Board { sums: List.filled(nodes, Sums {}), entry_counts: List.filled(desks, Size(0)) }
}

pub fn Board.desk_count(self) -> Size { @entry_counts.size }

pub fn Board.total(self, node: Node) -> i128 { @sums[node.number].total }

// The sum of the reports that were made at these nodes themselves.
pub fn Board.own_total(self, nodes: [Size]) -> i128 { nodes.sum(node => @sums[node].own) }

// Adds the entries that are new, so it does no harm if a posting comes twice, or late.
pub fn Board.post(edit self, desk: Size, posting: Posting) {
  if posting.end() <= @entry_counts[desk] { return }
  for entry in posting.entries[@entry_counts[desk] - posting.first..] { @add(entry) }
  @entry_counts[desk] = posting.end()
}

// Every desk has to have made the move before this one, and posted what it had logged by then.
pub fn Board.begin_move(edit self, take move: Move) {
  shift(edit @sums, move, @total(move.branch))
  @last_move = move
}

fn Board.add(edit self, entry: Entry) {
  @sums[entry.node].total += entry.passed
  @sums[entry.node].own += entry.own
  if @last_move is some(move)
      and entry.after_move < move.number
      and entry.node == move.branch.number {
    shift(edit @sums, move, entry.passed)
  }
}

// Takes an amount from the ancestors that a branch loses, and gives it to those that it gains.
fn shift(edit sums: [Sums], move: Move, amount: i128) {
  for node in move.lost { sums[node.number].total -= amount }
  for node in move.gained { sums[node.number].total += amount }
}
