// Adds up what the desks have posted, so that a quick total needs only one lock, and only reads.
//
// A move takes effect here as it begins, all at once. The desks learn of it one at a time, and
// until one has, its changes climb the old way. So the board moves those too, as they're posted.

import ./logbook { Batch, Entry, Logbook, own_in, passed_in }
import ./node { Node }
import ./outline { root }
import ./revision { Move }
import ./shape { Route }

// `own` is the part of `total` that was reported at the node itself.
pub data Sums { total: i128 = 0, own: i128 = 0 }

// `entry_counts` has the number of each desk's entries that have been added.
pub type Board {
  pub readonly sums: List<Sums>,
  pub readonly entry_counts: List<Size>,
  pub readonly last_move: Move? = none,
}
  claim if @last_move is some(move) { move.is_well_formed() }
  claim every method except [add_node] { @sums.size == old @sums.size }

// What some entries add to a node's total, if `last_move` was the last to begin.
pub spec fn credit(entries: [Entry], node: Int, last_move: Move?) -> Int {
  passed_in(entries, node)
    + if last_move is some(move) { move.change_at(node, left_behind(entries, move)) } else { 0 }
}

// What climbed out of a branch at a desk that hadn't yet heard of its move.
pub spec fn left_behind(entries: [Entry], move: Move) -> Int {
  entries.sum(entry => if entry.after_revision < move.number and entry.node == move.branch.number {
    entry.passed
  } else {
    0
  })
}

pub fn Board.new(nodes: Size, desks: Size) -> Board {
  Board { sums: List.filled(nodes, Sums {}), entry_counts: List.filled(desks, Size(0)) }
}

pub fn Board.total(self, node: Node) -> i128 { @sums[node.number].total }

// The sum of the reports that were made at these nodes themselves.
pub fn Board.own_total(self, nodes: [Size]) -> i128 { nodes.sum(node => @sums[node].own) }

// Adds the entries that are new, so it does no harm if a log comes twice, or late.
pub fn Board.post(edit self, desk: Size, log: Logbook) {
  spec was = old self
  spec count = was.entry_counts[desk]
  spec end = log.first + log.entries.size

  require log.first <= @entry_counts[desk]
  claim @last_move == was.last_move
  claim if end <= count {
    identical(self, was)
  } else {
    @entry_counts[desk] == end
      and @entry_counts == was.entry_counts.with_item_at(desk, @entry_counts[desk])
      and @has_added(was, log.entries[count - log.first..])
  }

  if log.end() <= @entry_counts[desk] { return }
  for run in log.frozen {
    // Each batch takes the count further along the log's entries, or leaves it as it is.
    invariant @has_posted_part(was, desk, log)

    if run.end <= @entry_counts[desk] { continue }
    for batch in run.batches {
      spec before = self
      @add_batch(desk, batch)
      proof batch_extends_part(was, before, self, desk, log, batch)
    }
  }

  spec before = self
  @add_batch(desk, log.rest)
  proof batch_extends_part(was, before, self, desk, log, log.rest)
}

// Whether just the log's next entries have been added, as far as the desk's count now says.
spec fn Board.has_posted_part(self, was: Board, desk: Size, log: Logbook) -> Bool {
  @entry_counts.get(desk) is some(end)
    and was.entry_counts.get(desk) is some(start)
    and log.first <= start <= end <= log.first + log.entries.size
    and @entry_counts == was.entry_counts.with_item_at(desk, end)
    and @last_move == was.last_move
    and @has_added(was, log.entries[start - log.first..end - log.first])
}

spec fn Board.has_added_batch(self, was: Board, desk: Size, batch: Batch) -> Bool {
  start = was.entry_counts.get(desk) else return false
  if batch.first + batch.entries.size <= start { return identical(self, was) }

  batch.first <= start
    and @entry_counts.get(desk) is some(end)
    and end == batch.first + batch.entries.size
    and @entry_counts == was.entry_counts.with_item_at(desk, end)
    and @last_move == was.last_move
    and @has_added(was, batch.entries[start - batch.first..])
}

proof fn batch_extends_part(
  was: Board,
  before: Board,
  after: Board,
  desk: Size,
  log: Logbook,
  batch: Batch,
) {
  require before.has_posted_part(was, desk, log), after.has_added_batch(before, desk, batch)
  require batch.is_part_of(log.first, log.entries)
  claim after.has_posted_part(was, desk, log)

  (start, middle, end) =
    (was.entry_counts[desk], before.entry_counts[desk], after.entry_counts[desk])
  if end > middle {
    prove log.entries[start - log.first..end - log.first]
      == log.entries[start - log.first..middle - log.first] + batch.entries[middle - batch.first..]
  }
}

fn Board.add_batch(edit self, desk: Size, batch: Batch) {
  claim @has_added_batch(old self, desk, batch)

  if batch.end() <= @entry_counts[desk] { return }
  for entry in batch.entries[@entry_counts[desk] - batch.first..] { @add(entry) }
  @entry_counts[desk] = batch.end()
}

pub spec fn Board.has_added(self, was: Board, entries: [Entry]) -> Bool {
  @sums.size == was.sums.size and every node, sums in @sums {
    sums.total == was.sums[node].total + credit(entries, node, was.last_move)
      and sums.own == was.sums[node].own + own_in(entries, node)
  }
}

// Every desk has to have made the move before this one, and posted what it had logged by then.
internal fn Board.begin_move(edit self, take move: Move) {
  proved require move.is_well_formed()
  claim is_shifted(old @sums, @sums, move, (old @sums)[move.branch.number].total)
  claim @last_move == move and @entry_counts == old @entry_counts

  // The grand total is kept.
  claim @sums.get(root) == (old @sums).get(root)

  shift(edit @sums, move, @total(move.branch))
  @last_move = move
}

// The desks needn't hear of a rebooking, since nothing that they hold or post has any part in it.
internal fn Board.rebook(edit self, route: Route, amount: Int) {
  proved require route.lost.all_distinct(node => node), route.gained.all_distinct(node => node)
  claim self == Board { ..old self, sums: @sums }
  claim every node, sums in @sums {
    sums.total == (old @sums)[node].total + route.change_at(node, amount)
      and sums.own == (old @sums)[node].own
  }

  for node in route.lost { @sums[node].total -= amount }
  for node in route.gained { @sums[node].total += amount }
}

pub fn Board.add_node(edit self) {
  claim self == Board { ..old self, sums: old @sums + [Sums {}] }

  @sums.push(Sums {})
}

fn Board.add(edit self, entry: Entry) {
  claim @has_added(old self, [entry])

  @sums[entry.node].total += entry.passed
  @sums[entry.node].own += entry.own
  if @last_move is some(move)
      and entry.after_revision < move.number
      and entry.node == move.branch.number {
    shift(edit @sums, move, entry.passed)
  }
}

// Takes an amount from the ancestors that a branch loses, and gives it to those that it gains.
fn shift(edit sums: [Sums], move: Move, amount: i128) {
  proved require move.is_well_formed()
  claim is_shifted(old sums, sums, move, amount)

  for node in move.lost { sums[node.number].total -= amount }
  for node in move.gained { sums[node.number].total += amount }
}

pub spec fn is_shifted(before: [Sums], after: [Sums], move: Move, amount: Int) -> Bool {
  after.size == before.size and every node, sums in after {
    sums.total == before[node].total + move.change_at(node, amount) and sums.own == before[node].own
  }
}
