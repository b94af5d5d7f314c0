// One thread's own combining tree, for a tree that was started with `threads`.
//
// A desk has a cell for every node, all under one lock that other threads seldom take. So a change
// gathers and climbs here without leaving its core's cache. What has climbed out of a node is
// *posted* to the board, where quick totals are read, once it exceeds the desk's slack.
//
// Entries for the board wait in a log until they're known to have arrived. Meanwhile the slack is
// spoken for, so whoever reports here has to help post them before returning. That's what keeps
// finished reports from piling up behind a slow thread.

import ./counter { MoveNumber }
import ./shape { Shape, root }
import ./shares { Allowance }

// How much a cell may hold back.
type Limit = i32 where it >= 0

// The desk's part of a node's total is what the board has been sent, plus `unposted`, plus what's
// `pending` in the node's branch. `own` is the unsent part of the reports made at the node itself.
//
// These are narrow, so that more of them stay in the cache.
pub type Cell {
  pub readonly share: Limit,
  pub readonly pending: i32 = 0,
  pub readonly unposted: i32 = 0,
  pub readonly own: i32 = 0,
}
  claim -@share <= @pending <= @share

// A change to what the board has for a node. `after_move` is the last move that the desk had made.
pub data Entry { node: Size, passed: i128, own: i128, after_move: MoveNumber }

// A desk's entries are numbered from 0, and `first` is the number of the first of these.
pub data Posting { first: Size = 0, entries: List<Entry> = [] }

pub fn Posting.end(self) -> Size { @first + @entries.size }

pub type Desk {
  pub readonly cells: List<Cell>,
  // The root's is never used.
  parents: List<Size>,
  pub readonly slack: Limit,
  // The nodes that exact reads are waiting to have flushed, in order.
  pub readonly requested: List<Size> = [],
  pub readonly log: Posting = Posting {},
  pub readonly last_move: MoveNumber = 0,
  // This desk's part of the tree's allowance.
  pub readonly allowance: ProofOnly<Allowance>,
}
  claim every cell in @cells { -@slack <= cell.unposted <= @slack }
  claim @cells.map(cell => Int(cell.share)).sum() + 2 * @slack <= @allowance
  claim every method { @allowance == old @allowance and @slack == old @slack }
  claim every method {
    @cells.size == old @cells.size
      and every node, cell in @cells { cell.share == (old @cells)[node].share }
  }

// Returns a desk that never keeps more than `allowance` from any total on the board.
pub fn Desk.new(shape: Shape, allowance: Allowance) -> Desk {
  claim result.allowance == allowance and result.slack == min(allowance / 8, i32.max_value())
  claim result.cells.size == shape.size()
  claim every node, share in shares.divide(allowance - 2 * (allowance / 8), shape) {
    result.cells[node] == Cell { share: i32(min(share, i32.max_value())) }
  }

  // The slack counts twice, since during a move a total may lack the branch's as well as its own.
  slack = allowance / 8
  Desk {
    cells: shares.divide(allowance - 2 * slack, shape).map(share => Cell { share: limit(share) }),
    parents: List.filled_by(shape.size(), node => shape.parent(node) else root),
    slack: limit(slack),
    allowance: proof_only(allowance),
  }
}

// It's always safe to hold back less than is allowed.
fn limit(allowed: Allowance) -> Limit { i32.of(allowed) else i32.max_value() }

pub fn Desk.size(self) -> Size { @cells.size }

// Whether the caller has to post the news before it returns.
pub fn Desk.has_news(self) -> Bool { not (@log.entries.is_empty() and @requested.is_empty()) }

// Makes the flushes that were requested, and returns all that may not have reached the board.
pub fn Desk.news(edit self) -> Posting {
  for at in 0..@requested.size { @flush(@requested[at]) }
  @requested.clear()
  @log
}

// Asks for nodes to be flushed, last one first, by whoever next takes the news. If the desk's
// thread is busy, that will be it, and the cells never have to leave its cache.
pub fn Desk.request_flush(edit self, nodes: [Size]) {
  for node in reverse nodes { @requested.push(node) }
}

pub inline fn Desk.report(edit self, node: Size, amount: Int) {
  // Whether the change climbs can't be predicted, so this would otherwise be fetched too late.
  @parents.prefetch(node)

  own = i128(@cells[node].own) + amount
  if i32.of(own) is some(small) {
    @cells[node].own = small
  } else {
    @cells[node].own = 0
    @write(node, 0, own)
  }

  @gather(node, amount)
}

// Adds a change to a node, and passes it up for as long as it exceeds the shares on its way.
inline fn Desk.gather(edit self, node: Size, amount: i128) {
  var at = node, change = amount
  loop {
    edit cell = @cells[at]
    change += cell.pending
    if -cell.share <= change <= cell.share {
      cell.pending = i32(change)
      return
    }

    cell.pending = 0
    unposted = change + cell.unposted
    if -@slack <= unposted <= @slack {
      cell.unposted = i32(unposted)
    } else {
      cell.unposted = 0
      @write(at, unposted, 0)
    }

    if at == root { return }
    at = @parents[at]
  }
}

// Logs all that the board lacks of a node, and passes up what the node was holding back.
fn Desk.flush(edit self, node: Size) {
  Cell { share, pending, unposted, own } = @cells[node]
  if pending == 0 and unposted == 0 and own == 0 { return }

  @cells[node] = Cell { share }
  @write(node, i128(pending) + unposted, own)
  if node != root { @gather(@parents[node], pending) }
}

// Has a branch's changes climb to its new parent from now on. All that has climbed out of it is
// logged first, for the board to move. Several threads may make this step, but only one has effect.
pub fn Desk.relink(edit self, move: MoveNumber, branch: Size, new_parent: Size) {
  if move <= @last_move { return }
  @write(branch, replace(edit @cells[branch].unposted, 0), 0)
  @parents[branch] = new_parent
  @last_move = move
}

// Records that the board has every entry that's numbered below `end`.
pub fn Desk.settle(edit self, end: Size) {
  if end <= @log.first { return }

  // The log keeps its buffer, as `requested` does. New ones of many sizes doubled the memory used.
  @log.entries.remove_range(0, end - @log.first)
  @log.first = end
}

fn Desk.write(edit self, node: Size, passed: i128, own: i128) {
  @log.entries.push(Entry { node, passed, own, after_move: @last_move })
}
