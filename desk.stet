// One thread's own combining tree, for a tree that was started with `threads`.
//
// A desk has a cell for every node, all under one lock that other threads seldom take. So a change
// gathers and climbs here without leaving its core's cache. What has climbed out of a node is
// *posted* to the board, where quick totals are read, once it exceeds the desk's slack.
//
// Entries for the board wait in a log until they're known to have arrived. Meanwhile the slack is
// spoken for, so whoever reports here has to help post them before returning. That's what keeps
// finished reports from piling up behind a slow thread.

import ./logbook { Entry, Logbook, own_in, passed_in }
import ./outline { Outline, total_after_change }
import ./revision { Division, RevisionNumber }
import ./shape { Shape, root }
import ./shares { Allowance }

// The desk's part of a node's total is what the board has been sent, plus `unposted`, plus what's
// `pending` in the node's branch. `own` is the unsent part of the reports made at the node itself.
pub type Cell {
  pub readonly share: Allowance,
  pub readonly pending: Int = 0,
  pub readonly unposted: Int = 0,
  pub readonly own: Int = 0,
}
  claim -@share <= @pending <= @share

pub type Desk {
  pub readonly cells: List<Cell>,
  // The root's is never used.
  parents: List<Size>,
  pub readonly slack: Allowance,
  // The part of the allowance that's neither slack nor any cell's share.
  pub readonly unshared: Allowance,
  // Marks the nodes that take no more reports. It's only as long as closings have needed.
  pub readonly sealed: List<Bool> = [],
  // The nodes that exact reads are waiting to have flushed, in order.
  pub readonly requested: List<Size> = [],
  pub readonly log: Logbook = Logbook.new(),
  pub readonly last_revision: RevisionNumber = 0,
  // This desk's part of the tree's allowance.
  pub readonly allowance: ProofOnly<Allowance>,
  pub readonly outline: ProofOnly<Outline>,
}
  claim @cells.size == @outline.size() and @parents.size == @outline.size()
  claim every cell in @cells { -@slack <= cell.unposted <= @slack }
  claim @cells.map(cell => cell.share).sum() + @unshared + 2 * @slack <= @allowance
  claim every method { @allowance == old @allowance and @slack == old @slack }
  claim every method except [add_cell, seal, redivide, set_share] {
    @cells.size == old @cells.size
      and every node, cell in @cells { cell.share == (old @cells)[node].share }
  }
  claim every method except [relink, add_cell, seal, redivide] {
    @outline == old @outline and @parents == old @parents and @last_revision == old @last_revision
  }
  claim every method except [seal] { @sealed == old @sealed }
  claim every entry in @log.entries { entry.node < @cells.size }
  claim @sealed.size <= @cells.size
  claim every method except [settle] { @has_only_logged_since(old self) }

// Whether the log has only grown, by entries that are marked with the revision that came before
// them.
pub spec fn Desk.has_only_logged_since(self, was: Desk) -> Bool {
  @log.first == was.log.first
    and was.log.entries.is_prefix_of(@log.entries)
    and every at in was.log.entries.size..@log.entries.size {
      @log.entries[at].after_revision == was.last_revision
    }
}

// Whether changes climb by the outline's parents. Only a relink that made a cycle could end that.
pub spec fn Desk.follows_outline(self) -> Bool {
  every node in 1..@parents.size { @parents[node] == @outline.parents[node] }
}

pub spec fn pending_in(cells: [Cell]) -> List<Int> { cells.map(cell => cell.pending) }

// What the cells are keeping from a node's total.
pub spec fn Desk.held(self, top: Int) -> Int {
  require 0 <= top < @cells.size

  @cells[top].unposted + @outline.total(pending_in(@cells), top)
}

// All that the desk has of a node's total, and of its own reports, in the cells and the log.
pub spec fn Desk.count(self, top: Int) -> Int {
  require 0 <= top < @cells.size

  passed_in(@log.entries, top) + @held(top)
}

pub spec fn Desk.own_count(self, node: Int) -> Int {
  require 0 <= node < @cells.size

  own_in(@log.entries, node) + @cells[node].own
}

// Whether the node's total and its ancestors' have grown by just this amount, and no others
// changed.
pub spec fn Desk.has_gained(self, was: Desk, node: Int, amount: Int) -> Bool {
  require @cells.size == was.cells.size

  not was.follows_outline() or every top in 0..@cells.size {
    @count(top) == was.count(top) + was.outline.part_of(top, node, amount)
  }
}

// Returns how much of a desk's allowance its cells have to share. The slack counts twice, since
// during a move a total may lack the branch's as well as its own.
pub fn for_cells(allowance: Allowance) -> Allowance { allowance - 2 * slack_of(allowance) }

fn slack_of(allowance: Allowance) -> Allowance { allowance / 8 }

// Returns a desk that never keeps more than `allowance` from any total on the board.
pub fn Desk.new(shape: Shape, allowance: Allowance) -> Desk {
  claim result.is_new(shape.outline, allowance)
  claim result.slack == allowance / 8
  claim every node, share in shares.divide(allowance - 2 * (allowance / 8), shape) {
    result.cells[node] == Cell { share }
  }

  divided = shares.divide(for_cells(allowance), shape)
  Desk {
    cells: divided.map(share => Cell { share }),
    parents: List.filled_by(shape.size(), node => shape.parent(node) else root),
    slack: slack_of(allowance),
    unshared: for_cells(allowance) - divided.sum(),
    allowance: proof_only(allowance),
    outline: shape.outline,
  }
}

pub spec fn Desk.is_new(self, tree: Outline, allowance: Int) -> Bool {
  @allowance == allowance
    and (@outline == tree and @follows_outline() and @last_revision == 0)
    and (@log.first == 0 and @log.entries.is_empty())
    and (@requested.is_empty() and @sealed.is_empty())
    and every cell in @cells { cell.pending == 0 and cell.unposted == 0 and cell.own == 0 }
}

pub fn Desk.size(self) -> Size { @cells.size }

pub fn Desk.is_sealed(self, node: Size) -> Bool { @sealed.get(node) == true }

pub spec fn Desk.has_sealed(self, node: Int) -> Bool { @sealed.get(node) == true }

// Whether the caller has to post the news before it returns.
pub fn Desk.has_news(self) -> Bool { not (@log.is_empty() and @requested.is_empty()) }

// Makes the flushes that were requested, and returns anything that may not have reached the board.
pub fn Desk.news(edit self) -> Logbook? {
  spec was = old self

  claim @log.is_news(result) and @requested.is_empty() and @has_gained(was, root, 0)
  claim every node in 0..@cells.size { @own_count(node) == was.own_count(node) }
  claim every node, cell in @cells {
    if was.requested.has(node) { cell.own == 0 } else { cell.own == was.cells[node].own }
  }

  for at in 0..@requested.size { @flush(@requested[at]) }

  @requested.clear()
  if @log.is_empty() { none } else { @log.share() }
}

// Asks for nodes to be flushed, last one first, by whoever next takes the news. If the desk's
// thread is busy, that will be it, and the cells never have to leave its cache.
pub fn Desk.request_flush(edit self, nodes: [Size]) {
  claim @requested == old @requested + nodes.reversed()
  claim self == Desk { ..old self, requested: @requested }

  for node in reverse nodes { @requested.push(node) }
}

pub inline fn Desk.report(edit self, node: Size, amount: Int) {
  spec was = old self

  claim @has_gained(was, node, amount) and @requested == was.requested
  claim every other in 0..@cells.size {
    @own_count(other) == was.own_count(other) + if other == node { amount } else { 0 }
  }

  claim every other, cell in @cells { other == node or cell.own == was.cells[other].own }

  // A node's own reports are logged all together, or not at all.
  claim every other, cell in @cells {
    cell.own == 0 or own_in(@log.entries, other) == own_in(was.log.entries, other)
  }

  // Whether the change climbs can't be predicted, so this would otherwise be fetched too late.
  @parents.prefetch(node)

  own = i128(@cells[node].own) + amount
  if Int.of(own) is some(small) {
    @cells[node].own = small
  } else {
    @cells[node].own = 0
    @write(node, 0, own)
  }

  prove pending_in(@cells) == pending_in(was.cells)
  @gather(node, amount)
}

// Adds a change to a node, and passes it up for as long as it exceeds the shares on its way.
inline fn Desk.gather(edit self, node: Size, amount: i128) {
  spec was = old self

  claim @has_gained(was, node, amount) and @requested == was.requested
  claim every other, cell in @cells {
    cell.own == was.cells[other].own
      and own_in(@log.entries, other) == own_in(was.log.entries, other)
  }

  var at = node, change = amount
  loop {
    invariant @cells.size == was.cells.size and @has_only_logged_since(was)
    invariant every other, cell in @cells {
      cell.share == was.cells[other].share
        and cell.own == was.cells[other].own
        and own_in(@log.entries, other) == own_in(was.log.entries, other)
    }

    invariant not was.follows_outline() or every top in 0..@cells.size {
      @count(top) + @outline.part_of(top, at, change)
        == was.count(top) + @outline.part_of(top, node, amount)
    }

    spec before = pending_in(@cells)
    edit cell = @cells[at]
    change += cell.pending
    if -cell.share <= change <= cell.share {
      cell.pending = Int(change)
      proof total_after_change(@outline, before, pending_in(@cells), at)
      return
    }

    cell.pending = 0
    unposted = change + cell.unposted
    if -@slack <= unposted <= @slack {
      cell.unposted = Int(unposted)
    } else {
      cell.unposted = 0
      @write(at, unposted, 0)
    }

    proof total_after_change(@outline, before, pending_in(@cells), at)
    if at == root { return }
    at = @parents[at]
  }
}

// Logs all that the board lacks of a node, and passes up what the node was holding back.
fn Desk.flush(edit self, node: Size) {
  spec was = old self

  claim @has_gained(was, root, 0) and @requested == was.requested
  claim every other, cell in @cells {
    @own_count(other) == was.own_count(other)
      and cell.own == if other == node { 0 } else { was.cells[other].own }
  }

  Cell { share, pending, unposted, own } = @cells[node]
  if pending == 0 and unposted == 0 and own == 0 { return }

  @cells[node] = Cell { share }
  @write(node, i128(pending) + unposted, own)
  proof total_after_change(@outline, pending_in(was.cells), pending_in(@cells), node)
  if node != root { @gather(@parents[node], pending) }
}

// Has a branch's changes climb to its new parent from now on. All that has climbed out of it is
// logged first, for the board to move. Several threads may make this step, but only one has effect.
pub fn Desk.relink(edit self, move: RevisionNumber, branch: Size, new_parent: Size) {
  spec was = old self

  claim if move <= was.last_revision {
    identical(self, was)
  } else {
    @is_relinked(was, move, branch, new_parent)
  }

  claim if was.follows_outline() and was.outline.can_move(branch, new_parent) { @follows_outline() }

  if move <= @last_revision { return }
  @write(branch, replace(edit @cells[branch].unposted, 0), 0)
  @parents[branch] = new_parent
  @outline = proof_only(@outline.moved(branch, new_parent))
  @last_revision = move
}

// Whether the branch has its new parent, and what was unposted there has gone into the log.
pub spec fn Desk.is_relinked(
  self,
  was: Desk,
  move: RevisionNumber,
  branch: Size,
  new_parent: Size,
) -> Bool {
  cell = was.cells.get(branch) else return false
  entry = Entry { node: branch, passed: cell.unposted, own: 0, after_revision: was.last_revision }
  @last_revision == move
    and @outline == was.outline.moved(branch, new_parent)
    and @cells == was.cells.with_item_at(branch, Cell { ..cell, unposted: 0 })
    and @log.entries == was.log.entries + [entry]
    and @requested == was.requested
}

// Makes the cell of a node that's opening. As in `relink`, only the first call has any effect.
pub fn Desk.add_cell(edit self, revision: RevisionNumber, parent: Size, share: Allowance) {
  require parent < @cells.size
  claim if revision <= old @last_revision {
    identical(self, old self)
  } else {
    @has_added_cell(old self, revision, parent, share)
  }

  if revision <= @last_revision { return }
  @unshared -= share
  @cells.push(Cell { share })
  @parents.push(parent)
  @outline = proof_only(@outline.with_child(parent))
  @last_revision = revision
}

pub spec fn Desk.has_added_cell(
  self,
  was: Desk,
  revision: RevisionNumber,
  parent: Size,
  share: Allowance,
) -> Bool {
  was.outline.has(parent)
    and @last_revision == revision
    and @outline == was.outline.with_child(parent)
    and (@follows_outline() or not was.follows_outline())
    and @cells == was.cells + [Cell { share }]
    and (@log == was.log and @requested == was.requested)
}

// Whether changes have climbed, at most, and no report has been made or logged.
pub spec fn Desk.has_only_climbed(self, was: Desk) -> Bool {
  @cells.size == was.cells.size
    and @has_gained(was, root, 0)
    and (@requested == was.requested and @outline == was.outline and @parents == was.parents)
    and every node, cell in @cells {
      cell.own == was.cells[node].own
        and own_in(@log.entries, node) == own_in(was.log.entries, node)
    }
}

// Marks the nodes of a branch that's closing, and takes their shares back. As in `relink`, only the
// first call has any effect.
pub fn Desk.seal(edit self, revision: RevisionNumber, nodes: [Size]) {
  spec was = old self

  claim if revision <= was.last_revision {
    identical(self, was)
  } else {
    @last_revision == revision and @has_only_climbed(was) and every node: Size {
      @has_sealed(node) == (was.has_sealed(node) or nodes.has(node))
    }
  }

  if revision <= @last_revision { return }

  @sealed.grow_to(@cells.size, false)
  for at, node in reverse nodes {
    invariant @has_only_climbed(was)
      and @has_only_logged_since(was)
      and @last_revision == was.last_revision
    invariant @sealed.size == @cells.size and every other: Size {
      @has_sealed(other) == (was.has_sealed(other) or any i in at..nodes.size { nodes[i] == other })
    }

    @sealed[node] = true
    @set_share(node, 0)
  }

  @last_revision = revision
}

// Gives each cell its new share. As in `relink`, only the first call has any effect.
pub fn Desk.redivide(edit self, division: Division) {
  spec was = old self

  claim if division.number <= was.last_revision {
    identical(self, was)
  } else {
    @last_revision == division.number and @has_only_climbed(was)
  }

  Division { number, nodes, shares: new_shares } = division
  if number <= @last_revision { return }

  for at, node in reverse nodes {
    invariant @has_only_climbed(was)
      and @has_only_logged_since(was)
      and @last_revision == was.last_revision

    if new_shares[at] < @cells[node.number].share { @set_share(node.number, new_shares[at]) }
  }

  for at, node in nodes {
    if new_shares[at] > @cells[node.number].share { @set_share(node.number, new_shares[at]) }
  }

  @last_revision = number
}

// Passes up what the cell is holding back, if that no longer fits.
fn Desk.set_share(edit self, node: Size, share: Allowance) {
  spec was = old self

  claim @has_only_climbed(was)
  claim every other, cell in @cells {
    cell.share == if other == node { share } else { was.cells[other].share }
  }

  cell = @cells[node]
  @unshared += cell.share - share
  @cells[node] = Cell { ..cell, share, pending: 0 }
  proof total_after_change(@outline, pending_in(was.cells), pending_in(@cells), node)
  @gather(node, cell.pending)
}

// Records that the board has every entry that's numbered below `end`.
pub fn Desk.settle(edit self, end: Size) {
  claim @is_settled_to(old self, end)

  @log.settle(end)
}

pub spec fn Desk.is_settled_to(self, was: Desk, end: Int) -> Bool {
  @log.first == max(end, was.log.first)
    and @log.first - was.log.first <= was.log.entries.size
    and @log.entries == was.log.entries[@log.first - was.log.first..]
    and self == Desk { ..was, log: @log }
}

fn Desk.write(edit self, node: Size, passed: i128, own: i128) {
  proved require node < @cells.size

  @log.push(Entry { node, passed, own, after_revision: @last_revision })
}
