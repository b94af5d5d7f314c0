// One desk at one time, beside the reports that it has been given. This shows that its steps
// account for every report, and that it keeps no more than its allowance from the board.

import ../desk { Desk, pending_in }
import ../logbook { Entry, own_in, passed_in }
import ../outline {
  Outline, max_nodes, total_after_change, total_after_growth, total_is_bounded, total_with_zeros,
}
import ../revision { Move, route_gives_new_totals }
import ../shares { Allowance }

// The tree as the directory has it, and as it was before the last revision that began. `number` is
// that revision's, and `move` is the last one that was a move.
pub spec data Stage { before: Outline, now: Outline, number: Int, move: Move? }

pub spec fn Stage.is_at_move(self) -> Bool { @move?.number == @number }

pub spec fn Stage.is_sound(self) -> Bool {
  @now.size() <= max_nodes
    and @before.size() <= @now.size()
    and (@is_at_move() or @before.grows_into(@now))
    and if @move is some(move) {
      move.number <= @number
        and (every node in move.lost { @now.has(node.number) })
        and (every node in move.gained { @now.has(node.number) })
        and if @is_at_move() {
          move.suits(@before) and @now == @before.moved(move.branch.number, move.new_parent.number)
        }
    }
}

pub spec fn Stage.after(self, move: Move) -> Stage {
  Stage {
    before: @now,
    now: @now.moved(move.branch.number, move.new_parent.number),
    number: move.number,
    move,
  }
}

// The stage after any other revision, which leaves the tree like this.
pub spec fn Stage.then(self, now: Outline) -> Stage {
  Stage { ..self, before: @now, now, number: @number + 1 }
}

// A desk as it was after one of its steps.
pub spec data Mark {
  desk: Desk,
  // The sum of the reports that had been made at each node. The true totals come from this.
  reported: List<Int>,
  // Every entry that it had logged.
  written: List<Entry>,
  // What the moves that it had made add to each node's total.
  moved_in: List<Int>,
}

pub spec fn Mark.size(self) -> Int { @desk.cells.size }

pub spec fn Mark.is_requested(self, node: Int) -> Bool {
  any each in @desk.requested { each == node }
}

// The part of a node's own reports that hasn't been logged.
pub spec fn Mark.unlogged(self, node: Int) -> Int { @desk.cells.get(node)?.own else 0 }

// What has left the cells for a node's total, in the tree as the desk has it.
pub spec fn Mark.sent(self, node: Int) -> Int {
  passed_in(@written, node) + (@moved_in.get(node) else 0)
}

// Whether every report is accounted for, in the cells or in what has been sent.
pub spec fn Mark.is_sound(self) -> Bool {
  opaque

  @desk.follows_outline()
    and @reported.size == @size()
    and @moved_in.size == @size()
    and @desk.log.first <= @written.size
    and @written[@desk.log.first..] == @desk.log.entries
    and (every entry in @written {
      entry.after_revision <= @desk.last_revision and entry.node < @size()
    })
    and (every node in 0..@size() {
      own_in(@written, node) + @desk.cells[node].own == @reported[node]
    })
    and every top in 0..@size() {
      @sent(top) + @desk.held(top) == @desk.outline.total(@reported, top)
    }
}

// Whether the desk has the stage's tree, or is just one revision behind.
pub spec fn Mark.is_at(self, stage: Stage) -> Bool {
  if @desk.last_revision == stage.number {
    @desk.outline == stage.now
  } else {
    @desk.last_revision == stage.number - 1 and @desk.outline == stage.before
  }
}

// This desk's part of a quick total, when the board has just the entries in this mark.
pub spec fn Mark.shown(self, stage: Stage, node: Int) -> Int {
  @sent(node)
    + if stage.move is some(move) and @desk.last_revision < move.number {
      move.change_at(node, @sent(move.branch.number))
    } else {
      0
    }
}

pub spec fn Mark.first(desk: Desk) -> Mark {
  zeros = range_list(0, desk.cells.size).map(_ => 0)
  Mark { desk, reported: zeros, written: [], moved_in: zeros }
}

// The mark after a step that left the desk like this.
pub spec fn Mark.next(self, desk: Desk) -> Mark {
  added = if @desk.log.entries.is_prefix_of(desk.log.entries)
      and desk.log.first == @desk.log.first {
    desk.log.entries[@desk.log.entries.size..]
  } else {
    []
  }

  Mark { ..self, desk, written: @written + added }
}

pub spec fn Mark.with_report(self, node: Int, amount: Int) -> Mark {
  require 0 <= node < @reported.size

  Mark { ..self, reported: @reported.with_item_at(node, @reported[node] + amount) }
}

pub spec fn Mark.with_move(self, move: Move) -> Mark {
  amount = @sent(move.branch.number)
  moved_in =
    range_list(0, @moved_in.size).map(node => @moved_in[node] + move.change_at(node, amount))
  Mark { ..self, moved_in }
}

// The mark after the desk has made a new node's cell.
pub spec fn Mark.with_node(self, desk: Desk) -> Mark {
  Mark { ..self, desk, reported: @reported + [0], moved_in: @moved_in + [0] }
}

// Nothing has been sent for a node that the desk doesn't have yet.
pub proof fn missing_has_nothing(mark: Mark, node: Int) {
  require mark.is_sound(), node >= mark.size()
  claim mark.sent(node) == 0
    and passed_in(mark.written, node) == 0
    and own_in(mark.written, node) == 0
}

pub proof fn new_cell_is_sound(
  mark: Mark,
  desk: Desk,
  revision: Size,
  parent: Size,
  share: Allowance,
) {
  require mark.is_sound(),
    desk.has_added_cell(mark.desk, revision, parent, share),
    revision > mark.desk.last_revision
  claim mark.with_node(desk).is_sound()

  (was, next) = (mark.desk, mark.with_node(desk))
  missing_has_nothing(mark, mark.size())
  prove every top in 0..next.size() {
    next.sent(top) + desk.held(top) == desk.outline.total(next.reported, top)
  } by {
    total_with_zeros(desk.outline, mark.reported, next.reported, top)
    total_with_zeros(desk.outline, pending_in(was.cells), pending_in(desk.cells), top)
    total_after_growth(was.outline, desk.outline, mark.reported, top)
    total_after_growth(was.outline, desk.outline, pending_in(was.cells), top)
  }
}

pub proof fn first_mark_is_sound(desk: Desk) {
  require desk.follows_outline(), desk.log.first == 0, desk.log.entries.is_empty()
  require every cell in desk.cells { cell.pending == 0 and cell.unposted == 0 and cell.own == 0 }
  claim Mark.first(desk).is_sound()
}

// Whether the desk has just taken a report. A flush, a sealing or a division is like a report of 0.
pub spec fn Mark.leads_to(self, desk: Desk, node: Int, amount: Int) -> Bool {
  was = @desk
  desk.cells.size == was.cells.size
    and (desk.outline == was.outline and desk.allowance == was.allowance)
    and desk.last_revision >= was.last_revision
    and desk.follows_outline()
    and desk.has_only_logged_since(was)
    and desk.has_gained(was, node, amount)
    and every other in 0..desk.cells.size {
      desk.own_count(other) == was.own_count(other) + if other == node { amount } else { 0 }
    }
}

pub proof fn step_is_sound(mark: Mark, desk: Desk, node: Int, amount: Int) {
  spec was = mark.desk

  require mark.is_sound(), 0 <= node < mark.reported.size, mark.leads_to(desk, node, amount)

  claim mark.next(desk).with_report(node, amount).is_sound()

  next = mark.next(desk).with_report(node, amount)
  added = desk.log.entries[was.log.entries.size..]
  unfold mark.is_sound()
  prove desk.log.entries == was.log.entries + added
  total_after_change(was.outline, mark.reported, next.reported, node)
}

pub proof fn relink_is_sound(mark: Mark, desk: Desk, stage: Stage, move: Move) {
  require mark.is_sound(), stage.is_sound(), stage.move == move, mark.is_at(stage)
  require mark.desk.last_revision < move.number,
    desk.follows_outline(),
    desk.has_only_logged_since(mark.desk)
  require desk.is_relinked(mark.desk, move.number, move.branch.number, move.new_parent.number)
  claim mark.next(desk).with_move(move).is_sound()

  next = mark.next(desk).with_move(move)
  unfold mark.is_sound()
  unfold next.is_sound()
  prove pending_in(desk.cells) == pending_in(mark.desk.cells)
  route_gives_new_totals(move, stage.before, mark.reported)
  route_gives_new_totals(move, stage.before, pending_in(desk.cells))
}

// A desk keeps no more than its allowance from any total, even while it's a revision behind.
pub proof fn shown_is_close(mark: Mark, stage: Stage, top: Int) {
  require mark.is_sound(), stage.is_sound(), mark.is_at(stage), stage.now.has(top)
  claim -mark.desk.allowance
    <= mark.shown(stage, top) - stage.now.total(mark.reported, top)
    <= mark.desk.allowance

  pending = pending_in(mark.desk.cells)
  total_is_bounded(stage.now, pending, mark.desk.cells.map(cell => cell.share), top)
  if not stage.is_at_move() {
    total_after_growth(mark.desk.outline, stage.now, mark.reported, top)
    total_after_growth(mark.desk.outline, stage.now, pending, top)
    if top >= mark.size() { missing_has_nothing(mark, top) }
  } else if stage.move is some(move) {
    route_gives_new_totals(move, stage.before, mark.reported)
    route_gives_new_totals(move, stage.before, pending)
  }
}
