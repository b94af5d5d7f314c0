// All that one desk has been, and how much of that the board has counted. A slow thread may post
// news that it took long ago, so every mark after the counted one has to stay fit to be posted.

import ../board { credit, left_behind }
import ../desk { Desk }
import ../logbook { own_in, passed_in }
import ../outline { Outline }
import ../revision { Move }
import ../shares { Allowance }
import ./mark {
  Mark, Stage, first_mark_is_sound, missing_has_nothing, new_cell_is_sound, relink_is_sound,
  step_is_sound,
}

// The board has just the entries that `marks[counted]` had written.
pub spec type History { pub readonly marks: List<Mark>, pub readonly counted: Int }
  claim 0 <= @counted < @marks.size

pub spec fn History.new(desk: Desk) -> History { History { marks: [Mark.first(desk)], counted: 0 } }

pub spec fn History.latest(self) -> Mark { @marks[@marks.size - 1] }

pub spec fn History.on_board(self) -> Mark { @marks[@counted] }

pub spec fn History.then(self, mark: Mark) -> History { History { ..self, marks: @marks + [mark] } }

pub spec fn History.counting(self, at: Int) -> History {
  require at < @marks.size

  History { ..self, counted: max(@counted, at) }
}

pub spec fn History.is_sound(self, stage: Stage) -> Bool {
  opaque

  (every mark in @marks {
    mark.is_sound()
      and mark.size() <= stage.now.size()
      and mark.desk.allowance == @marks[0].desk.allowance
      and mark.desk.log.first <= @on_board().written.size
  })
    and (every later in 0..@marks.size {
      every earlier in 0..later { precedes(@marks[earlier], @marks[later]) }
    })
    and (every at in @counted..@marks.size { is_postable(@marks[at], @on_board(), stage) })
    and (every cell in @marks[0].desk.cells { cell.own == 0 })
    and every at in 1..@marks.size { keeps_own_reports(@marks[at - 1], @marks[at]) }
}

// Whether a step either logged all of a node's own reports, or else logged none of them and left
// any request for them waiting.
pub spec fn keeps_own_reports(before: Mark, after: Mark) -> Bool {
  every node, cell in after.desk.cells {
    cell.own == 0
      or (own_in(after.written, node) == own_in(before.written, node)
        and (after.is_requested(node) or not before.is_requested(node)))
  }
}

spec fn precedes(earlier: Mark, later: Mark) -> Bool {
  earlier.written.is_prefix_of(later.written)
    and earlier.desk.last_revision <= later.desk.last_revision
    and (earlier.desk.last_revision < later.desk.last_revision
      or earlier.moved_in == later.moved_in)
    and stays_sealed(earlier, later)
}

// Whether each sealed node is still sealed, has had no more reports, and has no more to be logged.
pub spec fn stays_sealed(earlier: Mark, later: Mark) -> Bool {
  every node in 0..earlier.desk.sealed.size {
    if earlier.desk.has_sealed(node) {
      later.desk.has_sealed(node)
        and later.reported.get(node) == earlier.reported.get(node)
        and (earlier.unlogged(node) != 0 or later.unlogged(node) == 0)
    }
  }
}

// Whether the board has all of the reports that this desk will ever take for a node.
pub spec fn History.is_done_with(self, node: Int) -> Bool {
  @on_board().desk.has_sealed(node) and @on_board().unlogged(node) == 0
}

pub proof fn done_is_final(history: History, stage: Stage, node: Int, at: Int) {
  require history.is_sound(stage),
    history.is_done_with(node),
    history.counted <= at < history.marks.size
  claim history.counting(at).is_done_with(node)
  claim own_in(history.marks[at].written, node) == own_in(history.on_board().written, node)
  claim history.marks[at].reported.get(node) == own_in(history.on_board().written, node)

  unfold history.is_sound(stage)
  unfold history.marks[at].is_sound()
  unfold history.on_board().is_sound()
}

// Whether adding the mark's newer entries to the board would leave it showing that mark.
spec fn is_postable(mark: Mark, on_board: Mark, stage: Stage) -> Bool {
  mark.is_at(stage) and every node in 0..stage.now.size() {
    mark.shown(stage, node) - credit(mark.written, node, stage.move)
      == on_board.shown(stage, node) - credit(on_board.written, node, stage.move)
  }
}

pub proof fn new_history_is_sound(desk: Desk, stage: Stage) {
  require desk.is_new(stage.now, desk.allowance), stage.move is none, stage.number == 0
  claim History.new(desk).is_sound(stage)

  // A new history has just the one mark.
  first_mark_is_sound(desk)
}

// What the proofs outside this module need to know of a sound history.
pub proof fn ends_are_sound(history: History, stage: Stage) {
  spec (latest, on_board) = (history.latest(), history.on_board())

  require history.is_sound(stage)

  claim latest.is_sound() and latest.is_at(stage) and latest.size() <= stage.now.size()
  claim on_board.is_sound() and on_board.is_at(stage) and on_board.size() <= stage.now.size()
  claim latest.desk.follows_outline() and latest.reported.size == latest.size()
  claim on_board.reported.size == on_board.size()
  claim on_board.desk.last_revision <= latest.desk.last_revision
  claim latest.desk.allowance == on_board.desk.allowance
}

proof fn longer_history_is_sound(history: History, stage: Stage, mark: Mark) {
  spec latest = history.latest()

  require history.is_sound(stage), mark.is_sound(), mark.size() <= stage.now.size()
  require mark.desk.allowance == latest.desk.allowance
  require mark.desk.log.first <= history.on_board().written.size
  require precedes(latest, mark), is_postable(mark, latest, stage), keeps_own_reports(latest, mark)

  claim history.then(mark).is_sound(stage)

  prove every earlier in history.marks { precedes(earlier, mark) }
}

pub proof fn step_keeps_history(
  history: History,
  stage: Stage,
  desk: Desk,
  node: Int,
  amount: Int,
) {
  spec latest = history.latest()

  require history.is_sound(stage), 0 <= node < latest.reported.size
  require latest.leads_to(desk, node, amount), keeps_own_reports(latest, latest.next(desk))
  require stage.is_sound(), stays_sealed(latest, latest.next(desk).with_report(node, amount))
  require desk.last_revision == latest.desk.last_revision
    or (desk.last_revision == stage.number and not stage.is_at_move() and desk.outline == stage.now)

  claim history.then(latest.next(desk).with_report(node, amount)).is_sound(stage)

  next = latest.next(desk).with_report(node, amount)
  added = desk.log.entries[latest.desk.log.entries.size..]
  step_is_sound(latest, desk, node, amount)
  if stage.move is some(move) {
    prove every entry in added { entry.after_revision == latest.desk.last_revision }
    prove left_behind(added, move)
      == if desk.last_revision < move.number { passed_in(added, move.branch.number) } else { 0 }
  }

  longer_history_is_sound(history, stage, next)
}

pub proof fn relink_keeps_history(history: History, stage: Stage, desk: Desk, move: Move) {
  spec latest = history.latest()

  require history.is_sound(stage), stage.is_sound(), stage.move == move
  require latest.desk.last_revision < move.number, desk.follows_outline()
  require desk.has_only_logged_since(latest.desk), desk.allowance == latest.desk.allowance
  require desk.sealed == latest.desk.sealed
  require desk.is_relinked(latest.desk, move.number, move.branch.number, move.new_parent.number)

  claim history.then(latest.next(desk).with_move(move)).is_sound(stage)

  unfold history.is_sound(stage)
  unfold latest.is_sound()
  relink_is_sound(latest, desk, stage, move)
  longer_history_is_sound(history, stage, latest.next(desk).with_move(move))
}

pub proof fn new_cell_keeps_history(
  history: History,
  stage: Stage,
  desk: Desk,
  revision: Size,
  parent: Size,
  share: Allowance,
) {
  spec latest = history.latest()

  require history.is_sound(stage), stage.is_sound(), not stage.is_at_move()
  require revision == stage.number, latest.desk.last_revision < revision, desk.outline == stage.now
  require desk.has_added_cell(latest.desk, revision, parent, share)
  require desk.allowance == latest.desk.allowance, desk.sealed == latest.desk.sealed

  claim history.then(latest.with_node(desk)).is_sound(stage)

  new_cell_is_sound(latest, desk, revision, parent, share)
  longer_history_is_sound(history, stage, latest.with_node(desk))
}

pub proof fn settling_keeps_history(history: History, stage: Stage, desk: Desk, end: Int) {
  spec latest = history.latest()

  require history.is_sound(stage), end <= history.on_board().written.size
  require desk.is_settled_to(latest.desk, end)

  claim history.then(Mark { ..latest, desk }).is_sound(stage)

  next = Mark { ..latest, desk }
  unfold latest.is_sound()
  longer_history_is_sound(history, stage, next)
}

// The board adds just the entries that take it from the counted mark to the posted one.
pub proof fn posting_keeps_history(history: History, stage: Stage, at: Int) {
  spec (was, now) = (history.on_board(), history.counting(at).on_board())
  spec log = history.marks[at].desk.log
  spec end = log.first + log.entries.size

  require history.is_sound(stage), 0 <= at < history.marks.size

  claim history.counting(at).is_sound(stage)
  claim log.first <= was.written.size and now.written.size == max(was.written.size, end)
  claim every node in 0..stage.now.size() {
    news = if end > was.written.size { log.entries[was.written.size - log.first..] } else { [] }
    now.shown(stage, node) == was.shown(stage, node) + credit(news, node, stage.move)
      and own_in(now.written, node) == own_in(was.written, node) + own_in(news, node)
  }

  unfold history.is_sound(stage)
  unfold history.counting(at).is_sound(stage)
  unfold history.marks[at].is_sound()
  if end > was.written.size {
    prove now.written == was.written + log.entries[was.written.size - log.first..]
  } else {
    prove now.written == was.written
  }
}

// A move may begin once the board has all that the desk logged before it made the last one.
pub proof fn new_move_keeps_history(history: History, stage: Stage, move: Move) {
  spec on_board = history.on_board()

  require history.is_sound(stage), on_board.desk.last_revision == stage.number
  require move.number == stage.number + 1, stage.is_sound()

  claim history.is_sound(stage.after(move))

  // Whatever can still be posted is now just one move behind.
  prove every at in history.counted..history.marks.size {
    history.marks[at].desk.last_revision == stage.number
  }
}

// So may any other revision.
pub proof fn new_revision_keeps_history(history: History, stage: Stage, now: Outline) {
  require history.is_sound(stage), history.on_board().desk.last_revision == stage.number
  require stage.is_sound(), stage.now.grows_into(now)

  claim history.is_sound(stage.then(now))

  unfold history.is_sound(stage)
  unfold history.is_sound(stage.then(now))
  prove every at in history.counted..history.marks.size {
    mark = history.marks[at]
    mark.desk.last_revision == stage.number and every node in stage.now.size()..now.size() {
      mark.shown(stage, node) == 0 and credit(mark.written, node, stage.move) == 0
    }
  } by {
    prove every node in stage.now.size()..now.size() {
      history.marks[at].sent(node) == 0 and passed_in(history.marks[at].written, node) == 0
    } by {
      missing_has_nothing(history.marks[at], node)
    }
  }
}

// The last time, up to `at`, that the desk had logged all of a node's own reports.
spec fn History.last_flush(self, node: Int, at: Int) -> Int {
  require 0 <= at < @marks.size
  claim 0 <= result <= at

  if at == 0 or @marks[at].unlogged(node) == 0 { at } else { @last_flush(node, at - 1) }
}

// An exact read counts the reports that the desk had been given for a node by this time.
pub spec fn History.read_up_to(self, node: Int) -> Int { @last_flush(node, @counted) }

// What those add up to, for each node.
pub spec fn History.read(self) -> List<Int> {
  range_list(0, @on_board().size()).map(node => @marks[@read_up_to(node)].reported.get(node) else 0)
}

pub proof fn board_has_what_is_read(history: History, stage: Stage, node: Int) {
  require history.is_sound(stage), stage.now.has(node)
  claim (history.read().get(node) else 0) == own_in(history.on_board().written, node)

  logged_up_to_last_flush(history, stage, node, history.counted)
}

proof fn logged_up_to_last_flush(history: History, stage: Stage, node: Int, at: Int) {
  require history.is_sound(stage), stage.now.has(node), 0 <= at < history.marks.size
  claim (history.marks[history.last_flush(node, at)].reported.get(node) else 0)
    == own_in(history.marks[at].written, node)

  if at > 0 { logged_up_to_last_flush(history, stage, node, at - 1) }
}

// An exact read misses no report that came before its request, once it has posted news that it took
// after that request.
pub proof fn read_has_all_before_request(
  history: History,
  stage: Stage,
  node: Int,
  asked: Int,
  taken: Int,
) {
  require history.is_sound(stage), stage.now.has(node), 0 <= asked <= taken <= history.counted
  require history.marks[asked].is_requested(node), history.marks[taken].desk.requested.is_empty()
  claim history.read_up_to(node) >= asked

  prove every at in asked..=taken {
    history.marks[at].is_requested(node) or history.last_flush(node, at) >= asked
  }

  prove every at in taken..=history.counted { history.last_flush(node, at) >= asked }
}
