// A tree with `threads`, whose locked steps are taken in any order, by any number of threads.
//
// An Office holds the real stripes from `Plan.start`, and each of its methods takes one real step.
// Each keeps the type's claims, so those hold after any sequence of steps. The `proved require`
// lines are all that's asked of that sequence.

import ../board { Board }
import ../desk { Desk }
import ../directory { ClosingTurn, Directory, MoveTurn, OpeningTurn, RebookingTurn }
import ../logbook { Logbook, own_in }
import ../outline { Outline, root, total_of_merged, total_with_child }
import ../revision { Closing, Move, Revision, route_gives_new_totals }
import ../shape { lists_open }
import ../tally {
  Allowance, NoSuchDesk, Node, Plan, Sealed, Tree, UnknownNode, desk_key, directory_key, lock_count,
  stripe_count,
}
import ./desk_history {
  History, board_has_what_is_read, done_is_final, ends_are_sound, new_cell_keeps_history,
  new_history_is_sound, new_move_keeps_history, new_revision_keeps_history, posting_keeps_history,
  relink_keeps_history, settling_keeps_history, step_keeps_history,
}
import ./heirs {
  Estate, adjustments_are_owed, closing_keeps_balance, heirs_give_total, move_keeps_balance,
  opening_keeps_balance, rebooking_keeps_balance,
}
import ./mark { Mark, Stage, shown_is_close }

port Steps = Tree

// `part` is each desk's part of the allowance, and `current` is the revision that's under way.
pub spec data Past {
  allowance: Int,
  part: Int,
  plan_size: Size,
  stage: Stage,
  current: Revision?,
  estate: Estate,
  desks: List<History>,
}

pub spec fn Past.has_ended(self, revision: Int) -> Bool {
  revision < @stage.number or (revision == @stage.number and @current is none)
}

pub spec fn Past.is_closing(self, node: Size) -> Bool {
  @current is some(:closing(closing)) and closing.branch.nodes.has(node)
}

// Whether the stage is the one that the current revision leads to.
spec fn Past.is_staged(self) -> Bool {
  revision = @current else return @has_heard_of_last_revision()
  revision.number() == @stage.number and match revision {
    :move(move) => @stage.move == move
    :opening(opening) => not @stage.is_at_move()
      and @stage.before.has(opening.parent.number)
      and @stage.now == @stage.before.with_child(opening.parent.number)
    :closing(_) | :division(_) => not @stage.is_at_move() and @stage.now == @stage.before
    :rebooking(_) => false
  }
}

// Whether a desk has sealed just the nodes that have closed, and those that it knows to be closing.
pub spec fn Past.has_right_seals(self, mark: Mark) -> Bool {
  every node: Size {
    mark.desk.has_sealed(node)
      == (@estate.is_closed.get(node) == true
        or (@is_closing(node) and mark.desk.last_revision == @stage.number))
  }
}

// Whether the board has every report that the node will ever be given.
pub spec fn Past.is_done_with(self, node: Int) -> Bool {
  every history in @desks { history.is_done_with(node) }
}

// The sum of the reports at each node that the board has.
pub spec fn Past.posted(self) -> List<Int> {
  range_list(0, @stage.now.size()).map(node => posted_own(@desks, node))
}

pub spec fn Past.with_desk(self, desk: Int, history: History) -> Past {
  require 0 <= desk < @desks.size

  Past { ..self, desks: @desks.with_item_at(desk, history) }
}

pub spec fn Past.with_mark(self, desk: Int, mark: Mark) -> Past {
  require 0 <= desk < @desks.size

  @with_desk(desk, @desks[desk].then(mark))
}

// Whether one desk has taken a step that was neither a report nor a revision, and nothing else
// changed.
pub spec fn Past.has_one_more_mark(self, was: Past, desk: Int) -> Bool {
  require 0 <= desk < was.desks.size

  before = was.desks[desk].latest()
  mark = @desks.get(desk)?.latest() else return false
  self == was.with_mark(desk, mark)
    and mark.reported == before.reported
    and mark.desk.last_revision == before.desk.last_revision
    and mark.desk.sealed == before.desk.sealed
}

// The sum of the reports at each node that the board has counted. From each desk, those are all the
// reports up to some time. That time never goes back, and `post` and `skip_post` advance it.
pub spec fn Past.counted(self) -> List<Int> {
  @stage.now.merged(@desks.map(history => history.on_board().reported))
}

// The sum of the reports at each node that an exact read would count. desk_history.stet says which.
pub spec fn Past.read(self) -> List<Int> {
  @stage.now.merged(@desks.map(history => history.read()))
}

pub type Office { stripes: List<Tree>, pub readonly past: ProofOnly<Past> }
  claim @stripes.size == stripe_count and every stripe in @stripes { stripe.counters.is_empty() }
  claim every stripe in @stripes { stripe.plan_size == @past.plan_size }
  claim every stripe in @stripes { stripe.kind is :desks(count) and count == @past.desks.size }
  claim 0 < @past.desks.size <= lock_count and @past.part * @past.desks.size <= @past.allowance
  claim @past.stage.is_sound() and @past.is_staged()
  claim @past.estate.is_balanced(@past.stage.now)
  claim @past.estate.is_closed.size == @past.stage.now.size()
    and @past.estate.owed.size == @past.stage.now.size()
    and @past.estate.rebooked.size == @past.stage.now.size()
  claim every node, is_closed in @past.estate.is_closed {
    if is_closed {
      @past.is_done_with(node) and posted_own(@past.desks, node) == -@past.estate.owed[node]
    }
  }
  claim every history in @past.desks { @past.has_right_seals(history.latest()) }
  claim every desk, history in @past.desks {
    history.is_sound(@past.stage)
      and @stripes[desk_key(desk)].desk == history.latest().desk
      and history.latest().desk.allowance == @past.part
  }
  claim @stripes[directory_key].directory is some(directory)
    and is_directory_of(directory.value, @past)
  claim @stripes[directory_key].board is some(board) and is_board_of(board.value, @past)
  claim every method {
    @past.allowance == old @past.allowance and @past.desks.size == old @past.desks.size
  }
  claim every method except [begin_opening] {
    every node: Node { @has(node) == (old self).has(node) }
  }
  // No planned node ever joins the tree, so one that's planned after the start stays refused.
  claim every method {
    every node: Node {
      if node.opened_after == 0 { @has(node) == (old self).has(node) }
    }
  }
  claim every method { @past.estate.follows(old @past.estate) }
  claim every method {
    every desk, history in old @past.desks {
      history.marks.is_prefix_of(@past.desks[desk].marks)
        and history.counted <= @past.desks[desk].counted
    }
  }

spec fn is_directory_of(directory: Directory, past: Past) -> Bool {
  directory.shape.outline == past.stage.now
    and (directory.keys.size == past.stage.now.size() and directory.plan_size == past.plan_size)
    and directory.last_revision == past.stage.number
    and directory.current_revision == past.current
    and past.estate.is_kept_in(directory)
}

// Whether every desk has made the last revision, and the board has all that it logged before that.
pub spec fn Past.has_heard_of_last_revision(self) -> Bool {
  every history in @desks { history.on_board().desk.last_revision == @stage.number }
}

spec fn is_board_of(board: Board, past: Past) -> Bool {
  board.last_move == past.stage.move
    and board.sums.size == past.stage.now.size()
    and board.entry_counts.size == past.desks.size
    and (every desk, history in past.desks {
      board.entry_counts[desk] == history.on_board().written.size
    })
    and every node, sums in board.sums {
      sums.total
          == shown(past.desks, past.stage, node) + past.stage.now.total(past.estate.rebooked, node)
        and sums.own == posted_own(past.desks, node)
    }
}

spec fn shown(desks: [History], stage: Stage, node: Int) -> Int {
  desks.sum(history => history.on_board().shown(stage, node))
}

pub spec fn posted_own(desks: [History], node: Int) -> Int {
  desks.sum(history => own_in(history.on_board().written, node))
}

proof fn sums_after_step(past: Past, desk: Int, history: History) {
  spec (was, now) = (past.desks[desk].on_board(), history.on_board())
  spec desks = past.with_desk(desk, history).desks

  require 0 <= desk < past.desks.size

  claim every node in 0..past.stage.now.size() {
    shown(desks, past.stage, node)
        == shown(past.desks, past.stage, node)
          + now.shown(past.stage, node)
          - was.shown(past.stage, node)
      and posted_own(desks, node)
        == posted_own(past.desks, node) + own_in(now.written, node) - own_in(was.written, node)
  }
}

proof fn sums_after_move(desks: [History], stage: Stage, move: Move, node: Int) {
  require move.number == stage.number + 1, stage.is_sound()
  require every history in desks { history.on_board().desk.last_revision == stage.number }
  claim shown(desks, stage.after(move), node)
    == shown(desks, stage, node) + move.change_at(node, shown(desks, stage, move.branch.number))

  if not desks.is_empty() { sums_after_move(desks[..desks.size - 1], stage, move, node) }
}

proof fn board_is_ready(past: Past, now: Outline) {
  require past.stage.is_sound(), past.has_heard_of_last_revision(), past.stage.now.grows_into(now)
  require every history in past.desks { history.is_sound(past.stage) }
  claim every history in past.desks {
    history.is_sound(past.stage.then(now))
      and history.latest().desk.last_revision == past.stage.number
  } by {
    new_revision_keeps_history(history, past.stage, now)
  }

  claim every node in 0..now.size() {
    shown(past.desks, past.stage.then(now), node) == shown(past.desks, past.stage, node)
      and (past.stage.now.has(node)
        or (shown(past.desks, past.stage, node) == 0 and posted_own(past.desks, node) == 0))
  }
}

proof fn posting_keeps_closed_nodes(past: Past, desk: Int, at: Int) {
  spec history = past.desks[desk]

  require 0 <= desk < past.desks.size, history.is_sound(past.stage), 0 <= at < history.marks.size

  claim every node in 0..past.stage.now.size() {
    if history.is_done_with(node) {
      history.counting(at).is_done_with(node)
        and own_in(history.counting(at).on_board().written, node)
          == own_in(history.on_board().written, node)
    }
  } by {
    done_is_final(history, past.stage, node, max(at, history.counted))
  }
}

pub fn Office.start(plan: Plan, allowance: Allowance, threads: Size) -> Office {
  proved require threads > 0
  claim result.past.allowance == allowance and result.past.stage.now == plan.shape.outline
  claim result.past.current is none and result.past.estate.is_closed.all(is_closed => not is_closed)
  claim result.past.estate.rebooked.all(count => count == 0)
  claim result.past.desks.size == min(threads, lock_count)
  claim every node: Node {
    result.has(node) == (plan.keys.get(node.number) == node.key and node.opened_after == 0)
  }

  claim every history in result.past.desks {
    history.marks.size == 1 and history.latest().reported.all(count => count == 0)
  }

  stripes = plan.start(allowance, threads)
  spec count = min(threads, lock_count)
  spec stage = Stage { before: plan.shape.outline, now: plan.shape.outline, number: 0, move: none }
  spec desks =
    range_list(0, count).map(desk => History.new(stripes[desk_key(desk)].desk else never))
  prove every history in desks { history.is_sound(stage) } by {
    new_history_is_sound(history.latest().desk, stage)
  }

  Office {
    stripes,
    past: proof_only(
      Past {
        allowance,
        part: allowance / count,
        plan_size: plan.keys.size,
        stage,
        current: none,
        estate: Estate.new(stage.now),
        desks,
      }
    ),
  }
}

// Returns whether there's news to post.
pub fn Office.report_at_desk(edit self, desk: Size, node: Node, amount: Int) -> Bool
    fails UnknownNode | Sealed {
  spec was = old @past
  spec latest = was.desks[desk].latest()

  proved require desk < @past.desks.size

  // So it's only refused for a node that's closed or closing, isn't there yet, or is another
  // tree's.
  claim (fails UnknownNode) == (node.number >= latest.size() or not node.suits(was.plan_size))
  claim (fails Sealed) == (latest.desk.has_sealed(node.number) and node.suits(was.plan_size))
  claim if fails { @past == was }
  claim if succeeds {
    spec mark = @past.desks[desk].latest()
    @past == was.with_mark(desk, mark)
      and latest.reported.size == latest.size()
      and mark.reported
        == latest.reported.with_item_at(node.number, latest.reported[node.number] + amount)
      and mark.desk.last_revision == latest.desk.last_revision
      and (result or mark.desk.log.entries.is_empty())
  }

  proof ends_are_sound(was.desks[desk], was.stage)
  has_news = @stripes[desk_key(desk)].report_at_desk(
    desk_key(desk),
    node,
    amount,
  ) catch NoSuchDesk {} {
    never
  }

  spec after = @stripes[desk_key(desk)].desk else never
  spec mark = latest.next(after).with_report(node.number, amount)
  proof step_keeps_history(was.desks[desk], was.stage, after, node.number, amount)
  proof sums_after_step(was, desk, was.desks[desk].then(mark))
  @past = proof_only(was.with_mark(desk, mark))
  has_news
}

pub fn Office.request_flush(edit self, desk: Size, nodes: [Size]) {
  spec was = old @past
  spec latest = was.desks[desk].latest()

  proved require desk < @past.desks.size
  claim @past.has_one_more_mark(was, desk)
  claim every node in nodes { @past.desks[desk].latest().is_requested(node) }

  proof ends_are_sound(was.desks[desk], was.stage)
  @stripes[desk_key(desk)].request_flush(desk_key(desk), nodes)
  spec after = @stripes[desk_key(desk)].desk else never
  spec mark = latest.next(after).with_report(0, 0)
  proof step_keeps_history(was.desks[desk], was.stage, after, 0, 0)
  proof sums_after_step(was, desk, was.desks[desk].then(mark))
  @past = proof_only(was.with_mark(desk, mark))
}

pub fn Office.news(edit self, desk: Size) -> Logbook? {
  spec was = old @past
  spec latest = was.desks[desk].latest()

  proved require desk < @past.desks.size
  claim @past.has_one_more_mark(was, desk)
  claim @past.desks[desk].latest().desk.log.is_news(result)
    and @past.desks[desk].latest().desk.requested.is_empty()
  claim every node: Size {
    if latest.is_requested(node) { @past.desks[desk].latest().unlogged(node) == 0 }
  }

  proof ends_are_sound(was.desks[desk], was.stage)
  log = @stripes[desk_key(desk)].news(desk_key(desk))
  spec after = @stripes[desk_key(desk)].desk else never
  spec mark = latest.next(after).with_report(0, 0)
  proof step_keeps_history(was.desks[desk], was.stage, after, 0, 0)
  proof sums_after_step(was, desk, was.desks[desk].then(mark))
  @past = proof_only(was.with_mark(desk, mark))
  log
}

// The place of a mark in its desk's history.
pub spec data When { at: Int }

// The log can be any that the desk has had, however old.
pub fn Office.post(edit self, desk: Size, log: Logbook, taken: ProofOnly<When>) {
  spec was = old @past

  proved require desk < @past.desks.size, @past.desks[desk].marks.get(taken.at)?.desk.log == log
  claim @past == was.with_desk(desk, was.desks[desk].counting(taken.at))
  claim log.first + log.entries.size <= @past.desks[desk].on_board().written.size

  proof posting_keeps_history(was.desks[desk], was.stage, taken.at)
  proof sums_after_step(was, desk, was.desks[desk].counting(taken.at))
  proof posting_keeps_closed_nodes(was, desk, taken.at)
  @stripes[directory_key].post(directory_key, desk, log)
  @past = proof_only(was.with_desk(desk, was.desks[desk].counting(taken.at)))
}

// An empty log needn't be posted, since the board has counted everything before it.
pub fn Office.skip_post(edit self, desk: Size, taken: ProofOnly<When>) {
  spec was = old @past

  proved require desk < @past.desks.size
  proved require @past.desks[desk].marks.get(taken.at) is some(mark)
    and mark.desk.log.entries.is_empty()
  claim @past == was.with_desk(desk, was.desks[desk].counting(taken.at))

  proof posting_keeps_history(was.desks[desk], was.stage, taken.at)
  proof sums_after_step(was, desk, was.desks[desk].counting(taken.at))
  proof posting_keeps_closed_nodes(was, desk, taken.at)
  @past = proof_only(was.with_desk(desk, was.desks[desk].counting(taken.at)))
}

// Only entries that have been posted may be settled.
pub fn Office.settle_desk(edit self, desk: Size, end: Size) {
  spec was = old @past

  proved require desk < @past.desks.size, end <= @past.desks[desk].on_board().written.size
  claim @past.has_one_more_mark(was, desk)

  @stripes[desk_key(desk)].settle_desk(desk_key(desk), end)
  spec after = @stripes[desk_key(desk)].desk else never
  spec mark = Mark { ..was.desks[desk].latest(), desk: after }
  proof settling_keeps_history(was.desks[desk], was.stage, after, end)
  proof sums_after_step(was, desk, was.desks[desk].then(mark))
  @past = proof_only(was.with_mark(desk, mark))
}

pub fn Office.begin_move(edit self, branch: Node, to: Node) -> MoveTurn fails UnknownNode {
  spec was = old @past

  claim if succeeds and result is :begun(move) {
    @past == Past { ..was, stage: was.stage.after(move), current: Revision.move(move) }
      and (move.branch, move.new_parent) == (branch, to)
      and was.stage.now.can_move(branch.number, to.number)
      and (was.estate.is_open(branch.number) and was.estate.is_open(to.number))
  } else {
    @past == was
  }

  claim succeeds == ((old self).has(branch) and (old self).has(to))
  claim if succeeds {
    match result {
      :refused => was.stage.now.is_within(to.number, branch.number)
      :already_there =>
        branch.number != root and was.stage.now.parents.get(branch.number) == to.number
      :behind(earlier) => was.current == earlier
      :closed => not (was.estate.is_open(branch.number) and was.estate.is_open(to.number))
      :begun(_) => true
    }
  }

  // The grand total doesn't change, even for a quick read.
  claim @quick_grand_total() == (old self).quick_grand_total()

  turn = @stripes[directory_key].begin_move(directory_key, branch, to)
  if turn is :begun(move) {
    prove every history in was.desks { history.is_sound(was.stage.after(move)) } by {
      new_move_keeps_history(history, was.stage, move)
    }

    prove every node in 0..was.stage.now.size() {
      shown(was.desks, was.stage.after(move), node)
        == shown(was.desks, was.stage, node)
          + move.change_at(node, shown(was.desks, was.stage, move.branch.number))
    } by {
      sums_after_move(was.desks, was.stage, move, node)
    }

    proof route_gives_new_totals(move, was.stage.now, was.estate.rebooked)
    proof move_keeps_balance(was.estate, was.stage.now, branch.number, to.number)
    @past = proof_only(Past { ..was, stage: was.stage.after(move), current: Revision.move(move) })
  }

  turn
}

// A rebooking is made in this one step, unless a revision has to end first.
pub fn Office.begin_rebooking(edit self, from: Node, to: Node, amount: Int) -> RebookingTurn
    fails UnknownNode {
  spec was = old @past
  spec tree = was.stage.now

  claim succeeds == ((old self).has(from) and (old self).has(to))
  claim if succeeds {
    match result {
      :done => was.current is none
        and @past
          == Past { ..was, estate: was.estate.rebooking(tree, from.number, to.number, amount) }
        and @past.estate.has_rebooked(was.estate, tree, from.number, to.number, amount)
      :behind(earlier) => was.current == earlier and @past == was
      :begun(_) => false
    }
  } else {
    @past == was
  }

  // The grand total doesn't change, for an exact read or a quick one.
  claim tree.total(@past.estate.rebooked, root) == tree.total(was.estate.rebooked, root)
  claim @quick_grand_total() == (old self).quick_grand_total()

  turn = @stripes[directory_key].begin_rebooking(directory_key, from, to, amount)
  if turn is :done {
    proof rebooking_keeps_balance(was.estate, tree, from.number, to.number, amount)
    @past =
      proof_only(Past { ..was, estate: was.estate.rebooking(tree, from.number, to.number, amount) })
  }

  turn
}

// An opening adds one node, with no reports, or else begins a division that has to come first.
pub fn Office.begin_opening(edit self, parent: Node) -> OpeningTurn fails UnknownNode {
  spec was = old @past

  claim succeeds == (old self).has(parent)
  claim every node: Node {
    if (old self).has(node) { @has(node) }
  }

  claim if fails { @past == was }
  claim if succeeds {
    match result {
      :begun(opening) => was.estate.is_open(parent.number)
        and (@has(opening.node) and opening.node.number == was.stage.now.size())
        and @past == Past {
          ..was,
          stage: was.stage.then(was.stage.now.with_child(parent.number)),
          current: Revision.opening(opening),
          estate: was.estate.with_node(),
        }
      :behind(earlier) => @past.current == earlier
        and (@past == was or (earlier is :division(_) and @past == was.beginning(earlier)))
      :closed => not was.estate.is_open(parent.number) and @past == was
    }
  }

  turn = @stripes[directory_key].begin_opening(directory_key, parent)
  if turn is :begun(opening) {
    spec now = was.stage.now.with_child(parent.number)
    proof board_is_ready(was, now)
    proof total_with_child(was.stage.now, was.estate.rebooked, parent.number)
    proof opening_keeps_balance(was.estate, was.stage.now, parent.number)
    @past = proof_only(
      Past {
        ..was,
        stage: was.stage.then(now),
        current: Revision.opening(opening),
        estate: was.estate.with_node(),
      }
    )
  } else if turn is :behind(earlier) {
    proof if was.current is none { board_is_ready(was, was.stage.now) }
    @past = proof_only(if was.current is none { was.beginning(earlier) } else { was })
  }

  turn
}

// The past once a closing or a division has begun. Neither changes the outline.
pub spec fn Past.beginning(self, revision: Revision) -> Past {
  Past { ..self, stage: @stage.then(@stage.now), current: revision }
}

pub fn Office.begin_closing(edit self, top: Node) -> ClosingTurn fails UnknownNode {
  spec was = old @past

  claim succeeds == (old self).has(top)
  claim if succeeds and result is :begun(closing) {
    @past == was.beginning(:closing(closing)) and closing.branch.nodes.first() == top.number
  } else {
    @past == was
  }

  claim if succeeds {
    match result {
      :behind(earlier) => was.current == earlier
      :closed => not was.estate.is_open(top.number)
      :begun(_) => was.estate.is_open(top.number)
    }
  }

  turn = @stripes[directory_key].begin_closing(directory_key, top)
  if turn is :begun(closing) {
    proof board_is_ready(was, was.stage.now)
    @past = proof_only(was.beginning(:closing(closing)))
  }

  turn
}

// The revision can be the current one, or any that has ended.
pub fn Office.revise_desk(edit self, desk: Size, revision: Revision) {
  spec was = old @past
  spec latest = was.desks[desk].latest()

  proved require desk < @past.desks.size
  proved require @past.has_ended(revision.number()) or @past.current == revision
  claim @past.desks[desk].latest().desk.last_revision >= revision.number()
  claim @past == was
    or (@past == was.with_mark(desk, @past.desks[desk].latest())
      and @past.desks[desk].latest().reported
        == if revision is :opening(_) { latest.reported + [0] } else { latest.reported })

  proof ends_are_sound(was.desks[desk], was.stage)
  @stripes[desk_key(desk)].revise_desk(desk_key(desk), revision)
  spec after = @stripes[desk_key(desk)].desk else never
  spec is_news = revision.number() > latest.desk.last_revision
  spec mark = revised(latest, after, revision)
  proof if is_news {
    revision_keeps_history(was, was.desks[desk], after, revision)
  }

  proof sums_after_step(was, desk, was.desks[desk].then(mark))
  @past = proof_only(if is_news { was.with_mark(desk, mark) } else { was })
}

spec fn revised(mark: Mark, desk: Desk, revision: Revision) -> Mark {
  require mark.reported.size > 0

  match revision {
    :move(move) => mark.next(desk).with_move(move)
    :opening(_) => mark.with_node(desk)
    :closing(_) | :division(_) => mark.next(desk).with_report(0, 0)
    :rebooking(_) => mark
  }
}

proof fn revision_keeps_history(past: Past, history: History, desk: Desk, revision: Revision) {
  spec latest = history.latest()

  require history.is_sound(past.stage),
    past.stage.is_sound(),
    past.is_staged(),
    past.current == revision
  require latest.desk.last_revision < past.stage.number,
    latest.reported.size > 0,
    is_revised(desk, latest.desk, revision)

  claim history.then(revised(latest, desk, revision)).is_sound(past.stage)

  ends_are_sound(history, past.stage)
  match revision {
    :move(move) => relink_keeps_history(history, past.stage, desk, move)
    :opening(opening) => new_cell_keeps_history(
      history, past.stage, desk, opening.number, opening.parent.number, opening.share,
    )
    :closing(_) | :division(_) => step_keeps_history(history, past.stage, desk, 0, 0)
    :rebooking(_) => {}
  }
}

// Whether a desk has just made its part of a revision.
spec fn is_revised(desk: Desk, was: Desk, revision: Revision) -> Bool {
  desk.allowance == was.allowance
    and desk.has_only_logged_since(was)
    and desk.last_revision == revision.number()
    and match revision {
      :move(move) => desk.is_relinked(was, move.number, move.branch.number, move.new_parent.number)
        and desk.follows_outline()
        and desk.sealed == was.sealed
      :opening(opening) => desk.has_added_cell(
        was, opening.number, opening.parent.number, opening.share,
      ) and desk.sealed == was.sealed
      :closing(_) | :division(_) => desk.has_only_climbed(was)
        and every node: Size { desk.has_sealed(node) or not was.has_sealed(node) }
      :rebooking(_) => false
    }
}

// A revision may only end once every desk has made it, and posted what it had logged by then.
pub fn Office.end_revision(edit self, number: Size) {
  spec was = old @past

  proved require number != @past.stage.number
    or (@past.has_heard_of_last_revision() and @past.current is not some(:closing(_)))
  claim @past == if number == was.stage.number { Past { ..was, current: none } } else { was }

  @stripes[directory_key].end_revision(directory_key, number)
  @past = proof_only(if number == was.stage.number { Past { ..was, current: none } } else { was })
}

// Whether the board has all of a closing branch's reports, and this is their sum with those nodes'
// adjustments.
pub spec fn Past.can_close(self, closing: Closing, total: Int) -> Bool {
  @has_heard_of_last_revision()
    and (every node in closing.branch.nodes { @is_done_with(node) })
    and total
      == closing.branch.nodes.sum(node => @posted().get(node) else 0) + closing.branch.adjustment
}

// A closing changes no report and no parent, so each node that stays open keeps its total. Just the
// branch closes, and `total` is the sum of all its reports and rebookings.
pub fn Office.end_closing(edit self, closing: Closing, total: i128) {
  spec was = old @past
  spec top = closing.branch.nodes.first() else root

  proved require @past.has_ended(closing.number)
    or (@past.current == Revision.closing(closing) and @past.can_close(closing, total))
  claim @past.desks == was.desks and @past.stage.now == was.stage.now
  claim @past.estate.rebooked == was.estate.rebooked
  claim if was.has_ended(closing.number) {
    @past == was
  } else {
    total == was.estate.total(was.stage.now, was.posted(), top)
      and @past.has_ended(closing.number)
      and every node, is_closed in @past.estate.is_closed {
        is_closed == (was.estate.is_closed[node] or was.stage.now.is_within(node, top))
      }
  }

  spec before = (@stripes[directory_key].directory else never).value
  @stripes[directory_key].end_closing(directory_key, closing.number, total)
  spec next = (@stripes[directory_key].directory else never).value.current_revision
  spec is_news = not was.has_ended(closing.number)
  spec ended = if is_news {
    Past { ..was, current: none, estate: was.estate.closing(was.stage.now, top, was.posted()) }
  } else {
    was
  }

  proof if is_news {
    adjustments_are_owed(was.estate, before, closing.branch.nodes, top)
    heirs_give_total(was.estate, was.stage.now, closing.branch.nodes, top, was.posted())
    closing_keeps_balance(was.estate, was.stage.now, top, was.posted())
    board_is_ready(ended, was.stage.now)
    prove every node in 0..was.stage.now.size() {
      if was.stage.now.is_within(node, top) and not was.estate.is_closed[node] {
        closing.branch.nodes.has(node)
      }
    }
  }

  @past =
    proof_only(if is_news and next is some(division) { ended.beginning(division) } else { ended })
}

// Whether the node was in the plan when this tree started, or was opened in this tree.
pub spec fn Office.has(self, node: Node) -> Bool {
  @stripes.get(directory_key)?.directory?.value.keys.get(node.number) == node.key
    and node.suits(@past.plan_size)
}

spec fn Office.quick_grand_total(self) -> Int? {
  @stripes.get(directory_key)?.board?.value.sums.get(root)?.total
}

// A quick total is within the allowance of the true total of the counted reports and all the
// rebookings, at any time. The outline keeps each closed node beneath its heir, so that includes
// theirs.
pub fn Office.quick_total(self, node: Node) -> i128 {
  claim if @past.estate.is_open(node.number) {
    -@past.allowance
      <= result - @past.estate.total(@past.stage.now, @past.counted(), node.number)
      <= @past.allowance
  } else {
    result == 0
  }

  total = read_quickly(@stripes, node)
  proof shown_adds_up_close(@past.desks, @past.stage, @past.part, node.number)
  prove every history in @past.desks {
    history.on_board().reported.size <= @past.stage.now.size()
  } by {
    ends_are_sound(history, @past.stage)
  }

  proof total_of_merged(
    @past.stage.now,
    @past.desks.map(history => history.on_board().reported),
    node.number,
  )
  total
}

fn read_quickly(stripes: List<Tree>, node: Node) -> i128 {
  proved require stripes.size == stripe_count,
    every stripe in stripes { stripe.counters.is_empty() }
  claim stripes[directory_key].directory?.value.shape.is_closed.get(node.number) is some(is_closed)
    and if is_closed {
      result == 0
    } else {
      stripes[directory_key].board?.value.sums.get(node.number)?.total == result
    }

  with Steps = copy stripes { tally.quick_total(Steps, node) }
}

proof fn shown_adds_up_close(desks: [History], stage: Stage, part: Int, top: Int) {
  require stage.is_sound(), stage.now.has(top)
  require every history in desks {
    history.is_sound(stage) and history.latest().desk.allowance == part
  }

  claim -part * desks.size
    <= shown(desks, stage, top)
      - desks.sum(history => stage.now.total(history.on_board().reported, top))
    <= part * desks.size

  if desks.last() is some(last) {
    shown_is_close(last.on_board(), stage, top)
    shown_adds_up_close(desks[..desks.size - 1], stage, part, top)
  }
}

pub fn Office.current_revision(self) -> Revision? {
  claim result == @past.current

  @stripes[directory_key].current_revision(directory_key)
}

pub fn Office.desk_count(self) -> Size {
  claim result == @past.desks.size

  :desks(count) = @stripes[directory_key].which_kind(directory_key) else never
  count
}

// Whether these are a branch's open nodes, and the sum of their adjustments.
pub spec fn Past.lists(self, top: Int, nodes: [Size], adjustment: Int) -> Bool {
  lists_open(@stage.now, @estate.is_closed, nodes, top)
    and adjustment == nodes.sum(node => @estate.owed.get(node) else 0)
    and @estate.is_balanced(@stage.now)
    and (@estate.is_open(top) or nodes.is_empty())
}

pub fn Office.branch(self, top: Node) -> (List<Size>, i128) fails UnknownNode {
  claim succeeds == @has(top)
  claim if succeeds { @past.lists(top.number, result.0, result.1) }

  (_, nodes, adjustment) = @stripes[directory_key].branch(directory_key, top)
  (nodes, adjustment)
}

// What an exact read counts at each node is just what the board has.
pub proof fn read_is_posted(past: Past) {
  require every history in past.desks { history.is_sound(past.stage) }
  claim past.read() == past.posted()

  prove every node in 0..past.stage.now.size() {
    past.read()[node] == posted_own(past.desks, node)
  } by {
    prove every history in past.desks {
      (history.read().get(node) else 0) == own_in(history.on_board().written, node)
    } by {
      board_has_what_is_read(history, past.stage, node)
    }
  }
}

// An exact read's last step gives the total of the branch as it was listed, closed nodes and all,
// whatever has moved, opened, closed or been rebooked since.
pub fn Office.exact_total(
  self,
  nodes: [Size],
  adjustment: i128,
  top: Node,
  listed: ProofOnly<Past>,
) -> i128 {
  spec tree = listed.stage.now

  proved require listed.lists(top.number, nodes, adjustment), @past.estate.follows(listed.estate)
  proved require listed.estate.is_closed.size == tree.size(), listed.estate.owed.size == tree.size()
  claim result
    == if listed.estate.is_open(top.number) {
      listed.estate.total(tree, @past.read()[..tree.size()], top.number)
    } else {
      0
    }

  spec counts = @past.posted()[..tree.size()]
  proof read_is_posted(@past)
  proof if listed.estate.is_open(top.number) {
    heirs_give_total(listed.estate, tree, nodes, top.number, counts)
  }

  prove every node in nodes { counts.get(node) == @past.posted().get(node) }
  adjustment + @own_total(nodes)
}

pub fn Office.own_total(self, nodes: [Size]) -> i128 {
  claim result == nodes.sum(node => @past.posted().get(node) else 0)

  @stripes[directory_key].own_total(directory_key, nodes)
}
