// A tree with `threads`, whose locked steps are taken in any order, by any number of threads.
//
// An Office holds the real stripes from `Plan.start`, and each of its methods takes one real step.
// Each keeps the type's claims, so those hold after any sequence of steps. The `proved require`
// lines are all that's asked of that sequence.

import ../board { Board }
import ../desk { Posting, own_in }
import ../directory { Directory, Move, Turn }
import ../outline { Outline, root, total_of_merged }
import ../shape { listing_gives_total, lists_branch }
import ../tally {
  Allowance, Node, Plan, Sealed, Tree, UnknownKey, desk_key, desks_have_their_own_stripes,
  directory_key, lock_count, stripe_count,
}
import ./desk_history {
  History, board_has_what_is_read, ends_are_sound, new_history_is_sound, new_move_keeps_history,
  posting_keeps_history, relink_keeps_history, settling_keeps_history, step_keeps_history,
}
import ./mark { Mark, Stage, shown_is_close }

port Steps = Tree

// `part` is each desk's part of the allowance.
pub spec data Past { allowance: Int, part: Int, stage: Stage, desks: List<History> }

pub spec fn Past.with_desk(self, desk: Int, history: History) -> Past {
  require 0 <= desk < @desks.size

  Past { ..self, desks: @desks.with_item_at(desk, history) }
}

pub spec fn Past.with_mark(self, desk: Int, mark: Mark) -> Past {
  require 0 <= desk < @desks.size

  @with_desk(desk, @desks[desk].then(mark))
}

// Whether one desk has taken a step that was neither a report nor a move, and nothing else changed.
pub spec fn Past.has_one_more_mark(self, was: Past, desk: Int) -> Bool {
  require 0 <= desk < was.desks.size

  before = was.desks[desk].latest()
  mark = @desks.get(desk)?.latest() else return false
  self == was.with_mark(desk, mark)
    and mark.reported == before.reported
    and mark.desk.last_revision == before.desk.last_revision
}

// The sum of the reports at each node that the board has counted. From each desk, those are all the
// reports up to some time. That time never goes back, and `post` and `skip_post` advance it.
pub spec fn Past.counted(self) -> List<Int> {
  @stage.now.merged(@desks.map(history => history.on_board().reported))
}

// The sum of the reports at each node that an exact read would count. desk_history.stet says which.
pub spec fn Past.read(self) -> List<Int> {
  @stage.now.merged(@desks.map(history => history.read()))
}

pub type Office { stripes: List<Tree>, pub readonly past: ProofOnly<Past> }
  claim @stripes.size == stripe_count and every stripe in @stripes { stripe.counters.is_empty() }
  claim 0 < @past.desks.size <= lock_count and @past.part * @past.desks.size <= @past.allowance
  claim @past.stage.is_sound()
  claim every desk, history in @past.desks {
    history.is_sound(@past.stage)
      and @stripes[desk_key(desk)].desk == history.latest().desk
      and history.latest().desk.allowance == @past.part
  }
  claim @stripes[directory_key].directory is some(directory)
    and is_directory_of(directory.value, @past)
  claim @stripes[directory_key].board is some(board) and is_board_of(board.value, @past)
  claim every method {
    @past.allowance == old @past.allowance and @past.desks.size == old @past.desks.size
  }
  claim every method {
    every node: Node { @has(node) == (old self).has(node) }
  }
  claim every method {
    every desk, history in old @past.desks {
      history.marks.is_prefix_of(@past.desks[desk].marks)
        and history.counted <= @past.desks[desk].counted
    }
  }

spec fn is_directory_of(directory: Directory, past: Past) -> Bool {
  directory.shape.outline == past.stage.now
    and directory.keys.size == past.stage.now.size()
    and directory.last_revision == past.stage.number
    and if directory.current_revision is none {
      past.has_heard_of_last_revision()
    } else {
      directory.current_revision is some(:move(move)) and past.stage.move == move
    }
}

// Whether every desk has made the last move, and the board has all that it logged before that.
pub spec fn Past.has_heard_of_last_revision(self) -> Bool {
  every history in @desks { history.on_board().desk.last_revision == @stage.number }
}

spec fn is_board_of(board: Board, past: Past) -> Bool {
  board.last_move == past.stage.move
    and board.sums.size == past.stage.now.size()
    and board.entry_counts.size == past.desks.size
    and (every desk, history in past.desks {
      board.entry_counts[desk] == history.on_board().written.size
    })
    and every node, sums in board.sums {
      sums.total == shown(past.desks, past.stage, node) and sums.own == posted_own(past.desks, node)
    }
}

spec fn shown(desks: [History], stage: Stage, node: Int) -> Int {
  desks.sum(history => history.on_board().shown(stage, node))
}

spec fn posted_own(desks: [History], node: Int) -> Int {
  desks.sum(history => own_in(history.on_board().written, node))
}

proof fn sums_after_step(past: Past, desk: Int, history: History) {
  spec (was, now) = (past.desks[desk].on_board(), history.on_board())
  spec desks = past.with_desk(desk, history).desks

  require 0 <= desk < past.desks.size

  claim every node in 0..past.stage.now.size() {
    shown(desks, past.stage, node)
        == shown(past.desks, past.stage, node)
          + now.shown(past.stage, node)
          - was.shown(past.stage, node)
      and posted_own(desks, node)
        == posted_own(past.desks, node) + own_in(now.written, node) - own_in(was.written, node)
  }
}

proof fn sums_after_move(desks: [History], stage: Stage, move: Move, node: Int) {
  require move.number == stage.number + 1
  require every history in desks { history.on_board().desk.last_revision == stage.number }
  claim shown(desks, stage.after(move), node)
    == shown(desks, stage, node) + move.change_at(node, shown(desks, stage, move.branch.number))

  if not desks.is_empty() { sums_after_move(desks[..desks.size - 1], stage, move, node) }
}

pub fn Office.start(plan: Plan, allowance: Allowance, threads: Size) -> Office {
  proved require threads > 0
  claim result.past.allowance == allowance and result.past.stage.now == plan.shape.outline
  claim result.past.desks.size == min(threads, lock_count)
  claim every node: Node { result.has(node) == (plan.keys.get(node.number) == node.key) }
  claim every history in result.past.desks {
    history.marks.size == 1 and history.latest().reported.all(count => count == 0)
  }

  stripes = plan.start(allowance, threads)
  spec count = min(threads, lock_count)
  spec stage = Stage { before: plan.shape.outline, now: plan.shape.outline, number: 0, move: none }
  spec desks =
    range_list(0, count).map(desk => History.new(stripes[desk_key(desk)].desk else never))
  prove every history in desks { history.is_sound(stage) } by {
    new_history_is_sound(history.latest().desk, stage)
  }

  Office { stripes, past: proof_only(Past { allowance, part: allowance / count, stage, desks }) }
}

// Returns whether there's news to post.
pub fn Office.report_at_desk(edit self, desk: Size, node: Node, amount: Int) -> Bool
    fails UnknownKey | Sealed {
  spec was = old @past
  spec latest = was.desks[desk].latest()

  proved require desk < @past.desks.size
  claim succeeds == was.stage.now.has(node.number)
  claim if fails { @past == was }
  claim if succeeds {
    spec mark = @past.desks[desk].latest()
    @past == was.with_mark(desk, mark)
      and latest.reported.size == was.stage.now.size()
      and mark.reported
        == latest.reported.with_item_at(node.number, latest.reported[node.number] + amount)
      and mark.desk.last_revision == latest.desk.last_revision
      and (result or mark.desk.log.entries.is_empty())
  }

  proof ends_are_sound(was.desks[desk], was.stage)
  has_news = @stripes[desk_key(desk)].report_at_desk(desk_key(desk), node, amount)
  spec after = @stripes[desk_key(desk)].desk else never
  spec mark = latest.next(after).with_report(node.number, amount)
  proof step_keeps_history(was.desks[desk], was.stage, after, node.number, amount)
  proof sums_after_step(was, desk, was.desks[desk].then(mark))
  @past = proof_only(was.with_mark(desk, mark))
  has_news
}

pub fn Office.request_flush(edit self, desk: Size, nodes: [Size]) {
  spec was = old @past
  spec latest = was.desks[desk].latest()

  proved require desk < @past.desks.size
  claim @past.has_one_more_mark(was, desk)
  claim every node in nodes { @past.desks[desk].latest().is_requested(node) }

  proof ends_are_sound(was.desks[desk], was.stage)
  @stripes[desk_key(desk)].request_flush(desk_key(desk), nodes)
  spec after = @stripes[desk_key(desk)].desk else never
  spec mark = latest.next(after).with_report(0, 0)
  proof step_keeps_history(was.desks[desk], was.stage, after, 0, 0)
  proof sums_after_step(was, desk, was.desks[desk].then(mark))
  @past = proof_only(was.with_mark(desk, mark))
}

pub fn Office.news(edit self, desk: Size) -> Posting {
  spec was = old @past
  spec latest = was.desks[desk].latest()

  proved require desk < @past.desks.size
  claim @past.has_one_more_mark(was, desk)
  claim result == @past.desks[desk].latest().desk.log
    and @past.desks[desk].latest().desk.requested.is_empty()

  proof ends_are_sound(was.desks[desk], was.stage)
  log = @stripes[desk_key(desk)].news(desk_key(desk))
  spec after = @stripes[desk_key(desk)].desk else never
  spec mark = latest.next(after).with_report(0, 0)
  proof step_keeps_history(was.desks[desk], was.stage, after, 0, 0)
  proof sums_after_step(was, desk, was.desks[desk].then(mark))
  @past = proof_only(was.with_mark(desk, mark))
  log
}

// The place of a mark in its desk's history.
pub spec data When { at: Int }

// The log can be any that the desk has had, however old.
pub fn Office.post(edit self, desk: Size, log: Posting, taken: ProofOnly<When>) {
  spec was = old @past

  proved require desk < @past.desks.size, @past.desks[desk].marks.get(taken.at)?.desk.log == log
  claim @past == was.with_desk(desk, was.desks[desk].counting(taken.at))
  claim log.first + log.entries.size <= @past.desks[desk].on_board().written.size

  proof posting_keeps_history(was.desks[desk], was.stage, taken.at)
  proof sums_after_step(was, desk, was.desks[desk].counting(taken.at))
  @stripes[directory_key].post(directory_key, desk, log)
  @past = proof_only(was.with_desk(desk, was.desks[desk].counting(taken.at)))
}

// An empty log needn't be posted, since the board has counted everything before it.
pub fn Office.skip_post(edit self, desk: Size, taken: ProofOnly<When>) {
  spec was = old @past

  proved require desk < @past.desks.size
  proved require @past.desks[desk].marks.get(taken.at) is some(mark)
    and mark.desk.log.entries.is_empty()
  claim @past == was.with_desk(desk, was.desks[desk].counting(taken.at))

  proof posting_keeps_history(was.desks[desk], was.stage, taken.at)
  proof sums_after_step(was, desk, was.desks[desk].counting(taken.at))
  @past = proof_only(was.with_desk(desk, was.desks[desk].counting(taken.at)))
}

// Only entries that have been posted may be settled.
pub fn Office.settle_desk(edit self, desk: Size, end: Size) {
  spec was = old @past

  proved require desk < @past.desks.size, end <= @past.desks[desk].on_board().written.size
  claim @past.has_one_more_mark(was, desk)

  @stripes[desk_key(desk)].settle_desk(desk_key(desk), end)
  spec after = @stripes[desk_key(desk)].desk else never
  spec mark = Mark { ..was.desks[desk].latest(), desk: after }
  proof settling_keeps_history(was.desks[desk], was.stage, after, end)
  proof sums_after_step(was, desk, was.desks[desk].then(mark))
  @past = proof_only(was.with_mark(desk, mark))
}

pub fn Office.begin_move(edit self, branch: Node, to: Node) -> Turn fails UnknownKey {
  spec was = old @past

  claim if succeeds and result is :begun(move) {
    @past == Past { ..was, stage: was.stage.after(move) }
      and (move.branch, move.new_parent) == (branch, to)
      and was.stage.now.can_move(branch.number, to.number)
  } else {
    @past == was
  }

  claim succeeds == ((old self).has(branch) and (old self).has(to))
  claim if succeeds {
    match result {
      :refused => was.stage.now.is_within(to.number, branch.number)
      :already_there =>
        branch.number != root and was.stage.now.parents.get(branch.number) == to.number
      :behind(earlier) => earlier is :move(move) and was.stage.move == move
      :closed => false
      :begun(_) => true
    }
  }

  // The grand total doesn't change, even for a quick read.
  claim @quick_grand_total() == (old self).quick_grand_total()

  turn = @stripes[directory_key].begin_move(directory_key, branch, to)
  if turn is :begun(move) {
    prove every history in was.desks { history.is_sound(was.stage.after(move)) } by {
      new_move_keeps_history(history, was.stage, move)
    }

    prove every node in 0..was.stage.now.size() {
      shown(was.desks, was.stage.after(move), node)
        == shown(was.desks, was.stage, node)
          + move.change_at(node, shown(was.desks, was.stage, move.branch.number))
    } by {
      sums_after_move(was.desks, was.stage, move, node)
    }

    @past = proof_only(Past { ..was, stage: was.stage.after(move) })
  }

  turn
}

// The move can be the last one that began, or any before it.
pub fn Office.revise_desk(edit self, desk: Size, move: Move) {
  spec was = old @past
  spec latest = was.desks[desk].latest()

  proved require desk < @past.desks.size
  proved require move.number < @past.stage.number or @past.stage.move == move
  claim @past.desks[desk].latest().desk.last_revision >= move.number
  claim @past == was
    or (@past == was.with_mark(desk, @past.desks[desk].latest())
      and @past.desks[desk].latest().reported == latest.reported)

  proof ends_are_sound(was.desks[desk], was.stage)
  @stripes[desk_key(desk)].revise_desk(desk_key(desk), :move(move))
  spec after = @stripes[desk_key(desk)].desk else never
  spec mark = latest.next(after).with_move(move)
  spec is_news = move.number > latest.desk.last_revision
  proof if is_news {
    relink_keeps_history(was.desks[desk], was.stage, after, move)
  }

  proof sums_after_step(was, desk, was.desks[desk].then(mark))
  @past = proof_only(if is_news { was.with_mark(desk, mark) } else { was })
}

// A move may only end once every desk has made it, and posted what it had logged by then.
pub fn Office.end_revision(edit self, number: Size) {
  proved require number != @past.stage.number or @past.has_heard_of_last_revision()
  claim @past == old @past

  @stripes[directory_key].end_revision(directory_key, number)
}

// Whether the node is from this tree's plan.
pub spec fn Office.has(self, node: Node) -> Bool {
  @stripes.get(directory_key)?.directory?.value.keys.get(node.number) == node.key
}

spec fn Office.quick_grand_total(self) -> Int? {
  @stripes.get(directory_key)?.board?.value.sums.get(root)?.total
}

// A quick total is within the allowance of the true total of the counted reports, at any time.
pub fn Office.quick_total(self, node: Node) -> i128 {
  claim -@past.allowance
    <= result - @past.stage.now.total(@past.counted(), node.number)
    <= @past.allowance

  total = read_quickly(@stripes, node)
  proof shown_adds_up_close(@past.desks, @past.stage, @past.part, node.number)
  prove every history in @past.desks {
    history.on_board().reported.size == @past.stage.now.size()
  } by {
    ends_are_sound(history, @past.stage)
  }

  proof total_of_merged(
    @past.stage.now,
    @past.desks.map(history => history.on_board().reported),
    node.number,
  )
  total
}

fn read_quickly(stripes: List<Tree>, node: Node) -> i128 {
  proved require stripes.size == stripe_count,
    every stripe in stripes { stripe.counters.is_empty() }
  claim stripes[directory_key].board?.value.sums.get(node.number)?.total == result

  with Steps = copy stripes { tally.quick_total(Steps, node) }
}

proof fn shown_adds_up_close(desks: [History], stage: Stage, part: Int, top: Int) {
  require stage.is_sound(), stage.now.has(top)
  require every history in desks {
    history.is_sound(stage) and history.latest().desk.allowance == part
  }

  claim -part * desks.size
    <= shown(desks, stage, top)
      - desks.sum(history => stage.now.total(history.on_board().reported, top))
    <= part * desks.size

  if desks.last() is some(last) {
    shown_is_close(last.on_board(), stage, top)
    shown_adds_up_close(desks[..desks.size - 1], stage, part, top)
  }
}

pub fn Office.desk_count(self) -> Size {
  claim result == @past.desks.size

  @stripes[directory_key].desk_count(directory_key)
}

pub fn Office.branch(self, top: Node) -> List<Size> fails UnknownKey {
  claim succeeds == @has(top)
  claim if succeeds { lists_branch(@past.stage.now, result, top.number) }

  match @stripes[directory_key].branch(directory_key, top).0 {
    :desk_numbers(nodes) => nodes
    :counter_keys(_) => panic("an office has desks")
  }
}

// An exact read's last step gives the total of the branch as it was listed, whatever has moved
// since.
pub fn Office.own_total(self, nodes: [Size], top: Node, listed: ProofOnly<Outline>) -> i128 {
  proved require lists_branch(listed, nodes, top.number), listed.size() == @past.stage.now.size()
  claim result == listed.total(@past.read(), top.number)

  prove every node in 0..listed.size() { @past.read()[node] == posted_own(@past.desks, node) } by {
    prove every history in @past.desks {
      history.read().get(node) == own_in(history.on_board().written, node)
    } by {
      board_has_what_is_read(history, @past.stage, node)
    }
  }

  proof listing_gives_total(listed, nodes, top.number, @past.read())
  @stripes[directory_key].own_total(directory_key, nodes)
}
