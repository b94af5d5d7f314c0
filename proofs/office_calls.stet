// One caller at a time, on a tree with `threads`. These take the steps that with_desks.stet does,
// apart from flushing a branch in parts. They show that its order meets all that an Office asks,
// and what a finished call has achieved. office_calls.tests checks that they give the real calls'
// totals.

import ../logbook { own_in }
import ../outline { max_nodes, root }
import ../revision { Closing, Revision }
import ../shape { lists_open }
import ../tally { Node, Sealed, UnknownNode }
import ./desk_history { History, ends_are_sound }
import ./office { Office, Past, When, read_is_posted }

// The sum of all the reports that have been made at each node.
spec fn reported(past: Past) -> List<Int> {
  past.stage.now.merged(past.desks.map(history => history.latest().reported))
}

// Whether the tree and the reports are as they were, and only this desk has done anything.
spec fn is_only_tidied(past: Past, was: Past, desk: Int) -> Bool {
  0 <= desk < was.desks.size
    and past.desks.size == was.desks.size
    and past == was.with_desk(desk, past.desks[desk])
    and past.desks[desk].latest().reported == was.desks[desk].latest().reported
    and past.desks[desk].latest().desk.last_revision == was.desks[desk].latest().desk.last_revision
}

// Whether only the desks have done anything, and none has taken a report.
spec fn has_same_truth(past: Past, was: Past) -> Bool {
  past == Past { ..was, desks: past.desks }
    and past.desks.size == was.desks.size
    and every desk, history in past.desks {
      every node in 0..was.stage.now.size() {
        (history.latest().reported.get(node) else 0)
          == (was.desks[desk].latest().reported.get(node) else 0)
      }
    }
}

proof fn same_reports(past: Past, was: Past) {
  require has_same_truth(past, was)
  claim reported(past) == reported(was)
}

fn post_news(edit office: Office, desk: Size) {
  spec was = old office.past
  spec before = was.desks[desk]

  proved require desk < office.past.desks.size
  claim is_only_tidied(office.past, was, desk)
  claim before.marks.is_prefix_of(office.past.desks[desk].marks)
    and office.past.desks[desk].counted == before.marks.size
  claim office.past.desks[desk].on_board().reported == before.latest().reported
  claim office.past.desks[desk].on_board().desk.last_revision == before.latest().desk.last_revision
  claim office.past.desks[desk].on_board().desk.requested.is_empty()
  claim office.past.desks[desk].on_board().desk.sealed == before.latest().desk.sealed
    and office.past.desks[desk].latest().desk.sealed == before.latest().desk.sealed
  claim every node: Size {
    if before.latest().is_requested(node) { office.past.desks[desk].on_board().unlogged(node) == 0 }
  }

  news = office.news(desk)
  taken: ProofOnly<When> = proof_only(When { at: before.marks.size })
  log = news else return office.skip_post(desk, taken)
  office.post(desk, log, taken)
  office.settle_desk(desk, log.end())
}

// By the time a report returns, quick totals count it, and all that came before it at its desk.
pub fn report(edit office: Office, desk: Size, node: Node, amount: Int) fails UnknownNode | Sealed {
  spec counts = (old office.past).desks[desk].latest().reported

  proved require desk < office.past.desks.size
  claim if (old office.past).current is none {
    succeeds
      == ((old office.past).estate.is_open(node.number) and node.suits(office.past.plan_size))
  }

  claim if succeeds {
    node.number < counts.size
      and office.past.desks[desk].on_board().reported
        == counts.with_item_at(node.number, counts[node.number] + amount)
  }

  proof ends_are_sound(office.past.desks[desk], office.past.stage)
  if office.report_at_desk(desk, node, amount) {
    post_news(edit office, desk)
  } else {
    office.skip_post(desk, proof_only(When { at: office.past.desks[desk].marks.size - 1 }))
  }
}

fn revise_desks(edit office: Office, revision: Revision) {
  spec was = old office.past

  proved require office.past.current == revision
  claim has_same_truth(office.past, was) and office.past.has_heard_of_last_revision()

  desk_count = office.desk_count()
  for desk in 0..desk_count {
    invariant has_same_truth(office.past, was)
    invariant every done in 0..desk {
      office.past.desks[done].on_board().desk.last_revision == was.stage.number
    }

    office.revise_desk(desk, revision)
    proof ends_are_sound(office.past.desks[desk], was.stage)
    post_news(edit office, desk)
  }
}

// A move, an opening or a division can be ended once each desk has been told of it, and it changes
// no report.
pub fn finish_revision(edit office: Office, revision: Revision) {
  spec was = old office.past

  proved require office.past.current == revision, revision is not :closing(_)
  claim office.past.stage == was.stage
    and office.past.estate == was.estate
    and office.past.current is none
  claim reported(office.past) == reported(was)

  revise_desks(edit office, revision)
  proof same_reports(office.past, was)
  office.end_revision(revision.number())
}

// A closing returns the sum of all the reports and rebookings in the branch, and changes none of
// those and no parent.
pub fn finish_closing(edit office: Office, closing: Closing) -> i128 {
  spec was = old office.past
  spec top = closing.branch.nodes.first() else root

  proved require office.past.current == Revision.closing(closing)
  claim result == was.estate.total(was.stage.now, reported(was), top)
  claim office.past.estate.rebooked == was.estate.rebooked
  claim office.past.stage.now == was.stage.now and reported(office.past) == reported(was)
  claim every node, is_closed in office.past.estate.is_closed {
    is_closed == (was.estate.is_closed[node] or was.stage.now.is_within(node, top))
  }

  revise_desks(edit office, :closing(closing))
  proof same_reports(office.past, was)
  spec sealed = office.past
  prove every history in sealed.desks {
    history.latest().desk.last_revision == was.stage.number
  } by {
    ends_are_sound(history, was.stage)
  }

  flush_desks(edit office, closing.branch.nodes)
  proof same_reports(office.past, sealed)
  total = office.own_total(closing.branch.nodes) + closing.branch.adjustment
  proof branch_is_posted(office.past, closing.branch.nodes, top)
  office.end_closing(closing, total)
  total
}

// An exact total is the sum of all the reports and rebookings in the branch, even those to nodes
// that have closed.
pub fn exact_total(edit office: Office, top: Node) -> i128 fails UnknownNode {
  spec was = old office.past

  claim if succeeds {
    result
      == if was.estate.is_open(top.number) {
        was.estate.total(was.stage.now, reported(was), top.number)
      } else {
        0
      }
  }

  (nodes, adjustment) = office.branch(top)
  flush_desks(edit office, nodes)
  proof same_reports(office.past, was)
  proof branch_is_posted(office.past, nodes, top.number)
  proof read_is_posted(office.past)
  office.exact_total(nodes, adjustment, top, proof_only(was))
}

// Whether the board has all the reports that this desk has taken for these nodes.
spec fn has_flushed(history: History, nodes: [Size]) -> Bool {
  history.on_board().reported == history.latest().reported
    and history.on_board().desk.last_revision == history.latest().desk.last_revision
    and history.on_board().desk.sealed == history.latest().desk.sealed
    and every node in nodes { history.on_board().unlogged(node) == 0 }
}

// With its open nodes flushed, a branch has all of its reports on the board.
proof fn branch_is_posted(past: Past, nodes: [Size], top: Int) {
  spec tree = past.stage.now

  require lists_open(tree, past.estate.is_closed, nodes, top),
    past.estate.is_closed.size == tree.size(),
    tree.size() <= max_nodes
  require every history in past.desks {
    history.is_sound(past.stage) and has_flushed(history, nodes)
  }

  require every node, is_closed in past.estate.is_closed {
    if is_closed { past.is_done_with(node) }
  }

  claim tree.total(past.posted(), top) == tree.total(reported(past), top)

  prove every node in 0..tree.size() {
    if tree.is_within(node, top) { past.posted()[node] == reported(past)[node] }
  } by {
    prove every history in past.desks {
      own_in(history.on_board().written, node) == (history.latest().reported.get(node) else 0)
    } by {
      ends_are_sound(history, past.stage)
    }
  }

  unfold tree.total(past.posted(), top)
  unfold tree.total(reported(past), top)
}

fn flush_desks(edit office: Office, nodes: [Size]) {
  spec was = old office.past

  claim has_same_truth(office.past, was)
  claim every desk, history in office.past.desks {
    has_flushed(history, nodes)
      and history.latest().desk.last_revision == was.desks[desk].latest().desk.last_revision
  }

  desk_count = office.desk_count()
  for desk in 0..desk_count {
    invariant every done in 0..desk { has_flushed(office.past.desks[done], nodes) }

    flush(edit office, desk, nodes)
  }
}

fn flush(edit office: Office, desk: Size, nodes: [Size]) {
  spec was = old office.past

  proved require desk < office.past.desks.size
  claim is_only_tidied(office.past, was, desk) and has_flushed(office.past.desks[desk], nodes)

  office.request_flush(desk, nodes)
  post_news(edit office, desk)
}
