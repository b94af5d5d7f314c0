// One caller at a time, on a tree with `threads`. These take the steps that posting.stet does,
// apart from flushing a branch in parts. They show that its order meets all that an Office asks,
// and what a finished call has achieved. office_calls.tests checks that they give the real calls'
// totals.

import ../directory { Move }
import ../shape { listing_gives_total }
import ../tally { Node, Sealed, UnknownKey }
import ./desk_history { ends_are_sound, read_has_all_before_request }
import ./office { Office, Past, When }

// The sum of all the reports that have been made at each node.
spec fn reported(past: Past) -> List<Int> {
  past.stage.now.merged(past.desks.map(history => history.latest().reported))
}

// Whether the tree and the reports are as they were, and only this desk has done anything.
spec fn is_only_tidied(past: Past, was: Past, desk: Int) -> Bool {
  0 <= desk < was.desks.size
    and past.desks.size == was.desks.size
    and past == was.with_desk(desk, past.desks[desk])
    and past.desks[desk].latest().reported == was.desks[desk].latest().reported
}

fn post_news(edit office: Office, desk: Size) {
  spec was = old office.past
  spec before = was.desks[desk]

  proved require desk < office.past.desks.size
  claim is_only_tidied(office.past, was, desk)
  claim before.marks.is_prefix_of(office.past.desks[desk].marks)
    and office.past.desks[desk].counted == before.marks.size
  claim office.past.desks[desk].on_board().reported == before.latest().reported
  claim office.past.desks[desk].on_board().desk.last_revision == before.latest().desk.last_revision
  claim office.past.desks[desk].on_board().desk.requested.is_empty()

  log = office.news(desk)
  taken: ProofOnly<When> = proof_only(When { at: before.marks.size })
  if log.entries.is_empty() { return office.skip_post(desk, taken) }
  office.post(desk, log, taken)
  office.settle_desk(desk, log.end())
}

// By the time a report returns, quick totals count it, and all that came before it at its desk.
pub fn report(edit office: Office, desk: Size, node: Node, amount: Int) fails UnknownKey | Sealed {
  spec counts = (old office.past).desks[desk].latest().reported

  proved require desk < office.past.desks.size
  claim succeeds == (old office.past).stage.now.has(node.number)
  claim if succeeds {
    node.number < counts.size
      and office.past.desks[desk].on_board().reported
        == counts.with_item_at(node.number, counts[node.number] + amount)
  }

  if office.report_at_desk(desk, node, amount) {
    post_news(edit office, desk)
  } else {
    office.skip_post(desk, proof_only(When { at: office.past.desks[desk].marks.size - 1 }))
  }
}

// A move can be ended once each desk has been told of it, and it changes no report.
pub fn finish_revision(edit office: Office, move: Move) {
  spec was = old office.past

  proved require office.past.stage.move == move
  claim office.past.stage == was.stage and office.past.has_heard_of_last_revision()
  claim reported(office.past) == reported(was)

  desk_count = office.desk_count()
  for desk in 0..desk_count {
    invariant office.past.stage == was.stage and office.past.desks.size == desk_count

    invariant every done in 0..desk {
      office.past.desks[done].on_board().desk.last_revision == move.number
    }

    office.revise_desk(desk, move)
    proof ends_are_sound(office.past.desks[desk], was.stage)
    post_news(edit office, desk)
  }

  prove office.past.desks.map(history => history.latest().reported)
    == was.desks.map(history => history.latest().reported)
  office.end_revision(move.number)
}

// An exact total is the sum of all the reports in the branch.
pub fn exact_total(edit office: Office, top: Node) -> i128 fails UnknownKey {
  spec was = old office.past

  claim if succeeds { result == was.stage.now.total(reported(was), top.number) }

  nodes = office.branch(top)
  desk_count = office.desk_count()
  for desk in 0..desk_count {
    invariant office.past.stage == was.stage and office.past.desks.size == desk_count
    invariant every at, history in office.past.desks {
      history.latest().reported == was.desks[at].latest().reported
    }

    invariant every done in 0..desk {
      every node in nodes {
        office.past.desks[done].read().get(node) == was.desks[done].latest().reported.get(node)
      }
    }

    flush(edit office, desk, nodes)
  }

  prove every node in nodes { office.past.read().get(node) == reported(was).get(node) }

  proof listing_gives_total(was.stage.now, nodes, top.number, office.past.read())
  proof listing_gives_total(was.stage.now, nodes, top.number, reported(was))
  office.own_total(nodes, top, proof_only(was.stage.now))
}

fn flush(edit office: Office, desk: Size, nodes: [Size]) {
  spec was = old office.past

  proved require desk < office.past.desks.size,
    every node in nodes { office.past.stage.now.has(node) }
  claim is_only_tidied(office.past, was, desk)
  claim every node in nodes {
    office.past.desks[desk].read().get(node) == was.desks[desk].latest().reported.get(node)
  }

  office.request_flush(desk, nodes)
  post_news(edit office, desk)

  spec (history, asked) = (office.past.desks[desk], was.desks[desk].marks.size)
  proof ends_are_sound(history, was.stage)
  prove every node in nodes { history.read_up_to(node) >= asked } by {
    read_has_all_before_request(history, was.stage, node, asked, history.counted)
  }
}
