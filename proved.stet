// What the package's real calls ask of a tree, and in what order. The port is locked, so these hold
// whatever other threads do meanwhile. Nothing imports this file, which is only here to be proved.

import ./counter { Notice, Uplink }
import ./directory { Move, Revision }
import ./tally { Node, desk_key, directory_key }

locked port Steps = tally.Tree

pub type Call =
  | report(Node, Int, Size?)
  | quick_total(Node)
  | exact_total(Node)
  | move(Node, Node)
  | parent_of(Node)

// Whether each desk's news has been taken since it was last told of a revision, and all that was
// taken has been posted.
spec fn has_posted_all_news() -> Bool {
  (after Steps.revise_desk(key, _) returned _ { Steps.news(key) called })
    and after Steps.news(key) returned log {
      log.entries.is_empty()
        or any Steps.post(_, desk, posted) returned _ { desk_key(desk) == key and posted == log }
    }
}

spec fn is_from_directory(revision: Revision) -> Bool {
  (last Steps.current_revision returned some(current) and current == revision)
    or (last Steps.begin_move returned :begun(ours) and revision == :move(ours))
    or (last Steps.begin_move returned :behind(earlier) and earlier == revision)
}

// On a tree with threads, every call keeps to the order that proofs/office.stet asks for.
pub fn any_call(call: Call) {
  // Any other stripe would answer 0, and every desk would then be skipped.
  claim before Steps.desk_count(key) { key == directory_key }

  claim before Steps.post(key, desk, log) {
    key == directory_key
      and last Steps.news(from) returned news
      and from == desk_key(desk)
      and news == log
  }

  claim before Steps.settle_desk(key, end) {
    last Steps.post(_, desk, log) returned _
      and key == desk_key(desk)
      and end == log.first + log.entries.size
  }

  claim before Steps.revise_desk(_, revision) { is_from_directory(revision) }

  claim before Steps.end_revision(_, number) {
    last Steps.desk_count returned count and every desk in 0..count {
      any Steps.revise_desk(key, told) returned _ {
        key == desk_key(desk) and told.number() == number
      }
    }
  }

  claim before Steps.end_revision(_, _) { has_posted_all_news() }
  claim has_posted_all_news()
  claim after Steps.report_at_desk(key, _, _) returned true { Steps.news(key) called }

  make(call)
}

// On either kind of tree, no call changes a count or a parent that its caller didn't ask it to.
pub fn changes_only_what_is_asked(call: Call) {
  claim before Steps.gather(_, _) { call is :report(_, _, _) }
  claim before Steps.report_at_desk(_, _, _) { call is :report(_, _, _) }
  claim before Steps.begin_move(_, _, _) { call is :move(_, _) }

  // A count is only shifted as part of a move that the directory has handed out.
  claim before tally.relink(_, move) { is_from_directory(:move(move)) }
  claim before Steps.shift(_, number, _) {
    last Steps.close_link(_, closer, _) returned some(_) and closer == number
  }

  make(call)
}

// Without threads, a snapshot climbs until it's absorbed or a link is closed. Nodes are only
// settled once it has been absorbed.
pub fn try_to_carry(from: Size, first: Notice) -> Bool {
  claim before Steps.receive(key, notice) {
    key == notice.to.parent
      and ((not Steps.receive called and notice == first)
        or (last Steps.receive returned :passed_on(next) and notice == next))
  }

  claim before Steps.settle(_, _) { last Steps.receive returned :absorbed }
  claim if result {
    Steps.settle(from, first.snapshot.version) called
  } else {
    last Steps.receive returned :link_closed
  }

  tally.try_to_carry(Steps, from, first)
}

// If a move is in the way, the caller tries again, unless another thread has settled the node.
pub fn carry(from: Size, first: Notice) {
  claim last tally.try_to_carry returned true or last Steps.notice returned none

  tally.carry(Steps, from, first)
}

// Whoever helps with a move shifts the branch's count at just the ancestors on its route, and only
// then links the branch to its new parent.
pub fn relink(move: Move) {
  claim before Steps.close_link(key, number, uplink) {
    last Steps.attachment(branch) returned (attached, _)
      and attached.made_by < move.number
      and (branch, key, number, uplink) == (move.branch.key, attached.parent, move.number, attached)
  }

  claim before Steps.shift(key, number, amount) {
    last Steps.attachment returned (_, moved_in)
      and last Steps.close_link returned some(latest)
      and number == move.number
      and ((amount == -(latest.total + moved_in) and move.lost.any(node => node.key == key))
        or (amount == latest.total + moved_in and move.gained.any(node => node.key == key)))
  }

  // The old parent's change has to be absorbed first, and it's looked for once the link is closed.
  claim before Steps.notice(key) {
    last Steps.close_link(old_parent) returned some(_) and key == old_parent
  }

  claim before Steps.shift(_, _, _) {
    last Steps.notice returned none or last Steps.receive returned :absorbed
  }

  claim before Steps.open_link(key, number, latest) {
    last Steps.close_link returned some(closed)
      and (key, number, latest) == (move.new_parent.key, move.number, closed)
      and (every node in move.lost { Steps.shift(node.key) called })
      and every node in move.gained { Steps.shift(node.key) called }
  }

  claim after Steps.open_link returned some(slot) {
    Steps.redirect(move.branch.key, Uplink {
      parent: move.new_parent.key,
      slot,
      made_by: move.number,
    }) called
  }

  // It only stops short at one of the signs that another thread has finished the move.
  claim Steps.redirect called
    or (last Steps.attachment returned (attached, _) and attached.made_by >= move.number)
    or last Steps.close_link returned none
    or last Steps.receive returned :link_closed
    or last Steps.open_link returned none

  tally.relink(Steps, move)
}

// A move is refused just when the directory says so. Otherwise it's made once, and seen to its end,
// unless the directory says that the branch is already there.
pub fn move(branch: Node, new_parent: Node) fails tally.BeneathItself | tally.Closed {
  claim before Steps.begin_move(_, moved, to) { moved == branch and to == new_parent }
  claim fails == (last Steps.begin_move returned :refused)
  claim fails
    or last Steps.begin_move returned :begun(_)
    or last Steps.begin_move returned :already_there
  claim before Steps.begin_move(_, _, _) { not Steps.begin_move returned :begun(_) }
  claim after Steps.begin_move returned :begun(ours) {
    Steps.end_revision(directory_key, ours.number) called
  }

  claim before Steps.end_revision(_, number) {
    last Steps.desk_count returned count
      and (count > 0 or (last tally.relink(_, done) returned _ and done.number == number))
  }

  tally.move(Steps, branch, new_parent)
}

// Without threads, an exact read flushes each listed node once, and adds up their own reports.
pub fn flush_counters(keys: [Size]) -> i128 {
  claim Steps.flush.calls.map(call => Int(call.args.key)) == keys.reversed().map(key => Int(key))
  claim result == Steps.flush.calls.sum(call => call.result?.0 else 0)
  claim tally.carry.calls.size == Steps.flush.calls.count(call => call.result?.1 is not none)
  claim before tally.carry(_, from, first) {
    last Steps.flush(key) returned (_, some(held_back)) and (from, first) == (key, held_back)
  }

  tally.flush_counters(Steps, keys)
}

// A report is made once, with the caller's node and amount.
pub fn report(node: Node, amount: Int, thread: Size?) {
  claim before Steps.gather(key, change) {
    key == node.key
      and change == amount
      and not Steps.report_at_desk returned _
      and not Steps.gather called
  }

  claim before Steps.report_at_desk(_, at, change) {
    at == node
      and change == amount
      and not Steps.report_at_desk returned _
      and not Steps.gather returned _
  }

  claim Steps.gather returned _ or Steps.report_at_desk returned _
  claim after Steps.gather returned some(notice) {
    tally.carry(from: node.key, first: notice) returned _
  }

  // One that's held back goes no further.
  claim not (Steps.gather returned none or Steps.report_at_desk returned false)
    or (Steps.receive never called and Steps.news never called)

  tally.report(Steps, node, amount, thread)
}

// An exact read has every desk flush every node that was listed, and posts that before it adds up.
pub fn exact_total(top: Node) -> i128 {
  claim before Steps.own_total(_, nodes) {
    last Steps.branch(_, listed) returned (:desk_numbers(listing), _)
      and listed == top
      and listing == nodes
  }

  claim before Steps.own_total(_, nodes) {
    last Steps.desk_count returned count and every desk in 0..count {
      every node in nodes {
        any Steps.request_flush(key, part) returned _ { key == desk_key(desk) and part.has(node) }
      }
    }
  }

  claim before Steps.own_total(_, _) {
    last Steps.desk_count returned count
      and after Steps.request_flush(_, _) returned _ {
        tally.post_all_news(desk_count: count) returned _
      }
  }

  claim before Steps.own_total(_, _) { has_posted_all_news() }

  claim before tally.flush_counters(_, keys) {
    last Steps.branch(_, listed) returned (:counter_keys(listing), _)
      and listed == top
      and listing == keys
  }

  claim (last Steps.own_total returned total and result == total)
    or (last tally.flush_counters returned sum and result == sum)

  tally.exact_total(Steps, top)
}

pub fn post_all_news(desk_count: Size) {
  claim every desk in 0..desk_count { Steps.news(desk_key(desk)) called }

  tally.post_all_news(Steps, desk_count)
}

fn make(call: Call) {
  match call {
    :report(node, amount, thread) => tally.report(Steps, node, amount, thread)
    :quick_total(node) => _ = tally.quick_total(Steps, node)
    :exact_total(node) => _ = tally.exact_total(Steps, node)
    :move(branch, new_parent) => tally.move(Steps, branch, new_parent) catch _ {}
    :parent_of(node) => _ = tally.parent_of(Steps, node)
  }
}
