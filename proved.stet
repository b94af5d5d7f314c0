// What the package's real calls ask of a tree, and in what order. The port is locked, so these hold
// whatever other threads do meanwhile. Nothing imports this file, which is only here to be proved.

import ./counter { Notice, Snapshot, Uplink }
import ./kind { Kind }
import ./progress { Round }
import ./proofs/rounds {
  Sweep, adding_up_of, flushing_of, lowering_of, raising_of, sealing_of, telling_of,
}
import ./revision { Closing, Division, Move, Opening, Rebooking, Revision }
import ./tally { Node, Sealed, desk_key, directory_key, progress_key }

locked port Steps = tally.Tree

pub type Call =
  | report(Node, Int, Size?)
  | rebook(Node, Node, Int)
  | quick_total(Node)
  | exact_total(Node)
  | move(Node, Node)
  | open(Node)
  | close(Node)
  | is_open(Node)
  | parent_of(Node)
  | children_of(Node)

// Whether each desk's news has been taken since it was last told of a revision, and all that was
// taken has been posted.
spec fn has_posted_all_news() -> Bool {
  (after Steps.revise_desk(key, _) returned _ { Steps.news(key) called }) and has_posted_all_taken()
}

spec fn has_posted_all_taken() -> Bool {
  after Steps.news(key) returned some(log) {
    any Steps.post(_, desk, posted) returned _ { desk_key(desk) == key and posted == log }
  }
}

spec fn is_from_directory(revision: Revision) -> Bool {
  (last Steps.current_revision returned some(current) and current == revision)
    or (last Steps.begin_move returned :begun(ours) and revision == :move(ours))
    or (last Steps.begin_move returned :behind(earlier) and earlier == revision)
    or (last Steps.begin_opening returned :begun(ours) and revision == :opening(ours))
    or (last Steps.begin_opening returned :behind(earlier) and earlier == revision)
    or (last Steps.begin_closing returned :begun(ours) and revision == :closing(ours))
    or (last Steps.begin_closing returned :behind(earlier) and earlier == revision)
    or (last Steps.begin_rebooking returned :begun(ours) and revision == :rebooking(ours))
    or (last Steps.begin_rebooking returned :behind(earlier) and earlier == revision)
}

spec fn is_rebooking_from_directory(number: Int) -> Bool {
  (last Steps.begin_rebooking returned :begun(ours) and ours.number == number)
    or (last Steps.current_revision returned some(:rebooking(met)) and met.number == number)
    or (last Steps.begin_move returned :behind(:rebooking(met)) and met.number == number)
    or (last Steps.begin_opening returned :behind(:rebooking(met)) and met.number == number)
    or (last Steps.begin_closing returned :behind(:rebooking(met)) and met.number == number)
    or (last Steps.begin_rebooking returned :behind(:rebooking(met)) and met.number == number)
}

// On a tree with threads, every call keeps to the order that proofs/office.stet asks for.
pub fn any_call(call: Call) {
  claim before Steps.which_kind(key) { key == directory_key }

  claim before Steps.post(key, desk, log) {
    key == directory_key
      and last Steps.news(from) returned some(news)
      and from == desk_key(desk)
      and news == log
  }

  claim before Steps.settle_desk(key, end) {
    last Steps.post(_, desk, log) returned _
      and key == desk_key(desk)
      and end == log.first + log.entries.size
  }

  claim before Steps.revise_desk(_, revision) { is_from_directory(revision) }

  claim after Steps.report_at_desk(key, _, _) returned true { Steps.news(key) called }

  // There's one record of who has done which part.
  claim before Steps.next_part(key, _) { key == progress_key }
  claim before Steps.finish_part(key, _, _, _) { key == progress_key }
  claim before Steps.sum_of(key, _) { key == progress_key }

  // The claims on these two functions, below, say that every desk is reached and its news posted.
  claim before Steps.end_revision(_, number) {
    last Steps.which_kind returned kind and match kind {
      :counters => true
      :desks(count) => (last tally.revise_desks(_, desks, told) returned _
          and desks == count
          and told.number() == number)
        or (last tally.help_revise_desks(_, desks, told) returned _
          and desks == count
          and told.number() == number)
    }
  }

  make(call)
}

// News that's taken is always posted. proofs/routes.stet shows that no call takes it anywhere else.
pub fn post_news(desk: Size) {
  claim Steps.news(desk_key(desk)) called and has_posted_all_taken()

  tally.post_news(Steps, desk)
}

// Each desk is told of a revision, and what it had logged by then is posted.
pub fn revise_desks(desk_count: Size, revision: Revision) {
  claim every desk in 0..desk_count {
    any Steps.revise_desk(key, told) returned _ {
      key == desk_key(desk) and identical(told, revision)
    }
  }

  claim has_posted_all_news()

  tally.revise_desks(Steps, desk_count, revision)
}

// Whether this is the part that the caller was last dealt.
spec fn was_dealt(round: Round, part: Size) -> Bool {
  last Steps.next_part(_, asked) returned some(dealt) and asked == round and dealt == part
}

// Whether the caller has been told that all of a round's parts are finished. proofs/rounds.stet
// shows that the round has then reached everything, since each thread keeps to the claims here.
spec fn has_seen_end_of(sweep: Sweep) -> Bool {
  any Steps.next_part(_, asked) returned none { sweep.is_for(asked) }
}

// When threads share that out, a desk only counts as finished once one of them has done both for
// it, and none returns until every desk has.
pub fn help_revise_desks(desk_count: Size, revision: Revision) {
  spec telling = telling_of(revision, desk_count)

  claim before Steps.next_part(_, round) { telling.is_for(round) }
  claim before Steps.finish_part(_, round, part, _) {
    telling.is_for(round)
      and was_dealt(round, part)
      and last Steps.revise_desk(key, told) returned _
      and (key == desk_key(part) and identical(told, revision))
      and (every desk in 0..desk_count { not telling.covers(part, desk, 0) or desk == part })
      and has_posted_all_news()
  }

  claim has_seen_end_of(telling)

  tally.help_revise_desks(Steps, desk_count, revision)
}

// A revision is only ended once its steps have been made, at every desk or on the counters. Only a
// closing's own last step ends one of those.
pub fn finish_revision(revision: Revision) {
  claim before Steps.end_revision(_, number) {
    number == revision.number()
      and revision is not :closing(_)
      and last Steps.which_kind returned kind
      and if kind is :desks(count) {
        (last tally.revise_desks(_, desks, told) returned _
            and desks == count
            and identical(told, revision))
          or (last tally.help_revise_desks(_, desks, told) returned _
            and desks == count
            and identical(told, revision))
      } else {
        match revision {
          :move(ours) => last tally.relink(_, done) returned _ and done == ours
          :opening(ours) => last tally.attach(_, done) returned _ and done == ours
          :division(ours) => last tally.redivide(_, done) returned _ and done == ours
          :rebooking(ours) => last tally.shift_rebooked(_, done) returned _ and done == ours
          :closing(_) => false
        }
      }
  }

  claim if revision is :closing(ours) {
    last Steps.which_kind returned kind and tally.help_close(kind: kind, closing: ours) returned _
  } else {
    Steps.end_revision(directory_key, revision.number()) called
  }

  tally.finish_revision(Steps, revision)
}

// On either kind of tree, no call changes a count or a parent that its caller didn't ask it to.
pub fn changes_only_what_is_asked(call: Call) {
  claim before Steps.gather(_, _, _) { call is :report(_, _, _) }
  claim before Steps.report_at_desk(_, _, _) { call is :report(_, _, _) }
  claim before Steps.begin_move(_, _, _) { call is :move(_, _) }
  claim before Steps.begin_opening(_, _) { call is :open(_) }
  claim before Steps.begin_closing(_, _) { call is :close(_) }
  claim before Steps.begin_rebooking(_, _, _, _) { call is :rebook(_, _, _) }

  // So it is with each other revision.
  claim before tally.attach(_, opening) { is_from_directory(:opening(opening)) }
  claim before tally.redivide(_, division) { is_from_directory(:division(division)) }
  claim before tally.finish_closing(_, closing) { is_from_directory(:closing(closing)) }
  claim before tally.help_close(_, _, closing) { is_from_directory(:closing(closing)) }

  // A count is only shifted as part of a move or a rebooking that the directory has handed out.
  claim before tally.relink(_, move) { is_from_directory(:move(move)) }
  claim before tally.shift_rebooked(_, rebooking) { is_from_directory(:rebooking(rebooking)) }
  claim before Steps.shift(_, number, _) {
    (last Steps.close_link(_, closer, _) returned some(_) and closer == number)
      or is_rebooking_from_directory(number)
  }

  make(call)
}

// Without threads, a snapshot climbs until it's absorbed or a link is closed. Nodes are only
// settled once it has been absorbed.
pub fn try_to_carry(from: Size, first: Notice) -> Bool {
  claim before Steps.receive(key, notice) {
    key == notice.to.parent
      and ((not Steps.receive called and notice == first)
        or (last Steps.receive returned :passed_on(next) and notice == next))
  }

  claim before Steps.settle(_, _) { last Steps.receive returned :absorbed }
  claim if result {
    Steps.settle(from, first.snapshot.version) called
  } else {
    last Steps.receive returned :link_closed
  }

  tally.try_to_carry(Steps, from, first)
}

// If a move is in the way, the caller tries again, unless another thread has settled the node.
pub fn carry(from: Size, first: Notice) {
  claim last tally.try_to_carry returned true or last Steps.notice returned none

  tally.carry(Steps, from, first)
}

// Whoever helps with a move shifts the branch's count at just the ancestors on its route, and only
// then links the branch to its new parent.
pub fn relink(move: Move) {
  claim before Steps.close_link(key, number, uplink) {
    last Steps.attachment(branch) returned (attached, _)
      and attached.made_by < move.number
      and (branch, key, number, uplink) == (move.branch.key, attached.parent, move.number, attached)
  }

  claim before Steps.shift(key, number, amount) {
    last Steps.attachment returned (_, shifted)
      and last Steps.close_link returned some(latest)
      and number == move.number
      and ((amount == -(latest.total + shifted) and move.lost.any(node => node.key == key))
        or (amount == latest.total + shifted and move.gained.any(node => node.key == key)))
  }

  // The old parent's change has to be absorbed first, and it's looked for once the link is closed.
  claim before Steps.notice(key) {
    last Steps.close_link(old_parent) returned some(_) and key == old_parent
  }

  claim before Steps.shift(_, _, _) {
    last Steps.notice returned none or last Steps.receive returned :absorbed
  }

  claim before Steps.open_link(key, number, latest) {
    last Steps.close_link returned some(closed)
      and (key, number, latest) == (move.new_parent.key, move.number, closed)
      and (every node in move.lost { Steps.shift(node.key) called })
      and every node in move.gained { Steps.shift(node.key) called }
  }

  claim after Steps.open_link returned some(slot) {
    Steps.redirect(move.branch.key, Uplink {
      parent: move.new_parent.key,
      slot,
      made_by: move.number,
    }) called
  }

  // It only stops short at one of the signs that another thread has finished the move.
  claim Steps.redirect called
    or (last Steps.attachment returned (attached, _) and attached.made_by >= move.number)
    or last Steps.close_link returned none
    or last Steps.receive returned :link_closed
    or last Steps.open_link returned none

  tally.relink(Steps, move)
}

// A move is refused just when the directory says so. Otherwise it's made once, and seen to its end,
// unless the directory says that the branch is already there.
pub fn move(branch: Node, new_parent: Node) fails tally.BeneathItself | tally.Closed {
  claim before Steps.begin_move(_, moved, to) { moved == branch and to == new_parent }
  claim (fails tally.BeneathItself) == (last Steps.begin_move returned :refused)
  claim (fails tally.Closed) == (last Steps.begin_move returned :closed)
  claim fails
    or last Steps.begin_move returned :begun(_)
    or last Steps.begin_move returned :already_there
  claim before Steps.begin_move(_, _, _) { not Steps.begin_move returned :begun(_) }
  claim after Steps.begin_move returned :begun(ours) {
    Steps.end_revision(directory_key, ours.number) called
  }

  tally.move(Steps, branch, new_parent)
}

// A rebooking is made once, with the caller's nodes and amount, and seen to its end.
pub fn rebook(from: Node, to: Node, amount: Int) {
  claim before Steps.begin_rebooking(_, giver, taker, asked) {
    (giver, taker, asked) == (from, to, amount)
      and not Steps.begin_rebooking returned :begun(_)
      and not Steps.begin_rebooking returned :done
  }

  claim last Steps.begin_rebooking returned :begun(_) or last Steps.begin_rebooking returned :done
  claim after Steps.begin_rebooking returned :begun(ours) {
    Steps.end_revision(directory_key, ours.number) called
  }

  tally.rebook(Steps, from, to, amount)
}

// Whoever helps with a rebooking shifts its amount at every node on its route, and at no other.
pub fn shift_rebooked(rebooking: Rebooking) {
  claim before Steps.shift(key, number, amount) {
    number == rebooking.number
      and ((amount == -rebooking.amount and rebooking.lost.any(node => node.key == key))
        or (amount == rebooking.amount and rebooking.gained.any(node => node.key == key)))
  }

  claim every node in rebooking.lost { Steps.shift(node.key) called }
  claim every node in rebooking.gained { Steps.shift(node.key) called }

  tally.shift_rebooked(Steps, rebooking)
}

// An opening is refused just when the directory says so. Otherwise it's made once, and seen to its
// end.
pub fn open(parent: Node) -> Node fails tally.Closed {
  claim before Steps.begin_opening(_, beneath) {
    beneath == parent and not Steps.begin_opening returned :begun(_)
  }

  claim fails == (last Steps.begin_opening returned :closed)
  claim if succeeds {
    last Steps.begin_opening returned :begun(ours) and result == ours.node
  }

  claim after Steps.begin_opening returned :begun(ours) {
    Steps.end_revision(directory_key, ours.number) called
  }

  tally.open(Steps, parent)
}

// Without threads, a new node gets its share and a link of its own, unless it already has them.
pub fn attach(opening: Opening) {
  claim before Steps.open_link(key, number, latest) {
    (key, number, latest) == (opening.parent.key, opening.number, Snapshot {})
  }

  claim last Steps.open_link returned opened and match opened {
    some(slot) => Steps.add_counter(opening.node.key, opening.share, Uplink {
      parent: opening.parent.key,
      slot,
      made_by: opening.number,
    }) called
    none => Steps.add_counter never called
  }

  tally.attach(Steps, opening)
}

// Without threads, no share is raised until each has been lowered, and its excess absorbed.
// Threads share that out, so this is one thread's side of it, and proofs/rounds.stet joins those.
pub fn redivide(division: Division) {
  spec lowering = lowering_of(division)
  spec raising = raising_of(division)

  claim before Steps.raise_share(key, number, share) {
    number == division.number
      and any at, node in division.nodes { node.key == key and division.shares.get(at) == share }
  }

  claim before Steps.raise_share(_, _, _) { has_seen_end_of(lowering) }
  claim before Steps.next_part(_, round) {
    lowering.is_for(round) or (raising.is_for(round) and has_seen_end_of(lowering))
  }

  claim before Steps.finish_part(_, round, part, _) {
    was_dealt(round, part)
      and (not lowering.is_for(round) or every at, node in division.nodes {
        not lowering.covers(part, 0, at)
          or any Steps.lower_share(key, number, share) returned _ {
            key == node.key and number == division.number and division.shares.get(at) == share
          }
      })
  }

  claim before Steps.finish_part(_, round, part, _) {
    not raising.is_for(round) or every at, node in division.nodes {
      not raising.covers(part, 0, at)
        or any Steps.raise_share(key, number, share) returned _ {
          key == node.key and number == division.number and division.shares.get(at) == share
        }
    }
  }

  claim before Steps.finish_part(_, _, _, _) {
    after Steps.lower_share(key, _, _) returned some(notice) {
      tally.try_to_carry(from: key, first: notice) returned true
    }
  }

  // It only stops short at the sign that another thread has finished the division.
  claim has_seen_end_of(raising) or last Steps.receive returned :link_closed

  tally.redivide(Steps, division)
}

// A closing is refused just for the root, or when the directory says so. Otherwise it's made once,
// and returns the total that it ended with.
pub fn close(branch: Node) -> i128 fails tally.Closed | tally.IsRoot {
  claim before Steps.begin_closing(_, top) {
    top == branch and top != tally.root and not Steps.begin_closing returned :begun(_)
  }

  claim (fails tally.IsRoot) == (branch == tally.root)
  claim (fails tally.Closed) == (last Steps.begin_closing returned :closed)
  claim if succeeds {
    last Steps.begin_closing returned :begun(ours)
      and any tally.finish_closing(_, closing) returned total {
        closing == ours and total == result
      }
  }

  tally.close(Steps, branch)
}

// A closing ends once every node is sealed, with the sum of their own reports and their
// adjustments. With threads, those reports are flushed after every desk has sealed them.
pub fn finish_closing(closing: Closing) -> i128 {
  claim Steps.end_closing(directory_key, closing.number, result) called
  claim before Steps.end_closing(_, _, total) {
    last Steps.which_kind returned kind and match kind {
      :counters => last tally.seal(_, number, keys) returned sum
        and (number == closing.number and keys == closing.keys.value)
        and total == sum + closing.branch.adjustment
      :desks(count) => last tally.flush_desks(_, desks, nodes) returned own
        and (desks == count and nodes == closing.branch.nodes)
        and total == own + closing.branch.adjustment
    }
  }

  claim before tally.flush_desks(_, _, _) {
    last Steps.which_kind returned :desks(count) and every desk in 0..count {
      any Steps.revise_desk(key, told) returned _ {
        key == desk_key(desk) and told == :closing(closing)
      }
    }
  }

  tally.finish_closing(Steps, closing)
}

// Helpers end a closing with the sum of its parts and the nodes' adjustments.
pub fn help_close(kind: Kind, closing: Closing) {
  claim before Steps.end_closing(key, number, total) {
    (key == directory_key and number == closing.number) and match kind {
      :counters => last tally.help_seal(_, sealed) returned some(sum)
        and (sealed == closing and total == sum + closing.branch.adjustment)
      :desks(count) => last tally.help_seal_desks(_, desks, sealed) returned some(sum)
        and (desks == count and sealed == closing and total == sum + closing.branch.adjustment)
    }
  }

  claim Steps.end_closing called or last Steps.sum_of returned none

  tally.help_close(Steps, kind, closing)
}

// Without threads, a part's sum is that of its nodes' own reports, as those are sealed.
pub fn help_seal(closing: Closing) -> i128? {
  spec sealing = sealing_of(closing)

  claim before Steps.next_part(_, round) { sealing.is_for(round) }
  claim before Steps.finish_part(_, round, part, sum) {
    sealing.is_for(round)
      and was_dealt(round, part)
      and last tally.seal(_, number, keys) returned own
      and (own == sum and number == closing.number)
      and sealing.is_part(part, 0, keys, closing.keys.value)
  }

  claim before Steps.sum_of(_, round) { sealing.is_for(round) and has_seen_end_of(sealing) }
  claim last Steps.sum_of returned sum and result == sum

  tally.help_seal(Steps, closing)
}

// With threads, those reports are only added up once they're sealed and flushed at every desk.
pub fn help_seal_desks(desk_count: Size, closing: Closing) -> i128? {
  spec adding_up = adding_up_of(closing)

  claim before tally.help_flush_desks(_, desks, flushed) {
    (desks == desk_count and flushed == closing)
      and tally.help_revise_desks(desk_count: desks, revision: Revision.closing(closing)) returned _
  }

  claim before Steps.next_part(_, round) {
    round.job != :adding_up or (adding_up.is_for(round) and tally.help_flush_desks returned _)
  }

  claim before Steps.finish_part(_, round, part, sum) {
    round.job != :adding_up
      or (adding_up.is_for(round)
        and was_dealt(round, part)
        and last Steps.own_total(_, nodes) returned own
        and (own == sum and adding_up.is_part(part, 0, nodes, closing.branch.nodes)))
  }

  claim before Steps.sum_of(_, round) { adding_up.is_for(round) and has_seen_end_of(adding_up) }
  claim last Steps.sum_of returned sum and result == sum

  tally.help_seal_desks(Steps, desk_count, closing)
}

// Each part is some of the nodes at one desk, and only counts as finished once those are posted.
pub fn help_flush_desks(desk_count: Size, closing: Closing) {
  spec flushing = flushing_of(closing, desk_count)

  claim before Steps.next_part(_, round) { flushing.is_for(round) }
  claim before Steps.finish_part(_, round, part, _) {
    desk_count > 0
      and was_dealt(round, part)
      and last Steps.request_flush(key, nodes) returned _
      and key == desk_key(part % desk_count)
      and flushing.is_part(part, part % desk_count, nodes, closing.branch.nodes)
  }

  claim before Steps.finish_part(_, _, _, _) {
    (after Steps.request_flush(key, _) returned _ { Steps.news(key) called })
      and has_posted_all_taken()
  }

  claim last Steps.next_part returned none and has_seen_end_of(flushing)

  tally.help_flush_desks(Steps, desk_count, closing)
}

// Without threads, a closing seals each of these nodes once, and adds up their own reports.
pub fn seal(closing: Size, keys: [Size]) -> i128 {
  claim Steps.seal.calls.map(call => Int(call.args.key)) == keys.reversed().map(key => Int(key))
  claim result == Steps.seal.calls.sum(call => call.result?.0 else 0)
  claim before Steps.seal(_, number) { number == closing }
  claim after Steps.seal(key, _) returned (_, some(held_back)) {
    tally.try_to_carry(from: key, first: held_back) called
  }

  tally.seal(Steps, closing, keys)
}

// Without threads, an exact read flushes each listed node once, and adds up their own reports.
pub fn flush_counters(keys: [Size]) -> i128 {
  claim Steps.flush.calls.map(call => Int(call.args.key)) == keys.reversed().map(key => Int(key))
  claim result == Steps.flush.calls.sum(call => call.result?.0 else 0)
  claim tally.carry.calls.size == Steps.flush.calls.count(call => call.result?.1 is not none)
  claim before tally.carry(_, from, first) {
    last Steps.flush(key) returned (_, some(held_back)) and (from, first) == (key, held_back)
  }

  tally.flush_counters(Steps, keys)
}

// Whether a report's node is the caller's or, once that has refused it, the heir that was last
// named.
spec fn is_next_to_try(key: Int, node: Node) -> Bool {
  (Steps.parent never called and key == node.key)
    or (last Steps.parent returned some(heir) and key == heir.key)
}

// A report is made once, with the caller's amount, at the caller's node or else at its heir.
pub fn report(node: Node, amount: Int, thread: Size?) {
  claim before Steps.gather(key, _, change) {
    is_next_to_try(key, node)
      and change == amount
      and not Steps.report_at_desk returned _
      and not Steps.gather returned _
  }

  claim before Steps.report_at_desk(_, at, change) {
    ((Steps.parent never called and at == node) or last Steps.parent returned some(at))
      and change == amount
      and not Steps.report_at_desk returned _
      and not Steps.gather returned _
  }

  // An heir is only looked for when a node is sealed, and once its closing has been seen to its
  // end.
  claim before Steps.parent(_, sealed) {
    ((Steps.parent never called and sealed == node)
        or (last Steps.parent returned some(heir) and sealed == heir))
      and (Steps.gather failed Sealed or Steps.report_at_desk failed Sealed)
  }

  claim before Steps.is_open(_, _) {
    Steps.gather failed Sealed or Steps.report_at_desk failed Sealed
  }

  claim before Steps.parent(_, _) {
    after Steps.is_open returned true { tally.finish_current_revision returned _ }
  }

  claim Steps.gather returned _ or Steps.report_at_desk returned _
  claim after Steps.gather(key, _, _) returned some(notice) {
    tally.carry(from: key, first: notice) returned _
  }

  // One that's held back at the caller's node goes no further.
  claim not (Steps.gather returned none or Steps.report_at_desk returned false)
    or Steps.is_open called
    or (Steps.receive never called and Steps.news never called)

  tally.report(Steps, node, amount, thread)
}

// Every desk is made to flush every node that was listed, and that's posted before they're added
// up.
pub fn flush_desks(desk_count: Size, nodes: [Size]) -> i128 {
  claim last Steps.own_total(_, added) returned total and added == nodes and result == total

  claim before Steps.own_total(_, _) {
    every desk in 0..desk_count {
      every node in nodes {
        any Steps.request_flush(key, part) returned _ { key == desk_key(desk) and part.has(node) }
      }
    }
  }

  claim before Steps.own_total(_, _) {
    after Steps.request_flush(_, _) returned _ {
      tally.post_all_news(desk_count: desk_count) returned _
    }
  }

  claim before Steps.own_total(_, _) { has_posted_all_taken() }

  tally.flush_desks(Steps, desk_count, nodes)
}

// An exact read adds up the nodes that were listed, and their adjustments at that time.
pub fn exact_total(top: Node) -> i128 {
  claim before Steps.branch(_, listed) { listed == top and Steps.branch never called }

  claim before tally.flush_counters(_, keys) {
    last Steps.branch(_, listed) returned (:counters, listing, _)
      and listed == top
      and listing == keys
  }

  claim last Steps.branch returned (kind, listing, adjustment) and match kind {
    :desks(count) => last tally.flush_desks(_, desks, added) returned total
      and (desks == count and added == listing)
      and result == adjustment + total
    :counters => last tally.flush_counters(_, added) returned total
      and added == listing
      and result == adjustment + total
  }

  tally.exact_total(Steps, top)
}

pub fn post_all_news(desk_count: Size) {
  claim every desk in 0..desk_count { Steps.news(desk_key(desk)) called }

  tally.post_all_news(Steps, desk_count)
}

fn make(call: Call) {
  match call {
    :report(node, amount, thread) => tally.report(Steps, node, amount, thread)
    :rebook(from, to, amount) => tally.rebook(Steps, from, to, amount)
    :quick_total(node) => _ = tally.quick_total(Steps, node)
    :exact_total(node) => _ = tally.exact_total(Steps, node)
    :move(branch, new_parent) => tally.move(Steps, branch, new_parent) catch _ {}
    :open(parent) => _ = tally.open(Steps, parent) catch _ { return }
    :close(branch) => _ = tally.close(Steps, branch) catch _ { return }
    :is_open(node) => _ = tally.is_open(Steps, node)
    :parent_of(node) => _ = tally.parent_of(Steps, node)
    :children_of(node) => _ = tally.children_of(Steps, node)
  }
}
