// What the package's real calls ask of a tree, and in what order. The port is locked, so these hold
// whatever other threads do meanwhile. Nothing imports this file, which is only here to be proved.

import ./tally { Node, desk_key, directory_key }

locked port Steps = tally.Tree

pub type Call =
  | report(Node, Int, Size?)
  | quick_total(Node)
  | exact_total(Node)
  | move(Node, Node)
  | parent_of(Node)

// Whether each desk's news has been taken since it was last told of a move, and all that was taken
// has been posted.
spec fn has_posted_all_news() -> Bool {
  (after Steps.relink_desk(key, _) returned _ { Steps.news(key) called })
    and after Steps.news(key) returned log {
      log.entries.is_empty()
        or any Steps.post(_, desk, posted) returned _ { desk_key(desk) == key and posted == log }
    }
}

// On a tree with threads, every call keeps to the order that proofs/office.stet asks for.
pub fn call_with_threads(call: Call) {
  claim before Steps.post(key, desk, log) {
    key == directory_key
      and last Steps.news(from) returned news
      and from == desk_key(desk)
      and news == log
  }

  claim before Steps.settle_desk(key, end) {
    last Steps.post(_, desk, log) returned _
      and key == desk_key(desk)
      and end == log.first + log.entries.size
  }

  claim before Steps.relink_desk(_, move) {
    (last Steps.current_move returned some(current) and current == move)
      or (last Steps.begin_move returned :begun(ours) and ours == move)
      or (last Steps.begin_move returned :behind(earlier) and earlier == move)
  }

  claim before Steps.end_move(_, number) {
    last Steps.desk_count returned count and every desk in 0..count {
      any Steps.relink_desk(key, told) returned _ {
        key == desk_key(desk) and told.number == number
      }
    }
  }

  claim before Steps.end_move(_, _) { has_posted_all_news() }
  claim has_posted_all_news()
  claim after Steps.report_at_desk(key, _, _) returned true { Steps.news(key) called }

  make(call)
}

// A report is made once, with the caller's node and amount.
pub fn report(node: Node, amount: Int, thread: Size?) {
  claim before Steps.gather(key, change) {
    key == node.key
      and change == amount
      and not Steps.report_at_desk returned _
      and not Steps.gather called
  }

  claim before Steps.report_at_desk(_, at, change) {
    at == node
      and change == amount
      and not Steps.report_at_desk returned _
      and not Steps.gather returned _
  }

  claim Steps.gather returned _ or Steps.report_at_desk returned _

  tally.report(Steps, node, amount, thread)
}

// An exact read has every desk flush every node that was listed, and posts that before it adds up.
pub fn exact_total(top: Node) -> i128 {
  claim before Steps.own_total(_, nodes) {
    last Steps.branch(_, listed) returned :desk_numbers(listing)
      and listed == top
      and listing == nodes
  }

  claim before Steps.own_total(_, nodes) {
    last Steps.desk_count returned count and every desk in 0..count {
      every node in nodes {
        any Steps.request_flush(key, part) returned _ { key == desk_key(desk) and part.has(node) }
      }
    }
  }

  claim before Steps.own_total(_, _) {
    last Steps.desk_count returned count
      and after Steps.request_flush(_, _) returned _ {
        tally.post_all_news(desk_count: count) returned _
      }
  }

  claim before Steps.own_total(_, _) { has_posted_all_news() }

  claim if last Steps.own_total returned total { result == total }

  tally.exact_total(Steps, top)
}

pub fn post_all_news(desk_count: Size) {
  claim every desk in 0..desk_count { Steps.news(desk_key(desk)) called }

  tally.post_all_news(Steps, desk_count)
}

fn make(call: Call) {
  match call {
    :report(node, amount, thread) => tally.report(Steps, node, amount, thread)
    :quick_total(node) => _ = tally.quick_total(Steps, node)
    :exact_total(node) => _ = tally.exact_total(Steps, node)
    :move(branch, new_parent) => tally.move(Steps, branch, new_parent) catch _ {}
    :parent_of(node) => _ = tally.parent_of(Steps, node)
  }
}
