// Runs a tree that was started with `threads`, one lock at a time.
//
// Such a tree has no counters. Some stripes hold a desk, and the directory's holds the board.

part of tally

// Neighboring locks, and neighboring stripes, are fetched into a core's cache together.
const desk_spacing = 4

// Gives each number below `lock_count` its own stripe, since that's a prime. It counts down, to
// stay clear of the keys of a plan's first nodes, whose totals are read the most.
internal fn desk_key(desk: Size) -> Size { lock_count - 1 - desk * desk_spacing % lock_count }

internal proof fn desks_have_their_own_stripes(a: Size, b: Size) {
  require a < lock_count, b < lock_count, a != b
  claim desk_key(a) != desk_key(b)
}

fn make_desks(shape: Shape, allowance: Allowance, count: DeskCount) -> List<Tree> {
  proved require count <= lock_count
  claim result.size == stripe_count and every stripe in result { stripe.counters.is_empty() }
  claim every stripe in result {
    stripe.kind == :desks(count) and stripe.plan_size == shape.size()
  }

  claim result[progress_key].progress == Progress.new()
  claim every desk in 0..count {
    result[desk_key(desk)].desk is some(made) and made.is_new(shape.outline, allowance / count)
  }

  claim every desk in count..lock_count { result[desk_key(desk)].desk is none }
  claim result[directory_key].board is some(board) and board.value == Board.new(shape.size(), count)

  // The threads' parts fit in the allowance.
  claim every desk in 0..count {
    result[desk_key(desk)].desk is some(made) and made.allowance * count <= allowance
  }

  var stripes =
    List.filled_by(stripe_count, _ => Tree { kind: :desks(count), plan_size: shape.size() })
  for desk in 0..count {
    stripes[desk_key(desk)].desk = Desk.new(shape, allowance / count)
  }

  stripes[directory_key].board = Box.of(Board.new(shape.size(), count))
  stripes
}

// Returns false, and does nothing, if there's no such desk, or it doesn't have the node.
inline fn try_to_report_at_desk(tree: port Tree, desk: Size, node: Node, amount: Int) -> Bool
    fails Sealed {
  has_news = tree.report_at_desk(desk_key(desk), node, amount) catch NoSuchDesk {}
      | UnknownNode {} {
    return false
  }

  if has_news { post_news(tree, desk) }
  true
}

internal fn post_news(tree: port Tree, desk: Size) {
  log = tree.news(desk_key(desk)) else return
  tree.post(directory_key, desk, log)
  tree.settle_desk(desk_key(desk), log.end())
}

internal fn post_all_news(tree: port Tree, desk_count: Size) {
  for desk in 0..desk_count { post_news(tree, desk) }
}

inline fn quick_total_on_board(tree: port Tree, node: Node) -> i128 {
  tree.posted_total(directory_key, node) catch _ { panic(unknown_node) }
}

// A large branch is flushed in parts, so that the log stays small, and the desk's thread can go on.
const nodes_per_flush = 1024

// Flushes a branch, whose parents are listed before their children, and returns its total.
internal fn flush_desks(tree: port Tree, desk_count: Size, nodes: [Size]) -> i128 {
  var end = nodes.size
  while end > 0 {
    start = max(end - nodes_per_flush, 0)
    for desk in 0..desk_count { tree.request_flush(desk_key(desk), nodes[start..end]) }
    post_all_news(tree, desk_count)
    end = start
  }

  // This adds up each node's own reports, since the branch may have changed since it was listed.
  tree.own_total(directory_key, nodes)
}

internal fn revise_desks(tree: port Tree, desk_count: Size, revision: Revision) {
  for desk in 0..desk_count {
    tree.revise_desk(desk_key(desk), revision)
    post_news(tree, desk)
  }
}

// Does the same, but shares the desks out with any other threads that are doing so.
internal fn help_revise_desks(tree: port Tree, desk_count: Size, revision: Revision) {
  round = Round { revision: revision.number(), job: :revising_desks, part_count: desk_count }
  while tree.next_part(progress_key, round) is some(desk) {
    tree.revise_desk(desk_key(desk), revision)
    post_news(tree, desk)
    tree.finish_part(progress_key, round, desk, 0)
  }
}

// Seals a closing's nodes at every desk, and returns the sum of their own reports.
internal fn seal_desks(tree: port Tree, desk_count: Size, closing: Closing) -> i128 {
  revise_desks(tree, desk_count, :closing(closing))
  flush_desks(tree, desk_count, closing.branch.nodes)
}

// Does the same with any other threads that are doing so. Returns none if a later round has begun.
internal fn help_seal_desks(tree: port Tree, desk_count: Size, closing: Closing) -> i128? {
  help_revise_desks(tree, desk_count, :closing(closing))
  help_flush_desks(tree, desk_count, closing)

  nodes = closing.branch.nodes[..]
  split = Split.new(nodes.size)
  round = Round { revision: closing.number, job: :adding_up, part_count: split.count() }
  while tree.next_part(progress_key, round) is some(part) {
    (start, end) = split.bounds(part)
    sum = tree.own_total(directory_key, nodes[start..end])
    tree.finish_part(progress_key, round, part, sum)
  }

  tree.sum_of(progress_key, round)
}

// Flushes sealed nodes at every desk, with any other threads that are doing so.
internal fn help_flush_desks(tree: port Tree, desk_count: Size, closing: Closing) {
  nodes = closing.branch.nodes[..]
  split = Split.new(nodes.size)
  round = Round { revision: closing.number, job: :flushing, part_count: split.count() * desk_count }
  while tree.next_part(progress_key, round) is some(part) {
    desk = part % desk_count
    (start, end) = split.bounds(part / desk_count)
    tree.request_flush(desk_key(desk), nodes[start..end])
    post_news(tree, desk)
    tree.finish_part(progress_key, round, part, 0)
  }
}
