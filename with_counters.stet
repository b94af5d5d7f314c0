// Runs a tree that was started without `threads`, one lock at a time.
//
// Each node of such a tree has one counter, and changes are carried up from one to the next.

part of tally

// Makes each node's counter, in the place that its key names.
fn make_counters(shape: Shape, keys: [Size], allowance: Allowance) -> List<Tree> {
  proved require keys.size == shape.size() and are_dealt_out(keys)
  claim every node, share in shares.divide(allowance, shape) {
    is_new_counter(result, keys[node], share)
  }

  claim every at, stripe in result { stripe.counters.size == count_in(keys, at) }
  claim are_linked(result, keys, shape.outline, keys.size)
  claim result.size == stripe_count and every stripe in result { stripe.is_unused(keys.size) }

  var stripes = empty_stripes(shape, keys)
  divided = shares.divide(allowance, shape)
  for node, share in divided {
    invariant stripes.size == stripe_count
      and every stripe in stripes { stripe.is_unused(keys.size) }
    invariant every at, stripe in stripes { stripe.counters.size == count_in(keys[..node], at) }
    invariant every done in 0..node { is_new_counter(stripes, keys[done], divided[done]) }
    invariant are_linked(stripes, keys, shape.outline, node)

    var uplink: Uplink? = none
    if shape.parent(node) is some(above) {
      parent = keys[above]
      uplink = Uplink { parent, slot: stripes[parent % stripe_count].links.add() }
    }

    stripes[keys[node] % stripe_count].counters.push(Counter.new(share, uplink))
  }

  stripes
}

// Gives each stripe the room that it will need, and some for openings. Each thread has its own
// heap, so lists that many threads had grown would leave their old memory unused.
fn empty_stripes(shape: Shape, keys: [Size]) -> List<Tree> {
  claim result.size == stripe_count
  claim every stripe in result { stripe.counters.is_empty() and stripe.is_unused(keys.size) }

  var counter_counts = [Size(0); stripe_count], link_counts = [Size(0); stripe_count]
  for node, key in keys {
    counter_counts[key % stripe_count] += 1
    if shape.parent(node) is some(parent) { link_counts[keys[parent] % stripe_count] += 1 }
  }

  List.filled_by(stripe_count, stripe => {
    var counters = List<Counter>()
    counters.reserve(counter_counts[stripe] + counter_counts[stripe] / 64)
    Tree { kind: :counters, plan_size: keys.size, counters, links: Links.new(link_counts[stripe]) }
  })
}

inline fn report_at_counter(tree: port Tree, node: Node, amount: Int) fails HasDesks | Sealed {
  overflow = tree.gather(node.key, node, amount) catch UnknownNode {} { panic(unknown_node) }
  if overflow is some(notice) { carry(tree, node.key, notice) }
}

// Returns once the node's snapshot, or a later one, has been absorbed.
internal fn carry(tree: port Tree, from: Size, first: Notice) {
  var notice = first
  while not try_to_carry(tree, from, notice) {
    finish_current_revision(tree)
    notice = tree.notice(from) else return
  }
}

// Delivers a node's snapshot, and each one that it causes, until an ancestor absorbs the change.
// Only then are the nodes on the way settled, so that they can hold back changes again. Returns
// false, and settles none of them, if a move has closed a link on the way.
internal fn try_to_carry(tree: port Tree, from: Size, first: Notice) -> Bool {
  var notice = first, passed = List<(Size, Size)>()
  loop {
    match tree.receive(notice.to.parent, notice) {
      :absorbed => break
      :link_closed => return false
      :passed_on(next) => {
        passed.push((notice.to.parent, next.snapshot.version))
        notice = next
      }
    }
  }

  for (key, version) in reverse passed { tree.settle(key, version) }
  tree.settle(from, first.snapshot.version)
  true
}

inline fn quick_total_of_counter(tree: port Tree, node: Node) -> i128 fails HasDesks {
  (total, is_sealed) = tree.total(node.key, node) catch UnknownNode {} { panic(unknown_node) }
  if is_sealed and not is_open(tree, node) { 0 } else { total }
}

// Flushes a branch, whose parents are listed before their children, and returns its total.
internal fn flush_counters(tree: port Tree, keys: [Size]) -> i128 {
  // This adds up each node's own reports, since a flushed change could still be on its way up.
  var total: i128 = 0
  for key in reverse keys {
    (own_total, held_back) = tree.flush(key)
    total += own_total
    if held_back is some(notice) { carry(tree, key, notice) }
  }

  total
}

fn revise_counters(tree: port Tree, revision: Revision) {
  match revision {
    :move(move) => relink(tree, move)
    :opening(opening) => attach(tree, opening)
    :division(division) => redivide(tree, division)
    :rebooking(rebooking) => shift_rebooked(tree, rebooking)
    :closing(_) => panic("a closing has steps of its own")
  }
}

// Each early return here means that another thread has already made all of the steps, since only a
// later move can reuse the old slot, open another link, or close one above the old parent.
internal fn relink(tree: port Tree, move: Move) {
  (old_uplink, shifted) = tree.attachment(move.branch.key)
  if old_uplink.made_by >= move.number { return }
  latest = tree.close_link(old_uplink.parent, move.number, old_uplink) else return

  // Some of what the old parent has taken from the branch may not have been absorbed yet. It has to
  // be, or the old ancestors would lose an amount that they never got.
  if tree.notice(old_uplink.parent) is some(notice) {
    if not try_to_carry(tree, old_uplink.parent, notice) { return }
  }

  // Whatever the branch is still holding back goes with it, and climbs by the new link.
  amount = latest.total + shifted
  for node in move.lost { tree.shift(node.key, move.number, -amount) }
  for node in move.gained { tree.shift(node.key, move.number, amount) }

  slot = tree.open_link(move.new_parent.key, move.number, latest) else return
  tree.redirect(move.branch.key, Uplink { parent: move.new_parent.key, slot, made_by: move.number })
}

// Brings the counters into line with a rebooking. The two nodes' shared ancestors aren't touched.
internal fn shift_rebooked(tree: port Tree, rebooking: Rebooking) {
  Rebooking { number, amount, lost, gained } = rebooking
  for node in lost { tree.shift(node.key, number, -i128(amount)) }
  for node in gained { tree.shift(node.key, number, amount) }
}

// Gives a new node its link and its counter, unless a later revision shows that it has them.
internal fn attach(tree: port Tree, opening: Opening) {
  Opening { number, node, parent, share } = opening
  slot = tree.open_link(parent.key, number, Snapshot {}) else return
  tree.add_counter(node.key, share, Uplink { parent: parent.key, slot, made_by: number })
}

// Seals some counters of a branch that's closing, and returns the sum of their own reports.
internal fn seal(tree: port Tree, closing: RevisionNumber, keys: [Size]) -> i128 {
  var total: i128 = 0
  for key in reverse keys {
    (own_total, held_back) = tree.seal(key, closing)
    total += own_total

    // A closed link means that a later move has begun, so another thread has carried this.
    if held_back is some(notice) { _ = try_to_carry(tree, key, notice) }
  }

  total
}

// The directory lists counters by their locks, so a part of a long list is about one lock's.
internal fn split_counters(size: Size) -> Split {
  Split { size, per_part: max(Split.new(size).per_part, size / lock_count) }
}

// Seals all of a closing's counters, with any other threads that are doing so. Returns the sum of
// their own reports, or none if a later round has begun.
internal fn help_seal(tree: port Tree, closing: Closing) -> i128? {
  Closing { number, keys, .. } = closing
  split = split_counters(keys.size)
  round = Round { revision: number, job: :sealing, part_count: split.count() }
  while tree.next_part(progress_key, round) is some(part) {
    (start, end) = split.bounds(part)
    sum = seal(tree, number, keys[start..end])
    tree.finish_part(progress_key, round, part, sum)
  }

  tree.sum_of(progress_key, round)
}

// No share grows until all of the others have shrunk, and what they held back has been absorbed. A
// closed link means that another thread has made all of the steps.
internal fn redivide(tree: port Tree, division: Division) {
  Division { number, nodes, shares } = division
  split = split_counters(nodes.size)
  lowering = Round { revision: number, job: :lowering, part_count: split.count() }
  while tree.next_part(progress_key, lowering) is some(part) {
    (start, end) = split.bounds(part)
    for at in reverse start..end {
      if tree.lower_share(nodes[at].key, number, shares[at]) is some(notice) {
        if not try_to_carry(tree, nodes[at].key, notice) { return }
      }
    }

    tree.finish_part(progress_key, lowering, part, 0)
  }

  raising = Round { ..lowering, job: :raising }
  while tree.next_part(progress_key, raising) is some(part) {
    (start, end) = split.bounds(part)
    for at in start..end { tree.raise_share(nodes[at].key, number, shares[at]) }
    tree.finish_part(progress_key, raising, part, 0)
  }
}
