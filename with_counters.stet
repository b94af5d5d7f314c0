// Runs a tree that was started without `threads`, one lock at a time.
//
// Each node of such a tree has one counter, and changes are carried up from one to the next.

part of tally

// Makes each node's counter, in the place that its key names.
fn make_counters(shape: Shape, keys: [Size], allowance: Allowance) -> List<Tree> {
  proved require keys.size == shape.size() and are_dealt_out(keys)
  claim every node, share in shares.divide(allowance, shape) {
    is_new_counter(result, keys[node], share)
  }

  claim every at, stripe in result { stripe.counters.size == count_in(keys, at) }
  claim are_linked(result, keys, shape.outline, keys.size)
  claim result.size == stripe_count and every stripe in result { stripe.is_unused(keys.size) }

  var stripes = empty_stripes(shape, keys)
  divided = shares.divide(allowance, shape)
  for node, share in divided {
    invariant stripes.size == stripe_count
      and every stripe in stripes { stripe.is_unused(keys.size) }
    invariant every at, stripe in stripes { stripe.counters.size == count_in(keys[..node], at) }
    invariant every done in 0..node { is_new_counter(stripes, keys[done], divided[done]) }
    invariant are_linked(stripes, keys, shape.outline, node)

    var uplink: Uplink? = none
    if shape.parent(node) is some(above) {
      parent = keys[above]
      uplink = Uplink { parent, slot: stripes[parent % stripe_count].links.add() }
    }

    stripes[keys[node] % stripe_count].counters.push(Counter.new(share, uplink))
  }

  stripes
}

// Gives each stripe the room that it will need, and some for openings. Each thread has its own
// heap, so lists that many threads had grown would leave their old memory unused.
fn empty_stripes(shape: Shape, keys: [Size]) -> List<Tree> {
  claim result.size == stripe_count
  claim every stripe in result { stripe.counters.is_empty() and stripe.is_unused(keys.size) }

  var counter_counts = [Size(0); stripe_count], link_counts = [Size(0); stripe_count]
  for node, key in keys {
    counter_counts[key % stripe_count] += 1
    if shape.parent(node) is some(parent) { link_counts[keys[parent] % stripe_count] += 1 }
  }

  List.filled_by(stripe_count, stripe => {
    var counters = List<Counter>()
    counters.reserve(counter_counts[stripe] + counter_counts[stripe] / 64)
    Tree { plan_size: keys.size, counters, links: Links.new(link_counts[stripe]) }
  })
}

// Returns once the node's snapshot, or a later one, has been absorbed.
internal fn carry(tree: port Tree, from: Size, first: Notice) {
  var notice = first
  while not try_to_carry(tree, from, notice) {
    finish_current_revision(tree)
    notice = tree.notice(from) else return
  }
}

// Delivers a node's snapshot, and each one that it causes, until an ancestor absorbs the change.
// Only then are the nodes on the way settled, so that they can hold back changes again. Returns
// false, and settles none of them, if a move has closed a link on the way.
internal fn try_to_carry(tree: port Tree, from: Size, first: Notice) -> Bool {
  var notice = first, passed = List<(Size, Size)>()
  loop {
    match tree.receive(notice.to.parent, notice) {
      :absorbed => break
      :link_closed => return false
      :passed_on(next) => {
        passed.push((notice.to.parent, next.snapshot.version))
        notice = next
      }
    }
  }

  for (key, version) in reverse passed { tree.settle(key, version) }
  tree.settle(from, first.snapshot.version)
  true
}

// Flushes a branch, whose parents are listed before their children, and returns its total.
internal fn flush_counters(tree: port Tree, keys: [Size]) -> i128 {
  // This adds up each node's own reports, since a flushed change could still be on its way up.
  var total: i128 = 0
  for key in reverse keys {
    (own_total, held_back) = tree.flush(key)
    total += own_total
    if held_back is some(notice) { carry(tree, key, notice) }
  }

  total
}
