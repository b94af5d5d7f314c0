// Carries changes up the tree, one lock at a time.

part of tally

// Returns once the node's snapshot, or a later one, has been absorbed.
internal fn carry(tree: port Tree, from: Size, first: Notice) {
  var notice = first
  while not try_to_carry(tree, from, notice) {
    finish_current_revision(tree)
    notice = tree.notice(from) else return
  }
}

// Delivers a node's snapshot, and each one that it causes, until an ancestor absorbs the change.
// Only then are the nodes on the way settled, so that they can hold back changes again. Returns
// false, and settles none of them, if a move has closed a link on the way.
internal fn try_to_carry(tree: port Tree, from: Size, first: Notice) -> Bool {
  var notice = first, passed = List<(Size, Size)>()
  loop {
    match tree.receive(notice.to.parent, notice) {
      :absorbed => break
      :link_closed => return false
      :passed_on(next) => {
        passed.push((notice.to.parent, next.snapshot.version))
        notice = next
      }
    }
  }

  for (key, version) in reverse passed { tree.settle(key, version) }
  tree.settle(from, first.snapshot.version)
  true
}

// Flushes a branch, whose parents are listed before their children, and returns its total.
internal fn flush_counters(tree: port Tree, keys: [Size]) -> i128 {
  // This adds up each node's own reports, since a flushed change could still be on its way up.
  var total: i128 = 0
  for key in reverse keys {
    (own_total, held_back) = tree.flush(key)
    total += own_total
    if held_back is some(notice) { carry(tree, key, notice) }
  }

  total
}
