// Carries changes up the tree, one lock at a time.

part of tally

// Delivers a node's snapshot, and each one that it causes, until an ancestor absorbs the change.
// Only then are the nodes on the way settled, so that they can hold back changes again.
fn carry(tree: port Tree, from: Size, first: Notice) {
  var notice = first, passed = List<(Size, Size)>()
  while tree.receive(notice.to.parent, notice) is :passed_on(next) {
    passed.push((notice.to.parent, next.snapshot.version))
    notice = next
  }

  for (key, version) in reverse passed { tree.settle(key, version) }
  tree.settle(from, first.snapshot.version)
}
