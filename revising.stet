// Revises the tree while reports go on, one lock at a time.
//
// A thread that finds a revision in its way doesn't wait for it, but makes the remaining steps
// itself. So a caller that's slow, or is stopped partway, holds nobody up. The steps of a closing
// or a division grow with the tree, so threads share those out, by progress.stet.

part of tally

fn finish_current_revision(tree: port Tree) {
  if tree.current_revision(directory_key) is some(revision) { finish_revision(tree, revision) }
}

internal fn finish_revision(tree: port Tree, revision: Revision) {
  kind = tree.which_kind(directory_key)
  if revision is :closing(closing) { return help_close(tree, kind, closing) }

  match kind {
    :counters => revise_counters(tree, revision)
    :desks(count) if revision is :division(_) => help_revise_desks(tree, count, revision)
    :desks(count) => revise_desks(tree, count, revision)
  }

  tree.end_revision(directory_key, revision.number())
}

// Returns the branch's last total, for the closing's own caller. That takes every step itself,
// since it needs the total even if helpers end the closing first. Sealed nodes take no more
// reports, so they get the same one.
internal fn finish_closing(tree: port Tree, closing: Closing) -> i128 {
  own_total = match tree.which_kind(directory_key) {
    :counters => seal(tree, closing.number, closing.keys.value)
    :desks(count) => seal_desks(tree, count, closing)
  }

  total = own_total + closing.branch.adjustment
  tree.end_closing(directory_key, closing.number, total)
  total
}

// Ends another thread's closing, with any others that are doing so.
internal fn help_close(tree: port Tree, kind: Kind, closing: Closing) {
  sum = match kind {
    :counters => help_seal(tree, closing)
    :desks(count) => help_seal_desks(tree, count, closing)
  }

  // There's no sum if a later round has begun, and then the closing has ended.
  own_total = sum else return
  tree.end_closing(directory_key, closing.number, own_total + closing.branch.adjustment)
}
