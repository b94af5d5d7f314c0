// Revises the tree while reports go on, one lock at a time.
//
// A thread that finds a revision in its way doesn't wait for it, but makes the remaining steps
// itself. So a caller that's slow, or is stopped partway, holds nobody up. The steps of a closing
// or a division grow with the tree, so threads share those out, by progress.stet.

part of tally

fn finish_current_revision(tree: port Tree) {
  if tree.current_revision(directory_key) is some(revision) { finish_revision(tree, revision) }
}

internal fn finish_revision(tree: port Tree, revision: Revision) {
  desk_count = tree.desk_count(directory_key)
  match revision {
    :closing(closing) => return help_close(tree, desk_count, closing)
    :division(_) if desk_count > 0 => help_revise_desks(tree, desk_count, revision)
    _ if desk_count > 0 => revise_desks(tree, desk_count, revision)
    :move(move) => relink(tree, move)
    :opening(opening) => attach(tree, opening)
    :division(division) => redivide(tree, division)
    :rebooking(rebooking) => shift_rebooked(tree, rebooking)
  }

  tree.end_revision(directory_key, revision.number())
}

// Returns the branch's last total, for the closing's own caller. That takes every step itself,
// since it needs the total even if helpers end the closing first. Sealed nodes take no more
// reports, so they get the same one.
internal fn finish_closing(tree: port Tree, closing: Closing) -> i128 {
  desk_count = tree.desk_count(directory_key)
  own_total = if desk_count > 0 {
    revise_desks(tree, desk_count, :closing(closing))
    flush_desks(tree, closing.branch.nodes)
  } else {
    seal(tree, closing.number, closing.keys.value)
  }

  total = own_total + closing.branch.adjustment
  tree.end_closing(directory_key, closing.number, total)
  total
}

// Ends another thread's closing, with any others that are doing so.
internal fn help_close(tree: port Tree, desk_count: Size, closing: Closing) {
  Closing { number, branch, keys } = closing
  if desk_count > 0 {
    help_revise_desks(tree, desk_count, :closing(closing))
    help_flush_desks(tree, desk_count, closing)
  }

  split = if desk_count > 0 { Split.new(keys.size) } else { split_counters(keys.size) }
  round = Round { revision: number, job: :adding_up, part_count: split.count() }
  while tree.next_part(progress_key, round) is some(part) {
    (start, end) = split.bounds(part)
    sum = if desk_count > 0 {
      tree.own_total(directory_key, branch.nodes[start..end])
    } else {
      seal(tree, number, keys[start..end])
    }

    tree.finish_part(progress_key, round, part, sum)
  }

  // If a later round has begun, the closing has ended.
  own_total = tree.sum_of(progress_key, round) else return
  tree.end_closing(directory_key, number, own_total + branch.adjustment)
}

// The directory lists counters by their locks, so a part of a long list is about one lock's.
internal fn split_counters(size: Size) -> Split {
  Split { size, per_part: max(Split.new(size).per_part, size / lock_count) }
}

// Each early return here means that another thread has already made all of the steps, since only a
// later move can reuse the old slot, open another link, or close one above the old parent.
internal fn relink(tree: port Tree, move: Move) {
  (old_uplink, shifted) = tree.attachment(move.branch.key)
  if old_uplink.made_by >= move.number { return }
  latest = tree.close_link(old_uplink.parent, move.number, old_uplink) else return

  // Some of what the old parent has taken from the branch may not have been absorbed yet. It has to
  // be, or the old ancestors would lose an amount that they never got.
  if tree.notice(old_uplink.parent) is some(notice) {
    if not try_to_carry(tree, old_uplink.parent, notice) { return }
  }

  // Whatever the branch is still holding back goes with it, and climbs by the new link.
  amount = latest.total + shifted
  for node in move.lost { tree.shift(node.key, move.number, -amount) }
  for node in move.gained { tree.shift(node.key, move.number, amount) }

  slot = tree.open_link(move.new_parent.key, move.number, latest) else return
  tree.redirect(move.branch.key, Uplink { parent: move.new_parent.key, slot, made_by: move.number })
}

// Brings the counters into line with a rebooking. The two nodes' shared ancestors aren't touched.
internal fn shift_rebooked(tree: port Tree, rebooking: Rebooking) {
  Rebooking { number, amount, lost, gained } = rebooking
  for node in lost { tree.shift(node.key, number, -i128(amount)) }
  for node in gained { tree.shift(node.key, number, amount) }
}

// Gives a new node its link and its counter, unless a later revision shows that it has them.
internal fn attach(tree: port Tree, opening: Opening) {
  Opening { number, node, parent, share } = opening
  slot = tree.open_link(parent.key, number, Snapshot {}) else return
  tree.add_counter(node.key, share, Uplink { parent: parent.key, slot, made_by: number })
}

// Seals some counters of a branch that's closing, and returns the sum of their own reports.
internal fn seal(tree: port Tree, closing: RevisionNumber, keys: [Size]) -> i128 {
  var total: i128 = 0
  for key in reverse keys {
    (own_total, held_back) = tree.seal(key, closing)
    total += own_total

    // A closed link means that a later move has begun, so another thread has carried this.
    if held_back is some(notice) { _ = try_to_carry(tree, key, notice) }
  }

  total
}

// No share grows until all of the others have shrunk, and what they held back has been absorbed. A
// closed link means that another thread has made all of the steps.
internal fn redivide(tree: port Tree, division: Division) {
  Division { number, nodes, shares } = division
  split = split_counters(nodes.size)
  lowering = Round { revision: number, job: :lowering, part_count: split.count() }
  while tree.next_part(progress_key, lowering) is some(part) {
    (start, end) = split.bounds(part)
    for at in reverse start..end {
      if tree.lower_share(nodes[at].key, number, shares[at]) is some(notice) {
        if not try_to_carry(tree, nodes[at].key, notice) { return }
      }
    }

    tree.finish_part(progress_key, lowering, part, 0)
  }

  raising = Round { ..lowering, job: :raising }
  while tree.next_part(progress_key, raising) is some(part) {
    (start, end) = split.bounds(part)
    for at in start..end { tree.raise_share(nodes[at].key, number, shares[at]) }
    tree.finish_part(progress_key, raising, part, 0)
  }
}
