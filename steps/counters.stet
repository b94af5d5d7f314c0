// The steps on a node's counter, and on the links to its children. They're called with its key.

part of tally

// What came of delivering a notice. It's `passed_on` if the parent has its own to be carried.
internal type Delivery = absorbed | passed_on(Notice) | link_closed

fn Tree.at(self, key: Int) -> edit Counter { @counters[key / stripe_count] }

fn Tree.check(self, key: Int, node: Node) {
  if key / stripe_count < @counters.size and node.suits(@plan_size) { return }
  match @kind {
    :counters => fail UnknownNode {}
    :desks(_) => fail HasDesks {}
  }
}

internal fn Tree.gather(edit self, key: Int, node: Node, amount: Int) -> Notice?
    fails UnknownNode | HasDesks | Sealed {
  claim @counters.size == old @counters.size and every at, counter in @counters {
    counter.own_count()
      == (old @counters)[at].own_count()
        + if succeeds and at == key / stripe_count { amount } else { 0 }
  }

  @check(key, node)
  edit counter = @at(key)
  if counter.is_sealed() { fail Sealed {} }
  counter.gather(amount)
}

// Also returns whether the node is sealed.
internal fn Tree.total(self, key: Int, node: Node) -> (i128, Bool) fails UnknownNode | HasDesks {
  @check(key, node)
  counter = @at(key)
  (counter.total(), counter.is_sealed())
}

internal fn Tree.receive(edit self, key: Int, notice: Notice) -> Delivery {
  change = @links.accept(notice) else return :link_closed
  if @at(key).receive(change) is some(next) { :passed_on(next) } else { :absorbed }
}

internal fn Tree.settle(edit self, key: Int, version: Size) { @at(key).settle(version) }

// Also returns the sum of the node's own reports.
internal fn Tree.flush(edit self, key: Int) -> (i128, Notice?) {
  claim result.0 == @counters[key / stripe_count].own_count()

  edit counter = @at(key)
  (counter.own_total(), counter.flush())
}

internal fn Tree.notice(self, key: Int) -> Notice? { @at(key).notice() }

// Returns the uplink of a branch that's moving, and what has been shifted into its total.
internal fn Tree.attachment(self, key: Int) -> (Uplink, i128) {
  counter = @at(key)
  (counter.uplink else panic("the root never moves"), counter.shifted)
}

internal fn Tree.close_link(
  edit self,
  _key: Int,
  move: RevisionNumber,
  uplink: Uplink,
) -> Snapshot? {
  @links.close(move, uplink)
}

internal fn Tree.shift(edit self, key: Int, revision: RevisionNumber, amount: i128) {
  @at(key).shift(revision, amount)
}

internal fn Tree.open_link(
  edit self,
  _key: Int,
  revision: RevisionNumber,
  latest: Snapshot,
) -> Size? {
  @links.open(revision, latest)
}

internal fn Tree.redirect(edit self, key: Int, uplink: Uplink) { @at(key).redirect(uplink) }

internal fn Tree.lower_share(
  edit self,
  key: Int,
  revision: RevisionNumber,
  share: Allowance,
) -> Notice? {
  @at(key).lower_share(revision, share)
}

internal fn Tree.raise_share(edit self, key: Int, revision: RevisionNumber, share: Allowance) {
  @at(key).raise_share(revision, share)
}

// Also returns the sum of the node's own reports, which is now final.
internal fn Tree.seal(edit self, key: Int, revision: RevisionNumber) -> (i128, Notice?) {
  claim result.0 == @counters[key / stripe_count].own_count()

  edit counter = @at(key)
  (counter.own_total(), counter.seal(revision))
}

// Several threads may make this step, but only the first has any effect.
internal fn Tree.add_counter(edit self, key: Int, share: Allowance, uplink: Uplink) {
  claim @counters
    == if key / stripe_count == old @counters.size {
      old @counters + [Counter.new(share, uplink)]
    } else {
      old @counters
    }

  if key / stripe_count == @counters.size { @counters.push(Counter.new(share, uplink)) }
}
