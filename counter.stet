// One node's count, and the steps that change it. Each step is made under one lock.
//
// Changes gather in `pending` until they exceed the node's share. The node then takes a snapshot of
// all that has ever flowed into it, for a caller to carry to the parent. A snapshot is a running
// total with a version, so it does no harm if it's delivered twice, or after a newer one.
//
// A node is unsettled from the time that it takes a snapshot until that has been absorbed, along
// with each snapshot that it caused further up. Meanwhile the node's share is spoken for, so
// whoever adds to the node has to help carry the snapshot before returning. That's what keeps
// finished reports from piling up behind a slow thread, and taking a total past the allowance.

import ./shares { Allowance }

pub data Snapshot { version: Size = 0, total: i128 = 0 }

// Where a node's snapshots go: the parent's key, and a position among that parent's links.
pub data Uplink { parent: Size, slot: Size }

// A snapshot that's waiting to be carried to the parent.
pub data Notice { to: Uplink, snapshot: Snapshot }

// A parent's record of one child.
type Link { latest: Snapshot }

pub type Counter {
  pub readonly share: Allowance,
  pending: Int = 0,
  is_settled: Bool = true,
  snapshot: Snapshot = Snapshot {},
  // The part of the total that came from children.
  received: i128 = 0,
  uplink: Uplink?,
  links: List<Link> = [],
}
  claim -@share <= @pending <= @share

// Returns a counter at 0. The root is the one that has no uplink.
pub fn Counter.new(share: Allowance, uplink: Uplink?) -> Counter { Counter { share, uplink } }

// Makes a link for a new child, and returns its slot.
pub fn Counter.add_link(edit self) -> Size {
  @links.push(Link { latest: Snapshot {} })
  @links.size - 1
}

// The branch's total, apart from what the nodes below this one are holding back.
pub fn Counter.total(self) -> i128 { @snapshot.total + @pending }

// The sum of the reports that were made at this node itself.
pub fn Counter.own_total(self) -> i128 { @total() - @received }

// Adds a change. If this returns a notice, the caller has to carry it.
pub fn Counter.gather(edit self, amount: i128) -> Notice? {
  claim @total() == (old self).total() + amount

  sum = @pending + amount
  if -@share <= sum <= @share { @pending = Int(sum) } else { @take_snapshot(sum) }
  @notice()
}

// Adds whatever is new in a child's snapshot. If this returns a notice, the caller has to carry
// that too, even if the child's was old news.
pub fn Counter.receive(edit self, notice: Notice) -> Notice? {
  edit link = @links[notice.to.slot]
  if notice.snapshot.version <= link.latest.version { return @notice() }

  change = notice.snapshot.total - link.latest.total
  link.latest = notice.snapshot
  @received += change
  @gather(change)
}

// Gives up whatever is being held back. If this returns a notice, the caller has to carry it.
pub fn Counter.flush(edit self) -> Notice? {
  claim @total() == (old self).total() and @pending == 0

  if @pending != 0 { @take_snapshot(@pending) }
  @notice()
}

// Records that a snapshot has been absorbed. The node stays unsettled if it has taken a newer one.
pub fn Counter.settle(edit self, version: Size) {
  if version == @snapshot.version { @is_settled = true }
}

// Returns what has to be carried before this node is settled.
pub fn Counter.notice(self) -> Notice? {
  if @is_settled { none } else { Notice { to: try @uplink, snapshot: @snapshot } }
}

fn Counter.take_snapshot(edit self, gathered: i128) {
  @snapshot = Snapshot { version: @snapshot.version + 1, total: @snapshot.total + gathered }
  @pending = 0
  @is_settled = @uplink is none
}
