// One node's count, and the steps that change it. Each step is made under one lock.
//
// Changes gather in `pending` until they exceed the node's share. The node then takes a snapshot of
// all that has ever flowed into it, for a caller to carry to the parent. A snapshot is a running
// total with a version, so it does no harm if it's delivered twice, or after a newer one.
//
// A node is unsettled from the time that it takes a snapshot until that has been absorbed, along
// with each snapshot that it caused further up. Meanwhile the node's share is spoken for, so
// whoever adds to the node has to help carry the snapshot before returning. That's what keeps
// finished reports from piling up behind a slow thread, and taking a total past the allowance.

import ./revision { RevisionNumber }
import ./shares { Allowance }

pub data Snapshot { version: Size = 0, total: i128 = 0 }

// Where a node's snapshots go: the parent's key, and a position among its stripe's links. A slot
// may be used again, so `made_by` says which link is meant.
pub data Uplink { parent: Size, slot: Size, made_by: RevisionNumber = 0 }

// A snapshot that's waiting to be carried to the parent.
pub data Notice { to: Uplink, snapshot: Snapshot }

// The fields that every report needs come first, so that they're in one cache line. A Bool would be
// laid out last, in another. A counter is just two whole lines, which makes reports 4% faster.
pub type Counter {
  pub readonly share: Allowance,
  pub readonly pending: Int = 0,
  // The node is settled if this is its snapshot's version.
  pub readonly settled_version: Size = 0,
  // The closing that stopped this node from taking reports, or 0.
  pub readonly sealed_by: RevisionNumber = 0,
  pub readonly snapshot: Snapshot = Snapshot {},
  // The part of the flow that came from children.
  pub readonly received: i128 = 0,
  // What moves and rebookings have brought into this node's branch, less what they've taken out.
  // It's kept apart from the flow, and never climbs, so neither can disturb the totals above it.
  pub readonly shifted: i128 = 0,
  pub readonly uplink: Uplink?,
  pub readonly last_revision: RevisionNumber = 0,
}
  claim -@share <= @pending <= @share
  claim @settled_version <= @snapshot.version
  claim every method except [lower_share, raise_share, seal] { @share == old @share }
  // A version stands for one total, so a parent can tell from it alone whether a snapshot is new.
  claim every method {
    @snapshot == old @snapshot or @snapshot.version > old @snapshot.version
  }
  claim every method except [settle] { @settled_version == old @settled_version }
  claim every method except [seal] { @sealed_by == old @sealed_by }
  claim every method except [redirect] { @uplink == old @uplink }

// What `total` and `own_total` return, in arithmetic that can't overflow.
pub spec fn Counter.count(self) -> Int { @snapshot.total + @pending + @shifted }
pub spec fn Counter.own_count(self) -> Int { @snapshot.total + @pending - @received }

// A node that has a parent owes it a snapshot, until that has been settled.
pub spec fn Counter.owes(self, notice: Notice?) -> Bool {
  match notice {
    some(owed) => @uplink == owed.to and @snapshot == owed.snapshot and not @is_settled()
    none => @uplink is none or @is_settled()
  }
}

pub spec fn Counter.is_settled(self) -> Bool { @settled_version == @snapshot.version }

pub fn Counter.is_sealed(self) -> Bool { @sealed_by != 0 }

// Returns a counter at 0. The root is the one that has no uplink.
pub fn Counter.new(share: Allowance, uplink: Uplink?) -> Counter { Counter { share, uplink } }

// The branch's total, apart from what the nodes below this one are holding back.
pub fn Counter.total(self) -> i128 {
  claim result == @count()

  @flow() + @shifted
}

// The sum of the reports that were made at this node itself.
pub fn Counter.own_total(self) -> i128 {
  claim result == @own_count()

  @flow() - @received
}

fn Counter.flow(self) -> i128 { @snapshot.total + @pending }

// Adds a change. If this returns a notice, the caller has to carry it.
pub fn Counter.gather(edit self, amount: i128) -> Notice? {
  claim @count() == (old self).count() + amount and @own_count() == (old self).own_count() + amount
  claim @owes(result)
  claim (@snapshot == old @snapshot) == (-@share <= old @pending + amount <= @share)

  sum = @pending + amount
  if -@share <= sum <= @share { @pending = Int(sum) } else { @take_snapshot(sum) }
  @notice()
}

// Adds what was new in a child's snapshot. Even if that's nothing, an unsettled node returns its
// notice, since the child's change may be part of what hasn't been absorbed yet.
pub fn Counter.receive(edit self, change: i128) -> Notice? {
  claim @count() == (old self).count() + change and @own_count() == (old self).own_count()
  claim @owes(result)

  @received += change
  @gather(change)
}

// Gives up whatever is being held back. If this returns a notice, the caller has to carry it.
pub fn Counter.flush(edit self) -> Notice? {
  claim @count() == (old self).count() and @own_count() == (old self).own_count()
  claim @pending == 0 and @owes(result)

  if @pending != 0 { @take_snapshot(@pending) }
  @notice()
}

// Records that a snapshot has been absorbed. The node stays unsettled if it has taken a newer one.
pub fn Counter.settle(edit self, version: Size) {
  claim self == Counter { ..old self, settled_version: @settled_version }
  claim @is_settled() == ((old self).is_settled() or version == @snapshot.version)

  if version == @snapshot.version { @settled_version = version }
}

// Returns what has to be carried before this node is settled.
pub fn Counter.notice(self) -> Notice? {
  claim @owes(result)

  if @settled_version == @snapshot.version { return none }
  Notice { to: try @uplink, snapshot: @snapshot }
}

fn Counter.take_snapshot(edit self, gathered: i128) {
  @snapshot = Snapshot { version: @snapshot.version + 1, total: @snapshot.total + gathered }
  @pending = 0
}

// The rest are steps of a revision. Several threads may make the same step, and a slow one may make
// it long after that revision has ended, so each takes effect only the first time.

// Accounts for a branch or a rebooked amount that this node gains or, if `amount` is negative,
// loses.
pub fn Counter.shift(edit self, revision: RevisionNumber, amount: i128) {
  claim @count() == (old self).count() + if revision > old @last_revision { amount } else { 0 }
  claim @last_revision == max(revision, old @last_revision)
  claim self == Counter { ..old self, shifted: @shifted, last_revision: @last_revision }

  if revision <= @last_revision { return }
  @last_revision = revision
  @shifted += amount
}

// Sends this node's snapshots to its new parent from now on.
pub fn Counter.redirect(edit self, uplink: Uplink) {
  spec is_newer = old @uplink is some(current) and current.made_by < uplink.made_by

  claim self == if is_newer { Counter { ..old self, uplink } } else { old self }

  if @uplink is some(current) and current.made_by < uplink.made_by { @uplink = uplink }
}

// Cuts the share to this one, if it's larger. Others may only be given the difference once the
// notice has been carried, since the node may have held back that much until now.
pub fn Counter.lower_share(edit self, revision: RevisionNumber, share: Allowance) -> Notice? {
  claim @count() == (old self).count() and @own_count() == (old self).own_count()
  claim @share == if revision < old @last_revision { old @share } else { min(share, old @share) }
  claim @last_revision == max(revision, old @last_revision) and @owes(result)

  if revision >= @last_revision {
    if not (-share <= @pending <= share) { @take_snapshot(@pending) }
    @share = min(share, @share)
    @last_revision = revision
  }

  @notice()
}

// Follows the same revision's `lower_share`.
pub fn Counter.raise_share(edit self, revision: RevisionNumber, share: Allowance) {
  claim self == Counter { ..old self, share: @share }
  claim @share == if revision == @last_revision { max(share, old @share) } else { old @share }

  if revision == @last_revision { @share = max(share, @share) }
}

// Marks a node that's closing, and gives up its share. The caller has to carry any notice.
pub fn Counter.seal(edit self, revision: RevisionNumber) -> Notice? {
  claim @count() == (old self).count() and @own_count() == (old self).own_count()
  claim @sealed_by == revision and @owes(result)

  @sealed_by = revision
  @lower_share(revision, 0)
}
