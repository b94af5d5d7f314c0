// What parents know of their children: the last snapshot that they took from each.
//
// One table serves all the parents under a lock. So a notice alone says where its link is, and the
// processor can fetch that and the parent's counter together.

import ./counter { Notice, Snapshot, Uplink }
import ./revision { RevisionNumber }

// A link is closed when its child moves away.
pub data Link { latest: Snapshot, made_by: RevisionNumber, is_open: Bool = true }

// A link's slot, and the revision that opened or closed it. Moves do both, and openings the first.
data Touched { slot: Size, revision: RevisionNumber }

pub type Links {
  pub readonly slots: List<Link> = [],
  // Oldest first.
  closed: Deque<Touched> = Deque(),
  last_opened: Touched = Touched { slot: 0, revision: 0 },
}
  // The slots that are waiting to be used again are closed ones, and none is listed twice.
  claim every waiting in @closed.items() {
    waiting.slot < @slots.size and not @slots[waiting.slot].is_open
  }
  claim @closed.items().all_distinct(waiting => waiting.slot)

// The last revision that opened a link here.
pub spec fn Links.last_revision(self) -> Int { @last_opened.revision }

// Whether snapshots that are sent by this uplink will be taken.
pub spec fn Links.is_open(self, uplink: Uplink) -> Bool {
  @slots.get(uplink.slot) is some(link) and link.is_open and link.made_by == uplink.made_by
}

// Returns an empty table with room for `count` links.
pub fn Links.new(count: Size) -> Links {
  claim result.slots.is_empty() and result.last_revision() == 0

  var links = Links {}
  links.slots.reserve(count)
  links
}

// Makes a link for a child that starts out here, and returns its slot.
pub fn Links.add(edit self) -> Size {
  claim result == old @slots.size and @last_revision() == (old self).last_revision()
  claim @slots == old @slots + [Link { latest: Snapshot {}, made_by: 0 }]

  @slots.push(Link { latest: Snapshot {}, made_by: 0 })
  @slots.size - 1
}

// Returns how much is new in a child's snapshot, or none if its link has been closed.
pub fn Links.accept(edit self, notice: Notice) -> i128? {
  spec was = (old @slots)[notice.to.slot]
  spec is_new = result is not none and notice.snapshot.version > was.latest.version

  claim (result is not none) == (old self).is_open(notice.to)
  claim @slots
    == if is_new {
      (old @slots).with_item_at(notice.to.slot, Link { ..was, latest: notice.snapshot })
    } else {
      old @slots
    }

  // So what a parent is given adds up to the latest snapshot, in whatever order they come.
  claim (result else 0) == @slots[notice.to.slot].latest.total - was.latest.total
  claim @last_revision() == (old self).last_revision()

  edit link = @slots[notice.to.slot]
  if not link.is_open or link.made_by != notice.to.made_by { return none }
  if notice.snapshot.version <= link.latest.version { return 0 }

  notice.snapshot.total - replace(edit link.latest, notice.snapshot).total
}

// The rest are steps of a revision. Several threads may make the same step, and a slow one may make
// it long after that revision has ended, so each takes effect only the first time.

// Stops taking a child's snapshots, and returns the last one that was taken. Returns none if the
// slot has since gone to another link.
pub fn Links.close(edit self, move: RevisionNumber, uplink: Uplink) -> Snapshot? {
  spec was = (old @slots)[uplink.slot]

  claim not @is_open(uplink) and @last_revision() == (old self).last_revision()
  claim if was.made_by == uplink.made_by {
    result == was.latest
      and @slots == (old @slots).with_item_at(uplink.slot, Link { ..was, is_open: false })
  } else {
    result is none and @slots == old @slots
  }

  edit link = @slots[uplink.slot]
  if link.made_by != uplink.made_by { return none }
  if link.is_open {
    link.is_open = false
    @closed.push_back(Touched { slot: uplink.slot, revision: move })
  }

  link.latest
}

// Starts taking the snapshots that a new child makes after `latest`, and returns the link's slot.
// Returns none if a later revision has opened a link here.
pub fn Links.open(edit self, revision: RevisionNumber, latest: Snapshot) -> Size? {
  claim (result is none) == (revision < (old self).last_revision())
  claim @last_revision() == max(revision, (old self).last_revision())
  claim if revision > (old self).last_revision() {
    result is some(slot) and @slots.get(slot) == Link { latest, made_by: revision }
  } else {
    identical(self, old self)
  }

  // It never takes over a link that's in use.
  claim if revision > (old self).last_revision() and result is some(slot) {
    (old @slots).get(slot)?.is_open != true
  }

  claim every slot, link in old @slots {
    if link.is_open { @slots.get(slot) == link }
  }

  if revision > @last_opened.revision {
    slot = @free_slot(revision)
    @slots[slot] = Link { latest, made_by: revision }
    @last_opened = Touched { slot, revision }
  }

  if revision == @last_opened.revision { @last_opened.slot } else { none }
}

// A move never reuses the slot that it closed itself. A helper would take that for the work of a
// later move, and end this one too soon.
fn Links.free_slot(edit self, revision: RevisionNumber) -> Size {
  claim result < @slots.size and not (result < old @slots.size and (old @slots)[result].is_open)
  claim every waiting in @closed.items() { waiting.slot != result }
  claim (old @slots).is_prefix_of(@slots)

  if @closed.first() is some(oldest) and oldest.revision < revision {
    _ = @closed.pop_front()
    return oldest.slot
  }

  @add()
}
