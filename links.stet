// What parents know of their children: the last snapshot that they took from each.
//
// One table serves all the parents under a lock. So a notice alone says where its link is, and the
// processor can fetch that and the parent's counter together.

import ./counter { MoveNumber, Notice, Snapshot, Uplink }

// A link is closed when its child moves away.
type Link { latest: Snapshot, made_by: MoveNumber, is_open: Bool = true }

// The slot of a link that a move opened or closed.
data Touched { slot: Size, move: MoveNumber }

pub type Links {
  slots: List<Link> = [],
  // Oldest first.
  closed: Deque<Touched> = Deque(),
  last_opened: Touched = Touched { slot: 0, move: 0 },
}

// Returns an empty table with room for `count` links.
pub fn Links.new(count: Size) -> Links {
  var links = Links {}
  links.slots.reserve(count)
  links
}

// Makes a link for a child that starts out here, and returns its slot.
pub fn Links.add(edit self) -> Size {
  @slots.push(Link { latest: Snapshot {}, made_by: 0 })
  @slots.size - 1
}

// Returns how much is new in a child's snapshot, or none if its link has been closed.
pub fn Links.accept(edit self, notice: Notice) -> i128? {
  edit link = @slots[notice.to.slot]
  if not link.is_open or link.made_by != notice.to.made_by { return none }
  if notice.snapshot.version <= link.latest.version { return 0 }

  notice.snapshot.total - replace(edit link.latest, notice.snapshot).total
}

// The rest are steps of a move. Several threads may make the same step, and a slow one may make it
// long after that move has ended, so each takes effect only the first time.

// Stops taking a child's snapshots, and returns the last one that was taken. Returns none if the
// slot has since gone to another link.
pub fn Links.close(edit self, move: MoveNumber, uplink: Uplink) -> Snapshot? {
  edit link = @slots[uplink.slot]
  if link.made_by != uplink.made_by { return none }
  if link.is_open {
    link.is_open = false
    @closed.push_back(Touched { slot: uplink.slot, move })
  }

  link.latest
}

// Starts taking the snapshots that a new child makes after `latest`, and returns the link's slot.
// Returns none if a later move has opened a link here.
pub fn Links.open(edit self, move: MoveNumber, latest: Snapshot) -> Size? {
  if move > @last_opened.move {
    slot = @free_slot(move)
    @slots[slot] = Link { latest, made_by: move }
    @last_opened = Touched { slot, move }
  }

  if move == @last_opened.move { @last_opened.slot } else { none }
}

// A move never reuses the slot that it closed itself. A helper would take that for the work of a
// later move, and end this one too soon.
fn Links.free_slot(edit self, move: MoveNumber) -> Size {
  if @closed.first() is some(oldest) and oldest.move < move {
    _ = @closed.pop_front()
    return oldest.slot
  }

  @add()
}
