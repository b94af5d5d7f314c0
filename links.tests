// Returns a table with one link, and the way to it.
fn one_link() -> (Links, Uplink) {
  var links = Links.new(1)
  slot = links.add()
  (links, Uplink { parent: 0, slot })
}

const first = Snapshot { version: 1, total: 11 }
const second = Snapshot { version: 2, total: 31 }

test "a snapshot that comes twice, or late, changes nothing" {
  var links = one_link().0
  to = one_link().1
  expect [second, first, second].map(snapshot => links.accept(Notice { to, snapshot }))
    == [31, 0, 0]
}

test "a closed link takes no snapshots, even once its slot has been reused" {
  var links = one_link().0
  to = one_link().1
  expect links.accept(Notice { to, snapshot: first }) == 11
  expect links.close(1, to) == first

  late = Notice { to, snapshot: second }
  expect links.accept(late) is none and links.close(1, to) == first

  expect links.open(2, Snapshot {}) == to.slot
  expect links.accept(late) is none and links.close(1, to) is none
}

test "a closed slot is reused once, and not by the move that closed it" {
  var links = one_link().0
  to = one_link().1
  for _ in 0..2 { _ = links.close(1, to) }
  expect [1, 2, 3].map(revision => links.open(revision, Snapshot {})) == [1, to.slot, 2]
}

test "opening a link does nothing when it's repeated, or comes after a later revision's" {
  var links = Links.new(0)
  for revision in [1, 2] { _ = links.open(revision, first) }

  before = copy links
  expect links.open(1, second) is none and links.open(2, second) == 1
  expect links == before
}
