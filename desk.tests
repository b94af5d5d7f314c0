import sim

const clinic = 1
const other_clinic = 2
const room = 3

// The desk has a slack of 5, and each node but the root has a share of 10.
fn new_desk() -> Desk {
  var shape = Shape.new()
  for parent in [root, root, clinic] { _ = shape.add(parent) }
  Desk.new(shape, 40)
}

fn Logbook.listed(self) -> List<Entry> {
  @frozen.flat_map(run => run.batches).flat_map(batch => batch.entries) + @rest.entries
}

// Returns how much has climbed out of each node that's in the log.
fn Desk.passed(self) -> List<(Int, i128)> { @log.listed().map(entry => (entry.node, entry.passed)) }

test "a change climbs only as far as it has to" {
  sign = each(1, -1)
  var desk = new_desk()
  desk.report(room, 10 * sign)
  desk.report(clinic, -5 * sign)
  expect not desk.has_news()

  desk.report(room, sign)
  expect desk.passed() == [(room, 11 * sign)]

  desk.report(clinic, 5 * sign)
  expect desk.passed() == [(room, 11 * sign), (clinic, 11 * sign), (root, 11 * sign)]
}

test "what has climbed is only logged once it exceeds the slack" {
  sign = each(1, -1)
  var desk = new_desk()
  desk.report(root, 5 * sign)
  expect not desk.has_news()

  desk.report(root, sign)
  expect desk.passed() == [(root, 6 * sign)]
}

test "a flush logs a node's own reports apart from its children's" {
  var desk = new_desk()
  desk.report(room, 3)
  desk.report(clinic, 4)
  desk.request_flush([root, clinic, other_clinic, room])
  expect desk.has_news() and desk.news()?.listed().size == 3
  expect desk.passed() == [(room, 3), (clinic, 7), (root, 7)]
  expect desk.log.listed().map(entry => entry.own) == [3, 4, 0]
}

test "a cell holds back its whole share, and logs its own reports when they outgrow an Int" {
  var shape = Shape.new()
  node = shape.add(root)
  var desk = Desk.new(shape, Int.max_value())
  share = Int.max_value() - 2 * (Int.max_value() / 8)
  desk.report(node, share)
  expect not desk.has_news()

  desk.report(node, Int.max_value() - share + 1)
  expect desk.log.listed().sum(entry => entry.own) == i128(1) << 63
  expect desk.passed().has((root, i128(1) << 63))
}

test "settling drops only the entries that were posted, however late it comes" {
  var desk = new_desk()
  for amount in [6, 7, 8] { desk.report(root, amount) }
  for end in [2, 1, 2] { desk.settle(end) }
  expect desk.log.first == 2 and desk.passed() == [(root, 8)]

  desk.settle(3)
  expect not desk.has_news()
}

test "a relink does nothing when it's repeated, or comes after a later move's" {
  var desk = new_desk()
  desk.relink(1, room, root)
  desk.relink(2, room, other_clinic)
  desk.settle(desk.log.end())
  for move in [1, 2] { desk.relink(move, room, clinic) }

  desk.report(room, 11)
  expect desk.passed() == [(room, 11), (other_clinic, 11), (root, 11)]
}

test "the shares and twice the slack fit in the allowance" (allowance: Allowance, picks: List<u8>) {
  var shape = Shape.new()
  for pick in picks { _ = shape.add(pick % shape.size()) }

  desk = Desk.new(shape, allowance)
  expect desk.cells.sum(cell => cell.share) + 2 * desk.slack <= allowance
}

test "many threads can take the same long news, and it's only copied once" {
  var desk = new_desk()
  for _ in 0..1_000 { desk.report(root, 6) }

  first = sim.bytes_allocated(() => { _ = desk.news() })
  others = sim.bytes_allocated(() => {
    for _ in 0..10 {
      desk.report(root, 6)
      _ = desk.news()
    }
  })

  expect others < first
}
