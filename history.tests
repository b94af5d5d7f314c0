// Records when each call began and ended, and judges a total that was read meanwhile.

import ./model { Model }

pub type Change = report(Int, Int) | move(Int, Int)

// `ended` is none while the call is running, and `was_accepted` is until it has returned.
data Call { change: Change, began: Int, ended: Int? = none, was_accepted: Bool? = none }

fn Call.ended_before(self, time: Int) -> Bool { @ended is some(end) and end < time }

pub port type History { start: Model, calls: List<Call> = [], clock: Int = 0 }

pub fn History.new(take start: Model) -> History { History { start } }

pub fn History.tick(edit self) -> Int {
  @clock += 1
  @clock
}

// Returns the number to pass to `end`.
pub fn History.begin(edit self, change: Change) -> Int {
  began = @tick()
  @calls.push(Call { change, began })
  @calls.size - 1
}

pub fn History.end(edit self, call: Int, was_accepted: Bool) {
  @calls[call].ended = @tick()
  @calls[call].was_accepted = was_accepted
}

// Whether `total` is within `slack` of a true total, for a read that began at `since` and ends now.
// That counts each call that had ended by then, and any of the others.
pub fn History.allows(self, node: Int, total: i128, slack: Int, since: Int?) -> Bool {
  began = since else (@clock + 1)
  moves = @calls.filter(call => call.change is :move(_, _))
  possible_shapes(@start, moves, began).any(
    model => possible_totals(model, @calls, node, began).any(sum => (total - sum).abs() <= slack)
  )
}

// Tries the moves one at a time, in each order that fits their times and their results.
fn possible_shapes(model: Model, moves: [Call], since: Int) -> List<Model> {
  var shapes = List<Model>()
  if not moves.any(call => call.ended_before(since)) { shapes.push(model) }

  for i, call in moves {
    if moves.any(other => other.ended_before(call.began)) { continue }
    :move(branch, new_parent) = call.change else panic("only moves were kept")

    var next = copy model
    is_accepted = next.move(branch, new_parent)
    if call.was_accepted == not is_accepted { continue }
    shapes.append(possible_shapes(next, moves[..i] + moves[i + 1..], since))
  }

  shapes
}

fn possible_totals(model: Model, calls: [Call], branch: Int, since: Int) -> List<i128> {
  var totals: List<i128> = [model.total(branch)]
  for call in calls {
    :report(node, amount) = call.change else continue
    if not model.is_within(node, branch) { continue }

    with_it = totals.map(total => total + amount)
    totals = if call.ended_before(since) { with_it } else { totals + with_it }
  }

  totals
}

test "a call may be left out only until it has ended" {
  var history = History.new(Model.new([none, 0, 0]))
  report = history.begin(:report(2, 5))
  expect [0, 3, 5].map(total => history.allows(0, total, 0, none)) == [true, false, true]

  history.end(report, true)
  move = history.begin(:move(2, 1))
  expect not history.allows(0, 0, 4, none) and history.allows(0, 0, 5, none)
  expect history.allows(1, 0, 0, none) and history.allows(1, 5, 0, none)

  history.end(move, true)
  expect not history.allows(1, 0, 0, none) and history.allows(1, 0, 0, since: 1)
}
