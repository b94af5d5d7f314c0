// Records when each call began and ended, and judges a total that was read meanwhile.

import ./model { Model }

pub type Change = report(Int, Int) | move(Int, Int) | open(Int) | close(Int) | rebook(Int, Int, Int)

// What a call returned. An opening gives its node's number, and a closing its total.
pub type Outcome = done | opened(Int) | closed(i128) | beneath_itself | was_closed | is_root

// `ended` and `outcome` are none while the call is running.
data Call { change: Change, began: Int, ended: Int? = none, outcome: Outcome? = none }

fn Call.ended_before(self, time: Int) -> Bool { @ended is some(end) and end < time }

pub port type History { start: Model, calls: List<Call> = [], clock: Int = 0 }

pub fn History.new(take start: Model) -> History { History { start } }

pub fn History.tick(edit self) -> Int {
  @clock += 1
  @clock
}

// Returns the number to pass to `end`.
pub fn History.begin(edit self, change: Change) -> Int {
  began = @tick()
  @calls.push(Call { change, began })
  @calls.size - 1
}

pub fn History.end(edit self, call: Int, outcome: Outcome) {
  @calls[call].ended = @tick()
  @calls[call].outcome = outcome
}

// Whether `total` is within `slack` of a true total, for a read that began at `since` and ends now.
// That counts each call that had ended by then, and any of the others.
pub fn History.allows(self, node: Int, total: i128, slack: Int, since: Int?) -> Bool {
  began = since else (@clock + 1)
  revisions = @calls.filter(call => call.change is not :report(_, _))
  possible_shapes(@start, revisions, @calls, began).any(
    model => possible_totals(model, @calls, node, began).any(sum => (total - sum).abs() <= slack)
  )
}

// Tries the revisions one at a time, in each order that fits their times and their outcomes.
fn possible_shapes(model: Model, revisions: [Call], calls: [Call], since: Int) -> List<Model> {
  var shapes = List<Model>()
  if not revisions.any(call => call.ended_before(since)) { shapes.push(model) }

  for i, call in revisions {
    if revisions.any(other => other.ended_before(call.began)) { continue }

    var next = copy model
    outcome = revise(edit next, call.change)
    if call.outcome is some(:closed(total)) and outcome is :closed(_) {
      :close(branch) = call.change else panic("only a closing gives a total")
      in_time = calls.filter(other => not call.ended_before(other.began))
      if not possible_totals(model, in_time, branch, call.began).has(total) { continue }
    } else if call.outcome is not none and call.outcome != outcome {
      continue
    }

    shapes.append(possible_shapes(next, revisions[..i] + revisions[i + 1..], calls, since))
  }

  shapes
}

fn revise(edit model: Model, change: Change) -> Outcome {
  match change {
    :report(_, _) => panic("only revisions were kept")
    :move(branch, to) if not (model.is_open(branch) and model.is_open(to)) => :was_closed
    :move(branch, to) => if model.move(branch, to) { :done } else { :beneath_itself }
    :open(node) | :close(node) if not model.is_open(node) => :was_closed
    :open(parent) => {
      model.open(parent)
      :opened(model.parents.size - 1)
    }
    :close(0) => :is_root
    :close(branch) => :closed(model.close(branch))
    :rebook(from, to, amount) => {
      model.rebook(from, to, amount)
      :done
    }
  }
}

fn possible_totals(model: Model, calls: [Call], branch: Int, since: Int) -> List<i128> {
  if not model.is_open(branch) { return [0] }

  // The model leaves a closed node beneath its heir, so its reports count there.
  var totals: List<i128> = [model.total(branch)]
  for call in calls {
    :report(node, amount) = call.change else continue
    if node >= model.parents.size or not model.is_within(node, branch) { continue }

    with_it = totals.map(total => total + amount)
    totals = if call.ended_before(since) { with_it } else { totals + with_it }
  }

  totals
}

test "a call may be left out only until it has ended" {
  var history = History.new(Model.new([none, 0, 0]))
  report = history.begin(:report(2, 5))
  expect [0, 3, 5].map(total => history.allows(0, total, 0, none)) == [true, false, true]

  history.end(report, :done)
  move = history.begin(:move(2, 1))
  expect not history.allows(0, 0, 4, none) and history.allows(0, 0, 5, none)
  expect history.allows(1, 0, 0, none) and history.allows(1, 5, 0, none)

  history.end(move, :done)
  expect not history.allows(1, 0, 0, none) and history.allows(1, 0, 0, since: 1)
}

test "a closing has to return the branch's total, and may leave out a report that overlaps it" {
  var history = History.new(Model.new([none, 0]))
  history.end(history.begin(:report(1, 5)), :done)
  close = history.begin(:close(1))
  history.end(history.begin(:report(1, 2)), :done)

  total = each(0, 2, 5, 7)
  history.end(close, :closed(total))
  expect history.allows(0, 7, 0, none) == (total >= 5) and not history.allows(1, 7, 0, none)
}

test "a rebooking is counted whole or not at all" {
  var history = History.new(Model.new([none, 0, 0]))
  rebooking = history.begin(:rebook(1, 2, 5))
  expect [-5, 0, 5].map(total => history.allows(0, total, 0, none)) == [false, true, false]
  expect [-5, 0, 5].map(total => history.allows(1, total, 0, none)) == [true, true, false]

  history.end(rebooking, :done)
  expect [0, 5, 10].map(total => history.allows(2, total, 0, none)) == [false, true, false]
}
