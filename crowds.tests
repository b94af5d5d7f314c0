// What an opening or a closing costs mustn't multiply with the number of threads that call
// meanwhile. The simulator has them take turns at every lock, which is the worst case.

import cores
import sim
import ./tally { Node, Plan, directory_key, root }

locked port Gloves = tally.Tree

const room_count = 1_000
const allowance = 100 * room_count
const callers = 32

data City { plan: Plan, north: Node, south: Node, rooms: List<Node>, annexes: List<Node> }

// The rooms are in the north, 25 to a clinic. The south has an annex for each caller.
fn city() -> City {
  var plan = Plan.new()
  north = plan.add(root)
  south = plan.add(root)
  clinics = List.filled_by(room_count / 25, _ => plan.add(north))
  rooms = List.filled_by(room_count, i => plan.add(clinics[i / 25]))
  annexes = List.filled_by(callers, _ => plan.add(south))
  City { plan, north, south, rooms, annexes }
}

// What each thread has reported at each room. A room that's `brimming` has as much unposted as it
// may, so anything more that climbs out of it has to be logged.
type Fill = empty | used | brimming

fn fill_rooms(city: City, fill: Fill, threads: Size) {
  if fill is :empty { return }
  for thread in 0..max(threads, 1) {
    for room in city.rooms {
      if fill is :brimming {
        tally.report(Gloves, room, allowance / max(threads, 1) / 8, thread)
      }

      tally.report(Gloves, room, 1, thread)
    }
  }
}

// Either one has the allowance divided again. Its caller may stop after the first step.
type Change = open | close

fn make_change(city: City, change: Change, is_stopped: Bool) {
  match change {
    :open if is_stopped => _ = Gloves.begin_opening(directory_key, city.south)
    :close if is_stopped => _ = Gloves.begin_closing(directory_key, city.north)
    :open => _ = tally.open(Gloves, city.south)
    :close => _ = tally.close(Gloves, city.north)
  }
}

// Each of these costs little by itself.
type Call =
  | report
  | large_report
  | exact_total
  | parent_of
  | children_of
  | open
  | close
  | move
  | rebook

fn make_call(city: City, calls: [Call], caller: Size) {
  annex = city.annexes[caller]
  match calls[caller % calls.size] {
    :report => tally.report(Gloves, city.rooms[room_count - 1 - caller], 1, caller)
    :large_report => tally.report(Gloves, annex, allowance, caller)
    :exact_total => _ = tally.exact_total(Gloves, annex)
    :parent_of => _ = tally.parent_of(Gloves, annex)
    :children_of => _ = tally.children_of(Gloves, annex)
    :open => _ = tally.open(Gloves, annex)
    :close => _ = tally.close(Gloves, annex)
    :move => tally.move(Gloves, annex, root)
    :rebook => tally.rebook(Gloves, annex, root, 1)
  }
}

// `bytes` is all that was allocated. `steps` counts those that are taken for each node.
data Cost { bytes: Int, steps: Int }

fn steps() -> Int {
  Gloves.seal.calls.size
    + Gloves.lower_share.calls.size
    + Gloves.raise_share.calls.size
    + Gloves.receive.calls.size
    + Gloves.request_flush.calls.sum(call => call.args.nodes.size)
    + Gloves.own_total.calls.sum(call => call.args.nodes.size)
}

fn cost_of<E>(work: fn() fails E) -> Cost fails E {
  before = steps()
  bytes = sim.bytes_allocated(() => {
    work()

    // This finishes whatever a stopped caller has left, which may be a closing and then a division.
    for _ in 0..2 { _ = tally.parent_of(Gloves, root) }
  })

  Cost { bytes, steps: steps() - before }
}

fn totals(city: City) -> List<i128> {
  [root, city.north, city.south].map(top => tally.exact_total(Gloves, top))
}

fn compare_costs(change: Change, is_stopped: Bool, calls: [Call], fill: Fill, threads: Size) {
  large = city()
  (calm, expected) = with Gloves = large.plan.start(allowance, threads) {
    fill_rooms(large, fill, threads)
    cost = cost_of(() => {
      // A caller that gets ahead of a closing may have the whole city's allowance divided.
      if is_stopped { make_change(large, change, is_stopped) }
      for caller in 0..callers { make_call(large, calls, caller) }
      if not is_stopped { make_change(large, change, is_stopped) }
    })

    (cost, totals(large))
  }

  with Gloves = large.plan.start(allowance, threads) {
    fill_rooms(large, fill, threads)
    crowded = cost_of(() => {
      if is_stopped { make_change(large, change, is_stopped) }
      simulate(only: [], () => cores.each(callers + 1, caller => {
        if caller > 0 { return make_call(large, calls, caller - 1) }
        if not is_stopped { make_change(large, change, is_stopped) }
      }))
    })

    expect totals(large) == expected

    // A caller's own small change may take each of the others a step too.
    expect crowded.steps <= 3 * calm.steps + callers * callers
    expect crowded.bytes <= 3 * calm.bytes
  }
}

test "a change costs about the same however many calls of any kind meet it" (
  change: Change,
  is_stopped: Bool,
  calls: [Call; 2],
  fill: Fill,
) {
  compare_costs(change, is_stopped, calls, fill, threads: each(0, 1, 4))
}

test "calls that all have to finish a stopped change share its work" {
  compare_costs(each(Change.all), true, [:parent_of], each(Fill.all), threads: each(0, 1, 4))
}
