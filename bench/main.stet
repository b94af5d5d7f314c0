// Times each call on a city of 10 districts, 100 clinics and 1,000 rooms, beside a plain tree that
// has one lock. Each figure is the elapsed time divided by the calls that all threads made.

import cores
import tally { Node }

locked port Gloves = tally.Tree
locked port OneLock = PlainTree { report }

const fan_out = 10
const room_count = fan_out * fan_out * fan_out
const allowance = 1_000_000

type PlainTree {
  city: Int = 0,
  districts: [Int; fan_out] = [0; fan_out],
  clinics: [Int; fan_out * fan_out] = [0; fan_out * fan_out],
  rooms: [Int; room_count] = [0; room_count],
}

fn PlainTree.report(edit self, room: Int, amount: Int) {
  @rooms[room] += amount
  @clinics[room / fan_out] += amount
  @districts[room / (fan_out * fan_out)] += amount
  @city += amount
}

fn add_level(edit plan: tally.Plan, parents: [Node]) -> List<Node> {
  parents.flat_map(parent => List.filled_by(fan_out, _ => plan.add(parent)))
}

// Picks a room, in an order that's scattered and differs for each thread.
fn pick(thread: Int, call: Int) -> Int {
  Int(((u64(call * 256 + thread) *% 0x9e37_79b9_7f4a_7c15) >> 32) % room_count)
}

fn time(name: Str, threads: Int, calls: Int, work: concurrent fn(Int, Int)) {
  start = Clock.monotonic()
  cores.each(threads, thread => {
    for call in 0..calls { work(thread, call) }
  })

  nanoseconds = F64((Clock.monotonic() - start).micros()) * 1000.0 / F64(calls * threads)
  Console.print("{name.pad_end(44)} {nanoseconds.to_fixed(1).pad_start(9)} ns")
}

fn main() {
  threads = min(cores.count(), tally.lock_count)
  Console.print("{threads} threads")

  var plan = tally.Plan.new()
  districts = add_level(edit plan, [tally.root])
  clinics = add_level(edit plan, districts)
  rooms = add_level(edit plan, clinics)

  with OneLock = PlainTree {} {
    time("report, to a plain tree", threads, 3_000_000, (t, i) => OneLock.report(pick(t, i), 1))
  }

  for tried in [allowance, allowance / 100, 0] {
    with Gloves = plan.start(tried) {
      time("report, with an allowance of {tried}", threads, 3_000_000, (t, i) => {
        tally.report(Gloves, rooms[pick(t, i)], 1)
      })
    }

    with Gloves = plan.start(tried, threads) {
      time("  with the thread's number", threads, 3_000_000, (t, i) => {
        tally.report(Gloves, rooms[pick(t, i)], 1, t)
      })
    }
  }

  for numbered in [0, threads] {
    Console.print("with {numbered} numbered threads:")
    with Gloves = plan.start(allowance, numbered) {
      thread: Size? = if numbered > 0 { 0 } else { none }
      time("quick total of the city", threads, 10_000_000, (_, _) => {
        _ = tally.quick_total(Gloves, tally.root)
      })

      time("exact total of the city, after 100 reports", 1, 2_000, (_, i) => {
        for k in 0..100 { tally.report(Gloves, rooms[pick(k, i)], 1, thread) }
        _ = tally.exact_total(Gloves, tally.root)
      })

      time("move a clinic", threads, 100_000, (t, i) => {
        choice = pick(t, i)
        tally.move(Gloves, clinics[choice / fan_out], districts[choice % fan_out]) catch e {
          panic("{e}")
        }
      })

      time("rebook between two rooms", threads, 100_000, (t, i) => {
        tally.rebook(Gloves, rooms[pick(t, 2 * i)], rooms[pick(t, 2 * i + 1)], 1)
      })
    }
  }

  own = List.filled_by(threads, thread => rooms.map(room => plan.add(room, lock: thread)))
  with Gloves = plan.start(allowance) {
    time("report, to the thread's own node in a room", threads, 10_000_000, (t, i) => {
      tally.report(Gloves, own[t][pick(t, i)], 1)
    })
  }
}
