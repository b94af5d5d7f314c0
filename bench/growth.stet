// Grows a city of 20 districts, 400 clinics and 10,000 rooms by openings, and then opens and closes
// 100,000 more rooms. Times four threads' reports to it, beside the same city planned ahead.

import cores
import random
import tally { Node }

locked port Gloves = tally.Tree

const allowance = 1_000_000
const threads = 4
const reports_per_thread = 10_000_000

data City { clinics: List<Node> = [], rooms: List<Node> = [] }

fn build<E>(add: fn(Node) -> Node fails E) -> City fails E {
  var city = City {}
  for _ in 0..20 {
    district = add(tally.root)
    for _ in 0..20 {
      clinic = add(district)
      city.clinics.push(clinic)
      for _ in 0..25 { city.rooms.push(add(clinic)) }
    }
  }

  city
}

fn time_reports(city: City, is_numbered: Bool) -> Duration {
  start = Clock.monotonic()
  cores.each(threads, thread => {
    var rng = random.stream(1, thread)
    number: Size? = if is_numbered { thread } else { none }
    for _ in 0..reports_per_thread {
      tally.report(Gloves, city.rooms[rng.below(city.rooms.size)], 1, number)
    }
  })

  took = Clock.monotonic() - start
  if tally.exact_total(Gloves, tally.root) != 40_000_000 { panic("the city's total is wrong") }
  took
}

fn main() {
  for numbered in [0, threads] {
    Console.print("with {numbered} numbered threads:")
    var plan = tally.Plan.new()
    planned = build(parent => plan.add(parent))
    with Gloves = plan.start(allowance, numbered) {
      Console.print("  reports to the planned city  {time_reports(planned, numbered > 0)}")
    }

    with Gloves = tally.Plan.new().start(allowance, numbered) {
      start = Clock.monotonic()
      city = build(parent => tally.open(Gloves, parent))
      for turn in 0..100_000 {
        _ = tally.close(Gloves, tally.open(Gloves, city.clinics[turn % city.clinics.size]))
      }

      Console.print("  openings and closings        {Clock.monotonic() - start}")
      Console.print("  reports to the grown city    {time_reports(city, numbered > 0)}")
    }
  }
}
