// Four threads count the gloves that a city's rooms use, while one of them also moves a clinic.

import cores
import tally { Node }

locked port Gloves = tally.Tree

const allowance = 2_000
const threads = 4
const shifts = 1_000

fn main() {
  var plan = tally.Plan.new()
  north = plan.add(tally.root)
  south = plan.add(tally.root)
  harbor = plan.add(north)
  clinics = [harbor, plan.add(north), plan.add(south)]

  var rooms = List<Node>()
  for clinic in clinics {
    for _ in 0..5 { rooms.push(plan.add(clinic)) }
  }

  with Gloves = plan.start(allowance, threads) {
    cores.each(threads, thread => {
      for shift in 0..shifts {
        for room in rooms { tally.report(Gloves, room, 2, thread) }
        if thread == 0 and shift == shifts / 2 { tally.move(Gloves, harbor, south) }
      }
    })

    quick = tally.quick_total(Gloves, tally.root)
    Console.print("quick: {quick} in the city, give or take {allowance}")
    Console.print("exact: {tally.exact_total(Gloves, tally.root)} in the city")
    Console.print("exact: {tally.exact_total(Gloves, north)} in the north")
    Console.print(
      "exact: {tally.exact_total(Gloves, south)} in the south, which Harbor Clinic joined"
    )

    tally.move(Gloves, south, harbor) catch e { Console.print("refused: {e}") }
  }
}
