// Times a city of 20 districts, 400 clinics and 10,000 rooms, while four threads make 100 million
// reports to any of its rooms, and read totals and move clinics as they go.
//
// With the argument `unnumbered`, the tree isn't told about the threads.

import cores
import random { Rng }
import tally { Node }

locked port Gloves = tally.Tree

const district_count = 20
const clinic_count = 400
const room_count = 10_000
const allowance = 1_000_000
const threads = 4
const reports_per_thread = 25_000_000

data City { districts: List<Node>, clinics: List<Node>, rooms: List<Node> }

// What a thread reported in all, and the sum of the totals that it read.
data Sums { reported: Int = 0, read: i128 = 0 }

fn add_level(edit plan: tally.Plan, parents: [Node], count: Size) -> List<Node> {
  List.filled_by(count, i => plan.add(parents[i * parents.size / count]))
}

// Every tenth room is busy. Those get 4 reports in 9, and a tenth of the rest, which makes half.
fn pick_room(edit rng: Rng) -> Int {
  room = rng.below(room_count)
  room - room % 10 * Int(rng.below(9) < 4)
}

fn pick_amount(edit rng: Rng) -> Int {
  items = rng.between(1, 10)
  match rng.below(1000) {
    0 => 500
    1..=20 => -items
    else => items
  }
}

fn pick(edit rng: Rng, nodes: [Node]) -> Node { nodes[rng.below(nodes.size)] }

fn work(city: City, thread: Size, number: Size?) -> Sums {
  var rng = random.stream(1, thread), sums = Sums {}
  for done in 100..=reports_per_thread by 100 {
    for _ in 0..100 {
      amount = pick_amount(edit rng)
      tally.report(Gloves, city.rooms[pick_room(edit rng)], amount, number)
      sums.reported += amount
    }

    watched = match rng.below(3) {
      0 => tally.root
      1 => pick(edit rng, city.districts)
      else => pick(edit rng, city.clinics)
    }

    sums.read += tally.quick_total(Gloves, watched)
    if done % 10_000 == 0 {
      audited = if rng.chance(0.5) {
        pick(edit rng, city.districts)
      } else {
        pick(edit rng, city.clinics)
      }

      sums.read += tally.exact_total(Gloves, audited)
    }

    if done % 100_000 == 0 { move_a_clinic(city, edit rng) }
    if done % 1_000_000 == 0 { sums.read += tally.exact_total(Gloves, tally.root) }
  }

  sums
}

fn move_a_clinic(city: City, edit rng: Rng) {
  clinic = pick(edit rng, city.clinics)
  home = tally.parent_of(Gloves, clinic)
  others = city.districts.filter(district => district != home)
  tally.move(Gloves, clinic, pick(edit rng, others)) catch e { panic("{e}") }
}

fn main() {
  is_numbered = not Env.args().any(arg => arg == "unnumbered")
  start = Clock.monotonic()
  var plan = tally.Plan.new()
  districts = add_level(edit plan, [tally.root], district_count)
  clinics = add_level(edit plan, districts, clinic_count)
  city = City { rooms: add_level(edit plan, clinics, room_count), districts, clinics }

  with Gloves = plan.start(allowance, threads: if is_numbered { threads } else { 0 }) {
    sums = cores.map(
      List.filled_by(threads, i => i),
      thread => work(city, thread, if is_numbered { thread } else { none }),
    )
    total = tally.exact_total(Gloves, tally.root)
    if total != sums.sum(each => each.reported) { panic("the city's total is wrong") }
    Console.print("{total} items")
    Log.line("took {Clock.monotonic() - start}")
  }
}
