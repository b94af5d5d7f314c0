// Opens and closes nodes in a large city while many real threads call. Each run has to cost about
// what it does when the same calls don't meet. It has its own process, to have its own peak memory.

import cores
import exec
import tally { Node }
import tasks
import unix { Process }
import ./checks { check }

locked port Gloves = tally.Tree

type Event = openings | opening_among_questions | closing_among_reports | full_closing

// `threads` is the number that the tree is started with, and `callers` the number that call it.
table Case          | event: Event             | rooms: Size | threads: Size | callers: Size {
  openings          | :openings                | 1_000_000   | 0             | 251
  numbered_openings | :openings                | 1_000_000   | 4             | 251
  questions         | :opening_among_questions | 1_000_000   | 0             | 251
  numbered_closing  | :closing_among_reports   | 100_000     | 251           | 251
  closing           | :closing_among_reports   | 1_000_000   | 0             | 64
  full_closing      | :full_closing            | 1_000_000   | 1             | 251
}

// All of the rooms are in the north, 25 to a clinic.
data City { north: Node, south: Node, rooms: List<Node> }

fn open(parent: Node) -> Node {
  tally.open(Gloves, parent) catch e { panic("{e}") }
}

fn open_rooms(city: City, case: Case, is_crowded: Bool) {
  if is_crowded {
    cores.each(case.callers, _ => { _ = open(city.south) })
  } else {
    for _ in 0..case.callers { _ = open(city.south) }
  }

  opened = tally.children_of(Gloves, city.south)
  check(opened.size == case.callers and Set.of(opened).size == case.callers, "a room is missing")
  for room in opened { tally.report(Gloves, room, 1) }
  for top in [city.south, tally.root] {
    check(tally.exact_total(Gloves, top) == case.callers, "the opened rooms' total is wrong")
  }
}

fn open_among_questions(city: City, case: Case, is_crowded: Bool) {
  cores.each(case.callers, caller => {
    for turn in 0..20 {
      if is_crowded and caller == 0 and turn == 5 {
        _ = open(city.south)
      } else {
        check(tally.parent_of(Gloves, city.north) == tally.root, "the north has the wrong parent")
      }

      _ = tasks.sleep(10ms)
    }
  })

  if not is_crowded { _ = open(city.south) }
  check(tally.children_of(Gloves, city.south).size == 1, "the south should have one room")
}

fn close_north(city: City, at_least: Int) {
  total = tally.close(Gloves, city.north) catch e { panic("{e}") }
  check(total >= at_least, "the north's last total lacks a report")
}

// `earlier` is what each room has had reported before the threads begin.
fn close_among_reports(city: City, case: Case, is_crowded: Bool, earlier: Int) {
  if earlier != 0 {
    for room in city.rooms { tally.report(Gloves, room, earlier) }
  }

  cores.each(case.callers, caller => {
    thread: Size? = if case.threads > 0 { caller } else { none }
    for turn in 0..100 {
      if is_crowded and caller == 0 and turn == 10 { close_north(city, at_least: 10) }
      tally.report(Gloves, city.rooms[(caller * 100 + turn) * 7_919 % case.rooms], 1, thread)
      _ = tasks.sleep(10ms)
    }
  })

  reported = 100 * case.callers + earlier * case.rooms
  if not is_crowded { close_north(city, at_least: reported) }
  totals = [tally.root, city.north, city.south].map(top => tally.exact_total(Gloves, top))
  check(totals == [reported, 0, 0], "a total is wrong after the closing")
}

fn run(case: Case, is_crowded: Bool) {
  var plan = tally.Plan.new()
  north = plan.add(tally.root)
  south = plan.add(tally.root)
  clinics = List.filled_by(case.rooms / 25, _ => plan.add(north))
  city = City { north, south, rooms: List.filled_by(case.rooms, i => plan.add(clinics[i / 25])) }

  with Gloves = plan.start(100 * case.rooms, case.threads) {
    match case.event {
      :openings => open_rooms(city, case, is_crowded)
      :opening_among_questions => open_among_questions(city, case, is_crowded)
      :closing_among_reports => close_among_reports(city, case, is_crowded, earlier: 0)
      :full_closing => close_among_reports(city, case, is_crowded, earlier: 1)
    }
  }
}

data Cost { time: Duration, peak_megabytes: Int }

fn cost_of(case: Case, is_crowded: Bool) -> Cost {
  :ok(program) = Process.program_path() else panic("this program can't find itself")
  start = Clock.monotonic()
  output = exec.output(exec.any_command([program, case.name, "{is_crowded}"]))
  Cost {
    time: Clock.monotonic() - start,
    peak_megabytes: output.trim().to_int() else panic("a run prints its peak"),
  }
}

// The other scripts run meanwhile, and may take the cores during just one run of a pair. So a pair
// whose times differ too much is tried again. Its memory and its totals have to be right every
// time.
fn compare_costs(case: Case) {
  for _ in 0..3 {
    (calm, crowded) = (cost_of(case, false), cost_of(case, true))
    Console.print("{case.name}: {crowded}, against {calm}")
    check(crowded.peak_megabytes <= calm.peak_megabytes * 3 / 2, "the crowd took too much memory")
    if crowded.time <= calm.time * 3 { return }
  }

  panic("the crowd took too long")
}

fn main() {
  if Env.args() is [name, is_crowded] {
    run(Case.from_name(name) else panic("no such case"), is_crowded == "true")
    :ok(_, _, peak) = Process.resource_usage() else panic("the peak can't be read")
    return Console.print("{peak / 1_000_000}")
  }

  for case in Case.all { compare_costs(case) }
}
