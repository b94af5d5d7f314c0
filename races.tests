// Runs several threads at once, which the simulator switches between at every lock.

import cores
import sim
import ./history { History }
import ./model { Model }
import ./tally { Node, Plan }

locked port Gloves = tally.Tree
locked port Calls = History

// Two districts, each with a clinic that has a room.
table Place    | parent: Int? {
  city         | none
  north        | 0
  south        | 0
  north_clinic | 1
  south_clinic | 2
  north_room   | 3
  south_room   | 4
}

// In each of these, every node but the city gets a share of 10 at each desk, or at its one counter.
// Nodes on one lock share a table of links, and reuse each other's slots. The three threads share
// one or two desks, which a caller may also have them do. Of six, they use the last three.
table Layout | allowance: tally.Allowance | desks: Size | first_thread: Size | lock: tally.Lock? {
  own_locks  | 60                         | 0           | 0                  | none
  one_lock   | 60                         | 0           | 0                  | 0
  one_desk   | 80                         | 1           | 0                  | none
  two_desks  | 160                        | 2           | 0                  | none
  six_desks  | 480                        | 6           | 3                  | none
}

fn Layout.thread(self, number: Size) -> Size? {
  if @desks > 0 { number } else { none }
}

table Amount  | value: Int {
  one         | 1
  new_share   | 8
  share       | 10
  minus_share | -10
  past_share  | 11
  large       | 1000
  minus_large | -700
}

// An opening is followed by a report to the new node.
type Step =
  | report(Place, Amount)
  | move(Place, Place)
  | read_exactly(Place)
  | open(Place, Amount)
  | close(Place)
  | rebook(Place, Place, Amount)

type Steps = List<Step> where it.size <= 3

// Runs each list of steps on a thread of its own. Every quick total is checked after each lock that
// any of them takes, and every exact total when it's read. If `starts_full`, each node is already
// holding back all that it may, so that the least excess takes the city past the allowance.
fn race(threads: [List<Step>], starts_full: Bool) {
  layout = each(Layout.all)
  var plan = Plan.new(), nodes: List<Node> = [tally.root]
  for place in Place.all[1..] {
    nodes.push(plan.add(nodes[place.parent else panic("no parent")], layout.lock))
  }

  with Gloves = plan.start(layout.allowance, layout.desks),
      Calls = History.new(Model.new(Place.all.map(p => p.parent))) {
    if starts_full { fill(nodes, layout) }

    sim.always(
      () => quick_totals_are_close(nodes, layout.allowance),
      () => simulate(only: [], () => {
        cores.each(threads.size, thread => {
          number = layout.thread(layout.first_thread + thread)
          for step in threads[thread] { take_step(nodes, step, number) }
        })
      }),
    )

    // Nothing was lost or counted twice on the way up.
    take_step(nodes, :read_exactly(:city), none)
    for i, node in nodes {
      expect Calls.allows(i, tally.quick_total(Gloves, node), 0, none)
    }

    // Every open node is reached from the city through open ones.
    var reached: List<Node> = [tally.root], at = 0
    while at < reached.size {
      reached.append(tally.children_of(Gloves, reached[at]))
      at += 1
    }

    for node in nodes { expect reached.has(node) == tally.is_open(Gloves, node) }
  }
}

fn fill(nodes: [Node], layout: Layout) {
  for desk in 0..max(layout.desks, 1) {
    for place in Place.all[1..] {
      take_step(nodes, :report(place, :share), layout.thread(desk))
    }

    if layout.desks > 0 { take_step(nodes, :report(:city, :share), desk) }
  }

  expect tally.quick_total(Gloves, tally.root) == 0
}

fn quick_totals_are_close(nodes: [Node], allowance: Int) -> Bool {
  for i, node in nodes {
    if not Calls.allows(i, tally.quick_total(Gloves, node), allowance, none) { return false }
  }

  true
}

fn take_step(nodes: [Node], step: Step, thread: Size?) {
  match step {
    :report(place, amount) => report(nodes[Int(place)], amount, thread)
    :move(branch, to) => {
      call = Calls.begin(:move(Int(branch), Int(to)))
      tally.move(Gloves, nodes[Int(branch)], nodes[Int(to)]) catch e {
        return Calls.end(call, if e is tally.Closed(_) { :was_closed } else { :beneath_itself })
      }

      Calls.end(call, :done)
    }
    :open(parent, amount) => {
      call = Calls.begin(:open(Int(parent)))
      node = tally.open(Gloves, nodes[Int(parent)]) catch _ { return Calls.end(call, :was_closed) }
      Calls.end(call, :opened(node.number))
      report(node, amount, thread)
    }
    :close(branch) => {
      call = Calls.begin(:close(Int(branch)))
      total = tally.close(Gloves, nodes[Int(branch)]) catch e {
        return Calls.end(call, if e is tally.Closed(_) { :was_closed } else { :is_root })
      }

      Calls.end(call, :closed(total))
    }
    :rebook(from, to, amount) => {
      call = Calls.begin(:rebook(Int(from), Int(to), amount.value))
      tally.rebook(Gloves, nodes[Int(from)], nodes[Int(to)], amount.value)
      Calls.end(call, :done)
    }
    :read_exactly(place) => {
      since = Calls.tick()
      total = tally.exact_total(Gloves, nodes[Int(place)])
      expect Calls.allows(Int(place), total, 0, since)
    }
  }
}

fn report(node: Node, amount: Amount, thread: Size?) {
  call = Calls.begin(:report(node.number, amount.value))
  tally.report(Gloves, node, amount.value, thread)
  Calls.end(call, :done)
}

test "any calls can overlap" (a: Steps, b: Steps, c: Steps, starts_full: Bool) {
  race([a, b, c], starts_full)
}

// Steps that all touch the path from one room to the city, so that most pairs of them clash.
table Clash     | step: Step {
  large_report  | :report(:north_room, :large)
  small_report  | :report(:north_room, :share)
  refund        | :report(:north_clinic, :minus_large)
  room_out      | :move(:north_room, :south_clinic)
  room_back     | :move(:north_room, :north_clinic)
  clinic_out    | :move(:north_clinic, :south)
  clinic_back   | :move(:north_clinic, :north)
  district_out  | :move(:north, :south_clinic)
  district_back | :move(:north, :city)
  read_south    | :read_exactly(:south)
}

test "calls on one path can overlap" (threads: [[Clash; 3]; 3]) {
  race(threads.map(clashes => clashes.map(clash => clash.step)), true)
}

test "small reports don't pile up behind one that's climbing" {
  small = Step.report(:north_room, :share)
  race([[:report(:north_room, :large)], [small, small], [small, small]], true)
}

test "a clinic moves while its reports are climbing" {
  large = Step.report(:north_room, :large)
  race(
    [[large, large], [:move(:north_clinic, :south)], [:report(:north_room, :share), large]],
    true,
  )
}

test "a room moves while its reports are climbing" {
  to = each(Place.south_clinic, :north, :south_room, :north_clinic)
  large = Step.report(:north_room, :large)
  race([[large, large], [:move(:north_room, to)], [:report(:north_clinic, :past_share)]], true)
}

test "a clinic moves away and back while a thread is helping" {
  there = Step.move(:north_clinic, :south)
  back = Step.move(:north_clinic, :north)
  large = Step.report(:north_room, :large)
  race([[large, there, back], [large, large], [there, back, large]], true)
}

test "a move to the same parent doesn't spoil the next move" {
  stay = Step.move(:north_clinic, :north)
  go = Step.move(:north_clinic, :south)
  race([[:report(:north_room, :large), stay, go], [stay, go], [stay, stay]], true)
}

test "an exact read isn't thrown by a move" {
  top = each(Place.city, :north, :south)
  moves: List<Step> = [:move(:north_clinic, :south), :move(:south_clinic, :north)]
  race([[:read_exactly(top), :read_exactly(top)], moves, [:report(:north_room, :large)]], true)
}

test "of two moves that would make a cycle together, one is refused" {
  race([[:move(:north, :south_room)], [:move(:south, :north_room)]], true)
}

// Steps that open and close nodes on that path, or clash with those that do.
table Upheaval | step: Step {
  large_report | :report(:north_room, :large)
  small_report | :report(:north_room, :share)
  top_up       | :report(:south, :one)
  room_out     | :move(:north_room, :south_clinic)
  clinic_out   | :move(:north_clinic, :south)
  clinic_in    | :move(:south_clinic, :north_clinic)
  new_room     | :open(:north_clinic, :new_share)
  busy_room    | :open(:north_room, :large)
  close_room   | :close(:north_room)
  close_clinic | :close(:north_clinic)
  close_north  | :close(:north)
  read_clinic  | :read_exactly(:north_clinic)
  read_city    | :read_exactly(:city)
}

test "openings and closings on one path can overlap other calls" (threads: [[Upheaval; 3]; 3]) {
  race(threads.map(upheavals => upheavals.map(upheaval => upheaval.step)), true)
}

test "a closing races with a move, an opening or another closing" {
  other = each(
    Step.move(:north_room, :south),
    :move(:south_clinic, :north_room),
    :open(:north_room, :large),
    :close(:north_room),
    :close(:north_clinic),
    :close(:north),
  )

  race([[:close(:north_clinic)], [other], [:read_exactly(:city), :read_exactly(:north)]], true)
}

test "reports go on while their room closes, and then its heir" {
  amount = each(Amount.share, :large)
  reports = List.filled(2, Step.report(:north_room, amount))
  race(
    [[:close(:north_room), :close(:north_clinic)], reports, reports + [:read_exactly(:north_room)]],
    true,
  )
}

test "a share isn't used by one node until another has given it up" {
  // The move makes the north's branch large enough for a larger share at the next division.
  top_up = List.filled(3, Step.report(:north, :one))
  race(
    [[:move(:south_room, :north), :open(:south, :new_share)], top_up, [:open(:city, :one)]],
    true,
  )
}

test "a clinic closes while its room moves out, and the city's total never changes" {
  var plan = Plan.new()
  north = plan.add(tally.root)
  south = plan.add(tally.root)
  clinic = plan.add(north)
  rooms = List.filled_by(2, _ => plan.add(clinic))
  allowance = each(0, 10, 100)
  with Gloves = plan.start(allowance, threads: each(0, 4)) {
    for thread, (node, amount) in [(rooms[0], 30), (rooms[1], 12), (clinic, 5)] {
      tally.report(Gloves, node, amount, thread)
    }

    answers = sim.always(
      () => (tally.quick_total(Gloves, tally.root) - 47).abs() <= allowance,
      () => simulate(only: [], () => cores.map([0, 1, 2], thread => match thread {
        0 => tally.close(Gloves, clinic)
        1 => i128(was_moved(rooms[1], south))
        else => tally.exact_total(Gloves, tally.root)
      })),
    )

    districts = [north, south].map(node => tally.exact_total(Gloves, node))
    if tally.is_open(Gloves, rooms[1]) {
      expect answers == [35, 1, 47] and districts == [35, 12]
    } else {
      expect answers == [47, 0, 47] and districts == [47, 0]
    }
  }
}

fn was_moved(branch: Node, to: Node) -> Bool {
  tally.move(Gloves, branch, to) catch tally.Closed {} { return false }
  true
}

// Rebookings to and from that path, and steps that clash with them.
table Correction | step: Step {
  across         | :rebook(:north_room, :south_room, :large)
  back           | :rebook(:south_clinic, :north_room, :past_share)
  upward         | :rebook(:north_room, :north, :minus_large)
  large_report   | :report(:north_room, :large)
  room_out       | :move(:north_room, :south_clinic)
  clinic_out     | :move(:north_clinic, :south)
  new_room       | :open(:north_clinic, :new_share)
  close_clinic   | :close(:north_clinic)
  close_south    | :close(:south)
  read_north     | :read_exactly(:north)
  read_city      | :read_exactly(:city)
}

test "rebookings on one path can overlap other calls" (threads: [[Correction; 3]; 3]) {
  race(threads.map(corrections => corrections.map(correction => correction.step)), true)
}

test "a rebooking races with the closing of either of its nodes, or of both" {
  top = each(Place.north_room, :north_clinic, :north)
  down = Step.rebook(:north_clinic, :north_room, :large)
  race(
    [
      [down, :rebook(:north_room, :south, :minus_large)],
      [:close(top)],
      [:read_exactly(:city), :read_exactly(:north)],
    ],
    true,
  )
}

test "a rebooking is made once, however many threads help with it" {
  across = Step.rebook(:north_room, :south_room, :large)
  race(
    [
      [across, across],
      [:read_exactly(:city), :move(:south_room, :north)],
      [across, :read_exactly(:south)],
    ],
    true,
  )
}
