// Rebooks amounts that were reported at the wrong place.

import cores
import ./city { City, Gloves, city, totals }
import ./tally { close, directory_key, exact_total, move, open, quick_total, rebook, report, root }

test "an amount goes from one room to another, and their ancestors' totals follow" {
  City { plan, north, south, clinic, south_clinic, room, room_2, room_3 } = city(rooms: 3)
  with Gloves = plan.start(100, threads: each(0, 4)) {
    report(Gloves, room, 30, thread: 1)
    rebook(Gloves, room, room_2, 12)
    expect totals([room, room_2, clinic, north, root]) == [18, 12, 30, 30, 30]

    rebook(Gloves, room_2, room_3, 10)
    expect totals([room_2, clinic, north, room_3, south_clinic, south, root])
      == [2, 20, 20, 10, 10, 10, 30]
  }
}

test "one node may be above the other, or be the other" {
  City { plan, north, south, clinic, south_clinic, room, room_3, .. } = city(rooms: 3)
  with Gloves = plan.start(100, threads: each(0, 4)) {
    report(Gloves, room, 500, thread: 1)
    rebook(Gloves, room, north, 200)
    expect totals([room, clinic, north, root]) == [300, 300, 500, 500]

    for (from, to, amount) in [(root, room_3, 50), (clinic, clinic, 7), (room, room_3, 0)] {
      rebook(Gloves, from, to, amount)
      expect totals([room, clinic, north, root]) == [300, 300, 500, 500]
      expect totals([room_3, south_clinic, south]) == [50, 50, 50]
    }
  }
}

test "any amount can be rebooked, whatever the first node had" {
  City { plan, north, south, room, room_3, .. } = city(rooms: 3)
  with Gloves = plan.start(100, threads: each(0, 4)) {
    rebook(Gloves, room, room_3, 5)
    expect totals([north, south, root]) == [-5, 5, 0]

    rebook(Gloves, room, room_3, -8)
    expect totals([north, south]) == [3, -3]

    rebook(Gloves, room, room_3, Int.min_value())
    huge: i128 = 9_223_372_036_854_775_811
    expect [north, south, root].map(node => quick_total(Gloves, node)) == [huge, -huge, 0]
    expect totals([north, south, root]) == [huge, -huge, 0]
  }
}

test "a rebooked amount moves and closes with the node that it went to" {
  City { plan, north, south, clinic, south_clinic, room, room_3, .. } = city(rooms: 3)
  with Gloves = plan.start(100, threads: each(0, 4)) {
    report(Gloves, room, 30, thread: 1)
    rebook(Gloves, room, room_3, 20)
    move(Gloves, south_clinic, north)
    expect totals([north, south]) == [30, 0]

    expect close(Gloves, room_3) == 20 and close(Gloves, clinic) == 10
    expect totals([south_clinic, north, root]) == [20, 30, 30]
  }
}

test "a closed node stands for its heir, on either side" {
  City { plan, north, south, clinic, south_clinic, room, room_2, .. } = city(rooms: 3)
  with Gloves = plan.start(100, threads: each(0, 4)) {
    report(Gloves, room, 30, thread: 1)
    _ = close(Gloves, clinic)
    room_4 = open(Gloves, south_clinic)
    rebook(Gloves, room, room_4, 12)
    expect totals([room, north, room_4, south_clinic, south]) == [0, 18, 12, 12, 12]

    for (from, amount) in [(room_4, 5), (room, 9)] {
      rebook(Gloves, from, room_2, amount)
      expect totals([room, room_2, north, room_4, south_clinic, south, root])
        == [0, 0, 23, 7, 7, 7, 30]
    }
  }
}

test "four threads report and rebook at once" {
  City { plan, north, south, room, room_3, .. } = city(rooms: 3)
  with Gloves = plan.start(100, threads: each(0, 4)) {
    cores.each(4, thread => {
      for _ in 0..1_000 {
        report(Gloves, room, 3, thread)
        rebook(Gloves, room, room_3, 2)
      }
    })

    expect totals([north, south, root]) == [4_000, 8_000, 12_000]
  }
}

test "a rebooked amount shows in quick totals at once, however small" {
  City { plan, north, south, room, room_3, .. } = city(rooms: 3)
  with Gloves = plan.start(1_000_000, threads: each(0, 4)) {
    rebook(Gloves, room, room_3, 1)
    expect [room, north, root, south, room_3].map(node => quick_total(Gloves, node))
      == [-1, -1, 0, 1, 1]
  }
}

type NextCall = exact_total | move | close | rebook

test "a rebooker that's stopped partway has its rebooking finished by the next call that meets it" {
  City { plan, north, south, clinic, room, room_2, room_3, .. } = city(rooms: 3)
  with Gloves = plan.start(100) {
    :begun(rebooking) =
      Gloves.begin_rebooking(directory_key, room, room_3, 500) else panic("nothing is in its way")
    Gloves.shift(room.key, rebooking.number, -500)
    expect quick_total(Gloves, root) == 0

    match each(NextCall.all) {
      :exact_total => expect totals([root]) == [0]
      :move => move(Gloves, room, north)
      :close => expect close(Gloves, clinic) == -500
      :rebook => rebook(Gloves, room, room_2, 9)
    }

    expect [north, south, root].map(node => quick_total(Gloves, node)) == [-500, 500, 0]

    // It changes nothing if it carries on later.
    tally.finish_revision(Gloves, :rebooking(rebooking))
    expect [north, south, root].map(node => quick_total(Gloves, node)) == [-500, 500, 0]
    expect totals([north, south, root]) == [-500, 500, 0]
  }
}
