// The small city that the worked examples use.

import ./tally { Node, Plan, exact_total, root }

pub locked port Gloves = tally.Tree

// `clinic` is in the north, with `room` and `room_2`. `south_clinic` has `room_3`.
pub data City {
  plan: Plan,
  north: Node,
  south: Node,
  clinic: Node,
  room: Node,
  room_2: Node,
  south_clinic: Node,
  room_3: Node,
}

// The plan has just this many of the rooms, and the clinics that they're in. With one room, an
// allowance of 40 gives each node 10.
pub fn city(rooms: Size = 1) -> City {
  var plan = Plan.new(), plans = Map<Size, Plan>()
  north = plan.add(root)
  south = plan.add(root)
  clinic = plan.add(north)
  room = plan.add(clinic)
  plans[1] = plan

  room_2 = plan.add(clinic)
  plans[2] = plan

  south_clinic = plan.add(south)
  room_3 = plan.add(south_clinic)
  plans[3] = plan

  chosen = plans.get(rooms) else panic("the city has from 1 to 3 rooms")
  City { plan: chosen, north, south, clinic, room, room_2, south_clinic, room_3 }
}

pub fn totals(nodes: [Node]) -> List<i128> { nodes.map(node => exact_total(Gloves, node)) }
