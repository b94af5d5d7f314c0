const city = Node { number: 0, key: 0 }
const north = Node { number: 1, key: 1 }
const south = Node { number: 2, key: 2 }
const clinic = Node { number: 3, key: 3 }

// What a desk logs for a report that climbs from the clinic, through a district, to the city.
fn climb(district: Node, amount: Int, after_revision: Size) -> List<Entry> {
  [clinic, district, city].map(node => Entry {
    node: node.number,
    passed: amount,
    own: if node == clinic { amount } else { 0 },
    after_revision,
  })
}

fn Board.totals(self) -> List<i128> { [city, north, south, clinic].map(node => @total(node)) }

test "each entry is added once, however the postings overlap" {
  entries = climb(north, 5, 0) + climb(north, 7, 0)
  var board = Board.new(4, 1)
  for (first, end) in [(0, 3), (0, 6), (3, 6), (0, 3)] {
    board.post(0, Posting { first, entries: copy entries[first..end] })
  }

  expect board.totals() == [12, 12, 0, 12] and board.own_total([north.number, clinic.number]) == 12
}

test "a move takes along what a desk posts before it has heard of the move" {
  var board = Board.new(4, 2)
  board.post(0, Posting { entries: climb(north, 5, 0) })
  board.begin_move(Move {
    number: 1,
    branch: clinic,
    new_parent: south,
    lost: [north],
    gained: [south],
  })

  expect board.totals() == [5, 0, 5, 5]

  board.post(1, Posting { entries: climb(north, 20, 0) + climb(south, 100, 1) })
  expect board.totals() == [125, 0, 125, 125]
}
