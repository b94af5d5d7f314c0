const city = Node { number: 0, key: 0 }
const north = Node { number: 1, key: 1 }
const south = Node { number: 2, key: 2 }
const clinic = Node { number: 3, key: 3 }

// What a desk logs for a report that climbs from the clinic, through a district, to the city.
fn climb(district: Node, amount: Int, after_revision: Size) -> List<Entry> {
  [clinic, district, city].map(node => Entry {
    node: node.number,
    passed: amount,
    own: if node == clinic { amount } else { 0 },
    after_revision,
  })
}

// Returns a log that has had these entries, and has dropped those before `first`.
fn log_of(entries: [Entry], first: Size = 0) -> Logbook {
  var log = Logbook.new()
  for entry in entries { log.push(entry) }
  log.settle(first)
  log
}

fn Board.totals(self) -> List<i128> { [city, north, south, clinic].map(node => @total(node)) }

test "each entry is added once, however the posted logs overlap" {
  entries = climb(north, 5, 0) + climb(north, 7, 0)
  var board = Board.new(4, 1)
  for (first, end) in [(0, 3), (0, 6), (3, 6), (0, 3)] {
    board.post(0, log_of(entries[..end], first))
  }

  expect board.totals() == [12, 12, 0, 12] and board.own_total([north.number, clinic.number]) == 12
}

test "a move takes along what a desk posts before it has heard of the move" {
  var board = Board.new(4, 2)
  board.post(0, log_of(climb(north, 5, 0)))
  board.begin_move(Move {
    number: 1,
    branch: clinic,
    new_parent: south,
    lost: [north],
    gained: [south],
  })

  expect board.totals() == [5, 0, 5, 5]

  board.post(1, log_of(climb(north, 20, 0) + climb(south, 100, 1)))
  expect board.totals() == [125, 0, 125, 125]
}

// A u8 picks one of the copies that have been taken, modulo the number of them.
type Step = write(u8) | take_copy | post(u8) | post_and_settle(u8)

test "copies of a long log can be posted and settled in any order" (steps: List<Step>) {
  var board = Board.new(1, 1), log = Logbook.new(), written = 0, posted = 0
  var copies: List<Logbook> = [log.share()]
  for step in steps {
    match step {
      :write(count) => for _ in 0..count {
        written += 1
        log.push(Entry { node: city.number, passed: written, own: 0, after_revision: 0 })
      }
      :take_copy => copies.push(log.share())
      :post(pick) | :post_and_settle(pick) => {
        taken = copies[pick % copies.size]
        board.post(0, taken)
        posted = max(posted, taken.end())
        if step is :post_and_settle(_) { log.settle(taken.end()) }
      }
    }

    expect log.end() == written and board.total(city) == posted * (posted + 1) / 2
  }

  board.post(0, log.share())
  log.settle(written)
  expect board.total(city) == written * (written + 1) / 2
  expect log.is_empty() and log.frozen.is_empty()
}
