// Has real threads rebook, move, open and close at once, all within one region. Nobody reports
// meanwhile, so every read of the region or the city has to give just what it did at the start.

import cores
import random
import tally { Node }
import ./checks { Counts, check, check_final_totals }

locked port Gloves = tally.Tree

const threads = 4
const rounds = 30_000
const supplies = 1_000_000

// Returns what this thread's rebookings have added to each node.
fn work(thread: Size, region: Node, nodes: [Node]) -> Counts {
  var rng = random.new(u64(thread)), counts = Map<Node, Int>()
  for _ in 0..rounds {
    (from, to) = (nodes[rng.below(nodes.size)], nodes[rng.below(nodes.size)])
    amount = rng.between(-100_000, 100_000)
    counts.get_or_insert(from, 0) -= amount
    counts.get_or_insert(to, 0) += amount
    if rng.below(8) == 0 {
      rebook_by_way_of_an_annex(from, to, amount)
    } else {
      tally.rebook(Gloves, from, to, amount)
    }

    top = if rng.below(2) == 0 { tally.root } else { region }
    check(tally.quick_total(Gloves, top) == supplies, "a rebooking changed a quick total")
    match rng.below(8) {
      0 => check(tally.exact_total(Gloves, top) == supplies, "a rebooking changed an exact total")
      1 => tally.move(
        Gloves,
        from,
        if from == to { region } else { to },
      ) catch tally.BeneathItself {} {}
      else => {}
    }
  }

  counts
}

fn rebook_by_way_of_an_annex(from: Node, to: Node, amount: Int) {
  annex = tally.open(Gloves, from)
  tally.rebook(Gloves, annex, to, amount)
  check(tally.close(Gloves, annex) == -amount, "an annex's last total is wrong")
}

fn main() {
  var plan = tally.Plan.new()
  region = plan.add(tally.root)
  nodes = List.filled_by(6, _ => plan.add(region))
  with_region = nodes + [region]

  for numbered_threads in [0, threads] {
    with Gloves = plan.start(100, numbered_threads) {
      tally.report(Gloves, region, supplies)
      numbers = List.filled_by(threads, i => i)
      var counts = cores.map(numbers, number => work(number, region, nodes))
      counts.push(Map.of_pairs([(region, supplies)]))
      check_final_totals(Gloves, with_region, counts, slack: 0)
    }
  }
}
