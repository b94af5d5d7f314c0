// Has real threads rebook, move, open and close at once, all within one region. Nobody reports
// meanwhile, so every read of the region or the city has to give just what it did at the start.

import cores
import random
import tally { Node }

locked port Gloves = tally.Tree

const threads = 4
const rounds = 30_000
const supplies = 1_000_000

fn check(is_right: Bool, problem: Str) {
  if not is_right { panic("{problem}") }
}

// Returns what this thread's rebookings have added to each node.
fn work(thread: Size, region: Node, nodes: [Node]) -> List<Int> {
  var rng = random.new(u64(thread)), counts = List.filled(nodes.size, 0)
  for _ in 0..rounds {
    (from, to) = (rng.below(nodes.size), rng.below(nodes.size))
    amount = rng.between(-100_000, 100_000)
    counts[from] -= amount
    counts[to] += amount
    if rng.below(8) == 0 {
      rebook_by_way_of_an_annex(nodes[from], nodes[to], amount)
    } else {
      tally.rebook(Gloves, nodes[from], nodes[to], amount)
    }

    top = if rng.below(2) == 0 { tally.root } else { region }
    check(tally.quick_total(Gloves, top) == supplies, "a rebooking changed a quick total")
    match rng.below(8) {
      0 => check(tally.exact_total(Gloves, top) == supplies, "a rebooking changed an exact total")
      1 => tally.move(
        Gloves,
        nodes[from],
        if from == to { region } else { nodes[to] },
      ) catch tally.BeneathItself {} {}
      else => {}
    }
  }

  counts
}

fn rebook_by_way_of_an_annex(from: Node, to: Node, amount: Int) {
  annex = tally.open(Gloves, from)
  tally.rebook(Gloves, annex, to, amount)
  check(tally.close(Gloves, annex) == -amount, "an annex's last total is wrong")
}

fn check_final_totals(nodes: [Node], counts: [List<Int>]) {
  var expected = Map<Node, Int>()
  for i, node in nodes {
    var at: Node? = node
    while at is some(ancestor) and nodes.has(ancestor) {
      expected.get_or_insert(ancestor, 0) += counts.sum(each => each[i])
      at = tally.parent_of(Gloves, ancestor)
    }
  }

  for node, total in expected {
    check(tally.quick_total(Gloves, node) == total, "a quick total is wrong")
    check(tally.exact_total(Gloves, node) == total, "an exact total is wrong")
  }
}

fn main() {
  var plan = tally.Plan.new()
  region = plan.add(tally.root)
  nodes = List.filled_by(6, _ => plan.add(region))

  for numbered_threads in [0, threads] {
    with Gloves = plan.start(100, numbered_threads) {
      tally.report(Gloves, region, supplies)
      numbers = List.filled_by(threads, i => i)
      check_final_totals(nodes, cores.map(numbers, number => work(number, region, nodes)))
    }
  }
}
