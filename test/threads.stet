// Has real threads report, move and read at once. Each read has to lie between what had been
// reported before it and what had begun to be after it.

import cores
import random
import tally { Node }
import ./checks { Counts, ReportSums, Reports, check_final_totals, check_read }

locked port Gloves = tally.Tree

const threads = 4
const rounds = 30_000

// Every node stays somewhere in `region`, so its total is always the same as the root's. Returns
// how much this thread reported at each node.
fn work(thread: Size, allowance: Int, region: Node, nodes: [Node]) -> Counts {
  var rng = random.new(u64(thread)), counts = Map<Node, Int>()
  for _ in 0..rounds {
    node = nodes[rng.below(nodes.size)]
    amount = if rng.below(20) == 0 { 100_000 } else { rng.below(30) }
    checks.report(Gloves, node, amount, thread)
    counts.get_or_insert(node, 0) += amount

    top = if rng.below(2) == 0 { tally.root } else { region }
    check_read("a quick total", allowance, () => tally.quick_total(Gloves, top))
    if rng.below(100) == 0 {
      check_read("an exact total", 0, () => tally.exact_total(Gloves, top))
    }

    if rng.below(2) == 0 {
      to = if rng.below(3) == 0 { region } else { nodes[rng.below(nodes.size)] }
      tally.move(Gloves, nodes[rng.below(nodes.size)], to) catch tally.BeneathItself {} {}
    }
  }

  counts
}

fn try_region(node_count: Size, numbered_threads: Size) {
  var plan = tally.Plan.new()
  region = plan.add(tally.root)
  nodes = List.filled_by(node_count, _ => plan.add(region))

  for allowance in [0, 500, 10_000_000] {
    with Gloves = plan.start(allowance, numbered_threads), Reports = ReportSums.new() {
      // If the tree has more numbers than there are threads, they take the last ones.
      numbers = List.filled_by(threads, i => max(numbered_threads - threads, 0) + i)
      counts = cores.map(numbers, number => work(number, allowance, region, nodes))
      check_final_totals(Gloves, nodes, counts, slack: allowance)
    }
  }
}

fn main() {
  // The fewer nodes there are, the more often the threads get in each other's way.
  for node_count in [2, 4, 12] {
    for numbered_threads in [0, threads, 9] { try_region(node_count, numbered_threads) }
  }
}
