// Has real threads report, move and read at once. Each read has to lie between what had been
// reported before it and what had begun to be after it.

import cores
import random
import tally { Node }

locked port Gloves = tally.Tree
locked port Progress = Sums { begin, finish, begun, finished }

const threads = 4
const rounds = 30_000

type Sums { begun_sum: Int = 0, finished_sum: Int = 0 }

fn Sums.begin(edit self, amount: Int) { @begun_sum += amount }
fn Sums.finish(edit self, amount: Int) { @finished_sum += amount }
fn Sums.begun(self) -> Int { @begun_sum }
fn Sums.finished(self) -> Int { @finished_sum }

fn check(is_right: Bool, problem: Str) {
  if not is_right { panic("{problem}") }
}

fn check_read(what: Str, slack: Int, read: fn() -> i128) {
  least = Progress.finished() - slack
  total = read()
  most = Progress.begun() + slack
  check(least <= total <= most, "{what} was {total}, and not from {least} to {most}")
}

// Every node stays somewhere in `region`, so its total is always the same as the root's. Returns
// how much this thread reported at each node.
fn work(thread: Size, allowance: Int, region: Node, nodes: [Node]) -> List<Int> {
  var rng = random.new(u64(thread)), counts = List.filled(nodes.size, 0)
  for _ in 0..rounds {
    at = rng.below(nodes.size)
    amount = if rng.below(20) == 0 { 100_000 } else { rng.below(30) }
    Progress.begin(amount)
    tally.report(Gloves, nodes[at], amount, thread)
    Progress.finish(amount)
    counts[at] += amount

    top = if rng.below(2) == 0 { tally.root } else { region }
    check_read("a quick total", allowance, () => tally.quick_total(Gloves, top))
    if rng.below(100) == 0 {
      check_read("an exact total", 0, () => tally.exact_total(Gloves, top))
    }

    if rng.below(2) == 0 {
      to = if rng.below(3) == 0 { region } else { nodes[rng.below(nodes.size)] }
      tally.move(Gloves, nodes[rng.below(nodes.size)], to) catch tally.BeneathItself {} {}
    }
  }

  counts
}

fn check_final_totals(allowance: Int, nodes: [Node], counts: [List<Int>]) {
  var expected = Map<Node, Int>()
  for i, node in nodes {
    var at: Node? = node
    while at is some(ancestor) {
      expected.get_or_insert(ancestor, 0) += counts.sum(each => each[i])
      at = tally.parent_of(Gloves, ancestor)
    }
  }

  for node, total in expected {
    check((tally.quick_total(Gloves, node) - total).abs() <= allowance, "a quick total has drifted")
  }

  check(tally.exact_total(Gloves, tally.root) == Progress.finished(), "the grand total is wrong")
  for node, total in expected {
    check(tally.quick_total(Gloves, node) == total, "a flushed total is wrong")
  }
}

fn try_region(node_count: Size, numbered_threads: Size) {
  var plan = tally.Plan.new()
  region = plan.add(tally.root)
  nodes = List.filled_by(node_count, _ => plan.add(region))

  for allowance in [0, 500, 10_000_000] {
    with Gloves = plan.start(allowance, numbered_threads), Progress = Sums {} {
      // If the tree has more numbers than there are threads, they take the last ones.
      numbers = List.filled_by(threads, i => max(numbered_threads - threads, 0) + i)
      counts = cores.map(numbers, number => work(number, allowance, region, nodes))
      check_final_totals(allowance, nodes, counts)
    }
  }
}

fn main() {
  // The fewer nodes there are, the more often the threads get in each other's way.
  for node_count in [2, 4, 12] {
    for numbered_threads in [0, threads, 9] { try_region(node_count, numbered_threads) }
  }
}
