// Has real threads open, close, move, report and read at once, on nodes that they all share. Each
// read of the region has to lie between what had been reported before it and what had begun to be
// after it.

import cores
import random
import tally { Node }
import ./checks { Counts, ReportSums, Reports, check, check_final_totals, check_read }

locked port Gloves = tally.Tree
locked port Nodes = NodeList { add, pick, all }

const threads = 4
const rounds = 20_000

// Picks are from this many of the newest nodes, so that plenty of them are open.
const recent = 12

type NodeList { nodes: List<Node> }

fn NodeList.add(edit self, node: Node) { @nodes.push(node) }
fn NodeList.pick(self, age: Int) -> Node { @nodes[@nodes.size - 1 - age % @nodes.size] }
fn NodeList.all(self) -> List<Node> { @nodes }

// Returns how much this thread reported at each node.
fn work(thread: Size, allowance: Int, region: Node) -> Counts {
  var rng = random.new(u64(thread)), counts = Map<Node, Int>()
  for _ in 0..rounds {
    node = Nodes.pick(rng.below(recent))
    amount = if rng.below(20) == 0 { 100_000 } else { rng.below(30) }
    checks.report(Gloves, node, amount, thread)
    counts.get_or_insert(node, 0) += amount

    top = if rng.below(2) == 0 { tally.root } else { region }
    check_read("a quick total", allowance, () => tally.quick_total(Gloves, top))

    other = if rng.below(3) == 0 { region } else { Nodes.pick(rng.below(recent)) }
    match rng.below(12) {
      0..=2 => Nodes.add(tally.open(Gloves, other) catch _ { continue })
      3..=4 => tally.move(Gloves, node, other) catch _ {}
      5 => close(node)
      6 => check_read("an exact total", 0, () => tally.exact_total(Gloves, top))
      else => {}
    }
  }

  counts
}

fn close(node: Node) {
  _ = tally.close(Gloves, node) catch _ { 0 }
  check(not tally.is_open(Gloves, node), "a node is open after its closing")
  check(tally.quick_total(Gloves, node) == 0, "a closed node has a total")
}

fn main() {
  var plan = tally.Plan.new()
  region = plan.add(tally.root)
  nodes = List.filled_by(3, _ => plan.add(region))

  for numbered_threads in [0, threads] {
    for allowance in [0, 50_000, 10_000_000] {
      with Gloves = plan.start(allowance, numbered_threads),
          Reports = ReportSums.new(),
          Nodes = NodeList { nodes: copy nodes } {
        numbers = List.filled_by(threads, i => i)
        counts = cores.map(numbers, number => work(number, allowance, region))
        check_final_totals(Gloves, Nodes.all(), counts, slack: allowance)
      }
    }
  }
}
