// Has real threads open, close, move, report and read at once, on nodes that they all share. Each
// read of the region has to lie between what had been reported before it and what had begun to be
// after it.

import cores
import random
import tally { Node }

locked port Gloves = tally.Tree
locked port Progress = Shared { begin, finish, begun, finished, add, pick, all }

const threads = 4
const rounds = 20_000

// Picks are from this many of the newest nodes, so that plenty of them are open.
const recent = 12

type Shared { begun_sum: Int = 0, finished_sum: Int = 0, nodes: List<Node> }

fn Shared.begin(edit self, amount: Int) { @begun_sum += amount }
fn Shared.finish(edit self, amount: Int) { @finished_sum += amount }
fn Shared.begun(self) -> Int { @begun_sum }
fn Shared.finished(self) -> Int { @finished_sum }
fn Shared.add(edit self, node: Node) { @nodes.push(node) }
fn Shared.pick(self, age: Int) -> Node { @nodes[@nodes.size - 1 - age % @nodes.size] }
fn Shared.all(self) -> List<Node> { @nodes }

fn check(is_right: Bool, problem: Str) {
  if not is_right { panic("{problem}") }
}

fn check_read(what: Str, slack: Int, read: fn() -> i128) {
  least = Progress.finished() - slack
  total = read()
  most = Progress.begun() + slack
  check(least <= total <= most, "{what} was {total}, and not from {least} to {most}")
}

// Returns how much this thread reported at each node.
fn work(thread: Size, allowance: Int, region: Node) -> Map<Node, Int> {
  var rng = random.new(u64(thread)), counts = Map<Node, Int>()
  for _ in 0..rounds {
    node = Progress.pick(rng.below(recent))
    amount = if rng.below(20) == 0 { 100_000 } else { rng.below(30) }
    Progress.begin(amount)
    tally.report(Gloves, node, amount, thread)
    Progress.finish(amount)
    counts.get_or_insert(node, 0) += amount

    top = if rng.below(2) == 0 { tally.root } else { region }
    check_read("a quick total", allowance, () => tally.quick_total(Gloves, top))

    other = if rng.below(3) == 0 { region } else { Progress.pick(rng.below(recent)) }
    match rng.below(12) {
      0..=2 => Progress.add(tally.open(Gloves, other) catch _ { continue })
      3..=4 => tally.move(Gloves, node, other) catch _ {}
      5 => close(node)
      6 => check_read("an exact total", 0, () => tally.exact_total(Gloves, top))
      else => {}
    }
  }

  counts
}

fn close(node: Node) {
  _ = tally.close(Gloves, node) catch _ { 0 }
  check(not tally.is_open(Gloves, node), "a node is open after its closing")
  check(tally.quick_total(Gloves, node) == 0, "a closed node has a total")
}

fn check_final_totals(allowance: Int, counts: [Map<Node, Int>]) {
  var expected = Map<Node, Int>()
  for node in Progress.all() {
    count = counts.sum(each => each.get(node) else 0)
    var at: Node? = if tally.is_open(Gloves, node) { node } else { tally.parent_of(Gloves, node) }
    while at is some(ancestor) {
      expected.get_or_insert(ancestor, 0) += count
      at = tally.parent_of(Gloves, ancestor)
    }
  }

  for node, total in expected {
    check((tally.quick_total(Gloves, node) - total).abs() <= allowance, "a quick total has drifted")
  }

  for node, total in expected {
    check(tally.exact_total(Gloves, node) == total, "an exact total is wrong")
    if tally.parent_of(Gloves, node) is some(parent) {
      check(tally.children_of(Gloves, parent).has(node), "an open node is beneath a closed one")
    }
  }
}

fn main() {
  var plan = tally.Plan.new()
  region = plan.add(tally.root)
  nodes = List.filled_by(3, _ => plan.add(region))

  for numbered_threads in [0, threads] {
    for allowance in [0, 50_000, 10_000_000] {
      with Gloves = plan.start(allowance, numbered_threads),
          Progress = Shared { nodes: copy nodes } {
        numbers = List.filled_by(threads, i => i)
        check_final_totals(allowance, cores.map(numbers, number => work(number, allowance, region)))
      }
    }
  }
}
