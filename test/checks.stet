// The checks that the scripts share. This has no main, so it isn't a script itself.

import tally { Node }

pub fn check(is_right: Bool, problem: Str) {
  if not is_right { panic("{problem}") }
}

pub locked port Reports = ReportSums { begin, finish, begun, finished }

// Adds up the reports that have begun, and those that have finished. None may be negative.
pub type ReportSums { begun_sum: Int = 0, finished_sum: Int = 0 }

pub fn ReportSums.new() -> ReportSums { ReportSums {} }

pub fn ReportSums.begin(edit self, amount: Int) { @begun_sum += amount }
pub fn ReportSums.finish(edit self, amount: Int) { @finished_sum += amount }
pub fn ReportSums.begun(self) -> Int { @begun_sum }
pub fn ReportSums.finished(self) -> Int { @finished_sum }

// Makes a report that `check_read` knows of.
pub fn report(tree: port tally.Tree, node: Node, amount: Int, thread: Size) {
  Reports.begin(amount)
  tally.report(tree, node, amount, thread)
  Reports.finish(amount)
}

// A read of all the reports has to lie between what had been reported before it, and what had begun
// to be after it.
pub fn check_read(what: Str, slack: Int, read: fn() -> i128) {
  least = Reports.finished() - slack
  total = read()
  most = Reports.begun() + slack
  check(least <= total <= most, "{what} was {total}, and not from {least} to {most}")
}

// What one thread has added to each node itself.
pub type Counts = Map<Node, Int>

// Checks these nodes and their ancestors, once the threads have ended. `slack` is how far a quick
// total may be off until it's flushed.
pub fn check_final_totals(tree: port tally.Tree, nodes: [Node], counts: [Counts], slack: Int) {
  var expected = Map<Node, Int>()
  for node in nodes {
    count = counts.sum(each => each.get(node) else 0)
    var at: Node? = if tally.is_open(tree, node) { node } else { tally.parent_of(tree, node) }
    while at is some(ancestor) {
      expected.get_or_insert(ancestor, 0) += count
      at = tally.parent_of(tree, ancestor)
    }
  }

  for node, total in expected {
    check((tally.quick_total(tree, node) - total).abs() <= slack, "a quick total has drifted")
  }

  grand_total = counts.sum(each => each.values().sum())
  check(tally.exact_total(tree, tally.root) == grand_total, "the grand total is wrong")
  for node, total in expected {
    check(tally.quick_total(tree, node) == total, "a flushed total is wrong")
  }

  for node, total in expected {
    check(tally.exact_total(tree, node) == total, "an exact total is wrong")
    if tally.parent_of(tree, node) is some(parent) {
      check(tally.children_of(tree, parent).has(node), "an open node is beneath a closed one")
    }
  }
}
