# tally
A tree of counters that many threads report to at once, such as the supplies that a city uses by room, clinic and district. Changes gather at each node, and only climb when they exceed that node's share of an error allowance, so the citywide total is seldom locked. You can read any node's total quickly or exactly, and move a branch while reports go on.

Add it to a program with `stet add PATH/TO/THIS/FOLDER city/tally`. It needs no grants.

```stet
import cores
import city/tally

locked port Gloves = tally.Tree

fn main() {
  var plan = tally.Plan.new()
  north = plan.add(tally.root)
  south = plan.add(tally.root)
  clinic = plan.add(north)
  rooms = List.filled_by(4, _ => plan.add(clinic))

  with Gloves = plan.start(allowance: 100) {
    cores.each(4, thread => {
      for _ in 0..1000 { tally.report(Gloves, rooms[thread], 2) }
    })

    Console.print("{tally.quick_total(Gloves, tally.root)}")  // From 7900 to 8100.
    tally.move(Gloves, clinic, south)
    Console.print("{tally.exact_total(Gloves, south)}")  // 8000
  }
}
```

Put the `with` around the call that starts the threads. To count something else too, declare a second port, and start it from the same plan. demo/main.stet moves a clinic in the middle of reporting. Build it with `stet build demo/main.stet -o tmp/demo`.

| Call | What it does | Its work grows with |
|-|-|-|
| `plan.add(parent)` | Plans a node, and returns it. | |
| `plan.start(allowance)` | Makes a tree with every count at 0. Its nodes are fixed from then on. | The tree's size |
| `report(tree, node, amount)` | Adds any Int, at any node. | How far the change climbs, which is usually not at all |
| `quick_total(tree, node)` | Returns the branch's total, give or take the allowance. | |
| `exact_total(tree, node)` | Returns the branch's total, with every report that finished before the call, and flushes the branch. | The branch's size |
| `move(tree, branch, new_parent)` | Moves a branch with its count. It fails with `BeneathItself` if the new parent is in the branch. | The depth, and the two parents' children |
| `parent_of(tree, node)` | Returns the node's parent now, or none for the root. | |

Totals are i128s. A report or a move that's still running may or may not be counted by a read. No call holds two locks, or waits for another call to finish. Use a Node only with trees from its own plan, since in another it either panics or means some other node.

## Speed
bench/main.stet has 1,000 rooms in 100 clinics and 10 districts, and reports 1 at a time to scattered rooms. These are its typical times on four cores, as elapsed time over all four threads' calls.

| Call | Time |
|-|-:|
| A report to a plain tree with one lock, for comparison | 70 ns |
| A report, with an allowance of 1,000,000 | 35 ns |
| The same, to a node that's the thread's own (below) | 11 ns |
| A report, with an allowance of 10,000 | 50 ns |
| A report, with an allowance of 0 | 500 ns |
| A quick total | 7 ns |
| Moving a clinic | 1.6 µs |
| An exact total of the city, on one thread, with 100 reports before it | 27 µs |

**Choose an allowance of at least ten typical reports for each node.** It's divided among all the nodes, and a report that's larger than its node's share always climbs. With no allowance, one plain lock is faster.

**For the fastest reports, give each thread its own nodes, on its own lock,** so that they stay in its core's cache. Add one beneath each room, and report to that. There are `tally.lock_count` (251) locks to choose from.

```stet
own = List.filled_by(4, thread => rooms.map(room => plan.add(room, lock: thread)))
```

A tree of a million nodes peaks at about 330 MB, with its plan.

## How it works
counter.stet explains how a change climbs without finished reports piling up behind a slow thread, and moving.stet how any thread can finish a move. shares.stet divides the allowance.

## What's proved, and what's tested
These are proved, each of one step under one lock:
- The shares that are worked out for a tree add up to no more than its allowance.
- The amount that a node holds back is never more than its share, in either direction.
- Adding to a node changes its total by just that amount, and flushing it doesn't change its total.
- The record of each node's parent never has a cycle. Its step that moves a branch refuses exactly when the new parent is in the branch, and then changes nothing. Otherwise it changes only that branch's parent.

**How those steps fit together is only tested.** That includes the promises that a quick total is within the allowance, that an exact read misses no finished report, and that a move keeps the grand total.
- tally.tests compares generated trees and calls with a plain model, and stops a reporter and a mover partway.
- races.tests runs three threads in many orders. It checks every node's quick total after each lock that's taken, and each exact total and refusal.
- test/ has real threads report, move and read at once, and tries a million rooms and a tree that's 200,000 deep.

Indexes and sums are checked at run time. It would take about 2^64 of the largest reports to overflow a total.
