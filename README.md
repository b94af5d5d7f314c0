# tally
This package keeps a tree of counters that many threads report to at once, such as the supplies that a city uses by room, clinic and district. A report usually stays at its own node, and only climbs once the node is holding back more than its share of an error allowance, so threads seldom wait for each other. You can read any node's total quickly, to within that allowance, or exactly. You can also move, open and close branches while reports go on.

## Using it
Add it to a program with `stet add PATH/TO/THIS/FOLDER city/tally`. It needs no grants. Then plan a tree, start it, and report to it:

```stet
import cores
import city/tally

locked port Gloves = tally.Tree

fn main() {
  var plan = tally.Plan.new()
  north = plan.add(tally.root)
  south = plan.add(tally.root)
  clinic = plan.add(north)
  rooms = List.filled_by(4, _ => plan.add(clinic))

  with Gloves = plan.start(allowance: 200, threads: 4) {
    cores.each(4, thread => {
      for _ in 0..1000 { tally.report(Gloves, rooms[thread], 2, thread) }
    })

    Console.print("{tally.quick_total(Gloves, tally.root)}")  // From 7800 to 8200
    Console.print("{tally.exact_total(Gloves, north)}")  // 8000

    tally.move(Gloves, clinic, south)  // The clinic takes its count with it.
    Console.print("{tally.exact_total(Gloves, south)}")  // 8000
  }
}
```

Put the `with` around the call that starts the threads. Any thread may report to any node. To count something else too, declare a second port and start it from the same plan. demo/main.stet is a longer example, which moves a clinic in the middle of reporting.

The allowance is the most that a quick total may differ from the true one, either way. Choose one of at least ten typical reports for each node. It's divided among all the nodes, and a report that's larger than its node's share always climbs. If you can't allow any error, one plain lock is faster than this package.

`threads` and `thread` are optional, but together they make reports several times faster. Pass `threads` only if the reports will pass `thread`, since those that don't all take the first thread's lock. A wrong number only makes a report slower. Without `threads`, nodes are spread over `tally.lock_count` (251) locks, and `plan.add(parent, lock: n)` chooses one, which helps for a node that only one thread reports to.

| Call | What it does |
|-|-|
| `plan.add(parent)` | Plans a node, and returns it. |
| `plan.start(allowance, threads)` | Makes a tree with every count at 0. |
| `report(tree, node, amount, thread)` | Adds any Int, at any node. |
| `quick_total(tree, node)` | Returns the branch's total as an i128, give or take the allowance. |
| `exact_total(tree, node)` | Returns the branch's total with every report that finished before the call, and flushes the branch, so that its quick totals are exact too. |
| `rebook(tree, from, to, amount)` | Takes any Int off `from`, and counts it as if it had been reported at `to`. It's never refused, even if `from` goes negative. Use it in place of two reports, since no read sees just one side of it. |
| `move(tree, branch, new_parent)` | Moves a branch with its count. It fails with `Closed` if either node is closed, or else with `BeneathItself` if the new parent is in the branch. |
| `open(tree, parent)` | Adds a node to this tree alone, with a count of 0, and returns it. It fails with `Closed` if the parent is closed. |
| `close(tree, branch)` | Closes a whole branch for good, and returns its last exact total, which stays with its parent. It fails with `Closed` or `IsRoot`. |
| `is_open(tree, node)` | Returns whether the node is open. |
| `parent_of(tree, node)` | Returns the node's parent now, or none for the root. |
| `children_of(tree, node)` | Lists the node's open children, in the order that they were planned or opened. |

A closed node's *heir* is the nearest open node above it. Reports and rebookings that name a closed node count at its heir, and `parent_of` returns the heir. The closed node's own totals are 0, it has no children, and no later node is ever taken for it.

## What's proved, and what's only tested
Each call is a series of short steps, and each step holds one lock. proofs/ proves what the real steps achieve if they're taken in the right order, and proved.stet proves the order in which the real calls take them. That those two halves fit together is checked by reading and by tests, and isn't proved. Nor is it proved that a call ends, or doesn't panic.

These six rules are proved. With `threads`, that holds however calls overlap. Without `threads`, it only holds for calls that are made one after another, and the proof is of a copy of the calls' loops, which a test compares with the real ones.
1. A quick total is within the allowance of the true total. With `threads`, this relies on one check at run time, that each new share fits in its thread's part of the allowance.
2. An exact total counts every report and rebooking in the branch that finished before it began, and none twice, even if its node has closed since. If the branch changes during the read, it's taken as it was at the start.
3. A move doesn't change the grand total, and the branch takes all of its count with it.
4. An opening or a closing changes no true total of a node that stays open. A closing closes just its branch, and returns that branch's total. A closed node's totals are 0.
5. A rebooking doesn't change the grand total. Each open branch loses just the amount if it has the first node or its heir, and gains just that if it has the second or its heir.
6. A move, an opening or a closing is refused just when the table above says so, and a refusal changes nothing.

These are proved for both kinds of tree, even when calls overlap:
- No open node is ever beneath a closed one, and the tree never has a cycle.
- No call makes its change twice, or begins one that its caller didn't ask for. A move or a rebooking picks out just the ancestors that lose and gain by it.
- A planned node is never equal to an opened one, and one that was planned after a tree started never becomes that tree's.
- No node holds back more than its share, and each division of the allowance hands out no more than there is.
- When threads share the work of a division or a closing, each finished round of it has reached every node, or every thread's part of the tree. So every share is lowered before any is raised. Without `threads`, this assumes that a helper which runs into a later move is right to take its own division as finished.

These are only tested:
- Without `threads`, the six rules hold while calls overlap.
- A late report counts at the closed node's heir. With `threads` it's proved to be counted once, but not where.
- An exact read leaves its branch's quick totals exact, and `parent_of`, `is_open` and `children_of` give the right answers.
- Every call refuses a node that was planned too late, and two trees open equal nodes just when the limits below say so.
- A thread that stops partway through a call holds nobody up, and other threads don't multiply what an opening or a closing costs.
- Shares are fair, and a report that fits in its share takes only one lock. Those only affect speed.

The tests compare generated trees and calls with plain models, and run overlapping calls in many simulated orders. The scripts in test/ use real threads, a million rooms and a tree that's 200,000 deep.

## Limits
### Totals
- An exact total isn't a snapshot. A read may or may not count a call that overlaps it, so its answer may be one that the branch never had at any one time. Likewise, a report that overlaps a closing may or may not be in the total that it returns, though the ancestors count it once.
- A quick total may be negative though the true one never was, such as after a rebooking.
- With `threads`, a room's or a clinic's quick total can lag by its whole count, since the only bound is the whole tree's allowance. Use `exact_total` for those.
- Sums are checked at run time, but it would take about 2^64 of the largest reports to overflow one.

### Nodes
- A tree only has the nodes that were planned before it started, and those that it opened. Any call that names a node that was planned later panics with "the node isn't in this tree". An opened node can't be a parent in a plan.
- Use a node only with trees from its own plan, and an opened one only with trees that have opened it too. In another tree it either panics or silently means some other node.
- Two trees open equal nodes only if the plan didn't grow between their starts, and they get their openings in the same order. Threads that open in both need a lock of their own around the pair.

### Time
These are typical on four cores, as elapsed time over all four threads' calls, for the 1,000 rooms of bench/main.stet. A report to a plain tree with one lock takes 55 ns.

| Call | With `threads` | Without | Its work grows with |
|-|-:|-:|-|
| A report of 1, with an allowance of 1,000,000 | 6 ns | 35 ns | How far it climbs |
| The same, with an allowance of 10,000 | 9 ns | 45 ns | |
| The same, with an allowance of 0 | 340 ns | 480 ns | |
| A quick total | 8 ns | 4 ns | |
| An exact total of the city, on one thread, with 100 reports before it | 9 µs | 13 µs | The branch's open nodes, times `threads`, and at worst times the depth |
| Moving a clinic | 3.5 µs | 1.5 µs | The depth, and `threads` |
| Rebooking between two rooms | 0.3 µs | 2 µs | The depth |

- A closing costs about what an exact total of its branch does. A call that names a closed node takes a step for each closed node between it and its heir.
- The allowance is divided again at the first opening or closing, and then whenever the tree has grown or shrunk by about an eighth. That takes 0.1 to 0.3 s for a million nodes. Opening or closing 100,000 rooms one by one takes about 0.1 s in all, or 2.5 s with `threads: 251`.
- A call that runs into an opening or a closing helps to finish it, and so may take about as long as that does alone. test/crowds.stet times such runs, and bench/growth.stet times a tree that grows.
- Without `threads`, each such helper may carry a change all the way up. So closing a chain that's 200,000 deep, with a count at each node, took up to 16 s and 850 MB among 251 threads.
- If about 250 threads share one thread's number, their wait for its lock sometimes adds a second or two to the closing of a million rooms.

### Memory
- bench/city.stet makes 100 million reports to 10,000 rooms from four threads. It peaks at about 7.7 MB with `threads`, and at 5.7 MB without.
- A tree of a million nodes peaks at about 275 MB with its plan, with four threads or with none. Each further thread adds 40 bytes a node, and rebookings add about 16, however many there are.
- A closed node's memory isn't freed while its tree lasts, since a late report may still name it. Each keeps about 220 bytes without `threads`. With them it's about 85 bytes, and 40 more for each thread.
- Without `threads`, a move may leave up to 80 bytes behind, and all moves together up to 20 KB a node. Once 10,000 rooms have each had 251 parents, the program has 175 to 195 MB. With `threads`, moves leave nothing behind.

## Finding your way in the code
tally.stet has the public calls, and NOTES.md has the rules that they keep. A tree is one of two kinds (kind.stet), and you can read either by itself:
- Without `threads`, each node has one counter. Start at with_counters.stet, and go on to counter.stet and links.stet.
- With `threads`, each thread has a *desk*, which is a tree of its own, and a *board* adds up what climbs in those. Start at with_desks.stet, and go on to desk.stet, logbook.stet and board.stet.

Both kinds keep their state behind the locks of stripe.stet, and steps/ has all that's done under those. Moves, openings, closings and divisions of the allowance are *revisions* (revision.stet). directory.stet puts those in order, revising.stet lets any thread finish one, and progress.stet deals out a large one's work. outline.stet, proved.stet and proofs/ are only there for the proofs.
