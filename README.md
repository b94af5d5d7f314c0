# tally
A tree of counters that many threads report to at once, such as the supplies that a city uses by room, clinic and district. Changes gather at each node, and only climb when they exceed that node's share of an error allowance, so the citywide total is seldom locked. You can read any node's total quickly or exactly, rebook amounts, and move, open and close branches while reports go on.

Add it to a program with `stet add PATH/TO/THIS/FOLDER city/tally`. It needs no grants.

```stet
import cores
import city/tally

locked port Gloves = tally.Tree

fn main() {
  var plan = tally.Plan.new()
  north = plan.add(tally.root)
  south = plan.add(tally.root)
  clinic = plan.add(north)
  rooms = List.filled_by(4, _ => plan.add(clinic))

  with Gloves = plan.start(allowance: 100, threads: 4) {
    cores.each(4, thread => {
      for _ in 0..1000 { tally.report(Gloves, rooms[thread], 2, thread) }
    })

    Console.print("{tally.quick_total(Gloves, tally.root)}")  // From 7900 to 8100.
    tally.move(Gloves, clinic, south)
    Console.print("{tally.exact_total(Gloves, south)}")  // 8000

    annex = tally.open(Gloves, clinic)
    tally.report(Gloves, annex, 50)
    Console.print("{tally.close(Gloves, clinic)}")  // 8050, which stays in the south.
    tally.report(Gloves, annex, 1)  // The annex closed with its clinic, so this counts there too.
    Console.print("{tally.exact_total(Gloves, south)}")  // 8051

    tally.rebook(Gloves, south, north, 40)  // These were booked to the wrong district.
    Console.print("{tally.exact_total(Gloves, north)}")  // 40, and the city is still 8051.
  }
}
```

Put the `with` around the call that starts the threads. Any thread may report to any node. `threads` and `thread` are optional, but they make reports several times faster, and a wrong number only makes one slower. To count something else too, declare a second port, and start it from the same plan. A planned room serves for both. demo/main.stet moves a clinic in the middle of reporting. Build it with `stet build demo/main.stet -o tmp/demo`.

| Call | What it does | Its work grows with |
|-|-|-|
| `plan.add(parent)` | Plans a node, and returns it. Only trees that start afterward have it. | |
| `plan.start(allowance, threads)` | Makes a tree with every count at 0. | The tree's size, times `threads` |
| `report(tree, node, amount, thread)` | Adds any Int, at any node. | How far the change climbs, which is usually not at all |
| `rebook(tree, from, to, amount)` | Takes any Int off `from`, and counts it as if it had been reported at `to`. It's never refused, even if `from` goes negative. | The depth |
| `quick_total(tree, node)` | Returns the branch's total, give or take the allowance. | |
| `exact_total(tree, node)` | Returns the branch's total, with every report that finished before the call, and flushes the branch. | The branch's open nodes, times `threads`, and at worst times the depth |
| `move(tree, branch, new_parent)` | Moves a branch with its count. It fails with `Closed` if either node is closed, or else with `BeneathItself` if the new parent is in the branch. | The depth, and `threads` |
| `open(tree, parent)` | Adds a node to this tree alone, with a count of 0, and returns it. It fails with `Closed` if the parent is closed. | `threads` |
| `close(tree, branch)` | Closes a whole branch for good, and returns its last exact total, which stays with its parent. It fails with `Closed` or `IsRoot`. | What an exact total's does |
| `is_open(tree, node)` | Returns whether the node is open. | |
| `children_of(tree, node)` | Lists the node's open children, in the order that they were planned or opened. | Their number |
| `parent_of(tree, node)` | Returns the node's parent now, or none for the root. | |

A closed node's **heir** is the nearest open node above it. A late report to a closed node counts at its heir, a closed node stands for its heir on either side of a rebooking, and `parent_of` returns the heir. Each takes a step for each closed node in between. A closed node's own totals are 0, it has no children, and no later node is ever taken for it.

Totals are i128s. A report, a rebooking, a move, an opening or a closing that's still running may or may not be counted by a read. A report that overlaps a closing may or may not be in the total that it returns, but the ancestors count it once. No call holds two locks, or waits for another call to finish.

**An exact total isn't a snapshot.** It may be off by all that's reported, rebooked or moved while it's being read, and so be one that the branch never had at any one time.

**A quick total may be negative though the true one never was,** such as after a rebooking. It's still within the allowance.

**Use `rebook` to correct a report's place, and not two reports.** No read sees just one side of a rebooking, so the grand total never changes, and nor does that of any branch that has both nodes.

**With `threads`, a room's or a clinic's quick total can lag by its whole count.** Each thread keeps its own part of a node, and the only bound is the whole tree's allowance, which may be more than a small branch has used. Use `exact_total` for those.

**A plan may go on growing, but a tree only has the nodes that were planned before it started.** Any call that names a later one panics with "the node isn't in this tree", whatever the tree has opened. A planned node is never equal to an opened one, and an opened one can't be a parent in a plan.

**Two trees open equal nodes only if the plan didn't grow between their starts, and they get their openings in the same order.** Threads that open in both need a lock of their own around the pair.

**Use a Node only with trees from its own plan, and an opened one only with trees that have opened it too.** That isn't always detected. In another tree it either panics or silently means some other node.

## Speed
bench/city.stet has 10,000 rooms in 400 clinics and 20 districts, and an allowance of 1,000,000. Four threads make 100 million reports to any of the rooms, while they read totals and move clinics. On four cores:

| The reports | Time | Memory |
|-|-:|-:|
| Pass their thread's number | 1.1 s | 7 MB |
| Don't (run it with `unnumbered`) | 5 s | 5.4 MB |

Without its number, a report usually needs a lock and a count that another core had last, and fetching those is most of its time. The package can't find the number by itself without a grant.

bench/main.stet times each call, on 1,000 rooms with reports of 1. These are typical, as elapsed time over all four threads' calls.

| Call | With `threads` | Without |
|-|-:|-:|
| A report to a plain tree with one lock, for comparison | | 55 ns |
| A report, with an allowance of 1,000,000 | 6 ns | 35 ns |
| A report, with an allowance of 10,000 | 9 ns | 45 ns |
| A report, with an allowance of 0 | 340 ns | 480 ns |
| A quick total | 8 ns | 4 ns |
| Moving a clinic | 3.5 µs | 1.5 µs |
| Rebooking between two rooms | 0.3 µs | 2 µs |
| An exact total of the city, on one thread, with 100 reports before it | 9 µs | 13 µs |

**Choose an allowance of at least ten typical reports for each node.** It's divided among all the nodes, and a report that's larger than its node's share always climbs. With no allowance, one plain lock is faster.

**Pass `threads` only if the reports will pass `thread`.** Those that don't all take the first thread's lock. Without `threads`, nodes are spread over `tally.lock_count` (251) locks, and `plan.add(parent, lock: n)` chooses one, which helps for a node that only one thread reports to.

A tree of a million nodes peaks at about 275 MB with its plan, with four threads or with none. Each further thread adds 40 bytes a node. Rebookings add about 16 more, however many there are.

**Without `threads`, moves leave some memory behind.** Each lock keeps room for the most children that its nodes have had at once, at 65 to 80 bytes each. So a move adds at most that much, and all moves together at most that much for each node at each of the 252 locks, counting the root's. That's 20 KB a node. Once 10,000 rooms have each had 251 parents, the program has 175 to 195 MB, and more moves among those add nothing. With `threads`, moves leave nothing behind.

### What opening and closing cost
The allowance stays what the tree was started with. It's divided again at the first opening or closing, and then whenever the tree has grown by about an eighth, or closed nodes have given back an eighth of it. That visits every open node, so the first opening takes 0.1 to 0.3 s for a million. Opening or closing 100,000 rooms one by one takes about 0.1 s in all, with four threads or with none, and 2.5 s with 251.

**Other threads don't multiply that cost.** A call that runs into an opening or a closing helps to finish it, and the helpers share the work. So it takes such a call about as long as the opening or closing takes alone. test/crowds.stet times these whole runs:

| The run | With the calls at once | One after another |
|-|-:|-:|
| 251 threads each open a room, in a city of a million | 0.4 s, 350 MB | 0.3 s, 315 MB |
| A million rooms close, among 64 threads that report for a second | 1.3 s, 300 MB | 1.3 s, 300 MB |
| 100,000 rooms close, among 251 numbered threads that do | 2 s, 1.1 GB | 2 s, 1.1 GB |

Two extremes are slower. Without `threads`, each helper may carry a change all the way up, so closing a chain that's 200,000 deep, with a count at each node, took up to 16 s and 850 MB among 251 threads. And if about 250 threads share one thread's number, their wait for its lock sometimes adds a second or two to the closing of a million rooms.

bench/growth.stet opens the city above a node at a time, and then opens and closes 100,000 more rooms. Reports to it are as fast as to the planned city: 40 million take 0.3 s with their threads' numbers, and 1.2 s without.

**A closed node's memory isn't freed or reused while its tree lasts,** since a late report may still name it. Each keeps about 220 bytes without `threads`. With them it's about 85 bytes, and 40 more for each thread. So a million closed rooms hold about 240 MB with four threads. Their shares of the allowance go to the open nodes, and exact reads don't visit them.

## How it works
shares.stet divides the allowance, and sets aside spare shares for the nodes that will open. Moves, openings, closings and new divisions of the allowance are all revisions. directory.stet puts those in order, and revising.stet lets any thread finish one. progress.stet deals out the steps of a closing or a division to the threads that meet it. A closing's own caller still takes every step, since it needs the total.
- **With `threads`,** each thread has a combining tree of its own (desk.stet). board.stet adds up what climbs in those, and posting.stet takes it there from the desk's log (logbook.stet).
- **Without,** each node has one counter. counter.stet explains how a change climbs without finished reports piling up behind a slow thread.

A closing seals each node in the branch, so that it holds nothing back and takes no more reports. The directory then records the branch's total as inherited by its parent, and exact reads add that in.

A rebooking takes its amount from what one node has inherited and adds it to the other's, in one step at the directory. The quick totals then follow as they do in a move, up to but not including the two nodes' shared ancestors. With `threads` that's part of the same step, and without it's a revision.

outline.stet, proved.stet and proofs/ are only there for the proofs, and add nothing to a program.

## What's proved, and what's tested
Each call is a series of short steps, and each step holds one lock. proofs/ proves what the real steps achieve if they're taken in the right order, and proved.stet proves the order in which the real calls take them. Where threads share the steps, it proves that a part is only marked as finished once its steps are taken, and progress.stet that a round isn't over until every part is. **That those pieces fit together is checked by reading and by tests, and isn't proved.** Nor is it proved that a call ends, or doesn't panic.

**Five rules about totals are proved.** With `threads`, that's for any number of threads, however their calls overlap (proofs/office.stet). **Without `threads`, it's only for calls that are made one after another** (proofs/counters.stet), and that proof is of a copy of the calls' loops, which a test compares with the real ones.
1. A quick total is within the allowance of the true total, which has every finished report. With `threads`, this relies on one check at run time, that each new share fits in its thread's part of the allowance.
2. An exact total counts every report and rebooking in the branch that finished before it began, and none twice, even if its node has closed since. If the branch changes during the read, it's taken as it was at the start.
3. A move doesn't change the grand total, and the branch takes all of its count with it.
4. An opening or a closing changes no true total of a node that stays open. A closing closes just its branch, and returns that branch's total. A closed node's totals are 0.
5. A rebooking doesn't change the grand total, quick or exact. Each open branch loses just the amount if it has the first node, and gains just that if it has the second. A closed node stands for its heir.

**That a late report counts at the closed node's heir is only tested.** With `threads`, it's proved that the report is passed on and counted once, but not that it goes to the right node. Without, it isn't proved that it's counted at all.

**These are proved for both kinds of tree, even when calls overlap:**
- No open node is ever beneath a closed one, and the tree never has a cycle.
- No call makes its report, rebooking, move, opening or closing twice, or begins one that its caller didn't ask for.
- A move or a rebooking picks out just the ancestors that lose and gain by it.
- A planned node is never equal to an opened one, and a node that was planned after a tree started never becomes one of its own. That every call then refuses it is only tested.
- No node holds back more than its share, and each division of the allowance hands out no more than there is.

**Refusals are proved too.** A move, an opening or a closing is refused as closed exactly when it names a closed node. Otherwise a move is refused exactly when the new parent is in the branch, and a closing exactly when it's of the root. A refusal changes nothing. As with the five rules, a tree without `threads` has the whole proof only for calls that don't overlap.

**These are only tested:**
- Without `threads`, that the five rules and the refusals hold while calls overlap. For example, only tests show that a rebooking isn't lost, or a move wrongly refused, when another is under way. Some parts are proved, such as that an exact read adds up each node's own reports once, and that a change which climbs late or twice isn't counted again.
- That an exact read leaves its branch's quick totals exact, and what `parent_of`, `is_open` and `children_of` return.
- Which trees open equal nodes.
- That other threads don't multiply what an opening or a closing costs.
- That shares go by the size of a branch, that opened nodes get a fair part and closed ones give theirs back, that a report goes to its own thread's lock, and that a report which fits takes no other. These only affect speed.
- That a thread which stops partway holds nobody up.

The tests are these:
- tally.tests compares generated trees and calls with a plain model, stops a reporter and a mover partway, and tries up to 300 thread numbers. It expects changes to climb just as often in any unit. Without `threads`, it also expects each quick total to be just what a plain combining tree's is.
- opening.tests does the same for trees that grow, shrink and have amounts rebooked, stops an opener, a closer and their helpers partway, and expects changes to climb about as seldom in a city that grew as in a planned one.
- rebooking.tests has worked examples of rebookings, and stops a rebooker partway.
- planning.tests grows a plan while its trees open nodes, and names each node that a tree doesn't have in every call.
- crowds.tests counts the steps and the bytes of an opening or a closing that 32 other calls meet, in many orders.
- races.tests runs three threads in many orders, on trees without `threads` and with 1, 2 and 6. It checks every node's quick total after each lock that's taken, and each exact total and refusal.
- test/ has real threads report, rebook, move, open, close and read at once. It also tries a tree that's 200,000 deep, and a million rooms, both planned and opened and closed one by one, and compares the time and memory of the runs above.

Indexes and sums are checked at run time. It would take about 2^64 of the largest reports or rebookings to overflow a total.
