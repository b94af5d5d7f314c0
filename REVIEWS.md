# Reviews

## 2027-01-09, of 0a3cf62
**Two bugs were found, both of time and memory when many threads call at once.** No total was wrong.

### Bugs
Both were seen through the public calls, in a program made by `stet build`, on four cores. Each of their plans has North and South beneath the city, and all of its rooms in North, 25 to a clinic. The allowance is 100 for each room.

1. **Opening 251 rooms takes 50 s and 6 GB if each is opened by its own thread.** Start a tree of a million rooms without `threads`, and run `cores.each(251, _ => { _ = tally.open(Gloves, south) })`.
   - It should cost about what the same openings do in a loop, which is 0.25 s and 297 MB. README.md says that the one call which divides the allowance again visits every node, in about 40 ms, and that such a tree peaks at about 270 MB.
   - It took 47 to 52 s and 6,358 MB. With 64 callers it took 6 to 8 s and 1,828 MB, with 16 it took 1.2 s and 662 MB, and with four, 0.4 s and 370 MB. With `threads: 4`, 251 callers took 2 s, but still 6,348 MB.
   - The others needn't be opening anything. One opening, while 250 threads kept calling `parent_of`, took as much memory, and one of those calls took 52 s.
   - It's 2.4 s and 654 MB for 100,000 rooms, and isn't noticed with 10,000.
2. **One report can take 16 s while its district closes.** Start a tree of a million rooms with `threads: 64`. Have 64 threads each report 1 to a room every 10 ms, 100 times, with their numbers, and have one of them close North a tenth of the way through.
   - The run should take about 2 s, as it does if North closes after the reports. README.md says that branches close "while reports go on", and that a late report only takes a step for each closed node in between.
   - It took 17.6 s and 3,808 MB, against 2,744 MB, and one report took 16 s. With 251 threads and 100,000 rooms it took 16 s, against 1.4 s, and with 10,000 rooms one report still took 1.3 s. With four threads, or without `threads`, the slowest report that was timed took under 0.1 s.

### What else was tried
The last review checked answers, on at most twelve threads. This one looked at chosen orders of steps, many more threads, and use from another project.
- A scratch copy was made to pause before each lock, often for hundreds of other steps. Two to eight callers made every kind of call, with reports sized to fill their node's share, on a million small trees, with and without `threads`. After each of the 650 million steps, every quick total was compared with a new model, as was each exact total and closing. None was wrong. Six slips that were put in on purpose were each caught within seconds.
- 64 and 251 real threads opened, reported, rebooked, closed and read at once, and the totals were right.
- Exact reads of a million rooms held up a quick total or a report for 20 ms at most. A tree that's 4,000 deep with 100,000 rooms was opened in, read, closed and given late reports in 1 s.
- The README's example passes `stet release` in a new project, and `stet prove deps` passes there. Two copies of one started tree stay apart, and a caller that's past its deadline still gets right answers.

### For the owner to decide
**Without `threads`, moves can leave memory behind.** Moving each of 10,000 rooms through 251 different parents, which is 2.5 million moves, took the program to 170 MB. With four threads it took 13 MB. README.md gives no cost in memory for moves. Should it?

## 2027-01-09, of 4e8335b
**No bug was found.**

### What was tried
All of it was through the public calls, from a program that imports the package.
- The README's example and the demo print what they should.
- 20,000 random trees of up to 1,100 planned nodes took 400 calls each, of every kind, beside a new plain model. Every node's quick total, parent and state was checked after each. Allowances went from 0 to the largest Int, amounts to both ends of Int, and `threads` from 0 to 1,000, with wrong and missing thread numbers.
- Twelve real threads on four cores reported, rebooked, moved, opened, closed and read at once, on 6,353 trees. Reads stayed in their bounds meanwhile, and the totals were right at the end.
- 300 callers were stopped partway by a CPU limit, and two by a memory limit as they opened a node. The tree went on working, and quick and exact totals agreed after the next exact read.
- A million rooms were each opened, rebooked, moved, read and closed, and then given late reports and rebookings. The slowest part, closing them all from four threads, took 5 s. Busy readers didn't hold up moves or rebookings.

### For the owner to decide
No rule forbids these, and README.md warns of all but the first and the last. Each gives a misleading number with no error, both with and without `threads`.

1. **A node that's planned after a tree has started is taken for one that the tree opened.** Plan North and South, start a tree, and open an annex beneath North. Then add a room beneath South to the plan, and report 7 at it in that tree. North is 7 and South is 0, since the room and the annex are equal nodes. The caller has kept to the README's rule, "Use a Node only with trees from its own plan". Should this be refused, or the rule be made stricter?
2. **Threads that open a room in two trees can get different nodes.** Four threads, two for North and two for South, each did this 1,000 times: open a room in gloves, and then in masks. About two thirds of the pairs weren't equal, since the two trees got the openings in different orders. After such a swap, 7 masks reported at a room of North's counted in South. The README asks for "the same order", but doesn't say that threads need a lock of their own for that. Is that enough?
3. **An exact read that overlaps rebookings can be far above any total that the branch had.** One thread kept reporting 1,000 at North and rebooking it to South, so North was always 0 or 1,000. Another thread's exact totals of North reached 179,000 without `threads`, and 415,000 with four. A read may count all the reports that overlap it, and none of the rebookings. You settled that a read needn't be a snapshot before there were rebookings. Does that still stand?
4. **A rebooking can make a quick total negative, though the true one never was.** With an allowance of 1,000, report 30 at a room in North, and rebook it to South. North's quick total is -30, and with four threads so is the room's. That's within the allowance, but a screen would show negative supplies.
