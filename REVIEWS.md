# Reviews

## 2027-01-09, of 4e8335b
**No bug was found.**

### What was tried
All of it was through the public calls, from a program that imports the package.
- The README's example and the demo print what they should.
- 20,000 random trees of up to 1,100 planned nodes took 400 calls each, of every kind, beside a new plain model. Every node's quick total, parent and state was checked after each. Allowances went from 0 to the largest Int, amounts to both ends of Int, and `threads` from 0 to 1,000, with wrong and missing thread numbers.
- Twelve real threads on four cores reported, rebooked, moved, opened, closed and read at once, on 6,353 trees. Reads stayed in their bounds meanwhile, and the totals were right at the end.
- 300 callers were stopped partway by a CPU limit, and two by a memory limit as they opened a node. The tree went on working, and quick and exact totals agreed after the next exact read.
- A million rooms were each opened, rebooked, moved, read and closed, and then given late reports and rebookings. The slowest part, closing them all from four threads, took 5 s. Busy readers didn't hold up moves or rebookings.

### For the owner to decide
No rule forbids these, and README.md warns of all but the first and the last. Each gives a misleading number with no error, both with and without `threads`.

1. **A node that's planned after a tree has started is taken for one that the tree opened.** Plan North and South, start a tree, and open an annex beneath North. Then add a room beneath South to the plan, and report 7 at it in that tree. North is 7 and South is 0, since the room and the annex are equal nodes. The caller has kept to the README's rule, "Use a Node only with trees from its own plan". Should this be refused, or the rule be made stricter?
2. **Threads that open a room in two trees can get different nodes.** Four threads, two for North and two for South, each did this 1,000 times: open a room in gloves, and then in masks. About two thirds of the pairs weren't equal, since the two trees got the openings in different orders. After such a swap, 7 masks reported at a room of North's counted in South. The README asks for "the same order", but doesn't say that threads need a lock of their own for that. Is that enough?
3. **An exact read that overlaps rebookings can be far above any total that the branch had.** One thread kept reporting 1,000 at North and rebooking it to South, so North was always 0 or 1,000. Another thread's exact totals of North reached 179,000 without `threads`, and 415,000 with four. A read may count all the reports that overlap it, and none of the rebookings. You settled that a read needn't be a snapshot before there were rebookings. Does that still stand?
4. **A rebooking can make a quick total negative, though the true one never was.** With an allowance of 1,000, report 30 at a room in North, and rebook it to South. North's quick total is -30, and with four threads so is the room's. That's within the allowance, but a screen would show negative supplies.
