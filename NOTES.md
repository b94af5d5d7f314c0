# Notes

## Open questions about the spec
None.

## Rules that must always hold
1. A quick total, of any node, never differs from the true one by more than the allowance.
2. An exact read includes every report that finished before it began, and counts none twice.
3. Moving a branch never changes the grand total, and the branch takes all of its count with it.
4. Moving a branch beneath itself is refused, and changes nothing, even if two moves race.
5. A report that fits in its node's share takes only that node's lock, unless an earlier change is
   still climbing from there. With `threads`, it takes only its thread's lock, unless changes or an
   exact read are waiting there. A closed node has no share.
6. Opening or closing never changes the total of a node that stays open, and no report is lost or
   counted twice, even one to a closed node.
7. No open node is ever beneath a closed one, however calls race.
8. Rule 1 holds during openings, closings and rebookings too, however many there are.
9. A rebooking never changes the grand total, or that of any other node that has both of its nodes
   in its branch, even for a read that overlaps it.
10. A rebooking takes from the one node just what it gives to the other, and does so once.
11. The time and memory that an opening or a closing costs the whole program don't multiply with the
    number of threads that call meanwhile. Each of those may only repeat a small part of the work,
    and carry what climbs from that.
12. A thread that stops partway through a call holds nobody up.
13. A node that was planned after a tree started is never taken for one of that tree's nodes.

## Other rules
- A call that overlaps a read may be counted or not, and so may an opening or a closing. One that
  returned before the read began is always counted. No read counts just one side of a rebooking.
- One allowance covers the whole tree, in both directions. A total may be negative.
- A change climbs when the node's gathered changes are more than its share, and not when they equal it.
- Each node but the root gets a share in proportion to the square root of its branch's size, both
  rounded down. Shares stay with their nodes through moves.
- The allowance is divided again at the first opening or closing, and from then on whenever the spare
  shares run out, or closed nodes have given back over an eighth of it. Each such division sets
  aside a room's share as a spare for every eight nodes, and one more. An opened node has one of
  those until the next division.
- Moving an open branch to the parent that it already has succeeds, and does nothing.
- Moving the root is always refused, since every node is in its branch.
- A move that's both beneath itself and of or to a closed node is refused as closed.
- When a closing races with a move, an opening, a rebooking or another closing, the outcome is as if
  one came first. A report that overlaps a closing may be in the total that it returns, or not.
- A refused opening doesn't affect which node the next one returns, and nor does a move or a
  rebooking.
- A node that was opened in one tree is unknown to another if the plan grew between their starts.
- A rebooked amount is never held back, however small. It shows in quick totals by the time the call
  returns, and uses none of any node's share.
- A rebooking that names a node from outside the tree is a caller's mistake, as in any other call,
  even if its amount is 0.
- A move carries the branch's whole past count to its new ancestors, and not only later reports.
- With `threads`, the allowance is split equally among them. A thread's nodes share three quarters
  of its part. What climbs out of a node shows in its quick total once it's more than an eighth of
  that part, so even a room's quick total lags.
- Thread numbers wrap around at 251, so more threads than that share their parts. A number that the
  tree wasn't started with counts as thread 0.
- Rule 5 is for a report whose `thread` suits its tree. A missing or wrong one, or any on a tree
  without `threads`, costs it up to two more locks.
