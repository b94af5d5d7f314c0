# Notes

## Open questions about the spec
None.

## Rules that must always hold
1. A quick total, of any node, never differs from the true one by more than the allowance, however
   many moves, openings, closings and rebookings there are.
2. An exact read includes every call that returned before it began. No report is lost or counted
   twice, even one to a closed node.
3. Moving a branch never changes the grand total, and the branch takes all of its count with it.
4. Moving a branch beneath itself is refused, and changes nothing, even if two moves race.
5. Opening or closing never changes the total of a node that stays open.
6. No open node is ever beneath a closed one, however calls race.
7. A rebooking takes from the one node just what it gives to the other, once, and no read counts only
   one side of it. So it never changes the total of a branch that has both, such as the whole tree.
8. A report that fits in its node's share takes only that node's lock, unless an earlier change is
   still climbing from there. With `threads`, it takes only its thread's lock, unless changes or an
   exact read are waiting there. A `thread` that doesn't suit the tree, or a missing one, costs up
   to two more locks. A closed node has no share.
9. The time and memory that an opening or a closing costs the whole program don't multiply with the
   number of threads that call meanwhile. Each of those may only repeat a small part of the work,
   and carry what climbs from that.
10. A thread that stops partway through a call holds nobody up.
11. A node that was planned after a tree started is never taken for one of that tree's nodes.

## Other rules
- A change climbs when the node's gathered changes are more than its share, in either direction, and
  not when they equal it.
- Each node but the root gets a share in proportion to the square root of its branch's size, both
  rounded down. Shares stay with their nodes through moves.
- Each division of the allowance after the start sets aside a room's share as a spare for every eight
  nodes, and one more. An opened node has one of those until the next division, which is due when
  they run out, or when closed nodes have given back over an eighth of the allowance.
- With `threads`, the allowance is split equally among them, rounded down. A thread's nodes share
  three quarters of its part. What climbs out of a node shows in its quick total once it's more than
  an eighth of that part.
- Thread numbers wrap around at 251, so more threads than that share their parts. A number that the
  tree wasn't started with counts as thread 0.
- Moving an open branch to the parent that it already has succeeds, and does nothing.
- When a closing races with a move, an opening, a rebooking or another closing, the outcome is as if
  one came first.
- Only the openings that succeed decide which node the next one returns. A node that was opened in
  one tree is unknown to another if the plan grew between their starts.
- A rebooked amount is never held back, however small. It shows in quick totals by the time the call
  returns, and uses none of any node's share.
