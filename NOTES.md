# Notes

## Open questions about the spec
- **What is the true total while a call is still running?** A report or a move that overlaps a read
  may be counted or not. One that returned before the read began is always counted.
- **Should an exact read be a snapshot?** It isn't, since it doesn't stop reporters or movers, so it
  can give a total that its branch never had. If a thread reports 1000 in one district and then
  -1000 in another, a read of the city that overlaps both may give -1000. If a clinic leaves the
  north during a read of it, the read may count what the clinic reports afterward. A snapshot would
  have to hold reports up, or keep their old counts, for as long as the read takes.
- **Should a node from another plan always be refused?** It's often taken for the node that has the
  same place in this plan, and its reports are then counted there with no warning. To refuse it,
  each plan would need a name from its caller, or a random one, which takes a grant.
- **Can nodes be added or removed while the tree is in use?** The spec only has branches move, so
  the nodes are fixed when the tree starts. A spare room can be planned ahead, and moved when it
  opens.
- **May each thread have its own part of a node?** The spec has changes gather at each node, and
  climb past that node's share. A tree that's started with `threads` does that for each thread
  apart, since sharing a node's count between cores takes most of a report's time.

## Rules that must always hold
1. A quick total, of any node, never differs from the true one by more than the allowance.
2. An exact read includes every report that finished before it began, and counts none twice.
3. Moving a branch never changes the grand total, and the branch takes all of its count with it.
4. Moving a branch beneath itself is refused, and changes nothing, even if two moves race.
5. A report that fits in its node's share takes only that node's lock, unless an earlier change is
   still climbing from there. With `threads`, it takes only its thread's lock, unless changes or an
   exact read are waiting there.

## Other rules
- One allowance covers the whole tree, in both directions. A total may be negative.
- A change climbs when the node's gathered changes are more than its share, and not when they equal it.
- Each node but the root gets a share in proportion to the square root of its branch's size, both
  rounded down. Shares are set when the tree starts, and stay with their nodes through moves.
- Moving a branch to the parent that it already has succeeds, and does nothing.
- Moving the root is always refused, since every node is in its branch.
- A move carries the branch's whole past count to its new ancestors, and not only later reports.
- With `threads`, the allowance is split equally among them. A thread's nodes share three quarters
  of its part. What climbs out of a node shows in its quick total once it's more than an eighth of
  that part, so even a room's quick total lags.
- Thread numbers wrap around at 251, so more threads than that share their parts. A number that the
  tree wasn't started with counts as thread 0.
- Rule 5 is for a report whose `thread` suits its tree. A missing or wrong one, or any on a tree
  without `threads`, costs it up to two more locks.
