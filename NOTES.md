# Notes

## Open questions about the spec
- **What is the true total while a call is still running?** A report or a move that overlaps a read
  may be counted or not. One that returned before the read began is always counted. An exact read
  doesn't stop the reporters, so of two reports that both overlap it, it may count only the later.
- **Can nodes be added or removed while the tree is in use?** The spec only has branches move, so
  the nodes are fixed when the tree starts. A spare room can be planned ahead, and moved when it
  opens.

## Rules that must always hold
1. A quick total, of any node, never differs from the true one by more than the allowance.
2. An exact read includes every report that finished before it began, and counts none twice.
3. Moving a branch never changes the grand total, and the branch takes all of its count with it.
4. Moving a branch beneath itself is refused, and changes nothing, even if two moves race.
5. A report that fits in its node's share never touches the citywide total.
