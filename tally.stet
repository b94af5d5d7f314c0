// A tree of counters that many threads report to at once. Changes gather at each node, and climb
// toward the root when they exceed that node's share of an error allowance.
//
//     locked port Gloves = tally.Tree
//
//     var plan = tally.Plan.new()
//     room = plan.add(plan.add(tally.root))
//     with Gloves = plan.start(allowance: 100, threads: 4) {
//       cores.each(4, thread => tally.report(Gloves, room, 3, thread))
//       Console.print("about {tally.quick_total(Gloves, tally.root)}")
//     }

pub module

part stripe, revising, with_counters, with_desks, proofs/stripes
part steps/board, steps/counters, steps/desks, steps/directory, steps/progress

import ./board { Board }
import ./counter { Counter, Notice, Snapshot, Uplink }
import ./desk { Desk, for_cells }
import ./directory { ClosingTurn, Directory, MoveTurn, OpeningTurn, RebookingTurn }
import ./kind { DeskCount, Kind }
import ./links { Link, Links }
import ./logbook { Logbook }
import ./node
import ./outline { Outline }
import ./progress { Progress, Round, Split }
import ./revision { Branch, Closing, Division, Move, Opening, Rebooking, Revision, RevisionNumber }
import ./shape { Shape }
import ./shares

// The most that a quick total may differ from the true one.
pub type Allowance = shares.Allowance

// The number of one of a tree's locks.
pub type Lock = Int where 0 <= it < lock_count

// Refers to a node in any tree that started from its plan after it was added or, if it was opened,
// that started from the same nodes and has had the same openings. A planned node is never equal to
// an opened one. Nothing ties a node to its plan, so in a tree from another it either causes a
// panic or means some other node.
pub type Node = node.Node

// The top of every tree. Its total is the grand total.
pub const root: Node = Node { number: shape.root, key: root_key }

// The nodes of a tree, and where each of them starts out.
pub type Plan {
  internal readonly shape: Shape,
  internal readonly keys: Frozen<List<Size>>,
  nodes_per_lock: [Size; lock_count],
}
  claim @keys.size == @shape.size() and are_dealt_out(@keys)
  claim every is_closed in @shape.is_closed { not is_closed }
  claim every lock in 0..lock_count { @nodes_per_lock[lock] == count_in(@keys, lock) }
  claim every node, key in @keys {
    if node == 0 {
      key == root_key
    } else {
      key % stripe_count < lock_count and key / stripe_count < @nodes_per_lock[key % stripe_count]
    }
  }

// Returns a plan that has only the root.
pub fn Plan.new() -> Plan {
  claim result.shape.outline == Outline.only_root() and result.keys.get(root.number) == root.key

  Plan { shape: Shape.new(), keys: Frozen.of([root.key]), nodes_per_lock: [0; lock_count] }
}

// Adds a node beneath `parent`. Nodes are dealt out to the locks in turn, unless you choose one.
// That has no effect on a tree that's started with `threads`.
pub fn Plan.add(edit self, parent: Node, lock: Lock? = none) -> Node {
  require parent.opened_after == 0, "the parent was opened, and isn't in the plan"
  require @keys.get(parent.number) == parent.key, "the parent is from another plan"
  claim result.number == old @keys.size and @keys == old @keys + [result.key]
  claim result.opened_after == 0
  claim @shape.outline == (old @shape.outline).with_child(parent.number)

  number = @shape.add(parent.number)
  key = deal_key(edit @nodes_per_lock, lock else (number % lock_count))
  @keys.edit_value(keys => keys.push(key))
  Node { number, key }
}

// Returns a new tree with every count at 0, to provide a port with. One plan can start many trees.
// Nodes that are added to the plan afterward aren't in this one.
//
// If you pass the number of `threads` that will report, each gets its own part of every node's
// count, and of the allowance. Their reports then don't get in each other's way.
pub fn Plan.start(self, allowance: Allowance, threads: Size = 0) -> List<Tree> {
  kind: Kind = if threads == 0 { :counters } else { :desks(min(threads, lock_count)) }
  var stripes = match kind {
    :counters => make_counters(@shape, @keys.value, allowance)
    :desks(count) => make_desks(@shape, allowance, count)
  }

  for_nodes = match kind {
    :counters => allowance
    :desks(count) => for_cells(allowance / count)
  }

  stripes[directory_key].directory =
    Box.of(Directory.new(@shape, @keys, @nodes_per_lock, for_nodes, kind))
  stripes
}

// Adds `amount`, which may be negative, to a node's total and to those of all its ancestors.
//
// If the tree was started with `threads`, pass the caller's number among them, from 0. A wrong or
// missing `thread` only makes the report slower.
//
// A report to a closed node counts at its heir, which is the nearest open node above it.
pub fn report(tree: port Tree, node: Node, amount: Int, thread: Size? = none) {
  report_at(tree, node, amount, thread) catch _ { report_late(tree, node, amount, thread) }
}

fn report_late(tree: port Tree, node: Node, amount: Int, thread: Size?) {
  var sealed = node
  loop {
    // Until the closing has ended, an exact read of the node would miss what its heir was given.
    if is_open(tree, sealed) { finish_current_revision(tree) }

    heir = tree.parent(directory_key, sealed) catch _ { panic(unknown_node) }
    sealed = heir else panic("the root never closes")
    report_at(tree, sealed, amount, thread) catch _ { continue }
    return
  }
}

// For speed, this guesses the tree's kind from `thread`, and doesn't ask. A wrong guess changes
// nothing, and a tree with desks then takes the report at its first.
inline fn report_at(tree: port Tree, node: Node, amount: Int, thread: Size?) fails Sealed {
  if thread is some(own) and try_to_report_at_desk(tree, own % lock_count, node, amount) { return }

  report_at_counter(tree, node, amount) catch HasDesks {} {
    if not try_to_report_at_desk(tree, 0, node, amount) { panic(unknown_node) }
  }
}

// Takes `amount` off the node that it was booked to, and counts it as if it had been reported at
// the node where it belongs. The grand total never changes, even for a read that overlaps this.
//
// A negative amount goes the other way, and nothing checks that `from` had that much. A closed node
// stands for its heir.
pub fn rebook(tree: port Tree, from: Node, to: Node, amount: Int) {
  loop {
    turn = tree.begin_rebooking(directory_key, from, to, amount) catch _ { panic(unknown_node) }
    match turn {
      :begun(ours) => return finish_revision(tree, :rebooking(ours))
      :behind(earlier) => finish_revision(tree, earlier)
      :done => return
    }
  }
}

// Returns the total of a node and everything beneath it, give or take the tree's allowance. A
// closed node's is 0.
pub fn quick_total(tree: port Tree, node: Node) -> i128 {
  // For speed, this doesn't ask for the tree's kind.
  quick_total_of_counter(tree, node) catch HasDesks {} { quick_total_on_board(tree, node) }
}

// Returns the total of a node and everything beneath it, including every report that finished
// before this call. It also flushes the branch, so quick totals in it are exact until the next
// change. A closed node's total is 0.
pub fn exact_total(tree: port Tree, node: Node) -> i128 {
  (kind, listed, adjustment) = tree.branch(directory_key, node) catch _ { panic(unknown_node) }

  // The list may reflect a revision that's under way. Later quick reads have to agree with this
  // one.
  finish_current_revision(tree)

  adjustment + match kind {
    :counters => flush_counters(tree, listed)
    :desks(count) => flush_desks(tree, count, listed)
  }
}

// A move was refused, because the new parent is the branch itself or one of its descendants.
pub data BeneathItself {}

BeneathItself is Shown {
  fn text(self) -> Text { "a branch can't be moved beneath itself" }
}

// A call was refused, because it named a node that has closed.
pub data Closed {}

Closed is Shown {
  fn text(self) -> Text { "the node is closed" }
}

// A closing was refused, because the node is the root.
pub data IsRoot {}

IsRoot is Shown {
  fn text(self) -> Text { "the root can't be closed" }
}

// Puts `branch` and everything in it beneath `new_parent`. Its count leaves its old ancestors'
// totals and joins its new ones'. Other threads can go on reporting, even to that branch.
//
// If either node is closed, the move fails with `Closed`, even if it's also beneath itself.
pub fn move(tree: port Tree, branch: Node, new_parent: Node) fails BeneathItself | Closed {
  loop {
    turn = tree.begin_move(directory_key, branch, new_parent) catch _ { panic(unknown_node) }
    match turn {
      :begun(ours) => return finish_revision(tree, :move(ours))
      :behind(earlier) => finish_revision(tree, earlier)
      :already_there => return
      :refused => fail BeneathItself {}
      :closed => fail Closed {}
    }
  }
}

// Adds a node beneath `parent`, with a count of 0, and returns it. Trees from one plan return equal
// nodes if it didn't grow between their starts, and they get the same openings in the same order.
pub fn open(tree: port Tree, parent: Node) -> Node fails Closed {
  loop {
    turn = tree.begin_opening(directory_key, parent) catch _ { panic(unknown_node) }
    match turn {
      :begun(ours) => {
        finish_revision(tree, :opening(ours))
        return ours.node
      }
      :behind(earlier) => finish_revision(tree, earlier)
      :closed => fail Closed {}
    }
  }
}

// Closes a node and everything beneath it for good, and returns that branch's last exact total. The
// count stays with the branch's parent, as if it had been reported there.
pub fn close(tree: port Tree, branch: Node) -> i128 fails Closed | IsRoot {
  if branch == root { fail IsRoot {} }

  loop {
    turn = tree.begin_closing(directory_key, branch) catch _ { panic(unknown_node) }
    match turn {
      :begun(ours) => {
        total = finish_closing(tree, ours)

        // The closing may have begun a division, which gives the branch's shares to other nodes.
        finish_current_revision(tree)
        return total
      }
      :behind(earlier) => finish_revision(tree, earlier)
      :closed => fail Closed {}
    }
  }
}

pub fn is_open(tree: port Tree, node: Node) -> Bool {
  tree.is_open(directory_key, node) catch _ { panic(unknown_node) }
}

// Returns the node that this one is now directly beneath, or none for the root. For a closed node,
// it returns the heir.
pub fn parent_of(tree: port Tree, node: Node) -> Node? {
  parent = tree.parent(directory_key, node) catch _ { panic(unknown_node) }

  // As in `exact_total`, later quick reads have to agree with the answer.
  finish_current_revision(tree)
  parent
}

// Returns the open nodes that are now directly beneath this one, in the order that they were
// planned or opened.
pub fn children_of(tree: port Tree, node: Node) -> List<Node> {
  children = tree.children(directory_key, node) catch _ { panic(unknown_node) }

  // One of them may still be opening, and the caller can't use it until that's done.
  finish_current_revision(tree)
  children
}

const unknown_node = "the node isn't in this tree"
