// The directory's steps, which are called with `directory_key`.

part of tally

fn Tree.the_directory(self) -> edit Directory {
  (@directory else panic("the stripes are as Plan.start made them")).value
}

fn Tree.check_listed(self, node: Node) {
  if not @the_directory().has(node) { fail UnknownNode {} }
}

internal fn Tree.which_kind(self, _key: Int) -> Kind { @kind }

// Lists a branch as the tree's kind knows its nodes, which is by their counters' keys or by their
// numbers at the desks. Also returns that kind, to save a lock, and the sum of their adjustments.
internal fn Tree.branch(self, _key: Int, top: Node) -> (Kind, List<Size>, i128) fails UnknownNode {
  @check_listed(top)
  Branch { nodes, adjustment } = take @the_directory().branch(top)
  match @kind {
    :counters => (@kind, @the_directory().keys_of(nodes), adjustment)
    :desks(_) => (@kind, nodes, adjustment)
  }
}

internal fn Tree.is_open(self, _key: Int, node: Node) -> Bool fails UnknownNode {
  @check_listed(node)
  @the_directory().is_open(node)
}

internal fn Tree.parent(self, _key: Int, node: Node) -> Node? fails UnknownNode {
  @check_listed(node)
  @the_directory().parent(node)
}

internal fn Tree.children(self, _key: Int, node: Node) -> List<Node> fails UnknownNode {
  @check_listed(node)
  @the_directory().children(node)
}

internal fn Tree.begin_move(edit self, _key: Int, branch: Node, to: Node) -> MoveTurn
    fails UnknownNode {
  @check_listed(branch)
  @check_listed(to)
  turn = @the_directory().begin_move(branch, to)
  if turn is :begun(move) and @kind is :desks(_) { @the_board().begin_move(move) }
  turn
}

internal fn Tree.begin_opening(edit self, _key: Int, parent: Node) -> OpeningTurn
    fails UnknownNode {
  @check_listed(parent)
  turn = @the_directory().begin_opening(parent)
  if turn is :begun(_) and @kind is :desks(_) { @the_board().add_node() }
  turn
}

internal fn Tree.begin_closing(edit self, _key: Int, top: Node) -> ClosingTurn fails UnknownNode {
  @check_listed(top)
  @the_directory().begin_closing(top)
}

internal fn Tree.end_closing(edit self, _key: Int, number: RevisionNumber, total: i128) {
  @the_directory().end_closing(number, total)
}

// The board shares the directory's lock, so with `threads` this one step is the whole rebooking.
internal fn Tree.begin_rebooking(
  edit self,
  _key: Int,
  from: Node,
  to: Node,
  amount: Int,
) -> RebookingTurn fails UnknownNode {
  @check_listed(from)
  @check_listed(to)
  if @the_directory().current_revision is some(earlier) { return :behind(earlier) }

  route = @the_directory().rebook(from, to, amount)
  match @kind {
    :counters => :begun(@the_directory().begin_rebooking(route, amount))
    :desks(_) => {
      @the_board().rebook(route, amount)
      :done
    }
  }
}

internal fn Tree.current_revision(self, _key: Int) -> Revision? {
  @the_directory().current_revision
}

internal fn Tree.end_revision(edit self, _key: Int, number: RevisionNumber) {
  @the_directory().end_revision(number)
}
