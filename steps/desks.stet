// A desk's steps, which are called with its `desk_key`.

part of tally

fn Tree.the_desk(self) -> edit Desk { @desk else panic("the tree's kind counts its desks") }

// Returns whether the log has to be posted.
internal fn Tree.report_at_desk(edit self, _key: Int, node: Node, amount: Int) -> Bool
    fails NoSuchDesk | UnknownNode | Sealed {
  edit desk = @desk else fail NoSuchDesk {}
  if node.number >= desk.size() or not node.suits(@plan_size) { fail UnknownNode {} }
  if desk.is_sealed(node.number) { fail Sealed {} }
  desk.report(node.number, amount)
  desk.has_news()
}

internal fn Tree.news(edit self, _key: Int) -> Logbook? { @the_desk().news() }

internal fn Tree.request_flush(edit self, _key: Int, nodes: [Size]) {
  @the_desk().request_flush(nodes)
}

internal fn Tree.revise_desk(edit self, _key: Int, revision: Revision) {
  edit desk = @the_desk()
  match revision {
    :move(move) => desk.relink(move.number, move.branch.number, move.new_parent.number)
    :opening(opening) => desk.add_cell(opening.number, opening.parent.number, opening.share)
    :closing(closing) => desk.seal(closing.number, closing.branch.nodes)
    :division(division) => desk.redivide(division)
    :rebooking(_) => panic("a tree with desks rebooks in one step")
  }
}

internal fn Tree.settle_desk(edit self, _key: Int, end: Size) { @the_desk().settle(end) }
