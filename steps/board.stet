// The board's steps. It shares the directory's stripe, so they're called with `directory_key`.

part of tally

fn Tree.the_board(self) -> edit Board { (@board else panic("a tree with desks has a board")).value }

internal fn Tree.posted_total(self, _key: Int, node: Node) -> i128 fails UnknownNode {
  @check_listed(node)
  if @the_directory().is_open(node) { @the_board().total(node) } else { 0 }
}

internal fn Tree.own_total(self, _key: Int, nodes: [Size]) -> i128 { @the_board().own_total(nodes) }

internal fn Tree.post(edit self, _key: Int, desk: Size, log: Logbook) {
  @the_board().post(desk, log)
}
