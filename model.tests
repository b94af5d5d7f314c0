// A plain version of the tree, written from the spec. It shares no code with the real one.

// Node 0 is the root. `counts` has what was reported at each node itself.
pub data Model { parents: List<Int?>, counts: List<i128>, closed: Set<Int> = Set() }

pub fn Model.new(take parents: List<Int?>) -> Model {
  Model { counts: List.filled(parents.size, i128(0)), parents }
}

pub fn Model.is_within(self, node: Int, branch: Int) -> Bool {
  node == branch or (@parents[node] is some(parent) and @is_within(parent, branch))
}

pub fn Model.total(self, branch: Int) -> i128 {
  var total: i128 = 0
  for node, count in @counts {
    if @is_within(node, branch) { total += count }
  }

  total
}

pub fn Model.is_open(self, node: Int) -> Bool { not @closed.has(node) }

// Returns the nearest open node above this one.
pub fn Model.parent(self, node: Int) -> Int? {
  parent = try @parents[node]
  if @is_open(parent) { parent } else { @parent(parent) }
}

pub fn Model.children(self, node: Int) -> List<Int> {
  List
    .filled_by(@parents.size, other => Int(other))
    .filter(other => @parents[other] == node and @is_open(other))
}

pub fn Model.report(edit self, node: Int, amount: i128) {
  @counts[
    if @is_open(node) { node } else { @parent(node) else panic("the root is open") }
  ] += amount
}

pub fn Model.rebook(edit self, from: Int, to: Int, amount: i128) {
  @report(from, -amount)
  @report(to, amount)
}

// Returns the branch's last total.
pub fn Model.close(edit self, branch: Int) -> i128 {
  total = @total(branch)
  for node in 0..@parents.size {
    if not @is_within(node, branch) { continue }
    @closed.add(node)
    @counts[node] = 0
  }

  @report(branch, total)
  total
}

pub fn Model.open(edit self, parent: Int) {
  @parents.push(parent)
  @counts.push(0)
}

// Returns false if the move is refused.
pub fn Model.move(edit self, branch: Int, new_parent: Int) -> Bool {
  if @is_within(new_parent, branch) { return false }
  @parents[branch] = new_parent
  true
}
