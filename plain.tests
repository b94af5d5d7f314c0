// A plain combining tree for one thread, written from the rules in NOTES.md. It shares no code with
// the real one, and says just what each quick total should be.

data Place {
  parent: Int?,
  children: List<Int> = [],
  share: Int = 0,
  held: i128 = 0,
  total: i128 = 0,
}

// Node 0 is the root, and parents come before their children.
pub type PlainTree { places: List<Place> }

pub fn PlainTree.new(parents: [Int?], allowance: Int) -> PlainTree {
  var tree = PlainTree { places: parents.map(parent => Place { parent }) }
  for node, parent in parents {
    if parent is some(above) { tree.places[above].children.push(node) }
  }

  weights = List.filled_by(parents.size, node => tree.branch(node).size.isqrt())
  for node in 1..parents.size {
    tree.places[node].share = Int(i128(allowance) * weights[node] / weights[1..].sum())
  }

  tree
}

pub fn PlainTree.report(edit self, node: Int, amount: i128) {
  edit place = @places[node]
  place.total += amount
  place.held += amount
  if place.held.abs() > place.share { @pass_up(node) }
}

pub fn PlainTree.quick_total(self, node: Int) -> i128 { @places[node].total }

pub fn PlainTree.flush(edit self, top: Int) {
  for node in @branch(top).reversed() { @pass_up(node) }
}

// The new parent mustn't be in the branch.
pub fn PlainTree.move(edit self, branch: Int, new_parent: Int) {
  old_parent = @places[branch].parent else panic("the root never moves")
  if old_parent == new_parent { return }

  passed = @places[branch].total - @places[branch].held
  @add_up_from(old_parent, -passed)
  @add_up_from(new_parent, passed)
  @places[old_parent].children.retain(child => child != branch)
  @places[new_parent].children.push(branch)
  @places[branch].parent = new_parent
}

fn PlainTree.pass_up(edit self, node: Int) {
  held = replace(edit @places[node].held, 0)
  if @places[node].parent is some(parent) { @report(parent, held) }
}

fn PlainTree.add_up_from(edit self, node: Int, amount: i128) {
  @places[node].total += amount
  if @places[node].parent is some(parent) { @add_up_from(parent, amount) }
}

// Lists a level at a time.
fn PlainTree.branch(self, top: Int) -> List<Int> {
  var nodes = List<Int>(), level: List<Int> = [top]
  while not level.is_empty() {
    nodes.extend(level)
    level = level.flat_map(node => @places[node].children)
  }

  nodes
}
