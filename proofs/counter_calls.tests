import ../tally { Plan }

port Real = tally.Tree

// A u8 picks a node, modulo the number of them. Nodes share three locks, so slots get reused.
type Step =
  | report(u8, i8)
  | read_exactly(u8)
  | move(u8, u8)
  | open(u8)
  | close(u8)
  | rebook(u8, u8, i8)

test "the proved calls do just what the real ones do" (
  parents: List<u8>,
  allowance: u8,
  steps: List<Step>,
) {
  var plan = Plan.new(), nodes: List<Node> = [tally.root]
  for parent in parents {
    nodes.push(plan.add(nodes[parent % nodes.size], lock: parent % 3))
  }

  var proved = Counters.start(plan, allowance)
  with Real = plan.start(allowance) {
    for step in steps {
      step_in_both(edit proved, edit nodes, step)
      for node in nodes {
        stripe = proved.stripes[node.key % tally.stripe_count]
        expect Real.total(node.key, node) == stripe.total(node.key, node)
        expect Real.notice(node.key) is none and stripe.notice(node.key) is none
        expect node == tally.root or Real.attachment(node.key) == stripe.attachment(node.key)
      }
    }
  }
}

fn step_in_both(edit proved: Counters, edit nodes: List<Node>, step: Step) {
  match step {
    :report(pick, amount) => {
      tally.report(Real, nodes[pick % nodes.size], amount)
      var node = nodes[pick % nodes.size]
      if not tally.is_open(Real, node) { node = tally.parent_of(Real, node) else panic("no heir") }
      report(edit proved, node, amount)
    }
    :rebook(a, b, amount) => {
      (from, to) = (nodes[a % nodes.size], nodes[b % nodes.size])
      tally.rebook(Real, from, to, amount)
      proved.rebook(from, to, amount)
    }
    :read_exactly(pick) => {
      top = nodes[pick % nodes.size]
      expect tally.exact_total(Real, top) == exact_total(edit proved, top)
    }
    :move(a, b) => {
      (branch, new_parent) = (nodes[a % nodes.size], nodes[b % nodes.size])
      if proved.move(branch, new_parent) {
        expect tally.move(Real, branch, new_parent) succeeds
      } else if tally.is_open(Real, branch) and tally.is_open(Real, new_parent) {
        expect tally.move(Real, branch, new_parent) fails tally.BeneathItself {}
      } else {
        expect tally.move(Real, branch, new_parent) fails tally.Closed {}
      }
    }
    :open(pick) => {
      parent = nodes[pick % nodes.size]
      if open(edit proved, parent) is some(node) {
        expect tally.open(Real, parent) == node
        nodes.push(node)
      } else {
        expect tally.open(Real, parent) fails tally.Closed {}
      }
    }
    :close(pick) => {
      top = nodes[pick % nodes.size]
      if top == tally.root { return }
      if close(edit proved, top) is some(total) {
        expect tally.close(Real, top) == total
      } else {
        expect tally.close(Real, top) fails tally.Closed {}
      }
    }
  }
}
