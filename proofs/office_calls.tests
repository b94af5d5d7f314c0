import ../tally { Plan }

port Real = tally.Tree

// A u8 picks a node or a desk, modulo the number of them.
type Step = report(u8, u8, i8) | read_exactly(u8) | move(u8, u8)

// An Office copies its stripes for each quick total, so larger trees and longer runs are too slow.
type Parents = List<u8> where it.size <= 16
type Steps = List<Step> where it.size <= 40

const desks = 5

test "the proved calls give the real ones' totals" (parents: Parents, allowance: u8, steps: Steps) {
  var plan = Plan.new(), nodes: List<Node> = [tally.root]
  for parent in parents { nodes.push(plan.add(nodes[parent % nodes.size])) }

  var office = Office.start(plan, Int(allowance) * desks, desks)
  with Real = plan.start(Int(allowance) * desks, desks) {
    for step in steps {
      step_in_both(edit office, nodes, step)
      for node in nodes {
        expect tally.quick_total(Real, node) == office.quick_total(node)
      }
    }
  }
}

fn step_in_both(edit office: Office, nodes: [Node], step: Step) {
  match step {
    :report(desk, pick, amount) => {
      tally.report(Real, nodes[pick % nodes.size], amount, desk % desks)
      report(edit office, desk % desks, nodes[pick % nodes.size], amount)
    }
    :read_exactly(pick) => {
      top = nodes[pick % nodes.size]
      expect tally.exact_total(Real, top) == exact_total(edit office, top)
    }
    :move(a, b) => {
      (branch, new_parent) = (nodes[a % nodes.size], nodes[b % nodes.size])
      turn = office.begin_move(branch, new_parent)
      if turn is :begun(move) { finish_revision(edit office, move) }
      if turn is :refused {
        expect tally.move(Real, branch, new_parent) fails tally.BeneathItself {}
      } else {
        expect tally.move(Real, branch, new_parent) succeeds
      }
    }
  }
}
