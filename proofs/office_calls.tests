import ../tally { Plan }

port Real = tally.Tree

// A u8 picks a node or a desk, modulo the number of them.
type Step =
  | report(u8, u8, i8)
  | read_exactly(u8)
  | move(u8, u8)
  | open(u8)
  | close(u8)
  | rebook(u8, u8, i8)

// An Office copies its stripes for each quick total, so larger trees and longer runs are too slow.
type Parents = List<u8> where it.size <= 16
type Steps = List<Step> where it.size <= 40

const desks = 5

test "the proved calls give the real ones' totals" (parents: Parents, allowance: u8, steps: Steps) {
  var plan = Plan.new(), nodes: List<Node> = [tally.root]
  for parent in parents { nodes.push(plan.add(nodes[parent % nodes.size])) }

  var office = Office.start(plan, Int(allowance) * desks, desks)
  with Real = plan.start(Int(allowance) * desks, desks) {
    for step in steps {
      step_in_both(edit office, edit nodes, step)
      for node in nodes {
        expect tally.quick_total(Real, node) == office.quick_total(node)
      }
    }
  }
}

fn step_in_both(edit office: Office, edit nodes: List<Node>, step: Step) {
  match step {
    :report(desk, pick, amount) => {
      node = nodes[pick % nodes.size]
      tally.report(Real, node, amount, desk % desks)
      report(edit office, desk % desks, node, amount) catch Sealed {} {
        report(edit office, desk % desks, tally.parent_of(Real, node) else panic("no heir"), amount)
      }
    }
    :rebook(a, b, amount) => {
      (from, to) = (nodes[a % nodes.size], nodes[b % nodes.size])
      tally.rebook(Real, from, to, amount)
      expect office.begin_rebooking(from, to, amount) is :done
    }
    :read_exactly(pick) => {
      top = nodes[pick % nodes.size]
      expect tally.exact_total(Real, top) == exact_total(edit office, top)
    }
    :move(a, b) => {
      (branch, new_parent) = (nodes[a % nodes.size], nodes[b % nodes.size])
      turn = office.begin_move(branch, new_parent)
      if turn is :begun(move) { finish_revision(edit office, :move(move)) }
      match turn {
        :refused => expect tally.move(Real, branch, new_parent) fails tally.BeneathItself {}
        :closed => expect tally.move(Real, branch, new_parent) fails tally.Closed {}
        else => expect tally.move(Real, branch, new_parent) succeeds
      }
    }
    :open(pick) => {
      parent = nodes[pick % nodes.size]
      match office.begin_opening(parent) {
        :closed => expect tally.open(Real, parent) fails tally.Closed {}
        :behind(division) => {
          finish_revision(edit office, division)
          step_in_both(edit office, edit nodes, step)
        }
        :begun(opening) => {
          finish_revision(edit office, :opening(opening))
          expect tally.open(Real, parent) == opening.node
          nodes.push(opening.node)
        }
      }
    }
    :close(pick) => {
      top = nodes[pick % nodes.size]
      if top == tally.root { return }
      :begun(closing) = office.begin_closing(top) else {
        expect tally.close(Real, top) fails tally.Closed {}
        return
      }

      expect tally.close(Real, top) == finish_closing(edit office, closing)
      if office.current_revision() is some(division) { finish_revision(edit office, division) }
    }
  }
}
