// Makes generated calls on generated trees, one call at a time, beside the plain models.

import random
import ./city { Gloves }
import ./model { Model }
import ./plain { PlainTree }
import ./tally {
  Allowance, BeneathItself, Closed, IsRoot, Lock, Node, Plan, children_of, close, exact_total,
  is_open, move, open, parent_of, quick_total, rebook, report, root,
}

locked port Masks = tally.Tree

// A u8 picks a node, modulo the number of them.
type Step =
  | report_small(u8, i8)
  | report_any(u8, Int)
  | read_exactly(u8)
  | move(u8, u8)
  | open(u8)
  | close(u8)
  | rebook_small(u8, u8, i8)
  | rebook_any(u8, u8, Int)

// These leave the tree with the nodes and the shares that it started with.
type BasicStep = Step
  where it is :report_small(_, _) | :report_any(_, _) | :read_exactly(_) | :move(_, _)

data Planned { parent: u8, lock: Lock? }

// Also returns each node, and the number of its parent.
fn plan_of(planned: [Planned]) -> (Plan, List<Node>, List<Int?>) {
  var plan = Plan.new(), nodes: List<Node> = [root], parents: List<Int?> = [none]
  for Planned { parent, lock } in planned {
    parents.push(parent % nodes.size)
    nodes.push(plan.add(nodes[parent % nodes.size], lock))
  }

  (plan, nodes, parents)
}

test "the tree agrees with a plain one" (
  planned: List<Planned>,
  allowance: u8,
  steps: List<BasicStep>,
) {
  compare_with_model(planned, allowance, steps, threads: 0, numbers: 8)
}

test "a tree with threads agrees with a plain one" (
  planned: List<Planned>,
  allowance: u8,
  steps: List<BasicStep>,
) {
  compare_with_model(planned, Int(allowance) * 4, steps, threads: each(1, 3, 7), numbers: 8)
}

// The model looks at every pair of nodes after each step, so more than these would be too slow.
type Parents = List<u8> where it.size <= 24
type Steps = List<Step> where it.size <= 80

test "a tree that grows and shrinks agrees with a plain one" (
  parents: Parents,
  allowance: u8,
  steps: Steps,
) {
  planned = parents.map(parent => Planned { parent, lock: parent % 3 })
  threads = each(0, 3)
  compare_with_model(planned, Int(allowance) * (threads + 1), steps, threads, numbers: 4)
}

// The reports name `numbers` different threads, and sometimes none, however many the tree has.
fn compare_with_model(
  planned: [Planned],
  allowance: Allowance,
  steps: [Step],
  threads: Size,
  numbers: Size,
) {
  (plan, planned_nodes, parents) = plan_of(planned)
  var nodes = planned_nodes, model = Model.new(parents)
  with Gloves = plan.start(allowance, threads) {
    for turn, step in steps {
      thread: Size? = if turn % 5 == 4 { none } else { turn * 3 % numbers }
      step_in_both(edit nodes, edit model, step, thread)
      expect_agreement(nodes, model, allowance)
    }
  }
}

fn step_in_both(edit nodes: List<Node>, edit model: Model, step: Step, thread: Size?) {
  match step {
    :report_small(pick, amount) =>
      step_in_both(edit nodes, edit model, :report_any(pick, amount), thread)
    :report_any(pick, amount) => {
      report(Gloves, nodes[pick % nodes.size], amount, thread)
      model.report(pick % nodes.size, amount)
    }
    :rebook_small(a, b, amount) =>
      step_in_both(edit nodes, edit model, :rebook_any(a, b, amount), thread)
    :rebook_any(a, b, amount) => {
      grand_total = quick_total(Gloves, root)
      rebook(Gloves, nodes[a % nodes.size], nodes[b % nodes.size], amount)
      model.rebook(a % nodes.size, b % nodes.size, amount)
      expect quick_total(Gloves, root) == grand_total
    }
    :read_exactly(pick) => {
      top = pick % nodes.size
      expect exact_total(Gloves, nodes[top]) == model.total(top)
      for i, node in nodes {
        if model.is_within(i, top) { expect quick_total(Gloves, node) == model.total(i) }
      }
    }
    :move(a, b) => {
      (branch, to) = (a % nodes.size, b % nodes.size)
      grand_total = quick_total(Gloves, root)
      if not (model.is_open(branch) and model.is_open(to)) {
        expect move(Gloves, nodes[branch], nodes[to]) fails Closed {}
      } else if model.move(branch, to) {
        expect move(Gloves, nodes[branch], nodes[to]) succeeds
      } else {
        expect move(Gloves, nodes[branch], nodes[to]) fails BeneathItself {}
      }

      expect quick_total(Gloves, root) == grand_total
    }
    :open(pick) | :close(pick) if not model.is_open(pick % nodes.size) => {
      expect open(Gloves, nodes[pick % nodes.size]) fails Closed {}
      expect close(Gloves, nodes[pick % nodes.size]) fails Closed {}
    }
    :close(pick) if pick % nodes.size == 0 => expect close(Gloves, root) fails IsRoot {}
    :close(pick) => expect close(Gloves, nodes[pick % nodes.size]) == model.close(pick % nodes.size)
    :open(pick) => {
      model.open(pick % nodes.size)
      node = open(Gloves, nodes[pick % nodes.size])
      expect not nodes.has(node)
      nodes.push(node)
    }
  }
}

fn expect_agreement(nodes: [Node], model: Model, allowance: Allowance) {
  for i, node in nodes {
    expect is_open(Gloves, node) == model.is_open(i)
    expect (quick_total(Gloves, node) - model.total(i)).abs() <= allowance
    expect model.is_open(i) or quick_total(Gloves, node) == 0
    expect parent_of(Gloves, node) == model.parent(i).map(parent => nodes[parent])
    expect children_of(Gloves, node) == model.children(i).map(child => nodes[child])
  }
}

// The largest of these still leaves the allowance below within an Int.
type Unit = Int where 1 <= it <= 1 << 40

test "changes climb just as often whatever unit they're counted in" (
  planned: List<Planned>,
  eighths: u8,
  reports: List<(u8, i8)>,
  unit: Unit,
) {
  (plan, nodes, _) = plan_of(planned)
  threads = each(0, 1, 3)

  // Each thread's part and lag are then whole numbers, so they round the same way in any unit.
  allowance = Int(eighths) * 8 * max(threads, 1)
  with Gloves = plan.start(allowance, threads), Masks = plan.start(allowance * unit, threads) {
    for turn, (pick, amount) in reports {
      report(Gloves, nodes[pick % nodes.size], amount, turn % 3)
      report(Masks, nodes[pick % nodes.size], amount * unit, turn % 3)
    }

    expect Masks.post.calls.size == Gloves.post.calls.size
    expect Masks.receive.calls.size == Gloves.receive.calls.size
    for node in nodes {
      expect quick_total(Masks, node) == quick_total(Gloves, node) * unit
    }
  }
}

// Expects each quick total to be just what a plain combining tree's is, after each of the steps.
fn compare_quick_totals(planned: [Planned], allowance: Allowance, steps: [Step]) {
  (plan, nodes, parents) = plan_of(planned)
  var plain = PlainTree.new(parents, allowance)
  with Gloves = plan.start(allowance) {
    for step in steps {
      step_beside_plain(nodes, edit plain, step)
      for i, node in nodes { expect quick_total(Gloves, node) == plain.quick_total(i) }
    }
  }
}

fn step_beside_plain(nodes: [Node], edit plain: PlainTree, step: Step) {
  match step {
    :report_small(pick, amount) => step_beside_plain(nodes, edit plain, :report_any(pick, amount))
    :report_any(pick, amount) => {
      report(Gloves, nodes[pick % nodes.size], amount)
      plain.report(pick % nodes.size, amount)
    }
    :read_exactly(pick) => {
      plain.flush(pick % nodes.size)
      expect exact_total(Gloves, nodes[pick % nodes.size]) == plain.quick_total(pick % nodes.size)
    }
    :move(a, b) => {
      move(Gloves, nodes[a % nodes.size], nodes[b % nodes.size]) catch _ { return }
      plain.move(a % nodes.size, b % nodes.size)
    }
    else => panic("a plain combining tree only takes basic steps")
  }
}

test "changes climb just when a plain combining tree's do" (
  planned: List<Planned>,
  allowance: u16,
  steps: List<BasicStep>,
) {
  compare_quick_totals(planned, allowance, steps)
}

test "changes climb as a plain tree's do in a city of 5 districts, 25 clinics and 225 rooms" {
  parents =
    List.filled(5, 0) + List.filled_by(25, i => 1 + i / 5) + List.filled_by(225, i => 6 + i / 9)
  var rng = random.new(1)
  steps = List.filled_by(1_000, _ => match rng.below(50) {
    0 => Step.move(u8(rng.between(6, 30)), u8(rng.between(1, 5)))
    1 => Step.read_exactly(u8(rng.below(31)))
    else => Step.report_any(u8(rng.between(31, 255)), rng.between(-3, 10))
  })

  compare_quick_totals(
    parents.map(parent => Planned { parent: u8(parent), lock: none }),
    2_500,
    steps,
  )
}
