// Goes on adding to a plan after trees have started from it.

import runtime
import sim
import tasks
import ./tally { Node, Plan, exact_total, open, report, root }

locked port Gloves = tally.Tree
locked port Masks = tally.Tree
locked port Gowns = tally.Tree

// Each place in a call where a node can be named.
type Use =
  | report
  | numbered_report
  | rebook_from
  | rebook_to
  | rebook_from_and_to
  | quick_total
  | exact_total
  | move
  | move_beneath
  | open_beneath
  | close
  | is_open
  | parent_of
  | children_of

fn use_node(use: Use, node: Node, other: Node, amount: Int) {
  match use {
    :report => report(Gloves, node, amount)
    :numbered_report => report(Gloves, node, amount, thread: 1)
    :rebook_from => tally.rebook(Gloves, node, other, amount)
    :rebook_to => tally.rebook(Gloves, other, node, amount)
    :rebook_from_and_to => tally.rebook(Gloves, node, node, amount)
    :quick_total => _ = tally.quick_total(Gloves, node)
    :exact_total => _ = exact_total(Gloves, node)
    :move => tally.move(Gloves, node, other)
    :move_beneath => tally.move(Gloves, other, node)
    :open_beneath => _ = open(Gloves, node)
    :close => _ = tally.close(Gloves, node)
    :is_open => _ = tally.is_open(Gloves, node)
    :parent_of => _ = tally.parent_of(Gloves, node)
    :children_of => _ = tally.children_of(Gloves, node)
  }
}

// `other` is a node that the tree does have, for the calls that name two.
fn expect_unknown(node: Node, other: Node, amount: Int = 7) {
  sim.allow_panics(Use.all.size)
  for use in Use.all {
    expect tasks.isolated(() => use_node(use, node, other, amount)) fails tasks.StopReport { .. }
    expect runtime.last_stop()?.message == "the node isn't in this tree"
  }
}

test "a node that isn't in the tree stops only its caller, even if the amount is 0" {
  var plan = Plan.new()
  known = if each(true, false) { plan.add(root) } else { root }
  with Gloves = plan.start(0, threads: each(0, 2, 4)) {
    expect_unknown(plan.add(root), other: known, amount: each(0, 5))

    report(Gloves, known, 5)
    annex = open(Gloves, root)
    tally.rebook(Gloves, known, annex, 2)
    expect tally.close(Gloves, annex) == 2 and exact_total(Gloves, root) == 5
  }
}

type Timing = before_the_opening | after_the_opening | after_the_closing

test "a room that's planned after a tree has started isn't taken for one that the tree opened" {
  var plan = Plan.new()
  north = plan.add(root)
  south = plan.add(root)
  timing = each(Timing.all)
  with Gloves = plan.start(100, threads: each(0, 4)) {
    early: Node? = if timing is :before_the_opening { plan.add(south) } else { none }
    annex = open(Gloves, north)
    if timing is :after_the_closing { _ = tally.close(Gloves, annex) }
    room = early else plan.add(south)

    expect room != annex
    expect_unknown(room, other: south)
    expect [north, south, root].all(top => exact_total(Gloves, top) == 0)
    expect tally.is_open(Gloves, annex) == (timing is not :after_the_closing)
  }
}

test "trees that start after the plan has grown have its new room, and open equal nodes" {
  var plan = Plan.new()
  north = plan.add(root)
  south = plan.add(root)
  threads = each(0, 4)
  with Gloves = plan.start(100, threads) {
    annex = open(Gloves, north)
    room = plan.add(south)
    with Masks = plan.start(100, threads), Gowns = plan.start(100, threads) {
      report(Masks, room, 7)
      report(Gloves, annex, 5)
      expect [north, south].map(top => exact_total(Gloves, top)) == [5, 0]
      expect [north, south].map(top => exact_total(Masks, top)) == [0, 7]

      opened = open(Masks, north)
      expect open(Gowns, north) == opened and opened != room
    }
  }
}

// What makes a node the one that it is. Plans and openings are both counted from 0.
type Identity = planned(Int) | opened(plan_size: Int, openings_before: Int)

// Every node that has been made, whether by the plan or by a tree.
type Made { nodes: List<(Node, Identity)> = [(root, Identity.planned(0))] }

fn Made.planned(self) -> List<Node> {
  @nodes.filter_map(((node, identity)) => if identity is :planned(_) { node } else { none })
}

// A u8 picks a parent, modulo the number of planned nodes.
data Addition { parent: u8, lock: u8? }

fn Made.add(edit self, edit plan: Plan, addition: Addition) {
  planned = @planned()
  lock = addition.lock.map(pick => tally.Lock(pick % 8))
  @nodes.push((plan.add(planned[addition.parent % planned.size], lock), :planned(planned.size)))
}

type Step = add(Addition) | open_in_gloves | open_and_close_in_gloves | open_in_masks
type Additions = List<Addition> where it.size <= 3
type Steps = List<Step> where it.size <= 8

test "a tree knows just the nodes that were planned before it started, and those that it opened" (
  before: Additions,
  between: Additions,
  are_gloves_first: Bool,
  steps: Steps,
) {
  var plan = Plan.new(), made = Made {}
  for addition in before { made.add(edit plan, addition) }
  early = (copy plan, made.nodes.size)
  for addition in between { made.add(edit plan, addition) }
  late = (copy plan, made.nodes.size)

  (gloves_plan, gloves_size) = if are_gloves_first { early } else { late }
  (masks_plan, masks_size) = if are_gloves_first { late } else { early }
  with Gloves = gloves_plan.start(100, threads: each(0, 2)), Masks = masks_plan.start(100) {
    var in_gloves = 0, in_masks = 0
    for step in steps {
      match step {
        :add(addition) => made.add(edit plan, addition)
        :open_in_masks => {
          made.nodes.push((open(Masks, root), :opened(masks_size, in_masks)))
          in_masks += 1
        }
        :open_in_gloves | :open_and_close_in_gloves => {
          node = open(Gloves, root)
          if step is :open_and_close_in_gloves { _ = tally.close(Gloves, node) }
          made.nodes.push((node, :opened(gloves_size, in_gloves)))
          in_gloves += 1
        }
      }
    }

    var reported = 0
    for (node, identity) in made.nodes {
      for (other, others_identity) in made.nodes {
        expect (node == other) == (identity == others_identity)
      }

      is_in_gloves = match identity {
        :planned(number) => number < gloves_size
        :opened(plan_size, number) => plan_size == gloves_size and number < in_gloves
      }

      if is_in_gloves {
        report(Gloves, node, 1, thread: 1)
        reported += 1
      } else {
        expect_unknown(node, other: root)
      }

      if identity is :opened(_, _) { expect_no_place_in(plan, node) }
    }

    expect exact_total(Gloves, root) == reported
  }
}

fn expect_no_place_in(plan: Plan, opened: Node) {
  sim.allow_panics(1)
  expect tasks.isolated(() => {
    var grown = copy plan
    grown.add(opened)
  }) fails tasks.StopReport { .. }
}
