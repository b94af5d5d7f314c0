// What callers name a node by.

// A node's number in the shape, and the key of its counter. A plan that goes on growing gives out
// the same ones as its trees' openings do, so `opened_after` tells those nodes apart. It's 0 for a
// planned node, and otherwise the number of planned nodes in the tree that opened it.
pub type Node { internal number: Size, internal key: Size, internal opened_after: Size = 0 }

pub Node is Equal

// Returns the node that has this number and key, in a tree that started with `plan_size` nodes.
internal fn Node.new(number: Size, key: Size, plan_size: Size) -> Node {
  Node { number, key, opened_after: opened_after(number, plan_size) }
}

// Whether the node could be in a tree that started with this many.
internal fn Node.suits(self, plan_size: Size) -> Bool {
  @opened_after == opened_after(@number, plan_size)
}

fn opened_after(number: Size, plan_size: Size) -> Size {
  if number < plan_size { 0 } else { plan_size }
}
