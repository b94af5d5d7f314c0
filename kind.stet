// There are two kinds of tree, which share a directory but keep their counts in different ways.

// A tree that's started without `threads` has a counter for each node, and with_counters.stet runs
// it. One that's started with them has a desk for each thread, and with_desks.stet runs it.
pub type Kind = counters | desks(DeskCount)

pub type DeskCount = Size where it > 0
