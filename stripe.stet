// Spreads a tree over separately locked stripes. Each of a stripe's methods, which are in steps/,
// is one step under one lock, and no caller ever holds two.
//
// A counter's key is its position in its stripe times `stripe_count`, plus the stripe's number. So
// a key that's passed as an operation's first argument picks the right stripe from a list of them.

part of tally

// The runtime has this many locks for a list, so in a longer one the stripes would share them.
internal const stripe_count = 256

// The root has a stripe to itself, so that its readers don't get in the way of reports.
const root_key = stripe_count - 1

// So does the directory, since listing a large branch takes a while.
internal const directory_key = stripe_count - 2

// And so does the progress of a large revision, which each of its helpers keeps asking for.
internal const progress_key = stripe_count - 3

// How many locks the other nodes are spread over. It's a prime, so that if every second node is
// busy, or every tenth, those still use all of the locks.
pub const lock_count = 251

// The caller named a node that isn't in this tree. A panic under a lock would end the whole
// process, so a step fails with this, and the call then panics.
internal data UnknownNode {}

// The step was for a counter, and this is the other kind of tree. Asking for the kind takes a lock,
// which is most of what a report or a quick total costs. So for speed, those try the counter
// without asking, and go to the desks if it fails with this. A field here would make reports 7%
// slower.
internal data HasDesks {}

// The step was for a desk, and this stripe has none. The tree has counters, or fewer threads.
internal data NoSuchDesk {}

// The node has closed, or is closing, and takes no more reports.
internal data Sealed {}

// Make a locked port from this type, and provide it with the list of stripes from `Plan.start`.
pub port type Tree {
  // Each stripe knows the tree's kind, and how many nodes its plan had at the start, so that a
  // report needs no other lock.
  internal readonly kind: Kind,
  internal readonly plan_size: Size,
  internal readonly counters: List<Counter> = [],
  internal readonly links: Links = Links.new(0),
  internal readonly desk: Desk? = none,
  internal readonly directory: Box<Directory>? = none,
  internal readonly board: Box<Board>? = none,
  internal readonly progress: Progress = Progress.new(),
}
  // Only a report changes what an exact read adds up.
  claim every method except [gather, add_counter, at, the_directory, the_desk, the_board] {
    @counters.size == old @counters.size
      and every at, counter in @counters { counter.own_count() == (old @counters)[at].own_count() }
  }
  // Flushing, settling, and closing or opening a link leave every total as it was.
  claim every method except [
    gather,
    receive,
    shift,
    add_counter,
    at,
    the_directory,
    the_desk,
    the_board,
  ] {
    @counters.size == old @counters.size
      and every at, counter in @counters { counter.count() == (old @counters)[at].count() }
  }

// Returns the key of the next free position under a lock.
internal fn deal_key(edit nodes_per_lock: [Size; lock_count], lock: Lock) -> Size {
  key = nodes_per_lock[lock] * stripe_count + lock
  nodes_per_lock[lock] += 1
  key
}
