// Spreads the counters over separately locked stripes. Each method here is one step under one lock,
// and no caller ever holds two.
//
// A counter's key is its position in its stripe times `stripe_count`, plus the stripe's number. So
// a key that's passed as an operation's first argument picks the right stripe from a list of them.

part of tally

// In a longer list, the runtime would have stripes share their locks.
const stripe_count = 128

// The root has a stripe to itself, so that its readers don't get in the way of reports.
const root_key = stripe_count - 1

// So does the directory, since listing a large branch takes a while.
const directory_key = stripe_count - 2

// How many locks the other nodes are spread over.
pub const lock_count = stripe_count - 2

// A key that came from the caller doesn't belong to any counter here.
internal data UnknownKey {}

// Make a locked port from this type, and provide it with the list of stripes from `Plan.start`.
pub port type Tree { counters: List<Counter> = [], directory: Directory? = none }

fn key_at(stripe: Size, position: Size) -> Size { position * stripe_count + stripe }

// Puts each counter where its key says. Keys in the same stripe have to come in order.
fn distribute(take counters: List<Counter>, keys: [Size], shape: Shape) -> List<Tree> {
  var stripes = List.filled_by(stripe_count, _ => Tree {})
  for i, counter in take counters { stripes[keys[i] % stripe_count].counters.push(counter) }
  stripes[directory_key].directory = Directory.new(shape, keys)
  stripes
}

fn Tree.at(self, key: Int) -> edit Counter { @counters[key / stripe_count] }

fn Tree.the_directory(self) -> edit Directory {
  @directory else panic("the stripes are as Plan.start made them")
}

// A panic under a lock would end the whole process, so a caller's mistake is a failure here.
fn Tree.check(self, key: Int) {
  if key / stripe_count >= @counters.size { fail UnknownKey {} }
}

internal fn Tree.gather(edit self, key: Int, amount: Int) -> Notice? fails UnknownKey {
  @check(key)
  @at(key).gather(amount)
}

internal fn Tree.total(self, key: Int) -> i128 fails UnknownKey {
  @check(key)
  @at(key).total()
}

internal fn Tree.receive(edit self, key: Int, notice: Notice) -> Delivery {
  @at(key).receive(notice)
}

internal fn Tree.settle(edit self, key: Int, version: Size) { @at(key).settle(version) }

// Also returns the sum of the node's own reports.
internal fn Tree.flush(edit self, key: Int) -> (i128, Notice?) {
  edit counter = @at(key)
  (counter.own_total(), counter.flush())
}

// The steps below are the directory's, and are called with its key.

internal fn Tree.branch(self, _key: Int, top: Node) -> List<Size> fails UnknownKey {
  if not @the_directory().has(top.number, top.key) { fail UnknownKey {} }
  @the_directory().branch(top.number)
}
