// Spreads the counters over separately locked stripes. Each method here is one step under one lock,
// and no caller ever holds two.
//
// A counter's key is its position in its stripe times `stripe_count`, plus the stripe's number. So
// a key that's passed as an operation's first argument picks the right stripe from a list of them.

part of tally

// The runtime has this many locks for a list, so in a longer one the stripes would share them.
internal const stripe_count = 256

// The root has a stripe to itself, so that its readers don't get in the way of reports.
const root_key = stripe_count - 1

// So does the directory, since listing a large branch takes a while.
internal const directory_key = stripe_count - 2

// And so does the progress of a large revision, which each of its helpers keeps asking for.
internal const progress_key = stripe_count - 3

// How many locks the other nodes are spread over. It's a prime, so that if every second node is
// busy, or every tenth, those still use all of the locks.
pub const lock_count = 251

// This stripe has nothing for the node or the thread that the caller named.
internal data UnknownKey {}

// The node has closed, or is closing, and takes no more reports.
internal data Sealed {}

// Make a locked port from this type, and provide it with the list of stripes from `Plan.start`.
pub port type Tree {
  // How many nodes the plan had at the start. Each stripe knows, so a report needs no other lock.
  internal readonly plan_size: Size,
  internal readonly counters: List<Counter> = [],
  internal readonly links: Links = Links.new(0),
  internal readonly desk: Desk? = none,
  internal readonly directory: Box<Directory>? = none,
  internal readonly board: Box<Board>? = none,
  progress: Progress = Progress.new(),
}
  // Only a report changes what an exact read adds up.
  claim every method except [gather, add_counter, at, the_directory, the_desk, the_board] {
    @counters.size == old @counters.size
      and every at, counter in @counters { counter.own_count() == (old @counters)[at].own_count() }
  }
  // Flushing, settling, and closing or opening a link leave every total as it was.
  claim every method except [
    gather,
    receive,
    shift,
    add_counter,
    at,
    the_directory,
    the_desk,
    the_board,
  ] {
    @counters.size == old @counters.size
      and every at, counter in @counters { counter.count() == (old @counters)[at].count() }
  }

// What came of delivering a notice. It's `passed_on` if the parent has its own to be carried.
internal type Delivery = absorbed | passed_on(Notice) | link_closed

// Returns the key of the next free position under a lock.
internal fn deal_key(edit nodes_per_lock: [Size; lock_count], lock: Lock) -> Size {
  key = nodes_per_lock[lock] * stripe_count + lock
  nodes_per_lock[lock] += 1
  key
}

// Makes each node's counter, in the place that its key names.
fn make_counters(shape: Shape, keys: [Size], allowance: Allowance) -> List<Tree> {
  proved require keys.size == shape.size() and are_dealt_out(keys)
  claim every node, share in shares.divide(allowance, shape) {
    is_new_counter(result, keys[node], share)
  }

  claim every at, stripe in result { stripe.counters.size == count_in(keys, at) }
  claim are_linked(result, keys, shape.outline, keys.size)
  claim result.size == stripe_count and every stripe in result { stripe.is_unused(keys.size) }

  var stripes = empty_stripes(shape, keys)
  divided = shares.divide(allowance, shape)
  for node, share in divided {
    invariant stripes.size == stripe_count
      and every stripe in stripes { stripe.is_unused(keys.size) }
    invariant every at, stripe in stripes { stripe.counters.size == count_in(keys[..node], at) }
    invariant every done in 0..node { is_new_counter(stripes, keys[done], divided[done]) }
    invariant are_linked(stripes, keys, shape.outline, node)

    var uplink: Uplink? = none
    if shape.parent(node) is some(above) {
      parent = keys[above]
      uplink = Uplink { parent, slot: stripes[parent % stripe_count].links.add() }
    }

    stripes[keys[node] % stripe_count].counters.push(Counter.new(share, uplink))
  }

  stripes
}

// Gives each stripe the room that it will need, and some for openings. Each thread has its own
// heap, so lists that many threads had grown would leave their old memory unused.
fn empty_stripes(shape: Shape, keys: [Size]) -> List<Tree> {
  claim result.size == stripe_count
  claim every stripe in result { stripe.counters.is_empty() and stripe.is_unused(keys.size) }

  var counter_counts = [Size(0); stripe_count], link_counts = [Size(0); stripe_count]
  for node, key in keys {
    counter_counts[key % stripe_count] += 1
    if shape.parent(node) is some(parent) { link_counts[keys[parent] % stripe_count] += 1 }
  }

  List.filled_by(stripe_count, stripe => {
    var counters = List<Counter>()
    counters.reserve(counter_counts[stripe] + counter_counts[stripe] / 64)
    Tree { plan_size: keys.size, counters, links: Links.new(link_counts[stripe]) }
  })
}

fn Tree.at(self, key: Int) -> edit Counter { @counters[key / stripe_count] }

fn Tree.the_directory(self) -> edit Directory {
  (@directory else panic("the stripes are as Plan.start made them")).value
}

// A panic under a lock would end the whole process, so a caller's mistake is a failure here.
fn Tree.check(self, key: Int, node: Node) {
  if key / stripe_count >= @counters.size or not node.suits(@plan_size) { fail UnknownKey {} }
}

internal fn Tree.gather(edit self, key: Int, node: Node, amount: Int) -> Notice?
    fails UnknownKey | Sealed {
  claim @counters.size == old @counters.size and every at, counter in @counters {
    counter.own_count()
      == (old @counters)[at].own_count()
        + if succeeds and at == key / stripe_count { amount } else { 0 }
  }

  @check(key, node)
  edit counter = @at(key)
  if counter.is_sealed() { fail Sealed {} }
  counter.gather(amount)
}

// Also returns whether the node is sealed.
internal fn Tree.total(self, key: Int, node: Node) -> (i128, Bool) fails UnknownKey {
  @check(key, node)
  counter = @at(key)
  (counter.total(), counter.is_sealed())
}

internal fn Tree.receive(edit self, key: Int, notice: Notice) -> Delivery {
  change = @links.accept(notice) else return :link_closed
  if @at(key).receive(change) is some(next) { :passed_on(next) } else { :absorbed }
}

internal fn Tree.settle(edit self, key: Int, version: Size) { @at(key).settle(version) }

// Also returns the sum of the node's own reports.
internal fn Tree.flush(edit self, key: Int) -> (i128, Notice?) {
  claim result.0 == @counters[key / stripe_count].own_count()

  edit counter = @at(key)
  (counter.own_total(), counter.flush())
}

internal fn Tree.notice(self, key: Int) -> Notice? { @at(key).notice() }

// Returns the uplink of a branch that's moving, and what has been shifted into its total.
internal fn Tree.attachment(self, key: Int) -> (Uplink, i128) {
  counter = @at(key)
  (counter.uplink else panic("the root never moves"), counter.shifted)
}

internal fn Tree.close_link(
  edit self,
  _key: Int,
  move: RevisionNumber,
  uplink: Uplink,
) -> Snapshot? {
  @links.close(move, uplink)
}

internal fn Tree.shift(edit self, key: Int, revision: RevisionNumber, amount: i128) {
  @at(key).shift(revision, amount)
}

internal fn Tree.open_link(
  edit self,
  _key: Int,
  revision: RevisionNumber,
  latest: Snapshot,
) -> Size? {
  @links.open(revision, latest)
}

internal fn Tree.redirect(edit self, key: Int, uplink: Uplink) { @at(key).redirect(uplink) }

internal fn Tree.lower_share(
  edit self,
  key: Int,
  revision: RevisionNumber,
  share: Allowance,
) -> Notice? {
  @at(key).lower_share(revision, share)
}

internal fn Tree.raise_share(edit self, key: Int, revision: RevisionNumber, share: Allowance) {
  @at(key).raise_share(revision, share)
}

// Also returns the sum of the node's own reports, which is now final.
internal fn Tree.seal(edit self, key: Int, revision: RevisionNumber) -> (i128, Notice?) {
  claim result.0 == @counters[key / stripe_count].own_count()

  edit counter = @at(key)
  (counter.own_total(), counter.seal(revision))
}

// Several threads may make this step, but only the first has any effect.
internal fn Tree.add_counter(edit self, key: Int, share: Allowance, uplink: Uplink) {
  claim @counters
    == if key / stripe_count == old @counters.size {
      old @counters + [Counter.new(share, uplink)]
    } else {
      old @counters
    }

  if key / stripe_count == @counters.size { @counters.push(Counter.new(share, uplink)) }
}

// The steps below are the directory's, and are called with its key.

fn Tree.check_listed(self, node: Node) {
  if not @the_directory().has(node) { fail UnknownKey {} }
}

// A branch's nodes, as they're known to whatever keeps this tree's counts.
internal type Listing = counter_keys(List<Size>) | desk_numbers(List<Size>)

// Also returns the sum of those nodes' adjustments.
internal fn Tree.branch(self, _key: Int, top: Node) -> (Listing, i128) fails UnknownKey {
  @check_listed(top)
  Branch { nodes, adjustment } = take @the_directory().branch(top)
  if @board is none {
    return (:counter_keys(@the_directory().keys_of(nodes)), adjustment)
  }

  (:desk_numbers(nodes), adjustment)
}

internal fn Tree.is_open(self, _key: Int, node: Node) -> Bool fails UnknownKey {
  @check_listed(node)
  @the_directory().is_open(node)
}

internal fn Tree.parent(self, _key: Int, node: Node) -> Node? fails UnknownKey {
  @check_listed(node)
  @the_directory().parent(node)
}

internal fn Tree.children(self, _key: Int, node: Node) -> List<Node> fails UnknownKey {
  @check_listed(node)
  @the_directory().children(node)
}

internal fn Tree.begin_move(edit self, _key: Int, branch: Node, to: Node) -> MoveTurn
    fails UnknownKey {
  @check_listed(branch)
  @check_listed(to)
  turn = @the_directory().begin_move(branch, to)
  if turn is :begun(move) and @board is not none { @the_board().begin_move(move) }
  turn
}

internal fn Tree.begin_opening(edit self, _key: Int, parent: Node) -> OpeningTurn fails UnknownKey {
  @check_listed(parent)
  turn = @the_directory().begin_opening(parent)
  if turn is :begun(_) and @board is not none { @the_board().add_node() }
  turn
}

internal fn Tree.begin_closing(edit self, _key: Int, top: Node) -> ClosingTurn fails UnknownKey {
  @check_listed(top)
  @the_directory().begin_closing(top)
}

internal fn Tree.end_closing(edit self, _key: Int, number: RevisionNumber, total: i128) {
  @the_directory().end_closing(number, total)
}

// The board shares the directory's lock, so with `threads` this one step is the whole rebooking.
internal fn Tree.begin_rebooking(
  edit self,
  _key: Int,
  from: Node,
  to: Node,
  amount: Int,
) -> RebookingTurn fails UnknownKey {
  @check_listed(from)
  @check_listed(to)
  if @the_directory().current_revision is some(earlier) { return :behind(earlier) }

  route = @the_directory().rebook(from, to, amount)
  if @board is none {
    return :begun(@the_directory().begin_rebooking(route, amount))
  }

  @the_board().rebook(route, amount)
  :done
}

internal fn Tree.current_revision(self, _key: Int) -> Revision? {
  @the_directory().current_revision
}

internal fn Tree.end_revision(edit self, _key: Int, number: RevisionNumber) {
  @the_directory().end_revision(number)
}

// These are called with the key of the progress.

internal fn Tree.next_part(edit self, _key: Int, round: Round) -> Size? {
  @progress.next_part(round)
}

internal fn Tree.finish_part(edit self, _key: Int, round: Round, part: Size, sum: i128) {
  @progress.finish_part(round, part, sum)
}

internal fn Tree.sum_of(self, _key: Int, round: Round) -> i128? { @progress.sum_of(round) }
