// The entries that a desk has for the board, until they're known to have arrived.
//
// Any number of threads may be posting a desk's log at once, and each needs all of it, since the
// others may stop. So a long run of entries is frozen, and their copies share it.

import ./revision { RevisionNumber }

// A change to what the board has for a node. `after_revision` is the last one that the desk had
// made.
pub data Entry { node: Size, passed: i128, own: i128, after_revision: RevisionNumber }

// What some entries add to a node's total, and to the sum of its own reports.
pub spec fn passed_in(entries: [Entry], node: Int) -> Int {
  entries.sum(entry => if entry.node == node { entry.passed } else { 0 })
}

pub spec fn own_in(entries: [Entry], node: Int) -> Int {
  entries.sum(entry => if entry.node == node { entry.own } else { 0 })
}

// A desk's entries are numbered from 0, and `first` is the number of the first of these.
pub data Batch { first: Size = 0, entries: List<Entry> = [] }

pub fn Batch.end(self) -> Size { @first + @entries.size }

// Entries that were frozen together, up to number `end`. They're in small batches, since freezing
// each run as one large block nearly doubled the memory of bench/city.stet. They have one pointer
// among them, so that a crowd's copies of a long log stay cheap.
pub data Run { batches: List<Batch>, end: Size }

const batch_size = 32

// Has the entries from number `first` on, which are in the `frozen` runs and then the `rest`. A
// frozen run may begin with earlier ones.
pub type Logbook {
  pub readonly first: Size = 0,
  pub readonly frozen: List<Frozen<Run>> = [],
  pub readonly rest: Batch = Batch {},
  pub readonly entries: ProofOnly<List<Entry>> = proof_only([]),
}
  claim @rest.first + @rest.entries.size == @first + @entries.size
  claim @rest.is_part_of(@first, @entries)
  claim every run in @frozen {
    every batch in run.batches { batch.is_part_of(@first, @entries) }
  }

// Whether the batch agrees with these entries, from number `first` on, and doesn't go beyond them.
pub spec fn Batch.is_part_of(self, first: Int, entries: [Entry]) -> Bool {
  @first + @entries.size <= first + entries.size
    and every at, entry in @entries { @first + at < first or entries[@first + at - first] == entry }
}

// Up to this many entries are cheaper to copy than to share.
const most_to_copy = 32

pub fn Logbook.new() -> Logbook {
  claim result.first == 0 and result.entries.is_empty()

  Logbook {}
}

pub fn Logbook.end(self) -> Size {
  claim result == @first + @entries.size

  @rest.end()
}

pub fn Logbook.is_empty(self) -> Bool {
  claim result == @entries.is_empty()

  @end() == @first
}

// Whether this is a copy of the log, or none if that's empty.
pub spec fn Logbook.is_news(self, news: Logbook?) -> Bool {
  if @entries.is_empty() { news is none } else { news == self }
}

pub fn Logbook.push(edit self, entry: Entry) {
  claim @first == old @first and @entries == old @entries + [entry]

  @rest.entries.push(entry)
  @entries = proof_only(@entries + [entry])
}

// Returns a copy, which costs little however many entries it has.
pub fn Logbook.share(edit self) -> Logbook {
  claim result == self and @first == old @first and @entries == old @entries

  if @rest.entries.size > most_to_copy {
    // The rest keeps its buffer. New ones of many sizes doubled the memory used.
    @frozen.push(Frozen.of(@rest.to_run()))
    @rest.first = @rest.end()
    @rest.entries.clear()
  }

  self
}

fn Batch.to_run(self) -> Run {
  claim every batch in result.batches {
    batch.first >= @first and batch.is_part_of(@first, @entries)
  }

  var batches = List<Batch>()
  batches.reserve(@entries.size.ceil_div(batch_size))
  for start in 0..@entries.size by batch_size {
    entries = copy @entries[start..min(start + batch_size, @entries.size)]
    batches.push(Batch { first: @first + start, entries })
  }

  Run { batches, end: @end() }
}

// Drops the entries that are numbered below `end`.
pub fn Logbook.settle(edit self, end: Size) {
  claim @first == max(end, old @first) and @first - old @first <= old @entries.size
  claim @entries == (old @entries)[@first - old @first..]

  if end <= @first { return }
  if end > @rest.first {
    @rest.entries.remove_range(0, end - @rest.first)
    @rest.first = end
  }

  if not @frozen.is_empty() { @frozen.retain(run => run.end > end) }
  @entries = proof_only(@entries[end - @first..])
  @first = end
}
