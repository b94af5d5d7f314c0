// Deals out the work of a large revision among the threads that meet it, so that it's done about
// once, however many they are.
//
// The work is in rounds, and each round is in parts. No thread waits for another's part, since that
// one may have stopped. Once all have been dealt, the unfinished ones are dealt again, in turn. So
// each round costs about one more part for each thread.

import ./revision { RevisionNumber }

// A revision's rounds come in this order. With desks, a closing has the first three, and a division
// the first. With counters, a closing has `sealing`, and a division the last two.
pub type Job = revising_desks | flushing | adding_up | sealing | lowering | raising

pub data Round { revision: RevisionNumber, job: Job, part_count: Size }

pub fn Round.rank(self) -> Int { @revision * Job.all.size + Int(@job) }

// How far the latest round has got. A thread only begins a round once those before it are done.
pub type Progress {
  pub readonly rank: Int = 0,
  pub readonly dealt: Size = 0,
  // The parts that have been dealt and not finished. The one that has waited longest is first.
  unfinished: List<Size> = [],
  // Adds up what the finished parts came to, in a round that has any use for that.
  pub readonly sum: i128 = 0,
}
  claim @unfinished.all_distinct(part => part) and every part in @unfinished { part < @dealt }

pub fn Progress.new() -> Progress { Progress {} }

pub spec fn Progress.has_finished(self, round: Round, part: Size) -> Bool {
  round.rank() < @rank or (round.rank() == @rank and part < @dealt and not @unfinished.has(part))
}

// Returns a part for the caller to do, or none if the round is done.
pub fn Progress.next_part(edit self, round: Round) -> Size? {
  spec was = old self

  claim @rank == max(was.rank, round.rank()) and @sum == if @rank == was.rank { was.sum } else { 0 }
  claim every part: Size { @has_finished(round, part) == was.has_finished(round, part) }
  claim match result {
    some(part) => not @has_finished(round, part)
    none => every part in 0..round.part_count { @has_finished(round, part) }
  }

  // No part is dealt twice until each has been dealt once.
  claim if result is some(part) and was.rank == @rank and was.dealt < round.part_count {
    part == was.dealt and @dealt == part + 1
  }

  if round.rank() < @rank { return none }
  if round.rank() > @rank { self = Progress { rank: round.rank() } }

  if @dealt < round.part_count {
    @unfinished.push(@dealt)
    @dealt += 1
  } else if not @unfinished.is_empty() {
    @unfinished.push(@unfinished.remove(0))
  }

  @unfinished.last()
}

// Several threads may finish the same part, but only the first has any effect.
pub fn Progress.finish_part(edit self, round: Round, part: Size, sum: i128) {
  spec was = old self
  spec is_news = round.rank() == was.rank and part < was.dealt and not was.has_finished(round, part)

  claim if is_news { @sum == was.sum + sum } else { self == was }
  claim @rank == was.rank and @dealt == was.dealt and every other: Size {
    @has_finished(round, other) == (was.has_finished(round, other) or (is_news and other == part))
  }

  if round.rank() != @rank { return }
  at = @unfinished.find(part) else return
  _ = @unfinished.remove(at)
  @sum += sum
}

// Returns what a finished round's parts came to, or none if a later round has begun.
pub fn Progress.sum_of(self, round: Round) -> i128? {
  claim result == if round.rank() == @rank { some(@sum) } else { none }

  if round.rank() == @rank { @sum } else { none }
}

// Splits a list of nodes into parts. They're numbered from its end, since children are best visited
// before their parents.
pub data Split { size: Size, per_part: Size } where per_part > 0

// A desk's lock is held for a whole part. If that's long, a crowd that's waiting for it stalls.
const most_per_part = 256

// Makes about as many parts as each has nodes, so that a part is cheap both to deal and to repeat.
pub fn Split.new(size: Size) -> Split {
  Split { size, per_part: size.isqrt().clamp(1, most_per_part) }
}

pub fn Split.count(self) -> Size {
  // So the parts reach from the list's end to its start.
  claim @start(-1) == @size and @start(result - 1) == 0

  @size.ceil_div(@per_part)
}

// Returns where a part starts and ends.
pub fn Split.bounds(self, part: Size) -> (Size, Size) {
  claim result.0 == @start(part) and result.1 == @start(part - 1) and result.1 <= @size

  end = @size - part * @per_part
  (max(end - @per_part, 0), end)
}

// The parts lie end to end, so each node is in just one.
pub spec fn Split.start(self, part: Int) -> Int { max(@size - (part + 1) * @per_part, 0) }

pub spec fn Split.has(self, part: Int, at: Int) -> Bool { @start(part) <= at < @start(part - 1) }

pub spec fn Split.is_part(self, part: Int, nodes: [Size], whole: [Size]) -> Bool {
  @start(part) <= @start(part - 1) <= whole.size and nodes == whole[@start(part)..@start(part - 1)]
}
