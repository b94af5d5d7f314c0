// A round that's over has reached every node, or every desk, however threads shared out its parts.
//
// A Crew holds the real stripe that deals the parts, and a record of the steps that all threads
// have taken. Its methods may be called in any order, by any number of threads. The
// `proved require` lines are all that's asked of each thread, and proved.stet claims those of the
// real calls.

import ../kind { Kind }
import ../progress { Job, Round, Split }
import ../revision { Closing, Division, Revision }
import ../tally { Allowance, Plan, Tree, progress_key, split_counters }

// What a round has to reach, which is each node of a list, at each of the desks. A round that isn't
// about desks has one, and one that isn't about nodes has a list of one.
pub spec data Sweep { revision: Int, job: Job, split: Split, desks: Int }

pub spec fn Sweep.is_for(self, round: Round) -> Bool {
  round.revision == @revision and round.job == @job and round.part_count == @split.count() * @desks
}

// Whether this part has the node that's at this position in the list, at this desk.
pub spec fn Sweep.covers(self, part: Int, desk: Int, at: Int) -> Bool {
  @desks > 0 and part % @desks == desk and @split.has(part / @desks, at)
}

// Whether this part is at this desk, and `nodes` is just its slice of the whole list.
pub spec fn Sweep.is_part(self, part: Size, desk: Int, nodes: [Size], whole: [Size]) -> Bool {
  // So a thread that has taken a step for each of them has done all that the part covers.
  claim every other: Int {
    every at, node in whole {
      if result and @covers(part, other, at) { other == desk and nodes.has(node) }
    }
  }

  @desks > 0 and part % @desks == desk and @split.is_part(part / @desks, nodes, whole)
}

pub spec fn lowering_of(division: Division) -> Sweep {
  split = split_counters(division.nodes.size)
  Sweep { revision: division.number, job: :lowering, split, desks: 1 }
}

pub spec fn raising_of(division: Division) -> Sweep {
  Sweep { ..lowering_of(division), job: :raising }
}

pub spec fn sealing_of(closing: Closing) -> Sweep {
  Sweep {
    revision: closing.number,
    job: :sealing,
    split: split_counters(closing.keys.size),
    desks: 1,
  }
}

pub spec fn telling_of(revision: Revision, desks: Int) -> Sweep {
  split = Split { size: 1, per_part: 1 }
  Sweep { revision: revision.number(), job: :revising_desks, split, desks }
}

pub spec fn flushing_of(closing: Closing, desks: Int) -> Sweep {
  Sweep { ..adding_up_of(closing), job: :flushing, desks }
}

pub spec fn adding_up_of(closing: Closing) -> Sweep {
  split = Split.new(closing.branch.nodes.size)
  Sweep { revision: closing.number, job: :adding_up, split, desks: 1 }
}

spec fn sweeps_of(revision: Revision, kind: Kind) -> List<Sweep> {
  match (revision, kind) {
    (:division(division), :counters) => [lowering_of(division), raising_of(division)]
    (:division(_), :desks(count)) => [telling_of(revision, count)]
    (:closing(closing), :counters) => [sealing_of(closing)]
    (:closing(closing), :desks(count)) => [
      telling_of(revision, count),
      flushing_of(closing, count),
      adding_up_of(closing),
    ]
    else => []
  }
}

// The parts make up the whole.
spec fn part_that_covers(sweep: Sweep, desk: Int, at: Int) -> Int {
  require 0 <= desk < sweep.desks, 0 <= at < sweep.split.size
  claim 0 <= result < sweep.split.count() * sweep.desks and sweep.covers(result, desk, at)

  (sweep.split.size - 1 - at) / sweep.split.per_part * sweep.desks + desk
}

// A step that some thread has taken, such as to lower one node's share, or to tell one desk.
pub spec data Visit { sweep: Sweep, desk: Int, at: Int }

// `sweeps` has those of every revision that has begun.
pub spec data Past {
  sweeps: List<Sweep>,
  visits: List<Visit>,
  last_revision: Int,
  is_under_way: Bool,
}

pub spec fn Past.has_ended(self, revision: Int) -> Bool {
  revision < @last_revision or (revision == @last_revision and not @is_under_way)
}

pub spec fn Past.has_done(self, sweep: Sweep, part: Int) -> Bool {
  every desk in 0..sweep.desks {
    every at in 0..sweep.split.size {
      if sweep.covers(part, desk, at) { @visits.has(Visit { sweep, desk, at }) }
    }
  }
}

pub spec fn Past.has_reached_all(self, sweep: Sweep) -> Bool {
  every desk in 0..sweep.desks {
    every at in 0..sweep.split.size { @visits.has(Visit { sweep, desk, at }) }
  }
}

pub type Crew { stripe: Tree, pub readonly past: ProofOnly<Past> }
  claim every a in @past.sweeps {
    a.revision <= @past.last_revision
      and every b in @past.sweeps { a == b or a.revision != b.revision or a.job != b.job }
  }
  claim @past.last_revision >= 0
    and @stripe.progress.rank < (@past.last_revision + 1) * Job.all.size
  // No revision ends until its rounds have reached everything.
  claim every sweep in @past.sweeps {
    if @past.has_ended(sweep.revision) { @past.has_reached_all(sweep) }
  }
  // That includes the parts that only count as finished because a later round has begun.
  claim every sweep in @past.sweeps {
    every round: Round {
      every part: Size {
        if sweep.is_for(round) and @stripe.progress.has_finished(round, part) {
          @past.has_done(sweep, part)
        }
      }
    }
  }
  // So what one thread has learned stays true, whatever the others do.
  claim every method {
    (old @past).sweeps.is_prefix_of(@past.sweeps) and (old @past).visits.is_prefix_of(@past.visits)
  }

pub fn Crew.start(plan: Plan, allowance: Allowance, threads: Size) -> Crew {
  claim result.past == Past { sweeps: [], visits: [], last_revision: 0, is_under_way: false }

  Crew {
    stripe: plan.start(allowance, threads)[progress_key],
    past: proof_only(Past { sweeps: [], visits: [], last_revision: 0, is_under_way: false }),
  }
}

// The directory numbers revisions, and lets one go ahead at a time.
pub fn Crew.begin_revision(edit self, revision: Revision, kind: Kind) {
  spec begun = Past {
    ..old @past,
    sweeps: (old @past).sweeps + sweeps_of(revision, kind),
    last_revision: revision.number(),
    is_under_way: true,
  }

  proved require not @past.is_under_way, revision.number() == @past.last_revision + 1
  claim @past == begun

  @past = proof_only(begun)
}

pub fn Crew.visit(edit self, visit: ProofOnly<Visit>) {
  claim @past == Past { ..old @past, visits: (old @past).visits + [visit] }

  @past = proof_only(Past { ..@past, visits: @past.visits + [visit] })
}

// A thread may only go on to a round once the revision's earlier ones have reached everything. It
// learns that here, when it's dealt none. So no share is raised until every one has been lowered.
pub fn Crew.next_part(edit self, round: Round, sweep: ProofOnly<Sweep>) -> Size? {
  proved require @past.sweeps.has(sweep), sweep.is_for(round)
  proved require every earlier in @past.sweeps {
    if earlier.revision == sweep.revision and Int(earlier.job) < Int(sweep.job) {
      @past.has_reached_all(earlier)
    }
  }

  claim @past == old @past
  claim if result is none { @past.has_reached_all(sweep) }

  part = @stripe.next_part(progress_key, round)
  prove every desk in 0..sweep.desks {
    every at in 0..sweep.split.size {
      part is not none or @past.visits.has(Visit { sweep, desk, at })
    }
  } by {
    covering = part_that_covers(sweep, desk, at)
    prove part is not none or @past.has_done(sweep, covering)
  }

  part
}

// A thread may only finish a part once it has taken that part's steps.
pub fn Crew.finish_part(edit self, round: Round, part: Size, sum: i128, sweep: ProofOnly<Sweep>) {
  proved require @past.sweeps.has(sweep), sweep.is_for(round), @past.has_done(sweep, part)
  claim @past == old @past

  @stripe.finish_part(progress_key, round, part, sum)
}

// The first thread to end a revision has to have seen its rounds end, or taken every step itself.
pub fn Crew.end_revision(edit self, number: Size) {
  spec ended = Past {
    ..old @past,
    is_under_way: (old @past).is_under_way and number != (old @past).last_revision,
  }

  proved require @past.has_ended(number) or every sweep in @past.sweeps {
    if sweep.revision == number { @past.has_reached_all(sweep) }
  }

  claim @past == ended

  @past = proof_only(ended)
}
