// Some steps are only ever taken inside certain functions, so proved.stet's claims on those cover
// every call. Such a rule has to be about a whole program, so this one makes each of the calls.

import ../tally

locked port Steps = tally.Tree

claim before Steps.news(_) inside tally.post_news { true }
claim before Steps.revise_desk(_, _) inside tally.revise_desks, tally.help_revise_desks { true }
claim before Steps.end_revision(_, _) inside tally.finish_revision { true }
claim before Steps.end_closing(_, _, _) inside tally.finish_closing, tally.help_close { true }

claim before Steps.finish_part(_, _, _, _) inside tally.help_revise_desks,
  tally.help_flush_desks,
  tally.help_seal,
  tally.help_seal_desks,
  tally.redivide { true }

fn main() {
  with Steps = tally.Plan.new().start(Random.below(100), threads: Random.below(5)) {
    node = tally.open(Steps, tally.root)
    tally.report(
      Steps,
      node,
      Random.below(100),
      thread: if Random.below(2) == 0 { none } else { 0 },
    )
    tally.rebook(Steps, node, tally.root, Random.below(100))
    tally.move(Steps, node, tally.root)
    _ = (tally.quick_total(Steps, node), tally.exact_total(Steps, node), tally.close(Steps, node))
    _ = (tally.is_open(Steps, node), tally.parent_of(Steps, node), tally.children_of(Steps, node))
  }
}
