// Terms for the claims about a whole list of stripes.

part of tally

// Whether the keys give each node a place of its own, and fill each stripe from its start.
internal spec fn are_dealt_out(keys: [Size]) -> Bool {
  keys.all_distinct(key => key) and every node, key in keys {
    key / stripe_count == count_in(keys[..node], key % stripe_count)
  }
}

spec fn count_in(keys: [Size], stripe: Int) -> Int {
  keys.count(key => key % stripe_count == stripe)
}

internal spec fn has_counter(stripes: [Tree], key: Int) -> Bool {
  stripes.size == stripe_count
    and key >= 0
    and key / stripe_count < stripes[key % stripe_count].counters.size
}

internal spec fn counter_at(stripes: [Tree], key: Int) -> Counter {
  require has_counter(stripes, key)

  stripes[key % stripe_count].counters[key / stripe_count]
}

// The link that an uplink leads to, unless that has been closed.
internal spec fn link_at(stripes: [Tree], uplink: Uplink?) -> Link? {
  to = try uplink
  stripe = try stripes.get(to.parent % stripe_count)
  if stripe.links.is_open(to) { stripe.links.slots[to.slot] } else { none }
}

// Whether two uplinks lead to the same slot.
internal spec fn share_a_slot(a: Uplink?, b: Uplink?) -> Bool {
  a is some(x)
    and b is some(y)
    and x.parent % stripe_count == y.parent % stripe_count
    and x.slot == y.slot
}

// Whether each of the first `count` nodes has a counter, and each but the root has an open link of
// its own to its parent.
internal spec fn are_linked(stripes: [Tree], keys: [Size], tree: Outline, count: Int) -> Bool {
  require keys.size == tree.size(), count <= keys.size

  (every node in 0..count {
    has_counter(stripes, keys[node]) and match counter_at(stripes, keys[node]).uplink {
      some(to) =>
        node != 0 and to.parent == keys[tree.parents[node]] and link_at(stripes, to) is not none
      none => node == 0
    }
  })
    and every a in 0..count {
      every b in 0..a {
        not share_a_slot(counter_at(stripes, keys[a]).uplink, counter_at(stripes, keys[b]).uplink)
      }
    }
}

// Whether a counter has this share, and neither it nor its link has counted anything yet.
internal spec fn is_new_counter(stripes: [Tree], key: Int, share: Allowance) -> Bool {
  has_counter(stripes, key)
    and counter_at(stripes, key) == Counter.new(share, counter_at(stripes, key).uplink)
    and if link_at(stripes, counter_at(stripes, key).uplink) is some(link) {
      link == Link { latest: Snapshot {}, made_by: 0 }
    }
}

// Whether a stripe of this plan has nothing but counters and links, and no revision has touched it.
spec fn Tree.is_unused(self, plan_size: Int) -> Bool {
  (@kind is :counters and @plan_size == plan_size)
    and @desk is none
    and @board is none
    and @links.last_revision() == 0
    and @progress == Progress.new()
}
