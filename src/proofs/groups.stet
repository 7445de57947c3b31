// Why the grouping's shortcuts miss no link, and join nothing that isn't chained.
part of groups

spec fn are_joined(sets: graph.UnionFind, i: Int, j: Int) -> Bool {
  sets.smallest_in_set(i) == sets.smallest_in_set(j)
}

spec fn only_merges(before: graph.UnionFind, after: graph.UnionFind) -> Bool {
  every i: Int {
    every j: Int {
      if are_joined(before, i, j) { are_joined(after, i, j) }
    }
  }
}

spec fn is_gap_limit(limit: Int, hits: [Hit], positions: [Position], light: Light) -> Bool {
  every j in 0..hits.size {
    every i in 0..j {
      if are_linked(hits[i], hits[j], positions, light) { hits[j].time - hits[i].time <= limit }
    }
  }
}

spec fn is_on_trail(mark: Int, zone: Int, zones: [Size]) -> Bool {
  mark == 0 or (0 < mark <= zones.size and zones[mark - 1] == zone)
}

// `from` is a mark on hit i's trail, and that trail's hits from there to i are in one set.
spec fn is_joined_stretch(from: Int, i: Int, zones: [Size], sets: graph.UnionFind) -> Bool {
  0 <= from <= i < zones.size and is_on_trail(from, zones[i], zones) and every k in from..i {
    if zones[k] == zones[i] { are_joined(sets, k, i) }
  }
}

spec fn are_joined_stretches(joined_from: [Size], zones: [Size], sets: graph.UnionFind) -> Bool {
  joined_from.size == zones.size
    and every i, from in joined_from { is_joined_stretch(from, i, zones, sets) }
}

// Each is a mark on its hit's trail, and that trail's hits from there on are on that hit's sensor.
spec fn are_bursts(burst_from: [Size], zones: [Size], hits: [Hit]) -> Bool {
  burst_from.size == zones.size and zones.size <= hits.size and every i, from in burst_from {
    from <= i and is_on_trail(from, zones[i], zones) and every k in from..i {
      if zones[k] == zones[i] { hits[k].sensor == hits[i].sensor }
    }
  }
}

// A hit that isn't linked to hits[last] isn't linked to an earlier hit on that sensor, either.
proof fn burst_has_no_link(last: Int, at: Int, hits: [Hit], positions: [Position], light: Light) {
  require is_in_time_order(hits), 0 <= last < at < hits.size
  require not are_linked(hits[last], hits[at], positions, light)
  claim every i in 0..last {
    if hits[i].sensor == hits[last].sensor { not are_linked(hits[i], hits[at], positions, light) }
  }
}

// Each hit is chained to the first of its set.
spec fn are_all_chained(
  sets: graph.UnionFind,
  hits: [Hit],
  positions: [Position],
  light: Light,
) -> Bool {
  every k in 0..hits.size {
    first = sets.smallest_in_set(k)
    0 <= first <= k
      and sets.smallest_in_set(first) == first
      and are_chained(hits[first], hits[k], hits, positions, light)
  }
}

// hits[at] is in one set with each earlier hit that it's linked to.
spec fn has_links(
  sets: graph.UnionFind,
  at: Int,
  hits: [Hit],
  positions: [Position],
  light: Light,
) -> Bool {
  at < hits.size and every i in 0..at {
    if are_linked(hits[i], hits[at], positions, light) { are_joined(sets, i, at) }
  }
}

// The same, for just this zone's hits from the mark `from` on.
spec fn Grouping.has_links_in_zone(self, at: Int, zone: Int, from: Mark) -> Bool {
  at <= @trails.zones.size and at < @hits.size and every i in from..at {
    if @trails.zones[i] == zone and are_linked(@hits[i], @hits[at], @positions, @light) {
      are_joined(@sets, i, at)
    }
  }
}

proof fn union_keeps_chains(
  before: graph.UnionFind,
  after: graph.UnionFind,
  a: Int,
  b: Int,
  hits: [Hit],
  positions: [Position],
  light: Light,
) {
  require 0 <= a < b < hits.size, are_linked(hits[a], hits[b], positions, light)
  require are_all_chained(before, hits, positions, light)
  require every k in 0..hits.size {
    after.smallest_in_set(k)
      == if are_joined(before, k, a) or are_joined(before, k, b) {
        min(before.smallest_in_set(a), before.smallest_in_set(b))
      } else {
        before.smallest_in_set(k)
      }
  }

  claim are_all_chained(after, hits, positions, light)

  (first_a, first_b) = (hits[before.smallest_in_set(a)], hits[before.smallest_in_set(b)])
  chains.a_link_is_a_chain(hits[a], hits[b], hits, positions, light)
  chains.chains_join(first_a, hits[a], hits[b], hits, positions, light)
  chains.chains_reverse(first_b, hits[b], hits, positions, light)
  chains.chains_join(first_a, hits[b], first_b, hits, positions, light)
  prove every k in 0..hits.size {
    are_chained(hits[after.smallest_in_set(k)], hits[k], hits, positions, light)
  } by {
    if are_joined(before, k, a) {
      chains.chains_join(first_b, first_a, hits[k], hits, positions, light)
    }

    if are_joined(before, k, b) {
      chains.chains_join(first_a, first_b, hits[k], hits, positions, light)
    }
  }
}

proof fn firsts_match_chains(firsts: [Size], hits: [Hit], positions: [Position], light: Light) {
  require firsts.size == hits.size, hits.all_distinct(hit => hit)
  require every i, first in firsts {
    first <= i and are_chained(hits[first], hits[i], hits, positions, light)
  }

  require every j in 0..hits.size {
    every i in 0..j {
      if are_linked(hits[i], hits[j], positions, light) { firsts[i] == firsts[j] }
    }
  }

  claim every i in 0..hits.size {
    every j in 0..hits.size {
      are_chained(hits[i], hits[j], hits, positions, light) == (firsts[i] == firsts[j])
    }
  }

  prove every i in 0..hits.size {
    every j in 0..hits.size {
      if firsts[i] == firsts[j] { are_chained(hits[i], hits[j], hits, positions, light) }
    }
  } by {
    chains.chains_reverse(hits[firsts[i]], hits[i], hits, positions, light)
    chains.chains_join(hits[i], hits[firsts[i]], hits[j], hits, positions, light)
  }

  prove every i in 0..hits.size {
    every j in 0..hits.size {
      if are_chained(hits[i], hits[j], hits, positions, light) { firsts[i] == firsts[j] }
    }
  } by {
    chains.chains_keep_labels(firsts, i, j, hits, positions, light)
  }
}
