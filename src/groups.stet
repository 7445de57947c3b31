// Sorts hits into groups. Two hits share a group if a chain of hits leads from one to the other, in
// which each step is between different sensors and is one that light can connect.
part proofs/groups

import graph
import ./bounds { Bounds }
import ./chains { are_chained, are_linked, group_around }
import ./hits { Hit, is_in_time_order }
import ./light { Light, Position }
import ./trails { Trails }
import ./zones { Zones }

fn are_connected(earlier: Hit, later: Hit, positions: [Position], light: Light) -> Bool {
  claim if earlier.time <= later.time { result == are_linked(earlier, later, positions, light) }

  earlier.sensor != later.sensor
    and light.connects(
      positions[earlier.sensor],
      positions[later.sensor],
      later.time - earlier.time,
    )
}

// Joins hits[at] to each earlier hit in this zone that it's linked to.
fn join_zone(
  edit sets: graph.UnionFind,
  at: Size,
  zone: Size,
  bounds: Bounds,
  trails: Trails,
  edit joined_from: [Size],
  burst_from: [Size],
  gap_limit: Int,
  hits: [Hit],
  positions: [Position],
  light: Light,
) {
  proved require is_in_time_order(hits), at < hits.size, trails.zones.size == at
  proved require are_runs(joined_from, trails.zones, sets),
    are_all_chained(sets, hits, positions, light)
  proved require are_bursts(burst_from, trails.zones, hits)
  proved require every i in 0..at {
    if are_linked(hits[i], hits[at], positions, light) { hits[at].time - hits[i].time <= gap_limit }
  }

  proved require every i in 0..at {
    if trails.zones[i] == zone {
      hits[i].sensor < positions.size and bounds.holds(positions[hits[i].sensor])
    }
  }

  claim only_merges(old sets, sets) and are_all_chained(sets, hits, positions, light)
  claim are_runs(joined_from, trails.zones, sets)
  claim every i in 0..at {
    if trails.zones[i] == zone and are_linked(hits[i], hits[at], positions, light) {
      are_joined(sets, i, at)
    }
  }

  hit = hits[at]
  var unseen = trails.latest[zone], run_end = unseen
  while unseen > 0 and hit.time - hits[unseen - 1].time <= gap_limit {
    invariant unseen <= at and (unseen == 0 or trails.zones[unseen - 1] == zone)
    invariant only_merges(old sets, sets) and are_all_chained(sets, hits, positions, light)
    invariant are_runs(joined_from, trails.zones, sets)
    invariant unseen <= run_end <= at and (run_end == 0 or trails.zones[run_end - 1] == zone)
    invariant every i in unseen..run_end {
      if trails.zones[i] == zone { are_joined(sets, i, at) }
    }

    invariant every i in unseen..at {
      if trails.zones[i] == zone and are_linked(hits[i], hit, positions, light) {
        are_joined(sets, i, at)
      }
    }

    other = unseen - 1
    var is_joined = sets.find(other) == sets.find(at)
    if not is_joined and are_connected(hits[other], hit, positions, light) {
      spec before = sets
      _ = sets.union(other, at)
      proof union_keeps_chains(before, sets, other, at, hits, positions, light)
      is_joined = true
    }

    prove every i in 0..other {
      if hits[i].sensor == hits[other].sensor and are_linked(hits[i], hit, positions, light) {
        are_linked(hits[other], hit, positions, light)
      }
    } by {
      shorter_gaps_link(hits[i], hits[other], hit, positions, light)
    }

    if is_joined {
      // A far hit can join thousands here. The next one mustn't have to walk through them again.
      unseen = joined_from[other]
      joined_from[run_end - 1] = unseen
    } else {
      if bounds.is_past(positions[hit.sensor], hit.time - hits[other].time, light) { return }
      unseen = burst_from[other]
      run_end = unseen
    }
  }
}

// Leaves out the sensors that have no hits, so that one far away can't lengthen every search.
fn positions_heard(hits: [Hit], positions: [Position]) -> List<Position> {
  claim every hit in hits {
    hit.sensor < positions.size and result.has(positions[hit.sensor])
  }

  var sensors = Set<Size>()
  for hit in hits { _ = sensors.add(hit.sensor) }
  sensors.map(sensor => positions[sensor])
}

// For each hit, returns the index of the first hit in its group.
fn first_in_group(hits: [Hit], zones: Zones, positions: [Position], light: Light) -> List<Size> {
  proved require is_in_time_order(hits), zones.hide_nothing(positions, light)
  claim result.size == hits.size
  claim every i, first in result {
    first <= i
      and result[first] == first
      and are_chained(hits[first], hits[i], hits, positions, light)
  }

  claim every j in 0..hits.size {
    every i in 0..j {
      if are_linked(hits[i], hits[j], positions, light) { result[i] == result[j] }
    }
  }

  gap_limit = light.gap_limit(positions_heard(hits, positions))
  var sets = graph.UnionFind.new(), trails = Trails(positions.size)
  prove every hit in hits { are_chained(hit, hit, hits, positions, light) } by {
    chains.chained_to_itself(hit, hits, positions, light)
  }

  // All of hits[joined_from[i]..=i] that are in the last one's zone are in one group, so a hit that
  // joins the last needn't be compared with the rest. Without this, a bright event would take
  // quadratic time.
  var joined_from = List<Size>()

  // All of hits[burst_from[i]..=i] that are in the last one's zone are on one sensor, so a later
  // hit that isn't linked to the last isn't linked to the rest. This matters in a time slide,
  // which turns a bright event into a long burst on each sensor by itself.
  var burst_from = List<Size>()
  for at, hit in hits {
    invariant trails.zones.size == at and every i in 0..at {
      hits[i].sensor < positions.size and trails.zones[i] == zones.of_sensor[hits[i].sensor]
    }

    invariant are_runs(joined_from, trails.zones, sets)
    invariant are_bursts(burst_from, trails.zones, hits)  // This is what join_zone skips by.
    invariant every j in 0..at { has_links(sets, j, hits, positions, light) }

    // In a quiet run, most hits have nothing to look for in any zone.
    is_alone = at == 0 or hit.time - hits[at - 1].time > gap_limit
    near: [Size] = if is_alone { [] } else { zones.near[hit.sensor] }
    for done, zone in near {
      invariant are_runs(joined_from, trails.zones, sets)
      invariant are_all_chained(sets, hits, positions, light)
      invariant every j in 0..at { has_links(sets, j, hits, positions, light) }
      invariant every i in 0..at {
        if near[..done].has(trails.zones[i]) and are_linked(hits[i], hit, positions, light) {
          are_joined(sets, i, at)
        }
      }

      join_zone(
        edit sets,
        at,
        zone,
        zones.bounds[zone],
        trails,
        edit joined_from,
        burst_from,
        gap_limit,
        hits,
        positions,
        light,
      )
    }

    prove every i in 0..at {
      if are_linked(hits[i], hit, positions, light) { near.has(trails.zones[i]) }
    }

    prove has_links(sets, at, hits, positions, light)
    trails.add(zones.of_sensor[hit.sensor])
    spec merged = sets
    var first = trails.previous[at]
    while first > 0 and sets.find(first - 1) == sets.find(at) {
      invariant every k: Int { sets.smallest_in_set(k) == merged.smallest_in_set(k) }
      invariant is_run(first, at, trails.zones, merged)

      first = joined_from[first - 1]
    }

    joined_from.push(first)
    before = trails.previous[at]
    is_burst = before > 0 and hits[before - 1].sensor == hit.sensor
    burst_from.push(if is_burst { burst_from[before - 1] } else { before })
  }

  sets.labels(hits.size)
}

// Each group is in time order, and the groups are in the order of their first hits.
pub fn group_hits(
  hits: [Hit],
  zones: Zones,
  positions: [Position],
  light: Light,
) -> List<List<Hit>> {
  proved require hits.strictly_sorted((a, b) => a < b), zones.hide_nothing(positions, light)
  claim every hit: Hit {
    result.sum(group => group.count_of(hit)) == hits.count_of(hit)
  }

  // A group has all the hits that are chained to any one of its own, and no others.
  claim every group in result {
    group.size > 0 and every hit in group { group == group_around(hit, hits, positions, light) }
  }

  claim every j in 0..result.size {
    every i in 0..j { result[i][0] < result[j][0] }
  }

  firsts = first_in_group(hits, zones, positions, light)
  proof firsts_match_chains(firsts, hits, positions, light)

  var groups = List<List<Hit>>(), group_of = List<Size>()
  spec var leaders = List<Int>()  // The index of each group's first hit.
  for at, hit in hits {
    invariant group_of.size == at and leaders.size == groups.size
    invariant every i, index in group_of { index < leaders.size and leaders[index] == firsts[i] }
    invariant every j in 0..leaders.size {
      every i in 0..j { leaders[i] < leaders[j] }
    }

    invariant every index, leader in leaders {
      0 <= leader < at
        and firsts[leader] == leader
        and groups[index].size > 0
        and groups[index][0] == hits[leader]
    }

    invariant every index, leader in leaders {
      groups[index]
        == hits[..at].filter(other => are_chained(hits[leader], other, hits, positions, light))
    }

    if firsts[at] == at {
      prove hits[..at].filter(other => are_chained(hit, other, hits, positions, light)) == []
      spec leaders = leaders + [at]
      group_of.push(groups.size)
      groups.push([hit])
    } else {
      group = group_of[firsts[at]]
      group_of.push(group)
      groups[group].push(hit)
    }
  }

  prove every group in groups {
    every hit in group { group == group_around(hit, hits, positions, light) }
  } by {
    chains.one_group_around(group[0], hit, hits, positions, light)
  }

  groups
}
