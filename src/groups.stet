// Sorts hits into groups. Two hits share a group if a chain of hits leads from one to the other, in
// which each step is between different sensors and is one that light can connect.
part proofs/groups

import graph
import ./chains { are_chained, are_linked, group_around }
import ./hits { Hit, is_in_time_order }
import ./light { Light, Position }
import ./trails { Mark, Trails }
import ./zones { Zones }

fn are_connected(earlier: Hit, later: Hit, positions: [Position], light: Light) -> Bool {
  claim if earlier.time <= later.time { result == are_linked(earlier, later, positions, light) }

  earlier.sensor != later.sensor
    and light.connects(
      positions[earlier.sensor],
      positions[later.sensor],
      later.time - earlier.time,
    )
}

// Leaves out the sensors that have no hits, so that one far away can't lengthen the gap limit.
fn positions_heard(hits: [Hit], positions: [Position]) -> List<Position> {
  claim every hit in hits {
    hit.sensor < positions.size and result.has(positions[hit.sensor])
  }

  var sensors = Set<Size>()
  for hit in hits { _ = sensors.add(hit.sensor) }
  sensors.map(sensor => positions[sensor])
}

// One search for groups. It takes the hits in time order. Each looks back along the trails of the
// zones near it, joins the hits that it's linked to, and is then added to its own zone's trail.
// zones.stet explains zones and trails.
//
// Two things cut the looking back short, and neither would do alone:
// - `gap_limit` is one number for all the hits. It costs one comparison and allows for the reach,
//   so most hits of a quiet run look in no zone at all. But one hit on a far sensor makes it long.
// - `Bounds.is_past` goes by just one zone's box, so a far hit doesn't affect the other zones. But
//   it has to be worked out for each zone, and a box also holds the sensors that have no hits.
type Grouping {
  hits: [Hit],
  zones: read Zones,
  positions: [Position],
  light: Light,
  gap_limit: Int,  // No two of the hits are linked across a longer gap.

  sets: graph.UnionFind,  // The groups so far, as sets of indexes in `hits`.
  trails: Trails,         // The hits that have been added.

  // These two give each added hit a stretch of its trail, from a mark up to that hit, which a later
  // hit can pass over in one step.

  // The stretch is all in one set, so a hit that joins its last has joined the rest. Without this,
  // a bright event would take quadratic time.
  joined_from: List<Mark>,

  // The stretch is all on one sensor, so a hit that isn't linked to its last isn't linked to the
  // rest. This matters in a time slide, which turns a bright event into a burst on each sensor.
  burst_from: List<Mark>,
}
  claim is_in_time_order(@hits) and @zones.hide_nothing(@positions, @light)
  claim is_gap_limit(@gap_limit, @hits, @positions, @light)
  claim are_all_chained(@sets, @hits, @positions, @light)
  claim @trails.zones.size <= @hits.size and every i, zone in @trails.zones {
    @hits[i].sensor < @positions.size and zone == @zones.of_sensor[@hits[i].sensor]
  }

  claim are_joined_stretches(@joined_from, @trails.zones, @sets)
  claim are_bursts(@burst_from, @trails.zones, @hits)

fn Grouping.new(hits: [Hit], zones: Zones, positions: [Position], light: Light) -> Grouping {
  proved require is_in_time_order(hits), zones.hide_nothing(positions, light)

  prove every hit in hits { are_chained(hit, hit, hits, positions, light) } by {
    chains.chained_to_itself(hit, hits, positions, light)
  }

  var joined_from = List<Mark>(), burst_from = List<Mark>()
  joined_from.reserve(hits.size)
  burst_from.reserve(hits.size)
  Grouping {
    hits,
    zones,
    positions,
    light,
    gap_limit: light.gap_limit(positions_heard(hits, positions)),
    sets: graph.UnionFind.new(),
    trails: Trails(positions.size),
    joined_from,
    burst_from,
  }
}

// Joins two hits if they're linked, and returns whether they're now in one set.
fn Grouping.join_if_linked(edit self, earlier: Size, later: Size) -> Bool {
  proved require earlier < later < @hits.size
  claim only_merges(old @sets, @sets) and result == are_joined(@sets, earlier, later)
  claim result or not are_linked(@hits[earlier], @hits[later], @positions, @light)

  if @sets.find(earlier) == @sets.find(later) { return true }
  if not are_connected(@hits[earlier], @hits[later], @positions, @light) { return false }

  spec before = @sets
  _ = @sets.union(earlier, later)
  proof union_keeps_chains(before, @sets, earlier, later, @hits, @positions, @light)
  true
}

// Joins the next hit, hits[at], to each earlier hit in this zone that it's linked to.
fn Grouping.join_zone(edit self, at: Size, zone: Size) {
  proved require at == @trails.zones.size, at < @hits.size
  claim only_merges(old @sets, @sets) and @has_links_in_zone(at, zone, 0)

  // The zone's hits before `unseen` are still to be looked at. Those from there to `joined_to` are
  // in this hit's set.
  hit = @hits[at]
  var unseen: Mark = @trails.latest[zone], joined_to: Mark = unseen
  while unseen > 0 and hit.time - @hits[unseen - 1].time <= @gap_limit {
    invariant unseen <= joined_to <= at
    invariant is_on_trail(unseen, zone, @trails.zones)
      and is_on_trail(joined_to, zone, @trails.zones)
    invariant only_merges(old @sets, @sets) and @has_links_in_zone(at, zone, unseen)
    invariant every i in unseen..joined_to {
      if @trails.zones[i] == zone { are_joined(@sets, i, at) }
    }

    other = unseen - 1
    if @join_if_linked(other, at) {
      // A far hit can join thousands here. The next one mustn't have to walk through them again.
      unseen = @joined_from[other]
      @joined_from[joined_to - 1] = unseen
    } else {
      gap = hit.time - @hits[other].time
      if @zones.bounds[zone].is_past(@positions[hit.sensor], gap, @light) { return }

      proof burst_has_no_link(other, at, @hits, @positions, @light)
      unseen = @burst_from[other]
      joined_to = unseen
    }
  }
}

// Joins the next hit, hits[at], to each earlier hit that it's linked to.
fn Grouping.join_earlier(edit self, at: Size) {
  proved require at == @trails.zones.size, at < @hits.size
  claim only_merges(old @sets, @sets) and has_links(@sets, at, @hits, @positions, @light)

  hit = @hits[at]
  if at == 0 or hit.time - @hits[at - 1].time > @gap_limit { return }

  near = @zones.near[hit.sensor]
  for done, zone in near {
    invariant every searched in near[..done] { @has_links_in_zone(at, searched, 0) }

    @join_zone(at, zone)
  }

  prove every i in 0..at {
    if are_linked(@hits[i], hit, @positions, @light) { near.has(@trails.zones[i]) }
  }
}

// Adds the next hit, hits[at], to its zone's trail, and works out where its two stretches start.
fn Grouping.add(edit self, at: Size) {
  proved require at == @trails.zones.size, at < @hits.size
  claim only_merges(old @sets, @sets) and @trails.zones.size == at + 1

  sensor = @hits[at].sensor
  @trails.add(@zones.of_sensor[sensor])
  previous = @trails.previous[at]

  // Its joined stretch takes in each one before it that's in the same set.
  var joined: Mark = previous
  while joined > 0 and @sets.find(joined - 1) == @sets.find(at) {
    invariant every k: Int { @sets.smallest_in_set(k) == (old @sets).smallest_in_set(k) }
    invariant is_joined_stretch(joined, at, @trails.zones, old @sets)

    joined = @joined_from[joined - 1]
  }

  @joined_from.push(joined)

  // It carries on the previous hit's burst, or else starts a new one.
  is_same_sensor = previous > 0 and @hits[previous - 1].sensor == sensor
  @burst_from.push(if is_same_sensor { @burst_from[previous - 1] } else { previous })
}

// Frees the rest, so that what's made next can reuse its memory.
fn Grouping.into_sets(take self) -> graph.UnionFind { take @sets }

// For each hit, returns the index of the first hit in its group.
fn first_in_group(hits: [Hit], zones: Zones, positions: [Position], light: Light) -> List<Size> {
  proved require is_in_time_order(hits), zones.hide_nothing(positions, light)
  claim result.size == hits.size
  claim every i, first in result {
    first <= i
      and result[first] == first
      and are_chained(hits[first], hits[i], hits, positions, light)
  }

  claim every j in 0..hits.size {
    every i in 0..j {
      if are_linked(hits[i], hits[j], positions, light) { result[i] == result[j] }
    }
  }

  var grouping = Grouping(hits, zones, positions, light)
  for at in 0..hits.size {
    // Sets only ever merge, so no link that an earlier hit found is lost.
    invariant every j in 0..at { has_links(grouping.sets, j, hits, positions, light) }

    grouping.join_earlier(at)
    grouping.add(at)
  }

  grouping.into_sets().labels(hits.size)
}

// Each group is in time order, and the groups are in the order of their first hits.
pub fn group_hits(
  hits: [Hit],
  zones: Zones,
  positions: [Position],
  light: Light,
) -> List<List<Hit>> {
  proved require hits.strictly_sorted((a, b) => a < b), zones.hide_nothing(positions, light)
  claim every hit: Hit {
    result.sum(group => group.count_of(hit)) == hits.count_of(hit)
  }

  // A group has all the hits that are chained to any one of its own, and no others.
  claim every group in result {
    group.size > 0 and every hit in group { group == group_around(hit, hits, positions, light) }
  }

  claim every j in 0..result.size {
    every i in 0..j { result[i][0] < result[j][0] }
  }

  firsts = first_in_group(hits, zones, positions, light)
  proof firsts_match_chains(firsts, hits, positions, light)

  var groups = List<List<Hit>>(), group_of = List<Size>()
  spec var leaders = List<Int>()  // The index of each group's first hit.
  for at, hit in hits {
    invariant group_of.size == at and leaders.size == groups.size
    invariant every i, index in group_of { index < leaders.size and leaders[index] == firsts[i] }
    invariant every j in 0..leaders.size {
      every i in 0..j { leaders[i] < leaders[j] }
    }

    invariant every index, leader in leaders {
      0 <= leader < at
        and firsts[leader] == leader
        and groups[index].size > 0
        and groups[index][0] == hits[leader]
    }

    invariant every index, leader in leaders {
      groups[index]
        == hits[..at].filter(other => are_chained(hits[leader], other, hits, positions, light))
    }

    if firsts[at] == at {
      prove hits[..at].filter(other => are_chained(hit, other, hits, positions, light)) == []
      spec leaders = leaders + [at]
      group_of.push(groups.size)
      groups.push([hit])
    } else {
      group = group_of[firsts[at]]
      group_of.push(group)
      groups[group].push(hit)
    }
  }

  prove every group in groups {
    every hit in group { group == group_around(hit, hits, positions, light) }
  } by {
    chains.one_group_around(group[0], hit, hits, positions, light)
  }

  groups
}
