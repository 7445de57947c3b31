// Sorts hits into groups. Two hits share a group if a chain of hits leads from one to the other, in
// which each step is between different sensors and is one that light can connect.
import graph
import ./hits { Hit, is_in_time_order }
import ./light { Light, Position }

fn are_connected(earlier: Hit, later: Hit, positions: [Position], light: Light) -> Bool {
  earlier.sensor != later.sensor
    and light.connects(
      positions[earlier.sensor],
      positions[later.sensor],
      later.time - earlier.time,
    )
}

// For each hit, returns the index of the first hit in its group.
fn first_in_group(hits: [Hit], positions: [Position], light: Light) -> List<Size> {
  gap_limit = light.gap_limit(positions)
  var sets = graph.UnionFind.new()

  // All of hits[joined_from[i]..=i] are in one group, so a hit that joins the last of them needn't
  // be compared with the rest. Without this, a bright event would take quadratic time.
  var joined_from = List<Size>()
  for at, hit in hits {
    var unseen = at
    while unseen > 0 and hit.time - hits[unseen - 1].time <= gap_limit {
      other = unseen - 1
      if are_connected(hits[other], hit, positions, light) { _ = sets.union(other, at) }
      unseen = if sets.find(other) == sets.find(at) { joined_from[other] } else { other }
    }

    var first = at
    while first > 0 and sets.find(first - 1) == sets.find(at) { first = joined_from[first - 1] }
    joined_from.push(first)
  }

  sets.labels(hits.size)
}

// Each group is in time order, and the groups are in the order of their first hits.
pub fn group_hits(hits: [Hit], positions: [Position], light: Light) -> List<List<Hit>> {
  proved require is_in_time_order(hits)
  claim every hit: Hit {
    result.sum(group => group.count_of(hit)) == hits.count_of(hit)
  }

  firsts = first_in_group(hits, positions, light)
  var groups = List<List<Hit>>(), group_of = List<Size>()
  for at, hit in hits {
    if firsts[at] == at {
      group_of.push(groups.size)
      groups.push([hit])
    } else {
      group = group_of[firsts[at]]
      group_of.push(group)
      groups[group].push(hit)
    }
  }

  groups
}
