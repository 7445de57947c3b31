// Finds the latest hit that's in reach of a position, however many hits are out of reach.
//
// The sensors are halved again and again, into regions that each know their latest hit. Region 1
// has every sensor, and region r's halves are 2r and 2r + 1. The upper half of the numbers are the
// leaves, which have one sensor each.
part proofs/regions

import ./bounds { Bounds, box_is_no_farther }
import ./light { Light, Position }
import ./trails { Mark }

pub type Regions {
  bounds: List<Bounds>,  // For each region, the box around its sensors.
  latest: List<Mark>,    // For each region, the mark after its last hit, or 0.
  leaf_of: List<Size>,   // For each sensor.
  pub readonly hit_count: Size,
  pub readonly positions: ProofOnly<List<Position>>,  // Each sensor's.
  pub readonly heard: ProofOnly<List<Size>>,          // Each hit's sensor.
}
  claim @latest.size == @bounds.size and @latest.size >= 2 and @latest.size % 2 == 0
  claim @leaf_of.size == @positions.size and @hit_count == @heard.size
  claim every sensor, leaf in @leaf_of {
    @latest.size / 2 <= leaf < @latest.size and @bounds[leaf] == Bounds.at(@positions[sensor])
  }

  claim every region in 2..@bounds.size { @bounds[region / 2].encloses(@bounds[region]) }
  claim every region in 2..@latest.size { @latest[region] <= @latest[region / 2] }
  claim every mark in @latest { mark <= @hit_count }
  claim every hit, sensor in @heard { sensor < @leaf_of.size and hit < @latest[@leaf_of[sensor]] }
  claim every leaf in @latest.size / 2..@latest.size {
    @latest[leaf] == 0 or @leaf_of[@heard[@latest[leaf] - 1]] == leaf
  }

// Puts the sensors in each half of the list close together, and so on within each half.
fn arrange(edit sensors: [Size], positions: [Position]) {
  claim is_permutation(sensors, old sensors)

  if sensors.size <= 2 { return }

  var bounds = Bounds.at(positions[sensors[0]])
  for sensor in sensors { bounds = bounds.union(Bounds.at(positions[sensor])) }
  sensors.sort_by_int(sensor => bounds.along_longest_side(positions[sensor]))
  half = sensors.size / 2
  arrange(edit sensors[..half], positions)
  arrange(edit sensors[half..], positions)
}

pub fn Regions.new(positions: [Position]) -> Regions {
  require positions.size > 0
  claim result.positions == positions and result.hit_count == 0

  // Some sensors are repeated to fill the leaves. Only one of each gets its hits.
  var leaves = 1
  while leaves < positions.size { leaves *= 2 }
  var sensors: List<Size> = List.filled_by(leaves, at => at % positions.size)
  arrange(edit sensors, positions)

  var bounds = List.filled(2 * leaves, Bounds.at(positions[0]))
  var leaf_of: List<Size> = List.filled(positions.size, 0)
  for at, sensor in sensors {
    invariant every done in sensors[..at] {
      done < positions.size
        and leaves <= leaf_of[done] < leaves + at
        and bounds[leaf_of[done]] == Bounds.at(positions[done])
    }

    leaf_of[sensor] = leaves + at
    bounds[leaves + at] = Bounds.at(positions[sensor])
  }

  for region in reverse 1..leaves {
    invariant every half in 2 * region..2 * leaves { bounds[half / 2].encloses(bounds[half]) }

    bounds[region] = bounds[2 * region].union(bounds[2 * region + 1])
  }

  Regions {
    bounds,
    latest: List.filled(2 * leaves, 0),
    leaf_of,
    hit_count: 0,
    positions: proof_only(positions),
    heard: proof_only([]),
  }
}

// Adds the next hit, which is on this sensor.
pub fn Regions.add(edit self, sensor: Size) {
  claim @heard == old @heard + [sensor] and @positions == old @positions

  @heard = proof_only(@heard + [sensor])
  @hit_count += 1
  var region = @leaf_of[sensor]
  while region > 0 {
    invariant every other, mark in @latest { mark == (old @latest)[other] or mark == @hit_count }
    invariant every half in 2..@latest.size {
      half / 2 == region or @latest[half] <= @latest[half / 2]
    }

    invariant region == @leaf_of[sensor]
      or (region < @latest.size / 2 and @latest[@leaf_of[sensor]] == @hit_count)

    @latest[region] = @hit_count
    region /= 2
  }
}

// Returns the mark after this region's latest hit that's in reach, if that's later than `found`.
// Otherwise, returns `found`.
fn Regions.search(self, region: Size, found: Mark, position: Position, light: Light) -> Mark {
  proved require 1 <= region < @latest.size
  claim result == found
    or (found < result <= @hit_count and @is_in_reach(result - 1, position, light))
  claim every leaf in @latest.size / 2..@latest.size {
    if is_part_of(leaf, region) and @latest[leaf] > result {
      not @is_in_reach(@latest[leaf] - 1, position, light)
    }
  }

  proof region_covers_its_leaves(self, region, position, light)
  latest = @latest[region]
  if latest <= found or not light.reaches(@bounds[region].closest_to(position), position) {
    return found
  }

  if 2 * region >= @latest.size { return latest }

  // What's found in the half with the later hit often rules out the other.
  (low, high) = (2 * region, 2 * region + 1)
  (later, earlier) = if @latest[low] == latest { (low, high) } else { (high, low) }
  @search(earlier, @search(later, found, position, light), position, light)
}

pub spec fn Regions.is_in_reach(self, hit: Int, position: Position, light: Light) -> Bool {
  0 <= hit < @heard.size
    and @heard[hit] < @positions.size
    and light.is_in_reach(@positions[@heard[hit]], position)
}

// Returns the mark after the latest hit that's in reach, or 0 if there's none.
pub fn Regions.latest_in_reach(self, position: Position, light: Light) -> Mark {
  claim result == 0 or @is_in_reach(result - 1, position, light)
  claim every hit in result..@hit_count { not @is_in_reach(hit, position, light) }

  @search(1, 0, position, light)
}
