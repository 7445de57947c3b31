// Divides the detector into zones, so that a search can pass over the hits that are out of reach,
// and needn't look back in one zone for as long as light takes from another.
//
// Two searches look back from a hit: groups.stet for the hits that it's linked to, and sources.stet
// for the prompt hit that it's delayed from. These five things make them fast, and change no
// answer:
// - A *site* (sites.stet) is a busy cluster of sensors. An ordinary detector is all one site.
// - A *zone* is the sensors of one site that are in one cube of space, or all of them if there's no
//   reach. The zones are made once for the run, and once for all its slides.
// - A *trail* (trails.stet) is one zone's hits, from the latest back. Each search lays its own
//   trails as it goes, and a hit walks only those of the zones that are near it.
// - A *region* (regions.stet) is a node in a tree of all the sensors, and knows its latest hit. The
//   tree takes no notice of sites or zones. Only sources.stet uses it, when its walks get too long.
// - *Bounds* (bounds.stet) are the box around a zone or a region. They show that all of its sensors
//   are out of reach, or that light from any of them would have arrived sooner.
part proofs/zones

import ./bounds { Bounds, box_is_no_farther }
import ./hits { Hit }
import ./light { Light, Position, squared }
import ./sites { site_of_each }

pub data Zones {
  of_sensor: List<Size>,   // Each sensor's zone, which is known by the index of its first sensor.
  bounds: List<Bounds>,    // For each zone, the box around its sensors.
  near: List<List<Size>>,  // For each sensor, the zones that may have a sensor in reach of it.
}

// Whoever looks in the zones near a sensor will find every sensor that's in reach of it, each
// inside its zone's box.
pub spec fn Zones.hide_nothing(self, positions: [Position], light: Light) -> Bool {
  @of_sensor.size == positions.size
    and @bounds.size == positions.size
    and @near.size == positions.size
    and (every sensor, zone in @of_sensor {
      zone < @bounds.size and @bounds[zone].holds(positions[sensor])
    })
    and every a in 0..positions.size {
      every b in 0..positions.size {
        if light.is_in_reach(positions[a], positions[b]) { @near[b].has(@of_sensor[a]) }
      }
    }
}

// Space is cut into cubes just over half the reach wide, and a zone is one site's sensors in one
// cube. Larger cubes let in more hits that are out of reach, and smaller ones make more zones to
// look in.
data Cube { x: Int, y: Int, z: Int }

fn cube_of(position: Position, light: Light) -> Cube {
  reach = light.reach else return Cube { x: 0, y: 0, z: 0 }
  side = reach.units / 2 + 1
  Cube {
    x: position.x.units.floor_div(side),
    y: position.y.units.floor_div(side),
    z: position.z.units.floor_div(side),
  }
}

fn zones_near(
  position: Position,
  by_cube: Map<Cube, List<Size>>,
  bounds: [Bounds],
  light: Light,
) -> List<Size> {
  claim every other, zones in by_cube {
    if are_close(other, cube_of(position, light)) {
      has_all_in_reach(result, zones, position, bounds, light)
    }
  }

  cube = cube_of(position, light)
  var near = List<Size>()
  for x in cube.x - 2..cube.x + 3 {
    for y in cube.y - 2..cube.y + 3 {
      for z in cube.z - 2..cube.z + 3 {
        invariant every other, zones in by_cube {
          if are_close(other, cube) and (other.x, other.y, other.z) < (x, y, z) {
            has_all_in_reach(near, zones, position, bounds, light)
          }
        }

        zones = by_cube.get(Cube { x, y, z }) else continue
        spec before = near
        for done, zone in zones {
          invariant every each in before { near.has(each) }
          invariant has_all_in_reach(near, zones[..done], position, bounds, light)

          if light.reaches(bounds[zone].closest_to(position), position) { near.push(zone) }
        }
      }
    }
  }

  near
}

// The zones work for any hits, and are quickest for those that fall on the sensors as these do.
pub fn Zones.new(positions: [Position], hits: [Hit], light: Light) -> Zones {
  claim result.hide_nothing(positions, light)

  site_of = site_of_each(positions, hits)
  var of_sensor = List<Size>(), bounds = positions.map(position => Bounds.at(position))
  var by_cube = Map<Cube, List<Size>>()
  for sensor, position in positions {
    invariant of_sensor.size == sensor and bounds.size == positions.size
    invariant every done, zone in of_sensor {
      zone < bounds.size
        and bounds[zone].holds(positions[done])
        and by_cube.get(cube_of(positions[done], light)) is some(zones)
        and zones.has(zone)
    }

    edit in_cube = by_cube.get_or_insert(cube_of(position, light), [])
    zone: Size = in_cube.first_where(first => site_of[first] == site_of[sensor]) else sensor
    in_cube.push_unique(zone)
    of_sensor.push(zone)
    bounds[zone] = bounds[zone].union(Bounds.at(position))
  }

  prove every sensor, a in positions {
    every b in positions {
      if light.is_in_reach(a, b) {
        are_close(cube_of(a, light), cube_of(b, light))
          and light.is_in_reach(bounds[of_sensor[sensor]].closest_to(b), b)
      }
    }
  } by {
    cubes_in_reach_are_close(a, b, light)
    box_is_no_farther(bounds[of_sensor[sensor]], a, b)
  }

  near = positions.map(position => zones_near(position, by_cube, bounds, light))
  Zones { of_sensor, bounds, near }
}
