// Divides the detector into zones, so that a search can pass over the hits that are out of reach.
part proofs/zones

import ./bounds { Bounds, box_is_no_farther }
import ./light { Light, Position, squared }

pub data Zones {
  of_sensor: List<Size>,   // Each sensor's zone, which is known by the index of its first sensor.
  near: List<List<Size>>,  // For each sensor, the zones that may have a sensor in reach of it.
}

// Whoever looks in the zones near a sensor will find every sensor that's in reach of it.
pub spec fn Zones.hide_nothing(self, positions: [Position], light: Light) -> Bool {
  @of_sensor.size == positions.size
    and @near.size == positions.size
    and every a in 0..positions.size {
      every b in 0..positions.size {
        if light.is_in_reach(positions[a], positions[b]) { @near[b].has(@of_sensor[a]) }
      }
    }
}

// Space is cut into cubes just over half the reach wide, and a zone is the sensors in one cube.
// Larger cubes let in more hits that are out of reach, and smaller ones make more zones to look in.
data Cube { x: Int, y: Int, z: Int }

data Zone { first: Size, bounds: Bounds }

fn cube_of(position: Position, light: Light) -> Cube {
  reach = light.reach else return Cube { x: 0, y: 0, z: 0 }
  side = reach.units / 2 + 1
  Cube {
    x: position.x.units.floor_div(side),
    y: position.y.units.floor_div(side),
    z: position.z.units.floor_div(side),
  }
}

fn zones_by_cube(positions: [Position], light: Light) -> Map<Cube, Zone> {
  claim every position in positions {
    result.get(cube_of(position, light)) is some(zone) and zone.bounds.holds(position)
  }

  var zones = Map<Cube, Zone>()
  for sensor, position in positions {
    cube = cube_of(position, light)
    zone = zones.get(cube) else Zone { first: sensor, bounds: Bounds.at(position) }
    zones[cube] = Zone { ..zone, bounds: zone.bounds.union(Bounds.at(position)) }
  }

  zones
}

fn zones_near(position: Position, zones: Map<Cube, Zone>, light: Light) -> List<Size> {
  claim every other, zone in zones {
    if are_close(other, cube_of(position, light))
        and light.is_in_reach(zone.bounds.closest_to(position), position) {
      result.has(zone.first)
    }
  }

  cube = cube_of(position, light)
  var near = List<Size>()
  for x in cube.x - 2..cube.x + 3 {
    for y in cube.y - 2..cube.y + 3 {
      for z in cube.z - 2..cube.z + 3 {
        invariant every other, zone in zones {
          if are_close(other, cube)
              and (other.x, other.y, other.z) < (x, y, z)
              and light.is_in_reach(zone.bounds.closest_to(position), position) {
            near.has(zone.first)
          }
        }

        zone = zones.get(Cube { x, y, z }) else continue
        if light.reaches(zone.bounds.closest_to(position), position) { near.push(zone.first) }
      }
    }
  }

  near
}

pub fn Zones.new(positions: [Position], light: Light) -> Zones {
  claim result.hide_nothing(positions, light)

  zones = zones_by_cube(positions, light)
  prove every a in positions {
    every b in positions {
      if light.is_in_reach(a, b) {
        are_close(cube_of(a, light), cube_of(b, light))
          and light.is_in_reach(zones[cube_of(a, light)].bounds.closest_to(b), b)
      }
    }
  } by {
    cubes_in_reach_are_close(a, b, light)
    box_is_no_farther(zones[cube_of(a, light)].bounds, a, b)
  }

  Zones {
    of_sensor: positions.map(position => zones[cube_of(position, light)].first),
    near: positions.map(position => zones_near(position, zones, light)),
  }
}
