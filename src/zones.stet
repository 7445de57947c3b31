// Divides the detector into zones, so that a search can pass over the hits that are out of reach.
import ./light { Light, Position }

pub data Zones {
  of_sensor: List<Size>,   // Each sensor's zone, which is known by the index of its first sensor.
  near: List<List<Size>>,  // For each sensor, the zones that may have a sensor in reach of it.
}

// Space is cut into cubes just over half the reach wide, and a zone is the sensors in one cube.
// Larger cubes let in more hits that are out of reach, and smaller ones make more zones to look in.
data Cube { x: Int, y: Int, z: Int }

// `low` and `high` are corners of the smallest box around its sensors.
data Zone { first: Size, low: Position, high: Position }

fn cube_of(position: Position, light: Light) -> Cube {
  reach = light.reach else return Cube { x: 0, y: 0, z: 0 }
  side = reach.units / 2 + 1
  Cube {
    x: position.x.units.floor_div(side),
    y: position.y.units.floor_div(side),
    z: position.z.units.floor_div(side),
  }
}

fn lowest(a: Position, b: Position) -> Position {
  Position { x: min(a.x, b.x), y: min(a.y, b.y), z: min(a.z, b.z) }
}

fn highest(a: Position, b: Position) -> Position {
  Position { x: max(a.x, b.x), y: max(a.y, b.y), z: max(a.z, b.z) }
}

fn Zone.closest_to(self, position: Position) -> Position { highest(@low, lowest(position, @high)) }

fn zones_by_cube(positions: [Position], light: Light) -> Map<Cube, Zone> {
  var zones = Map<Cube, Zone>()
  for sensor, position in positions {
    cube = cube_of(position, light)
    zone = zones.get(cube) else Zone { first: sensor, low: position, high: position }
    zones[cube] = Zone {
      ..zone,
      low: lowest(zone.low, position),
      high: highest(zone.high, position),
    }
  }

  zones
}

fn zones_near(position: Position, zones: Map<Cube, Zone>, light: Light) -> List<Size> {
  cube = cube_of(position, light)
  var near = List<Size>()
  for x in cube.x - 2..cube.x + 3 {
    for y in cube.y - 2..cube.y + 3 {
      for z in cube.z - 2..cube.z + 3 {
        zone = zones.get(Cube { x, y, z }) else continue
        if light.reaches(zone.closest_to(position), position) { near.push(zone.first) }
      }
    }
  }

  near
}

pub fn Zones.new(positions: [Position], light: Light) -> Zones {
  zones = zones_by_cube(positions, light)
  Zones {
    of_sensor: positions.map(position => zones[cube_of(position, light)].first),
    near: positions.map(position => zones_near(position, zones, light)),
  }
}
