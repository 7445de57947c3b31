// Why a sensor that's in reach is always in a zone that's near.
part of zones

// `near` has each of these zones whose box is in reach.
spec fn has_all_in_reach(
  near: [Size],
  zones: [Size],
  position: Position,
  bounds: [Bounds],
  light: Light,
) -> Bool {
  every zone in zones {
    if zone < bounds.size and light.is_in_reach(bounds[zone].closest_to(position), position) {
      near.has(zone)
    }
  }
}

spec fn are_close(a: Cube, b: Cube) -> Bool {
  -2 <= a.x - b.x <= 2 and -2 <= a.y - b.y <= 2 and -2 <= a.z - b.z <= 2
}

proof fn cubes_in_reach_are_close(a: Position, b: Position, light: Light) {
  require light.is_in_reach(a, b)
  claim are_close(cube_of(a, light), cube_of(b, light))

  if light.reach is some(reach) {
    close_on_one_axis(a.x.units, b.x.units, reach.units)
    close_on_one_axis(a.y.units, b.y.units, reach.units)
    close_on_one_axis(a.z.units, b.z.units, reach.units)
  }
}

proof fn close_on_one_axis(a: Int, b: Int, reach: Int) {
  require reach >= 0, squared(a - b) <= squared(reach)
  claim -2 <= a.floor_div(reach / 2 + 1) - b.floor_div(reach / 2 + 1) <= 2

  prove -reach <= a - b <= reach
}
