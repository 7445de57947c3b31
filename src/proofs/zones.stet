// Why a sensor that's in reach is always in a zone that's near.
part of zones

spec fn Zone.holds(self, position: Position) -> Bool {
  @low.x <= position.x <= @high.x
    and @low.y <= position.y <= @high.y
    and @low.z <= position.z <= @high.z
}

spec fn are_close(a: Cube, b: Cube) -> Bool {
  -2 <= a.x - b.x <= 2 and -2 <= a.y - b.y <= 2 and -2 <= a.z - b.z <= 2
}

proof fn cubes_in_reach_are_close(a: Position, b: Position, light: Light) {
  require light.is_in_reach(a, b)
  claim are_close(cube_of(a, light), cube_of(b, light))

  if light.reach is some(reach) {
    close_on_one_axis(a.x.units, b.x.units, reach.units)
    close_on_one_axis(a.y.units, b.y.units, reach.units)
    close_on_one_axis(a.z.units, b.z.units, reach.units)
  }
}

proof fn close_on_one_axis(a: Int, b: Int, reach: Int) {
  require reach >= 0, squared(a - b) <= squared(reach)
  claim -2 <= a.floor_div(reach / 2 + 1) - b.floor_div(reach / 2 + 1) <= 2

  prove -reach <= a - b <= reach
}

proof fn box_is_no_farther(zone: Zone, inside: Position, from: Position) {
  require zone.holds(inside)
  claim square_millimeters(zone.closest_to(from), from) <= square_millimeters(inside, from)

  closest = zone.closest_to(from)
  between_is_closer(from.x.units, closest.x.units, inside.x.units)
  between_is_closer(from.y.units, closest.y.units, inside.y.units)
  between_is_closer(from.z.units, closest.z.units, inside.z.units)
}

proof fn between_is_closer(from: Int, between: Int, to: Int) {
  require from <= between <= to or to <= between <= from
  claim squared(between - from) <= squared(to - from)
}
