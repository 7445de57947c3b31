// Boxes around sensors, so that a search can rule out all of them at once.
import ./light { Position, square_millimeters, squared }

// `low` and `high` are opposite corners.
pub data Bounds { low: Position, high: Position }

pub spec fn Bounds.holds(self, position: Position) -> Bool {
  @low.x <= position.x <= @high.x
    and @low.y <= position.y <= @high.y
    and @low.z <= position.z <= @high.z
}

pub spec fn Bounds.encloses(self, other: Bounds) -> Bool {
  lowest(@low, other.low) == @low and highest(@high, other.high) == @high
}

fn lowest(a: Position, b: Position) -> Position {
  Position { x: min(a.x, b.x), y: min(a.y, b.y), z: min(a.z, b.z) }
}

fn highest(a: Position, b: Position) -> Position {
  Position { x: max(a.x, b.x), y: max(a.y, b.y), z: max(a.z, b.z) }
}

pub fn Bounds.at(position: Position) -> Bounds { Bounds { low: position, high: position } }

pub fn Bounds.union(self, other: Bounds) -> Bounds {
  Bounds { low: lowest(@low, other.low), high: highest(@high, other.high) }
}

pub fn Bounds.closest_to(self, position: Position) -> Position {
  highest(@low, lowest(position, @high))
}

// The position's coordinate, in millimeters, on the axis that the box is longest in.
pub fn Bounds.along_longest_side(self, position: Position) -> Int {
  width = @high.x.units - @low.x.units
  depth = @high.y.units - @low.y.units
  height = @high.z.units - @low.z.units
  if width >= max(depth, height) { return position.x.units }
  if depth >= height { position.y.units } else { position.z.units }
}

pub proof fn box_is_no_farther(bounds: Bounds, inside: Position, from: Position) {
  require bounds.holds(inside)
  claim square_millimeters(bounds.closest_to(from), from) <= square_millimeters(inside, from)

  closest = bounds.closest_to(from)
  between_is_closer(from.x.units, closest.x.units, inside.x.units)
  between_is_closer(from.y.units, closest.y.units, inside.y.units)
  between_is_closer(from.z.units, closest.z.units, inside.z.units)
}

proof fn between_is_closer(from: Int, between: Int, to: Int) {
  require from <= between <= to or to <= between <= from
  claim squared(between - from) <= squared(to - from)
}
