// A small detector that several modules' tests share.
import ./hits { Hit }
import ./light { Light, Position }
import ./spans { Span }
import ./times { Time }

// Four sensors on a string. In a vacuum, light takes just over 100 ns from each to the next.
pub const string: List<Position> = [
  Position { x: 0, y: 0, z: 0 },
  Position { x: 0, y: 0, z: 30 },
  Position { x: 0, y: 0, z: 60 },
  Position { x: 0, y: 0, z: 90 },
]

pub const vacuum = Light { refractive_index: 1, tolerance: 0, reach: none }

pub fn hit(sensor: Size, time: Time) -> Hit { Hit { time, sensor } }
pub fn span(start: Time, end: Time) -> Span { Span { start, end } }
