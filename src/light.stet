// Whether light could connect two hits. It's all worked out in whole numbers, by comparing squares,
// so a pair that's right at the limit is judged exactly and the same on every machine.
import ./times { Window }

// The range leaves room for coordinates from the Earth's center.
pub type Coordinate = Decimal(3) where -10_000_000 <= it <= 10_000_000
pub type Distance = Decimal(3) where it >= 0
pub type RefractiveIndex = Decimal(6) where 1 <= it <= 10

const nanometers_per_ns = 299_792_458

// The slowest light crosses the whole range of coordinates in less than this.
const max_travel_ns = 2_000_000_000

// In meters.
pub data Position { x: Coordinate, y: Coordinate, z: Coordinate }

pub data Light {
  refractive_index: RefractiveIndex,
  tolerance: Window,  // Allows for scattering and timing jitter.
  reach: Distance?,   // Light is absorbed beyond this, if it's given.
}

fn square(n: Int) -> i128 { i128(n) * i128(n) }

// In square millimeters.
fn distance_squared(a: Position, b: Position) -> i128 {
  square(a.x.units - b.x.units) + square(a.y.units - b.y.units) + square(a.z.units - b.z.units)
}

pub fn Light.reaches(self, a: Position, b: Position) -> Bool {
  reach = @reach else return true
  distance_squared(a, b) <= square(reach.units)
}

// Whether `gap` is at most light's travel time from a to b, plus the tolerance.
fn Light.explains_gap(self, a: Position, b: Position, gap: Int) -> Bool {
  if gap <= @tolerance { return true }
  travel_ns = gap - @tolerance
  if travel_ns > max_travel_ns { return false }

  // Millimeters times millionths are nanometers.
  square(travel_ns * nanometers_per_ns) <= distance_squared(a, b) * square(@refractive_index.units)
}

pub fn Light.connects(self, a: Position, b: Position, gap: Int) -> Bool {
  claim never panics

  @reaches(a, b) and @explains_gap(a, b, gap)
}

fn spread(values: [Int]) -> Int {
  (some(low), some(high)) = (values.min(), values.max()) else return 0
  high - low
}

// No two of these positions connect across a longer gap than this.
pub fn Light.gap_limit(self, positions: [Position]) -> Int {
  // No straight path is longer than the three sides of the box around it.
  var millimeters = spread(positions.map(position => position.x.units))
    + spread(positions.map(position => position.y.units))
    + spread(positions.map(position => position.z.units))
  if @reach is some(reach) { millimeters = min(millimeters, reach.units) }
  @tolerance + millimeters * @refractive_index.units / nanometers_per_ns
}
