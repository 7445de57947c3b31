// Whether light could connect two hits. It's all worked out in whole numbers, by comparing squares,
// so a pair that's right at the limit is judged exactly and the same on every machine.
import ./times { Window }

// The range leaves room for coordinates from the Earth's center.
pub type Coordinate = Decimal(3) where -10_000_000 <= it <= 10_000_000
pub type Distance = Decimal(3) where it >= 0
pub type RefractiveIndex = Decimal(6) where 1 <= it <= 10

const nanometers_per_ns = 299_792_458

// The slowest light crosses the whole range of coordinates in less than this.
const max_travel_ns = 2_000_000_000

// In meters.
pub data Position { x: Coordinate, y: Coordinate, z: Coordinate }

pub data Light {
  refractive_index: RefractiveIndex,
  tolerance: Window,  // Allows for scattering and timing jitter.
  reach: Distance?,   // Light is absorbed beyond this, if it's given.
}

// The rules, as the claims state them. They have exact arithmetic, and share nothing with the code.
pub spec fn squared(n: Int) -> Int { n * n }

pub spec fn square_millimeters(a: Position, b: Position) -> Int {
  squared(a.x.units - b.x.units) + squared(a.y.units - b.y.units) + squared(a.z.units - b.z.units)
}

pub spec fn Light.is_in_reach(self, a: Position, b: Position) -> Bool {
  if @reach is some(reach) { square_millimeters(a, b) <= squared(reach.units) } else { true }
}

// The sensors are in reach, and gap <= distance * refractive index / c + tolerance.
pub spec fn Light.can_connect(self, a: Position, b: Position, gap: Int) -> Bool {
  @is_in_reach(a, b)
    and (gap <= @tolerance
      or squared((gap - @tolerance) * 299_792_458)
        <= square_millimeters(a, b) * squared(@refractive_index.units))
}

fn square(n: Int) -> i128 { i128(n) * i128(n) }

// In square millimeters.
fn distance_squared(a: Position, b: Position) -> i128 {
  square(a.x.units - b.x.units) + square(a.y.units - b.y.units) + square(a.z.units - b.z.units)
}

pub fn Light.reaches(self, a: Position, b: Position) -> Bool {
  claim result == @is_in_reach(a, b)

  reach = @reach else return true
  distance_squared(a, b) <= square(reach.units)
}

// Whether `gap` is at most light's travel time from a to b, plus the tolerance.
fn Light.explains_gap(self, a: Position, b: Position, gap: Int) -> Bool {
  if gap <= @tolerance { return true }
  travel_ns = gap - @tolerance
  if travel_ns > max_travel_ns { return false }

  // Millimeters times millionths are nanometers.
  square(travel_ns * nanometers_per_ns) <= distance_squared(a, b) * square(@refractive_index.units)
}

pub fn Light.connects(self, a: Position, b: Position, gap: Int) -> Bool {
  claim never panics
  claim result == @can_connect(a, b, gap)

  @reaches(a, b) and @explains_gap(a, b, gap)
}

fn spread(values: [Int]) -> Int {
  claim result >= 0
  claim every a in values {
    every b in values { a - b <= result }
  }

  (some(low), some(high)) = (values.min(), values.max()) else return 0
  high - low
}

pub fn Light.gap_limit(self, positions: [Position]) -> Int {
  // No two of these positions connect across a longer gap than this.
  claim every a in positions {
    every b in positions {
      every gap: Int {
        if @can_connect(a, b, gap) { gap <= result }
      }
    }
  }

  // No straight path is longer than the three sides of the box around it.
  width = spread(positions.map(position => position.x.units))
  depth = spread(positions.map(position => position.y.units))
  height = spread(positions.map(position => position.z.units))
  var millimeters = width + depth + height
  if @reach is some(reach) { millimeters = min(millimeters, reach.units) }

  prove every a in positions {
    every b in positions {
      every gap: Int {
        if @can_connect(a, b, gap) {
          (gap - @tolerance) * nanometers_per_ns <= millimeters * @refractive_index.units
        }
      }
    }
  } by {
    diagonal_is_shorter(a, b, width, depth, height)
    travel_is_bounded(self, a, b, gap, millimeters)
  }

  @tolerance + millimeters * @refractive_index.units / nanometers_per_ns
}

proof fn diagonal_is_shorter(a: Position, b: Position, width: Int, depth: Int, height: Int) {
  require -width <= a.x.units - b.x.units <= width
  require -depth <= a.y.units - b.y.units <= depth
  require -height <= a.z.units - b.z.units <= height
  claim square_millimeters(a, b) <= squared(width + depth + height)
}

proof fn travel_is_bounded(light: Light, a: Position, b: Position, gap: Int, millimeters: Int) {
  require light.can_connect(a, b, gap)
  require millimeters >= 0, square_millimeters(a, b) <= squared(millimeters)
  claim (gap - light.tolerance) * nanometers_per_ns <= millimeters * light.refractive_index.units

  index = light.refractive_index.units

  // Scale the bound on the distance by the index, and then take square roots.
  mul_monotonic(square_millimeters(a, b), squared(millimeters), squared(index))
  roots_keep_order((gap - light.tolerance) * nanometers_per_ns, millimeters * index)
}

proof fn roots_keep_order(a: Int, b: Int) {
  claim if b >= 0 and squared(a) <= squared(b) { a <= b }
}
