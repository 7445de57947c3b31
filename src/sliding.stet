// What it means for hits to slide, a nanosecond at a time. Only claims and proofs use this module.
import ./detector { Sensor }
import ./hits { Hit }
import ./run_settings { Settings }
import ./screening { is_usable }
import ./times { Time }

// How many of this sensor's usable nanoseconds come before this time.
pub spec fn usable_before(time: Time, sensor: Size, sensors: [Sensor], settings: Settings) -> Int {
  decreases time - settings.run.start

  if time <= settings.run.start { return 0 }
  usable_before(time - 1, sensor, sensors, settings)
    + Int(is_usable(time - 1, sensor, sensors, settings))
}

// A hit of sensor i goes i × stride usable nanoseconds later round that sensor's ring.
pub spec fn slides_to(
  from: Hit,
  to: Hit,
  stride: Int,
  sensors: [Sensor],
  settings: Settings,
) -> Bool {
  opaque
  lap = usable_before(settings.run.end, from.sensor, sensors, settings)
  to.sensor == from.sensor
    and is_usable(to.time, to.sensor, sensors, settings)
    and lap > 0
    and usable_before(to.time, to.sensor, sensors, settings)
      == (usable_before(from.time, from.sensor, sensors, settings) + from.sensor * stride) % lap
}

// `moved` has where each hit slides to, once, and nothing else.
pub spec fn is_slide_of(
  moved: [Hit],
  hits: [Hit],
  stride: Int,
  sensors: [Sensor],
  settings: Settings,
) -> Bool {
  opaque
  moved.strictly_sorted((a, b) => a < b)
    and (every from in hits {
      any to in moved { slides_to(from, to, stride, sensors, settings) }
    })
    and every to in moved {
      any from in hits { slides_to(from, to, stride, sensors, settings) }
    }
}

pub spec fn has_same_counts(a: [Hit], b: [Hit]) -> Bool {
  every sensor: Size {
    a.count(hit => hit.sensor == sensor) == b.count(hit => hit.sensor == sensor)
  }
}
