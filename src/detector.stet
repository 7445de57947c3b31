// What's known about each sensor.
import ./light { Position }
import ./spans { Span }
import ./times { CableDelay, Time, Timestamp }

pub data Sensor {
  name: Text,
  position: Position,
  cable_delay: CableDelay,
  busy: List<Span> = [],  // In corrected time. These may overlap, and be in any order.
}

// When a signal left this sensor, given when it reached the readout.
pub fn Sensor.corrected(self, recorded: Timestamp) -> Time { recorded - @cable_delay }

pub spec fn Sensor.is_busy(self, time: Time) -> Bool {
  any span in @busy { span.start <= time < span.end }
}

pub data UnknownSensors { names: Set<Text> }

// The positions in `sensors` of those that have these names.
pub fn sensors_named(names: [Text], sensors: [Sensor]) -> Set<Size> {
  claim fails == any name in names { not sensors.any(sensor => sensor.name == name) }
  claim if succeeds {
    every index: Size {
      result.has(index) == (index < sensors.size and names.has(sensors[index].name))
    }
  }

  wanted = Set.of(names)
  unknown = wanted.difference(Set.of(sensors.map(sensor => sensor.name)))
  if not unknown.is_empty() { fail UnknownSensors { names: unknown } }

  var found = Set<Size>()
  for index, sensor in sensors {
    if wanted.has(sensor.name) { found.add(index) }
  }

  found
}
