// What's known about each sensor.
import ./light { Position }
import ./spans { Span }
import ./times { CableDelay, Time, Timestamp }

pub data Sensor {
  name: Text,
  position: Position,
  cable_delay: CableDelay,
  busy: List<Span> = [],  // In corrected time. These may overlap, and be in any order.
}

// When a signal left this sensor, given when it reached the readout.
pub fn Sensor.corrected(self, recorded: Timestamp) -> Time { recorded - @cable_delay }

pub spec fn Sensor.is_busy(self, time: Time) -> Bool {
  any span in @busy { span.start <= time < span.end }
}
