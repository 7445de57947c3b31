// What the analysis of a run is told, besides its input.
import ./events { MinSensors, makes_event }
import ./hits { Hit }
import ./light { Light }
import ./spans { Span }
import ./times { Window }

pub data Settings {
  run: Span,
  light: Light,
  min_sensors: MinSensors,
  triggers: Set<Size>,  // The sensors whose groups don't need min_sensors.
  min_listening: Int,
  echo_window: Window,
  delayed_window: Window,
}

pub spec fn Settings.accepts(self, group: [Hit]) -> Bool {
  makes_event(group, @min_sensors, @triggers)
}
