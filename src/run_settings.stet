// What the analysis of a run is told, besides its input.
import ./events { MinSensors }
import ./light { Light }
import ./spans { Span }
import ./times { Window }

pub data Settings {
  run: Span,
  light: Light,
  min_sensors: MinSensors,
  min_listening: Int,
  echo_window: Window,
  delayed_window: Window,
}
