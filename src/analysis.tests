import ./samples { hit, span, string, vacuum }

const usual = Settings {
  run: span(0, 10_000),
  light: vacuum,
  min_sensors: 2,
  triggers: Set(),
  min_listening: 3,
  echo_window: 50,
  delayed_window: 1000,
}

// Sensor 0 is busy from 2000 to 4000, and the detector is blind for the second half of that.
fn analyzed(hits: List<Hit>) -> Analysis {
  var sensors = string.map(position => Sensor { name: "", position, cable_delay: 0 })
  sensors[0].busy = [span(2000, 4000)]
  sensors[1].busy = [span(3000, 4000)]
  analyze(hits.sorted(), sensors, usual)
}

test "an echo can't complete a coincidence" {
  analysis = analyzed([hit(0, 0), hit(0, 50), hit(1, 140)])
  expect analysis.events.is_empty() and analysis.echoes == [hit(0, 50)]
}

test "a hit from before the run or in busy time still has echoes" {
  analysis = analyzed([hit(0, -1), hit(0, 10), hit(0, 3999), hit(0, 4010)])
  expect analysis.echoes == [hit(0, 10), hit(0, 4010)]
  expect analysis.outside_run == [hit(0, -1)] and analysis.while_busy == [hit(0, 3999)]
}

test "a busy sensor's hit is left out of an event that the others make" {
  analysis = analyzed([hit(0, 2500), hit(1, 2500), hit(2, 2500)])
  expect analysis.events == [Event { prompt: [hit(1, 2500), hit(2, 2500)] }]
}

test "a coincidence in blind time, or at the run's end, is no event" {
  analysis = analyzed([hit(2, 3000), hit(3, 3000), hit(2, 10_000), hit(3, 10_000)])
  expect analysis.events.is_empty()
  expect analysis.while_blind.size == 2 and analysis.outside_run.size == 2
}
