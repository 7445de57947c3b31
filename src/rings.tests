import ./samples { hit, span, string, vacuum }

// Moves one hit of sensor 1, whose shift is the stride. The other two sensors make the blind time.
fn moved(time: Time, shift: Int, busy: List<Span>, blind: [Span], run: Span) -> List<Hit> {
  sensor = Sensor { name: "", position: string[0], cable_delay: 0, busy }
  other = Sensor { ..sensor, busy: blind }
  settings = Settings {
    run,
    light: vacuum,
    min_sensors: 2,
    triggers: Set(),
    min_listening: 2,
    echo_window: 0,
    delayed_window: 0,
  }

  Rings([hit(1, time)], [other, sensor, other], SpanSet.of(blind), settings).turned(shift)
}

test "a hit steps over blind and busy time, and goes round as many laps as it takes" {
  busy: List<Span> = [span(90, 102), span(104, 108), span(111, 112), span(118, 130)]
  usable: List<Time> = [102, 103, 113, 114, 117]
  for from, time in usable {
    for shift in 0..16 {
      expect moved(time, shift, busy, [span(106, 113), span(115, 117)], span(100, 120))
        == [hit(1, usable[(from + shift) % 5])]
    }
  }
}

test "a ring of one nanosecond leaves its hit where it is" {
  expect moved(7, each(0, 1, 1_000_000), [span(0, 7)], [span(8, 10)], span(0, 10)) == [hit(1, 7)]
}

test "the longest run's ring stays exact" {
  last = 4_000_000_000_000_000_000
  (from, to) = each((last - 1, last - 2), (-last, last - 1))
  expect moved(from, 2 * last - 11, [span(-5, 0)], [span(0, 5)], span(-last, last)) == [hit(1, to)]
}
