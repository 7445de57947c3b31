fn on(sensor: Size, times: [Time]) -> List<Hit> { times.map(time => Hit { time, sensor }) }

test "hits at the same time are ordered by sensor" {
  expect in_time_order(on(1, [7, 5]) + on(0, [7])) == on(1, [5]) + on(0, [7]) + on(1, [7])
}

test "the echo window includes its last nanosecond" {
  expect remove_echoes(on(0, [0, 50]), 50) == Sifted { kept: on(0, [0]), dropped: on(0, [50]) }
  expect remove_echoes(on(0, [0, 51]), 50) == Sifted { kept: on(0, [0, 51]) }
}

test "an echo doesn't restart the window" {
  expect remove_echoes(on(0, [0, 40, 80, 120, 160]), 50).kept == on(0, [0, 80, 160])
}

test "a hit on another sensor is never an echo" {
  expect remove_echoes(on(0, [0]) + on(1, [0]) + on(2, [10]), 50).dropped.is_empty()
}

test "a repeated hit is an echo, even with no window" {
  expect remove_echoes(on(0, [3, 3, 4]), 0) == Sifted { kept: on(0, [3, 4]), dropped: on(0, [3]) }
}
