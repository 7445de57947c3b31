import ./samples { hit }

test "many hits on one sensor are noise" {
  group = [hit(0, 0), hit(0, 1), hit(0, 2)]
  expect select_events([group], 2) == Found { noise: group }
}

test "the threshold counts sensors, and not hits" {
  group = [hit(0, 0), hit(1, 1), hit(0, 2), hit(2, 3)]
  expect select_events([group], 3) == Found { events: [Event { prompt: group }] }
  expect select_events([group], 4) == Found { noise: group }
}
