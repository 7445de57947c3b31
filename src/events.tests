import ./samples { hit }

test "many hits on one sensor are noise" {
  group = [hit(0, 0), hit(0, 1), hit(0, 2)]
  expect select_events([group], 2, Set()) == Found { noise: group }
}

test "the threshold counts sensors, and not hits" {
  group = [hit(0, 0), hit(1, 1), hit(0, 2), hit(2, 3)]
  expect select_events([group], 3, Set()) == Found { events: [Event { prompt: group }] }
  expect select_events([group], 4, Set()) == Found { noise: group }
}

test "a trigger keeps a small group only if it's in that group" {
  (seen, unseen) = ([hit(0, 0), hit(1, 1)], [hit(2, 500), hit(3, 501)])
  trigger: Size = each(0, 1)
  expect select_events([seen, unseen], 4, Set.of([trigger]))
    == Found { events: [Event { prompt: seen }], noise: unseen }
}
