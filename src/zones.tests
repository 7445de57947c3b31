import ./samples { string, vacuum }

test "with no limit on the reach, there's one zone" {
  expect Zones(string, vacuum) == Zones { of_sensor: [0, 0, 0, 0], near: [[0], [0], [0], [0]] }
}

test "a zone is near only if the box around its sensors is in reach" {
  zones = Zones(string, Light { ..vacuum, reach: 62 })
  expect zones.of_sensor == [0, 0, 2, 3]
  expect zones.near == [[0, 2], [0, 2, 3], [0, 2, 3], [0, 2, 3]]
}

test "a reach of nothing leaves only sensors that are in one place" {
  zones = Zones(string + [string[1]], Light { ..vacuum, reach: 0 })
  expect zones.of_sensor == [0, 1, 2, 3, 1]
  expect zones.near == [[0], [1], [2], [3], [1]]
}
