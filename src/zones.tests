import ./samples { hit, string, vacuum }

test "with no limit on the reach, there's one zone" {
  zones = Zones(string, [], vacuum)
  expect zones.of_sensor == [0, 0, 0, 0] and zones.near == [[0], [0], [0], [0]]
}

test "a far sensor has its own zone, and doesn't stretch the box of the busy ones" {
  zones =
    Zones(string + [Position { x: 0, y: 0, z: -9_999_999 }], List.filled(99, hit(1, 0)), vacuum)
  expect zones.of_sensor == [0, 0, 0, 0, 4] and zones.near == List.filled(5, [0, 4])
  expect zones.bounds[0] == Bounds { low: string[0], high: string[3] }
}

test "a zone is near only if the box around its sensors is in reach" {
  zones = Zones(string, [], Light { ..vacuum, reach: 62 })
  expect zones.of_sensor == [0, 0, 2, 3]
  expect zones.near == [[0, 2], [0, 2, 3], [0, 2, 3], [0, 2, 3]]
}

test "a reach of nothing leaves only sensors that share a position" {
  zones = Zones(string + [string[1]], [], Light { ..vacuum, reach: 0 })
  expect zones.of_sensor == [0, 1, 2, 3, 1]
  expect zones.near == [[0], [1], [2], [3], [1]]
}
