import ./light { Distance }
import ./samples { string, vacuum }

test "the latest hit in reach is found behind later ones that aren't" {
  var regions = Regions(string[..3])
  for sensor in [1, 0, 2, 2, 2] { regions.add(sensor) }
  reaches: List<Distance> = [0, 30, 60]
  latest = reaches.map(reach => {
    string.map(position => regions.latest_in_reach(position, Light { ..vacuum, reach }))
  })

  expect latest == [[2, 1, 5, 0], [2, 5, 5, 5], [5, 5, 5, 5]]
}

test "sensors that are close together share a half" {
  var sensors: List<Size> = [3, 0, 2, 1]
  arrange(edit sensors, string)
  expect sensors == [0, 1, 2, 3]
}
