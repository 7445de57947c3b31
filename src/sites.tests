import ./samples { hit, string }

const far_up = Position { x: 0, y: 0, z: 9_999_999 }
const far_down = Position { x: 0, y: 0, z: -9_999_999 }

fn hits_by_sensor(counts: [Size]) -> List<Hit> {
  var hits = List<Hit>()
  for sensor, count in counts { hits.grow_by(count, hit(sensor, 0)) }
  hits
}

test "far sensors with few hits are left over, together" {
  expect site_of_each(string + [far_up, far_down], hits_by_sensor([100, 0, 100, 100, 1, 1]))
    == [1, 1, 1, 1, 0, 0]
}

test "a far sensor with many hits is a site, even if it has the most" {
  expect site_of_each([far_up] + string + [far_down], hits_by_sensor([900, 100, 0, 100, 100, 1]))
    == [1, 2, 2, 2, 2, 0]
}

test "a detector with hits all over is one site, however wide it is" {
  line = List.filled_by(100, i => Position { ..far_up, x: far_up.z.div(100, :down) * i })
  expect site_of_each(line, hits_by_sensor(List.filled(100, 10))) == List.filled(100, 1)
}

test "no hits make no sites" { expect site_of_each(string, []) == [0, 0, 0, 0] }
