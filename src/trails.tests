test "each zone's trail leads back through its own hits" {
  var trails = Trails(3)
  for zone in [0, 2, 0, 0, 2] { trails.add(zone) }
  expect trails.latest == [4, 0, 5]
  expect trails.previous == [0, 0, 1, 3, 2]
}
