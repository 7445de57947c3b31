import ./samples { hit, string, vacuum }

test "the allowed gap grows with the distance" {
  expect first_in_group([hit(0, 0), hit(1, 100)], string, vacuum) == [0, 0]
  expect first_in_group([hit(0, 0), hit(1, 101)], string, vacuum) == [0, 1]
  expect first_in_group([hit(0, 0), hit(3, 300)], string, vacuum) == [0, 0]
  expect first_in_group([hit(0, 0), hit(3, 301)], string, vacuum) == [0, 1]
}

test "a sensor's own hits join only through another sensor" {
  light = Light { ..vacuum, tolerance: 50 }
  expect first_in_group([hit(0, 0), hit(0, 10)], string, light) == [0, 1]
  expect first_in_group([hit(0, 0), hit(0, 10), hit(1, 20)], string, light) == [0, 0, 0]
}

test "a hit is linked past another sensor's burst" {
  // Sensor 2 is too near to sensor 3 to link, but sensor 0 is far enough.
  hits = [hit(0, 0), hit(2, 0), hit(2, 1), hit(2, 2), hit(3, 300)]
  expect first_in_group(hits, string, vacuum) == [0, 0, 0, 0, 0]
  expect first_in_group(hits[1..], string, vacuum) == [0, 1, 2, 3]
}

test "a later hit can join two groups" {
  expect first_in_group([hit(0, 0), hit(1, 150), hit(3, 290)], string, vacuum) == [0, 0, 0]
}

test "groups that are out of each other's reach can overlap in time" {
  hits = [hit(0, 0), hit(3, 1), hit(0, 2), hit(2, 3)]
  expect group_hits(hits, string, Light { ..vacuum, reach: 30 })
    == [[hit(0, 0)], [hit(3, 1), hit(2, 3)], [hit(0, 2)]]
}

test "no hits make no groups" { expect group_hits([], string, vacuum).is_empty() }
