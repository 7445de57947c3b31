import random
import ./samples { hit, string, vacuum }

fn firsts(hits: [Hit], light: Light = vacuum) -> List<Size> {
  first_in_group(hits, Zones(string, hits, light), string, light)
}

fn grouped(hits: [Hit], light: Light = vacuum) -> List<List<Hit>> {
  group_hits(hits, Zones(string, hits, light), string, light)
}

test "the allowed gap grows with the distance" {
  expect firsts([hit(0, 0), hit(1, 100)]) == [0, 0]
  expect firsts([hit(0, 0), hit(1, 101)]) == [0, 1]
  expect firsts([hit(0, 0), hit(3, 300)]) == [0, 0]
  expect firsts([hit(0, 0), hit(3, 301)]) == [0, 1]
}

test "a sensor's own hits join only through another sensor" {
  light = Light { ..vacuum, tolerance: 50 }
  expect firsts([hit(0, 0), hit(0, 10)], light) == [0, 1]
  expect firsts([hit(0, 0), hit(0, 10), hit(1, 20)], light) == [0, 0, 0]
}

test "a hit is linked past another sensor's burst" {
  // Sensor 2 is too near to sensor 3 to link, but sensor 0 is far enough.
  hits = [hit(0, 0), hit(2, 0), hit(2, 1), hit(2, 2), hit(3, 300)]
  expect firsts(hits) == [0, 0, 0, 0, 0]
  expect firsts(hits[1..]) == [0, 1, 2, 3]
}

test "a later hit can join two groups" {
  expect firsts([hit(0, 0), hit(1, 150), hit(3, 290)]) == [0, 0, 0]
}

test "groups that are out of each other's reach can overlap in time" {
  hits = [hit(0, 0), hit(3, 1), hit(0, 2), hit(2, 3)]
  expect grouped(hits, Light { ..vacuum, reach: 30 })
    == [[hit(0, 0)], [hit(3, 1), hit(2, 3)], [hit(0, 2)]]
}

test "no hits make no groups" { expect grouped([]).is_empty() }

test "a second hit on a far sensor is linked past all that the first one joined" {
  // Light takes a millisecond from there to sensor 0, and a little less to the others.
  positions = string + [Position { x: 0, y: 0, z: 299_792.458 }]
  near = List.filled_by(100, i => hit(i % 4, i * 20_000))
  hits = near + [hit(4, 2_000_000), hit(4, 2_000_001), hit(0, 3_000_001), hit(0, 3_000_002)]
  expect first_in_group(hits, Zones(positions, hits, vacuum), positions, vacuum)
    == List.filled_by(104, i => if 51 <= i < 103 { 51 } else { i })
}

test "sites change no group" (positions: [Position; 6], light: Light, seed: u64) {
  // The gaps are of every size, from nothing to longer than light needs to go anywhere.
  var rng = random.new(seed), hits = List<Hit>(), time = 0
  for _ in 0..200 {
    time += rng.below(2.pow(rng.below(32)))
    hits.push(hit(rng.below(1 + rng.below(6)), time))
  }

  expect first_in_group(hits, Zones(positions, hits, light), positions, light)
    == first_in_group(hits, Zones(positions, [], light), positions, light)
}
