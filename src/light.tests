const origin = Position { x: 0, y: 0, z: 0 }
const vacuum = Light { refractive_index: 1, tolerance: 0, reach: none }

test "light takes 100.07 ns to go 30 m in a vacuum, and 135.09 ns in water" {
  far = Position { x: 10, y: -20, z: 20 }
  expect vacuum.connects(origin, far, each(0, 100))
  expect not vacuum.connects(origin, far, 101)

  water = Light { ..vacuum, refractive_index: 1.35 }
  expect water.connects(origin, far, 135)
  expect not water.connects(origin, far, 136)
}

test "a gap of exactly the travel time connects, and a millimeter decides it" {
  expect vacuum.connects(origin, Position { ..origin, z: 299_792.458 }, 1_000_000)
  expect not vacuum.connects(origin, Position { ..origin, z: 299_792.457 }, 1_000_000)
}

test "the tolerance adds to the travel time" {
  light = Light { ..vacuum, tolerance: 20 }
  expect light.connects(origin, origin, 20) and not light.connects(origin, origin, 21)
  far = Position { ..origin, y: 30 }
  expect light.connects(origin, far, 120) and not light.connects(origin, far, 121)
}

test "nothing connects beyond the reach" {
  light = Light { ..vacuum, reach: 30 }
  expect light.connects(origin, Position { ..origin, x: 30 }, 0)
  expect not light.connects(origin, Position { ..origin, x: 30.001 }, 0)
}

test "the slowest light over the longest distance is still exact" {
  light = Light { ..vacuum, refractive_index: 10 }
  low = Position { x: -10_000_000, y: -10_000_000, z: -10_000_000 }
  high = Position { x: 10_000_000, y: 10_000_000, z: 10_000_000 }
  expect light.connects(low, high, 1_155_499_920)
  expect not light.connects(low, high, each(1_155_499_921, Int.max_value()))
}

test "nothing connects past the gap limit" (light: Light, positions: [Position; 3]) {
  expect not light.connects(positions[1], positions[2], light.gap_limit(positions) + 1)
}

test "a reach shortens the gap limit" {
  positions = [origin, Position { ..origin, z: 300 }]
  expect vacuum.gap_limit(positions) == 1000
  expect Light { ..vacuum, reach: 30 }.gap_limit(positions) == 100
}
