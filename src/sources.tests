import ./light { Coordinate, Distance }
import ./samples { hit, vacuum }

test "the regions find what the trails do" (sensors: List<u8>, reach: u8, window: u8) {
  positions = List.filled_by(27, i => Position {
    x: Coordinate.units(i % 3 * 50_000),
    y: Coordinate.units(i / 3 % 3 * 70_000),
    z: Coordinate.units(i / 9 * 30_000),
  })

  light = Light { ..vacuum, reach: Distance.units(1000 * Int(reach)) }
  zones = Zones(positions, [], light)
  prompts = List.filled_by(sensors.size, i => PromptHit { hit: hit(sensors[i] % 27, i), event: 0 })
  var sources = Sources(prompts, zones, positions, light, window), steps: Size = 1_000_000_000
  for at in 0..prompts.size {
    flash = hit(7 * at % 27, at + 1)
    sources.pass_hits_before(flash.time)
    expect sources.walk_trails(flash, edit steps) == sources.search_regions(flash)
  }
}
