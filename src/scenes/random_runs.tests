// Compares every output with that of the slow model, on random runs.
import random
import server/scenarios { CommandResult, run_command, write_file }
import ../model { World, expected_slides }
import ./helpers { sensor_header, too_many_slides, with_tool }

fn triggered_world(edit rng: random.Rng) -> World {
  world = if rng.below(2) == 0 { World.crowded(edit rng) } else { World.wide(edit rng) }
  world.with_triggers(edit rng)
}

// Deals the lines out to between one and three files, in a random order, and returns their names.
fn scatter(name: Str, header: Str, take lines: List<Text>, edit rng: random.Rng) -> List<Text> {
  rng.shuffle(edit lines)
  var files = List.filled_by(1 + rng.below(3), _ => "{header}")
  for line in lines { files[rng.below(files.size)].add("{line}\n") }
  for index, file in files { write_file("{name}{index}", file) }
  List.filled_by(files.size, index => "{name}{index}")
}

// Splits the world's input into files at random, and returns the command that reads them.
fn scattered(world: World, edit rng: random.Rng) -> Text {
  sensors = scatter("sensors", sensor_header, world.sensor_lines(), edit rng).join(" --sensors ")
  busy = scatter("busy", "sensor,start_ns,end_ns\n", world.busy_lines(), edit rng).join(" --busy ")
  hits = scatter("hits", "sensor,time_ns\n", world.hit_lines(), edit rng).join(" ")
  "{world.options()} --sensors {sensors} --busy {busy} {hits}"
}

fn expect_ends_with(report: Str, totals: [Text]) {
  lines = report.lines().map(line => line.words().list().join(" "))
  expect lines.last_items(totals.size) == totals
}

fn expect_matches_model(world: World, edit rng: random.Rng) {
  with_tool(() => {
    command = "{scattered(world, edit rng)} --print"
    expect run_command("{command} hits") == CommandResult { stdout: world.expected_hits() }
    expect run_command("{command} events") == CommandResult { stdout: world.expected_events() }
    expect run_command("{command} periods") == CommandResult { stdout: world.expected_periods() }
    expect_ends_with(run_command("{command} report").stdout, world.expected_totals())
  })
}

fn expect_slides_match_model(world: World, edit rng: random.Rng) {
  // The step goes up to the first that's too long.
  (slides, live) = (1 + rng.below(4), world.live_times().size)
  step = 1 + rng.below(live / (slides * world.sensors.size) + 1)
  with_tool(() => {
    command = "{scattered(world, edit rng)} --slides {slides} --slide-ns {step} --print"
    if slides * world.sensors.size * step > live {
      expect run_command("{command} slides") == too_many_slides(live / (world.sensors.size * step))
      return
    }

    events = world.slide_events(slides, step)
    expect run_command("{command} slides") == CommandResult { stdout: expected_slides(events) }
    expect run_command("{command} chance")
      == CommandResult { stdout: world.expected_chance(events, slides) }
    expect run_command("{command} events")
      == CommandResult { stdout: world.expected_events_with_chance(events, slides) }
    expect_ends_with(
      run_command("{command} report").stdout,
      world.expected_totals_with_chance(events, slides),
    )
    expect run_command("{command} hits") == CommandResult { stdout: world.expected_hits() }
    expect run_command("{command} periods") == CommandResult { stdout: world.expected_periods() }
  })
}

test "a small, crowded run matches the model, however it's split" (seed: u64) with scenarios {
  var rng = random.new(seed)
  world = World.crowded(edit rng)
  expect_matches_model(world, edit rng)
}

test "a wide detector's run matches the model, however it's split" (seed: u64) with scenarios {
  var rng = random.new(seed)
  world = World.wide(edit rng)
  expect_matches_model(world, edit rng)
}

test "a run with triggers matches the model, however it's split" (seed: u64) with scenarios {
  var rng = random.new(seed)
  world = triggered_world(edit rng)
  expect_matches_model(world, edit rng)
}

test "a crowded run's slides match the model, however it's split" (seed: u64) with scenarios {
  var rng = random.new(seed)
  world = World.crowded(edit rng)
  expect_slides_match_model(world, edit rng)
}

test "a wide detector's slides match the model, however it's split" (seed: u64) with scenarios {
  var rng = random.new(seed)
  world = World.wide(edit rng)
  expect_slides_match_model(world, edit rng)
}

test "slides with triggers match the model, however it's split" (seed: u64) with scenarios {
  var rng = random.new(seed)
  world = triggered_world(edit rng)
  expect_slides_match_model(world, edit rng)
}
