import ./samples { hit }

// Each of its sensors has two hits.
fn event_on(sensors: Size) -> Event {
  Event { prompt: List.filled_by(2 * sensors, i => hit(i % sensors, i)) }
}

test "a tally counts sensors, and not hits" {
  var tally = Tally()
  tally.add([event_on(2), event_on(4)])
  tally.add([event_on(2)])
  expect [2, 3, 4, 5, 5000].map(sensors => tally.at_least(sensors)) == [3, 1, 1, 0, 0]
  expect [2, 3, 4, 5].map(sensors => tally.exactly(sensors)) == [2, 0, 1, 0]
}

test "chance has three decimals, and a half rounds up" {
  (events, slides, expected) = each(
    (0, 1, "0.000"),
    (1, 1000, "0.001"),
    (1, 3, "0.333"),
    (2, 3, "0.667"),
    (1, 16, "0.063"),
    (3, 16, "0.188"),
    (2500, 2, "1250.000"),
  )

  var tally = Tally()
  tally.add(List.filled(events, event_on(2)))
  expect "{Chance { slides, tally }.at_least(2)}" == expected
}
