import ./samples { hit, string, vacuum }

fn linked(prompts: [List<Hit>], noise: List<Hit>, light: Light = vacuum) -> Found {
  link_delayed(
    Found { events: prompts.map(prompt => Event { prompt }), noise },
    Zones(string, noise, light),
    string,
    light,
    1000,
  )
}

test "the window runs from the event's last hit, and a delayed hit doesn't extend it" {
  found = linked([[hit(0, 500), hit(1, 550)]], [hit(2, 0), hit(2, 1550), hit(2, 1551)])
  expect found.events[0].delayed == [hit(2, 1550)]
  expect found.noise == [hit(2, 0), hit(2, 1551)]
}

test "a hit in two events' windows goes only to the later, which follows the first" {
  found = linked([[hit(0, 0), hit(1, 0)], [hit(0, 500), hit(1, 500)]], [hit(2, 900)])
  expect found.events.map(event => event.delayed.size) == [0, 1]
  expect found.events[0].follows is none and found.events[1].follows == 0
}

test "an event after the window follows nothing" {
  found = linked([[hit(0, 0), hit(1, 0)], [hit(0, 1001), hit(1, 1001)]], [])
  expect found.events[1].follows is none
}

test "a delayed hit passes over an event that's out of reach" {
  prompts: List<List<Hit>> = [[hit(0, 0), hit(1, 0)], [hit(2, 500), hit(3, 500)]]
  found = linked(prompts, [hit(0, 900), hit(0, 1200)], Light { ..vacuum, reach: 30 })
  expect found.events[0].delayed == [hit(0, 900)]
  expect found.noise == [hit(0, 1200)]
}

test "a hit has to come after a prompt hit, if only by a nanosecond" {
  found = linked([[hit(0, 0), hit(1, 0)]], [hit(2, 0), hit(3, 1)])
  expect found.noise == [hit(2, 0)] and found.events[0].delayed == [hit(3, 1)]
}

test "if two events end together, the one with the later sensor gets the delayed hit" {
  found = linked([[hit(2, 0), hit(3, 9)], [hit(0, 5), hit(1, 9)]], [hit(0, 900)])
  expect found.events.map(event => event.delayed.size) == [1, 0]
}
