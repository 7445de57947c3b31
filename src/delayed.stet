// Links delayed flashes to the event before them.
import ./events { Event, Found, appearances }
import ./hits { Hit }
import ./light { Light, Position }
import ./times { Window }

data PromptHit { hit: Hit, event: Size }

// Every event's prompt hits, in time order.
fn prompt_hits(events: [Event]) -> List<PromptHit> {
  var all = List<PromptHit>()
  for index, event in events {
    for hit in event.prompt { all.push(PromptHit { hit, event: index }) }
  }

  all.sort_by(prompt => prompt.hit)
  all
}

// Returns the event of the latest prompt hit that's before `flash`, by no more than `window`, and
// within reach of it. Only prompt hits open a window, so steady noise can't keep an event going.
fn event_before(
  flash: Hit,
  prompts: [PromptHit],
  positions: [Position],
  light: Light,
  window: Window,
) -> Size? {
  earlier = prompts[..prompts.partition_point(prompt => prompt.hit.time < flash.time)]
  for prompt in reverse earlier {
    if flash.time - prompt.hit.time > window { break }
    if light.reaches(positions[prompt.hit.sensor], positions[flash.sensor]) { return prompt.event }
  }

  none
}

// Moves each delayed hit from the noise to its event. An event whose first hit is delayed keeps its
// own hits, and only records which event it follows.
pub fn link_delayed(found: Found, positions: [Position], light: Light, window: Window) -> Found {
  claim every hit: Hit { result.count_of(hit) == found.count_of(hit) }
  claim result.events.size == found.events.size
  claim every index, event in result.events { event.prompt == found.events[index].prompt }

  prompts = prompt_hits(found.events)
  var events = found.events.map(event => Event {
    ..event,
    follows: event_before(event.prompt[0], prompts, positions, light, window),
  })

  strays = found.noise.sorted()
  var noise = List<Hit>()
  for at, stray in strays {
    invariant every hit: Hit {
      appearances(hit, events) + noise.count_of(hit)
        == appearances(hit, found.events) + strays[..at].count_of(hit)
    }

    if event_before(stray, prompts, positions, light, window) is some(index) {
      events[index].delayed.push(stray)
    } else {
      noise.push(stray)
    }
  }

  Found { events, noise }
}
