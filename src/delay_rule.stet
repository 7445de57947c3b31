// Which event a delayed flash belongs to. Only claims and proofs use this module.
import ./events { Event }
import ./hits { Hit }
import ./light { Light, Position }
import ./times { Window }

// `flash` comes after `source`, by no more than `window`, and is within its reach.
pub spec fn is_delayed_from(
  flash: Hit,
  source: Hit,
  positions: [Position],
  light: Light,
  window: Window,
) -> Bool {
  0 < flash.time - source.time <= window
    and source.sensor < positions.size
    and flash.sensor < positions.size
    and light.is_in_reach(positions[source.sensor], positions[flash.sensor])
}

// `link` is the event with the latest prompt hit that `flash` is delayed from, or none if there's
// no such hit. `prompts` has each event's prompt hits.
pub spec fn is_right_link(
  link: Size?,
  flash: Hit,
  prompts: [List<Hit>],
  positions: [Position],
  light: Light,
  window: Window,
) -> Bool {
  opaque
  if link is some(index) {
    index < prompts.size and any source in prompts[index] {
      is_delayed_from(flash, source, positions, light, window) and every prompt in prompts {
        every other in prompt {
          other <= source or not is_delayed_from(flash, other, positions, light, window)
        }
      }
    }
  } else {
    every prompt in prompts {
      every source in prompt { not is_delayed_from(flash, source, positions, light, window) }
    }
  }
}

pub spec fn are_links_right(
  events: [Event],
  noise: [Hit],
  positions: [Position],
  light: Light,
  window: Window,
) -> Bool {
  prompts = events.map(event => event.prompt)
  (every hit in noise { is_right_link(none, hit, prompts, positions, light, window) })
    and every index, event in events {
      event.prompt.size > 0
        and is_right_link(event.follows, event.prompt[0], prompts, positions, light, window)
        and every hit in event.delayed {
          is_right_link(Size.of(index), hit, prompts, positions, light, window)
        }
    }
}
