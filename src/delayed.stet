// Links delayed flashes to the event before them.
part proofs/delayed

import ./delay_rule { are_links_right, is_delayed_from, is_right_link }
import ./events { Event, Found, appearances }
import ./hits { Hit }
import ./light { Light, Position }
import ./sources { PromptHit, Sources }
import ./times { Window }
import ./zones { Zones }

spec fn lists_all(all: [PromptHit], prompts: [List<Hit>]) -> Bool {
  (every each in all {
    each.event < prompts.size and prompts[each.event].has(each.hit)
  })
    and every prompt in prompts {
      every hit in prompt {
        any each in all { each.hit == hit }
      }
    }
}

// Every event's prompt hits, in time order.
fn prompt_hits(events: [Event]) -> List<PromptHit> {
  claim lists_all(result, events.map(event => event.prompt))
  claim result.sorted((a, b) => a.hit < b.hit)

  var all = List<PromptHit>()
  for index, event in events {
    invariant every each in all {
      each.event < events.size and events[each.event].prompt.has(each.hit)
    }

    invariant every i in 0..index {
      every hit in events[i].prompt { all.has(PromptHit { hit, event: i }) }
    }

    for hit in event.prompt { all.push(PromptHit { hit, event: index }) }
  }

  all.sort_by(prompt => prompt.hit)
  all
}

// For each flash, returns the event of the latest prompt hit that's before it, by no more than
// `window`, and within reach of it. Only prompt hits open a window, so steady noise can't keep an
// event going.
fn events_before(
  flashes: [Hit],
  prompts: [PromptHit],
  zones: Zones,
  positions: [Position],
  light: Light,
  window: Window,
) -> List<Size?> {
  proved require zones.hide_nothing(positions, light)
  proved require flashes.sorted((a, b) => a < b), prompts.sorted((a, b) => a.hit < b.hit)
  claim result.size == flashes.size
  claim every i, link in result {
    is_link_among(link, flashes[i], prompts, positions, light, window)
  }

  var links = List<Size?>(), sources = Sources(prompts, zones, positions, light, window)
  for at, flash in flashes {
    invariant links.size == at and every later in flashes[at..] { sources.is_before(later.time) }

    source = sources.latest(flash)
    proof source_gives_the_link(source, flash, prompts, positions, light, window)
    links.push(source?.event)
  }

  links
}

// Moves each delayed hit from the noise to its event. An event whose first hit is delayed keeps its
// own hits, and only records which event it follows.
pub fn link_delayed(
  found: Found,
  zones: Zones,
  positions: [Position],
  light: Light,
  window: Window,
) -> Found {
  proved require zones.hide_nothing(positions, light)
  proved require every event in found.events { event.prompt.size > 0 and event.delayed.is_empty() }
  proved require every j in 0..found.events.size {
    every i in 0..j { found.events[i].prompt[0] < found.events[j].prompt[0] }
  }

  claim are_links_right(result.events, result.noise, positions, light, window)
  claim every hit: Hit { result.count_of(hit) == found.count_of(hit) }
  claim result.events.size == found.events.size
  claim every index, event in result.events { event.prompt == found.events[index].prompt }

  prompts = prompt_hits(found.events)
  spec sources = found.events.map(event => event.prompt)
  firsts = found.events.map(event => event.prompt[0])
  follows = events_before(firsts, prompts, zones, positions, light, window)
  var events = List.filled_by(firsts.size, i => Event { ..found.events[i], follows: follows[i] })

  strays = found.noise.sorted()
  links = events_before(strays, prompts, zones, positions, light, window)
  var noise = List<Hit>()
  for at, stray in strays {
    invariant every index, event in events {
      every hit in event.delayed {
        is_right_link(Size.of(index), hit, sources, positions, light, window)
      }
    }

    invariant every hit in noise { is_right_link(none, hit, sources, positions, light, window) }
    invariant every hit: Hit {
      appearances(hit, events) + noise.count_of(hit)
        == appearances(hit, found.events) + strays[..at].count_of(hit)
    }

    if links[at] is some(index) { events[index].delayed.push(stray) } else { noise.push(stray) }
  }

  prove events.map(event => event.prompt) == sources
  Found { events, noise }
}
