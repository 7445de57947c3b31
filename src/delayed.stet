// Links delayed flashes to the event before them.
part proofs/delayed

import ./delay_rule { are_links_right, is_delayed_from, is_right_link }
import ./events { Event, Found, appearances }
import ./hits { Hit }
import ./light { Light, Position }
import ./regions { Regions }
import ./times { Window }
import ./trails { Trails }
import ./zones { Zones }

data PromptHit { hit: Hit, event: Size }

spec fn lists_all(all: [PromptHit], prompts: [List<Hit>]) -> Bool {
  (every each in all {
    each.event < prompts.size and prompts[each.event].has(each.hit)
  })
    and every prompt in prompts {
      every hit in prompt {
        any each in all { each.hit == hit }
      }
    }
}

// Every event's prompt hits, in time order.
fn prompt_hits(events: [Event]) -> List<PromptHit> {
  claim lists_all(result, events.map(event => event.prompt))
  claim result.sorted((a, b) => a.hit < b.hit)

  var all = List<PromptHit>()
  for index, event in events {
    invariant every each in all {
      each.event < events.size and events[each.event].prompt.has(each.hit)
    }

    invariant every i in 0..index {
      every hit in events[i].prompt { all.has(PromptHit { hit, event: i }) }
    }

    for hit in event.prompt { all.push(PromptHit { hit, event: index }) }
  }

  all.sort_by(prompt => prompt.hit)
  all
}

// Of the prompt hits on the trails, returns the mark after the latest that's within reach of
// `flash` and no more than `window` before it, or 0 if there's none. Each hit that it passes over
// costs a spare step, and it returns none if they run out.
fn source_on_trails(
  flash: Hit,
  prompts: [PromptHit],
  trails: Trails,
  near: [Size],
  edit spare_steps: Size,
  positions: [Position],
  light: Light,
  window: Window,
) -> Size? {
  proved require prompts.sorted((a, b) => a.hit < b.hit), trails.zones.size <= prompts.size
  proved require every i in 0..trails.zones.size { prompts[i].hit.time < flash.time }
  claim if result is some(mark) {
    mark <= trails.zones.size
      and (mark == 0 or is_delayed_from(flash, prompts[mark - 1].hit, positions, light, window))
      and every i in mark..trails.zones.size {
        if near.has(trails.zones[i]) {
          not is_delayed_from(flash, prompts[i].hit, positions, light, window)
        }
      }
  }

  var latest: Size = 0
  for zone in near {
    var unseen = trails.latest[zone]
    while unseen > latest and flash.time - prompts[unseen - 1].hit.time <= window {
      invariant unseen == 0 or trails.zones[unseen - 1] == zone
      invariant every i in unseen..trails.zones.size {
        if trails.zones[i] == zone {
          not is_delayed_from(flash, prompts[i].hit, positions, light, window)
        }
      }

      if light.reaches(positions[prompts[unseen - 1].hit.sensor], positions[flash.sensor]) {
        latest = unseen
      } else {
        spare_steps = try Size.of(spare_steps - 1)
        unseen = trails.previous[unseen - 1]
      }
    }
  }

  latest
}

// Finds the same mark among the `earlier` prompt hits, and never gives up. It makes the regions
// when they're first needed, and adds the hits that they lack.
fn source_in_regions(
  flash: Hit,
  earlier: [PromptHit],
  edit cached: Regions?,
  positions: [Position],
  light: Light,
  window: Window,
) -> Size {
  proved require earlier.sorted((a, b) => a.hit < b.hit), has_first_of(cached, earlier, positions)
  proved require every prompt in earlier { prompt.hit.time < flash.time }
  claim has_first_of(cached, earlier, positions)
  claim result <= earlier.size
  claim result == 0 or is_delayed_from(flash, earlier[result - 1].hit, positions, light, window)
  claim every i in result..earlier.size {
    not is_delayed_from(flash, earlier[i].hit, positions, light, window)
  }

  var regions = cached.take() else Regions(positions)
  while regions.hit_count < earlier.size { regions.add(earlier[regions.hit_count].hit.sensor) }

  latest = regions.latest_in_reach(positions[flash.sensor], light)
  cached = regions
  if latest > 0 and flash.time - earlier[latest - 1].hit.time <= window { latest } else { 0 }
}

// Walking the trails is quickest in most runs, but in a long window it can pass over a whole bright
// event for every flash. So it's allowed about as long as the regions would take, to be made and
// to be searched.
const steps_per_sensor = 1000
const steps_per_flash = 32

// For each flash, returns the event of the latest prompt hit that's before it, by no more than
// `window`, and within reach of it. Only prompt hits open a window, so steady noise can't keep an
// event going.
fn events_before(
  flashes: [Hit],
  prompts: [PromptHit],
  zones: Zones,
  positions: [Position],
  light: Light,
  window: Window,
) -> List<Size?> {
  proved require zones.hide_nothing(positions, light)
  proved require flashes.sorted((a, b) => a < b), prompts.sorted((a, b) => a.hit < b.hit)
  claim result.size == flashes.size
  claim every i, link in result {
    is_link_among(link, flashes[i], prompts, positions, light, window)
  }

  var links = List<Size?>(), trails = Trails(positions.size), next = 0
  var regions: Regions? = none, spare_steps: Size = steps_per_sensor * positions.size
  for at, flash in flashes {
    invariant links.size == at and next == trails.zones.size and next <= prompts.size
    invariant next == 0 or (at > 0 and prompts[next - 1].hit.time < flashes[at - 1].time)

    while next < prompts.size and prompts[next].hit.time < flash.time {
      invariant every i in 0..next {
        prompts[i].hit.sensor < positions.size
          and trails.zones[i] == zones.of_sensor[prompts[i].hit.sensor]
      }

      trails.add(zones.of_sensor[prompts[next].hit.sensor])
      next += 1
    }

    near = zones.near[flash.sensor]
    spare_steps += steps_per_flash
    latest = source_on_trails(
      flash,
      prompts,
      trails,
      near,
      edit spare_steps,
      positions,
      light,
      window,
    ) else source_in_regions(flash, prompts[..next], edit regions, positions, light, window)
    link: Size? = if latest > 0 { prompts[latest - 1].event } else { none }
    proof latest_is_the_link(link, latest, flash, prompts, positions, light, window)
    links.push(link)
  }

  links
}

// Moves each delayed hit from the noise to its event. An event whose first hit is delayed keeps its
// own hits, and only records which event it follows.
pub fn link_delayed(
  found: Found,
  zones: Zones,
  positions: [Position],
  light: Light,
  window: Window,
) -> Found {
  proved require zones.hide_nothing(positions, light)
  proved require every event in found.events { event.prompt.size > 0 and event.delayed.is_empty() }
  proved require every j in 0..found.events.size {
    every i in 0..j { found.events[i].prompt[0] < found.events[j].prompt[0] }
  }

  claim are_links_right(result.events, result.noise, positions, light, window)
  claim every hit: Hit { result.count_of(hit) == found.count_of(hit) }
  claim result.events.size == found.events.size
  claim every index, event in result.events { event.prompt == found.events[index].prompt }

  prompts = prompt_hits(found.events)
  spec sources = found.events.map(event => event.prompt)
  firsts = found.events.map(event => event.prompt[0])
  follows = events_before(firsts, prompts, zones, positions, light, window)
  var events = List.filled_by(firsts.size, i => Event { ..found.events[i], follows: follows[i] })

  strays = found.noise.sorted()
  links = events_before(strays, prompts, zones, positions, light, window)
  var noise = List<Hit>()
  for at, stray in strays {
    invariant every index, event in events {
      every hit in event.delayed {
        is_right_link(Size.of(index), hit, sources, positions, light, window)
      }
    }

    invariant every hit in noise { is_right_link(none, hit, sources, positions, light, window) }
    invariant every hit: Hit {
      appearances(hit, events) + noise.count_of(hit)
        == appearances(hit, found.events) + strays[..at].count_of(hit)
    }

    if links[at] is some(index) { events[index].delayed.push(stray) } else { noise.push(stray) }
  }

  prove events.map(event => event.prompt) == sources
  Found { events, noise }
}
