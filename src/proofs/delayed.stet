// Why the latest prompt hit that the search finds gives the right link.
part of delayed

// If the regions have been made, their hits are the first of these.
spec fn has_first_of(cached: Regions?, prompts: [PromptHit], positions: [Position]) -> Bool {
  if cached is some(regions) {
    regions.positions == positions
      and regions.heard.size <= prompts.size
      and every i, sensor in regions.heard { sensor == prompts[i].hit.sensor }
  }
}

// The link is right for any events that have just these prompt hits.
spec fn is_link_among(
  link: Size?,
  flash: Hit,
  prompts: [PromptHit],
  positions: [Position],
  light: Light,
  window: Window,
) -> Bool {
  every sources: List<List<Hit>> {
    if lists_all(prompts, sources) {
      is_right_link(link, flash, sources, positions, light, window)
    }
  }
}

proof fn latest_is_the_link(
  link: Size?,
  latest: Size,
  flash: Hit,
  prompts: [PromptHit],
  positions: [Position],
  light: Light,
  window: Window,
) {
  require prompts.sorted((a, b) => a.hit < b.hit), latest <= prompts.size
  require if latest == 0 {
    link is none
  } else {
    link == prompts[latest - 1].event
      and is_delayed_from(flash, prompts[latest - 1].hit, positions, light, window)
  }

  require every i in latest..prompts.size {
    not is_delayed_from(flash, prompts[i].hit, positions, light, window)
  }

  claim is_link_among(link, flash, prompts, positions, light, window)
}
