// Why the latest prompt hit that the search finds gives the right link.
part of delayed

// The link is right for any events that have just these prompt hits.
spec fn is_link_among(
  link: Size?,
  flash: Hit,
  prompts: [PromptHit],
  positions: [Position],
  light: Light,
  window: Window,
) -> Bool {
  every sources: List<List<Hit>> {
    if lists_all(prompts, sources) {
      is_right_link(link, flash, sources, positions, light, window)
    }
  }
}

proof fn source_gives_the_link(
  source: PromptHit?,
  flash: Hit,
  prompts: [PromptHit],
  positions: [Position],
  light: Light,
  window: Window,
) {
  require if source is some(found) {
    prompts.has(found) and is_delayed_from(flash, found.hit, positions, light, window)
  }

  require every other in prompts {
    if is_delayed_from(flash, other.hit, positions, light, window) {
      source is some(found) and other.hit <= found.hit
    }
  }

  claim is_link_among(source?.event, flash, prompts, positions, light, window)
}
