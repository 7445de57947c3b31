// Why an event that's one whole group holds together.
part of analysis

proof fn links_stay_inside(event: Event, usable: [Hit], positions: [Position], light: Light) {
  require event.has_two_sensors()
  require every hit in event.prompt { event.prompt == group_around(hit, usable, positions, light) }
  claim holds_together(event, usable, positions, light)

  prove every hit in event.prompt {
    every other in usable {
      if are_linked(hit, other, positions, light) { event.prompt.has(other) }
    }
  } by {
    chains.a_link_is_a_chain(hit, other, usable, positions, light)
  }

  prove every hit in event.prompt {
    every far in event.prompt {
      if far != hit {
        any other in usable { are_linked(hit, other, positions, light) }
      }
    }
  } by {
    chains.chains_start_with_a_link(hit, far, usable, positions, light)
  }
}
