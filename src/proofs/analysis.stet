// How the stages' claims add up to the claims on the whole analysis.
part of analysis

pub proof fn events_are_accepted_groups(
  events: [Event],
  groups: [List<Hit>],
  usable: [Hit],
  positions: [Position],
  settings: Settings,
) {
  require every hit: Hit {
    groups.sum(group => group.count_of(hit)) == usable.count_of(hit)
  }

  require every group in groups {
    group.size > 0 and every hit in group {
      group == group_around(hit, usable, positions, settings.light)
    }
  }

  require every j in 0..groups.size {
    every i in 0..j { groups[i][0] < groups[j][0] }
  }

  require events.map(event => event.prompt) == groups.filter(group => settings.accepts(group))

  claim every event in events {
    settings.accepts(event.prompt) and every hit in event.prompt {
      event.prompt == group_around(hit, usable, positions, settings.light)
    }
  }

  claim every hit in usable {
    if settings.accepts(group_around(hit, usable, positions, settings.light)) {
      any event in events { event.prompt.has(hit) }
    }
  }

  claim every j in 0..events.size {
    every i in 0..j { events[i].prompt[0] < events[j].prompt[0] }
  }

  prove every event in events { groups.has(event.prompt) }
  prove every hit in usable {
    any group in groups { group.has(hit) }
  }
}

proof fn links_stay_inside(event: Event, usable: [Hit], positions: [Position], light: Light) {
  require event.has_two_sensors()
  require every hit in event.prompt { event.prompt == group_around(hit, usable, positions, light) }
  claim holds_together(event, usable, positions, light)

  prove every hit in event.prompt {
    every other in usable {
      if are_linked(hit, other, positions, light) { event.prompt.has(other) }
    }
  } by {
    chains.a_link_is_a_chain(hit, other, usable, positions, light)
  }

  prove every hit in event.prompt {
    every far in event.prompt {
      if far != hit {
        any other in usable { are_linked(hit, other, positions, light) }
      }
    }
  } by {
    chains.chains_start_with_a_link(hit, far, usable, positions, light)
  }
}
