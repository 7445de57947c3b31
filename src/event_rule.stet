// Which events some hits make, in the real run or in a slide. Only claims and proofs use this
// module.
import ./chains { group_around }
import ./events { Event }
import ./hits { Hit }
import ./light { Position }
import ./run_settings { Settings }

// An event's prompt hits are all that light connects to any one of them, and no others, and they're
// a group that the settings accept. No such group is missed, and the events are in the order of
// their first hits.
pub spec fn are_events_of(
  events: [Event],
  hits: [Hit],
  positions: [Position],
  settings: Settings,
) -> Bool {
  (every event in events {
    settings.accepts(event.prompt) and every hit in event.prompt {
      event.prompt == group_around(hit, hits, positions, settings.light)
    }
  })
    and (every hit in hits {
      if settings.accepts(group_around(hit, hits, positions, settings.light)) {
        any event in events { event.prompt.has(hit) }
      }
    })
    and every j in 0..events.size {
      every i in 0..j {
        events[i].prompt.size > 0
          and events[j].prompt.size > 0
          and events[i].prompt[0] < events[j].prompt[0]
      }
    }
}

pub proof fn events_are_accepted_groups(
  events: [Event],
  groups: [List<Hit>],
  hits: [Hit],
  positions: [Position],
  settings: Settings,
) {
  require every hit: Hit {
    groups.sum(group => group.count_of(hit)) == hits.count_of(hit)
  }

  require every group in groups {
    group.size > 0
      and every hit in group { group == group_around(hit, hits, positions, settings.light) }
  }

  require every j in 0..groups.size {
    every i in 0..j { groups[i][0] < groups[j][0] }
  }

  require events.map(event => event.prompt) == groups.filter(group => settings.accepts(group))
  claim are_events_of(events, hits, positions, settings)

  prove every hit in hits {
    any group in groups { group.has(hit) }
  }
}
