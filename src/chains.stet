// What it means for light to connect hits. Only claims and proofs use this module.
import ./hits { Hit }
import ./light { Light, Position }

// Two hits are linked if they're on different sensors, and light can connect them directly.
pub spec fn are_linked(a: Hit, b: Hit, positions: [Position], light: Light) -> Bool {
  opaque
  a.sensor != b.sensor
    and a.sensor < positions.size
    and b.sensor < positions.size
    and if a.time <= b.time {
      light.can_connect(positions[a.sensor], positions[b.sensor], b.time - a.time)
    } else {
      light.can_connect(positions[b.sensor], positions[a.sensor], a.time - b.time)
    }
}

pub spec data Chain { steps: List<Hit> }

// It uses only `hits`, and each step is linked to the next.
pub spec fn Chain.leads(
  self,
  from: Hit,
  to: Hit,
  hits: [Hit],
  positions: [Position],
  light: Light,
) -> Bool {
  @steps.size > 0
    and @steps[0] == from
    and @steps[@steps.size - 1] == to
    and (every step in @steps { hits.has(step) })
    and every i in 1..@steps.size { are_linked(@steps[i - 1], @steps[i], positions, light) }
}

// Some chain of links among `hits` leads from a to b.
pub spec fn are_chained(a: Hit, b: Hit, hits: [Hit], positions: [Position], light: Light) -> Bool {
  opaque
  any chain: Chain { chain.leads(a, b, hits, positions, light) }
}

// All the hits that are chained to this one, in their order.
pub spec fn group_around(hit: Hit, hits: [Hit], positions: [Position], light: Light) -> [Hit] {
  hits.filter(other => are_chained(hit, other, hits, positions, light))
}

pub proof fn links_go_both_ways(a: Hit, b: Hit, positions: [Position], light: Light) {
  claim are_linked(a, b, positions, light) == are_linked(b, a, positions, light)
}

pub proof fn chained_to_itself(a: Hit, hits: [Hit], positions: [Position], light: Light) {
  require hits.has(a)
  claim are_chained(a, a, hits, positions, light)

  prove Chain { steps: [a] }.leads(a, a, hits, positions, light)
}

pub proof fn a_link_is_a_chain(a: Hit, b: Hit, hits: [Hit], positions: [Position], light: Light) {
  require hits.has(a), hits.has(b), are_linked(a, b, positions, light)
  claim are_chained(a, b, hits, positions, light)

  prove Chain { steps: [a, b] }.leads(a, b, hits, positions, light)
}

pub proof fn chains_reverse(a: Hit, b: Hit, hits: [Hit], positions: [Position], light: Light) {
  require are_chained(a, b, hits, positions, light)
  claim are_chained(b, a, hits, positions, light)

  prove every chain: Chain {
    if chain.leads(a, b, hits, positions, light) { are_chained(b, a, hits, positions, light) }
  } by {
    back = chain.steps.reversed()
    prove every i in 1..back.size { are_linked(back[i - 1], back[i], positions, light) }

    prove Chain { steps: back }.leads(b, a, hits, positions, light)
  }
}

pub proof fn chains_join(a: Hit, b: Hit, c: Hit, hits: [Hit], positions: [Position], light: Light) {
  require are_chained(a, b, hits, positions, light), are_chained(b, c, hits, positions, light)
  claim are_chained(a, c, hits, positions, light)

  prove every first: Chain {
    every second: Chain {
      if first.leads(a, b, hits, positions, light) and second.leads(b, c, hits, positions, light) {
        are_chained(a, c, hits, positions, light)
      }
    }
  } by {
    prove Chain { steps: first.steps + second.steps[1..] }.leads(a, c, hits, positions, light)
  }
}

pub proof fn one_group_around(a: Hit, b: Hit, hits: [Hit], positions: [Position], light: Light) {
  require group_around(a, hits, positions, light).has(b)
  claim group_around(a, hits, positions, light) == group_around(b, hits, positions, light)

  chains_reverse(a, b, hits, positions, light)
  prove every c in hits {
    are_chained(a, c, hits, positions, light) == are_chained(b, c, hits, positions, light)
  } by {
    if are_chained(a, c, hits, positions, light) { chains_join(b, a, c, hits, positions, light) }
    if are_chained(b, c, hits, positions, light) { chains_join(a, b, c, hits, positions, light) }
  }
}

// If linked hits always have the same label, so do chained ones.
pub proof fn chains_keep_labels(
  labels: [Size],
  from: Int,
  to: Int,
  hits: [Hit],
  positions: [Position],
  light: Light,
) {
  require labels.size == hits.size, hits.all_distinct(hit => hit)
  require 0 <= from < hits.size, 0 <= to < hits.size
  require are_chained(hits[from], hits[to], hits, positions, light)
  require every i in 0..hits.size {
    every j in 0..hits.size {
      if are_linked(hits[i], hits[j], positions, light) { labels[i] == labels[j] }
    }
  }

  claim labels[from] == labels[to]

  prove every chain: Chain {
    if chain.leads(hits[from], hits[to], hits, positions, light) { labels[from] == labels[to] }
  } by {
    chain_keeps_label(labels, from, chain.steps, chain.steps.size - 1, hits, positions, light)
  }
}

proof fn chain_keeps_label(
  labels: [Size],
  from: Int,
  steps: [Hit],
  at: Int,
  hits: [Hit],
  positions: [Position],
  light: Light,
) {
  decreases at
  require labels.size == hits.size, hits.all_distinct(hit => hit)
  require 0 <= from < hits.size, 0 <= at < steps.size
  require Chain { steps }.leads(hits[from], steps[steps.size - 1], hits, positions, light)
  require every i in 0..hits.size {
    every j in 0..hits.size {
      if are_linked(hits[i], hits[j], positions, light) { labels[i] == labels[j] }
    }
  }

  claim every i, hit in hits {
    if hit == steps[at] { labels[i] == labels[from] }
  }

  if at > 0 {
    chain_keeps_label(labels, from, steps, at - 1, hits, positions, light)
  }
}

pub proof fn chains_start_with_a_link(
  a: Hit,
  b: Hit,
  hits: [Hit],
  positions: [Position],
  light: Light,
) {
  require a != b, are_chained(a, b, hits, positions, light)
  claim any next in hits { are_linked(a, next, positions, light) }
}
