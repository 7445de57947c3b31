// Hits, the one order that they're handled in, and the removal of electrical echoes.
import ./times { Time, Window }

// `sensor` is a position in the detector's list of sensors.
pub data Hit { time: Time, sensor: Size }

pub Hit is Ordered

pub spec fn is_in_time_order(hits: [Hit]) -> Bool {
  every i in 0..hits.size {
    every j in i..hits.size { hits[i].time <= hits[j].time }
  }
}

// Ties go by sensor, so the result doesn't depend on the order that the hits were read in.
pub fn in_time_order(take hits: List<Hit>) -> List<Hit> {
  claim is_permutation(result, old hits)
  claim result.sorted((a, b) => a < b)
  claim is_in_time_order(result)

  hits.sort()
  hits
}

pub proof fn reading_order_is_ignored(a: List<Hit>, b: List<Hit>) {
  require is_permutation(a, b)
  claim identical(in_time_order(a), in_time_order(b))
}

pub data Sifted { kept: List<Hit> = [], dropped: List<Hit> = [] }

pub spec fn is_echo_of(hit: Hit, source: Hit, window: Int) -> Bool {
  hit.sensor == source.sensor and 0 <= hit.time - source.time <= window
}

// The hits that aren't echoes of an earlier one, which itself isn't an echo.
pub spec fn without_echoes(hits: [Hit], window: Int) -> [Hit] {
  last = hits.last() else return []
  before = without_echoes(hits[..hits.size - 1], window)
  if before.any(source => is_echo_of(last, source, window)) { before } else { before + [last] }
}

// Drops each hit that comes within `window` of its sensor's last kept hit. An echo doesn't restart
// the window, or a noisy sensor could be silenced for good.
pub fn remove_echoes(hits: [Hit], window: Window) -> Sifted {
  proved require hits.sorted((a, b) => a < b)
  claim result.kept == without_echoes(hits, window)
  claim every hit in result.kept { hits.has(hit) }
  claim every hit: Hit {
    result.kept.count_of(hit) + result.dropped.count_of(hit) == hits.count_of(hit)
  }

  claim every echo in result.dropped {
    any source in result.kept { is_echo_of(echo, source, window) }
  }

  claim every j in 0..result.kept.size {
    every i in 0..j { not is_echo_of(result.kept[j], result.kept[i], window) }
  }

  claim every hit: Hit { result.kept.count_of(hit) <= 1 }
  claim result.kept.strictly_sorted((a, b) => a < b)

  var sifted = Sifted {}, last_kept = Map<Size, Time>()
  for at, hit in hits {
    invariant sifted.kept == without_echoes(hits[..at], window)
    invariant every kept in sifted.kept {
      every later in at..hits.size { kept <= hits[later] }
    }

    invariant every sensor, time in last_kept { sifted.kept.has(Hit { time, sensor }) }
    invariant every kept in sifted.kept {
      last_kept.get(kept.sensor) is some(time) and kept.time <= time
    }

    if last_kept.get(hit.sensor) is some(time) and hit.time - time <= window {
      sifted.dropped.push(hit)
    } else {
      sifted.kept.push(hit)
      last_kept[hit.sensor] = hit.time
    }
  }

  sifted
}

pub fn sift(hits: [Hit], should_keep: pure fn(Hit) -> Bool) -> Sifted {
  claim every hit: Hit {
    result.kept.count_of(hit) + result.dropped.count_of(hit) == hits.count_of(hit)
  }

  claim result.kept == hits.filter(should_keep)
  claim result.dropped == hits.filter(hit => not should_keep(hit))
  claim every hit in result.kept { should_keep(hit) }
  claim if hits.strictly_sorted((a, b) => a < b) { result.kept.strictly_sorted((a, b) => a < b) }

  Sifted { kept: hits.filter(should_keep), dropped: hits.filter(hit => not should_keep(hit)) }
}
