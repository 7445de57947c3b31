// Divides a run into live time, when enough sensors were listening, and blind time.
import ./spans { Span, SpanSet }
import ./times { Time }

pub data Timeline { live: SpanSet, blind: SpanSet }

// From `time` on, this many more sensors are busy.
data Edge { time: Time, change: Int }

spec fn total_change(edges: [Edge], time: Time) -> Int {
  edges.sum(edge => if edge.time <= time { edge.change } else { 0 })
}

fn edges_of(busy: SpanSet) -> List<Edge> {
  claim every time: Time { total_change(result, time) == Int(busy.covers(time)) }

  var edges = List<Edge>()
  for at, span in busy.spans {
    invariant every time: Time {
      total_change(edges, time) == Int(any i in 0..at { busy.spans[i].has(time) })
    }

    edges.push(Edge { time: span.start, change: 1 })
    edges.push(Edge { time: span.end, change: -1 })
  }

  edges
}

fn edges_in_order(busy: [SpanSet]) -> List<Edge> {
  claim every time: Time {
    total_change(result, time) == busy.count(set => set.covers(time))
  }

  claim result.sorted((a, b) => a.time < b.time)

  var edges = List<Edge>()
  for one_sensor in busy { edges.append(edges_of(one_sensor)) }

  edges.sort_by_int(edge => edge.time)
  edges
}

// `busy` has one set for each of the detector's sensors.
pub fn divide_run(run: Span, busy: [SpanSet], min_listening: Int) -> Timeline {
  claim result.live.duration() + result.blind.duration() == run.end - run.start
  claim every time: Time {
    listening = busy.size - busy.count(set => set.covers(time))
    result.live.covers(time) == (run.start <= time < run.end and listening >= min_listening)
      and result.blind.covers(time) == (run.start <= time < run.end and listening < min_listening)
  }

  edges = edges_in_order(busy)
  var live = SpanSet(), blind = SpanSet(), now = run.start, next = 0, listening: Int = busy.size
  while now < run.end {
    invariant run.start <= now <= run.end and 0 <= next <= edges.size
    invariant every i in 0..next { edges[i].time <= now }
    invariant listening == busy.size - edges[..next].sum(edge => edge.change)
    invariant live.spans.all(span => span.end <= now) and blind.spans.all(span => span.end <= now)
    invariant live.spans.sum(span => span.duration()) + blind.spans.sum(span => span.duration())
      == now - run.start

    // Every nanosecond before `now` has been put on the right side.
    invariant every time: Time {
      is_enough = busy.size - total_change(edges, time) >= min_listening
      live.covers(time) == (run.start <= time < now and is_enough)
        and blind.covers(time) == (run.start <= time < now and not is_enough)
    }

    if next < edges.size and edges[next].time <= now {
      listening -= edges[next].change
      next += 1
      continue
    }

    // Nothing changes until the next edge.
    end = if next < edges.size { min(edges[next].time, run.end) } else { run.end }
    prove every time: Time {
      if now <= time < end {
        total_change(edges, time) == edges[..next].sum(edge => edge.change)
      }
    } by {
      only_past_edges_count(edges, next, time)
    }

    steady = Span { start: now, end }
    if listening >= min_listening { live.push(steady) } else { blind.push(steady) }
    now = end
  }

  Timeline { live, blind }
}

proof fn only_past_edges_count(edges: [Edge], next: Int, time: Time) {
  require 0 <= next <= edges.size
  claim if every i in 0..edges.size { (edges[i].time <= time) == (i < next) } {
    total_change(edges, time) == edges[..next].sum(edge => edge.change)
  }
}
