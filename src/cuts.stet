// Cuts spans out of time and closes up the rest, so that a count of nanoseconds can skip them.
import ./spans { SpanSet }
import ./times { Time, earliest_time }

// Closed-up time goes on by one for each nanosecond that wasn't removed.
pub spec fn closed_up(time: Time, removed: SpanSet) -> Time {
  decreases time - earliest_time
  claim result <= time

  if time == earliest_time { return time }
  closed_up(time - 1, removed) + Int(not removed.covers(time - 1))
}

pub type Cuts {
  pub readonly removed: SpanSet,
  joins: List<Time>,  // Where each removed span is in closed-up time.
}
  claim @joins.size == @removed.spans.size
  claim every i, span in @removed.spans {
    @joins[i] == closed_up(span.start, @removed) and @joins[i] == closed_up(span.end, @removed)
  }

pub fn Cuts.new(removed: SpanSet) -> Cuts {
  claim identical(result.removed, removed)

  var joins = List<Time>(), total = 0
  for at, span in removed.spans {
    invariant joins.size == at
      and total == if at == 0 { 0 } else { removed.spans[at - 1].end - joins[at - 1] }

    proof runs_in_gap(at, span.start, removed)
    joins.push(span.start - total)
    total += span.duration()
  }

  Cuts { removed, joins }
}

// Moves a time earlier by all that was removed before it.
pub fn Cuts.close_up(self, time: Time) -> Time {
  claim result == closed_up(time, @removed)

  started = @removed.spans.partition_point(span => span.start <= time)
  if started == 0 { return time }
  @joins[started - 1] + max(time - @removed.spans[started - 1].end, 0)
}

// Returns the one time that wasn't removed and closes up to this one.
pub fn Cuts.open_out(self, closed: Time) -> Time {
  claim closed_up(result, @removed) == closed and not @removed.covers(result)

  passed = @joins.partition_point(join => join <= closed)
  time: Time = if passed == 0 {
    closed
  } else {
    @removed.spans[passed - 1].end + (closed - @joins[passed - 1])
  }

  prove if passed < @joins.size { time < @removed.spans[passed].start } by {
    runs_in_gap(passed, @removed.spans[passed].start, @removed)
  }

  time
}

// The gap is the one just before spans[next].
proof fn runs_in_gap(next: Int, time: Time, removed: SpanSet) {
  decreases time - earliest_time
  require 0 <= next <= removed.spans.size

  spec from = if next == 0 { earliest_time } else { removed.spans[next - 1].end }
  claim if from <= time and (next == removed.spans.size or time <= removed.spans[next].start) {
    closed_up(time, removed) == closed_up(from, removed) + (time - from)
  }

  if time > from { runs_in_gap(next, time - 1, removed) }
}

pub proof fn closing_keeps_order(a: Time, b: Time, removed: SpanSet) {
  decreases b - earliest_time
  claim if a <= b { closed_up(a, removed) <= closed_up(b, removed) }
  claim if a < b and not removed.covers(a) { closed_up(a, removed) < closed_up(b, removed) }

  if a < b { closing_keeps_order(a, b - 1, removed) }
}
