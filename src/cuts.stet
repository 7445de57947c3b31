// Cuts spans out of time and closes up the rest, so that a count of nanoseconds can skip them.
import ./spans { SpanSet }
import ./times { Time }

pub type Cuts {
  removed: SpanSet,
  joins: List<Time>,  // Where each removed span is in closed-up time.
}

pub fn Cuts.new(take removed: SpanSet) -> Cuts {
  var joins = List<Time>(), total = 0
  for span in removed.spans {
    joins.push(span.start - total)
    total += span.duration()
  }

  Cuts { removed, joins }
}

// Moves a time earlier by all that was removed before it.
pub fn Cuts.close_up(self, time: Time) -> Time {
  started = @removed.spans.partition_point(span => span.start <= time)
  if started == 0 { return time }
  @joins[started - 1] + max(time - @removed.spans[started - 1].end, 0)
}

// Returns the one time that wasn't removed and closes up to this one.
pub fn Cuts.open_out(self, closed: Time) -> Time {
  passed = @joins.partition_point(join => join <= closed)
  if passed == 0 { return closed }
  @removed.spans[passed - 1].end + (closed - @joins[passed - 1])
}
