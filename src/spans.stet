// Stretches of time, and sets of them in which no nanosecond counts twice.
import ./times { Time }

// The start is included, and the end isn't.
pub data Span { start: Time, end: Time } where start <= end

pub Span is Ordered

pub fn Span.has(self, time: Time) -> Bool { @start <= time < @end }
pub fn Span.duration(self) -> Int { @end - @start }

pub type SpanSet { pub readonly spans: List<Span> = [] }
  // The spans are in order, with a gap between each two.
  claim every j in 0..@spans.size {
    every i in 0..j { @spans[i].end < @spans[j].start }
  }

pub spec fn SpanSet.covers(self, time: Time) -> Bool {
  any span in @spans { span.has(time) }
}

pub fn SpanSet.new() -> SpanSet { SpanSet {} }

// Adds a span that starts no earlier than the others, and merges it with the last if they touch.
pub fn SpanSet.push(edit self, span: Span) {
  proved require every other in @spans { other.start <= span.start }
  claim every time: Time { @covers(time) == ((old self).covers(time) or span.has(time)) }
  claim every other in @spans { other.start <= span.start }
  claim if (old @spans).all(other => other.end <= span.start) {
    @spans.all(other => other.end <= span.end)
      and @spans.sum(each => each.duration())
        == (old @spans).sum(each => each.duration()) + span.duration()
  }

  if @spans.last() is some(last) and span.start <= last.end {
    @spans[@spans.size - 1] = Span { start: last.start, end: max(last.end, span.end) }
  } else {
    @spans.push(span)
  }
}

// The spans may overlap, and be in any order.
pub fn SpanSet.of(spans: [Span]) -> SpanSet {
  claim every time: Time { result.covers(time) == spans.any(span => span.has(time)) }

  ordered = spans.sorted_by(span => span.start)
  var set = SpanSet()
  for at, span in ordered {
    invariant every time: Time {
      set.covers(time) == ordered[..at].any(done => done.has(time))
    }

    set.push(span)
  }

  set
}

pub fn SpanSet.has(self, time: Time) -> Bool {
  claim result == @covers(time)

  started = @spans.partition_point(span => span.start <= time)
  started > 0 and @spans[started - 1].has(time)
}

pub fn SpanSet.duration(self) -> Int { @spans.sum(span => span.duration()) }
