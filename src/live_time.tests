import ./samples { span }

fn blind_spans(busy: [List<Span>], min_listening: Int) -> List<Span> {
  divide_run(span(0, 100), busy.map(spans => SpanSet.of(spans)), min_listening).blind.spans
}

test "the detector is blind only while too many sensors are busy at once" {
  expect blind_spans([[span(10, 30)], [span(20, 40)], []], 2) == [span(20, 30)]
  expect blind_spans([[span(10, 30)], [span(20, 40)], []], 3) == [span(10, 40)]
}

test "a sensor that's reported busy twice over counts once" {
  expect blind_spans([[span(10, 30), span(20, 40)], [], []], 2).is_empty()
}

test "one sensor can take over from another in the same nanosecond" {
  expect blind_spans([[span(20, 30)], [span(10, 20)], []], 2).is_empty()
}

test "busy time outside the run, or of no length, isn't blind time" {
  busy = [span(-50, 5), span(50, 50), span(95, 150), span(200, 300)]
  expect blind_spans([busy, []], 2) == [span(0, 5), span(95, 100)]
}

test "a detector with too few sensors is blind throughout" {
  expect blind_spans([[]], 2) == [span(0, 100)]
}
