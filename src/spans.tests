import ./samples { span }

test "spans that overlap, nest or touch are merged" {
  set = SpanSet.of([span(31, 40), span(20, 30), span(0, 15), span(2, 3), span(10, 20)])
  expect set.spans == [span(0, 30), span(31, 40)]
  expect set.duration() == 39
}

test "a span has its start and not its end" {
  set = SpanSet.of([span(0, 10), span(15, 15), span(20, 30)])
  expect set.has(each(0, 9, 20, 29))
  expect not set.has(each(-1, 10, 15, 19, 30))
}
