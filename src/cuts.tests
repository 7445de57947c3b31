import ./samples { span }

const probes: List<Time> = [9, 10, 19, 20, 21, 24, 25, 30, 40]

fn two_cuts() -> Cuts { Cuts(SpanSet.of([span(10, 20), span(22, 22), span(25, 30)])) }

test "closed-up time stands still in a cut" {
  expect probes.map(time => two_cuts().close_up(time)) == [9, 10, 10, 10, 11, 14, 15, 15, 25]
}

test "a time opens out to itself, or to the end of the cut that it was in" {
  cuts = two_cuts()
  expect probes.map(time => cuts.open_out(cuts.close_up(time)))
    == [9, 20, 20, 20, 21, 24, 30, 30, 40]
}

test "a cut may take nearly all the time that there is" {
  last = 4_100_000_000_000_000_000
  cuts = Cuts(SpanSet.of([span(-last, last - 1)]))
  expect cuts.close_up(last) == 1 - last and cuts.open_out(-last) == last - 1
}
