import ./samples { hit, span, string }

fn one_ring(busy: List<Span>, blind: [Span], run: Span) -> Rings {
  Rings([Sensor { name: "", position: string[0], cable_delay: 0, busy }], SpanSet.of(blind), run)
}

test "a hit steps over blind and busy time, and goes round as many laps as it takes" {
  busy: List<Span> = [span(90, 102), span(104, 108), span(111, 112), span(118, 130)]
  rings = one_ring(busy, [span(106, 113), span(115, 117)], span(100, 120))
  usable: List<Time> = [102, 103, 113, 114, 117]
  for from, time in usable {
    for shift in 0..16 {
      expect rings.moved(hit(0, time), shift) == hit(0, usable[(from + shift) % 5])
    }
  }
}

test "a ring of one nanosecond leaves its hit where it is" {
  rings = one_ring([span(0, 7)], [span(8, 10)], span(0, 10))
  expect rings.moved(hit(0, 7), each(0, 1, 1_000_000)) == hit(0, 7)
}

test "the longest run's ring stays exact" {
  last = 4_000_000_000_000_000_000
  rings = one_ring([span(-5, 0)], [span(0, 5)], span(-last, last))
  expect rings.moved(hit(0, last - 1), 2 * last - 11) == hit(0, last - 2)
  expect rings.moved(hit(0, -last), 2 * last - 11) == hit(0, last - 1)
}
