# Reviews

## 2027-01-08, of commit e03e7f2
**No bug found.** There are eight gaps for the owner to decide, below.

### What was tried
All of it was on the built program.
- **A model written for this review,** on 4,000 random runs with ties, triggers, slides, busy
  periods, extreme times and delays, odd names and shuffled files. All six outputs agreed on about
  3,000, and the rest were rightly refused for too many slides. The 16 given cases pass.
- **Odd text:** byte order marks, CR and CRLF, UTF-16, padding, ragged rows, stray quotes, numbers
  with signs, points and exponents, 100,000 columns, rows of 1 MiB and a byte more, and sensor names
  that look like options or headers. Each was read rightly or refused.
- **Files:** one given twice, two joined with both headers, a link, a slow pipe, 3,000 at once, and
  one replaced or emptied while it was read. `--print hits` piped back in gives itself. A full disk
  exits 3 for every output.
- **Size:** ten million hits on 5,000 sensors took 2 to 9 s and at most 1.6 GB, with up to three
  slides and three million busy periods. Dense tanks, clustered tubes, lamp runs and delayed windows
  of up to a second each took under 4 s, on two to eight million hits.

### Gaps for the owner to decide
Each is what README.md or NOTES.md says, but could hurt a user, and each exits 0 with no warning.
Unless it says otherwise, the run is 0 to 100000 ns, with sensors A, B and T at x = 0, 10 and 200 m
and no cable delays.

1. **A trigger that connects to no other sensor keeps nothing.** With `--trigger T`, the lone hit
   `T,500` is `noise`. The ticket says "however few sensors it has", and SPEC.md says that one sensor
   never makes an event. This is NOTES.md's open question. It also means that a tagger beyond
   `--reach-m` of every other sensor can never trigger: `A,500 B,510 T,520` with
   `--min-sensors 3 --reach-m 150 --trigger T` is all `noise`.
2. **One hit on a far sensor turns a fraction of a second into minutes,** without `--reach-m`. Take
   s0 to s99 at z = 0 to 99 m, and `lamp` at a placeholder z = -9999999. For i below a million, hit
   sensor i mod 100 at i × 1000 ns, in a run of 4 s. That takes 0.2 s. Adding the hit `lamp,5` makes
   it 204 s, or 0.2 s with `--reach-m 150`. With a million hits on 5,000 sensors it took 9 minutes,
   and 11 s with the far sensor at 730 km. README.md says only "slow". Taggers and lamp monitors,
   which `--trigger` invites, are likely sensors to have such a position.
3. **A file that's cut short can lose an event.** `A,200 B,200` is an event. Without the file's last
   two bytes, it's two noise hits, one of them at 20 ns.
4. **A stray quote loses rows.** Under the header `sensor,time_ns,note`, the rows `A,100,"` and
   `B,110,` and `A,5000,"` are read as one hit, and the event is gone.
5. **A dead sensor, or a forgotten file, overstates the live time.** With no hits on T and
   `--min-listening 3`, the whole run is live.
6. **A real event can survive a slide, and count as its own chance.** With only A and B, 3 km apart,
   `A,500 B,510` and `--slides 1` give a chance of 1.000, since the default step is too short.
7. **So it can when a sensor is mostly busy,** even though the step is long enough. With B busy from
   10000 to 100000, `A,500 B,510` and `--slides 3` give 1.000, against 0.000 when it isn't busy. B's
   ring is one step long, so it never moves. That follows from README.md's rule, but its advice on
   the step doesn't mention it.
8. **A hit from before the run can cost an event in it.** In `A,-50 A,40 B,50`, the second hit is an
   `echo`, so there's no event.

## 2027-01-09, of commit 2dafeb3
**One bug, of speed.** No wrong answer was found. There are seven more gaps for the owner, below.

### Bug: a long `--delayed-ns` after one bright event takes minutes, at some reaches
The sensors and the bright event are those of test/speed.sh. A second of noise follows, at 200 Hz a
sensor, for 1.4 million hits in all. A window of a second is what a search for decaying isotopes needs.

    awk 'BEGIN { print "sensor,x_m,y_m,z_m,cable_delay_ns"; for (s = 0; s < 5000; s++)
      printf "s%d,%d,%d,%d,0\n", s, int(s/500)*12 + int(s/2500)*48, int(s/50)%10*5, s%50 }' > tanks
    awk 'BEGIN { print "sensor,time_ns"
      for (s = 0; s < 2000; s++) for (i = 0; i < 200; i++) printf "s%d,%d\n", s, i*110 + (s*7+i)%5
      for (i = 0; i < 1000000; i++) printf "s%d,%d\n", i*7919%5000, 30000 + i*997 }' > hits
    tmp/flashes --sensors tanks --start-ns 0 --end-ns 2000000000 --min-sensors 50 \
      --reach-m 100 --delayed-ns 1000000000 hits

- **The right answer** is one event with 800,000 delayed hits, in about a second. The same run takes
  0.4 s with `--reach-m` 90 or 124, and a short Python script counts those hits in 2 s. README.md
  gives 6 s for ten million hits, and warns of slow runs only without `--reach-m`.
- **The program gave that answer after 112 s.** It took 107 s with `--reach-m 110`, and 13 s with a
  window of 0.1 s. With random noise at 500 Hz a sensor, it took 5 minutes. Windows of up to 1 ms,
  which includes the default, were fast.
- **It isn't only the tanks.** On that script's strings, light the sensors within 400 m of
  (300, 300, 400) in the same way, and add ten million random hits over 10 s. With a window of 10 s,
  that took 56 s at `--reach-m 300` and 88 s at 400, against 4 s at 400 with the default window.

### What else was tried
All of it was on the built program, in places that the last review doesn't mention.
- **Options:** about 50 odd command lines, with the ends of the ranges, other ways to write numbers,
  repeats, and trigger names that are empty, padded or not UTF-8. Each was read rightly or refused.
- **Headers and cells:** columns whose names resemble the real ones, a header over two lines, a pandas
  index, gzip, a tail of zero bytes, and 300 MB with no line ending. Each was read rightly or refused.
  A position such as `1.0e+01` is refused, with a message about decimal places that doesn't say why.
- **Streams:** closed or non-blocking input and output, `-` twice, and a limit on the output's size.
  None lost data without an error.
- **Size:** five million events in one report (5 s, 2.5 GB), and pulsed lamps among noise with windows
  of a second (4 s at most). A hundred slides need about as much memory as two.

### More gaps for the owner to decide
Each follows from the rules in README.md or NOTES.md, and exits 0 with no warning. Unless it says
otherwise, the run and the sensors A, B and T are those of the last review's gaps.

9. **A lamp that pulses steadily counts as its own chance.** Take s0 to s9 at x = 0 to 9 m, in a run
   of 1 s with no noise. For k below 1000, hit sensor i at k × 1000000 + 4 × i ns. README.md's
   `--slides 100 --print chance` gives 310.000 for two sensors and 10.000 for ten, as slides line one
   pulse up with another. With `--slide-ns 10007`, both are 0.000. With `--slide-ns 1000000`, both are
   1000.000, although README.md's only advice on the step is to make it long enough.
10. **One hit on a far sensor merges separate events,** without `--reach-m`. Add `lamp` at a placeholder
    z = -9999999. `A,500 B,510 A,50000 B,50010 T,90000` is two events. With `lamp,30000` as well, it's
    one that lasts 89,500 ns. Gap 2 has only the time that such a hit costs.
11. **A trigger's flash is lost while fewer than `--min-sensors` are listening.** With T busy from 0 to
    1000, `A,500 B,510` and `--min-sensors 3 --trigger A` are `while_blind`, though both were listening.
    `--min-listening 2` is refused, as the ticket asks, so no option keeps it at that `--min-sensors`.
12. **A busy period that starts at the hit that caused it throws that hit away.** `A,500 B,500` is an
    event, but not if B is busy from 500 to 1500. A readout that logs its dead time like that loses
    every such hit as `while_busy`.
13. **A dead sensor that's marked busy for the whole run still listens at its end.** With only A and B,
    both with a cable delay of 5000, the busy row `A,0,100000` leaves 5,000 ns live. The row has to
    allow for the delay, which README.md's warning about dead sensors doesn't say.
14. **Dead time of one step lets a real event survive a slide.** `B,500 T,510` with `--slides 1` has a
    chance of 0.000, and of 1.000 if B is busy from 600 to 10600. Unlike gap 7, B's ring is long.
15. **With `--reach-m`, very many sensors make each slide slow, however few the hits.** 1,000 slides of
    10,000 hits took 16 s on 20,000 sensors, and 135 s on 128,000.
