# Reviews

## 2027-01-08, of commit e03e7f2
**No bug found.** There are eight gaps for the owner to decide, below.

### What was tried
All of it was on the built program.
- **A model written for this review,** on 4,000 random runs with ties, triggers, slides, busy
  periods, extreme times and delays, odd names and shuffled files. All six outputs agreed on about
  3,000, and the rest were rightly refused for too many slides. The 16 given cases pass.
- **Odd text:** byte order marks, CR and CRLF, UTF-16, padding, ragged rows, stray quotes, numbers
  with signs, points and exponents, 100,000 columns, rows of 1 MiB and a byte more, and sensor names
  that look like options or headers. Each was read rightly or refused.
- **Files:** one given twice, two joined with both headers, a link, a slow pipe, 3,000 at once, and
  one replaced or emptied while it was read. `--print hits` piped back in gives itself. A full disk
  exits 3 for every output.
- **Size:** ten million hits on 5,000 sensors took 2 to 9 s and at most 1.6 GB, with up to three
  slides and three million busy periods. Dense tanks, clustered tubes, lamp runs and delayed windows
  of up to a second each took under 4 s, on two to eight million hits.

### Gaps for the owner to decide
Each is what README.md or NOTES.md says, but could hurt a user, and each exits 0 with no warning.
Unless it says otherwise, the run is 0 to 100000 ns, with sensors A, B and T at x = 0, 10 and 200 m
and no cable delays.

1. **A trigger that connects to no other sensor keeps nothing.** With `--trigger T`, the lone hit
   `T,500` is `noise`. The ticket says "however few sensors it has", and SPEC.md says that one sensor
   never makes an event. This is NOTES.md's open question. It also means that a tagger beyond
   `--reach-m` of every other sensor can never trigger: `A,500 B,510 T,520` with
   `--min-sensors 3 --reach-m 150 --trigger T` is all `noise`.
2. **One hit on a far sensor turns a fraction of a second into minutes,** without `--reach-m`. Take
   s0 to s99 at z = 0 to 99 m, and `lamp` at a placeholder z = -9999999. For i below a million, hit
   sensor i mod 100 at i × 1000 ns, in a run of 4 s. That takes 0.2 s. Adding the hit `lamp,5` makes
   it 204 s, or 0.2 s with `--reach-m 150`. With a million hits on 5,000 sensors it took 9 minutes,
   and 11 s with the far sensor at 730 km. README.md says only "slow". Taggers and lamp monitors,
   which `--trigger` invites, are likely sensors to have such a position.
3. **A file that's cut short can lose an event.** `A,200 B,200` is an event. Without the file's last
   two bytes, it's two noise hits, one of them at 20 ns.
4. **A stray quote loses rows.** Under the header `sensor,time_ns,note`, the rows `A,100,"` and
   `B,110,` and `A,5000,"` are read as one hit, and the event is gone.
5. **A dead sensor, or a forgotten file, overstates the live time.** With no hits on T and
   `--min-listening 3`, the whole run is live.
6. **A real event can survive a slide, and count as its own chance.** With only A and B, 3 km apart,
   `A,500 B,510` and `--slides 1` give a chance of 1.000, since the default step is too short.
7. **So it can when a sensor is mostly busy,** even though the step is long enough. With B busy from
   10000 to 100000, `A,500 B,510` and `--slides 3` give 1.000, against 0.000 when it isn't busy. B's
   ring is one step long, so it never moves. That follows from README.md's rule, but its advice on
   the step doesn't mention it.
8. **A hit from before the run can cost an event in it.** In `A,-50 A,40 B,50`, the second hit is an
   `echo`, so there's no event.
