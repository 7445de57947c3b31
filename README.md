# flashes

A neutrino detector is an array of light sensors in water or ice. Each sensor reports tiny flashes,
and most of them are noise. This command finds the flashes that a particle may have made, because
several sensors saw them close together. It lists those candidate events, and measures exactly how
long enough sensors were listening. It can also estimate how many of the events are only chance.

## The words that it uses
- A **run** is the period that's analyzed. Its times are whole nanoseconds (ns).
- A **hit** is one sensor's report of a flash, at one time.
- A sensor's **cable delay** is how long its signals take to reach the electronics that record them.
- An **echo** is a false hit, which a sensor's electronics make just after another.
- A sensor is **busy** in the periods when the input says that it couldn't take hits. At all other
  times it's **listening**, even just after a hit.
- The detector is **live** while enough sensors are listening, and is otherwise **blind**.
- An **event** is a group of hits on several sensors, close enough in time for light to connect
  them. Those are its **prompt** hits.
- A **delayed** hit is a stray one that comes soon after an event, and is counted with it.
- A hit's **fate** is what became of it. It's prompt or delayed if it's in an event. It's **set
  aside** if it's an echo, or came outside the run or in busy or blind time. The rest are **noise**.
- A **trigger** is a trusted sensor, which needs only one other to make an event.
- A **time slide** is a copy of the run with each sensor's hits shifted by a different amount. Real
  coincidences fall apart in it, so it shows how many events form by chance.

## Running it
From the top of this project, build the program and try it on the example, which has four sensors:

    stet build -o tmp/flashes
    tmp/flashes --sensors example/sensors.csv --busy example/busy.csv \
      --start-ns 0 --end-ns 100000 --min-listening 3 example/string-a.csv example/string-b.csv

The last two files have the hits, and `--min-listening 3` says that the detector is live while three
sensors are listening. The program prints this report:

    event  start_ns  duration_ns  sensors  prompt_hits  delayed_hits  follows
        1      1000          130        4            4             0
        2      3300           20        2            2             1        1
        3     80000           60        3            3             0

    run time (ns)  100000
      live          95000
      blind          5000

    hits           15
      prompt        9
      delayed       1
      noise         1
      echo          1
      outside_run   0
      while_busy    1
      while_blind   2

The first table has a row for each event. Its start, duration and number of sensors come from its
prompt hits alone. Event 2 began soon after event 1, so it `follows` that one. The second table
divides the run into live and blind time, and the third counts the hits by their fates.

For CSV in place of the report, add `--print events` for the events, `--print periods` for each live
and blind period, or `--print hits` for each hit's fate and event. `--help` lists the options. The
exit code is 1 for a mistake in the input, which is reported with its file and line, 2 for a bad
option, and 3 if output was lost.

## Input
There are three kinds of file, and each is CSV with a header. Rows and columns may be in any order,
and other columns are ignored. Each kind may be split over several files, so you can repeat
`--sensors` and `--busy`. The name `-` means standard input.

| File | Columns | What a row gives |
|-|-|-|
| `--sensors` | `sensor,x_m,y_m,z_m,cable_delay_ns` | A sensor's name, its position in meters to at most three decimals, and its cable delay |
| `--busy` (optional) | `sensor,start_ns,end_ns` | A period in which that sensor was busy |
| hits | `sensor,time_ns` | One hit |

Times are whole nanoseconds, and can be Unix time. A period includes its start but not its end.

Three mistakes in the input can go unnoticed:
- **A dead sensor counts as listening unless it's marked busy.** So does one whose file of hits was
  left out. Either can overstate the live time. The input can't say that a sensor is dead, and a busy
  row is moved earlier by the cable delay, while the run isn't. So to cover the whole run, **add the
  sensor's cable delay to the run's start and end.** If A's is 5000, in a run from 0 to 100000, the
  row is `A,5000,105000`. `A,0,100000` would leave A listening for the last 5,000 ns.
- **A file that's cut short may be accepted.** If `B,200` is cut to `B,20`, that's a hit at 20 ns.
- **A quoted cell can swallow the rows after it.** A stray `"` in an ignored column starts a cell
  that runs to the next `"`, and the rows in between are lost.

## How events are built
The number in parentheses after an option is its default.

1. Each hit and busy period is moved earlier by its sensor's cable delay. The run's start and end,
   and the results, are in this corrected time.
2. A hit within `--echo-ns` (100) of its sensor's last hit, not counting echoes, is an `echo`.
3. The detector is live while at least `--min-listening` sensors aren't busy, and otherwise blind.
   That defaults to `--min-sensors`. Hits are set aside if they're `outside_run`, `while_busy` or
   `while_blind`.
4. Two of the remaining hits connect if they're on different sensors, and their gap is at most
   distance × `--refractive-index` (1.35) / c + `--tolerance-ns` (10), where c is the speed of light
   in a vacuum. Chains of connected hits form groups.
5. A group with `--min-sensors` (2) or more different sensors is an event, and its hits are `prompt`.
   So is a group that has a `--trigger` sensor and at least one other.
6. Any other hit is `delayed` if it's within `--delayed-ns` (10000) after a prompt hit, and joins
   the event of the latest one. An event whose first hit is delayed like that `follows` that event.
   The rest are `noise`.

### Large detectors and far sensors
With `--reach-m`, steps 4 and 6 never link sensors that are farther apart than that. **Set it for a
large detector,** to about the distance that light survives, and raise `--min-sensors`. Otherwise
the noise of thousands of sensors chains together into very long events.

**Without `--reach-m`, one hit on a far sensor joins everything within light's travel time into one
event.** For a lamp with a placeholder position 10,000 km away, that's every hit for 45 ms on either
side. Give such a sensor its real position, or set `--reach-m`.

A run is held in memory. Ten million hits on 5,000 sensors take about 6 seconds and 1.4 GB. A
long `--delayed-ns` can take a few times as long. Without `--reach-m`, a run can still take minutes
if it has more than eight clusters of sensors, very far apart, that take turns to have all the hits.

### Keeping dim events
A high `--min-sensors` throws dim flashes away. `--trigger NAME`, which may be repeated, keeps those
that a trusted sensor saw, such as a muon tagger. NAME has to match a listed sensor exactly.

- **A trigger's hit still has to connect to another sensor's,** since one sensor alone never makes an
  event. A hit that's set aside triggers nothing.
- A triggered event is an ordinary one. The other events keep their prompt hits, but it can change
  their numbers, their delayed hits and which event they follow.
- `--min-listening` still defaults to `--min-sensors`, and can't be below it.

## How many events are chance
`--slides N` makes N time slides, where N is from 1 to 1000, and counts the events that still form
in them.

- A sensor's usable time is when the detector is live and that sensor isn't busy. It forms a ring,
  so a hit that moves past its end comes back at its start.
- Sensors are numbered from 0, in the order of their names. In slide k, the `prompt`, `delayed` and
  `noise` hits of sensor i move k × i × S usable nanoseconds later round its ring. S is the step,
  which `--slide-ns` sets, and is 9973 by default.
- The moved hits make events by steps 4 and 5, with the same triggers, in ordinary time.
- The **chance** for m sensors is the number of events with at least m sensors in all the slides,
  divided by N. It's how many such events noise should give this run.

The table of events gains a `chance` column, for each event's number of sensors, and the report ends
with the count and chance of events that have at least `--min-sensors`. `--print slides` lists the
slides' events. N × the number of sensors × S can't be more than the live time, and the refusal says
how many slides fit.

### Choosing `--min-sensors`
Run with a low `--min-sensors`, and add `--slides 100 --print chance`. To try that, example/sea.sh
simulates a run in the sea, which has 40 muons among ten seconds of noise:

    sh example/sea.sh tmp
    tmp/flashes --sensors tmp/sea-sensors.csv --start-ns 0 --end-ns 10000000000 --reach-m 300 \
      --min-listening 90 --slides 100 --print chance tmp/sea-hits.csv

It prints this:

    min_sensors,events,slide_events,chance
    2,465,42117,421.170
    3,40,238,2.380
    4,40,3,0.030
    5,40,0,0.000
    6,1,0,0.000

Each row counts the real and the slides' events that have at least that many sensors. Take the first
row whose `chance` is as small a share of its `events` as you need. With 2 sensors, about 421 of the
465 events are noise. `--min-sensors 4` keeps 40 events, and noise would add one in about 30 such
runs. Give `--min-listening` too, or raising `--min-sensors` raises it and may change the live time.

- **S must be well above light's travel time between sensors that can link,** or real coincidences
  survive the slide and count as chance. Light takes about 4,500 ns to go 1 km, so a large detector
  needs `--reach-m` or a longer step. S should be well above the longest real event, too.
- **Check a surprising chance with another `--slide-ns`.** Some steps bring real hits together again,
  and no step suits every run, not even the default. A slide can line one pulse of a steady lamp up
  with another, which round steps often do. A busy period as long as a sensor's shift can undo it.
- **0.000 only means that no slide had one,** and not that noise can't make one. N slides can't
  measure a chance much below 1/N.
- **With `--trigger`, there may be rows below `--min-sensors`.** The only dim events in them are the
  triggered ones, so they don't show what a lower `--min-sensors` would give.

Slides are made one at a time, so more of them need no more memory. On ten million hits, each takes
about 3 seconds, and they add 0.3 GB. Without `--reach-m`, a slide of a run that's nearly all one
very bright event can take two or three times as long as the real run.

## What's proved, and what's tested
The proofs cover the work between reading the files and printing the results. They hold for every
run that finishes. The steps are those of "How events are built".

- **Input.** The program works on just the sensors, busy periods and hits in the rows that it read,
  less the cable delays. The same rows give the same results and the same slides, in any order and
  however they're split into files.
- **Every hit is accounted for.** It gets just one fate, such as `prompt` or `echo`, and belongs to
  at most one event. No hit is made up.
- **Time.** Live and blind time total the run. A nanosecond of the run is live exactly when enough
  sensors aren't marked busy, and is otherwise blind.
- **Hits that are set aside.** A hit is an `echo`, `outside_run`, `while_busy` or `while_blind`
  exactly when steps 2 and 3 say so. Every other hit is in an event or is `noise`. So no event has a
  hit from outside the run, from blind time or from a busy sensor. Except in a slide, no event has
  two hits of one sensor within `--echo-ns` of each other.
- **Groups.** An event's prompt hits are one whole group from step 4. No hit that connects to them
  is left out, and no other hit is let in.
- **Events.** A group is an event exactly when it has at least `--min-sensors` sensors, or a trigger
  and another sensor. One sensor alone never makes one. Events are in the order of their first hits.
- **Delayed flashes.** Each delayed hit, and each `follows`, goes to the event that step 6 names. No
  hit that step 6 would link is left as noise.
- **Slides.** A slide has each `prompt`, `delayed` and `noise` hit exactly once, and no others. Each
  stays on its own sensor, and moves just as far as "How many events are chance" says. None lands
  outside the run, in blind time or in its sensor's busy time. The moved hits make events exactly by
  steps 4 and 5. Slides are refused exactly when they don't fit in the live time.
- **Triggers.** Adding triggers never loses an event or changes its prompt hits, in the run or in a
  slide. Triggers never change the live time, or which hits are set aside. They're just the sensors
  that were named, whatever the order or repeats, and are refused exactly when one isn't listed.
- **Chance, in part.** Counting an event adds one to the count for every number of sensors up to its
  own. Dividing a count rounds to the nearest thousandth, with a half going up. That the counts start
  at zero, take in each of the N slides once and are divided by N is only tested.

The claims that state these are in src/, in input.stet, analysis.stet, slides.stet, triggers.stet,
detector.stet and chance.stet. `stet prove` proves them.

The rest is only tested:
- No file or row is skipped, each cell is read as it's written, good input is accepted, and bad
  input, such as a row for an unknown sensor, is refused.
- The options have the defaults given here, and they and the input reach the proved code unchanged.
- Slides leave the real results as they were. Those are finished before the slides start.
- All that's printed is right. That covers the report's counts, each event's start, duration, counts
  and chance, the tables, the messages and the exit codes.
- A run finishes, and doesn't take too long.

Overflow and indexes are checked at run time. A slide's time beside the real run's, and its memory,
were measured by hand.

### The tests
`stet test` runs the tests in src/. Those of the whole program are in src/main.tests, for the
options, and in src/scenes/, which has a file for each other subject.

src/scenes/random_runs.tests compares all six outputs with a slow, separate model, src/model.tests,
on random runs that are split into files at random. Some runs are small and crowded. Others have up
to 40 sensors over hundreds of meters, with hits at the limit of light's travel time. Both kinds are
tried with and without triggers.

`stet test --scripts` also tries the built program, with these scripts:
- test/run.sh checks its output and exit codes with real files and a pipe.
- test/large.sh checks its answers on 1.5 million hits.
- test/slides.sh checks slides on 5,000 sensors with 20,000 blind periods, and on the sea run above.
- test/time_limits.sh limits its time on bright events, over several layouts and reaches, and on
  long delayed windows and far sensors.
- test/time_ratios.sh compares pairs of runs. It checks that little time is added by a long delayed
  window, by hits on far sensors, or in slides by a reach or by sensors with no hits.

## Changing it
NOTES.md has the rules that must always hold, and the finer ones that this page leaves out. Start
reading the code at `analyze`, in src/analysis.stet. The top of src/zones.stet explains what makes
its searches fast.
