# flashes

Builds candidate particle events from the hits of a neutrino detector's light sensors, and measures
exactly how long enough sensors were listening.

## Running it
Build it with `stet build -o tmp/flashes`, and try the example run:

    tmp/flashes --sensors example/sensors.csv --busy example/busy.csv \
      --start-ns 0 --end-ns 100000 --min-listening 3 example/string-a.csv example/string-b.csv

It prints this, and then a count of the hits by what became of them:

    event  start_ns  duration_ns  sensors  prompt_hits  delayed_hits  follows
        1      1000          130        4            4             0
        2      3300           20        2            2             1        1
        3     80000           60        3            3             0

    run time (ns)  100000
      live          95000
      blind          5000

For CSV, add `--print events`, `--print periods` (each live and blind period) or `--print hits` (each
hit's fate and event). `--help` lists the options. The exit code is 1 for a mistake in the input,
which is reported with its file and line, 2 for a bad option, and 3 if output was lost.

## Input
Each file is CSV with a header. Rows and columns may be in any order, and other columns are ignored.
Each kind may be split over several files (repeat `--sensors` or `--busy`), and `-` is standard input.

| File | Columns | |
|-|-|-|
| `--sensors` | `sensor,x_m,y_m,z_m,cable_delay_ns` | A name, and a position to at most three decimals |
| `--busy` | `sensor,start_ns,end_ns` | When that sensor wasn't listening. It's optional |
| hits | `sensor,time_ns` | |

Times are whole nanoseconds, and can be Unix time. A period includes its start but not its end.

## How events are built
1. Each hit and busy period is moved earlier by its sensor's cable delay. The run's start and end,
   and the results, are in this corrected time.
2. A hit within `--echo-ns` (100) of its sensor's last hit, not counting echoes, is an `echo`.
3. The detector is live while at least `--min-listening` sensors aren't busy, and otherwise blind.
   That defaults to `--min-sensors`. Hits are set aside if they're `outside_run`, `while_busy` or
   `while_blind`.
4. Two of the remaining hits connect if they're on different sensors, and their gap is at most
   distance × `--refractive-index` (1.35) / c + `--tolerance-ns` (10). Chains of them form groups.
5. A group with `--min-sensors` (2) or more different sensors is an event, and its hits are `prompt`.
6. Any other hit is `delayed` if it's within `--delayed-ns` (10000) after a prompt hit, and joins
   the event of the latest one. An event whose first hit is delayed like that `follows` that event.
   The rest are `noise`.

With `--reach-m`, steps 4 and 6 never link sensors that are farther apart than that. **Set it for a
large detector,** to about the distance that light survives, and raise `--min-sensors`. Otherwise
the noise of thousands of sensors chains together into very long events, and one sensor that's very
far from the rest can make a run slow.

A run is held in memory. Ten million hits on 5,000 sensors take about 6 seconds and 1.4 GB.

## What's proved, and what's tested
The proofs start at the rows that the CSV reader hands over, and at the settings. They stop at the
finished analysis, before it's counted or printed. They hold for every run that gets that far.

- **Input** (src/input.stet). The analysis's input has just the sensors, busy periods and hits that
  the rows give, less the cable delays. The same rows in any order, and so however they're split
  into files, give the same analysis.
- **Accounts** (src/analysis.stet, as are the rest). Each hit belongs to at most one event. Every
  hit gets just one fate, and none is made up.
- **Time.** Live and blind time total the run, and a nanosecond is live exactly when enough sensors
  aren't busy. Every other nanosecond of the run is blind.
- **Hits that are set aside.** A hit is an `echo`, `outside_run`, `while_busy` or `while_blind`
  exactly when steps 2 and 3 say so. Every other hit is in an event or is `noise`. So no event has a
  hit from outside the run, from blind time or from a busy sensor, and events never hold two hits
  that are on one sensor and within the echo window of each other.
- **Groups.** An event's prompt hits are all the remaining hits that a chain of step 4's connections
  leads to from any one of them, and no others. So the search's shortcuts never miss a connection.
- **Events.** Every event has prompt hits on at least `--min-sensors` sensors, and never on just
  one. Every group with that many sensors is an event. They're in the order of their first hits.
- **Delayed flashes.** Each delayed hit, and each `follows`, goes to the event that step 6 names. No
  hit that step 6 would link is left as noise.

These are only tested:
- Reading CSV into rows: that no row is skipped, that good input is accepted, and that bad input,
  such as a row for an unknown sensor, is refused.
- The options and their defaults, and that main passes them and the input on to the analysis.
- All that's printed: the report's counts, each event's start, duration and counts, and the tables.
- That a run finishes, and how long it takes.

The tests compare all four outputs with a slow, separate model, on random runs that are split into
files at random. Some runs are small and crowded. Others have up to 40 sensors over hundreds of
meters, with hits at the limit of light's travel time. A script runs the built program on 1.5
million hits, and another limits its time on bright events, over several layouts and reaches.
Overflow and indexes are checked at run time.
