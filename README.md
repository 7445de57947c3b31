# flashes

Builds candidate particle events from the hits of a neutrino detector's light sensors, and measures
exactly how long enough sensors were listening.

## Running it
Build it with `stet build -o tmp/flashes`, and try the example run:

    tmp/flashes --sensors example/sensors.csv --busy example/busy.csv \
      --start-ns 0 --end-ns 100000 --min-listening 3 example/string-a.csv example/string-b.csv

It prints this, and then a count of the hits by what became of them:

    event  start_ns  duration_ns  sensors  prompt_hits  delayed_hits  follows
        1      1000          130        4            4             0
        2      3300           20        2            2             1        1
        3     80000           60        3            3             0

    run time (ns)  100000
      live          95000
      blind          5000

For CSV, add `--print events`, `--print periods` (each live and blind period) or `--print hits` (each
hit's fate and event). `--help` lists the options. The exit code is 1 for a mistake in the input,
which is reported with its file and line, 2 for a bad option, and 3 if output was lost.

## Input
Each file is CSV with a header. Rows and columns may be in any order, and other columns are ignored.
Each kind may be split over several files (repeat `--sensors` or `--busy`), and `-` is standard input.

| File | Columns | |
|-|-|-|
| `--sensors` | `sensor,x_m,y_m,z_m,cable_delay_ns` | A name, and a position to at most three decimals |
| `--busy` | `sensor,start_ns,end_ns` | When that sensor wasn't listening. It's optional |
| hits | `sensor,time_ns` | |

Times are whole nanoseconds, and can be Unix time. A period includes its start but not its end.

## How events are built
1. Each hit and busy period is moved earlier by its sensor's cable delay. The run's start and end,
   and the results, are in this corrected time.
2. A hit within `--echo-ns` (100) of its sensor's last hit, not counting echoes, is an `echo`.
3. The detector is live while at least `--min-listening` sensors aren't busy, and otherwise blind.
   That defaults to `--min-sensors`. Hits are set aside if they're `outside_run`, `while_busy` or
   `while_blind`.
4. Two of the remaining hits connect if they're on different sensors, and their gap is at most
   distance × `--refractive-index` (1.35) / c + `--tolerance-ns` (10). Chains of them form groups.
5. A group with `--min-sensors` (2) or more different sensors is an event, and its hits are `prompt`.
6. Any other hit is `delayed` if it's within `--delayed-ns` (10000) after a prompt hit, and joins
   the event of the latest one. An event whose first hit is delayed like that `follows` that event.
   The rest are `noise`.

With `--reach-m`, steps 4 and 6 never link sensors that are farther apart than that. **Set it for a
large detector,** to about the distance that light survives, and raise `--min-sensors`. Otherwise
the noise of thousands of sensors chains together into very long events.

A run is held in memory. Ten million hits on 5,000 sensors take about 6 seconds and 2 GB.

## What's proved, and what's tested
These are proved for every analysis that finishes, starting from the corrected hits and busy periods:
- Each hit belongs to at most one event. Every hit gets just one fate, and none is made up.
- Every event has prompt hits on at least two sensors.
- Live and blind time total the run, and a nanosecond is live exactly when enough sensors aren't busy.
- No event has a hit from outside the run, from blind time or from a busy sensor.
- Events never hold two hits that are on one sensor and within the echo window of each other.
- The same hits, read in any order, are sorted into the same list before they're analyzed.

These are only tested:
- Which hits light connects, which groups become events, and where delayed flashes are linked.
- Reading the files and options, taking off the cable delays, and printing.
- That splitting the files changes nothing from end to end.

The tests compare the whole command with a slow, separate model on random runs that are split into
files at random, and run the built program on 1.5 million hits. Overflow and indexes are checked at
run time.
