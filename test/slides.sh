#!/bin/sh
# Checks the time slides of large runs, each within a limit on its time.
. "$(dirname "$0")/common.sh"

flashes() { run_within 40 --start-ns 0 "$@"; }

# These names are in the order of their numbers, which is the order that slides go by.
print_strings s%04d > strings

# The last microsecond of every 100 is blind, 20,000 times. The hits are placed so that the third
# slide brings them together in tens, some of them round the end of the run.
awk 'function time_of(live) { return live + 1000 * int(live / 99000) }
BEGIN {
  print "sensor,start_ns,end_ns" > "busy"
  for (i = 1; i <= 20000; i++)
    printf "s%04d,%.0f,%.0f\n", i % 5000, i * 100000 - 1000, i * 100000 > "busy"

  ring = 20000 * 99000
  print "sensor,time_ns" > "planted"
  print "slide,start_ns,duration_ns,sensors,prompt_hits" > "expected"
  for (event = 0; event < 50000; event++) {
    live = event * 39001
    printf "3,%.0f,0,10,10\n", time_of(live) > "expected"
    for (s = event % 500 * 10; s < event % 500 * 10 + 10; s++)
      printf "s%04d,%.0f\n", s, time_of((live - 3 * s * 9973 + ring) % ring) > "planted"
  }
}'
flashes --sensors strings --busy busy --end-ns 2000000000 --min-listening 5000 --reach-m 150 \
  --min-sensors 10 --slides 5 --print slides planted
cmp expected out

# Ten sensors are now too few, but a trigger keeps the one event in 500 that it's in.
flashes --sensors strings --busy busy --end-ns 2000000000 --min-listening 5000 --reach-m 150 \
  --min-sensors 11 --trigger s0007 --slides 3 --print slides planted
awk 'NR == 1 || NR % 500 == 2' expected | cmp - out

# A slide takes a bright event apart, into bursts that each have nothing to link to.
print_hits 'for (s = 0; s < 5000; s += 250) for (i = 0; i < 10000; i++) hit(s, i)' s%04d > bursts
flashes --sensors strings --end-ns 2500000000 --echo-ns 0 --slides 10 --slide-ns 50000 bursts
expect_line 'prompt +200000'
expect_line 'expected by chance +0.000'

# A few scattered hits on very many sensors, which are on a grid of 20 m.
print_sensors 'for (s = 0; s < 128000; s++)
  sensor(s, int(s / 3200) * 20, int(s / 80) % 40 * 20, s % 80 * 20)' > grid
print_hits 'for (i = 0; i < 10000; i++) hit(i * 7919 % 128000, i * 199999999)' > scattered
flashes --sensors grid --end-ns 2000000000000 --slides 1000 --reach-m 150 scattered
expect_line 'noise +10000'
expect_line 'slides +1000'

# README.md's sea run, which has 40 muons among ten seconds of noise.
sh "$(dirname "$0")/../example/sea.sh" .
flashes --sensors sea-sensors.csv --end-ns 10000000000 --reach-m 300 --min-listening 90 \
  --slides 100 --print chance sea-hits.csv

# Noise made 425 of the 465 events, which is what the slides say that it should.
cmp out - <<END
min_sensors,events,slide_events,chance
2,465,42117,421.170
3,40,238,2.380
4,40,3,0.030
5,40,0,0.000
6,1,0,0.000
END
