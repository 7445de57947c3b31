#!/bin/sh
# Bright events mustn't stall the built program, $PROGRAM. On a build that isn't optimized, most
# runs here need under a second, and the slowest 4 s. The limit is on processor time.
set -eu

# 100 strings of 50 sensors, in 10 rows. The strings are 125 m apart.
awk 'BEGIN {
  print "sensor,x_m,y_m,z_m,cable_delay_ns"
  for (s = 0; s < 5000; s++)
    printf "s%d,%d,%d,%d,0\n", s, int(s / 500) * 125, int(s / 50) % 10 * 125, s % 50 * 17
}' > strings

# Sensors $1 up to $2 each fire $3 times, just outside their echo windows.
bright() {
  awk -v from="$1" -v to="$2" -v times="$3" 'BEGIN {
    print "sensor,time_ns"
    for (s = from; s < to; s++) for (i = 0; i < times; i++)
      printf "s%d,%d\n", s, i * 110 + (s * 7 + i) % 5
  }'
}

# Sensors $1 up to $2 share 50,000 stray hits, in the millisecond after that.
strays() {
  awk -v from="$1" -v to="$2" 'BEGIN {
    print "sensor,time_ns"
    for (i = 0; i < 50000; i++) printf "s%d,%d\n", from + i * 7919 % (to - from), 22000 + i * 19
  }'
}

flashes() {
  (ulimit -t 20; exec "$PROGRAM" --start-ns 0 --end-ns 2000000 "$@") > report \
    || { echo "failed, or took over 20 s: $*"; exit 1; }
}

expect_line() {
  grep -Eq "^ *$1\$" report || { echo "expected '$1' in:"; tail -n 16 report; exit 1; }
}

# Light doesn't get from one string to the next, so each has an event of its own.
bright 0 5000 100 > everywhere
flashes --sensors strings --reach-m 100 everywhere
expect_line '100 +0 +10894 +50 +5000 +0'
expect_line 'prompt +500000'

# The stray hits are in the event's delayed window, but out of its reach.
bright 0 2000 200 > west
strays 3500 5000 > far_strays
flashes --sensors strings --reach-m 150 --min-sensors 2000 --delayed-ns 1000000 west far_strays
expect_line 'prompt +400000'
expect_line 'noise +50000'

# The same has to hold however the sensors are laid out, whichever are lit, and whatever the reach.
# These are the same sensors in two dense tanks, which are 50 m wide and 60 m apart.
awk 'BEGIN {
  print "sensor,x_m,y_m,z_m,cable_delay_ns"
  for (s = 0; s < 5000; s++)
    printf "s%d,%d,%d,%d,0\n", s, int(s / 500) * 12 + int(s / 2500) * 48,
      int(s / 50) % 10 * 5, s % 50
}' > tanks
bright 3000 5000 200 > east

for sensors in strings tanks; do
  for reach in 0 20 55 124 150 300 none; do
    if [ "$reach" = none ]; then option=; else option="--reach-m $reach"; fi
    for hits in everywhere 'west east' 'west far_strays'; do
      flashes --sensors "$sensors" $option --min-sensors 50 --delayed-ns 1000000 $hits
    done
  done
done

# A second of noise follows a bright event, all of it inside the delayed window.
awk 'BEGIN {
  print "sensor,time_ns"
  for (i = 0; i < 1000000; i++) printf "s%d,%d\n", i * 7919 % 5000, 30000 + i * 997
}' > afterward
flashes --sensors tanks --end-ns 2000000000 --min-sensors 50 --reach-m 100 \
  --delayed-ns 1000000000 west afterward
expect_line '1 +0 +21894 +2000 +400000 +800000'

# A dead sensor with a placeholder for its position is far from the rest, but has no hit to link.
{ cat tanks; echo dead,0,0,-9999999,0; } > with_dead
awk 'BEGIN {
  print "sensor,time_ns"
  for (i = 0; i < 400000; i++) printf "s%d,%d\n", i * 7919 % 5000, i * 1000
}' > noise
flashes --sensors with_dead --end-ns 400000000 noise
expect_line 'noise +400000'

# One hit on such a sensor links to all that's within 45 ms of it, and mustn't slow the rest.
awk 'BEGIN {
  print "sensor,x_m,y_m,z_m,cable_delay_ns\nlamp,0,0,-9999999,0"
  for (s = 0; s < 100; s++) printf "s%d,0,0,%d,0\n", s, s
}' > with_lamp
awk 'BEGIN {
  print "sensor,time_ns\nlamp,5"
  for (i = 0; i < 1000000; i++) printf "s%d,%d\n", i % 100, i * 1000
}' > lamp_hits
flashes --sensors with_lamp --end-ns 4000000000 lamp_hits
expect_line '1 +0 +45031000 +101 +45033 +10'
expect_line 'prompt +45033'
