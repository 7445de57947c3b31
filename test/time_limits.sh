#!/bin/sh
# Holds hard runs to a fixed limit on their time. They cover bright events, stray hits in long
# delayed windows, and far sensors. Most need under a second, and the slowest 4 s.
. "$(dirname "$0")/common.sh"

flashes() { run_within 20 --start-ns 0 --end-ns 2000000 "$@"; }

# Sensors $1 up to $2 each fire $3 times, just outside their echo windows.
bright() {
  print_hits "for (s = $1; s < $2; s++) for (i = 0; i < $3; i++) hit(s, i * 110 + (s * 7 + i) % 5)"
}

# Sensors $1 up to $2 share 50,000 stray hits, in the millisecond after that.
strays() {
  print_hits "for (i = 0; i < 50000; i++) hit($1 + i * 7919 % ($2 - $1), 22000 + i * 19)"
}

print_strings > strings
print_tanks > tanks

# Light doesn't get from one string to the next, so each has an event of its own.
bright 0 5000 100 > everywhere
flashes --sensors strings --reach-m 100 everywhere
expect_line '100 +0 +10894 +50 +5000 +0'
expect_line 'prompt +500000'

# The stray hits are in the event's delayed window, but out of its reach.
bright 0 2000 200 > west
strays 3500 5000 > far_strays
flashes --sensors strings --reach-m 150 --min-sensors 2000 --delayed-ns 1000000 west far_strays
expect_line 'prompt +400000'
expect_line 'noise +50000'

# The same has to hold however the sensors are laid out, whichever are lit, and whatever the reach.
bright 3000 5000 200 > east
for sensors in strings tanks; do
  for reach in 0 20 55 124 150 300 none; do
    if [ "$reach" = none ]; then option=; else option="--reach-m $reach"; fi
    for hits in everywhere 'west east' 'west far_strays'; do
      flashes --sensors "$sensors" $option --min-sensors 50 --delayed-ns 1000000 $hits
    done
  done
done

# A second of noise follows a bright event, all of it inside the delayed window.
print_hits 'for (i = 0; i < 1000000; i++) hit(i * 7919 % 5000, 30000 + i * 997)' > afterward
flashes --sensors tanks --end-ns 2000000000 --min-sensors 50 --reach-m 100 \
  --delayed-ns 1000000000 west afterward
expect_line '1 +0 +21894 +2000 +400000 +800000'

# A dead sensor with a placeholder for its position is far from the rest, but has no hit to link.
{ cat tanks; echo dead,0,0,-9999999,0; } > with_dead
print_hits 'for (i = 0; i < 400000; i++) hit(i * 7919 % 5000, i * 1000)' > noise
flashes --sensors with_dead --end-ns 400000000 noise
expect_line 'noise +400000'

# One hit on such a sensor links to all that's within 45 ms of it, and mustn't slow the rest.
print_sensors 'print "lamp,0,0,-9999999,0"
  for (s = 0; s < 100; s++) sensor(s, 0, 0, s)' > with_lamp
print_hits 'print "lamp,5"; for (i = 0; i < 1000000; i++) hit(i % 100, i * 1000)' > lamp_hits
flashes --sensors with_lamp --end-ns 4000000000 lamp_hits
expect_line '1 +0 +45031000 +101 +45033 +10'
expect_line 'prompt +45033'
