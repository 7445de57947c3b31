#!/bin/sh
# Compares the times of pairs of runs, where the second should take little longer than the first.
# They cover long delayed windows, slides on very many sensors, and hits on far sensors.
. "$(dirname "$0")/common.sh"

# Sets `ms` to the time that a run takes.
measure() {
  run_within 20 --start-ns 0 --end-ns 2000000000000 "$@"
  ms=$(awk -F '[ms ]+' 'NR == 2 { print int(($1 + $3) * 60000 + ($2 + $4) * 1000) }' times)
}

# Adding the arguments $2 to the arguments $1 can't make a run much more than five times as long.
# That's for the build that scripts get, which isn't optimized.
expect_little_slower() {
  measure $1
  usual=$ms
  measure $1 $2
  [ "$ms" -le $((5 * usual + 500)) ] || { echo "$1 took $usual ms, but $ms with $2"; exit 1; }
}

print_strings > strings
print_tanks > tanks

# A long delayed window costs little, whatever the layout and the reach, and whether the sensors
# are lit once or again and again.
print_hits 'for (s = 0; s < 2000; s++) for (i = 0; i < 50; i++)
  hit(s, i * 110 + (s * 7 + i) % 5)' > once
print_hits 'for (s = 0; s < 2000; s++) for (i = 0; i < 50; i++)
  hit(s, i * 2e7 + (s * 7 + i) % 5)' > often
print_hits 'for (i = 0; i < 100000; i++) hit(i * 7919 % 5000, 30000 + i * 9973)' > noise
for layout in tanks:30 tanks:70 tanks:100 tanks:110 strings:150 strings:300 strings:500; do
  for lit in once often; do
    options="--sensors ${layout%:*} --reach-m ${layout#*:} --min-sensors 50"
    expect_little_slower "$options $lit noise" '--delayed-ns 1000000000'
  done
done

# Slides cost little more for a reach, or for sensors that have no hits, whatever is printed.
for count in 1000 50000; do
  print_sensors 'for (s = 0; s < '$count'; s++)
    sensor(s, int(s / 1600) * 20, int(s / 40) % 40 * 20, s % 40 * 20)' > grid$count
done
sed 2,1001d grid50000 > unheard
print_hits 'for (i = 0; i < 3000; i++) hit(i * 7919 % 1000, i * 199999999)' > scattered
for print in report slides; do
  slides="--slides 1000 --print $print scattered"
  expect_little_slower "--sensors grid1000 $slides" '--sensors unheard'
  for reach in 0 30 150 1000; do
    expect_little_slower "--sensors grid50000 $slides" "--reach-m $reach"
  done
done

# Hits on far sensors cost little, wherever those are and however often they fire. The near hits
# are noise on a string, and then flashes that light all of it at once.
print_sensors 'for (s = 0; s < 100; s++) sensor(s, 0, 0, s)
  sensor(100, 0, 0, -9999999); sensor(101, 9999999, 9999999, 9999999); sensor(102, 730000, 0, 0)
  for (k = 0; k < 17; k++) sensor(200 + k, 0, 100 * 2 ^ k, 0)
  for (s = 1000; s < 1100; s++) sensor(s, s * 7919 % 1000 * 9999, s * 31 % 100 * 99999, 0)
  for (s = 2000; s < 7000; s++) sensor(s, -5000000, s % 50, int(s / 50))' > spread
print_hits 'for (i = 0; i < 200000; i++) hit(i % 100, i * 1000)
  for (i = 0; i < 100000; i++) hit(i % 100, 3e8 + int(i / 100) * 10000)' > near
print_hits 'hit(100, 1e8)' > one
print_hits 'for (i = 0; i < 3; i++) hit(100 + i, 1e9 + i * 1e8)' > late
print_hits 'for (i = 0; i < 50000; i++) hit(101, 2e8 + i * 110)' > burst
print_hits 'for (i = 0; i < 50000; i++) hit(100 + i % 3, 1e7 + i * 110)' > mixed
print_hits 'for (k = 0; k < 17; k++) hit(200 + k, 1e9 + k * 1e8)' > ever_farther
print_hits 'for (s = 1000; s < 1100; s++) hit(s, s * 1e8)' > all_over
print_hits 'for (i = 0; i < 20000; i++)
  hit(2000 + i % 5000, 2e8 + int(i / 5000) * 110)' > far_flash
print_hits 'for (i = 0; i < 100000; i++) hit(2000 + i % 5000, 1e9 + i * 1000)' > far_noise
for far in one late burst mixed ever_farther all_over far_flash 'far_noise one'; do
  for option in '' '--reach-m 1000000' '--reach-m 100000000' '--slides 1'; do
    expect_little_slower "--sensors spread $option near" "$far"
  done
done
