#!/bin/sh
# Runs the built program, $PROGRAM, on 5,000 sensors and 1.5 million hits, with a known answer.
. "$(dirname "$0")/common.sh"

# Each sensor has its own cable delay.
delay='function delay(s) { return 7000 + s * 37 % 5000 }'
print_strings | awk -F, -v OFS=, "$delay"' NR > 1 { $5 = delay(NR - 2) } { print }' > sensors

awk "$delay"'
function hit(s, time) { printf "s%d,%.0f\n", s, time + delay(s) > "hits" }
BEGIN {
  # The first second has a hit every microsecond. Light goes 150 m in less, so they are all noise.
  print "sensor,time_ns" > "hits"
  for (i = 0; i < 1000000; i++) hit(i * 7919 % 5000, i * 1000)

  # Then 1,000 muons each go down a string. Each has one echo and one delayed hit.
  for (muon = 0; muon < 1000; muon++) {
    top = muon % 100 * 50
    time = 1000000000 + muon * 100000
    for (depth = 0; depth < 10; depth++) hit(top + depth, time + depth * 57)
    hit(top, time + 80)
    hit(top, time + 2200)
  }

  # One very bright event keeps every sensor firing.
  for (s = 0; s < 5000; s++) for (i = 0; i < 100; i++) hit(s, 1500000000 + i * 110)

  # Each sensor is then busy for 1 ms, starting a nanosecond after the one before.
  print "sensor,start_ns,end_ns" > "busy"
  for (s = 0; s < 5000; s++) {
    time = 1600000000 + s + delay(s)
    printf "s%d,%.0f,%.0f\n", s, time, time + 1000000 > "busy"
  }
}'

flashes() {
  "$PROGRAM" --sensors sensors --busy busy --start-ns 0 --end-ns 2000000000 \
    --reach-m 150 --min-listening 5000 "$@"
}

flashes hits > out
expect_line '1001 +1500000000 +10890 +5000 +500000 +0'
expect_line 'prompt +510000'
expect_line 'delayed +1000'
expect_line 'echo +1000'
expect_line 'noise +1000000'
expect_line 'blind +1004999'
expect_line 'live +1998995001'

awk 'NR == 1 { for (i = 0; i < 7; i++) print > ("part" i); next } { print > ("part" NR % 7) }' hits
flashes part* > parts
cmp out parts

# A long table is printed in pieces. It has to have every hit once, and agree with the report.
flashes --print hits hits > fates
tail -n +2 hits | LC_ALL=C sort > given
tail -n +2 fates | cut -d, -f1,2 | LC_ALL=C sort | cmp given -
awk -F, 'NR > 1 { count[$4]++ } END { for (fate in count) print fate, count[fate] }' fates > counts
while read -r fate count; do expect_line "$fate +$count"; done < counts

# With every sensor a trigger, two sensors are enough again. The million lone hits are still noise.
flashes --min-sensors 5000 $(awk -F, 'NR > 1 { print "--trigger", $1 }' sensors) hits > triggered
cmp out triggered

# One trigger keeps the ten muons on its string, beside the bright event.
flashes --min-sensors 11 --trigger s103 hits > out
expect_line '1 +1000200000 +513 +10 +10 +1'
expect_line 'prompt +500100'
expect_line 'delayed +10'
