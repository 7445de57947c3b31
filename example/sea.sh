#!/bin/sh
# Simulates a run in the sea, and writes it to sea-sensors.csv and sea-hits.csv in the folder $1.
set -eu
folder=${1:?usage: sea.sh FOLDER}

# Two strings of 50 sensors, 125 m apart.
awk 'BEGIN {
  print "sensor,x_m,y_m,z_m,cable_delay_ns"
  for (s = 0; s < 100; s++) printf "s%04d,0,%d,%d,0\n", s, int(s / 50) * 125, s % 50 * 17
}' > "$folder/sea-sensors.csv"

# Ten seconds of noise, and 40 muons that each light 5 sensors. This has its own random numbers, so
# that every awk gives the same hits.
awk 'function below(n) { seed = seed * 16807 % 2147483647; return seed % n }
BEGIN {
  seed = 1
  print "sensor,time_ns"
  for (i = 0; i < 100000; i++)
    printf "s%04d,%.0f\n", below(100), below(100000) * 100000 + below(100000)
  for (muon = 0; muon < 40; muon++)
    for (i = 0; i < 5; i++) printf "s%04d,%.0f\n", muon + i, muon * 200000000 + i * 57
}' > "$folder/sea-hits.csv"
