# What the scripts in this folder share. Each starts in an empty folder, with the path of the built
# program in $PROGRAM. That build may not be optimized.
set -eu

# Runs the program, and saves what it prints in the file `out`. It may use $1 seconds of processor
# time, so other work on the machine doesn't count. The time that it took goes in the file `times`.
run_within() {
  seconds=$1
  shift
  (ulimit -t "$seconds"; "$PROGRAM" "$@" > out && times > times) \
    || { echo "failed, or took over $seconds s: $*"; exit 1; }
}

# The file `out` has a line that matches the pattern $1, apart from its indent.
expect_line() {
  grep -Eq "^ *$1\$" out || { echo "expected '$1' in:"; tail -n 20 out; exit 1; }
}

# These two print a file, given the body of an awk program that calls `sensor` or `hit`. Sensor 7 is
# named s7, unless $2 is another format for the names, such as s%04d.
print_sensors() {
  awk -v name="${2:-s%d}" 'function sensor(s, x, y, z) { printf name ",%d,%d,%d,0\n", s, x, y, z }
    BEGIN { print "sensor,x_m,y_m,z_m,cable_delay_ns"; '"$1 }"
}

print_hits() {
  awk -v name="${2:-s%d}" 'function hit(s, time) { printf name ",%.0f\n", s, time }
    BEGIN { print "sensor,time_ns"; '"$1 }"
}

# 100 strings of 50 sensors, in 10 rows. The strings are 125 m apart. $1 may be a format for names.
print_strings() {
  print_sensors 'for (s = 0; s < 5000; s++)
    sensor(s, int(s / 500) * 125, int(s / 50) % 10 * 125, s % 50 * 17)' "$@"
}

# The same sensors in two dense tanks, which are 50 m wide and 60 m apart.
print_tanks() {
  print_sensors 'for (s = 0; s < 5000; s++)
    sensor(s, int(s / 500) * 12 + int(s / 2500) * 48, int(s / 50) % 10 * 5, s % 50)'
}
