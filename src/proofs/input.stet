// Why the same rows, in any order, make the same input.
part of input

proof fn names_are_the_same(a: Input, b: Input) {
  require is_permutation(a.sensor_rows, b.sensor_rows)
  claim a.sensors.size == b.sensors.size
  claim every i in 0..a.sensors.size { a.sensors[i].name == b.sensors[i].name }

  (first, second) = (a.sensors.map(sensor => sensor.name), b.sensors.map(sensor => sensor.name))
  same_members_sorted(first, second, (x, y) => x < y)
}

proof fn sensors_are_the_same(a: Input, b: Input) {
  require is_permutation(a.sensor_rows, b.sensor_rows), is_permutation(a.busy_rows, b.busy_rows)
  claim identical(a.sensors, b.sensors)

  names_are_the_same(a, b)
  prove differ_only_in_busy(a.sensors, b.sensors)
  prove every i in 0..a.sensors.size { identical(a.sensors[i], b.sensors[i]) } by {
    busy_is_the_same(a.sensors[i], b.sensors[i], a.busy_rows, b.busy_rows)
  }
}

proof fn busy_is_the_same(a: Sensor, b: Sensor, a_rows: [BusyRow], b_rows: [BusyRow]) {
  require a.name == b.name, a.cable_delay == b.cable_delay, is_permutation(a_rows, b_rows)
  require has_busy_rows(a, a_rows), a.busy.sorted((x, y) => x < y)
  require has_busy_rows(b, b_rows), b.busy.sorted((x, y) => x < y)
  claim identical(a.busy, b.busy)
}
