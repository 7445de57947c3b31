// The input files. Cable delays are taken off here, so every later time is a time at a sensor.
part proofs/input

import cli
import csv
import ./analysis { analyze }
import ./detector { Sensor, sensors_named }
import ./hits { Hit, in_time_order }
import ./light { Coordinate, Position }
import ./records { BadInput, BadRecord, each_record }
import ./run_settings { Settings }
import ./slides { SlideCount, Slides, Step }
import ./spans { Span }
import ./times { CableDelay, Timestamp }

type Name = Text where not it.is_empty(), "can't be blank"

data SensorRow {
  sensor: Name,
  x_m: Coordinate,
  y_m: Coordinate,
  z_m: Coordinate,
  cable_delay_ns: CableDelay,
}

data BusyRow { sensor: Name, start_ns: Timestamp, end_ns: Timestamp }
data HitRow { sensor: Name, time_ns: Timestamp }

SensorRow is csv.Csv
BusyRow is csv.Csv
HitRow is csv.Csv

pub type Input {
  pub readonly sensors: List<Sensor>,
  pub readonly hits: List<Hit>,

  // The rows of all the files, in the order that they were read. The program doesn't keep these.
  sensor_rows: ProofOnly<List<SensorRow>>,
  busy_rows: ProofOnly<List<BusyRow>>,
  hit_rows: ProofOnly<List<HitRow>>,
}
  // It has what the rows say, less the cable delays, and nothing else.
  claim are_listed(@sensors, @sensor_rows)
  claim every sensor in @sensors { has_busy_rows(sensor, @busy_rows) }
  claim are_recorded(@hits, @sensors, @hit_rows)

  // It's what the analysis requires.
  claim @sensors.size > 0 and @hits.all(hit => hit.sensor < @sensors.size)

  // It's all sorted, so nothing is left of the order of the rows.
  claim @sensors.strictly_sorted((a, b) => a.name < b.name)
  claim every sensor in @sensors { sensor.busy.sorted((a, b) => a < b) }
  claim @hits.sorted((a, b) => a < b)

spec fn SensorRow.describes(self, sensor: Sensor) -> Bool {
  sensor.name == @sensor
    and sensor.position == Position { x: @x_m, y: @y_m, z: @z_m }
    and sensor.cable_delay == @cable_delay_ns
}

spec fn are_listed(sensors: [Sensor], rows: [SensorRow]) -> Bool {
  (every sensor in sensors {
    any row in rows { row.describes(sensor) }
  })
    and every row in rows {
      any sensor in sensors { row.describes(sensor) }
    }
}

spec fn BusyRow.describes(self, span: Span, name: Str, delay: Int) -> Bool {
  @sensor == name and span.start == @start_ns - delay and span.end == @end_ns - delay
}

spec fn has_busy_rows(sensor: Sensor, rows: [BusyRow]) -> Bool {
  every span: Span {
    sensor.busy.count_of(span)
      == rows.count(row => row.describes(span, sensor.name, sensor.cable_delay))
  }
}

spec fn HitRow.describes(self, hit: Hit, sensors: [Sensor]) -> Bool {
  hit.sensor < sensors.size
    and @sensor == sensors[hit.sensor].name
    and hit.time == @time_ns - sensors[hit.sensor].cable_delay
}

spec fn are_recorded(hits: [Hit], sensors: [Sensor], rows: [HitRow]) -> Bool {
  every hit: Hit {
    hits.count_of(hit) == rows.count(row => row.describes(hit, sensors))
  }
}

fn with_row<T: Copy + Owned>(rows: ProofOnly<List<T>>, row: T) -> ProofOnly<List<T>> {
  proof_only(rows + [row])
}

// Sorts them by name, so that ties between hits don't depend on the order of the rows or files.
fn read_sensors(files: [cli.FileOrDash]) -> (List<Sensor>, ProofOnly<List<SensorRow>>) {
  claim if succeeds {
    result.0.size > 0
      and are_listed(result.0, result.1)
      and result.0.strictly_sorted((a, b) => a.name < b.name)
      and every sensor in result.0 { sensor.busy.is_empty() }
  }

  var sensors = Map<Text, Sensor>(), rows: ProofOnly<List<SensorRow>> = proof_only([])
  for file in files {
    invariant are_filed(sensors, rows)

    each_record<SensorRow>(file, row => {
      rows = with_row(rows, row)
      if sensors.has(row.sensor) {
        fail BadRecord { message: "sensor {row.sensor} is listed twice" }
      }

      position = Position { x: row.x_m, y: row.y_m, z: row.z_m }
      sensors[row.sensor] = Sensor { name: row.sensor, position, cable_delay: row.cable_delay_ns }
    })
  }

  if sensors.is_empty() { fail BadInput { message: "no sensors are listed" } }
  (sensors.values().sorted_by(sensor => sensor.name), rows)
}

spec fn are_filed(sensors: Map<Text, Sensor>, rows: [SensorRow]) -> Bool {
  (every name, sensor in sensors {
    sensor.name == name and sensor.busy.is_empty() and any row in rows { row.describes(sensor) }
  })
    and every row in rows {
      sensors.get(row.sensor) is some(sensor) and row.describes(sensor)
    }
}

fn index_of(name: Str, indexes: Map<Text, Size>) -> Size {
  indexes.get(name) else fail BadRecord { message: "there's no sensor {name}" }
}

spec fn are_indexed(sensors: [Sensor], indexes: Map<Text, Size>) -> Bool {
  (every name, index in indexes { index < sensors.size and sensors[index].name == name })
    and every index, sensor in sensors {
      indexes.get(sensor.name) is some(found) and found == index
    }
}

spec fn differ_only_in_busy(a: [Sensor], b: [Sensor]) -> Bool {
  a.size == b.size and every i in 0..a.size {
    a[i].name == b[i].name
      and a[i].position == b[i].position
      and a[i].cable_delay == b[i].cable_delay
  }
}

fn read_busy(
  files: [cli.FileOrDash],
  edit sensors: List<Sensor>,
  indexes: Map<Text, Size>,
) -> ProofOnly<List<BusyRow>> {
  proved require are_indexed(sensors, indexes), every sensor in sensors { sensor.busy.is_empty() }
  claim if succeeds {
    differ_only_in_busy(sensors, old sensors) and every sensor in sensors {
      has_busy_rows(sensor, result) and sensor.busy.sorted((a, b) => a < b)
    }
  }

  var rows: ProofOnly<List<BusyRow>> = proof_only([])
  for file in files {
    invariant differ_only_in_busy(sensors, old sensors)
      and every sensor in sensors { has_busy_rows(sensor, rows) }

    each_record<BusyRow>(file, row => {
      rows = with_row(rows, row)
      edit sensor = sensors[index_of(row.sensor, indexes)]
      if row.end_ns < row.start_ns { fail BadRecord { message: "end_ns is before start_ns" } }
      sensor.busy.push(Span {
        start: sensor.corrected(row.start_ns),
        end: sensor.corrected(row.end_ns),
      })
    })
  }

  for edit sensor in sensors { sensor.busy.sort() }
  rows
}

fn read_hits(
  files: [cli.FileOrDash],
  sensors: [Sensor],
  indexes: Map<Text, Size>,
) -> (List<Hit>, ProofOnly<List<HitRow>>) {
  proved require are_indexed(sensors, indexes)
  claim if succeeds {
    are_recorded(result.0, sensors, result.1) and result.0.sorted((a, b) => a < b)
  }

  var hits = List<Hit>(), rows: ProofOnly<List<HitRow>> = proof_only([])
  for file in files {
    invariant are_recorded(hits, sensors, rows)

    each_record<HitRow>(file, row => {
      rows = with_row(rows, row)
      sensor = index_of(row.sensor, indexes)
      hits.push(Hit { time: sensors[sensor].corrected(row.time_ns), sensor })
    })
  }

  (in_time_order(hits), rows)
}

pub fn read_input(
  sensor_files: [cli.FileOrDash],
  busy_files: [cli.FileOrDash],
  hit_files: [cli.FileOrDash],
) -> Input {
  var (sensors, sensor_rows) = read_sensors(sensor_files)
  var indexes = Map<Text, Size>()
  for index, sensor in sensors { indexes[sensor.name] = index }

  busy_rows = read_busy(busy_files, edit sensors, indexes)
  (hits, hit_rows) = read_hits(hit_files, sensors, indexes)
  Input { sensors, hits, sensor_rows, busy_rows, hit_rows }
}

// However the same rows are ordered and split into files, the whole analysis is the same.
pub proof fn splitting_is_ignored(a: Input, b: Input, settings: Settings) {
  require is_permutation(a.sensor_rows, b.sensor_rows)
  require is_permutation(a.busy_rows, b.busy_rows)
  require is_permutation(a.hit_rows, b.hit_rows)
  claim identical(a.sensors, b.sensors) and identical(a.hits, b.hits)
  claim if analyze(a.hits, a.sensors, settings) returns first {
    if analyze(b.hits, b.sensors, settings) returns second { identical(first, second) }
  }

  sensors_are_the_same(a, b)
}

// So are the triggers that go into those settings.
pub proof fn splitting_leaves_triggers(a: Input, b: Input, names: [Text]) {
  require is_permutation(a.sensor_rows, b.sensor_rows), is_permutation(a.busy_rows, b.busy_rows)
  claim if sensors_named(names, a.sensors) returns first {
    sensors_named(names, b.sensors) returns second and identical(first, second)
  }

  sensors_are_the_same(a, b)
}

// And so is all that the slides are made from.
pub proof fn splitting_leaves_slides(
  a: Input,
  b: Input,
  settings: Settings,
  count: SlideCount,
  step: Step,
) {
  require is_permutation(a.sensor_rows, b.sensor_rows)
  require is_permutation(a.busy_rows, b.busy_rows)
  require is_permutation(a.hit_rows, b.hit_rows)
  claim if Slides(
    count,
    step,
    analyze(a.hits, a.sensors, settings),
    a.sensors,
    settings,
  ) returns first {
    if Slides(
      count,
      step,
      analyze(b.hits, b.sensors, settings),
      b.sensors,
      settings,
    ) returns second {
      identical(first, second)
    }
  }

  splitting_is_ignored(a, b, settings)
}
