// The input files. Cable delays are taken off here, so every later time is a time at a sensor.
import cli
import csv
import ./detector { Sensor }
import ./hits { Hit, in_time_order }
import ./light { Coordinate, Position }
import ./records { BadInput, BadRecord, each_record }
import ./spans { Span }
import ./times { CableDelay, Timestamp }

type Name = Text where not it.is_empty(), "can't be blank"

data SensorRow {
  sensor: Name,
  x_m: Coordinate,
  y_m: Coordinate,
  z_m: Coordinate,
  cable_delay_ns: CableDelay,
}

data BusyRow { sensor: Name, start_ns: Timestamp, end_ns: Timestamp }
data HitRow { sensor: Name, time_ns: Timestamp }

SensorRow is csv.Csv
BusyRow is csv.Csv
HitRow is csv.Csv

pub data Input { sensors: List<Sensor>, hits: List<Hit> }

// Sorts them by name, so that ties between hits don't depend on the order of the rows or files.
fn read_sensors(files: [cli.FileOrDash]) -> List<Sensor> {
  var sensors = Map<Text, Sensor>()
  for file in files {
    each_record<SensorRow>(file, row => {
      if sensors.has(row.sensor) {
        fail BadRecord { message: "sensor {row.sensor} is listed twice" }
      }

      position = Position { x: row.x_m, y: row.y_m, z: row.z_m }
      sensors[row.sensor] = Sensor { name: row.sensor, position, cable_delay: row.cable_delay_ns }
    })
  }

  if sensors.is_empty() { fail BadInput { message: "no sensors are listed" } }
  sensors.values().sorted_by(sensor => sensor.name)
}

fn index_of(name: Str, indexes: Map<Text, Size>) -> Size {
  indexes.get(name) else fail BadRecord { message: "there's no sensor {name}" }
}

pub fn read_input(
  sensor_files: [cli.FileOrDash],
  busy_files: [cli.FileOrDash],
  hit_files: [cli.FileOrDash],
) -> Input {
  claim if succeeds { result.hits.sorted((a, b) => a < b) }

  var sensors = read_sensors(sensor_files), indexes = Map<Text, Size>()
  for index, sensor in sensors { indexes[sensor.name] = index }

  for file in busy_files {
    each_record<BusyRow>(file, row => {
      edit sensor = sensors[index_of(row.sensor, indexes)]
      if row.end_ns < row.start_ns { fail BadRecord { message: "end_ns is before start_ns" } }
      sensor.busy.push(Span {
        start: sensor.corrected(row.start_ns),
        end: sensor.corrected(row.end_ns),
      })
    })
  }

  var hits = List<Hit>()
  for file in hit_files {
    each_record<HitRow>(file, row => {
      sensor = index_of(row.sensor, indexes)
      hits.push(Hit { time: sensors[sensor].corrected(row.time_ns), sensor })
    })
  }

  Input { sensors, hits: in_time_order(hits) }
}
