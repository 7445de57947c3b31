// Tells the clusters of sensors that have many hits from what's far outside them, such as a sensor
// with a placeholder for its position. This only affects speed. Any sites give the same events.
import ./hits { Hit }
import ./light { Position }

// A site's core has at least one in `share` of the hits that earlier sites left, going by a sample.
// So there are few sites, which matters because a hit may have to look in each.
const sample_size = 64
const share = 8

// A site goes well beyond its core, so that an ordinary detector is all one site.
const cores_across = 16
const min_millimeters = 1_000_000

data Site { center: Position, millimeters: Int }

// Along the three axes together.
fn millimeters_between(a: Position, b: Position) -> Int {
  (a.x.units - b.x.units).abs() + (a.y.units - b.y.units).abs() + (a.z.units - b.z.units).abs()
}

// The positions of evenly spaced hits, if the hits were listed by sensor.
fn sample(hit_counts: [Size], positions: [Position]) -> List<Position> {
  total = hit_counts.sum()
  var chosen = List<Position>(), passed = 0
  for sensor, count in hit_counts {
    passed += count
    chosen.grow_to(passed * sample_size / total, positions[sensor])
  }

  chosen
}

fn busiest_site(sampled: [Position]) -> Site {
  cores = sampled.map(center => {
    distances = sampled.map(other => millimeters_between(center, other)).sorted()
    Site { center, millimeters: distances[sample_size / share - 1] }
  })

  core = cores.min_by(each => each.millimeters) else panic("the sample isn't empty")
  Site { ..core, millimeters: max(cores_across * core.millimeters, min_millimeters) }
}

// Numbers each sensor's site from 1. What's left has too few hits to slow a search, and gets 0.
pub fn site_of_each(positions: [Position], hits: [Hit]) -> List<Size> {
  var hits_left: List<Size> = List.filled(positions.size, 0)
  for hit in hits { hits_left[hit.sensor] += 1 }

  var site_of: List<Size> = List.filled(positions.size, 0), number: Size = 0
  while hits_left.sum() > sample_size {
    site = busiest_site(sample(hits_left, positions))
    number += 1
    for sensor, position in positions {
      if site_of[sensor] == 0 and millimeters_between(site.center, position) <= site.millimeters {
        site_of[sensor] = number
        hits_left[sensor] = 0
      }
    }
  }

  site_of
}
