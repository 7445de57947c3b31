// Threads a list of hits by zone, so that one zone's hits can be walked from its latest back.
// A place is a count of hits: n is just after the hit at n - 1, and 0 is where every trail ends.

pub type Trails {
  pub readonly latest: List<Size>,    // For each zone, the place after its last hit.
  pub readonly previous: List<Size>,  // For each hit, the place after its zone's hit before it.
}

pub fn Trails.new(zone_count: Size) -> Trails {
  Trails { latest: List.filled(zone_count, 0), previous: [] }
}

// Adds the next hit, which is in this zone.
pub fn Trails.add(edit self, zone: Size) {
  @previous.push(@latest[zone])
  @latest[zone] = @previous.size
}
