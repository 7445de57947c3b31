// Threads a list of hits by zone, so that one zone's hits can be walked from its latest back.
// A place is a count of hits: n is just after the hit at n - 1, and 0 is where every trail ends.

pub type Trails {
  pub readonly latest: List<Size>,  // For each zone, the place after its last hit.
  pub readonly previous: List<Size>,  // For each hit, the place after its zone's hit before it.
  pub readonly zones: ProofOnly<List<Size>>,  // Each hit's zone.
}
  claim @previous.size == @zones.size
  claim every zone, place in @latest { is_next_stop(place, @zones.size, zone, @zones) }
  claim every hit, place in @previous { is_next_stop(place, hit, @zones[hit], @zones) }

// Going back from the place `from`, this zone has no hit until `place`, and has one there.
pub spec fn is_next_stop(place: Int, from: Int, zone: Int, zones: [Size]) -> Bool {
  0 <= place <= from <= zones.size
    and (place == 0 or zones[place - 1] == zone)
    and every hit in place..from { zones[hit] != zone }
}

pub fn Trails.new(zone_count: Size) -> Trails {
  claim result.zones.is_empty()

  Trails { latest: List.filled(zone_count, 0), previous: [], zones: proof_only([]) }
}

// Adds the next hit, which is in this zone.
pub fn Trails.add(edit self, zone: Size) {
  claim @zones == old @zones + [zone]

  @zones = proof_only(@zones + [zone])
  @previous.push(@latest[zone])
  @latest[zone] = @previous.size
}
