// Threads a list of hits by zone, so that one zone's hits can be walked from its latest back.

// A point between two hits of a list, given as the number of hits before it. So mark n is just
// after the hit at n - 1, and mark 0 is before them all, where every trail ends.
pub type Mark = Size

pub type Trails {
  pub readonly latest: List<Mark>,  // For each zone, the mark after its last hit.
  pub readonly previous: List<Mark>,  // For each hit, the mark after its zone's hit before it.
  pub readonly zones: ProofOnly<List<Size>>,  // Each hit's zone.
}
  claim @previous.size == @zones.size
  claim every zone, mark in @latest { is_next_stop(mark, @zones.size, zone, @zones) }
  claim every hit, mark in @previous { is_next_stop(mark, hit, @zones[hit], @zones) }

// Going back from the mark `from`, this zone has no hit until `mark`, and has one there.
pub spec fn is_next_stop(mark: Int, from: Int, zone: Int, zones: [Size]) -> Bool {
  0 <= mark <= from <= zones.size
    and (mark == 0 or zones[mark - 1] == zone)
    and every hit in mark..from { zones[hit] != zone }
}

pub fn Trails.new(zone_count: Size) -> Trails {
  claim result.zones.is_empty()

  Trails { latest: List.filled(zone_count, 0), previous: [], zones: proof_only([]) }
}

// Adds the next hit, which is in this zone.
pub fn Trails.add(edit self, zone: Size) {
  claim @zones == old @zones + [zone]

  @zones = proof_only(@zones + [zone])
  @previous.push(@latest[zone])
  @latest[zone] = @previous.size
}
