// Why a region's box and its latest hit speak for all of its sensors.
part of regions

spec fn is_part_of(inner: Int, region: Int) -> Bool {
  decreases inner
  claim if region == 1 and inner >= 1 { result }
  claim if result { inner >= region and (inner == region or inner >= 2 * region) }

  inner == region or (inner > 1 and is_part_of(inner / 2, region))
}

proof fn region_covers_part(regions: Regions, inner: Int, region: Int) {
  decreases inner
  require 1 <= region, inner < regions.latest.size, is_part_of(inner, region)
  claim regions.bounds[region].encloses(regions.bounds[inner])
  claim regions.latest[inner] <= regions.latest[region]
  claim inner == region or is_part_of(inner, 2 * region) or is_part_of(inner, 2 * region + 1)

  if inner != region { region_covers_part(regions, inner / 2, region) }
}

proof fn region_covers_its_leaves(regions: Regions, region: Int, position: Position, light: Light) {
  require 1 <= region < regions.latest.size
  claim every leaf in regions.latest.size / 2..regions.latest.size {
    if is_part_of(leaf, region) {
      regions.latest[leaf] <= regions.latest[region]
        and (leaf == region or is_part_of(leaf, 2 * region) or is_part_of(leaf, 2 * region + 1))
        and if regions.is_in_reach(regions.latest[leaf] - 1, position, light) {
          light.is_in_reach(regions.bounds[region].closest_to(position), position)
        }
    }
  } by {
    region_covers_part(regions, leaf, region)
    if regions.latest[leaf] > 0 {
      box_is_no_farther(regions.bounds[region], regions.bounds[leaf].low, position)
    }
  }
}
