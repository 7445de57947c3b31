// Finds a delayed flash's source, which is the latest prompt hit that it's delayed from.
//
// There are two searches, which give the same answer. Walking the trails is quickest in most runs,
// but in a long window it can pass over a whole bright event for every flash. Searching the regions
// never does that, but they're slow to make and keep up. So the walk goes first, with a budget of
// steps. zones.stet says how trails and regions fit in.
import ./delay_rule { is_delayed_from }
import ./hits { Hit }
import ./light { Light, Position }
import ./regions { Regions }
import ./times { Window }
import ./trails { Mark, Trails }
import ./zones { Zones }

// The budget is about as long as the regions would take, to be made and to be searched.
const steps_per_sensor = 1000
const steps_per_flash = 32

pub data PromptHit { hit: Hit, event: Size }

// It has to be asked about flashes in time order.
pub type Sources {
  pub readonly prompts: [PromptHit],
  pub readonly positions: [Position],
  pub readonly light: Light,
  pub readonly window: Window,
  zones: read Zones,

  passed: Mark,       // The prompt hits up to here came before the latest flash.
  trails: Trails,     // These have just those hits.
  spare_steps: Size,  // What's left of the walk's budget.
  // These are made, and given the hits that they lack, only when they're needed.
  regions: Regions?,
}
  claim @prompts.sorted((a, b) => a.hit < b.hit) and @zones.hide_nothing(@positions, @light)
  claim @passed == @trails.zones.size and @passed <= @prompts.size
  claim every i, zone in @trails.zones {
    @prompts[i].hit.sensor < @positions.size and zone == @zones.of_sensor[@prompts[i].hit.sensor]
  }

  claim if @regions is some(regions) {
    regions.positions == @positions
      and regions.heard.size <= @passed
      and every i, sensor in regions.heard { sensor == @prompts[i].hit.sensor }
  }

// It has passed only prompt hits that are before this time.
pub spec fn Sources.is_before(self, time: Int) -> Bool {
  @passed == 0 or @prompts[@passed - 1].hit.time < time
}

spec fn Sources.is_source(self, index: Int, flash: Hit) -> Bool {
  0 <= index < @prompts.size
    and is_delayed_from(flash, @prompts[index].hit, @positions, @light, @window)
}

// Of the hits that have been passed, the flash's latest source is just before this mark. If it has
// none, the mark is 0.
spec fn Sources.is_after_latest(self, mark: Mark, flash: Hit) -> Bool {
  mark <= @passed
    and (mark == 0 or @is_source(mark - 1, flash))
    and every i in mark..@passed { not @is_source(i, flash) }
}

pub fn Sources.new(
  prompts: [PromptHit],
  zones: Zones,
  positions: [Position],
  light: Light,
  window: Window,
) -> Sources {
  proved require prompts.sorted((a, b) => a.hit < b.hit), zones.hide_nothing(positions, light)

  Sources {
    prompts,
    positions,
    light,
    window,
    zones,
    passed: 0,
    trails: Trails(positions.size),
    spare_steps: steps_per_sensor * positions.size,
    regions: none,
  }
}

fn Sources.pass_hits_before(edit self, time: Int) {
  proved require @is_before(time)
  claim @is_before(time) and (@passed == @prompts.size or time <= @prompts[@passed].hit.time)

  while @passed < @prompts.size and @prompts[@passed].hit.time < time {
    @trails.add(@zones.of_sensor[@prompts[@passed].hit.sensor])
    @passed += 1
  }
}

fn Sources.is_in_window(self, mark: Mark, flash: Hit) -> Bool {
  flash.time - @prompts[mark - 1].hit.time <= @window
}

// Each hit that it passes over costs one of the steps, and it returns none if they run out.
fn Sources.walk_trails(self, flash: Hit, edit steps: Size) -> Mark? {
  proved require @is_before(flash.time)
  claim if result is some(mark) { @is_after_latest(mark, flash) }

  var latest: Mark = 0
  (position, near) = (@positions[flash.sensor], @zones.near[flash.sensor])
  for done, zone in near {
    invariant latest <= @passed and (latest == 0 or @is_source(latest - 1, flash))
    invariant every i in latest..@passed {
      if near[..done].has(@trails.zones[i]) { not @is_source(i, flash) }
    }

    var unseen = @trails.latest[zone]
    while unseen > latest and @is_in_window(unseen, flash) {
      invariant unseen == 0 or @trails.zones[unseen - 1] == zone
      invariant every i in unseen..@passed {
        if @trails.zones[i] == zone { not @is_source(i, flash) }
      }

      if @light.reaches(@positions[@prompts[unseen - 1].hit.sensor], position) {
        latest = unseen
      } else {
        steps = try Size.of(steps - 1)
        unseen = @trails.previous[unseen - 1]
      }
    }
  }

  latest
}

fn Sources.search_regions(edit self, flash: Hit) -> Mark {
  proved require @is_before(flash.time)
  claim @is_after_latest(result, flash)

  var regions = @regions.take() else Regions(@positions)
  while regions.hit_count < @passed { regions.add(@prompts[regions.hit_count].hit.sensor) }

  latest = regions.latest_in_reach(@positions[flash.sensor], @light)
  @regions = regions
  if latest > 0 and @is_in_window(latest, flash) { latest } else { 0 }
}

// Returns the latest prompt hit that's before the flash, by no more than the window, and within
// reach of it.
pub fn Sources.latest(edit self, flash: Hit) -> PromptHit? {
  proved require @is_before(flash.time)
  claim @is_before(flash.time)
  claim if result is some(source) {
    @prompts.has(source) and is_delayed_from(flash, source.hit, @positions, @light, @window)
  }

  claim every other in @prompts {
    if is_delayed_from(flash, other.hit, @positions, @light, @window) {
      result is some(source) and other.hit <= source.hit
    }
  }

  @pass_hits_before(flash.time)
  var steps: Size = @spare_steps + steps_per_flash
  mark = @walk_trails(flash, edit steps) else @search_regions(flash)
  @spare_steps = steps
  if mark > 0 { @prompts[mark - 1] } else { none }
}
