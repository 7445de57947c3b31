// Sets aside the hits that can't be part of an event.
import ./detector { Sensor }
import ./hits { Hit, is_echo_of, remove_echoes, sift, without_echoes }
import ./live_time { Timeline, divide_run }
import ./run_settings { Settings }
import ./spans { SpanSet }
import ./times { Time }

pub data Screened {
  timeline: Timeline,
  echoes: List<Hit>,
  outside_run: List<Hit>,
  while_busy: List<Hit>,
  while_blind: List<Hit>,
  usable: List<Hit>,
}

pub spec fn is_live(time: Time, sensors: [Sensor], settings: Settings) -> Bool {
  settings.run.start <= time < settings.run.end
    and sensors.size - sensors.count(sensor => sensor.is_busy(time)) >= settings.min_listening
}

// It's all of the run that isn't live.
pub spec fn is_blind_time(blind: SpanSet, sensors: [Sensor], settings: Settings) -> Bool {
  every time: Time {
    blind.covers(time)
      == (settings.run.start <= time < settings.run.end and not is_live(time, sensors, settings))
  }
}

// It's in the run, the detector is live, and this sensor isn't busy.
pub spec fn is_usable(time: Time, sensor: Size, sensors: [Sensor], settings: Settings) -> Bool {
  is_live(time, sensors, settings) and sensor < sensors.size and not sensors[sensor].is_busy(time)
}

pub spec type Verdict = outside_run | while_busy | while_blind | usable

// Whether a hit that isn't an echo is set aside, and why.
pub spec fn verdict(hit: Hit, sensors: [Sensor], settings: Settings) -> Verdict {
  opaque
  if not (settings.run.start <= hit.time < settings.run.end) { return :outside_run }
  if hit.sensor < sensors.size and sensors[hit.sensor].is_busy(hit.time) { return :while_busy }
  if is_live(hit.time, sensors, settings) { :usable } else { :while_blind }
}

pub spec fn screened_as(
  wanted: Verdict,
  hits: [Hit],
  sensors: [Sensor],
  settings: Settings,
) -> [Hit] {
  without_echoes(hits, settings.echo_window)
    .filter(hit => verdict(hit, sensors, settings) == wanted)
}

pub fn screen(hits: [Hit], sensors: [Sensor], settings: Settings) -> Screened {
  proved require hits.sorted((a, b) => a < b), hits.all(hit => hit.sensor < sensors.size)

  claim result.timeline.live.duration() + result.timeline.blind.duration()
    == settings.run.end - settings.run.start
  claim every time: Time {
    result.timeline.live.covers(time) == is_live(time, sensors, settings)
  }

  claim is_blind_time(result.timeline.blind, sensors, settings)

  claim every hit: Hit {
    result.echoes.count_of(hit)
      == hits.count_of(hit) - without_echoes(hits, settings.echo_window).count_of(hit)
  }

  claim result.outside_run == screened_as(:outside_run, hits, sensors, settings)
  claim result.while_busy == screened_as(:while_busy, hits, sensors, settings)
  claim result.while_blind == screened_as(:while_blind, hits, sensors, settings)
  claim result.usable == screened_as(:usable, hits, sensors, settings)

  claim every hit: Hit {
    result.echoes.count_of(hit)
        + result.outside_run.count_of(hit)
        + result.while_busy.count_of(hit)
        + result.while_blind.count_of(hit)
        + result.usable.count_of(hit)
      == hits.count_of(hit)
  }

  claim result.usable.strictly_sorted((a, b) => a < b)
  claim every hit: Hit { result.usable.count_of(hit) <= 1 }
  claim every hit in result.usable { is_usable(hit.time, hit.sensor, sensors, settings) }
  claim every hit in result.usable {
    every other in result.usable {
      hit == other or not is_echo_of(hit, other, settings.echo_window)
    }
  }

  busy = sensors.map(sensor => SpanSet.of(sensor.busy))
  timeline = divide_run(settings.run, busy, settings.min_listening)
  prove every time: Time {
    timeline.live.covers(time) == is_live(time, sensors, settings)
  }

  // Echoes go first, because a hit that's dropped for another reason still has them.
  real = remove_echoes(hits, settings.echo_window)
  prove every hit in real.kept { hit.sensor < sensors.size }
  prove every hit in real.kept {
    every other in real.kept {
      hit == other or not is_echo_of(hit, other, settings.echo_window)
    }
  }

  in_run = sift(real.kept, hit => settings.run.has(hit.time))
  prove in_run.kept == real.kept.filter(hit => verdict(hit, sensors, settings) != :outside_run)
  heard = sift(in_run.kept, hit => not busy[hit.sensor].has(hit.time))
  prove every hit in in_run.kept {
    hit.sensor < sensors.size
      and busy[hit.sensor].covers(hit.time) == (verdict(hit, sensors, settings) == :while_busy)
  }

  prove heard.dropped == in_run.kept.filter(hit => verdict(hit, sensors, settings) == :while_busy)
  prove heard.kept == in_run.kept.filter(hit => verdict(hit, sensors, settings) != :while_busy)
  live = sift(heard.kept, hit => timeline.live.has(hit.time))
  prove every hit in heard.kept {
    verdict(hit, sensors, settings)
      == if timeline.live.covers(hit.time) { :usable } else { :while_blind }
  }

  prove live.dropped == heard.kept.filter(hit => verdict(hit, sensors, settings) == :while_blind)
  prove live.kept == heard.kept.filter(hit => verdict(hit, sensors, settings) == :usable)
  proof filters_in_turn(hits, in_run.kept, heard.kept, sensors, settings)
  prove every hit in live.kept { real.kept.has(hit) }

  Screened {
    timeline,
    echoes: real.dropped,
    outside_run: in_run.dropped,
    while_busy: heard.dropped,
    while_blind: live.dropped,
    usable: live.kept,
  }
}

proof fn filters_in_turn(
  hits: [Hit],
  in_run: [Hit],
  heard: [Hit],
  sensors: [Sensor],
  settings: Settings,
) {
  require in_run == without_echoes(hits, settings.echo_window)
    .filter(hit => verdict(hit, sensors, settings) != :outside_run)
  require heard == in_run.filter(hit => verdict(hit, sensors, settings) != :while_busy)
  claim in_run.filter(hit => verdict(hit, sensors, settings) == :while_busy)
    == screened_as(:while_busy, hits, sensors, settings)
  claim heard.filter(hit => verdict(hit, sensors, settings) == :while_blind)
    == screened_as(:while_blind, hits, sensors, settings)
  claim heard.filter(hit => verdict(hit, sensors, settings) == :usable)
    == screened_as(:usable, hits, sensors, settings)

  real = without_echoes(hits, settings.echo_window)
  prove every wanted: Verdict {
    if wanted != :outside_run {
      in_run.filter(hit => verdict(hit, sensors, settings) == wanted)
        == screened_as(wanted, hits, sensors, settings)
    }
  } by {
    dropping_others_changes_nothing(real, wanted, :outside_run, sensors, settings)
  }

  dropping_others_changes_nothing(in_run, :while_blind, :while_busy, sensors, settings)
  dropping_others_changes_nothing(in_run, :usable, :while_busy, sensors, settings)
}

proof fn dropping_others_changes_nothing(
  hits: [Hit],
  wanted: Verdict,
  dropped: Verdict,
  sensors: [Sensor],
  settings: Settings,
) {
  require wanted != dropped
  claim hits
      .filter(hit => verdict(hit, sensors, settings) != dropped)
      .filter(hit => verdict(hit, sensors, settings) == wanted)
    == hits.filter(hit => verdict(hit, sensors, settings) == wanted)

  if hits.size > 0 {
    dropping_others_changes_nothing(hits[..hits.size - 1], wanted, dropped, sensors, settings)
  }
}
