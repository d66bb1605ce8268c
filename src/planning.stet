// Puts the rules together: from an orbit, a station and a time to a pointing table.
part proofs/planning

import ./antenna { Antenna }
import ./catalog { Station }
import ./crossing
import ./mount { Mount }
import ./orbit { Orbit }
import ./passes { Pass, Sighting, is_clear_at, max_pass_seconds, points_at }
import ./sky { View }
import ./skyline { Skyline }
import ./thinning
import ./units { Position, Sample, Time, half_turn, is_in_time_order, last_time, origin_at }

// This bounds the work for one request. To look further ahead, the station asks again.
const search_seconds = 86_400

pub data Table {
  rise: Time,
  set: Time,
  is_cut_short: Bool,     // flag 1: the satellite may still be up after `set`
  is_partial: Bool,       // flag 2: the antenna can't reach all of the pass
  is_outrun: Bool,        // flag 4: it would follow more seconds if it had no top speeds
  crosses_skyline: Bool,  // flag 8: it faces a hill on its way from some sample to the next
  samples: List<Sample>,
}

pub type Plan = pass(Table) | no_pass(until: Time) | stale_orbit | no_speeds

pub spec fn Table.is_in_order(self) -> Bool {
  @samples.size > 0
    and is_in_time_order(@samples)
    and @set <= @rise + max_pass_seconds
    and every sample in @samples { @rise <= sample.time <= @set }
}

// Everything that has to be true of a sample that's sent.
pub spec fn is_safe(sample: Sample, orbit: Orbit, station: Station) -> Bool {
  station.skyline.is_clear_spec(station.antenna.mount.bearing_at(sample.azimuth), sample.elevation)
    and station.antenna.can_reach(sample)
    and orbit.is_within_age_limit(sample.time * 1_000_000)
}

// True if the table has the pass's times, and is a thinning of the antenna's best drive, with flags
// 1, 2 and 4 to match. Flag 8 depends on the skyline too, so it has claims of its own.
pub spec fn Table.is_for(self, pass: Pass, antenna: Antenna, origin: Sample?) -> Bool {
  @rise == pass.rise
    and @set == pass.set
    and @is_cut_short == pass.is_cut_short
    and any drive: List<Sample> {
      antenna.is_best_drive(drive, pass, origin)
        and @is_partial == (drive.size < pass.sightings.size)
        and thinning.keeps_first_highest_and_last(@samples, drive)
        and (every sample in @samples { drive.has(sample) })
        and any track: List<Sample> {
          antenna.is_best_track(track, pass) and @is_outrun == (drive.size < track.size)
        }
    }
}

// True if these samples keep the antenna on the satellite for each second from `rise` to `set`.
pub spec fn is_whole_drive(
  drive: [Sample],
  view: View,
  antenna: Antenna,
  rise: Int,
  set: Int,
) -> Bool {
  drive.size == set - rise + 1
    and every at, sample in drive {
      sample.time == rise + at
        and points_at(view, antenna.mount, sample)
        and antenna.can_reach(sample)
    }
    and every at in 1..drive.size {
      (drive[at].azimuth - drive[at - 1].azimuth).abs() <= half_turn
    }
}

pub spec fn can_follow_whole(
  view: View,
  antenna: Antenna,
  origin: Sample?,
  rise: Int,
  set: Int,
) -> Bool {
  any drive: List<Sample> {
    is_whole_drive(drive, view, antenna, rise, set) and antenna.can_keep_up(origin, drive)
  }
}

// True if the samples begin at the rise, end at the set, and include the satellite's highest point.
pub spec fn Table.spans_its_pass(self, view: View) -> Bool {
  @samples.first()?.time == @rise and @samples.last()?.time == @set and any peak in @samples {
    every other: Sighting {
      if @rise <= other.time <= @set and other.is_in(view) { other.elevation <= peak.elevation }
    }
  }
}

// Returns the rise of a pass that was cut short after 18 hours, with its set just before `time`.
spec fn rise_before_cut(time: Int) -> Int {
  set = time - 1
  set - 18 * 3_600
}

// True if the satellite was clear for all of such a pass.
pub spec fn follows_a_long_pass(view: View, skyline: Skyline, time: Int) -> Bool {
  every earlier in rise_before_cut(time)..time { is_clear_at(view, skyline, earlier) }
}

// True if `time` is when the search began, or a later second at which the satellite would come out.
spec fn can_first_rise_at(view: View, skyline: Skyline, asked: Int, time: Int) -> Bool {
  time == asked or (time > asked and not is_clear_at(view, skyline, time - 1))
}

// True if a search from `asked` would begin a pass at `time`, were the satellite clear then. The
// pass may follow on from one that was cut short, though a day's search has room for only one cut.
pub spec fn can_rise_at(view: View, skyline: Skyline, asked: Int, time: Int) -> Bool {
  can_first_rise_at(view, skyline, asked, time)
    or (follows_a_long_pass(view, skyline, time)
      and can_first_rise_at(view, skyline, asked, rise_before_cut(time)))
}

// True if `time` is in a pass that grazes at every second, from the rise to the set that would be
// sent.
pub spec fn is_in_a_grazing_pass(
  view: View,
  orbit: Orbit,
  skyline: Skyline,
  asked: Int,
  time: Int,
) -> Bool {
  any pass: Pass {
    pass.rise <= time <= pass.set
      and can_rise_at(view, skyline, asked, pass.rise)
      and pass.is_seen(view, skyline, min(orbit.expiry(), last_time))
      and pass.only_grazes_spec(skyline)
  }
}

// True if there's no safe way to aim at the satellite in time, from `asked` until just before `to`,
// except during a pass that only grazes.
pub spec fn has_no_chance(
  view: View,
  orbit: Orbit,
  station: Station,
  origin: Sample?,
  asked: Int,
  to: Int,
) -> Bool {
  every sample: Sample {
    if asked <= sample.time < to and points_at(view, station.antenna.mount, sample) {
      not (is_safe(sample, orbit, station) and station.antenna.can_get_to(origin, sample))
        or is_in_a_grazing_pass(view, orbit, station.skyline, asked, sample.time)
    }
  }
}

// Returns none if the antenna can't get to any of the pass.
fn table_for(
  pass: Pass,
  skyline: Skyline,
  antenna: Antenna,
  origin: Sample?,
  max_samples: Int,
) -> Table? {
  require max_samples >= 3
  proved require every sighting in pass.sightings {
    skyline.is_clear_spec(sighting.bearing, sighting.elevation)
  }

  claim if result is some(table) { table.is_for(pass, antenna, origin) }
  claim if result is some(table) {
    table.is_in_order()
      and table.samples.size <= max_samples
      and antenna.can_keep_up(origin, table.samples)
      and every sample in table.samples {
        antenna.can_reach(sample) and pass.is_aimed_at_by(antenna.mount, sample)
      }
  }

  claim if result is some(table) and table.is_outrun {
    table.is_partial and antenna.speed is not none
  }

  claim if result is some(table) {
    table.crosses_skyline == crossing.table_crosses_spec(skyline, antenna.mount, table.samples)
  }

  claim if result is none { antenna.is_longest_drive([], pass, origin) }

  // An antenna with top speeds needs the best track too, since flag 4 compares its drive with that.
  track = antenna.follow(pass)
  proof antenna.track_fits_its_pass(track, pass)
  seconds_at_any_speed = track.size
  drive = if antenna.speed is some(speed) { antenna.pursue(pass, speed, origin) } else { track }
  prove antenna.is_best_drive(drive, pass, origin)
  if drive.is_empty() { return none }

  samples = thinning.thin(drive, max_samples)
  proof thinning_keeps_the_pace(antenna, origin, drive, samples)
  Table {
    rise: pass.rise,
    set: pass.set,
    is_cut_short: pass.is_cut_short,
    is_partial: drive.size < pass.sightings.size,
    is_outrun: drive.size < seconds_at_any_speed,
    crosses_skyline: crossing.table_crosses(skyline, antenna.mount, samples),
    samples,
  }
}

// Plans the first pass from `time` on that the antenna can get to, and that does more than graze
// the skyline. `position` is where the antenna is at `time`, and `now` is the server's own time.
pub fn plan(
  orbit: Orbit,
  station: Station,
  time: Time,
  position: Position?,
  now: Moment,
  max_samples: Int,
) -> Plan {
  require max_samples >= 3
  claim (result is :stale_orbit)
    == not (orbit.is_within_age_limit(now.micros()) and orbit.is_within_age_limit(time * 1_000_000))
  claim (result is :no_speeds)
    == (result is not :stale_orbit and position is not none and station.antenna.speed is none)
  claim if result is :pass(table) {
    table.rise >= time
      and table.is_in_order()
      and table.samples.size <= max_samples
      and orbit.is_within_age_limit(table.set * 1_000_000)
      and every sample in table.samples { is_safe(sample, orbit, station) }
  }

  // No move in the table is too fast, and only an antenna that lost seconds to its speeds is told
  // so.
  spec parked = origin_at(time, position)
  claim if result is :pass(table) {
    station.antenna.can_keep_up(parked, table.samples)
      and (not table.is_outrun or (table.is_partial and station.antenna.speed is not none))
  }

  // A station is warned exactly when the path between these samples meets a hill.
  claim if result is :pass(table) {
    table.crosses_skyline
      == crossing.table_crosses_spec(station.skyline, station.antenna.mount, table.samples)
  }

  // The table is for a pass that the station really sees, by more than rounding could account for,
  // and no other way to follow it is better.
  spec seen = View(orbit, station.site)
  claim if result is :pass(table) {
    any pass: Pass {
      pass.is_seen(seen, station.skyline, min(orbit.expiry(), last_time))
        and not pass.only_grazes_spec(station.skyline)
        and table.is_for(pass, station.antenna, parked)
    }
  }

  // The antenna is never aimed away from the satellite, or made to give up a pass that it could
  // follow, and a table that isn't called partial has the rise, the peak and the set.
  claim if result is :pass(table) {
    (every sample in table.samples { points_at(seen, station.antenna.mount, sample) })
      and table.is_partial
        == not can_follow_whole(seen, station.antenna, parked, table.rise, table.set)
      and (table.is_partial or table.spans_its_pass(seen))
  }

  claim if result is :no_pass(until) {
    until >= time and orbit.is_within_age_limit(until * 1_000_000)
  }

  // It gives up only after a day, or where the data or the calendar ends.
  spec horizon = min(time + 86_400, min(orbit.expiry(), last_time))
  claim if result is :no_pass(until) { until == horizon }

  // No chance to aim at the satellite is passed over, unless all of its pass grazes. The pass
  // that's given keeps its first seconds, even if they graze.
  claim if seen.can_skip_safely(station.skyline.lowest, time, horizon) {
    match result {
      :pass(table) => has_no_chance(seen, orbit, station, parked, time, table.rise)
        and table.rise <= horizon
        and can_rise_at(seen, station.skyline, time, table.rise)
      :no_pass(until) => has_no_chance(seen, orbit, station, parked, time, until + 1)
      :stale_orbit | :no_speeds => true
    }
  }

  if not orbit.is_fresh_at(now) or not orbit.is_fresh_at(Moment.from_seconds(time)) {
    return :stale_orbit
  }

  if position is not none and station.antenna.speed is none { return :no_speeds }

  origin = origin_at(time, position)
  view = View(orbit, station.site)
  last_set = min(orbit.expiry(), last_time)
  last_rise = min(time + search_seconds, last_set)
  var from: Int = time
  loop {
    invariant from >= time
    invariant if view.can_skip_safely(station.skyline.lowest, time, last_rise) {
      has_no_chance(view, orbit, station, origin, time, from)
    }

    invariant if view.can_skip_safely(station.skyline.lowest, time, last_rise) {
      from > last_rise
        or can_rise_at(view, station.skyline, time, from)
        or not is_clear_at(view, station.skyline, from)
    }

    pass = passes.next_pass(view, station.skyline, from, last_rise, last_set)
      else return :no_pass(last_rise)
    proof pass_is_clear_throughout(view, station.skyline, pass, last_set)
    prove if view.can_skip_safely(station.skyline.lowest, time, last_rise) {
      can_rise_at(view, station.skyline, time, pass.rise)
        and has_no_chance(view, orbit, station, origin, time, pass.rise)
    }

    from = pass.set + 1
    if pass.only_grazes(station.skyline) {
      proof grazing_pass_is_no_chance(view, orbit, station.skyline, time, pass)
      continue
    }

    table = table_for(pass, station.skyline, station.antenna, origin, max_samples) else {
      proof pass_with_no_drive_is_out_of_reach(view, station, origin, pass)
      continue
    }

    proof best_table_is_faithful(view, station.antenna, origin, pass, table)
    return :pass(table)
  }
}
