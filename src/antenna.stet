// An antenna's rotation limits, and how it follows a pass within them.
part pursuit, proofs/antenna, proofs/pursuit

import json { Json }
import ./mount { Mount, true_mount }
import ./passes { Pass, max_pass_seconds }
import ./speed { Speed }
import ./units {
  Azimuth, Bearing, Elevation, Sample, Time, WrittenAngle, full_turn, half_turn, is_in_time_order,
  max_turns,
}

// The stops are what the axes read. An azimuth range of over a full turn can reach some bearings in
// more than one way, and one of less can't reach them all.
pub data Antenna {
  min_azimuth: Azimuth,
  max_azimuth: Azimuth,
  min_elevation: Elevation,
  max_elevation: Elevation,
  speed: Speed? = none,  // without one, it's taken to be able to make any move in time
  mount: Mount = true_mount,
} where min_azimuth <= max_azimuth and min_elevation <= max_elevation

pub data WrittenLimits {
  azimuth: (WrittenAngle, WrittenAngle),
  elevation: (WrittenAngle, WrittenAngle),
  speed: Speed? = none,
  azimuth_offset: Mount = true_mount,
}

pub WrittenLimits is Json { null_is_none = false }

pub Antenna is StandIn {
  fn stand_in(self) -> WrittenLimits {
    WrittenLimits {
      azimuth: (WrittenAngle.units(@min_azimuth), WrittenAngle.units(@max_azimuth)),
      elevation: (WrittenAngle.units(@min_elevation), WrittenAngle.units(@max_elevation)),
      speed: @speed,
      azimuth_offset: @mount,
    }
  }

  rejection = "must have [min, max] for azimuth, within ±1080, and for elevation, within ±90"

  fn from_stand_in(take limits: WrittenLimits) -> Antenna? {
    WrittenLimits { azimuth, elevation, speed, azimuth_offset } = limits
    if azimuth.0 > azimuth.1 or elevation.0 > elevation.1 { return none }
    Antenna {
      min_azimuth: try Azimuth.of(azimuth.0.units),
      max_azimuth: try Azimuth.of(azimuth.1.units),
      min_elevation: try Elevation.of(elevation.0.units),
      max_elevation: try Elevation.of(elevation.1.units),
      speed,
      mount: azimuth_offset,
    }
  }
}

pub spec fn Antenna.can_reach(self, sample: Sample) -> Bool {
  @min_azimuth <= sample.azimuth <= @max_azimuth
    and @min_elevation <= sample.elevation <= @max_elevation
}

// True if the antenna is fast enough to get to `sample` from `origin`.
pub spec fn Antenna.can_get_to(self, origin: Sample?, sample: Sample) -> Bool {
  if @speed is some(speed) { speed.can_start(origin, sample) } else { true }
}

// True if it's fast enough to get to the first sample, and from each to the next.
pub spec fn Antenna.can_keep_up(self, origin: Sample?, samples: [Sample]) -> Bool {
  (samples.is_empty() or @can_get_to(origin, samples[0]))
    and every at in 1..samples.size { @can_get_to(samples[at - 1], samples[at]) }
}

pub spec fn Antenna.can_tilt_to(self, elevation: Int) -> Bool {
  @min_elevation <= elevation <= @max_elevation
}

// Returns the least and the most that the bearing can have gone clockwise, from the first sample to
// this one. They differ if it has made an exact half turn, which could have gone either way.
pub spec fn turned_by(samples: [Sample], at: Int) -> (Int, Int) {
  decreases max(at, 0)

  if not 0 < at < samples.size { return (0, 0) }
  (least, most) = turned_by(samples, at - 1)
  change = samples[at].azimuth - samples[at - 1].azimuth
  (
    least + (half_turn + change).floor_mod(full_turn) - half_turn,
    most - (half_turn - change).floor_mod(full_turn) + half_turn,
  )
}

// True unless the antenna would be unwinding: going over half a turn, and further that way than the
// satellite went.
pub spec fn is_fair_swing(from: Sample, to: Sample, pass: Pass) -> Bool {
  before = turned_by(pass.samples, from.time - pass.rise)
  after = turned_by(pass.samples, to.time - pass.rise)
  min(-half_turn, after.0 - before.0)
    <= to.azimuth - from.azimuth
    <= max(half_turn, after.1 - before.1)
}

// A track is any way to drive the antenna through a part of a pass. It stays on the satellite and
// within the limits, never unwinds, and leaves out only the seconds that are too high or too low.
pub spec fn Antenna.is_track(self, track: [Sample], pass: Pass) -> Bool {
  is_in_time_order(track)
    and every sample in track { @can_reach(sample) and pass.is_aimed_at_by(@mount, sample) }
    and every at in 1..track.size {
      is_fair_swing(track[at - 1], track[at], pass) and every skipped in pass.samples {
        if track[at - 1].time < skipped.time < track[at].time {
          not @can_tilt_to(skipped.elevation)
        }
      }
    }
}

// Returns how near a track comes to a stop in azimuth.
pub spec fn Antenna.slack(self, track: [Sample]) -> Int {
  claim result <= max_turns * full_turn

  first = track.first() else return max_turns * full_turn
  min(min(first.azimuth - @min_azimuth, @max_azimuth - first.azimuth), @slack(track[1..]))
}

// The longer track is better, then the one that stays further from the stops, and then the one that
// starts at the lower azimuth.
pub spec fn Antenna.rank(self, track: [Sample]) -> (Int, Int, Int) {
  (track.size, @slack(track), if track.is_empty() { 0 } else { -track[0].azimuth })
}

pub spec fn Antenna.is_best_track(self, track: [Sample], pass: Pass) -> Bool {
  @is_track(track, pass) and every other: List<Sample> {
    if @is_track(other, pass) { @rank(other) <= @rank(track) }
  }
}

// A drive stays on the satellite, and within the antenna's limits and speeds. It may leave out any
// seconds, but if it has them all, it's a track.
pub spec fn Antenna.is_drive(self, drive: [Sample], pass: Pass, origin: Sample?) -> Bool {
  is_in_time_order(drive)
    and every sample in drive { @can_reach(sample) and pass.is_aimed_at_by(@mount, sample) }
    and @can_keep_up(origin, drive)
    and (drive.size < pass.samples.size or @is_track(drive, pass))
}

// True if no track that the antenna could keep up with has more seconds.
pub spec fn Antenna.is_longest_drive(self, drive: [Sample], pass: Pass, origin: Sample?) -> Bool {
  @is_drive(drive, pass, origin) and every other: List<Sample> {
    if @is_track(other, pass) and @can_keep_up(origin, other) { other.size <= drive.size }
  }
}

// True if these are the seconds that the rules give this antenna, with top speeds or without.
pub spec fn Antenna.is_best_drive(self, drive: [Sample], pass: Pass, origin: Sample?) -> Bool {
  @is_longest_drive(drive, pass, origin)
    and if @speed is some(speed) {
      @is_best_pursuit(drive, pass, speed, origin)
    } else {
      @is_best_track(drive, pass) and @loses_nothing_to_the_cable(drive, pass)
    }
}

// True if these azimuths face the satellite at each second of the pass, whatever its elevation,
// without meeting a stop or unwinding.
pub spec fn Antenna.can_turn_along(self, azimuths: [Int], pass: Pass) -> Bool {
  azimuths.size == pass.samples.size
    and every at, azimuth in azimuths {
      @min_azimuth <= azimuth <= @max_azimuth
        and @mount.bearing_at(azimuth) == pass.samples[at].azimuth
    }
    and every at in 1..azimuths.size { (azimuths[at] - azimuths[at - 1]).abs() <= half_turn }
}

// If some starting turn has room for the whole pass, no second of it is lost to the cable.
pub spec fn Antenna.loses_nothing_to_the_cable(self, track: [Sample], pass: Pass) -> Bool {
  every azimuths: List<Int> {
    if @can_turn_along(azimuths, pass) {
      every sample in pass.samples {
        if @can_tilt_to(sample.elevation) {
          any kept in track { kept.time == sample.time }
        }
      }
    }
  }
}

// Returns how far an azimuth is from the nearer stop, which is negative if it's past one.
fn Antenna.room(self, azimuth: Int) -> Int { min(azimuth - @min_azimuth, @max_azimuth - azimuth) }

// A longer track is better, and then one whose nearest approach to a stop is further.
data Score { size: Size, slack: Int }

Score is Ordered

const empty_score: Score = Score { size: 0, slack: max_turns * full_turn }

// The turns of the cable that any antenna has, from -max_turns to max_turns.
const turn_count = 2 * max_turns + 1

// For one waypoint, the score of the best track that starts there on each turn.
type Prospects = [Score; turn_count]

fn score_on(prospects: Prospects, turns: Int) -> Score {
  prospects.get(turns + max_turns) else empty_score
}

type Turned = Int where -max_pass_seconds * half_turn <= it <= max_pass_seconds * half_turn

// Where the satellite is at one second, and how far it has gone clockwise since it rose.
data Waypoint {
  time: Time,
  bearing: Bearing,  // from the axis's zero, so that the stops are met where they really are
  elevation: Elevation,
  least_turned: Turned,
  most_turned: Turned,
}

// Returns how far it is clockwise, the shorter way. An exact half turn counts as anticlockwise.
fn shorter_swing(from: Bearing, to: Bearing) -> Int {
  change = to - from
  if change >= half_turn {
    change - full_turn
  } else if change < -half_turn {
    change + full_turn
  } else {
    change
  }
}

fn waypoints_of(samples: [Sample], mount: Mount) -> List<Waypoint> {
  require samples.size <= max_pass_seconds + 1
  proved require are_bearings(samples)
  claim result.size == samples.size
    and every at, point in result { point.is_for(samples, mount, at) }

  var points = List<Waypoint>(), least_turned = 0, most_turned = 0
  points.reserve(samples.size)
  for at, sample in samples {
    invariant (least_turned, most_turned) == turned_by(samples, at - 1)
    invariant -max(at - 1, 0) * half_turn
      <= least_turned
      <= most_turned
      <= max(at - 1, 0) * half_turn

    Sample { time, azimuth: bearing, elevation } = sample
    swing = if at == 0 { 0 } else { shorter_swing(samples[at - 1].azimuth, bearing) }
    least_turned += swing
    most_turned += if swing == -half_turn { half_turn } else { swing }
    points.push(Waypoint {
      time,
      bearing: mount.on_axis(bearing),
      elevation,
      least_turned,
      most_turned,
    })
  }

  points
}

// The ways to swing from one waypoint to the next, as the turns that each adds to the cable.
data Ways { shorter: Int, fewest: Int, most: Int }

// There's a choice after an exact half turn, as when a satellite crosses overhead, or if it went
// further round than that while it was too high or too low.
fn ways_between(from: Waypoint, to: Waypoint) -> Ways {
  claim result.fewest <= result.shorter <= result.most and -1 <= result.shorter <= 1
  claim every added: Int {
    (result.fewest <= added <= result.most)
      == from.can_swing(to, to.bearing - from.bearing + added * full_turn)
  }

  change = to.bearing - from.bearing
  Ways {
    shorter: (shorter_swing(from.bearing, to.bearing) - change) / full_turn,
    fewest: (min(-half_turn, to.least_turned - from.least_turned) - change).ceil_div(full_turn),
    most: (max(half_turn, to.most_turned - from.most_turned) - change).floor_div(full_turn),
  }
}

// Returns the turn that the antenna is on once it has swung. It goes the shorter way, unless
// another has a better prospect.
fn turn_after(turns: Int, ways: Ways, prospects: Prospects) -> Int {
  proved require ways.fewest <= ways.shorter <= ways.most
  claim ways.fewest <= result - turns <= ways.most
  claim result == turns + ways.shorter or -max_turns <= result <= max_turns
  claim every next in -max_turns..max_turns + 1 {
    if ways.fewest <= next - turns <= ways.most {
      score_on(prospects, next) <= score_on(prospects, result)
    }
  }

  var best = turns + ways.shorter
  for next in max(turns + ways.fewest, -max_turns)..min(turns + ways.most, max_turns) + 1 {
    if score_on(prospects, next) > score_on(prospects, best) { best = next }
  }

  best
}

data Start { at: Size, turns: Int, azimuth: Int, score: Score }

// Returns the best start, and for each waypoint and turn, the turn to be on at the next waypoint.
// It works back from the last one, since the way to swing depends on what's still to come.
fn Antenna.choose_turns(self, points: [Waypoint]) -> (Start, List<[i8; turn_count]>) {
  claim @is_real_start(points, result.0) and @is_unbeaten_from(points, 0, result.0)
  claim @leads_on_from(points, 0, result.1)
  claim never panics

  var best = Start { at: 0, turns: 0, azimuth: 0, score: empty_score }
  var next_turns = List.filled(points.size, [i8(0); turn_count])
  var later = [empty_score; turn_count]
  for at in reverse 0..points.size {
    invariant @is_real_start(points, best) and @is_unbeaten_from(points, at, best)

    invariant every score in later { score.size <= points.size - at }

    // For the waypoints that are done, `next_turns` leads along the best run from each turn.
    invariant @leads_on_from(points, at, next_turns)
    invariant every turns in -max_turns..max_turns + 1 {
      later[turns + max_turns].pair() == @prospect(points, at, turns)
    }

    bearing = points[at].bearing
    ways = ways_between(points[at], points.get(at + 1) else points[at])
    fewest_turns = (@min_azimuth - bearing).ceil_div(full_turn)
    most_turns = (@max_azimuth - bearing).floor_div(full_turn)
    var prospects = [empty_score; turn_count]
    for turns in fewest_turns..most_turns + 1 {
      invariant @is_real_start(points, best) and @is_unbeaten_from(points, at + 1, best)
      invariant every score in prospects { score.size <= points.size - at }
      invariant every done in -max_turns..max_turns + 1 {
        prospects[done + max_turns].pair()
          == if done < turns { @prospect(points, at, done) } else { empty_score.pair() }
      }

      invariant every done in fewest_turns..turns {
        @is_unbeaten_by(points, at, done, best)
          and @leads_on(points, at, done, next_turns[at][done + max_turns])
      }

      azimuth = bearing + turns * full_turn
      next = turn_after(turns, ways, later)
      rest = score_on(later, next)
      prove score_on(later, next).pair() == @prospect(points, at + 1, next)
      proof best_after_is_the_best(self, points, at, turns, max_turns)
      prove rest.pair() == @best_after(points, at, turns, max_turns)
      score = Score { size: rest.size + 1, slack: min(rest.slack, @room(azimuth)) }
      prove score.pair() == @prospect(points, at, turns)
      prospects[turns + max_turns] = score
      next_turns[at][turns + max_turns] = i8(next)
      if (score, -azimuth) >= (best.score, -best.azimuth) {
        best = Start { at, turns, azimuth, score }
      }
    }

    later = prospects
  }

  (best, next_turns)
}

// Returns the longest run of the waypoints that the antenna can follow without meeting a stop.
fn Antenna.best_track(self, points: [Waypoint]) -> List<Sample> {
  claim any from in 0..points.size + 1 { @is_run(result, points, from) }
  claim every other: List<Sample> {
    every from in 0..points.size + 1 {
      if @is_run(other, points, from) { @rank(other) <= @rank(result) }
    }
  }

  (start, next_turns) = @choose_turns(points)
  var track = List<Sample>(), turns = start.turns
  track.reserve(start.score.size)
  for at in start.at..start.at + start.score.size {
    invariant track.size == at - start.at and @is_run(track, points, start.at)
    invariant @prospect(points, at, turns).0 == start.score.size - track.size
    invariant @prospect(points, at, turns).1 >= start.score.slack

    // The part that's done is as far from the stops as the start's score promised.
    invariant every sample in track { @room(sample.azimuth) >= start.score.slack }
    invariant if track.is_empty() {
      turns == start.turns
    } else {
      track[0].azimuth == start.azimuth
    }

    invariant if track.size > 0 and track.size < start.score.size {
      points[at - 1].can_swing(
        points[at],
        points[at].bearing + turns * full_turn - track[track.size - 1].azimuth,
      )
    }

    Waypoint { time, bearing, elevation, .. } = points[at]
    track.push(Sample { time, azimuth: bearing + turns * full_turn, elevation })
    turns = next_turns[at][turns + max_turns]
  }

  proof slack_is_at_least(self, track, start.score.slack)
  prove every other: List<Sample> {
    every from in 0..points.size + 1 {
      if @is_run(other, points, from) { @rank(other) <= @rank(track) }
    }
  } by {
    no_run_beats_the_start(self, other, points, from, start)
  }

  track
}

fn Antenna.within_elevation(self, pass: Pass) -> List<Waypoint> {
  claim @is_within_elevation(result, pass)

  waypoints_of(pass.samples, @mount)
    .filter(point => @min_elevation <= point.elevation <= @max_elevation)
}

// Returns a sample for each second at which the antenna is aimed at the satellite, which may be
// none. It carries on after a time when the satellite is too high or too low, but not after a stop
// in azimuth, since it would have to unwind.
pub fn Antenna.follow(self, pass: Pass) -> List<Sample> {
  claim @is_best_track(result, pass)
  claim @loses_nothing_to_the_cable(result, pass)

  points = @within_elevation(pass)
  track = @best_track(points)

  prove every other: List<Sample> {
    if @is_track(other, pass) { @rank(other) <= @rank(track) }
  } by {
    track_is_run(self, other, pass, points)
  }

  prove every azimuths: List<Int> {
    if @can_turn_along(azimuths, pass) { track.size >= points.size }
  } by {
    turning_along_is_a_run(self, azimuths, pass, points)
  }

  track
}
