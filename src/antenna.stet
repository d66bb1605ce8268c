// An antenna's rotation limits, and how it follows a pass within them.
part proofs/antenna

import ./passes { Pass }
import ./units {
  Azimuth, Elevation, Sample, WrittenAngle, full_turn, half_turn, is_in_time_order, max_turns,
}

// An azimuth range of over a full turn can reach some bearings in more than one way, and one of
// less can't reach them all.
pub data Antenna {
  min_azimuth: Azimuth,
  max_azimuth: Azimuth,
  min_elevation: Elevation,
  max_elevation: Elevation,
} where min_azimuth <= max_azimuth and min_elevation <= max_elevation

pub data WrittenLimits {
  azimuth: (WrittenAngle, WrittenAngle),
  elevation: (WrittenAngle, WrittenAngle),
}

pub Antenna is StandIn {
  fn stand_in(self) -> WrittenLimits {
    WrittenLimits {
      azimuth: (WrittenAngle.units(@min_azimuth), WrittenAngle.units(@max_azimuth)),
      elevation: (WrittenAngle.units(@min_elevation), WrittenAngle.units(@max_elevation)),
    }
  }

  rejection = "must have [min, max] for azimuth, within ±1080, and for elevation, within ±90"

  fn from_stand_in(take limits: WrittenLimits) -> Antenna? {
    WrittenLimits { azimuth, elevation } = limits
    if azimuth.0 > azimuth.1 or elevation.0 > elevation.1 { return none }
    Antenna {
      min_azimuth: try Azimuth.of(azimuth.0.units),
      max_azimuth: try Azimuth.of(azimuth.1.units),
      min_elevation: try Elevation.of(elevation.0.units),
      max_elevation: try Elevation.of(elevation.1.units),
    }
  }
}

pub spec fn Antenna.can_reach(self, sample: Sample) -> Bool {
  @min_azimuth <= sample.azimuth <= @max_azimuth
    and @min_elevation <= sample.elevation <= @max_elevation
}

pub spec fn Antenna.can_tilt_to(self, elevation: Int) -> Bool {
  @min_elevation <= elevation <= @max_elevation
}

// A track is any way to drive the antenna through a part of a pass. It stays on the satellite and
// within the limits, never swings over half a turn at once, and leaves out only the seconds that
// are too high or too low.
pub spec fn Antenna.is_track(self, track: [Sample], pass: Pass) -> Bool {
  is_in_time_order(track)
    and every sample in track { @can_reach(sample) and pass.is_aimed_at_by(sample) }
    and every at in 1..track.size {
      (track[at].azimuth - track[at - 1].azimuth).abs() <= half_turn
        and every skipped in pass.samples {
          if track[at - 1].time < skipped.time < track[at].time {
            not @can_tilt_to(skipped.elevation)
          }
        }
    }
}

// Returns how near a track comes to a stop in azimuth.
pub spec fn Antenna.slack(self, track: [Sample]) -> Int {
  first = track.first() else return max_turns * full_turn
  min(min(first.azimuth - @min_azimuth, @max_azimuth - first.azimuth), @slack(track[1..]))
}

// The longer track is better, then the one that stays further from the stops, and then the one that
// starts at the lower azimuth.
pub spec fn Antenna.rank(self, track: [Sample]) -> (Int, Int, Int) {
  (track.size, @slack(track), if track.is_empty() { 0 } else { -track[0].azimuth })
}

pub spec fn Antenna.is_best_track(self, track: [Sample], pass: Pass) -> Bool {
  @is_track(track, pass) and every other: List<Sample> {
    if @is_track(other, pass) { @rank(other) <= @rank(track) }
  }
}

// True if these azimuths face the satellite at each second of the pass, whatever its elevation,
// without meeting a stop or unwinding.
pub spec fn Antenna.can_turn_along(self, azimuths: [Int], pass: Pass) -> Bool {
  azimuths.size == pass.samples.size
    and every at, azimuth in azimuths {
      @min_azimuth <= azimuth <= @max_azimuth
        and azimuth.floor_mod(full_turn) == pass.samples[at].azimuth
    }
    and every at in 1..azimuths.size { (azimuths[at] - azimuths[at - 1]).abs() <= half_turn }
}

// If some starting turn has room for the whole pass, no second of it is lost to the cable.
pub spec fn Antenna.loses_nothing_to_the_cable(self, track: [Sample], pass: Pass) -> Bool {
  every azimuths: List<Int> {
    if @can_turn_along(azimuths, pass) {
      every sample in pass.samples {
        if @can_tilt_to(sample.elevation) {
          any kept in track { kept.time == sample.time }
        }
      }
    }
  }
}

// Returns how far an azimuth is from the nearer stop, which is negative if it's past one.
fn Antenna.room(self, azimuth: Int) -> Int { min(azimuth - @min_azimuth, @max_azimuth - azimuth) }

// A longer track is better, and then one whose nearest approach to a stop is further.
data Score { size: Size, slack: Int }

Score is Ordered

const empty_score: Score = Score { size: 0, slack: max_turns * full_turn }

// The turns of the cable that any antenna has, from -max_turns to max_turns.
const turn_count = 2 * max_turns + 1

// For one sample, the score of the best track that starts there on each turn.
type Prospects = [Score; turn_count]

fn score_on(prospects: Prospects, turns: Int) -> Score {
  prospects.get(turns + max_turns) else empty_score
}

// Returns the turn that the antenna is on once it has swung from one bearing to another, the
// shorter way. If they're exactly opposite, as when a satellite crosses overhead, it swings the way
// that has the better prospect.
fn turn_after(turns: Int, from: Int, to: Int, prospects: Prospects) -> Int {
  lower = turns + if to - from >= half_turn { -1 } else if to - from < -half_turn { 1 } else { 0 }
  is_higher_better =
    (to - from).abs() == half_turn and score_on(prospects, lower + 1) > score_on(prospects, lower)
  if is_higher_better { lower + 1 } else { lower }
}

data Start { at: Size, turns: Int, azimuth: Int, score: Score }

// Returns the best start, and for each sample and turn, the turn to be on at the next sample. It
// works back from the last one, since the way to swing depends on what's still to come.
fn Antenna.choose_turns(self, samples: [Sample]) -> (Start, List<[i8; turn_count]>) {
  proved require are_bearings(samples)
  claim @is_real_start(samples, result.0) and @is_unbeaten_from(samples, 0, result.0)
  claim @leads_on_from(samples, 0, result.1)

  var best = Start { at: 0, turns: 0, azimuth: 0, score: empty_score }
  var next_turns = List.filled(samples.size, [i8(0); turn_count])
  var later = [empty_score; turn_count]
  for at in reverse 0..samples.size {
    invariant @is_real_start(samples, best) and @is_unbeaten_from(samples, at, best)

    // For the samples that are done, `next_turns` leads along the best run from each turn.
    invariant @leads_on_from(samples, at, next_turns)
    invariant every turns in -max_turns..max_turns + 1 {
      later[turns + max_turns].pair() == @prospect(samples, at, turns)
    }

    bearing = samples[at].azimuth
    next_bearing = samples.get(at + 1)?.azimuth else bearing
    fewest_turns = (@min_azimuth - bearing).ceil_div(full_turn)
    most_turns = (@max_azimuth - bearing).floor_div(full_turn)
    var prospects = [empty_score; turn_count]
    for turns in fewest_turns..most_turns + 1 {
      invariant @is_real_start(samples, best) and @is_unbeaten_from(samples, at + 1, best)
      invariant every done in -max_turns..max_turns + 1 {
        prospects[done + max_turns].pair()
          == if done < turns { @prospect(samples, at, done) } else { empty_score.pair() }
      }

      invariant every done in fewest_turns..turns {
        @is_unbeaten_by(samples, at, done, best)
          and @leads_on(samples, at, done, next_turns[at][done + max_turns])
      }

      azimuth = bearing + turns * full_turn
      next = turn_after(turns, bearing, next_bearing, later)
      rest = score_on(later, next)
      score = Score { size: rest.size + 1, slack: min(rest.slack, @room(azimuth)) }
      prove score_on(later, next).pair() == @prospect(samples, at + 1, next)
      prove score.pair() == @prospect(samples, at, turns)
      prospects[turns + max_turns] = score
      next_turns[at][turns + max_turns] = i8(next)
      if (score, -azimuth) >= (best.score, -best.azimuth) {
        best = Start { at, turns, azimuth, score }
      }
    }

    later = prospects
  }

  (best, next_turns)
}

// Returns the longest run of the samples that the antenna can follow without meeting a stop.
fn Antenna.best_track(self, samples: [Sample]) -> List<Sample> {
  proved require are_bearings(samples)
  claim any from in 0..samples.size + 1 { @is_run(result, samples, from) }
  claim every other: List<Sample> {
    every from in 0..samples.size + 1 {
      if @is_run(other, samples, from) { @rank(other) <= @rank(result) }
    }
  }

  (start, next_turns) = @choose_turns(samples)
  var track = List<Sample>(), turns = start.turns
  track.reserve(start.score.size)
  for at in start.at..start.at + start.score.size {
    invariant track.size == at - start.at and @is_run(track, samples, start.at)
    invariant @prospect(samples, at, turns).0 == start.score.size - track.size
    invariant @prospect(samples, at, turns).1 >= start.score.slack

    // The part that's done is as far from the stops as the start's score promised.
    invariant every sample in track { @room(sample.azimuth) >= start.score.slack }
    invariant if track.is_empty() {
      turns == start.turns
    } else {
      track[0].azimuth == start.azimuth
    }

    invariant if track.size > 0 and at < samples.size {
      (samples[at].azimuth + turns * full_turn - track[track.size - 1].azimuth).abs() <= half_turn
    }

    prove @leads_on(samples, at, turns, next_turns[at][turns + max_turns])
    track.push(Sample { ..samples[at], azimuth: samples[at].azimuth + turns * full_turn })
    turns = next_turns[at][turns + max_turns]
  }

  proof slack_is_at_least(self, track, start.score.slack)
  prove every other: List<Sample> {
    every from in 0..samples.size + 1 {
      if @is_run(other, samples, from) { @rank(other) <= @rank(track) }
    }
  } by {
    no_run_beats_the_start(self, other, samples, from, start)
  }

  track
}

fn Antenna.within_elevation(self, pass: Pass) -> List<Sample> {
  claim @is_within_elevation(result, pass)

  pass.samples.filter(sample => @min_elevation <= sample.elevation <= @max_elevation)
}

// Returns a sample for each second at which the antenna is aimed at the satellite, which may be
// none. It carries on after a time when the satellite is too high or too low, but not after a stop
// in azimuth, since it would have to unwind.
pub fn Antenna.follow(self, pass: Pass) -> List<Sample> {
  claim @is_best_track(result, pass)
  claim @loses_nothing_to_the_cable(result, pass)

  samples = @within_elevation(pass)
  track = @best_track(samples)

  prove every other: List<Sample> {
    if @is_track(other, pass) { @rank(other) <= @rank(track) }
  } by {
    track_is_run(self, other, pass, samples)
  }

  track
}
