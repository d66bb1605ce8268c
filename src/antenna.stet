// An antenna, and the rules for how it follows a pass. The searches are in antenna/.
//
// A *swing* is one move of the azimuth axis. These are all lists of samples that face the satellite
// and are within the antenna's limits:
// - A *track* follows one stretch of a pass without unwinding, and leaves out only the seconds that
//   are too high or too low. It takes no account of speed.
// - A *way* is a track whose start the antenna can get to in time. README.md uses just this word,
//   since without top speeds every track is a way.
// - A *pursuit* is the seconds of a way that an antenna with top speeds manages to take.
// - A *drive* is any list that the antenna can keep up with. A table is thinned from the best
//   drive, which is the best pursuit if the antenna has top speeds, and otherwise the best track.
// - A *run* is a track as the searches and their proofs see it: a sample for each of some
//   consecutive waypoints. A *waypoint* is a second of the pass that the antenna can tilt to.
part antenna/written, antenna/waypoints, antenna/tracking, antenna/pursuit
part proofs/tracking, proofs/pursuit

import json { Json }
import ./mount { Mount, true_mount }
import ./passes { Pass, Sighting, max_pass_seconds }
import ./speed { Speed }
import ./units {
  Azimuth, Bearing, Elevation, Sample, Time, WrittenNumber, full_turn, half_turn, is_in_time_order,
  max_turns,
}

// The stops are what the axes read. An azimuth range of over a full turn can reach some bearings in
// more than one way, and one of less can't reach them all.
pub data Antenna {
  min_azimuth: Azimuth,
  max_azimuth: Azimuth,
  min_elevation: Elevation,
  max_elevation: Elevation,
  speed: Speed? = none,  // without one, it's taken to be able to make any move in time
  mount: Mount = true_mount,
} where min_azimuth <= max_azimuth and min_elevation <= max_elevation

pub spec fn Antenna.can_reach(self, sample: Sample) -> Bool {
  @min_azimuth <= sample.azimuth <= @max_azimuth
    and @min_elevation <= sample.elevation <= @max_elevation
}

// True if the antenna is fast enough to get to `sample` from `origin`.
pub spec fn Antenna.can_get_to(self, origin: Sample?, sample: Sample) -> Bool {
  if @speed is some(speed) { speed.can_start(origin, sample) } else { true }
}

// True if it's fast enough to get to the first sample, and from each to the next.
pub spec fn Antenna.can_keep_up(self, origin: Sample?, samples: [Sample]) -> Bool {
  (samples.is_empty() or @can_get_to(origin, samples[0]))
    and every at in 1..samples.size { @can_get_to(samples[at - 1], samples[at]) }
}

pub spec fn Antenna.can_tilt_to(self, elevation: Int) -> Bool {
  @min_elevation <= elevation <= @max_elevation
}

// Returns the least and the most that the bearing can have gone clockwise, from the first sighting
// to this one. They differ if it has made an exact half turn, which could have gone either way.
pub spec fn turned_by(sightings: [Sighting], at: Int) -> (Int, Int) {
  decreases max(at, 0)

  if not 0 < at < sightings.size { return (0, 0) }
  (least, most) = turned_by(sightings, at - 1)
  change = sightings[at].bearing - sightings[at - 1].bearing
  (
    least + (half_turn + change).floor_mod(full_turn) - half_turn,
    most - (half_turn - change).floor_mod(full_turn) + half_turn,
  )
}

// True unless the antenna would be unwinding: going over half a turn, and further that way than the
// satellite went.
pub spec fn is_fair_swing(from: Sample, to: Sample, pass: Pass) -> Bool {
  before = turned_by(pass.sightings, from.time - pass.rise)
  after = turned_by(pass.sightings, to.time - pass.rise)
  min(-half_turn, after.0 - before.0)
    <= to.azimuth - from.azimuth
    <= max(half_turn, after.1 - before.1)
}

pub spec fn Antenna.is_track(self, track: [Sample], pass: Pass) -> Bool {
  is_in_time_order(track)
    and every sample in track { @can_reach(sample) and pass.is_aimed_at_by(@mount, sample) }
    and every at in 1..track.size {
      is_fair_swing(track[at - 1], track[at], pass) and every skipped in pass.sightings {
        if track[at - 1].time < skipped.time < track[at].time {
          not @can_tilt_to(skipped.elevation)
        }
      }
    }
}

// Returns how near a track comes to a stop in azimuth.
pub spec fn Antenna.slack(self, track: [Sample]) -> Int {
  claim result <= max_turns * full_turn

  first = track.first() else return max_turns * full_turn
  min(min(first.azimuth - @min_azimuth, @max_azimuth - first.azimuth), @slack(track[1..]))
}

// The longer track is better, then the one that stays further from the stops, and then the one that
// starts at the lower azimuth.
pub spec fn Antenna.rank(self, track: [Sample]) -> (Int, Int, Int) {
  (track.size, @slack(track), if track.is_empty() { 0 } else { -track[0].azimuth })
}

pub spec fn Antenna.is_best_track(self, track: [Sample], pass: Pass) -> Bool {
  @is_track(track, pass) and every other: List<Sample> {
    if @is_track(other, pass) { @rank(other) <= @rank(track) }
  }
}

// True if these azimuths face the satellite at each second of the pass, whatever its elevation,
// without meeting a stop or unwinding.
pub spec fn Antenna.can_turn_along(self, azimuths: [Int], pass: Pass) -> Bool {
  azimuths.size == pass.sightings.size
    and every at, azimuth in azimuths {
      @min_azimuth <= azimuth <= @max_azimuth
        and @mount.bearing_at(azimuth) == pass.sightings[at].bearing
    }
    and every at in 1..azimuths.size { (azimuths[at] - azimuths[at - 1]).abs() <= half_turn }
}

// If some starting turn has room for the whole pass, no second of it is lost to the cable.
pub spec fn Antenna.loses_nothing_to_the_cable(self, track: [Sample], pass: Pass) -> Bool {
  every azimuths: List<Int> {
    if @can_turn_along(azimuths, pass) {
      every sighting in pass.sightings {
        if @can_tilt_to(sighting.elevation) {
          any kept in track { kept.time == sighting.time }
        }
      }
    }
  }
}

// Returns the pursuit of a way. The antenna takes each second that it can get to in time from the
// last one that it took.
pub spec fn taken_along(speed: Speed, way: [Sample]) -> [Sample] {
  claim result.size <= way.size and result.first() == way.first()

  if way.size <= 1 { return way }
  taken = taken_along(speed, way[..way.size - 1])
  next = way[way.size - 1]
  if speed.is_in_time(taken[taken.size - 1], next) { taken + [next] } else { taken }
}

pub spec fn Antenna.is_way(self, way: [Sample], pass: Pass, speed: Speed, origin: Sample?) -> Bool {
  @is_track(way, pass) and (way.is_empty() or speed.can_start(origin, way[0]))
}

// Pursuits are ranked as tracks are, and then the one that starts earlier is better.
pub spec fn Antenna.pursuit_rank(self, taken: [Sample]) -> (Int, Int, Int, Int) {
  if taken.is_empty() { return (0, 0, 0, 0) }
  (taken.size, @slack(taken), -taken[0].azimuth, -taken[0].time)
}

// True if these are the seconds that are taken along some way, and no way has better ones.
pub spec fn Antenna.is_best_pursuit(
  self,
  taken: [Sample],
  pass: Pass,
  speed: Speed,
  origin: Sample?,
) -> Bool {
  (any way: List<Sample> {
    @is_way(way, pass, speed, origin) and taken == taken_along(speed, way)
  })
    and every other: List<Sample> {
      if @is_way(other, pass, speed, origin) {
        @pursuit_rank(taken_along(speed, other)) <= @pursuit_rank(taken)
      }
    }
}

// A drive may leave out any seconds, but if it has them all, it's a track.
pub spec fn Antenna.is_drive(self, drive: [Sample], pass: Pass, origin: Sample?) -> Bool {
  is_in_time_order(drive)
    and every sample in drive { @can_reach(sample) and pass.is_aimed_at_by(@mount, sample) }
    and @can_keep_up(origin, drive)
    and (drive.size < pass.sightings.size or @is_track(drive, pass))
}

// True if no track that the antenna could keep up with has more seconds.
pub spec fn Antenna.is_longest_drive(self, drive: [Sample], pass: Pass, origin: Sample?) -> Bool {
  @is_drive(drive, pass, origin) and every other: List<Sample> {
    if @is_track(other, pass) and @can_keep_up(origin, other) { other.size <= drive.size }
  }
}

// True if these are the seconds that the rules give this antenna, with top speeds or without.
pub spec fn Antenna.is_best_drive(self, drive: [Sample], pass: Pass, origin: Sample?) -> Bool {
  @is_longest_drive(drive, pass, origin)
    and if @speed is some(speed) {
      @is_best_pursuit(drive, pass, speed, origin)
    } else {
      @is_best_track(drive, pass) and @loses_nothing_to_the_cable(drive, pass)
    }
}
