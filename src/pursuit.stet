// How an antenna with top speeds follows a pass that may outrun it.
part of antenna

// Returns the seconds of `way` that the antenna takes, if the last one that it took was `from`.
pub spec fn taken_after(speed: Speed, from: Sample, way: [Sample]) -> [Sample] {
  next = way.first() else return []
  if speed.is_in_time(from, next) {
    [next] + taken_after(speed, next, way[1..])
  } else {
    taken_after(speed, from, way[1..])
  }
}

pub spec fn taken_along(speed: Speed, way: [Sample]) -> [Sample] {
  first = way.first() else return []
  [first] + taken_after(speed, first, way[1..])
}

// A way is a track whose start the antenna can get to in time.
pub spec fn Antenna.is_way(self, way: [Sample], pass: Pass, speed: Speed, origin: Sample?) -> Bool {
  @is_track(way, pass) and (way.is_empty() or speed.can_start(origin, way[0]))
}

// Pursuits are ranked as tracks are, and then the one that starts earlier is better.
pub spec fn Antenna.pursuit_rank(self, taken: [Sample]) -> (Int, Int, Int, Int) {
  if taken.is_empty() { return (0, 0, 0, 0) }
  (taken.size, @slack(taken), -taken[0].azimuth, -taken[0].time)
}

// True if these are the seconds that are taken along some way, and no way has better ones.
pub spec fn Antenna.is_best_pursuit(
  self,
  taken: [Sample],
  pass: Pass,
  speed: Speed,
  origin: Sample?,
) -> Bool {
  (any way: List<Sample> {
    @is_way(way, pass, speed, origin) and taken == taken_along(speed, way)
  })
    and every other: List<Sample> {
      if @is_way(other, pass, speed, origin) {
        @pursuit_rank(taken_along(speed, other)) <= @pursuit_rank(taken)
      }
    }
}

fn Waypoint.azimuth_on(self, turns: Int) -> Int { @bearing + turns * full_turn }

fn Waypoint.sample_on(self, turns: Int) -> Sample {
  Sample { time: @time, azimuth: @azimuth_on(turns), elevation: @elevation }
}

// Returns the fewest and the most turns on which the antenna can face a waypoint.
fn Antenna.turns_facing(self, point: Waypoint) -> (Int, Int) {
  (
    (@min_azimuth - point.bearing).ceil_div(full_turn),
    (@max_azimuth - point.bearing).floor_div(full_turn),
  )
}

// Says of each turn, from -max_turns up, whether it's in the set.
type TurnSet = [Bool; turn_count]

// Returns the turns that a way can be on at `to`, if it was on one of `before` at `from`.
fn Antenna.turns_after(self, before: TurnSet, from: Waypoint, to: Waypoint) -> TurnSet {
  ways = ways_between(from, to)
  (fewest, most) = @turns_facing(to)
  var after = [false; turn_count]
  for turns in -max_turns..max_turns + 1 {
    if not before[turns + max_turns] { continue }
    for next in max(turns + ways.fewest, fewest)..min(turns + ways.most, most) + 1 {
      after[next + max_turns] = true
    }
  }

  after
}

// True if every way goes from one waypoint to the next on the turn that it was on.
fn Antenna.keeps_its_turn(self, from: Waypoint, to: Waypoint) -> Bool {
  ways = ways_between(from, to)
  ways.fewest == 0 and ways.most == 0 and @turns_facing(from) == @turns_facing(to)
}

// Returns the first waypoint after `from` that would be in time on the nearest turn, or else the
// number of waypoints. None before it is in time on any turn.
fn first_chance(speed: Speed, points: [Waypoint], from: Size) -> Size {
  start = points[from]
  for at in from + 1..points.size {
    point = points[at]
    swing = shorter_swing(start.bearing, point.bearing)
    if speed.covers(swing, point.elevation - start.elevation, point.time - start.time) { return at }
  }

  points.size
}

// The waypoint and the turn to take next, and the score of all that's taken from there on.
data Onward { at: Size, turns: Int, score: Score }

const nowhere: Onward = Onward { at: 0, turns: 0, score: empty_score }

// For one waypoint, how the best pursuit goes on after taking it on each turn.
type Onwards = [Onward; turn_count]

// Returns the score of a pursuit that takes a second at this azimuth, and then goes on.
fn Antenna.score_from(self, azimuth: Int, onward: Onward) -> Score {
  Score { size: onward.score.size + 1, slack: min(onward.score.slack, @room(azimuth)) }
}

// Returns the best place to rejoin the satellite after taking a waypoint. A way can fork while the
// antenna is behind, and each fork is rejoined at its first waypoint that's in time.
//
// A slow antenna can be behind for half an hour, so this skips the waypoints before `chance`. It
// stops at the end of each leg, where a way may fork, change its turn or meet a stop.
fn Antenna.best_onward(
  self,
  speed: Speed,
  points: [Waypoint],
  leg_ends: [Size],
  onwards: [Onwards],
  from: Size,
  from_turns: Int,
  chance: Size,
) -> Onward {
  taken = points[from].sample_on(from_turns)
  var best = nowhere, best_swing = 0, behind = [false; turn_count]
  behind[from_turns + max_turns] = true
  var at = from
  while at + 1 < points.size and behind.has(true) {
    behind = @turns_after(behind, points[at], points[at + 1])
    at = max(at + 1, min(chance, leg_ends[at + 1]))
    for turns in -max_turns..max_turns + 1 {
      if not behind[turns + max_turns] { continue }
      sample = points[at].sample_on(turns)
      if not speed.allows(taken, sample) { continue }

      behind[turns + max_turns] = false
      score = @score_from(sample.azimuth, onwards[at][turns + max_turns])
      swing = (sample.azimuth - taken.azimuth).abs()
      if (score, -at, -swing) > (best.score, -best.at, -best_swing) {
        best = Onward { at, turns, score }
        best_swing = swing
      }
    }
  }

  best
}

// A leg is a run of waypoints along which every way keeps its turn. Returns the last waypoint of
// each one's leg.
fn Antenna.leg_ends(self, points: [Waypoint]) -> List<Size> {
  var ends = List.filled(points.size, Size(0))
  for at in reverse 0..points.size {
    goes_on = at + 1 < points.size and @keeps_its_turn(points[at], points[at + 1])
    ends[at] = if goes_on { ends[at + 1] } else { at }
  }

  ends
}

// It works back from the last waypoint, since the best fork depends on what's still to come.
fn Antenna.choose_onwards(self, speed: Speed, points: [Waypoint]) -> List<Onwards> {
  leg_ends = @leg_ends(points)
  var onwards = List.filled(points.size, [nowhere; turn_count])
  for at in reverse 0..points.size {
    (fewest, most) = @turns_facing(points[at])
    chance = first_chance(speed, points, at)
    for turns in fewest..most + 1 {
      onwards[at][turns + max_turns] =
        @best_onward(speed, points, leg_ends, onwards, at, turns, chance)
    }
  }

  onwards
}

fn Antenna.best_start(
  self,
  speed: Speed,
  origin: Sample?,
  points: [Waypoint],
  onwards: [Onwards],
) -> Onward {
  var best = nowhere, best_azimuth = 0
  for at, point in points {
    (fewest, most) = @turns_facing(point)
    for turns in fewest..most + 1 {
      sample = point.sample_on(turns)
      if origin is some(position) and not speed.allows(position, sample) { continue }

      score = @score_from(sample.azimuth, onwards[at][turns + max_turns])
      if (score, -sample.azimuth) > (best.score, -best_azimuth) {
        best = Onward { at, turns, score }
        best_azimuth = sample.azimuth
      }
    }
  }

  best
}

fn Antenna.best_pursuit(self, speed: Speed, origin: Sample?, points: [Waypoint]) -> List<Sample> {
  onwards = @choose_onwards(speed, points)
  var taken = List<Sample>(), next = @best_start(speed, origin, points, onwards)
  while next.score.size > 0 {
    taken.push(points[next.at].sample_on(next.turns))
    next = onwards[next.at][next.turns + max_turns]
  }

  taken
}

// Returns a sample for each second that the antenna takes, which may be none. `origin` is where its
// axes are, and when. Without one, it's taken to be waiting at the first sample.
pub fn Antenna.pursue(self, pass: Pass, speed: Speed, origin: Sample?) -> List<Sample> {
  @best_pursuit(speed, origin, @within_elevation(pass))
}
