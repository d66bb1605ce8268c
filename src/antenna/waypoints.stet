// What both searches share: a pass as the axis meets it, the turns of the cable, and scores.
part of antenna

type Turned = Int where -max_pass_seconds * half_turn <= it <= max_pass_seconds * half_turn

// Where the satellite is at one second, and how far it has gone clockwise since it rose.
data Waypoint {
  time: Time,
  bearing: Bearing,  // from the axis's zero, so that the stops are met where they really are
  elevation: Elevation,
  least_turned: Turned,
  most_turned: Turned,
}

// Returns how far it is clockwise, the shorter way. An exact half turn counts as anticlockwise.
fn shorter_swing(from: Bearing, to: Bearing) -> Int {
  change = to - from
  if change >= half_turn {
    change - full_turn
  } else if change < -half_turn {
    change + full_turn
  } else {
    change
  }
}

fn waypoints_of(sightings: [Sighting], mount: Mount) -> List<Waypoint> {
  require sightings.size <= max_pass_seconds + 1
  claim result.size == sightings.size
    and every at, point in result { point.is_for(sightings, mount, at) }

  var points = List<Waypoint>(), least_turned = 0, most_turned = 0
  points.reserve(sightings.size)
  for at, sighting in sightings {
    invariant (least_turned, most_turned) == turned_by(sightings, at - 1)
    invariant -max(at - 1, 0) * half_turn
      <= least_turned
      <= most_turned
      <= max(at - 1, 0) * half_turn

    Sighting { time, bearing, elevation } = sighting
    swing = if at == 0 { 0 } else { shorter_swing(sightings[at - 1].bearing, bearing) }
    least_turned += swing
    most_turned += if swing == -half_turn { half_turn } else { swing }
    points.push(Waypoint {
      time,
      bearing: mount.on_axis(bearing),
      elevation,
      least_turned,
      most_turned,
    })
  }

  points
}

fn Antenna.within_elevation(self, pass: Pass) -> List<Waypoint> {
  claim @is_within_elevation(result, pass)

  waypoints_of(pass.sightings, @mount)
    .filter(point => @min_elevation <= point.elevation <= @max_elevation)
}

// The turns of the cable that any antenna has, from -max_turns to max_turns.
const turn_count = 2 * max_turns + 1

fn Waypoint.azimuth_on(self, turns: Int) -> Int { @bearing + turns * full_turn }

fn Waypoint.sample_on(self, turns: Int) -> Sample {
  Sample { time: @time, azimuth: @azimuth_on(turns), elevation: @elevation }
}

// Returns the fewest and the most turns on which the antenna can face a waypoint.
fn Antenna.turns_facing(self, point: Waypoint) -> (Int, Int) {
  claim -max_turns <= result.0 <= max_turns + 1 and -max_turns - 1 <= result.1 <= max_turns
  claim every turns: Int {
    (result.0 <= turns <= result.1)
      == (@min_azimuth <= point.bearing + turns * full_turn <= @max_azimuth)
  }

  (
    (@min_azimuth - point.bearing).ceil_div(full_turn),
    (@max_azimuth - point.bearing).floor_div(full_turn),
  )
}

// The swings that can take the antenna from one waypoint to the next, as the turns that each adds
// to the cable.
data Swings { shorter: Int, fewest: Int, most: Int }

// There's a choice after an exact half turn, as when a satellite crosses overhead, or if it went
// further round than that while it was too high or too low.
fn swings_between(from: Waypoint, to: Waypoint) -> Swings {
  claim result.fewest <= result.shorter <= result.most and -1 <= result.shorter <= 1
  claim every added: Int {
    (result.fewest <= added <= result.most)
      == from.can_swing(to, to.bearing - from.bearing + added * full_turn)
  }

  change = to.bearing - from.bearing
  Swings {
    shorter: (shorter_swing(from.bearing, to.bearing) - change) / full_turn,
    fewest: (min(-half_turn, to.least_turned - from.least_turned) - change).ceil_div(full_turn),
    most: (max(half_turn, to.most_turned - from.most_turned) - change).floor_div(full_turn),
  }
}

// Returns how far an azimuth is from the nearer stop, which is negative if it's past one.
fn Antenna.room(self, azimuth: Int) -> Int { min(azimuth - @min_azimuth, @max_azimuth - azimuth) }

// More seconds are better, and then more room at the nearest approach to a stop.
data Score { size: Size, slack: Int }

Score is Ordered

const empty_score: Score = Score { size: 0, slack: max_turns * full_turn }

// Returns the score of taking a second at this azimuth, and then the seconds that `rest` is for.
fn Antenna.score_from(self, azimuth: Int, rest: Score) -> Score {
  Score { size: rest.size + 1, slack: min(rest.slack, @room(azimuth)) }
}
