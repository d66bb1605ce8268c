// An antenna's rotation limits, and how it follows a pass within them.
import ./passes { Pass }
import ./units { Azimuth, Elevation, Sample, WrittenAngle, full_turn, half_turn, is_in_time_order }

// An azimuth range of over a full turn can reach some bearings in more than one way, and one of
// less can't reach them all.
pub data Antenna {
  min_azimuth: Azimuth,
  max_azimuth: Azimuth,
  min_elevation: Elevation,
  max_elevation: Elevation,
} where min_azimuth <= max_azimuth and min_elevation <= max_elevation

pub data WrittenLimits {
  azimuth: (WrittenAngle, WrittenAngle),
  elevation: (WrittenAngle, WrittenAngle),
}

pub Antenna is StandIn {
  fn stand_in(self) -> WrittenLimits {
    WrittenLimits {
      azimuth: (WrittenAngle.units(@min_azimuth), WrittenAngle.units(@max_azimuth)),
      elevation: (WrittenAngle.units(@min_elevation), WrittenAngle.units(@max_elevation)),
    }
  }

  rejection = "must have [min, max] for azimuth, within ±1080, and for elevation, within ±90"

  fn from_stand_in(take limits: WrittenLimits) -> Antenna? {
    WrittenLimits { azimuth, elevation } = limits
    if azimuth.0 > azimuth.1 or elevation.0 > elevation.1 { return none }
    Antenna {
      min_azimuth: try Azimuth.of(azimuth.0.units),
      max_azimuth: try Azimuth.of(azimuth.1.units),
      min_elevation: try Elevation.of(elevation.0.units),
      max_elevation: try Elevation.of(elevation.1.units),
    }
  }
}

pub spec fn Antenna.can_reach(self, sample: Sample) -> Bool {
  @min_azimuth <= sample.azimuth <= @max_azimuth
    and @min_elevation <= sample.elevation <= @max_elevation
}

// Returns the azimuths of an antenna with no stops, which always turns the shorter way.
fn unwrapped_path(samples: [Sample]) -> List<Int> {
  claim result.size == samples.size
  claim every at, sample in samples { (result[at] - sample.azimuth) % full_turn == 0 }
  claim every at in 1..result.size { (result[at] - result[at - 1]).abs() <= half_turn }

  var path = List<Int>()
  for sample in samples {
    previous = path.last() else sample.azimuth
    path.push(previous + (sample.azimuth - previous + half_turn).floor_mod(full_turn) - half_turn)
  }

  path
}

// The part `from..to` of a path, with `turns` whole turns added to each azimuth.
data Stretch { from: Size, to: Size, turns: Int } where from <= to

fn Stretch.size(self) -> Size { @to - @from }

spec fn Antenna.fits(self, path: [Int], from: Int, to: Int, turns: Int) -> Bool {
  0 <= from <= to <= path.size
    and every at in from..to { @min_azimuth <= path[at] + turns * full_turn <= @max_azimuth }
}

fn Antenna.longest_stretch(self, path: [Int], turns: Int) -> Stretch {
  claim result.turns == turns and @fits(path, result.from, result.to, turns)
  claim if @fits(path, 0, path.size, turns) { result.size() == path.size }

  var longest = Stretch { from: 0, to: 0, turns }, from: Size = 0
  for at, azimuth in path {
    invariant @fits(path, from, at, turns) and longest.to <= at

    if not (@min_azimuth <= azimuth + turns * full_turn <= @max_azimuth) {
      from = at + 1
    } else if at + 1 - from > longest.size() {
      longest = Stretch { from, to: at + 1, turns }
    }
  }

  longest
}

// Returns how near the stretch comes to a stop, or none if it's empty.
fn Antenna.slack(self, path: [Int], stretch: Stretch) -> Int? {
  part = path[stretch.from..stretch.to]
  shift = stretch.turns * full_turn
  min((try part.min()) + shift - @min_azimuth, @max_azimuth - (try part.max()) - shift)
}

// Chooses the starting turn that follows the path for longest, and of those, the one that stays
// furthest from the stops. Returns none if no turn reaches any of it.
fn Antenna.best_stretch(self, path: [Int]) -> Stretch? {
  claim if result is some(best) {
    best.size() > 0 and @fits(path, best.from, best.to, best.turns)
  }

  claim every turns: Int {
    if path.size > 0 and @fits(path, 0, path.size, turns) {
      result is some(best) and best.size() == path.size
    }
  }

  fewest_turns = (@min_azimuth - try path.max()).floor_div(full_turn)
  most_turns = (@max_azimuth - try path.min()).floor_div(full_turn)
  var best: Stretch? = none, best_score = (0, 0)
  for turns in fewest_turns..most_turns + 1 {
    invariant if best is some(found) {
      found.size() == best_score.0 > 0 and @fits(path, found.from, found.to, found.turns)
    } else {
      best_score.0 == 0
    }

    stretch = @longest_stretch(path, turns)
    slack = @slack(path, stretch) else continue
    if (Int(stretch.size()), slack) > best_score {
      best = stretch
      best_score = (stretch.size(), slack)
    }
  }

  best
}

fn Antenna.within_elevation(self, pass: Pass) -> List<Sample> {
  pass.samples.filter(sample => @min_elevation <= sample.elevation <= @max_elevation)
}

// Returns a sample for each second at which the antenna is aimed at the satellite, which may be
// none. It carries on after a time when the satellite is too high or too low, but not after a stop
// in azimuth, since it would have to unwind.
pub fn Antenna.follow(self, pass: Pass) -> List<Sample> {
  claim every sample in result { @can_reach(sample) and pass.is_aimed_at_by(sample) }
  claim is_in_time_order(result)
  claim every at in 1..result.size {
    (result[at].azimuth - result[at - 1].azimuth).abs() <= half_turn
  }

  // If any starting turn fits, nothing is left out for the cable's sake.
  claim every turns: Int {
    if @fits(unwrapped_path(@within_elevation(pass)), 0, @within_elevation(pass).size, turns) {
      result.size
        == pass.samples.count(sample => @min_elevation <= sample.elevation <= @max_elevation)
    }
  }

  samples = @within_elevation(pass)
  path = unwrapped_path(samples)
  stretch = @best_stretch(path) else return []
  List.filled_by(stretch.size(), at => Sample {
    ..samples[stretch.from + at],
    azimuth: path[stretch.from + at] + stretch.turns * full_turn,
  })
}
