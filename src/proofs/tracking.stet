// Why the search in antenna/tracking.stet finds the best track.
part of antenna

spec fn Waypoint.is_for(self, sightings: [Sighting], mount: Mount, at: Int) -> Bool {
  0 <= at < sightings.size
    and (@time, mount.bearing_at(@bearing), @elevation)
      == (sightings[at].time, sightings[at].bearing, sightings[at].elevation)
    and (@least_turned, @most_turned) == turned_by(sightings, at)
}

spec fn Waypoint.can_swing(self, to: Waypoint, swing: Int) -> Bool {
  min(-half_turn, to.least_turned - @least_turned)
    <= swing
    <= max(half_turn, to.most_turned - @most_turned)
}

// True if `run` follows consecutive waypoints, beginning at `from`, without meeting a stop.
spec fn Antenna.is_run(self, run: [Sample], points: [Waypoint], from: Int) -> Bool {
  0 <= from <= points.size - run.size
    and every at, sample in run {
      sample.time == points[from + at].time
        and sample.elevation == points[from + at].elevation
        and sample.azimuth.floor_mod(full_turn) == points[from + at].bearing
        and @min_azimuth <= sample.azimuth <= @max_azimuth
    }
    and every at in 1..run.size {
      points[from + at - 1].can_swing(points[from + at], run[at].azimuth - run[at - 1].azimuth)
    }
}

spec fn Score.pair(self) -> (Int, Int) { (@size, @slack) }

// Returns the size and the slack of a run that stands at `azimuth`, and goes on as `rest` does.
spec fn Antenna.extended(self, azimuth: Int, rest: (Int, Int)) -> (Int, Int) {
  (rest.0 + 1, min(rest.1, min(azimuth - @min_azimuth, @max_azimuth - azimuth)))
}

spec fn Antenna.can_stand(self, points: [Waypoint], at: Int, turns: Int) -> Bool {
  0 <= at < points.size and @min_azimuth <= points[at].bearing + turns * full_turn <= @max_azimuth
}

// Returns the size and the slack of the best run that begins at this waypoint, on this turn.
spec fn Antenna.prospect(self, points: [Waypoint], at: Int, turns: Int) -> (Int, Int) {
  decreases (max(points.size - at, 0), turn_count + 1)
  claim 0 <= result.0 <= max(points.size - at, 0) and result.1 <= max_turns * full_turn
  claim (result.0 > 0) == @can_stand(points, at, turns)
  claim result.0 > 0 or result.1 == max_turns * full_turn

  if not @can_stand(points, at, turns) { return (0, max_turns * full_turn) }

  @extended(points[at].bearing + turns * full_turn, @best_after(points, at, turns, max_turns))
}

spec fn can_go_on(points: [Waypoint], at: Int, turns: Int, next: Int) -> Bool {
  0 <= at < points.size - 1
    and points[at].can_swing(
      points[at + 1],
      points[at + 1].bearing - points[at].bearing + (next - turns) * full_turn,
    )
}

// Returns the best prospect that can be swung to at the next waypoint, on any turn up to `last`.
spec fn Antenna.best_after(self, points: [Waypoint], at: Int, turns: Int, last: Int) -> (Int, Int) {
  decreases (max(points.size - at, 0), max(last + max_turns + 1, 0))
  claim 0 <= result.0 <= max(points.size - at - 1, 0) and result.1 <= max_turns * full_turn
  claim result.0 > 0 or result.1 == max_turns * full_turn

  if last < -max_turns { return (0, max_turns * full_turn) }
  lower = @best_after(points, at, turns, last - 1)
  if can_go_on(points, at, turns, last) and @prospect(points, at + 1, last) > lower {
    @prospect(points, at + 1, last)
  } else {
    lower
  }
}

proof fn best_after_is_the_best(
  antenna: Antenna,
  points: [Waypoint],
  at: Int,
  turns: Int,
  last: Int,
) {
  decreases max(last + max_turns + 1, 0)

  spec best = antenna.best_after(points, at, turns, last)
  claim every next in -max_turns..last + 1 {
    if can_go_on(points, at, turns, next) { antenna.prospect(points, at + 1, next) <= best }
  }

  claim best.0 == 0 or any next in -max_turns..last + 1 {
    can_go_on(points, at, turns, next) and antenna.prospect(points, at + 1, next) == best
  }

  if last >= -max_turns { best_after_is_the_best(antenna, points, at, turns, last - 1) }
}

// True if the best run from this waypoint and turn goes on to the next waypoint on turn `next`.
spec fn Antenna.leads_on(self, points: [Waypoint], at: Int, turns: Int, next: Int) -> Bool {
  if @can_stand(points, at, turns) {
    azimuth = points[at].bearing + turns * full_turn
    @prospect(points, at, turns) == @extended(azimuth, @prospect(points, at + 1, next))
      and (at + 1 == points.size or can_go_on(points, at, turns, next))
  } else {
    true
  }
}

spec fn Antenna.leads_on_from(
  self,
  points: [Waypoint],
  from: Int,
  next_turns: [[i8; turn_count]],
) -> Bool {
  from >= 0 and next_turns.size == points.size and every at in from..points.size {
    every turns in -max_turns..max_turns + 1 {
      @leads_on(points, at, turns, next_turns[at][turns + max_turns])
    }
  }
}

spec fn Antenna.is_real_start(self, points: [Waypoint], start: Start) -> Bool {
  if start.score.size == 0 {
    start.at == 0 and start.azimuth == 0 and start.score.slack == max_turns * full_turn
  } else {
    start.at < points.size
      and start.azimuth == points[start.at].bearing + start.turns * full_turn
      and start.score.pair() == @prospect(points, start.at, start.turns)
  }
}

spec fn Start.rank(self) -> (Int, Int, Int) { (@score.size, @score.slack, -@azimuth) }

spec fn Antenna.is_unbeaten_by(
  self,
  points: [Waypoint],
  at: Int,
  turns: Int,
  start: Start,
) -> Bool {
  prospect = @prospect(points, at, turns)
  not @can_stand(points, at, turns)
    or (prospect.0, prospect.1, -points[at].bearing - turns * full_turn) <= start.rank()
}

spec fn Antenna.is_unbeaten_from(self, points: [Waypoint], from: Int, start: Start) -> Bool {
  every at in from..points.size {
    every turns in -max_turns..max_turns + 1 { @is_unbeaten_by(points, at, turns, start) }
  }
}

proof fn slack_is_at_least(antenna: Antenna, track: [Sample], slack: Int) {
  require slack <= max_turns * full_turn
  require every sample in track {
    antenna.min_azimuth + slack <= sample.azimuth <= antenna.max_azimuth - slack
  }

  claim antenna.slack(track) >= slack

  if track.size > 0 { slack_is_at_least(antenna, track[1..], slack) }
}

proof fn no_run_beats_its_prospect(antenna: Antenna, run: [Sample], points: [Waypoint], from: Int) {
  require run.size > 0, antenna.is_run(run, points, from)
  claim (run.size, antenna.slack(run))
    <= antenna.prospect(points, from, run[0].azimuth.floor_div(full_turn))

  best_after_is_the_best(antenna, points, from, run[0].azimuth.floor_div(full_turn), max_turns)
  if run.size > 1 {
    no_run_beats_its_prospect(antenna, run[1..], points, from + 1)
  }
}

proof fn no_run_beats_the_start(
  antenna: Antenna,
  run: [Sample],
  points: [Waypoint],
  from: Int,
  start: Start,
) {
  require antenna.is_real_start(points, start), antenna.is_unbeaten_from(points, 0, start)
  claim if antenna.is_run(run, points, from) { antenna.rank(run) <= start.rank() }

  if run.size > 0 and antenna.is_run(run, points, from) {
    no_run_beats_its_prospect(antenna, run, points, from)
  }
}

// True if `points` are just those of the pass that are within the elevation limits, in order.
spec fn Antenna.is_within_elevation(self, points: [Waypoint], pass: Pass) -> Bool {
  (every j in 0..points.size {
    every i in 0..j { points[i].time < points[j].time }
  })
    and every point in points {
      @can_tilt_to(point.elevation) and point.is_for(pass.sightings, @mount, point.time - pass.rise)
    }
    and every sighting in pass.sightings {
      if @can_tilt_to(sighting.elevation) {
        any point in points { point.time == sighting.time }
      }
    }
}

// Returns where the waypoint with this time is.
spec fn position_of(points: [Waypoint], time: Int) -> Int {
  points.find_where(point => point.time == time) else 0
}

proof fn track_is_run(antenna: Antenna, track: [Sample], pass: Pass, points: [Waypoint]) {
  require antenna.is_within_elevation(points, pass), antenna.is_track(track, pass)
  claim any from in 0..points.size + 1 { antenna.is_run(track, points, from) }

  // A track skips only what's outside the elevation limits, so it keeps step with the waypoints.
  if track.size > 0 {
    from = position_of(points, track[0].time)
    prove every at in 0..track.size {
      0 <= from + at < points.size and points[from + at].time == track[at].time
    }
  }
}

proof fn turning_along_keeps_pace(
  antenna: Antenna,
  azimuths: [Int],
  pass: Pass,
  from: Int,
  to: Int,
) {
  require antenna.can_turn_along(azimuths, pass), 0 <= from <= to < azimuths.size
  decreases to
  claim turned_by(pass.sightings, to).0 - turned_by(pass.sightings, from).0
    <= azimuths[to] - azimuths[from]
    <= turned_by(pass.sightings, to).1 - turned_by(pass.sightings, from).1

  if to > from {
    turning_along_keeps_pace(antenna, azimuths, pass, from, to - 1)
  }
}

proof fn turning_along_is_a_run(antenna: Antenna, azimuths: [Int], pass: Pass, points: [Waypoint]) {
  require antenna.is_within_elevation(points, pass), antenna.can_turn_along(azimuths, pass)
  claim any run: List<Sample> { run.size == points.size and antenna.is_run(run, points, 0) }

  run = points.map(point => Sample {
    time: point.time,
    azimuth: azimuths[point.time - pass.rise],
    elevation: point.elevation,
  })

  prove every at in 1..points.size {
    points[at - 1].can_swing(points[at], run[at].azimuth - run[at - 1].azimuth)
  } by {
    turning_along_keeps_pace(
      antenna,
      azimuths,
      pass,
      points[at - 1].time - pass.rise,
      points[at].time - pass.rise,
    )
  }

  // So the azimuths at the waypoints are the run that's claimed.
  prove antenna.is_run(run, points, 0)
}
