// Why the search in antenna.stet finds the best track.
part of antenna

spec fn are_bearings(samples: [Sample]) -> Bool {
  every sample in samples { 0 <= sample.azimuth < full_turn }
}

// True if `run` follows consecutive samples, beginning at `from`, without meeting a stop.
spec fn Antenna.is_run(self, run: [Sample], samples: [Sample], from: Int) -> Bool {
  0 <= from <= samples.size - run.size
    and every at, sample in run {
      sample.time == samples[from + at].time
        and sample.elevation == samples[from + at].elevation
        and sample.azimuth.floor_mod(full_turn) == samples[from + at].azimuth
        and @min_azimuth <= sample.azimuth <= @max_azimuth
    }
    and every at in 1..run.size { (run[at].azimuth - run[at - 1].azimuth).abs() <= half_turn }
}

spec fn Score.pair(self) -> (Int, Int) { (@size, @slack) }

// Returns the size and the slack of a run that stands at `azimuth`, and goes on as `rest` does.
spec fn Antenna.extended(self, azimuth: Int, rest: (Int, Int)) -> (Int, Int) {
  (rest.0 + 1, min(rest.1, min(azimuth - @min_azimuth, @max_azimuth - azimuth)))
}

spec fn Antenna.can_stand(self, samples: [Sample], at: Int, turns: Int) -> Bool {
  0 <= at < samples.size and @min_azimuth <= samples[at].azimuth + turns * full_turn <= @max_azimuth
}

// Returns the size and the slack of the best run that begins at this sample, on this turn.
spec fn Antenna.prospect(self, samples: [Sample], at: Int, turns: Int) -> (Int, Int) {
  decreases max(samples.size - at, 0)
  claim 0 <= result.0 <= max(samples.size - at, 0) and result.1 <= max_turns * full_turn
  claim (result.0 > 0) == @can_stand(samples, at, turns)
  claim result.0 > 0 or result.1 == max_turns * full_turn

  if not @can_stand(samples, at, turns) { return (0, max_turns * full_turn) }

  change = if at + 1 < samples.size { samples[at + 1].azimuth - samples[at].azimuth } else { 0 }
  lower = turns + if change >= half_turn { -1 } else if change < -half_turn { 1 } else { 0 }
  by_lower = @prospect(samples, at + 1, lower)
  by_higher = @prospect(samples, at + 1, lower + 1)
  rest = if change.abs() == half_turn and by_higher > by_lower { by_higher } else { by_lower }
  @extended(samples[at].azimuth + turns * full_turn, rest)
}

// True if the best run from this sample and turn goes on to the next sample on turn `next`.
spec fn Antenna.leads_on(self, samples: [Sample], at: Int, turns: Int, next: Int) -> Bool {
  if @can_stand(samples, at, turns) {
    azimuth = samples[at].azimuth + turns * full_turn
    @prospect(samples, at, turns) == @extended(azimuth, @prospect(samples, at + 1, next))
      and (at + 1 == samples.size
        or (samples[at + 1].azimuth + next * full_turn - azimuth).abs() <= half_turn)
  } else {
    true
  }
}

spec fn Antenna.leads_on_from(
  self,
  samples: [Sample],
  from: Int,
  next_turns: [[i8; turn_count]],
) -> Bool {
  from >= 0 and next_turns.size == samples.size and every at in from..samples.size {
    every turns in -max_turns..max_turns + 1 {
      @leads_on(samples, at, turns, next_turns[at][turns + max_turns])
    }
  }
}

spec fn Antenna.is_real_start(self, samples: [Sample], start: Start) -> Bool {
  if start.score.size == 0 {
    start.at == 0 and start.azimuth == 0 and start.score.slack == max_turns * full_turn
  } else {
    start.at < samples.size
      and start.azimuth == samples[start.at].azimuth + start.turns * full_turn
      and start.score.pair() == @prospect(samples, start.at, start.turns)
  }
}

spec fn Start.rank(self) -> (Int, Int, Int) { (@score.size, @score.slack, -@azimuth) }

spec fn Antenna.is_unbeaten_by(self, samples: [Sample], at: Int, turns: Int, start: Start) -> Bool {
  prospect = @prospect(samples, at, turns)
  not @can_stand(samples, at, turns)
    or (prospect.0, prospect.1, -samples[at].azimuth - turns * full_turn) <= start.rank()
}

spec fn Antenna.is_unbeaten_from(self, samples: [Sample], from: Int, start: Start) -> Bool {
  every at in from..samples.size {
    every turns in -max_turns..max_turns + 1 { @is_unbeaten_by(samples, at, turns, start) }
  }
}

proof fn slack_is_at_least(antenna: Antenna, track: [Sample], slack: Int) {
  require slack <= max_turns * full_turn
  require every sample in track {
    antenna.min_azimuth + slack <= sample.azimuth <= antenna.max_azimuth - slack
  }

  claim antenna.slack(track) >= slack

  if track.size > 0 { slack_is_at_least(antenna, track[1..], slack) }
}

proof fn no_run_beats_its_prospect(antenna: Antenna, run: [Sample], samples: [Sample], from: Int) {
  require run.size > 0, antenna.is_run(run, samples, from)
  claim (run.size, antenna.slack(run))
    <= antenna.prospect(samples, from, run[0].azimuth.floor_div(full_turn))

  if run.size > 1 {
    no_run_beats_its_prospect(antenna, run[1..], samples, from + 1)
  }
}

proof fn no_run_beats_the_start(
  antenna: Antenna,
  run: [Sample],
  samples: [Sample],
  from: Int,
  start: Start,
) {
  require antenna.is_real_start(samples, start), antenna.is_unbeaten_from(samples, 0, start)
  claim if antenna.is_run(run, samples, from) { antenna.rank(run) <= start.rank() }

  if run.size > 0 and antenna.is_run(run, samples, from) {
    no_run_beats_its_prospect(antenna, run, samples, from)
  }
}

// True if `samples` are just those of the pass that are within the elevation limits, in order.
spec fn Antenna.is_within_elevation(self, samples: [Sample], pass: Pass) -> Bool {
  are_bearings(samples)
    and is_in_time_order(samples)
    and every sample in samples {
      @can_tilt_to(sample.elevation) and pass.is_aimed_at_by(sample)
    }
    and every sample in pass.samples {
      if @can_tilt_to(sample.elevation) { samples.has(sample) }
    }
}

// Returns where the sample with this time is.
spec fn position_of(samples: [Sample], time: Int) -> Int {
  samples.find_where(sample => sample.time == time) else 0
}

proof fn track_is_run(antenna: Antenna, track: [Sample], pass: Pass, samples: [Sample]) {
  require antenna.is_within_elevation(samples, pass), antenna.is_track(track, pass)
  claim any from in 0..samples.size + 1 { antenna.is_run(track, samples, from) }

  // A track skips only what's outside the elevation limits, so it keeps step with the samples.
  if track.size > 0 {
    from = position_of(samples, track[0].time)
    prove every at in 0..track.size {
      0 <= from + at < samples.size and samples[from + at].time == track[at].time
    }
  }
}
