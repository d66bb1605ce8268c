// The search for the best track, which takes no account of top speeds.
part of antenna

// For one waypoint, the score of the best run that starts there on each turn.
type Prospects = [Score; turn_count]

fn score_on(prospects: Prospects, turns: Int) -> Score {
  prospects.get(turns + max_turns) else empty_score
}

// There's nothing to swing to after the last waypoint, so the antenna stays on its turn.
const no_swing: Swings = Swings { shorter: 0, fewest: 0, most: 0 }

// Returns the turn that the antenna is on once it has swung. It goes the shorter way, unless
// another has a better prospect.
fn turn_after(turns: Int, swings: Swings, prospects: Prospects) -> Int {
  proved require swings.fewest <= swings.shorter <= swings.most
  claim swings.fewest <= result - turns <= swings.most
  claim result == turns + swings.shorter or -max_turns <= result <= max_turns
  claim every next in -max_turns..max_turns + 1 {
    if swings.fewest <= next - turns <= swings.most {
      score_on(prospects, next) <= score_on(prospects, result)
    }
  }

  var best = turns + swings.shorter
  for next in max(turns + swings.fewest, -max_turns)..min(turns + swings.most, max_turns) + 1 {
    if score_on(prospects, next) > score_on(prospects, best) { best = next }
  }

  best
}

data Start { at: Size, turns: Int, azimuth: Int, score: Score }

// Returns the best start, and for each waypoint and turn, the turn to be on at the next waypoint.
// It works back from the last one, since the best swing depends on what's still to come.
fn Antenna.choose_turns(self, points: [Waypoint]) -> (Start, List<[i8; turn_count]>) {
  claim @is_real_start(points, result.0) and @is_unbeaten_from(points, 0, result.0)
  claim @leads_on_from(points, 0, result.1)
  claim never panics

  var best = Start { at: 0, turns: 0, azimuth: 0, score: empty_score }
  var next_turns = List.filled(points.size, [i8(0); turn_count])
  var later = [empty_score; turn_count]
  for at in reverse 0..points.size {
    invariant @is_real_start(points, best) and @is_unbeaten_from(points, at, best)

    invariant every score in later { score.size <= points.size - at }

    // For the waypoints that are done, `next_turns` leads along the best run from each turn.
    invariant @leads_on_from(points, at, next_turns)
    invariant every turns in -max_turns..max_turns + 1 {
      later[turns + max_turns].pair() == @prospect(points, at, turns)
    }

    point = points[at]
    swings = if at + 1 < points.size { swings_between(point, points[at + 1]) } else { no_swing }
    (fewest_turns, most_turns) = @turns_facing(point)
    var prospects = [empty_score; turn_count]
    for turns in fewest_turns..most_turns + 1 {
      invariant @is_real_start(points, best) and @is_unbeaten_from(points, at + 1, best)
      invariant every score in prospects { score.size <= points.size - at }
      invariant every done in -max_turns..max_turns + 1 {
        prospects[done + max_turns].pair()
          == if done < turns { @prospect(points, at, done) } else { empty_score.pair() }
      }

      invariant every done in fewest_turns..turns {
        @is_unbeaten_by(points, at, done, best)
          and @leads_on(points, at, done, next_turns[at][done + max_turns])
      }

      azimuth = point.azimuth_on(turns)
      next = turn_after(turns, swings, later)
      rest = score_on(later, next)
      prove score_on(later, next).pair() == @prospect(points, at + 1, next)
      proof best_after_is_the_best(self, points, at, turns, max_turns)
      prove rest.pair() == @best_after(points, at, turns, max_turns)
      score = @score_from(azimuth, rest)
      prove score.pair() == @prospect(points, at, turns)
      prospects[turns + max_turns] = score
      next_turns[at][turns + max_turns] = i8(next)
      if (score, -azimuth) >= (best.score, -best.azimuth) {
        best = Start { at, turns, azimuth, score }
      }
    }

    later = prospects
  }

  (best, next_turns)
}

// Returns the longest run of the waypoints that the antenna can follow without meeting a stop.
fn Antenna.best_run(self, points: [Waypoint]) -> List<Sample> {
  claim any from in 0..points.size + 1 { @is_run(result, points, from) }
  claim every other: List<Sample> {
    every from in 0..points.size + 1 {
      if @is_run(other, points, from) { @rank(other) <= @rank(result) }
    }
  }

  (start, next_turns) = @choose_turns(points)
  var run = List<Sample>(), turns = start.turns
  run.reserve(start.score.size)
  for at in start.at..start.at + start.score.size {
    invariant run.size == at - start.at and @is_run(run, points, start.at)
    invariant @prospect(points, at, turns).0 == start.score.size - run.size
    invariant @prospect(points, at, turns).1 >= start.score.slack

    // The part that's done is as far from the stops as the start's score promised.
    invariant every sample in run { @room(sample.azimuth) >= start.score.slack }
    invariant if run.is_empty() { turns == start.turns } else { run[0].azimuth == start.azimuth }

    invariant if run.size > 0 and run.size < start.score.size {
      points[at - 1].can_swing(
        points[at],
        points[at].bearing + turns * full_turn - run[run.size - 1].azimuth,
      )
    }

    run.push(points[at].sample_on(turns))
    turns = next_turns[at][turns + max_turns]
  }

  proof slack_is_at_least(self, run, start.score.slack)
  prove every other: List<Sample> {
    every from in 0..points.size + 1 {
      if @is_run(other, points, from) { @rank(other) <= @rank(run) }
    }
  } by {
    no_run_beats_the_start(self, other, points, from, start)
  }

  run
}

// Returns the best track, which may be empty. It carries on after a time when the satellite is too
// high or too low, but not after a stop in azimuth, since it would have to unwind.
pub fn Antenna.follow(self, pass: Pass) -> List<Sample> {
  claim @is_best_track(result, pass)
  claim @loses_nothing_to_the_cable(result, pass)

  points = @within_elevation(pass)
  track = @best_run(points)

  prove every other: List<Sample> {
    if @is_track(other, pass) { @rank(other) <= @rank(track) }
  } by {
    track_is_run(self, other, pass, points)
  }

  prove every azimuths: List<Int> {
    if @can_turn_along(azimuths, pass) { track.size >= points.size }
  } by {
    turning_along_is_a_run(self, azimuths, pass, points)
  }

  track
}
