// The search for the best pursuit, for an antenna whose top speeds a pass may outrun.
part of antenna

// Says of each turn, from -max_turns up, whether it's in the set.
type TurnSet = [Bool; turn_count]

// Returns the turns that a way can be on at `to`, if it was on one of `before` at `from`.
fn Antenna.turns_after(self, before: TurnSet, from: Waypoint, to: Waypoint) -> TurnSet {
  claim every next in -max_turns..max_turns + 1 {
    result[next + max_turns] == @leads_to(before, max_turns + 1, from, to, next)
  }

  claim never panics

  swings = swings_between(from, to)
  (fewest, most) = @turns_facing(to)
  var after = [false; turn_count]
  for turns in -max_turns..max_turns + 1 {
    if not before[turns + max_turns] { continue }
    for next in max(turns + swings.fewest, fewest)..min(turns + swings.most, most) + 1 {
      after[next + max_turns] = true
    }
  }

  after
}

// True if every way goes from one waypoint to the next on the turn that it was on.
fn Antenna.keeps_its_turn(self, from: Waypoint, to: Waypoint) -> Bool {
  swings = swings_between(from, to)
  swings.fewest == 0 and swings.most == 0 and @turns_facing(from) == @turns_facing(to)
}

// Returns the first waypoint after `from` that would be in time on the nearest turn, or else the
// number of waypoints. None before it is in time on any turn.
fn first_chance(speed: Speed, points: [Waypoint], from: Size) -> Size {
  proved require from < points.size
  claim from < result <= points.size
  claim every at in from + 1..result { not could_be_in_time(speed, points[from], points[at]) }
  claim never panics

  start = points[from]
  for at in from + 1..points.size {
    point = points[at]
    swing = shorter_swing(start.bearing, point.bearing)
    if speed.covers(swing, point.elevation - start.elevation, point.time - start.time) { return at }
  }

  points.size
}

// The waypoint and the turn to take next, and the score of all that's taken from there on.
data Onward { at: Size, turns: Int, score: Score }

const nowhere: Onward = Onward { at: 0, turns: 0, score: empty_score }

// For one waypoint, how the best pursuit goes on after taking it on each turn.
type Onwards = [Onward; turn_count]

// Returns the best place to rejoin the satellite after taking a waypoint. A way can fork while the
// antenna is behind, and each fork is rejoined at its first waypoint that's in time.
//
// A slow antenna can be behind for half an hour, so this skips the waypoints before `chance`. It
// stops at the end of each leg, where a way may fork, change its turn or meet a stop.
fn Antenna.best_onward(
  self,
  speed: Speed,
  points: [Waypoint],
  leg_ends: [Size],
  onwards: [Onwards],
  from: Size,
  from_turns: Int,
  chance: Size,
) -> Onward {
  proved require @can_stand(points, from, from_turns)
    and onwards.size == points.size
    and are_small(onwards)
  proved require @are_leg_ends(points, leg_ends)
  proved require chance <= points.size
    and every at in from + 1..chance { not could_be_in_time(speed, points[from], points[at]) }
  spec chase = Chase { antenna: self, speed, from, turns: from_turns }
  claim chase.is_best(points, onwards, result)
  claim result.score.size < points.size - from
  claim never panics

  prove chase.has_no_chance_before(points, chance)
  taken = points[from].sample_on(from_turns)
  var best = nowhere, best_swing = 0, behind = [false; turn_count]
  behind[from_turns + max_turns] = true
  var at = from
  while at + 1 < points.size and behind.has(true) {
    decreases points.size - at
    invariant every turns in -max_turns..max_turns + 1 {
      behind[turns + max_turns] == chase.is_behind(points, at, turns)
    }

    invariant chase.can_choose(points, onwards, best)

    // No place to rejoin so far, even among those that were skipped, is better than `best`.
    invariant chase.is_unbeaten_before(points, onwards, at + 1, best)

    spec next = at + 1
    behind = @turns_after(behind, points[at], points[at + 1])
    at = max(at + 1, min(chance, leg_ends[at + 1]))
    proof skipping_changes_nothing(chase, points, next, at)
    for turns in -max_turns..max_turns + 1 {
      invariant every other in -max_turns..max_turns + 1 {
        behind[other + max_turns]
          == if other < turns {
            chase.is_behind(points, at, other)
          } else {
            chase.arrives(points, at, other)
          }
      }

      invariant chase.is_unbeaten_before(points, onwards, at, best)
      invariant every done in -max_turns..turns {
        chase.is_unbeaten_at(points, onwards, at, done, best)
      }

      if not behind[turns + max_turns] { continue }
      sample = points[at].sample_on(turns)
      prove speed.is_in_time(taken, sample) == chase.is_in_time(points, at, turns)
      if not speed.allows(taken, sample) { continue }

      behind[turns + max_turns] = false
      score = @score_from(sample.azimuth, onwards[at][turns + max_turns].score)
      swing = (sample.azimuth - taken.azimuth).abs()
      if (score, -at, -swing) > (best.score, -best.at, -best_swing) {
        best = Onward { at, turns, score }
        best_swing = swing
      }
    }
  }

  prove every later in at + 1..points.size {
    every turns in -max_turns..max_turns + 1 { not chase.arrives(points, later, turns) }
  } by {
    nothing_arrives_later(chase, points, at, later)
  }

  best
}

// A leg is a stretch of waypoints along which every way keeps its turn. Returns the last waypoint
// of each one's leg.
fn Antenna.leg_ends(self, points: [Waypoint]) -> List<Size> {
  claim @are_leg_ends(points, result)
  claim never panics

  var ends = List.filled(points.size, Size(0))
  for at in reverse 0..points.size {
    goes_on = at + 1 < points.size and @keeps_its_turn(points[at], points[at + 1])
    prove if goes_on { @keeps_turns_at(points, at) }
    ends[at] = if goes_on { ends[at + 1] } else { at }
  }

  ends
}

// It works back from the last waypoint, since the best fork depends on what's still to come.
fn Antenna.choose_onwards(self, speed: Speed, points: [Waypoint]) -> List<Onwards> {
  claim @are_chosen_from(speed, points, result, 0) and are_small(result)
  claim never panics

  leg_ends = @leg_ends(points)
  var onwards = List.filled(points.size, [nowhere; turn_count])
  for at in reverse 0..points.size {
    invariant @are_chosen_from(speed, points, onwards, at) and are_small(onwards)

    (fewest, most) = @turns_facing(points[at])
    chance = first_chance(speed, points, at)
    var row = [nowhere; turn_count]
    for turns in fewest..most + 1 {
      invariant every done in fewest..turns {
        Chase { antenna: self, speed, from: at, turns: done }.is_best(
          points,
          onwards,
          row[done + max_turns],
        )
      }

      row[turns + max_turns] = @best_onward(speed, points, leg_ends, onwards, at, turns, chance)
    }

    spec before = onwards
    onwards[at] = row
    prove every from in at..points.size {
      every turns in -max_turns..max_turns + 1 { @is_chosen(speed, points, onwards, from, turns) }
    } by {
      if @can_stand(points, from, turns) {
        prove from == at or @is_chosen(speed, points, before, from, turns)
        later_choices_stand(self, speed, points, before, onwards, from, turns)
      }
    }
  }

  onwards
}

fn Antenna.best_start(
  self,
  speed: Speed,
  origin: Sample?,
  points: [Waypoint],
  onwards: [Onwards],
) -> Onward {
  proved require onwards.size == points.size and are_small(onwards)
  claim @can_begin_with(speed, origin, points, onwards, result)
  claim @has_no_better_start(speed, origin, points, onwards, points.size, result)
  claim never panics

  var best = nowhere, best_azimuth = 0
  for at, point in points {
    (fewest, most) = @turns_facing(point)
    for turns in fewest..most + 1 {
      invariant @can_begin_with(speed, origin, points, onwards, best) and best.at <= at
      invariant best_azimuth
        == if best == nowhere { 0 } else { azimuth_at(points, best.at, best.turns) }
      invariant @has_no_better_start(speed, origin, points, onwards, at, best)
      invariant every done in fewest..turns {
        @is_no_better_start(speed, origin, points, onwards, at, done, best)
      }

      sample = point.sample_on(turns)
      if origin is some(position) and not speed.allows(position, sample) { continue }

      score = @score_from(sample.azimuth, onwards[at][turns + max_turns].score)
      if (score, -sample.azimuth) > (best.score, -best_azimuth) {
        best = Onward { at, turns, score }
        best_azimuth = sample.azimuth
      }
    }
  }

  best
}

fn Antenna.best_pursuit(self, speed: Speed, origin: Sample?, points: [Waypoint]) -> List<Sample> {
  proved require are_in_time_order(points)
  claim any way: List<Sample> {
    any first in 0..points.size + 1 {
      @is_run_from_origin(way, points, first, speed, origin) and result == taken_along(speed, way)
    }
  }

  claim every other: List<Sample> {
    every first in 0..points.size + 1 {
      if @is_run_from_origin(other, points, first, speed, origin) {
        @pursuit_rank(taken_along(speed, other)) <= @pursuit_rank(result)
      }
    }
  }

  claim never panics

  onwards = @choose_onwards(speed, points)
  start = @best_start(speed, origin, points, onwards)
  var taken = List<Sample>(), next = start
  spec var way: [Sample] = []
  spec var last = nowhere
  while next.score.size > 0 {
    decreases next.score.size
    invariant next == nowhere or @is_scored(points, onwards, next)
    invariant taken == taken_along(speed, way)
      and @joined(taken, next.score.pair()) == start.score.pair()
    invariant if way.is_empty() {
      next == start
    } else {
      @runs_to(way, points, start.at, last.at, last.turns)
        and taken.last() == way[way.size - 1]
        and is_sample_at(taken[0], points, start.at, start.turns)
        and Chase { antenna: self, speed, from: last.at, turns: last.turns }.can_choose(
          points, onwards, next,
        )
    }

    sample = points[next.at].sample_on(next.turns)
    spec chase = Chase { antenna: self, speed, from: last.at, turns: last.turns }
    spec longer: [Sample] = if way.is_empty() {
      [sample]
    } else {
      chase.carried_on(points, way, next.at, next.turns)
    }

    prove @runs_to(longer, points, start.at, next.at, next.turns)
        and taken_along(speed, longer) == taken + [sample] by {
      if not way.is_empty() {
        carrying_on_takes_only_the_rejoin(chase, points, way, start.at, next.at, next.turns)
      }
    }

    proof slack_with_one_more(self, taken, sample)
    prove @is_chosen(speed, points, onwards, next.at, next.turns)
    spec way = longer
    spec last = next

    taken.push(sample)
    next = onwards[next.at][next.turns + max_turns]
  }

  prove @lives_up_to(taken, points, start)
  prove @is_run_from_origin(way, points, start.at, speed, origin)
  prove every other: List<Sample> {
    every first in 0..points.size + 1 {
      if @is_run_from_origin(other, points, first, speed, origin) {
        @pursuit_rank(taken_along(speed, other)) <= @pursuit_rank(taken)
      }
    }
  } by {
    no_run_beats_the_best_start(self, speed, origin, points, onwards, start, taken, other, first)
  }

  taken
}

// Returns the best pursuit, which may be empty. `origin` is where the antenna's axes are, and when.
// Without one, it's taken to be waiting at the first sample.
pub fn Antenna.pursue(self, pass: Pass, speed: Speed, origin: Sample?) -> List<Sample> {
  proved require @speed == speed
  claim @is_best_pursuit(result, pass, speed, origin)
  claim @is_longest_drive(result, pass, origin)

  points = @within_elevation(pass)
  taken = @best_pursuit(speed, origin, points)

  prove every way: List<Sample> {
    every first in 0..points.size + 1 {
      if @is_run_from_origin(way, points, first, speed, origin) {
        @is_way(way, pass, speed, origin)
      }
    }
  } by {
    run_is_track(self, way, pass, points, first)
  }

  prove every other: List<Sample> {
    if @is_way(other, pass, speed, origin) {
      @pursuit_rank(taken_along(speed, other)) <= @pursuit_rank(taken)
    }
  } by {
    track_is_run(self, other, pass, points)
  }

  proof best_pursuit_is_the_longest_drive(self, speed, origin, pass, taken)
  taken
}
