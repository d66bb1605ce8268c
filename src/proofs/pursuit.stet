// Why the search in antenna/pursuit.stet finds the best pursuit.
part of antenna

spec fn azimuth_at(points: [Waypoint], at: Int, turns: Int) -> Int {
  if 0 <= at < points.size { points[at].bearing + turns * full_turn } else { 0 }
}

spec fn is_sample_at(sample: Sample, points: [Waypoint], at: Int, turns: Int) -> Bool {
  0 <= at < points.size
    and sample.time == points[at].time
    and sample.azimuth == points[at].bearing + turns * full_turn
    and sample.elevation == points[at].elevation
}

// The antenna has taken waypoint `from` on these turns, and looks for the next that it can take.
spec data Chase { antenna: Antenna, speed: Speed, from: Int, turns: Int }

spec fn Chase.is_in_time(self, points: [Waypoint], at: Int, turns: Int) -> Bool {
  0 <= @from < at < points.size
    and (azimuth_at(points, at, turns) - azimuth_at(points, @from, @turns)).abs()
      <= @speed.azimuth * (points[at].time - points[@from].time)
    and (points[at].elevation - points[@from].elevation).abs()
      <= @speed.elevation * (points[at].time - points[@from].time)
}

// True if a way gets to this waypoint on these turns, with nothing more taken before it.
spec fn Chase.arrives(self, points: [Waypoint], at: Int, turns: Int) -> Bool {
  decreases (max(at, 0), 0)

  0 <= @from < at
    and @antenna.can_stand(points, at, turns)
    and any before in -max_turns..max_turns + 1 {
      @is_behind(points, at - 1, before) and can_go_on(points, at - 1, before, turns)
    }
}

// The same, if this one isn't taken either.
spec fn Chase.is_behind(self, points: [Waypoint], at: Int, turns: Int) -> Bool {
  decreases (max(at, 0), 1)

  if at <= @from { return at == @from and turns == @turns }
  @arrives(points, at, turns) and not @is_in_time(points, at, turns)
}

spec fn Chase.rejoins(self, points: [Waypoint], at: Int, turns: Int) -> Bool {
  @arrives(points, at, turns) and @is_in_time(points, at, turns)
}

// True if a way that's on one of `before`, below `end`, can go on to the turn `next`.
spec fn Antenna.leads_to(
  self,
  before: TurnSet,
  end: Int,
  from: Waypoint,
  to: Waypoint,
  next: Int,
) -> Bool {
  @min_azimuth <= to.bearing + next * full_turn <= @max_azimuth
    and any turns in -max_turns..min(end, max_turns + 1) {
      before[turns + max_turns]
        and from.can_swing(to, to.bearing - from.bearing + (next - turns) * full_turn)
    }
}

spec fn could_be_in_time(speed: Speed, from: Waypoint, to: Waypoint) -> Bool {
  apart = (to.bearing - from.bearing).abs()
  min(apart, full_turn - apart) <= speed.azimuth * (to.time - from.time)
    and (to.elevation - from.elevation).abs() <= speed.elevation * (to.time - from.time)
}

spec fn Antenna.are_leg_ends(self, points: [Waypoint], ends: [Size]) -> Bool {
  ends.size == points.size and every at in 0..points.size { @is_leg(points, at, ends[at]) }
}

spec fn Antenna.is_leg(self, points: [Waypoint], first: Int, last: Int) -> Bool {
  0 <= first <= last < points.size and every at in first..last { @keeps_turns_at(points, at) }
}

spec fn Antenna.keeps_turns_at(self, points: [Waypoint], at: Int) -> Bool {
  every turns in -max_turns..max_turns + 1 {
    @can_stand(points, at, turns) == @can_stand(points, at + 1, turns)
      and every next in -max_turns..max_turns + 1 {
        can_go_on(points, at, turns, next) == (next == turns)
      }
  }
}

spec fn Chase.has_no_chance_before(self, points: [Waypoint], chance: Int) -> Bool {
  every at in @from + 1..chance {
    every turns in -max_turns..max_turns + 1 { not @is_in_time(points, at, turns) }
  }
}

proof fn skipping_changes_nothing(chase: Chase, points: [Waypoint], first: Int, last: Int) {
  require 0 <= chase.from < first, chase.antenna.is_leg(points, first, last)
  require last == first or chase.has_no_chance_before(points, last)
  decreases last
  claim every turns in -max_turns..max_turns + 1 {
    chase.arrives(points, last, turns) == chase.arrives(points, first, turns)
  }

  if last > first { skipping_changes_nothing(chase, points, first, last - 1) }
}

proof fn nothing_arrives_later(chase: Chase, points: [Waypoint], at: Int, later: Int) {
  require 0 <= chase.from <= at < later
  require every turns in -max_turns..max_turns + 1 { not chase.is_behind(points, at, turns) }
  decreases later
  claim every turns in -max_turns..max_turns + 1 { not chase.arrives(points, later, turns) }

  if later > at + 1 { nothing_arrives_later(chase, points, at, later - 1) }
}

spec fn score_after(onwards: [Onwards], at: Int, turns: Int) -> (Int, Int) {
  if 0 <= at < onwards.size and -max_turns <= turns <= max_turns {
    onwards[at][turns + max_turns].score.pair()
  } else {
    empty_score.pair()
  }
}

// Returns the size and the slack of the pursuit that `onwards` has from this waypoint and turn.
spec fn Antenna.outlook(
  self,
  points: [Waypoint],
  onwards: [Onwards],
  at: Int,
  turns: Int,
) -> (Int, Int) {
  @extended(azimuth_at(points, at, turns), score_after(onwards, at, turns))
}

spec fn Antenna.is_scored(self, points: [Waypoint], onwards: [Onwards], onward: Onward) -> Bool {
  onward.score.size > 0
    and @can_stand(points, onward.at, onward.turns)
    and onward.score.pair() == @outlook(points, onwards, onward.at, onward.turns)
}

spec fn Chase.can_choose(self, points: [Waypoint], onwards: [Onwards], onward: Onward) -> Bool {
  onward == nowhere
    or (onward.at > @from
      and @rejoins(points, onward.at, onward.turns)
      and @antenna.is_scored(points, onwards, onward))
}

spec fn Chase.is_unbeaten_at(
  self,
  points: [Waypoint],
  onwards: [Onwards],
  at: Int,
  turns: Int,
  onward: Onward,
) -> Bool {
  not @rejoins(points, at, turns)
    or @antenna.outlook(points, onwards, at, turns) <= onward.score.pair()
}

spec fn Chase.is_unbeaten_before(
  self,
  points: [Waypoint],
  onwards: [Onwards],
  end: Int,
  onward: Onward,
) -> Bool {
  every at in @from + 1..end {
    every turns in -max_turns..max_turns + 1 { @is_unbeaten_at(points, onwards, at, turns, onward) }
  }
}

spec fn Chase.is_best(self, points: [Waypoint], onwards: [Onwards], onward: Onward) -> Bool {
  @can_choose(points, onwards, onward) and @is_unbeaten_before(points, onwards, points.size, onward)
}

spec fn Antenna.is_chosen(
  self,
  speed: Speed,
  points: [Waypoint],
  onwards: [Onwards],
  from: Int,
  turns: Int,
) -> Bool {
  if @can_stand(points, from, turns) and from < onwards.size {
    Chase { antenna: self, speed, from, turns }.is_best(
      points,
      onwards,
      onwards[from][turns + max_turns],
    )
  } else {
    true
  }
}

spec fn Antenna.are_chosen_from(
  self,
  speed: Speed,
  points: [Waypoint],
  onwards: [Onwards],
  first: Int,
) -> Bool {
  onwards.size == points.size and every from in first..points.size {
    every turns in -max_turns..max_turns + 1 { @is_chosen(speed, points, onwards, from, turns) }
  }
}

// No score counts more seconds than are left, so none overflows.
spec fn are_small(onwards: [Onwards]) -> Bool {
  every at in 0..onwards.size {
    every turn in 0..turn_count { onwards[at][turn].score.size < onwards.size - at }
  }
}

// A choice only depends on those for later waypoints.
proof fn later_choices_stand(
  antenna: Antenna,
  speed: Speed,
  points: [Waypoint],
  before: [Onwards],
  after: [Onwards],
  from: Int,
  turns: Int,
) {
  require before.size == points.size, after.size == points.size, 0 <= from < points.size
  require -max_turns <= turns <= max_turns
  require every at in from + 1..points.size { after[at] == before[at] }
  require Chase { antenna, speed, from, turns }.is_best(
    points,
    before,
    after[from][turns + max_turns],
  )
  claim antenna.is_chosen(speed, points, after, from, turns)
}

spec fn can_start_at(
  speed: Speed,
  origin: Sample?,
  points: [Waypoint],
  at: Int,
  turns: Int,
) -> Bool {
  position = origin else return true
  0 <= at < points.size
    and (azimuth_at(points, at, turns) - position.azimuth).abs()
      <= speed.azimuth * (points[at].time - position.time)
    and (points[at].elevation - position.elevation).abs()
      <= speed.elevation * (points[at].time - position.time)
}

spec fn Antenna.can_begin_with(
  self,
  speed: Speed,
  origin: Sample?,
  points: [Waypoint],
  onwards: [Onwards],
  start: Onward,
) -> Bool {
  start == nowhere
    or (@is_scored(points, onwards, start)
      and can_start_at(speed, origin, points, start.at, start.turns))
}

spec fn Onward.rank(self, points: [Waypoint]) -> (Int, Int, Int, Int) {
  (@score.size, @score.slack, -azimuth_at(points, @at, @turns), -@at)
}

spec fn Antenna.is_no_better_start(
  self,
  speed: Speed,
  origin: Sample?,
  points: [Waypoint],
  onwards: [Onwards],
  at: Int,
  turns: Int,
  start: Onward,
) -> Bool {
  outlook = @outlook(points, onwards, at, turns)
  not @can_stand(points, at, turns)
    or not can_start_at(speed, origin, points, at, turns)
    or (outlook.0, outlook.1, -azimuth_at(points, at, turns), -at) <= start.rank(points)
}

spec fn Antenna.has_no_better_start(
  self,
  speed: Speed,
  origin: Sample?,
  points: [Waypoint],
  onwards: [Onwards],
  end: Int,
  start: Onward,
) -> Bool {
  every at in 0..end {
    every turns in -max_turns..max_turns + 1 {
      @is_no_better_start(speed, origin, points, onwards, at, turns, start)
    }
  }
}

proof fn slack_with_one_more(antenna: Antenna, track: [Sample], sample: Sample) {
  claim antenna.slack(track + [sample]) == min(
    antenna.slack(track),
    min(sample.azimuth - antenna.min_azimuth, antenna.max_azimuth - sample.azimuth),
  )

  if track.size > 0 { slack_with_one_more(antenna, track[1..], sample) }
}

// Returns the size and the slack of a pursuit that has taken these seconds, and goes on as `rest`.
spec fn Antenna.joined(self, taken: [Sample], rest: (Int, Int)) -> (Int, Int) {
  (taken.size + rest.0, min(@slack(taken), rest.1))
}

// Returns where in the way the last second that's taken is.
spec fn last_taken(speed: Speed, way: [Sample]) -> Int {
  claim if way.size > 0 {
    0 <= result < way.size and taken_along(speed, way).last() == way[result]
  }

  if way.size <= 1 { return 0 }
  before = last_taken(speed, way[..way.size - 1])
  if speed.is_in_time(way[before], way[way.size - 1]) { way.size - 1 } else { before }
}

spec fn turns_of(sample: Sample) -> Int { sample.azimuth.floor_div(full_turn) }

// What's been taken along a run, with the best that could follow, never beats its start's outlook.
proof fn no_run_beats_its_outlook(
  antenna: Antenna,
  speed: Speed,
  points: [Waypoint],
  onwards: [Onwards],
  run: [Sample],
  first: Int,
) {
  require antenna.are_chosen_from(speed, points, onwards, 0)
  require run.size > 0, antenna.is_run(run, points, first)
  decreases run.size

  spec last = last_taken(speed, run)
  claim Chase { antenna, speed, from: first + last, turns: turns_of(run[last]) }.is_behind(
    points,
    first + run.size - 1,
    turns_of(run[run.size - 1]),
  )
  claim antenna.joined(
    taken_along(speed, run),
    score_after(onwards, first + last, turns_of(run[last])),
  ) <= antenna.outlook(points, onwards, first, turns_of(run[0]))

  end = run.size - 1
  if end == 0 { return }

  shorter = run[..end]
  no_run_beats_its_outlook(antenna, speed, points, onwards, shorter, first)
  before = last_taken(speed, shorter)
  chase = Chase { antenna, speed, from: first + before, turns: turns_of(run[before]) }
  prove chase.arrives(points, first + end, turns_of(run[end]))
  prove chase.is_in_time(points, first + end, turns_of(run[end]))
    == speed.is_in_time(run[before], run[end])
  if speed.is_in_time(run[before], run[end]) {
    prove chase.is_unbeaten_at(
      points,
      onwards,
      first + end,
      turns_of(run[end]),
      onwards[chase.from][chase.turns + max_turns],
    )
    slack_with_one_more(antenna, taken_along(speed, shorter), run[end])
  }
}

spec fn are_in_time_order(points: [Waypoint]) -> Bool {
  every j in 0..points.size {
    every i in 0..j { points[i].time < points[j].time }
  }
}

spec fn Antenna.is_run_from_origin(
  self,
  run: [Sample],
  points: [Waypoint],
  first: Int,
  speed: Speed,
  origin: Sample?,
) -> Bool {
  @is_run(run, points, first) and (run.is_empty() or speed.can_start(origin, run[0]))
}

// True if `taken` has the rank that the start promised.
spec fn Antenna.lives_up_to(self, taken: [Sample], points: [Waypoint], start: Onward) -> Bool {
  (taken.size, @slack(taken)) == start.score.pair()
    and (taken.is_empty() or is_sample_at(taken[0], points, start.at, start.turns))
}

proof fn no_run_beats_the_best_start(
  antenna: Antenna,
  speed: Speed,
  origin: Sample?,
  points: [Waypoint],
  onwards: [Onwards],
  start: Onward,
  taken: [Sample],
  run: [Sample],
  first: Int,
) {
  require are_in_time_order(points), antenna.are_chosen_from(speed, points, onwards, 0)
  require antenna.has_no_better_start(speed, origin, points, onwards, points.size, start)
  require antenna.lives_up_to(taken, points, start)
  require antenna.is_run_from_origin(run, points, first, speed, origin)
  claim antenna.pursuit_rank(taken_along(speed, run)) <= antenna.pursuit_rank(taken)

  if run.size > 0 {
    no_run_beats_its_outlook(antenna, speed, points, onwards, run, first)
    last = last_taken(speed, run)
    prove antenna.is_chosen(speed, points, onwards, first + last, turns_of(run[last]))
    prove antenna.is_no_better_start(speed, origin, points, onwards, first, turns_of(run[0]), start)
  }
}

// Returns a turn from which a way arrives at this waypoint, trying those up to `last`.
spec fn Chase.turn_before(self, points: [Waypoint], at: Int, turns: Int, last: Int) -> Int {
  decreases max(last + max_turns, 0)
  claim every before in -max_turns..last + 1 {
    if @is_behind(points, at - 1, before) and can_go_on(points, at - 1, before, turns) {
      @is_behind(points, at - 1, result) and can_go_on(points, at - 1, result, turns)
    }
  }

  if last <= -max_turns
      or (@is_behind(points, at - 1, last) and can_go_on(points, at - 1, last, turns)) {
    return last
  }

  @turn_before(points, at, turns, last - 1)
}

// Returns a way that ended where the chase began, carried on to where it arrives.
spec fn Chase.carried_on(self, points: [Waypoint], way: [Sample], at: Int, turns: Int) -> [Sample] {
  decreases max(at, 0)

  if not @arrives(points, at, turns) { return way }
  point = points[at]
  @carried_on(points, way, at - 1, @turn_before(points, at, turns, max_turns)) + [
    Sample {
      time: point.time,
      azimuth: point.bearing + turns * full_turn,
      elevation: point.elevation,
    },
  ]
}

// True if `way` runs from waypoint `first` to this waypoint and turn.
spec fn Antenna.runs_to(
  self,
  way: [Sample],
  points: [Waypoint],
  first: Int,
  at: Int,
  turns: Int,
) -> Bool {
  way.size > 0
    and @is_run(way, points, first)
    and first + way.size - 1 == at
    and is_sample_at(way[way.size - 1], points, at, turns)
}

proof fn carrying_on_takes_only_the_rejoin(
  chase: Chase,
  points: [Waypoint],
  way: [Sample],
  first: Int,
  at: Int,
  turns: Int,
) {
  require chase.antenna.runs_to(way, points, first, chase.from, chase.turns)
  require taken_along(chase.speed, way).last() == way[way.size - 1]
  require chase.arrives(points, at, turns)
  decreases max(at, 0)

  spec longer = chase.carried_on(points, way, at, turns)
  claim chase.antenna.runs_to(longer, points, first, at, turns)
  claim taken_along(chase.speed, longer)
    == if chase.is_in_time(points, at, turns) {
      taken_along(chase.speed, way) + [longer[longer.size - 1]]
    } else {
      taken_along(chase.speed, way)
    }

  before = chase.turn_before(points, at, turns, max_turns)
  prove chase.is_behind(points, at - 1, before) and can_go_on(points, at - 1, before, turns)
  if at - 1 > chase.from {
    carrying_on_takes_only_the_rejoin(chase, points, way, first, at - 1, before)
  }
}

proof fn run_is_track(antenna: Antenna, run: [Sample], pass: Pass, points: [Waypoint], first: Int) {
  require antenna.is_within_elevation(points, pass), antenna.is_run(run, points, first)
  claim antenna.is_track(run, pass)
}

proof fn taken_seconds_are_of_the_way(speed: Speed, way: [Sample]) {
  require is_in_time_order(way)
  decreases way.size

  spec taken = taken_along(speed, way)
  claim every sample in taken { way.has(sample) }
  claim is_in_time_order(taken)
  claim every at in 1..taken.size { speed.is_in_time(taken[at - 1], taken[at]) }
  claim taken.size < way.size or taken == way

  if way.size > 0 { taken_seconds_are_of_the_way(speed, way[..way.size - 1]) }
}

proof fn a_way_in_time_is_taken_whole(speed: Speed, way: [Sample]) {
  require every at in 1..way.size { speed.is_in_time(way[at - 1], way[at]) }
  decreases way.size
  claim taken_along(speed, way) == way

  if way.size > 0 { a_way_in_time_is_taken_whole(speed, way[..way.size - 1]) }
}

pub proof fn Antenna.track_fits_its_pass(self, track: [Sample], pass: Pass) {
  require @is_track(track, pass)
  claim track.size <= pass.sightings.size

  prove every at in 0..track.size { track[at].time >= pass.rise + at }
}

proof fn best_pursuit_is_the_longest_drive(
  antenna: Antenna,
  speed: Speed,
  origin: Sample?,
  pass: Pass,
  taken: [Sample],
) {
  require antenna.speed == speed, antenna.is_best_pursuit(taken, pass, speed, origin)
  claim antenna.is_longest_drive(taken, pass, origin)

  prove every way: List<Sample> {
    if antenna.is_way(way, pass, speed, origin) and taken == taken_along(speed, way) {
      antenna.is_drive(taken, pass, origin)
    }
  } by {
    taken_seconds_are_of_the_way(speed, way)
    antenna.track_fits_its_pass(way, pass)
  }

  prove every other: List<Sample> {
    if antenna.is_track(other, pass) and antenna.can_keep_up(origin, other) {
      other.size <= taken.size
    }
  } by {
    a_way_in_time_is_taken_whole(speed, other)
  }
}
