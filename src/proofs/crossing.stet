// Why looking at the skyline's points settles every instant of a move.
part of crossing

proof fn one_instant_is_enough(
  skyline: Skyline,
  mount: Mount,
  from: Sample,
  to: Sample,
  instant: Instant,
) {
  require faces_a_hill(skyline, mount, from, to, instant)
  claim move_crosses_spec(skyline, mount, from, to)
}

proof fn crossing_reverses(skyline: Skyline, mount: Mount, from: Sample, to: Sample) {
  claim if move_crosses_spec(skyline, mount, from, to) {
    move_crosses_spec(skyline, mount, to, from)
  }

  prove every instant: Instant {
    if faces_a_hill(skyline, mount, from, to, instant) {
      move_crosses_spec(skyline, mount, to, from)
    }
  } by {
    one_instant_is_enough(skyline, mount, to, from, Instant {
      done: instant.whole - instant.done,
      whole: instant.whole,
    })
  }
}

proof fn direction_does_not_matter(skyline: Skyline, mount: Mount, from: Sample, to: Sample) {
  claim move_crosses_spec(skyline, mount, from, to) == move_crosses_spec(skyline, mount, to, from)

  crossing_reverses(skyline, mount, from, to)
  crossing_reverses(skyline, mount, to, from)  // This gives the converse.
}

proof fn passing_under_is_facing(
  skyline: Skyline,
  mount: Mount,
  from: Sample,
  to: Sample,
  turn: Int,
  at: Int,
) {
  require 0 <= at < skyline.points.size
  require passes_under(
    from,
    to,
    mount.offset + turn * full_turn + skyline.points[at].bearing,
    skyline.points[at].elevation,
  )
  claim move_crosses_spec(skyline, mount, from, to)

  point = skyline.points[at]
  next = skyline.points[if at + 1 < skyline.points.size { at + 1 } else { 0 }]
  swing = to.azimuth - from.azimuth
  instant = Instant {
    done: mount.offset + turn * full_turn + point.bearing - from.azimuth,
    whole: swing,
  }

  scaling_keeps_order(point.bearing, full_turn, swing)
  prove not clears_slope(
    point,
    next,
    point.bearing * swing,
    instant.between(from.elevation, to.elevation),
    swing,
  )

  // It faces the hill as it passes the point.
  one_instant_is_enough(skyline, mount, from, to, instant)
}

proof fn passing_under_a_point_is_crossing(
  skyline: Skyline,
  mount: Mount,
  from: Sample,
  to: Sample,
  turn: Int,
) {
  require passes_under_a_point_spec(skyline, mount.offset + turn * full_turn, from, to)
  claim move_crosses_spec(skyline, mount, from, to)

  north = mount.offset + turn * full_turn
  if skyline.points.find_where(
    point => passes_under(from, to, north + point.bearing, point.elevation)
  ) is some(at) {
    passing_under_is_facing(skyline, mount, from, to, turn, at)
  }
}

// What changes steadily, and is positive at two instants, is positive between them.
proof fn stays_positive(from: Int, to: Int, early: Instant, instant: Instant, late: Instant) {
  require early.whole > 0, instant.whole > 0, late.whole > 0
  require early.done * instant.whole <= instant.done * early.whole
  require instant.done * late.whole <= late.done * instant.whole
  require early.between(from, to) > 0, late.between(from, to) > 0
  claim instant.between(from, to) > 0

  if from <= to {
    mul_monotonic(early.done * instant.whole, instant.done * early.whole, to - from)
    scaling_keeps_order(0, early.between(from, to), instant.whole)
  } else {
    mul_monotonic(instant.done * late.whole, late.done * instant.whole, from - to)
    scaling_keeps_order(0, late.between(from, to), instant.whole)
  }
}

// One slope of the skyline, on one turn of the cable.
spec data Slope { start: Int, end: Int, left: Int, right: Int }

// Returns how far a direction is above the slope's line, multiplied by the slope's width.
spec fn Slope.margin(self, azimuth: Int, elevation: Int, scale: Int) -> Int {
  elevation * (@end - @start)
    - @left * (@end * scale - azimuth)
    - @right * (azimuth - @start * scale)
}

// The move is clear where it comes over the slope and where it leaves, and so it is in between.
proof fn stays_over_a_slope(slope: Slope, from: Sample, to: Sample, instant: Instant) {
  require from.azimuth <= to.azimuth,
    slope.start < slope.end,
    instant.whole > 0,
    0 <= instant.done <= instant.whole
  require slope.start * instant.whole
    <= instant.between(from.azimuth, to.azimuth)
    < slope.end * instant.whole
  require from.azimuth < slope.end, slope.start <= to.azimuth
  require not passes_under(from, to, slope.start, slope.left),
    not passes_under(from, to, slope.end, slope.right)
  require from.azimuth < slope.start or slope.margin(from.azimuth, from.elevation, 1) > 0
  require to.azimuth >= slope.end or slope.margin(to.azimuth, to.elevation, 1) > 0
  claim slope.margin(
    instant.between(from.azimuth, to.azimuth),
    instant.between(from.elevation, to.elevation),
    instant.whole,
  ) > 0

  swing = to.azimuth - from.azimuth
  first = slope.margin(from.azimuth, from.elevation, 1)
  last = slope.margin(to.azimuth, to.elevation, 1)
  at_start = Instant { done: slope.start - from.azimuth, whole: swing }
  at_end = Instant { done: slope.end - from.azimuth, whole: swing }
  early = if from.azimuth < slope.start { at_start } else { Instant { done: 0, whole: 1 } }
  late = if to.azimuth >= slope.end { at_end } else { Instant { done: 1, whole: 1 } }
  prove early.between(first, last) > 0 by {
    scaling_keeps_order(
      slope.left * swing,
      at_start.between(from.elevation, to.elevation),
      slope.end - slope.start,
    )
  }

  prove late.between(first, last) > 0 by {
    scaling_keeps_order(
      slope.right * swing,
      at_end.between(from.elevation, to.elevation),
      slope.end - slope.start,
    )
  }

  stays_positive(first, last, early, instant, late)
}

spec fn slope_on_turn(left: Point, right: Point, mount: Mount, turn: Int) -> Slope {
  north = mount.offset + turn * full_turn
  Slope {
    start: north + left.bearing,
    end: north + right.bearing + if right.bearing > left.bearing { 0 } else { full_turn },
    left: left.elevation,
    right: right.elevation,
  }
}

proof fn clear_sample_has_a_margin(
  left: Point,
  right: Point,
  mount: Mount,
  turn: Int,
  sample: Sample,
) {
  require skyline.is_over_slope(left, right, mount.bearing_at(sample.azimuth), sample.elevation)

  spec slope = slope_on_turn(left, right, mount, turn)
  claim if slope.start <= sample.azimuth < slope.end {
    slope.margin(sample.azimuth, sample.elevation, 1) > 0
  }

  if slope.start <= sample.azimuth < slope.end {
    bearing = mount.bearing_at(sample.azimuth)
    prove sample.azimuth - slope.start
      == bearing - left.bearing + if bearing >= left.bearing { 0 } else { full_turn }
  }
}

// A move goes over these turns at most, counting from true north.
const turns_each_way = 4

spec fn clears_point(point: Point, mount: Mount, from: Sample, to: Sample) -> Bool {
  every turn in -turns_each_way..turns_each_way {
    not passes_under(from, to, mount.offset + turn * full_turn + point.bearing, point.elevation)
  }
}

proof fn move_has_a_margin(
  left: Point,
  right: Point,
  mount: Mount,
  from: Sample,
  to: Sample,
  instant: Instant,
  turn: Int,
) {
  require from.azimuth <= to.azimuth, instant.whole > 0, 0 <= instant.done <= instant.whole
  require skyline.is_over_slope(left, right, mount.bearing_at(from.azimuth), from.elevation)
  require skyline.is_over_slope(left, right, mount.bearing_at(to.azimuth), to.elevation)
  require clears_point(left, mount, from, to), clears_point(right, mount, from, to)

  spec slope = slope_on_turn(left, right, mount, turn)
  spec azimuth = instant.between(from.azimuth, to.azimuth)
  claim if slope.start * instant.whole <= azimuth < slope.end * instant.whole {
    slope.margin(azimuth, instant.between(from.elevation, to.elevation), instant.whole) > 0
  }

  if slope.start * instant.whole <= azimuth < slope.end * instant.whole {
    prove from.azimuth < slope.end

    clear_sample_has_a_margin(left, right, mount, turn, from)
    clear_sample_has_a_margin(left, right, mount, turn, to)  // Either end may be over the slope.
    stays_over_a_slope(slope, from, to, instant)
  }
}

proof fn move_clears_a_slope(
  left: Point,
  right: Point,
  mount: Mount,
  from: Sample,
  to: Sample,
  instant: Instant,
) {
  require from.azimuth <= to.azimuth, instant.whole > 0, 0 <= instant.done <= instant.whole
  require skyline.is_over_slope(left, right, mount.bearing_at(from.azimuth), from.elevation)
  require skyline.is_over_slope(left, right, mount.bearing_at(to.azimuth), to.elevation)
  require clears_point(left, mount, from, to), clears_point(right, mount, from, to)

  spec scale = instant.whole
  spec angle = instant.between(from.azimuth, to.azimuth) - mount.offset * scale
  spec bearing = angle.floor_mod(full_turn * scale)
  claim clears_slope(left, right, bearing, instant.between(from.elevation, to.elevation), scale)

  turn = angle.floor_div(full_turn * scale)
  scaling_keeps_order(left.bearing, full_turn, scale)
  if bearing >= left.bearing * scale {
    move_has_a_margin(left, right, mount, from, to, instant, turn)
  } else {
    move_has_a_margin(left, right, mount, from, to, instant, turn - 1)
  }
}

proof fn no_instant_faces_a_hill(
  skyline: Skyline,
  mount: Mount,
  from: Sample,
  to: Sample,
  instant: Instant,
) {
  require from.azimuth <= to.azimuth,
    faces_open_sky(skyline, mount, from),
    faces_open_sky(skyline, mount, to)
  require every point in skyline.points { clears_point(point, mount, from, to) }
  claim not faces_a_hill(skyline, mount, from, to, instant)

  scale = instant.whole
  if scale > 0 and 0 <= instant.done <= scale {
    points = skyline.points
    bearing = (instant.between(from.azimuth, to.azimuth) - mount.offset * scale).floor_mod(
      full_turn * scale
    )
    elevation = instant.between(from.elevation, to.elevation)
    prove every at in 0..points.size {
      clears_slope(
        points[at],
        points[if at + 1 < points.size { at + 1 } else { 0 }],
        bearing,
        elevation,
        scale,
      )
    } by {
      move_clears_a_slope(
        points[at],
        points[if at + 1 < points.size { at + 1 } else { 0 }],
        mount,
        from,
        to,
        instant,
      )
    }
  }
}

proof fn clearing_every_point_is_enough(skyline: Skyline, mount: Mount, from: Sample, to: Sample) {
  require from.azimuth <= to.azimuth,
    faces_open_sky(skyline, mount, from),
    faces_open_sky(skyline, mount, to)
  require every turn in -turns_each_way..turns_each_way {
    not passes_under_a_point_spec(skyline, mount.offset + turn * full_turn, from, to)
  }

  claim not move_crosses_spec(skyline, mount, from, to)

  prove every instant: Instant { not faces_a_hill(skyline, mount, from, to, instant) } by {
    no_instant_faces_a_hill(skyline, mount, from, to, instant)
  }
}
