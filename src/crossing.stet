// Whether an antenna faces a hill as it moves steadily from one sample to the next.
part proofs/crossing

import ./mount { Mount }
import ./skyline { Point, Skyline }
import ./units { Sample, full_turn }

// The instant at which `done / whole` of a move's time has passed.
pub spec data Instant { done: Int, whole: Int }

// Returns where a steady move has got to, multiplied by `whole` so that nothing is rounded.
pub spec fn Instant.between(self, from: Int, to: Int) -> Int {
  from * (@whole - @done) + to * @done
}

// Like `skyline.is_over_slope`, for a direction whose angles have been multiplied by `scale`.
pub spec fn clears_slope(
  left: Point,
  right: Point,
  bearing: Int,
  elevation: Int,
  scale: Int,
) -> Bool {
  claim if scale == 1 {
    result == skyline.is_over_slope(left, right, bearing, elevation)
  }

  width = right.bearing - left.bearing + if right.bearing > left.bearing { 0 } else { full_turn }
  start = left.bearing * scale
  along = bearing - start + if bearing >= start { 0 } else { full_turn * scale }
  along >= width * scale
    or elevation * width > left.elevation * (width * scale - along) + right.elevation * along
}

// True if at this instant of the move, the antenna touches the skyline or is under it.
pub spec fn faces_a_hill(
  skyline: Skyline,
  mount: Mount,
  from: Sample,
  to: Sample,
  instant: Instant,
) -> Bool {
  scale = instant.whole
  if scale <= 0 or not 0 <= instant.done <= scale { return false }

  azimuth = instant.between(from.azimuth, to.azimuth)
  bearing = (azimuth - mount.offset * scale).floor_mod(full_turn * scale)
  elevation = instant.between(from.elevation, to.elevation)
  points = skyline.points
  any at in 0..points.size {
    not clears_slope(
      points[at],
      points[if at + 1 < points.size { at + 1 } else { 0 }],
      bearing,
      elevation,
      scale,
    )
  }
}

// True if the antenna faces a hill at some instant of the move.
pub spec fn move_crosses_spec(skyline: Skyline, mount: Mount, from: Sample, to: Sample) -> Bool {
  opaque

  any instant: Instant { faces_a_hill(skyline, mount, from, to, instant) }
}

// True if the move from some sample to the next touches the skyline or goes under it.
pub spec fn table_crosses_spec(skyline: Skyline, mount: Mount, samples: [Sample]) -> Bool {
  any at in 1..samples.size {
    move_crosses_spec(skyline, mount, samples[at - 1], samples[at])
  }
}

pub spec fn faces_open_sky(skyline: Skyline, mount: Mount, sample: Sample) -> Bool {
  skyline.is_clear_spec(mount.bearing_at(sample.azimuth), sample.elevation)
}

// True if a clockwise move passes this azimuth, and is then no higher than this elevation.
spec fn passes_under(from: Sample, to: Sample, azimuth: Int, elevation: Int) -> Bool {
  instant = Instant { done: azimuth - from.azimuth, whole: to.azimuth - from.azimuth }
  from.azimuth < to.azimuth
    and from.azimuth <= azimuth <= to.azimuth
    and instant.between(from.elevation, to.elevation) <= elevation * instant.whole
}

spec fn passes_under_a_point_spec(skyline: Skyline, north: Int, from: Sample, to: Sample) -> Bool {
  any point in skyline.points {
    passes_under(from, to, north + point.bearing, point.elevation)
  }
}

// Takes a clockwise move, and looks at the turn of the cable on which the axis reads `north` when
// it faces true north.
fn passes_under_a_point(skyline: Skyline, north: Int, from: Sample, to: Sample) -> Bool {
  require from.azimuth < to.azimuth
  claim result == passes_under_a_point_spec(skyline, north, from, to)

  swing = to.azimuth - from.azimuth
  first = skyline.points.partition_point(point => north + point.bearing < from.azimuth)
  for at in first..skyline.points.size {
    point = skyline.points[at]
    along = north + point.bearing - from.azimuth
    if along > swing { return false }
    if from.elevation * (swing - along) + to.elevation * along <= point.elevation * swing {
      return true
    }
  }

  false
}

// The move and the slopes are straight, and its ends are clear. So if it meets the skyline
// anywhere, it does at one of the skyline's points.
fn move_crosses(skyline: Skyline, mount: Mount, from: Sample, to: Sample) -> Bool {
  proved require faces_open_sky(skyline, mount, from) and faces_open_sky(skyline, mount, to)
  claim result == move_crosses_spec(skyline, mount, from, to)
  claim never panics

  if from.azimuth == to.azimuth {
    proof clearing_every_point_is_enough(skyline, mount, from, to)
    return false
  }

  proof direction_does_not_matter(skyline, mount, from, to)
  (left, right) = if from.azimuth < to.azimuth { (from, to) } else { (to, from) }
  first_turn = (left.azimuth - mount.offset).floor_div(full_turn)
  last_turn = (right.azimuth - mount.offset).floor_div(full_turn)
  for turn in first_turn..last_turn + 1 {
    if passes_under_a_point(skyline, mount.offset + turn * full_turn, left, right) {
      proof passing_under_a_point_is_crossing(skyline, mount, left, right, turn)
      return true
    }
  }

  proof clearing_every_point_is_enough(skyline, mount, left, right)
  false
}

pub fn table_crosses(skyline: Skyline, mount: Mount, samples: [Sample]) -> Bool {
  proved require every sample in samples { faces_open_sky(skyline, mount, sample) }
  claim result == table_crosses_spec(skyline, mount, samples)

  for at in 1..samples.size {
    if move_crosses(skyline, mount, samples[at - 1], samples[at]) { return true }
  }

  false
}
