// Whether an antenna faces a hill as it moves steadily from one sample to the next.
import ./mount { Mount }
import ./skyline { Point, Skyline }
import ./units { Sample, full_turn }

// The instant at which `done / whole` of a move's time has passed.
pub spec data Instant { done: Int, whole: Int }

// Returns where a steady move has got to, multiplied by `whole` so that nothing is rounded.
pub spec fn Instant.between(self, from: Int, to: Int) -> Int {
  from * (@whole - @done) + to * @done
}

// Like `skyline.is_over_slope`, for a direction whose angles have been multiplied by `scale`.
pub spec fn clears_slope(
  left: Point,
  right: Point,
  bearing: Int,
  elevation: Int,
  scale: Int,
) -> Bool {
  claim if scale == 1 {
    result == skyline.is_over_slope(left, right, bearing, elevation)
  }

  width = right.bearing - left.bearing + if right.bearing > left.bearing { 0 } else { full_turn }
  start = left.bearing * scale
  along = bearing - start + if bearing >= start { 0 } else { full_turn * scale }
  along >= width * scale
    or elevation * width > left.elevation * (width * scale - along) + right.elevation * along
}

// True if at this instant of the move, the antenna touches the skyline or is under it.
pub spec fn faces_a_hill(
  skyline: Skyline,
  mount: Mount,
  from: Sample,
  to: Sample,
  instant: Instant,
) -> Bool {
  scale = instant.whole
  if scale <= 0 or not 0 <= instant.done <= scale { return false }

  azimuth = instant.between(from.azimuth, to.azimuth)
  bearing = (azimuth - mount.offset * scale).floor_mod(full_turn * scale)
  elevation = instant.between(from.elevation, to.elevation)
  points = skyline.points
  any at in 0..points.size {
    not clears_slope(
      points[at],
      points[if at + 1 < points.size { at + 1 } else { 0 }],
      bearing,
      elevation,
      scale,
    )
  }
}

pub spec fn is_crossing(skyline: Skyline, mount: Mount, from: Sample, to: Sample) -> Bool {
  opaque

  any instant: Instant { faces_a_hill(skyline, mount, from, to, instant) }
}
