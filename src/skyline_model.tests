// A slow model of the skyline, for the tests of planning. It shares no arithmetic with skyline.stet
// or crossing.stet, and has to stay apart from them.
import ./sky { View }
import ./skyline { Skyline }
import ./units { Sample, Time }

// Returns the skyline's height at each bearing, as a numerator and a denominator.
pub fn exact_heights(skyline: Skyline) -> List<(Int, Int)> {
  var heights = List.filled(36_000, (0, 1))
  for at, left in skyline.points {
    right = skyline.points[(at + 1) % skyline.points.size]
    width = (right.bearing - left.bearing - 1).floor_mod(36_000) + 1
    for step in 0..width {
      heights[(left.bearing + step) % 36_000] =
        (left.elevation * width + (right.elevation - left.elevation) * step, width)
    }
  }

  heights
}

fn is_hidden(heights: [(Int, Int)], bearing: Int, elevation: Int) -> Bool {
  (height, scale) = heights[bearing.floor_mod(36_000)]
  elevation * scale <= height
}

// Returns the rise and the set of each pass that does more than graze, by looking at every second.
pub fn real_passes(view: View, skyline: Skyline, from: Time, until: Time) -> List<(Int, Int)> {
  heights = exact_heights(skyline)
  var found = List<(Int, Int)>(), rise: Int = from, is_real = false
  for time in from..=until {
    look = view.look(time)
    if is_hidden(heights, look.bearing, look.elevation) {
      if is_real { found.push((rise, time - 1)) }
      rise = time + 1
      is_real = false
    } else if not [-1, 0, 1].any(
      aside => is_hidden(heights, look.bearing + aside, look.elevation - 1)
    ) {
      is_real = true
    }
  }

  if is_real { found.push((rise, until)) }
  found
}

// Stops the move at each hundredth of a degree that the axis turns through.
pub fn walks_into_a_hill(heights: [(Int, Int)], offset: Int, from: Sample, to: Sample) -> Bool {
  swing = to.azimuth - from.azimuth
  for step in 1..swing.abs() {
    (height, scale) = heights[(from.azimuth + swing.sign() * step - offset).floor_mod(36_000)]
    elevation = from.elevation * swing.abs() + (to.elevation - from.elevation) * step
    if elevation * scale <= height * swing.abs() { return true }
  }

  false
}
