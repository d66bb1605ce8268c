import ./fixtures { alps, hills, limits, low_orbit, new_year }
import ./passes
import ./sky { View }

// Returns the azimuths by which an antenna with this range follows these bearings, all in degrees.
fn follow_bearings(range: (Int, Int), bearings: [Int]) -> List<Int> {
  path = unwrapped_path(bearings.map(bearing => Sample {
    time: 0,
    azimuth: bearing * 100,
    elevation: 0,
  }))

  stretch = limits(range).best_stretch(path) else return []
  path[stretch.from..stretch.to].map(azimuth => azimuth / 100 + stretch.turns * 360)
}

test "the starting turn leaves room for the whole pass" {
  expect follow_bearings((0, 450), [350, 10, 80]) == [350, 370, 440]
  expect follow_bearings((0, 450), [80, 10, 350]) == [440, 370, 350]
  expect follow_bearings((-270, 270), [260, 300, 10]) == [-100, -60, 10]
  expect follow_bearings((0, 450), [80, 150, 220]) == [80, 150, 220]
}

test "of two turns that fit, the one that's further from the stops is chosen" {
  expect follow_bearings((0, 450), [5, 30]) == [365, 390]
  expect follow_bearings((0, 450), [50, 80]) == [50, 80]
  expect follow_bearings((-720, 720), [340, 10]) == [-20, 10]
}

test "a stop itself can be reached" {
  expect follow_bearings((0, 360), [180, 270, 0]) == [180, 270, 360]
  expect follow_bearings((0, 360), [180, 90, 0]) == [180, 90, 0]
}

test "if no turn fits, the longest part is followed" {
  expect follow_bearings((0, 360), [340, 350, 10, 20, 30]) == [10, 20, 30]
  expect follow_bearings((0, 360), [330, 340, 350, 10, 20]) == [330, 340, 350]
  expect follow_bearings((90, 270), [80, 100, 200, 280]) == [100, 200]
  expect follow_bearings((90, 270), [350, 10]).is_empty()
}

test "no part of a path that fits is longer than the one chosen" (
  bearings: List<u8>,
  low: i8,
  width: u8,
) {
  degrees = bearings.first_items(12).map(byte => Int(byte) * 47 % 360)
  range = (Int(low) * 3, Int(low) * 3 + Int(width) * 2)

  // Start the antenna at each bearing, on each turn, and drive it until it meets a stop.
  var longest = 0
  for start, first in degrees {
    for turns in -3..=3 {
      var azimuth = first + turns * 360, count = 0
      for bearing in degrees[start..] {
        clockwise = (bearing - azimuth).floor_mod(360)
        azimuth += if clockwise < 180 { clockwise } else { clockwise - 360 }
        if azimuth < range.0 or azimuth > range.1 { break }
        count += 1
      }

      longest = max(longest, count)
    }
  }

  expect follow_bearings(range, degrees).size == longest
}

fn high_pass() -> Pass {
  view = View(low_orbit, alps)
  end = new_year + 200_000
  var from = new_year
  loop {
    pass = passes.next_pass(view, hills([(0, 0)]), from, end, end) else panic("there's a high pass")
    if pass.samples.any(sample => sample.elevation > 6_500) { return pass }
    from = pass.set + 1
  }
}

test "only the seconds that are too high or too low are left out" {
  pass = high_pass()
  expect limits((-360, 360)).follow(pass).size == pass.samples.size
  expect limits((-360, 360), (10, 60)).follow(pass).map(sample => sample.time)
    == pass.samples.filter(sample => 1_000 <= sample.elevation <= 6_000).map(sample => sample.time)
  expect limits((-360, 360), (-10, 0)).follow(pass).is_empty()
}
