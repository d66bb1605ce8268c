import ./fixtures { alps, hills, limits, low_orbit, new_year }
import ./passes
import ./sky { View }

// Returns the azimuths by which an antenna with this range follows these bearings, all in degrees.
fn follow_bearings(range: (Int, Int), bearings: [Int]) -> List<Int> {
  samples = bearings.map(bearing => Sample { time: 0, azimuth: bearing * 100, elevation: 0 })
  limits(range).best_track(waypoints_of(samples)).map(sample => sample.azimuth / 100)
}

test "the starting turn leaves room for the whole pass" {
  expect follow_bearings((0, 450), [350, 10, 80]) == [350, 370, 440]
  expect follow_bearings((0, 450), [80, 10, 350]) == [440, 370, 350]
  expect follow_bearings((-270, 270), [260, 300, 10]) == [-100, -60, 10]
  expect follow_bearings((0, 450), [80, 150, 220]) == [80, 150, 220]
}

test "of two turns that fit, the one that's further from the stops is chosen" {
  expect follow_bearings((0, 450), [5, 30]) == [365, 390]
  expect follow_bearings((0, 450), [50, 80]) == [50, 80]
  expect follow_bearings((-720, 720), [340, 10]) == [-20, 10]
}

test "a stop itself can be reached" {
  expect follow_bearings((0, 360), [180, 270, 0]) == [180, 270, 360]
  expect follow_bearings((0, 360), [180, 90, 0]) == [180, 90, 0]
}

test "if no turn fits, the longest part is followed" {
  expect follow_bearings((0, 360), [340, 350, 10, 20, 30]) == [10, 20, 30]
  expect follow_bearings((0, 360), [330, 340, 350, 10, 20]) == [330, 340, 350]
  expect follow_bearings((90, 270), [80, 100, 200, 280]) == [100, 200]
  expect follow_bearings((90, 270), [350, 10]).is_empty()
}

test "of two parts that are equally long, the one that's further from the stops is followed" {
  expect follow_bearings((90, 270), [95, 100, 0, 170, 180]) == [170, 180]
  expect follow_bearings((90, 270), [260, 0, 100]) == [100]
}

test "exactly half a turn is made whichever way leaves room for the rest" {
  expect follow_bearings((0, 360), [90, 270, 90, 270]) == [90, 270, 90, 270]
  expect follow_bearings((-180, 180), [90, 270, 90, 270]) == [90, -90, 90, -90]
  expect follow_bearings((0, 450), [200, 20, 120]) == [200, 20, 120]
  expect follow_bearings((0, 450), [200, 20, 280]) == [200, 380, 280]
}

// The same, if the satellite is too high at all but the first and the last.
fn follow_across(range: (Int, Int), bearings: [Int]) -> List<Int> {
  points =
    waypoints_of(bearings.map(bearing => Sample { time: 0, azimuth: bearing * 100, elevation: 0 }))
  limits(range).best_track([points[0], points[points.size - 1]]).map(sample => sample.azimuth / 100)
}

test "across seconds that are left out, it goes the shorter way or the satellite's way" {
  expect follow_across((0, 360), [30, 130, 230]) == [30, 230]
  expect follow_across((0, 360), [230, 130, 30]) == [230, 30]
  expect follow_across((-180, 180), [30, 130, 230]) == [30, -130]
  expect follow_across((0, 360), [30, 210, 220]) == [30, 220]
  expect follow_across((0, 360), [220, 40, 30]) == [220, 30]
}

test "it doesn't unwind while they go by" {
  expect follow_across((0, 360), [350, 0, 10]).size == 1
  expect follow_across((0, 360), [30, 305, 220]).size == 1
  expect follow_across((0, 360), [350, 160, 330, 170, 10]).size == 1
}

// Returns the most bearings that an antenna at `azimuth` can go on to face before it meets a stop.
fn longest_drive(range: (Int, Int), azimuth: Int, bearings: [Int]) -> Int {
  bearing = bearings.first() else return 0
  var longest = 0
  for turns in -4..=4 {
    next = bearing + turns * 360
    if (next - azimuth).abs() <= 180 and range.0 <= next <= range.1 {
      longest = max(longest, 1 + longest_drive(range, next, bearings[1..]))
    }
  }

  longest
}

test "no part of a path that fits is longer than the one chosen" (
  bearings: List<u8>,
  low: i8,
  width: u8,
) {
  // Multiples of 90° are often exactly half a turn apart.
  step = each(47, 90)
  degrees = bearings.first_items(12).map(byte => Int(byte) * step % 360)
  range = (Int(low) * 3, Int(low) * 3 + Int(width) * 2)

  // Start the antenna at each bearing, on each turn, and drive it until it meets a stop.
  var longest = 0
  for start, first in degrees {
    for turns in -3..=3 {
      longest = max(longest, longest_drive(range, first + turns * 360, degrees[start..]))
    }
  }

  expect follow_bearings(range, degrees).size == longest
}

fn high_pass() -> Pass {
  view = View(low_orbit, alps)
  end = new_year + 200_000
  var from = new_year
  loop {
    pass = passes.next_pass(view, hills([(0, 0)]), from, end, end) else panic("there's a high pass")
    if pass.samples.any(sample => sample.elevation > 6_500) { return pass }
    from = pass.set + 1
  }
}

test "only the seconds that are too high or too low are left out" {
  pass = high_pass()
  expect limits((-360, 360)).follow(pass).size == pass.samples.size
  expect limits((-360, 360), (10, 60)).follow(pass).map(sample => sample.time)
    == pass.samples.filter(sample => 1_000 <= sample.elevation <= 6_000).map(sample => sample.time)
  expect limits((-360, 360), (-10, 0)).follow(pass).is_empty()
}
