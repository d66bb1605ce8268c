import random
import ./fixtures { alps, hills, limits, low_orbit, new_year, path_of }
import ./passes
import ./sky { View }

// Returns the azimuths by which an antenna with this range follows these bearings, all in degrees.
fn follow_bearings(range: (Int, Int), bearings: [Int]) -> List<Int> {
  sightings = bearings.map(bearing => Sighting { time: 0, bearing: bearing * 100, elevation: 0 })
  limits(range).best_run(waypoints_of(sightings, true_mount)).map(sample => sample.azimuth / 100)
}

test "the starting turn leaves room for the whole pass" {
  expect follow_bearings((0, 450), [350, 10, 80]) == [350, 370, 440]
  expect follow_bearings((0, 450), [80, 10, 350]) == [440, 370, 350]
  expect follow_bearings((-270, 270), [260, 300, 10]) == [-100, -60, 10]
  expect follow_bearings((0, 450), [80, 150, 220]) == [80, 150, 220]
}

test "of two turns that fit, the one that's further from the stops is chosen" {
  expect follow_bearings((0, 450), [5, 30]) == [365, 390]
  expect follow_bearings((0, 450), [50, 80]) == [50, 80]
  expect follow_bearings((-720, 720), [340, 10]) == [-20, 10]
}

test "a stop itself can be reached" {
  expect follow_bearings((0, 360), [180, 270, 0]) == [180, 270, 360]
  expect follow_bearings((0, 360), [180, 90, 0]) == [180, 90, 0]
}

test "if no turn fits, the longest part is followed" {
  expect follow_bearings((0, 360), [340, 350, 10, 20, 30]) == [10, 20, 30]
  expect follow_bearings((0, 360), [330, 340, 350, 10, 20]) == [330, 340, 350]
  expect follow_bearings((90, 270), [80, 100, 200, 280]) == [100, 200]
  expect follow_bearings((90, 270), [350, 10]).is_empty()
}

test "of two parts that are equally long, the one that's further from the stops is followed" {
  expect follow_bearings((90, 270), [95, 100, 0, 170, 180]) == [170, 180]
  expect follow_bearings((90, 270), [260, 0, 100]) == [100]
}

test "of two parts that tie on room and on azimuth too, the earlier is followed" {
  points = waypoints_of(path_of([(100, 0), (0, 0), (100, 0)]), true_mount)
  expect limits((90, 270)).best_run(points).map(sample => sample.time) == [0]
}

test "exactly half a turn is made whichever way leaves room for the rest" {
  expect follow_bearings((0, 360), [90, 270, 90, 270]) == [90, 270, 90, 270]
  expect follow_bearings((-180, 180), [90, 270, 90, 270]) == [90, -90, 90, -90]
  expect follow_bearings((0, 450), [200, 20, 120]) == [200, 20, 120]
  expect follow_bearings((0, 450), [200, 20, 280]) == [200, 380, 280]
}

// The same, if the satellite is too high at all but the first and the last.
fn follow_across(range: (Int, Int), bearings: [Int]) -> List<Int> {
  sightings = bearings.map(bearing => Sighting { time: 0, bearing: bearing * 100, elevation: 0 })
  points = waypoints_of(sightings, true_mount)
  limits(range).best_run([points[0], points[points.size - 1]]).map(sample => sample.azimuth / 100)
}

test "across seconds that are left out, it goes the shorter way or the satellite's way" {
  expect follow_across((0, 360), [30, 130, 230]) == [30, 230]
  expect follow_across((0, 360), [230, 130, 30]) == [230, 30]
  expect follow_across((-180, 180), [30, 130, 230]) == [30, -130]
  expect follow_across((0, 360), [30, 210, 220]) == [30, 220]
  expect follow_across((0, 360), [220, 40, 30]) == [220, 30]
}

test "it doesn't unwind while they go by" {
  expect follow_across((0, 360), [350, 0, 10]).size == 1
  expect follow_across((0, 360), [30, 305, 220]).size == 1
  expect follow_across((0, 360), [350, 160, 330, 170, 10]).size == 1
}

// Returns the most bearings that an antenna at `azimuth` can go on to face before it meets a stop.
fn longest_drive(range: (Int, Int), azimuth: Int, bearings: [Int]) -> Int {
  bearing = bearings.first() else return 0
  var longest = 0
  for turns in -4..=4 {
    next = bearing + turns * 360
    if (next - azimuth).abs() <= 180 and range.0 <= next <= range.1 {
      longest = max(longest, 1 + longest_drive(range, next, bearings[1..]))
    }
  }

  longest
}

test "no part of a path that fits is longer than the one chosen" (
  bearings: List<u8>,
  low: i8,
  width: u8,
) {
  // Multiples of 90° are often exactly half a turn apart.
  step = each(47, 90)
  degrees = bearings.first_items(12).map(byte => Int(byte) * step % 360)
  range = (Int(low) * 3, Int(low) * 3 + Int(width) * 2)

  // Start the antenna at each bearing, on each turn, and drive it until it meets a stop.
  var longest = 0
  for start, first in degrees {
    for turns in -3..=3 {
      longest = max(longest, longest_drive(range, first + turns * 360, degrees[start..]))
    }
  }

  expect follow_bearings(range, degrees).size == longest
}

fn high_pass() -> Pass {
  view = View(low_orbit, alps)
  end = new_year + 200_000
  var from = new_year
  loop {
    pass = passes.next_pass(view, hills([(0, 0)]), from, end, end) else panic("there's a high pass")
    if pass.sightings.any(sighting => sighting.elevation > 6_500) { return pass }
    from = pass.set + 1
  }
}

test "only the seconds that are too high or too low are left out" {
  pass = high_pass()
  expect limits((-360, 360)).follow(pass).size == pass.sightings.size
  expect limits((-360, 360), (10, 60)).follow(pass).map(sample => sample.time)
    == pass.sightings
      .filter(sighting => 1_000 <= sighting.elevation <= 6_000)
      .map(sighting => sighting.time)
  expect limits((-360, 360), (-10, 0)).follow(pass).is_empty()
}

// The rest of these tests are about antennas with top speeds. Their angles are in whole degrees.

fn pursue_path(antenna: Antenna, speed: Speed, origin: Sample?, path: [Sighting]) -> List<Sample> {
  points = waypoints_of(path, antenna.mount)
    .filter(point => antenna.min_elevation <= point.elevation <= antenna.max_elevation)
  antenna.best_pursuit(speed, origin, points)
}

// Returns the time and the azimuth of each second that's taken, on a level path.
fn pursue_bearings(
  range: (Int, Int),
  rate: Int,
  bearings: [Int],
  parked_at: Int? = none,
) -> List<(Int, Int)> {
  speed = Speed { azimuth: rate * 100, elevation: rate * 100 }
  origin = parked_at.map(azimuth => Sample { time: 0, azimuth: azimuth * 100, elevation: 0 })
  pursue_path(limits(range), speed, origin, path_of(bearings.map(bearing => (bearing, 0))))
    .map(sample => (sample.time, sample.azimuth / 100))
}

test "an antenna that's outrun rejoins as soon as it can" {
  expect pursue_bearings((0, 360), 10, [5, 10, 20, 45, 48, 50, 52])
    == [(0, 5), (1, 10), (2, 20), (5, 50), (6, 52)]
}

test "it starts late if that takes more seconds" {
  expect pursue_bearings((0, 360), 10, [10, 60, 61, 62, 63, 64])
    == [(1, 60), (2, 61), (3, 62), (4, 63), (5, 64)]
}

test "it takes a second that's in time, even if holding back would gain more" {
  expect pursue_bearings((0, 360), 10, [50, 50, 50, 60, 30, 20, 20, 20])
    == [(0, 50), (1, 50), (2, 50), (3, 60), (7, 20)]
}

test "a way ends at a stop, even one that the satellite passes while the antenna is behind" {
  expect pursue_bearings((0, 100), 10, [50, 51, 100, 52]) == [(0, 50), (1, 51), (3, 52)]
  expect pursue_bearings((0, 100), 10, [50, 51, 101, 52]) == [(0, 50), (1, 51)]
}

test "an antenna that's behind goes the way that the satellite went, though the other is shorter" {
  expect pursue_bearings((-360, 720), 60, [0, 0, 0, 0, 150, 300, 300, 300, 300, 300])
    == [(0, 0), (1, 0), (2, 0), (3, 0), (8, 300), (9, 300)]
}

test "after exactly half a turn, it rejoins on whichever side has room for the rest" {
  expect pursue_bearings((0, 450), 90, [200, 200, 20, 20, 80, 120])
    == [(0, 200), (1, 200), (3, 20), (4, 80), (5, 120)]
  expect pursue_bearings((0, 450), 90, [200, 200, 20, 20, 320, 280])
    == [(0, 200), (1, 200), (3, 380), (4, 320), (5, 280)]
}

test "ties go to the most room, then the lowest azimuth, and then the earliest start" {
  expect pursue_bearings((0, 360), 1, [10, 100, 300]) == [(1, 100)]
  expect pursue_bearings((0, 360), 1, [260, 100]) == [(1, 100)]
  expect pursue_bearings((90, 270), 1, [100, 0, 100]) == [(0, 100)]
}

test "forks that are as good are settled by the shorter swing, and then anticlockwise" {
  expect pursue_bearings((-360, 360), 180, [0, 180]) == [(0, 0), (1, -180)]

  path = path_of([(30, 0), (130, 90), (230, 0)])
  speed = Speed { azimuth: 36_000, elevation: 36_000 }
  origin = Sample { time: 0, azimuth: 30_00, elevation: 0 }
  expect pursue_path(limits((-180, 280), (0, 80)), speed, origin, path).last()?.azimuth == -130_00
}

test "the start is one that the antenna can get to, on whatever turn that is" {
  expect pursue_bearings((0, 450), 10, [50, 50, 50], parked_at: 410)
    == [(0, 410), (1, 410), (2, 410)]
  expect pursue_bearings((0, 450), 10, [50, 50, 50], parked_at: 70) == [(2, 50)]
  expect pursue_bearings((0, 450), 10, [50, 50, 50], parked_at: 71).is_empty()
}

// A slow model of the rules that README.md gives for choosing a table. It lists every way, and
// drives along each.

fn model_is_in_time(speed: Speed, from: Sample, to: Sample) -> Bool {
  seconds = to.time - from.time
  max(from.azimuth, to.azimuth) - min(from.azimuth, to.azimuth) <= seconds * speed.azimuth
    and max(from.elevation, to.elevation) - min(from.elevation, to.elevation)
      <= seconds * speed.elevation
}

// The antenna may swing up to half a turn, or as far round as the satellite went.
fn model_can_swing(path: [Sighting], from: Sample, to: Sample) -> Bool {
  var least = 0, most = 0
  for time in from.time..to.time {
    step = (path[time + 1].bearing - path[time].bearing).floor_mod(36_000)
    least += if step >= 18_000 { step - 36_000 } else { step }
    most += if step > 18_000 { step - 36_000 } else { step }
  }

  swing = to.azimuth - from.azimuth
  swing.abs() <= 18_000 or 0 < swing <= most or least <= swing < 0
}

fn on_each_turn(antenna: Antenna, second: Sighting) -> List<Sample> {
  [-4, -3, -2, -1, 0, 1, 2, 3]
    .map(turns => second.bearing + turns * 36_000 + antenna.mount.offset)
    .filter(azimuth => antenna.min_azimuth <= azimuth <= antenna.max_azimuth)
    .map(azimuth => Sample { time: second.time, azimuth, elevation: second.elevation })
}

fn model_ways(antenna: Antenna, path: [Sighting]) -> List<List<Sample>> {
  var ways = List<List<Sample>>(), open = List<List<Sample>>()
  for second in path {
    if not antenna.min_elevation <= second.elevation <= antenna.max_elevation { continue }
    var longer = List<List<Sample>>()
    for sample in on_each_turn(antenna, second) {
      longer.push([sample])
      for way in open {
        if model_can_swing(path, way[way.size - 1], sample) { longer.push(way + [sample]) }
      }
    }

    ways.extend(longer)
    open = longer
  }

  ways
}

fn model_drive(speed: Speed, way: [Sample]) -> List<Sample> {
  var taken: List<Sample> = [way[0]]
  for sample in way[1..] {
    if model_is_in_time(speed, taken[taken.size - 1], sample) { taken.push(sample) }
  }

  taken
}

fn model_rank(antenna: Antenna, taken: [Sample]) -> (Int, Int, Int, Int) {
  rooms = taken.map(sample => {
    min(sample.azimuth - antenna.min_azimuth, antenna.max_azimuth - sample.azimuth)
  })

  (taken.size, rooms.min() else 0, -taken[0].azimuth, -taken[0].time)
}

test "the seconds taken are those of the best of all the ways" (seed: u64) {
  has_offset = each(false, true)
  var rng = random.new(seed), bearing = 0
  for _ in 0..20 {
    // Coarse angles make ties, exact half turns and moves at exactly top speed common.
    path = path_of(List.filled_by(1 + rng.below(12), _ => {
      bearing = (bearing + [0, 0, 10, 20, 350, 340, 90, 150, 180, 240][rng.below(10)]) % 360
      (bearing, [10, 10, 20, 30, 50, 90][rng.below(6)])
    }))

    low = rng.below(72) * 10 - 540
    antenna = Antenna {
      ..limits((low, low + rng.below(90) * 10), (0, 80)),
      mount: Mount { offset: if has_offset { (rng.below(37) - 18) * 10_00 } else { 0 } },
    }

    speed = Speed {
      azimuth: [5, 10, 30, 60, 90, 180, 360][rng.below(7)] * 100,
      elevation: [5, 10, 20, 360][rng.below(4)] * 100,
    }

    parked = Sample { time: 0, azimuth: (low + rng.below(50) * 10) * 100, elevation: 10_00 }
    origin: Sample? = if rng.below(2) == 0 { parked } else { none }
    drives = model_ways(antenna, path)
      .filter(way => origin is none or model_is_in_time(speed, parked, way[0]))
      .map(way => model_drive(speed, way))

    taken = pursue_path(antenna, speed, origin, path)
    if drives.is_empty() {
      expect taken.is_empty()
    } else {
      expect drives.has(taken)
      expect model_rank(antenna, taken) == drives.map(drive => model_rank(antenna, drive)).max()
    }
  }
}
