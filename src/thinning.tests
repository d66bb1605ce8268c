import ./fixtures { alps, hills, limits, low_orbit, molniya, new_year, path_of }
import ./passes
import ./sky { View }

fn kept_times(angles: [(Int, Int)], max_count: Int) -> List<Int> {
  samples = path_of(angles)
    .map(seen => Sample { time: seen.time, azimuth: seen.bearing, elevation: seen.elevation })
  thin(samples, max_count).map(sample => sample.time)
}

test "the first, highest and last stay, even where they're the same sample" {
  expect kept_times([(0, 1), (90, 2), (5, 3), (200, 2), (9, 1)], 3) == [0, 2, 4]
  expect kept_times([(0, 9), (1, 8), (2, 7)], 3) == [0, 2]
  expect kept_times([(0, 7), (1, 8), (2, 9)], 3) == [0, 2]
  expect kept_times([(0, 7)], 3) == [0]
}

test "spare room goes to the sample that would be missed by most" {
  expect kept_times([(0, 1), (90, 2), (5, 3), (200, 2), (9, 1)], 4) == [0, 2, 3, 4]
  expect kept_times([(0, 9), (50, 8), (2, 7)], 3) == [0, 1, 2]
}

test "a satellite that stands still needs only the ones that have to stay" {
  expect kept_times(List.filled(1_000, (180, 30)), 100).size <= 3
}

// Returns the most that either axis is off by, if the antenna moves steadily between samples.
fn worst_error(thinned: [Sample], samples: [Sample]) -> Int {
  var worst = 0
  for sample in samples[1..] {
    next = thinned.partition_point(kept => kept.time < sample.time)
    (a, b) = (thinned[next - 1], thinned[next])
    (before, after) = (sample.time - a.time, b.time - sample.time)
    azimuth = (a.azimuth * after + b.azimuth * before) / (before + after)
    elevation = (a.elevation * after + b.elevation * before) / (before + after)
    worst = max(worst, max((azimuth - sample.azimuth).abs(), (elevation - sample.elevation).abs()))
  }

  worst
}

test "a full packet follows real passes to within three hundredths of a degree" {
  view = View(each(low_orbit, molniya), alps)
  end = new_year + 200_000
  var from = new_year
  while passes.next_pass(view, hills([(0, 0)]), from, end, end) is some(pass) {
    samples = limits((-360, 360)).follow(pass)
    expect worst_error(thin(samples, 146), samples) <= 3
    from = pass.set + 1
  }
}

test "a table with room to spare misses nothing by over a hundredth of a degree" (
  steps: List<(u8, i8, i8)>,
  room: u8,
) {
  // The angles wander by a few hundredths, over uneven times.
  var samples: List<Sample> = [Sample { time: 0, azimuth: 0, elevation: 0 }]
  for (wait, across, up) in steps.first_items(40) {
    last = samples[samples.size - 1]
    samples.push(Sample {
      time: last.time + 1 + Int(wait) % 3,
      azimuth: last.azimuth + Int(across) % 5,
      elevation: last.elevation + Int(up) % 5,
    })
  }

  max_count = 3 + Int(room) % 40
  thinned = thin(samples, max_count)
  expect thinned.size == max_count or worst_error(thinned, samples) <= 1
}
