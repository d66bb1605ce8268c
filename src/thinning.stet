// Thins a table for an antenna that moves steadily from each sample to the next.
import ./units { Sample, is_in_time_order }

// In hundredths of a degree. Rounding alone can put a sample this far off a straight line.
const negligible_error = 1.0

// The samples between two that are kept, and the one of them that the antenna would miss by most.
data Gap { from: Size, to: Size, worst: Size, error: F64 }

// Returns none if a steady move from `from` to `to` passes through all the samples between them.
fn measure_gap(samples: [Sample], from: Size, to: Size) -> Gap? {
  claim if result is some(gap) { gap.from == from and gap.to == to and from < gap.worst < to }

  start = samples[from]
  end = samples[to]
  var worst: Size? = none, worst_error = negligible_error
  for at in from + 1..to {
    sample = samples[at]
    share = F64(sample.time - start.time) / F64(end.time - start.time)
    error = max(
      (F64(sample.azimuth - start.azimuth) - share * F64(end.azimuth - start.azimuth)).abs(),
      (
        F64(sample.elevation - start.elevation) - share * F64(end.elevation - start.elevation)
      ).abs(),
    )
    if error > worst_error {
      worst = at
      worst_error = error
    }
  }

  Gap { from, to, worst: try worst, error: worst_error }
}

fn add_gaps_around(edit gaps: List<Gap>, samples: [Sample], from: Size, middle: Size, to: Size) {
  if measure_gap(samples, from, middle) is some(gap) { gaps.push(gap) }
  if measure_gap(samples, middle, to) is some(gap) { gaps.push(gap) }
}

// Starts from the three samples that have to stay, and keeps adding the one that's missed by most.
// Returns whether each is kept.
fn choose(samples: [Sample], highest: Size, max_count: Int) -> List<Bool> {
  require highest < samples.size, max_count >= 3
  claim result.size == samples.size and result.count_of(true) <= max_count
  claim never panics
  claim result[0] and result[highest] and result[samples.size - 1]

  last = samples.size - 1
  var is_kept = List.filled(samples.size, false), gaps = List<Gap>()
  is_kept[0] = true
  is_kept[highest] = true
  is_kept[last] = true
  add_gaps_around(edit gaps, samples, 0, highest, last)
  for count in is_kept.count(is_set => is_set)..max_count {
    invariant is_kept.size == samples.size and is_kept.count_of(true) <= count
    invariant every gap in gaps { gap.from < gap.worst < gap.to < samples.size }

    gap = gaps.swap_remove(gaps.find_max_by(gap => gap.error) else break)
    is_kept[gap.worst] = true
    add_gaps_around(edit gaps, samples, gap.from, gap.worst, gap.to)
  }

  is_kept
}

pub spec fn keeps_first_highest_and_last(thinned: [Sample], samples: [Sample]) -> Bool {
  samples.size > 0
    and thinned.first() == samples[0]
    and thinned.last() == samples[samples.size - 1]
    and any kept in thinned {
      every sample in samples { sample.elevation <= kept.elevation }
    }
}

pub fn thin(samples: [Sample], max_count: Int) -> List<Sample> {
  require samples.size > 0, max_count >= 3
  proved require is_in_time_order(samples)
  claim 1 <= result.size <= max_count
  claim every sample in result { samples.has(sample) }
  claim keeps_first_highest_and_last(result, samples)
  claim is_in_time_order(result)

  highest = samples.find_max_by(sample => sample.elevation) else panic("there's a sample")
  is_kept = choose(samples, highest, max_count)
  var thinned = List<Sample>()
  for at, sample in samples {
    invariant thinned.size == is_kept[..at].count_of(true)
    invariant if at > 0 { thinned.first() == samples[0] }
    invariant if at > 0 and is_kept[at - 1] { thinned.last() == samples[at - 1] }
    invariant if at > highest { thinned.has(samples[highest]) }

    if is_kept[at] { thinned.push(sample) }
  }

  thinned
}
