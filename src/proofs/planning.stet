// What follows from a table being the best one for its pass.
part of planning

proof fn times_spread_out(samples: [Sample], from: Int, to: Int) {
  require is_in_time_order(samples), 0 <= from <= to < samples.size
  decreases to
  claim samples[to].time - samples[from].time >= to - from

  if to > from { times_spread_out(samples, from, to - 1) }
}

proof fn full_track_has_every_second(antenna: Antenna, track: [Sample], pass: Pass) {
  require antenna.is_track(track, pass), track.size >= pass.sightings.size
  claim track.size == pass.sightings.size
  claim every at, sample in track { sample.time == pass.rise + at }

  times_spread_out(track, 0, track.size - 1)
}

proof fn aiming_at_the_pass_is_pointing(view: View, mount: Mount, pass: Pass) {
  require every sighting in pass.sightings { sighting.is_in(view) }
  claim every sample: Sample {
    pass.is_aimed_at_by(mount, sample)
      == (pass.rise <= sample.time <= pass.set and points_at(view, mount, sample))
  }
}

proof fn longest_drive_is_whole_if_any_is(
  view: View,
  antenna: Antenna,
  origin: Sample?,
  pass: Pass,
  drive: List<Sample>,
) {
  require every sighting in pass.sightings { sighting.is_in(view) }
  require antenna.is_longest_drive(drive, pass, origin)
  claim (drive.size >= pass.sightings.size)
    == can_follow_whole(view, antenna, origin, pass.rise, pass.set)

  if drive.size >= pass.sightings.size { full_track_has_every_second(antenna, drive, pass) }
}

proof fn thinned_full_track_spans_the_pass(
  view: View,
  antenna: Antenna,
  pass: Pass,
  track: [Sample],
  table: Table,
) {
  require every sighting in pass.sightings { sighting.is_in(view) }
  require antenna.is_track(track, pass), track.size >= pass.sightings.size
  require table.rise == pass.rise, table.set == pass.set
  require thinning.keeps_first_highest_and_last(table.samples, track)
  claim table.spans_its_pass(view)

  full_track_has_every_second(antenna, track, pass)
  prove every other: Sighting {
    if pass.rise <= other.time <= pass.set and other.is_in(view) {
      other.elevation == track[other.time - pass.rise].elevation
    }
  }
}

proof fn best_table_is_faithful(
  view: View,
  antenna: Antenna,
  origin: Sample?,
  pass: Pass,
  table: Table,
) {
  require every sighting in pass.sightings { sighting.is_in(view) }
  require table.is_for(pass, antenna, origin)
  claim every sample in table.samples { points_at(view, antenna.mount, sample) }
  claim table.is_partial == not can_follow_whole(view, antenna, origin, table.rise, table.set)
  claim table.is_partial or table.spans_its_pass(view)

  aiming_at_the_pass_is_pointing(view, antenna.mount, pass)
  prove every drive: List<Sample> {
    if antenna.is_longest_drive(drive, pass, origin) {
      (drive.size >= pass.sightings.size)
        == can_follow_whole(view, antenna, origin, pass.rise, pass.set)
    }
  } by {
    longest_drive_is_whole_if_any_is(view, antenna, origin, pass, drive)
  }

  prove every drive: List<Sample> {
    if antenna.is_longest_drive(drive, pass, origin)
        and drive.size >= pass.sightings.size
        and thinning.keeps_first_highest_and_last(table.samples, drive) {
      table.spans_its_pass(view)
    }
  } by {
    thinned_full_track_spans_the_pass(view, antenna, pass, drive, table)
  }
}

proof fn pass_with_no_drive_is_out_of_reach(
  view: View,
  station: Station,
  origin: Sample?,
  pass: Pass,
) {
  require every sighting in pass.sightings { sighting.is_in(view) }
  require station.antenna.is_longest_drive([], pass, origin)
  claim every sample: Sample {
    if pass.rise <= sample.time <= pass.set and points_at(view, station.antenna.mount, sample) {
      not (station.antenna.can_reach(sample) and station.antenna.can_get_to(origin, sample))
    }
  }

  prove every sample: Sample {
    if pass.is_aimed_at_by(station.antenna.mount, sample) {
      not (station.antenna.can_reach(sample) and station.antenna.can_get_to(origin, sample))
    }
  } by {
    prove if station.antenna.can_reach(sample) { station.antenna.is_track([sample], pass) }
  }
}

proof fn grazing_pass_is_no_chance(
  view: View,
  orbit: Orbit,
  skyline: Skyline,
  asked: Int,
  pass: Pass,
) {
  require pass.is_seen(view, skyline, min(orbit.expiry(), last_time)),
    pass.only_grazes_spec(skyline)
  claim if can_rise_at(view, skyline, asked, pass.rise) {
    every time in pass.rise..pass.set + 1 {
      is_in_a_grazing_pass(view, orbit, skyline, asked, time)
    }
  }
}

proof fn moves_in_time_add_up(
  antenna: Antenna,
  origin: Sample?,
  drive: [Sample],
  from: Int,
  to: Int,
) {
  require antenna.can_keep_up(origin, drive), 0 <= from <= to < drive.size
  decreases to
  claim antenna.can_get_to(drive[from], drive[to])

  if to > from { moves_in_time_add_up(antenna, origin, drive, from, to - 1) }
}

proof fn thinning_keeps_the_pace(
  antenna: Antenna,
  origin: Sample?,
  drive: [Sample],
  thinned: [Sample],
) {
  require antenna.can_keep_up(origin, drive), is_in_time_order(drive), is_in_time_order(thinned)
  require thinned.first() == drive.first(), every sample in thinned { drive.has(sample) }
  claim antenna.can_keep_up(origin, thinned)

  prove every to in 0..drive.size {
    every from in 0..to + 1 { antenna.can_get_to(drive[from], drive[to]) }
  } by {
    moves_in_time_add_up(antenna, origin, drive, from, to)
  }
}

proof fn pass_is_clear_throughout(view: View, skyline: Skyline, pass: Pass, last_set: Int) {
  require pass.is_seen(view, skyline, last_set)
  claim every time in pass.rise..pass.set + 1 { is_clear_at(view, skyline, time) } by {
    prove pass.sightings[time - pass.rise].is_in(view)
  }
}
