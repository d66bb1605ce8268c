// Finds when a satellite is clear of a station's skyline.
import ./mount { Mount }
import ./sky { View }
import ./skyline { Skyline }
import ./units { Bearing, Elevation, Sample, Time, last_time }

// Some satellites never set. The station asks again for the rest of a longer pass.
pub const max_pass_seconds = 64_800

// Where the satellite is at one second, from true north. A Sample is what an antenna's axes read
// when it faces there.
pub data Sighting { time: Time, bearing: Bearing, elevation: Elevation }

// An unbroken run of whole seconds at which the satellite is clear of the skyline.
pub type Pass {
  pub readonly rise: Time,
  pub readonly set: Time,
  pub readonly sightings: List<Sighting>,  // one for each second
  pub readonly is_cut_short: Bool,         // true if it wasn't seen to set
}
  claim @rise <= @set <= @rise + max_pass_seconds and @sightings.size == @set - @rise + 1
  claim every at, sighting in @sightings { sighting.time == @rise + at }

// True if the sample points where the satellite is at its time, on any turn of the cable.
pub spec fn Pass.is_aimed_at_by(self, mount: Mount, sample: Sample) -> Bool {
  @rise <= sample.time <= @set
    and sample.elevation == @sightings[sample.time - @rise].elevation
    and mount.bearing_at(sample.azimuth) == @sightings[sample.time - @rise].bearing
}

// True if the sample points where the view has the satellite at its time, on any turn of the cable.
pub spec fn points_at(view: View, mount: Mount, sample: Sample) -> Bool {
  view.look(sample.time) returns _
    and mount.bearing_at(sample.azimuth) == view.look(sample.time).bearing
    and sample.elevation == view.look(sample.time).elevation
}

// True if the view has the satellite there at that time.
pub spec fn Sighting.is_in(self, view: View) -> Bool {
  view.look(@time) returns _
    and @bearing == view.look(@time).bearing
    and @elevation == view.look(@time).elevation
}

pub spec fn is_clear_at(view: View, skyline: Skyline, time: Int) -> Bool {
  0 <= time <= last_time
    and view.look(time) returns _
    and skyline.is_clear_spec(view.look(time).bearing, view.look(time).elevation)
}

// True if the pass is what the station sees, and goes on until the satellite is hidden, unless it's
// cut short after 18 hours or at `last_set`.
pub spec fn Pass.is_seen(self, view: View, skyline: Skyline, last_set: Int) -> Bool {
  @set <= last_set
    and every sighting in @sightings {
      sighting.is_in(view) and skyline.is_clear_spec(sighting.bearing, sighting.elevation)
    }
    and if @is_cut_short {
      @set == min(@rise + 18 * 3_600, last_set)
    } else {
      not is_clear_at(view, skyline, @set + 1)
    }
}

pub spec fn Pass.only_grazes_spec(self, skyline: Skyline) -> Bool {
  every sighting in @sightings { skyline.is_grazed_spec(sighting.bearing, sighting.elevation) }
}

// Rounding can split such a scrap off a real pass, which a station that asks once would then lose.
pub fn Pass.only_grazes(self, skyline: Skyline) -> Bool {
  proved require every sighting in @sightings {
    skyline.is_clear_spec(sighting.bearing, sighting.elevation)
  }

  claim result == @only_grazes_spec(skyline)

  @sightings.all(sighting => skyline.is_grazed(sighting.bearing, sighting.elevation))
}

// Looks at every second at which the satellite might be clear, so that it can't miss a glimpse
// through a notch in the hills.
fn first_clear_time(view: View, skyline: Skyline, from: Int, until: Time) -> Time? {
  require from >= 0
  claim if result is some(time) { from <= time <= until and is_clear_at(view, skyline, time) }
  claim if view.can_skip_safely(skyline.lowest, from, until) {
    every time in from..(result else until + 1) { not is_clear_at(view, skyline, time) }
  }

  var time = from
  while time <= until {
    invariant if view.can_skip_safely(skyline.lowest, from, until) {
      every earlier in from..min(time, until + 1) { not is_clear_at(view, skyline, earlier) }
    }

    proof skyline.hides_up_to_its_lowest()
    look = view.look(time)
    if skyline.is_clear(look.bearing, look.elevation) { return time }
    time += 1 + view.seconds_below(look, skyline.lowest)
  }

  none
}

// Returns the first pass that's under way at some time from `from` to `last_rise`, leaving out any
// part of it that's before `from` or after `last_set`.
pub fn next_pass(
  view: View,
  skyline: Skyline,
  from: Int,
  last_rise: Time,
  last_set: Time,
) -> Pass? {
  require from >= 0, last_rise <= last_set
  claim if result is some(pass) {
    from <= pass.rise <= last_rise and pass.is_seen(view, skyline, last_set)
  }

  claim if view.can_skip_safely(skyline.lowest, from, last_rise) {
    every time in from..(result?.rise else last_rise + 1) { not is_clear_at(view, skyline, time) }
  }

  rise = try first_clear_time(view, skyline, from, last_rise)
  end = min(rise + max_pass_seconds, last_set)
  var sightings = List<Sighting>()
  for time in rise..end + 1 {
    invariant sightings.size == time - rise

    invariant every sighting in sightings {
      sighting.is_in(view) and skyline.is_clear_spec(sighting.bearing, sighting.elevation)
    }

    look = view.look(time)
    if not skyline.is_clear(look.bearing, look.elevation) {
      return Pass { rise, set: time - 1, sightings, is_cut_short: false }
    }

    sightings.push(Sighting { time, bearing: look.bearing, elevation: look.elevation })
  }

  Pass { rise, set: end, sightings, is_cut_short: true }
}
