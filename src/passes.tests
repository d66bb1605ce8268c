import ./fixtures { AnyHills, AnyOrbit, AnySite, alps, geostationary, hills, low_orbit, new_year }

const day = 86_400

// Returns each pass's rise and set.
fn all_passes(view: View, skyline: Skyline, from: Time, until: Time) -> List<(Int, Int)> {
  var times = List<(Int, Int)>(), start: Int = from
  while next_pass(view, skyline, start, until, until) is some(pass) {
    times.push((pass.rise, pass.set))
    start = pass.set + 1
  }

  times
}

// The same, by looking at every second.
fn plain_passes(view: View, skyline: Skyline, from: Time, until: Time) -> List<(Int, Int)> {
  var times = List<(Int, Int)>(), was_clear = false
  for time in from..=until {
    look = view.look(time)
    is_clear = skyline.is_clear(look.bearing, look.elevation)
    if is_clear and not was_clear { times.push((time, time)) }
    if is_clear { times[times.size - 1].1 = time }
    was_clear = is_clear
  }

  times
}

test "the search finds what looking at every second does" (
  orbit: AnyOrbit,
  site: AnySite,
  hills: AnyHills,
) {
  view = View(orbit.orbit(), site.site())
  expect all_passes(view, hills.skyline(), new_year, new_year + 10_000)
    == plain_passes(view, hills.skyline(), new_year, new_year + 10_000)
}

test "hills delay the rise and hasten the set" {
  view = View(low_orbit, alps)
  open = all_passes(view, hills([(0, 0)]), new_year, new_year + day)
  expect open == plain_passes(view, hills([(0, 0)]), new_year, new_year + day)
  expect 5 <= open.size <= 8 and open.all(((rise, set)) => set - rise < 700)

  hidden = all_passes(view, hills([(0, 15)]), new_year, new_year + day)
  expect not hidden.is_empty()
  for (rise, set) in hidden { expect open.any(wide => wide.0 < rise and set < wide.1) }
}

test "a glimpse through a narrow notch is a pass" {
  view = View(low_orbit, alps)
  notch = hills([(99, 90), (100, 0), (101, 90)])
  glimpses = all_passes(view, notch, new_year, new_year + day)
  expect glimpses == plain_passes(view, notch, new_year, new_year + day)
  expect glimpses.any(((rise, set)) => set - rise < 5)
}

test "a pass that's under way begins at the time asked, and is cut short at the last time allowed" {
  view = View(low_orbit, alps)
  level = hills([(0, 0)])
  (rise, set) = all_passes(view, level, new_year, new_year + day)[1]
  late = next_pass(view, level, rise + 10, set, set + 1) else panic("it's up")
  expect late.rise == rise + 10 and late.set == set and not late.is_cut_short

  cut = next_pass(view, level, rise - 10, rise, set - 1) else panic("it rises just in time")
  expect cut.rise == rise and cut.set == set - 1 and cut.is_cut_short
  expect next_pass(view, level, rise - 10, rise - 1, set) is none
}

test "a satellite that never sets is followed for 18 hours" {
  pass = next_pass(View(geostationary, alps), hills([(0, 5)]), new_year, new_year, new_year + day)
    else panic("it's always up")
  expect pass.set - pass.rise == 18 * 3_600 and pass.is_cut_short
}
