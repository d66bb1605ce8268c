import ./fixtures {
  AnyHills, AnyOrbit, AnySite, alps, geostationary, hills, limits, low_orbit, new_year,
}
import ./mount { Offset }
import ./skyline { Point }
import ./skyline_model { exact_heights, real_passes, walks_into_a_hill }
import ./speed { Speed }
import ./wire

const hour = 3_600

const open_station: Station = Station {
  site: alps,
  skyline: hills([(0, 0)]),
  antenna: limits((-360, 360)),
}

const equator: Station = Station {
  ..open_station,
  site: sky.Site { latitude: 0.0, longitude: 0.0, altitude_m: 0.0 },
}

fn at_offset(station: Station, offset: Offset) -> Station {
  Station { ..station, antenna: Antenna { ..station.antenna, mount: Mount { offset } } }
}

fn at_speed(station: Station, azimuth: Int, elevation: Int) -> Station {
  Station { ..station, antenna: Antenna { ..station.antenna, speed: Speed { azimuth, elevation } } }
}

// Gives both axes a speed from 0.1° to 2.65° a second, or leaves the antenna without speeds.
fn at_drawn_speed(station: Station, rate: u8?) -> Station {
  extra = rate else return station
  at_speed(station, 10 + Int(extra), 10 + Int(extra))
}

// An orbit and a place to watch it from, for the drawn tests.
data AnySetting { orbit: AnyOrbit, site: AnySite, hills: AnyHills }

// The orbit's data lasts four hours. The antenna tilts from 5° to 80°, and its azimuth stops are in
// whole degrees.
fn AnySetting.build(self, stops: (Int, Int)) -> (Orbit, Station) {
  (
    Orbit { ..@orbit.orbit(), max_age_hours: 4 },
    Station { site: @site.site(), skyline: @hills.skyline(), antenna: limits(stops, (5, 80)) },
  )
}

// Brings the perigee down to about 2,000 km or less, where a satellite can outrun an antenna.
fn AnySetting.with_low_perigee(self) -> AnySetting {
  AnySetting { ..self, orbit: AnyOrbit { ..@orbit, perigee_km: @orbit.perigee_km % 2_000 } }
}

fn plan_at(orbit: Orbit, station: Station, time: Time) -> Plan {
  plan(orbit, station, time, none, orbit.epoch, 146)
}

fn table_at(orbit: Orbit, station: Station, time: Time) -> Table {
  :pass(table) = plan_at(orbit, station, time) else panic("there's no pass")
  table
}

test "a table runs from the rise to the set" {
  table = table_at(low_orbit, open_station, new_year)
  expect table.samples.first()?.time == table.rise and table.samples.last()?.time == table.set
  expect not table.is_partial and not table.is_cut_short
  expect table_at(low_orbit, open_station, table.set + 1).rise > table.set + hour
}

test "a pass that's too low for the antenna is passed over, and a higher one is partial" {
  table = table_at(
    low_orbit,
    Station { ..open_station, antenna: limits((-360, 360), (65, 90)) },
    new_year,
  )
  expect table.rise > table_at(low_orbit, open_station, new_year).set
  expect table.is_partial and table.samples[0].time > table.rise + 200
}

test "the search gives up after a day, and says how far it looked" {
  far_side = Station { ..open_station, site: sky.Site { ..alps, longitude: 180.0 } }
  facing_north = Station { ..open_station, antenna: limits((-45, 45)) }
  expect plan_at(geostationary, each(far_side, facing_north), new_year)
    == :no_pass(new_year + 24 * hour)
  expect plan_at(geostationary, far_side, new_year + 70 * hour) == :no_pass(new_year + 72 * hour)
}

test "old data is refused, by the time asked or by the server's clock" {
  expect plan_at(geostationary, open_station, new_year + each(-72, 72) * hour) is :pass(_)
  expect plan_at(geostationary, open_station, new_year + each(-72 * hour - 1, 72 * hour + 1))
    == :stale_orbit
  expect plan(geostationary, open_station, new_year, none, geostationary.epoch + 73h, 146)
    == :stale_orbit
}

test "a table ends when its data expires" {
  table = table_at(geostationary, open_station, new_year + 71 * hour)
  expect table.set == new_year + 72 * hour and table.is_cut_short
}

test "the first and last times that can be asked about" {
  time = each(0, last_time)
  orbit = Orbit { ..low_orbit, epoch: Moment.from_seconds(time) }
  see_through = Station {
    site: alps,
    skyline: hills([(0, -90)]),
    antenna: limits((-1_080, 1_080), (-90, 90)),
  }

  expect table_at(orbit, see_through, time).rise == time
}

test "each sample aims at the satellite, and no earlier pass could be reached" (
  setting: AnySetting,
  min_azimuth: i8,
  width: u8,
  any_offset: Offset,
) {
  offset = each(0, any_offset)
  low = Int(min_azimuth) * 3
  (orbit, plain) = setting.build((low, low + 540 - Int(width) * 2))
  station = at_offset(plain, offset)
  antenna = station.antenna
  view = View(orbit, station.site)
  var quiet_until = new_year
  match plan_at(orbit, station, new_year) {
    :pass(table) => {
      quiet_until = table.rise - 1
      for sample in table.samples {
        look = view.look(sample.time)
        expect (look.bearing, look.elevation)
          == ((sample.azimuth - offset).floor_mod(36_000), sample.elevation)
      }
    }
    :no_pass(until) => quiet_until = until
    :stale_orbit | :no_speeds => panic("it's at its epoch, and gave no position")
  }

  real = real_passes(view, station.skyline, new_year, orbit.expiry())
  for time in new_year..=quiet_until {
    look = view.look(time)
    is_in_range = 500 <= look.elevation <= 8_000
      and (look.bearing + offset - antenna.min_azimuth).floor_mod(36_000)
        <= antenna.max_azimuth - antenna.min_azimuth
    expect not (is_in_range and real.any(((rise, set)) => rise <= time <= set))
  }
}

test "a pass straight overhead is followed whole, whichever way the antenna has to turn" {
  orbit = Orbit { ..low_orbit, inclination: each(0.0, 180.0) }
  antenna = limits(each((-180, 180), (0, 360)))
  expect not table_at(orbit, Station { ..equator, antenna }, new_year).is_partial
}

test "so is one that swings overhead and back" {
  orbit = Orbit {
    ..geostationary,
    eccentricity: 0.05,
    argument_of_perigee: 100.422,
    mean_anomaly: 0.0,
  }

  station = Station { ..equator, antenna: limits(each((-180, 180), (0, 360))) }
  table = table_at(orbit, station, new_year + 9 * hour)
  expect table.samples.chunks_by(sample => sample.azimuth).size == 3 and not table.is_partial
}

test "a pass that goes over half a turn while it's too high is followed again as it comes down" {
  // Like a GPS satellite's. Its bearing goes from -100° to 161°, by way of north.
  orbit = Orbit {
    ..low_orbit,
    semi_major_axis_km: 26_560.0,
    eccentricity: 0.0,
    inclination: 55.0,
    ascending_node: 40.0,
    argument_of_perigee: 0.0,
    mean_anomaly: 350.0,
  }

  whole = table_at(orbit, Station { ..open_station, antenna: limits((-180, 180)) }, new_year)
  expect not whole.is_partial

  antenna = limits((-180, 180), (0, 75))
  table = table_at(orbit, Station { ..open_station, antenna }, new_year)
  expect table.samples.first() == whole.samples.first()
  expect table.samples.last() == whole.samples.last() and table.is_partial
}

test "an antenna that's fast enough gets the table that it would without speeds" {
  (orbit, place) =
    each((low_orbit, open_station), (Orbit { ..low_orbit, inclination: 0.0 }, equator))
  station = Station {
    ..place,
    antenna: limits(each((-180, 180), (0, 360), (-1_080, 1_080)), (5, each(60, 90))),
  }

  var time = new_year
  for _ in 0..8 {
    table = table_at(orbit, station, time)
    expect table_at(orbit, at_speed(station, 360_00, 360_00), time) == table
    time = table.set + 1
  }
}

test "an antenna that has hours of unwinding to do is given the first pass after that" {
  station = at_speed(Station { ..open_station, antenna: limits((0, 360)) }, 10, 10)
  stowed = Position { azimuth: -1080_00, elevation: 0 }
  :pass(table) = plan(geostationary, station, new_year, stowed, geostationary.epoch, 3)
    else panic("it never sets")
  first = table.samples[0]
  expect table.rise == new_year and table.is_outrun
  expect first.time - new_year == (first.azimuth + 1080_00).ceil_div(10)

  expiring = new_year + 71 * hour
  expect plan(geostationary, station, expiring, stowed, geostationary.epoch, 3)
    == :no_pass(new_year + 72 * hour)
}

test "no table is too fast for its antenna, and none that it could get to is passed over" (
  setting: AnySetting,
  rates: (u8, u8),
  position: Position,
  room: u8,
) {
  (across, up) = (10 + Int(rates.0), 10 + Int(rates.1))
  (orbit, plain) = setting.with_low_perigee().build((-90, 450))
  station = at_speed(plain, across, up)
  view = View(orbit, station.site)
  var quiet_until = new_year
  match plan(orbit, station, new_year, position, orbit.epoch, 3 + Int(room) % 144) {
    :pass(table) => {
      quiet_until = table.rise - 1
      expect table.is_partial or not table.is_outrun

      var last = Sample { time: new_year, azimuth: position.azimuth, elevation: position.elevation }
      for sample in table.samples {
        expect (sample.azimuth - last.azimuth).abs() <= across * (sample.time - last.time)
        expect (sample.elevation - last.elevation).abs() <= up * (sample.time - last.time)
        last = sample
      }
    }
    :no_pass(until) => quiet_until = until
    :stale_orbit | :no_speeds => panic("it's at its epoch, and has speeds")
  }

  real = real_passes(view, station.skyline, new_year, orbit.expiry())
  for time in new_year..=quiet_until {
    look = view.look(time)
    can_tilt = 5_00 <= look.elevation <= 80_00
      and (look.elevation - position.elevation).abs() <= up * (time - new_year)
    can_turn = [look.bearing - 360_00, look.bearing, look.bearing + 360_00].any(azimuth => {
      -90_00 <= azimuth <= 450_00
        and (azimuth - position.azimuth).abs() <= across * (time - new_year)
    })

    expect not (can_tilt and can_turn and real.any(((rise, set)) => rise <= time <= set))
  }
}

test "moving the offset, the stops and the position together moves only the table's azimuths" (
  setting: AnySetting,
  stops: (i8, u8),
  rate: u8?,
  parked_at: i16,
  offset: Offset,
) {
  low = Int(stops.0) * 3
  (orbit, plain) = setting.with_low_perigee().build((low, low + 520 - Int(stops.1) * 2))
  station = at_drawn_speed(plain, rate)
  position = rate.map(_ => Position { azimuth: Int(parked_at), elevation: 45_00 })

  var expected = plan(orbit, station, new_year, position, orbit.epoch, 20)
  if edit expected is :pass(table) {
    for edit sample in table.samples { sample.azimuth += offset }
  }

  var turned = at_offset(station, offset)
  turned.antenna = Antenna {
    ..turned.antenna,
    min_azimuth: station.antenna.min_azimuth + offset,
    max_azimuth: station.antenna.max_azimuth + offset,
  }

  reading = position.map(parked => Position { ..parked, azimuth: parked.azimuth + offset })
  expect plan(orbit, turned, new_year, reading, orbit.epoch, 20) == expected
}

test "an offset can bring a satellite within the stops, or put it beyond them" {
  facing_north = Station { ..open_station, antenna: limits((-45, 45)) }
  expect plan_at(geostationary, at_offset(facing_north, each(-180_00, 180_00)), new_year)
    is :pass(_)

  facing_south = Station { ..open_station, antenna: limits((135, 225)) }
  expect plan_at(geostationary, facing_south, new_year) is :pass(_)
  expect plan_at(geostationary, at_offset(facing_south, 90_00), new_year)
    == :no_pass(new_year + 24 * hour)
}

test "the cable's outermost turns can be used, whatever the offset" (offset: Offset) {
  for low in [-1_080, 720] {
    station = at_offset(Station { ..open_station, antenna: limits((low, low + 360)) }, offset)
    first = table_at(geostationary, station, new_year + 71 * hour).samples[0]
    bearing = View(geostationary, alps).look(first.time).bearing
    expect (first.azimuth - offset).floor_mod(36_000) == bearing
  }
}

// A spike on one quarter of a low skyline. It's from 0.02° to 5° wide, and up to 67° high.
data AnyMast { place: u8, half_width: u8, height: u8 }

fn skyline_with(masts: [AnyMast; 4]) -> Skyline {
  var points = List<Point>()
  for quarter, mast in masts {
    foot = quarter * 90_00 + Int(mast.place) * 33
    half_width = Int(mast.half_width) + 1
    points.push(Point { bearing: foot, elevation: 3_00 })
    points.push(Point { bearing: foot + half_width, elevation: 67_00 - Int(mast.height) * 25 })
    points.push(Point { bearing: foot + 2 * half_width, elevation: 3_00 })
  }

  Skyline.of(points) else panic("each mast is within its quarter")
}

test "flag 8 is sent exactly when the path between samples meets a hill" (
  masts: [AnyMast; 4],
  min_azimuth: i8,
  rate: u8?,
  offset: Offset,
) {
  low = Int(min_azimuth) * 4
  plain = Station { site: alps, skyline: skyline_with(masts), antenna: limits((low, low + 540)) }
  station = at_drawn_speed(at_offset(plain, offset), rate)
  heights = exact_heights(station.skyline)
  for room in [4, 8, 146] {
    var time = new_year
    while plan(low_orbit, station, time, none, low_orbit.epoch, room) is :pass(table) {
      var meets_a_hill = false
      for at in 1..table.samples.size {
        if walks_into_a_hill(heights, offset, table.samples[at - 1], table.samples[at]) {
          meets_a_hill = true
        }
      }

      expect ((wire.pass_reply(7, table)[9] & 8) != 0) == meets_a_hill
      time = table.set + 1
    }
  }
}

type Lift = Int where -3 <= it <= 3

test "a slow satellite's passes along a ridge are given whole, except for those that only graze" (
  minutes: u8,
  lifts: (Lift, Lift),
) {
  orbit = Orbit { ..low_orbit, semi_major_axis_km: 26_560.0, max_age_hours: 5 }
  view = View(orbit, alps)

  // The ridge runs along two minutes of the satellite's path, give or take 0.03°.
  ends = [(0, lifts.0), (2, lifts.1)].map(((later, lift)) => {
    look = view.look(new_year + (Int(minutes) + later) * 60)
    Point { bearing: look.bearing, elevation: look.elevation + lift }
  })

  ridge = Skyline.of(ends.sorted_by(point => point.bearing)) else panic("the satellite moves")
  station = Station { site: alps, skyline: ridge, antenna: limits((-1_080, 1_080), (-90, 90)) }

  var given = List<(Int, Int)>(), time = new_year
  while plan_at(orbit, station, time) is :pass(table) {
    given.push((table.rise, table.set))
    time = table.set + 1
  }

  expect given == real_passes(view, ridge, new_year, orbit.expiry())
}

test "a pass is given if the antenna can reach only its grazing seconds" {
  first = table_at(low_orbit, open_station, new_year).samples[0]
  skyline =
    Skyline.of([Point { bearing: 0, elevation: first.elevation - 1 }]) else panic("it has a point")
  antenna = Antenna { ..open_station.antenna, max_elevation: first.elevation }
  table = table_at(low_orbit, Station { site: alps, skyline, antenna }, new_year)
  expect table.rise == first.time
    and table.samples.all(sample => sample.elevation == first.elevation)
}

test "a satellite that grazes all day has no pass" {
  look = View(geostationary, alps).look(new_year)
  (clearance, has_a_pass) = each((1, false), (2, true))
  skyline = Skyline.of([Point { bearing: 0, elevation: look.elevation - clearance }])
    else panic("it has a point")
  match plan_at(geostationary, Station { ..open_station, skyline }, new_year) {
    :pass(table) => expect has_a_pass and table.rise == new_year
    other => expect not has_a_pass and other == :no_pass(new_year + 24 * hour)
  }
}
