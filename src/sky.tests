import ./fixtures { AnyOrbit, AnySite, geostationary, low_orbit, new_year }

// Example 12.a in Meeus's Astronomical Algorithms: 13h 10m 46.3668s, as 10 April 1987 began.
expect earth_angle(545_011_200).to_degrees().is_near(197.693195, 1e-4)

fn at_sea_level(latitude: F64, longitude: F64) -> Site {
  Site { latitude, longitude, altitude_m: 0.0 }
}

test "the Earth is flatter at the poles" {
  equator = View(low_orbit, at_sea_level(0.0, 90.0))
  pole = View(low_orbit, Site { latitude: 90.0, longitude: 0.0, altitude_m: 1_000.0 })
  expect (equator.position - vec3(0.0, 6_378.137, 0.0)).length() < 1e-6
  expect (pole.position - vec3(0.0, 0.0, 6_357.7523)).length() < 1e-4
}

test "a geostationary satellite stays where a dish is aimed" {
  time = new_year + each(0, 20_000, 200_000)
  expect View(geostationary, at_sea_level(0.0, 0.0)).look(time).elevation == 9_000

  // On the equator, tan(elevation) is (cos 60° - 6378.137 / 42164.17) / sin 60°.
  expect View(geostationary, at_sea_level(0.0, 60.0)).look(time)
    is Look { bearing: 27_000, elevation: 2_193, .. }
  expect View(geostationary, at_sea_level(0.0, -60.0)).look(time)
    is Look { bearing: 9_000, elevation: 2_193, .. }
  expect View(geostationary, at_sea_level(45.0, 0.0)).look(time)
    is Look { bearing: 18_000, elevation: 3_820, .. }
  expect View(geostationary, at_sea_level(-45.0, 0.0)).look(time)
    is Look { bearing: 0, elevation: 3_820, .. }
}

test "a satellite stays low for as long as was promised" (
  orbit: AnyOrbit,
  site: AnySite,
  elapsed: u16,
  elevation: Elevation,
) {
  view = View(orbit.orbit(), site.site())
  time = new_year + Int(elapsed)
  for later in 1..=view.seconds_below(view.look(time), elevation) {
    expect view.look(time + later).elevation <= elevation
  }
}

fn extreme_orbit(semi_major_axis_km: F64, eccentricity: F64, inclination: F64) -> Orbit {
  Orbit { ..low_orbit, semi_major_axis_km, eccentricity, inclination, mean_anomaly: 0.0 }
}

// The proofs that no pass is missed rest on this, so it's tried where the promise is tightest.
test "the promise holds at every second, for the fastest, slowest and most stretched orbits" {
  orbit = each(
    extreme_orbit(6_478.137, 0.0, 180.0),
    extreme_orbit(1_000_000.0, 0.0, 180.0),
    extreme_orbit(1_000_000.0, 0.9935, 0.0),
  )
  view = View(orbit, Site { latitude: 0.0, longitude: each(0.0, 180.0), altitude_m: 10_000.0 })

  // The later time is near the end of the longest age limit.
  from = new_year - 10_000 + each(0, 999_000 * 3_600)
  looks = List.filled_by(20_000, at => view.look(from + at))
  for elevation in [-8_000, -3_000, 0, 1_500, 4_000, 8_000] {
    var next_higher: Int? = none
    for at, look in reverse looks {
      if next_higher is some(higher) { expect at + view.seconds_below(look, elevation) < higher }
      if look.elevation > elevation { next_higher = at }
    }
  }
}
