// Orbits and stations for the tests to share.
import ./orbit { Orbit }

pub const new_year = 1_798_761_600  // 2027-01-01T00:00:00Z

// Like the International Space Station's.
pub const low_orbit: Orbit = Orbit {
  epoch: Moment.from_seconds(new_year),
  max_age_hours: 72,
  semi_major_axis_km: 6_796.0,
  eccentricity: 0.0005,
  inclination: 51.64,
  ascending_node: 200.0,
  argument_of_perigee: 80.0,
  mean_anomaly: 10.0,
}

// Spends most of each 12 hours high over the north.
pub const molniya: Orbit = Orbit {
  ..low_orbit,
  semi_major_axis_km: 26_600.0,
  eccentricity: 0.74,
  inclination: 63.4,
  argument_of_perigee: 270.0,
}
