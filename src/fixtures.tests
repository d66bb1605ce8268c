// Orbits, stations and paths for the tests to share.
import ./antenna { Antenna }
import ./orbit { Orbit }
import ./passes { Sighting }
import ./sky { Site }
import ./skyline { Point, Skyline }

pub const stations_file: [u8] = embed "../example/stations.json"
pub const orbits_file: [u8] = embed "../example/orbits.json"

pub const new_year = 1_798_761_600  // 2027-01-01T00:00:00Z

// Like the International Space Station's.
pub const low_orbit: Orbit = Orbit {
  epoch: Moment.from_seconds(new_year),
  max_age_hours: 72,
  semi_major_axis_km: 6_796.0,
  eccentricity: 0.0005,
  inclination: 51.64,
  ascending_node: 200.0,
  argument_of_perigee: 80.0,
  mean_anomaly: 10.0,
}

// Spends most of each 12 hours high over the north.
pub const molniya: Orbit = Orbit {
  ..low_orbit,
  semi_major_axis_km: 26_600.0,
  eccentricity: 0.74,
  inclination: 63.4,
  argument_of_perigee: 270.0,
}

// Hangs over the equator, at 0° of longitude.
pub const geostationary: Orbit = Orbit {
  ..low_orbit,
  semi_major_axis_km: 42_164.17,
  eccentricity: 0.0,
  inclination: 0.0,
  ascending_node: 0.0,
  argument_of_perigee: 0.0,
  mean_anomaly: 100.422,
}

pub const alps: Site = Site { latitude: 46.5, longitude: 8.0, altitude_m: 1_200.0 }

// An orbit of any shape, from just above the air to beyond the Moon.
pub data AnyOrbit {
  perigee_km: u16,
  stretch: u8,
  inclination: u8,
  node: u8,
  perigee: u8,
  anomaly: u8,
}

fn share(byte: u8, whole: F64) -> F64 { F64(byte) / 255.0 * whole }

pub fn AnyOrbit.orbit(self) -> Orbit {
  eccentricity = share(@stretch, 0.9)
  Orbit {
    ..low_orbit,
    semi_major_axis_km: (6_479.0 + F64(@perigee_km)) / (1.0 - eccentricity),
    eccentricity,
    inclination: share(@inclination, 180.0),
    ascending_node: share(@node, 360.0),
    argument_of_perigee: share(@perigee, 360.0),
    mean_anomaly: share(@anomaly, 360.0),
  }
}

pub data AnySite { latitude: i8, longitude: i8 }

pub fn AnySite.site(self) -> Site {
  Site {
    latitude: F64(@latitude) / 128.0 * 90.0,
    longitude: F64(@longitude) / 128.0 * 180.0,
    altitude_m: 0.0,
  }
}

// Takes each point's bearing and elevation, in whole degrees.
pub fn hills(points: [(Int, Int)]) -> Skyline {
  Skyline.of(points.map(point => Point { bearing: point.0 * 100, elevation: point.1 * 100 }))
    else panic("the points are in order")
}

// A skyline with up to 24 points, from a little below the level horizon to 42° above it.
pub data AnyHills { first: u8, others: List<u8> }

pub fn AnyHills.skyline(self) -> Skyline {
  heights = [@first] + copy @others.first_items(23)
  hills(
    List.filled_by(heights.size, at => (7 + at * 360 / heights.size, Int(heights[at]) % 48 - 5))
  )
}

// Takes the ends of each range, in whole degrees.
pub fn limits(azimuths: (Int, Int), elevations: (Int, Int) = (0, 90)) -> Antenna {
  Antenna {
    min_azimuth: azimuths.0 * 100,
    max_azimuth: azimuths.1 * 100,
    min_elevation: elevations.0 * 100,
    max_elevation: elevations.1 * 100,
  }
}

// Makes a sighting for each second, from its bearing and its elevation in whole degrees.
pub fn path_of(angles: [(Int, Int)]) -> List<Sighting> {
  List.filled_by(angles.size, time => Sighting {
    time,
    bearing: angles[time].0 * 100,
    elevation: angles[time].1 * 100,
  })
}
