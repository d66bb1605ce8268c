// Two-body motion around the Earth, and the age at which an orbit's data is no longer trusted.
//
// Positions are in kilometers from the Earth's center, on axes that don't turn with it: x points to
// the equinox of date, and z to the north pole.
import json { Json }
import math { pi, tau }
import vectors { Vec3, vec3 }
import ./units { Time }

const earth_gravity = 398_600.4418  // km³/s²

// This is 100 km above the equator. Anything lower is in the air, and not in orbit.
const min_perigee_km = 6_478.137

// Beyond this, the Sun's pull outweighs the Earth's.
const max_semi_major_axis_km = 1_000_000.0

pub type Degrees = F64 where -360.0 <= it <= 360.0

// Keplerian elements, as the operator gives them.
pub data Orbit is Json {
  epoch: Moment,
  max_age_hours: Int where 1 <= it <= 1_000_000,
  semi_major_axis_km: F64 where min_perigee_km <= it <= max_semi_major_axis_km,
  eccentricity: F64 where 0.0 <= it < 1.0,
  inclination: F64 where 0.0 <= it <= 180.0,
  ascending_node: Degrees,
  argument_of_perigee: Degrees,
  mean_anomaly: Degrees,
}
  where semi_major_axis_km * (1.0 - eccentricity) >= min_perigee_km,
    "must have its perigee at least 100 km above the equator"

// The data is no better before its epoch than after it, so the limit applies on both sides.
pub spec fn Orbit.is_within_age_limit(self, unix_micros: Int) -> Bool {
  (unix_micros - @epoch.micros()).abs() <= @max_age_hours * 3_600_000_000
}

pub fn Orbit.is_fresh_at(self, moment: Moment) -> Bool {
  claim result == @is_within_age_limit(moment.micros())

  limit = @max_age_hours * 1h
  -limit <= moment - @epoch <= limit
}

// Returns the last whole second at which the data is fresh.
pub fn Orbit.expiry(self) -> Int {
  claim @is_within_age_limit(result * 1_000_000)
  claim not @is_within_age_limit((result + 1) * 1_000_000)

  @epoch.seconds() + @max_age_hours * 3_600
}

// An orbit, with the parts that don't depend on the time worked out.
pub type Ellipse {
  epoch: Moment,
  anomaly_at_epoch: F64,
  mean_motion: F64,  // radians a second
  eccentricity: F64,
  major: Vec3<F64>,             // from the ellipse's center to the perigee
  minor: Vec3<F64>,             // from its center to the point that's a quarter of the way round
  pub readonly top_speed: F64,  // km/s, at the perigee
  pub readonly apogee_km: F64,
}

pub fn rotate_about_z(v: Vec3<F64>, angle: F64) -> Vec3<F64> {
  sin = angle.sin()
  cos = angle.cos()
  vec3(v.x * cos - v.y * sin, v.x * sin + v.y * cos, v.z)
}

// Returns the unit vector in the orbit's plane that's this many degrees past the perigee.
fn Orbit.direction(self, past_perigee: F64) -> Vec3<F64> {
  from_node = (@argument_of_perigee + past_perigee).to_radians()
  tilt = @inclination.to_radians()
  tilted = vec3(from_node.cos(), from_node.sin() * tilt.cos(), from_node.sin() * tilt.sin())
  rotate_about_z(tilted, @ascending_node.to_radians())
}

pub fn Orbit.ellipse(self) -> Ellipse {
  a = @semi_major_axis_km
  e = @eccentricity
  Ellipse {
    epoch: @epoch,
    anomaly_at_epoch: @mean_anomaly.to_radians(),
    mean_motion: (earth_gravity / (a * a * a)).sqrt(),
    eccentricity: e,
    major: @direction(0.0) * a,
    minor: @direction(90.0) * (a * (1.0 - e * e).sqrt()),
    top_speed: (earth_gravity / a * (1.0 + e) / (1.0 - e)).sqrt(),
    apogee_km: a * (1.0 + e),
  }
}

// Solves Kepler's equation by Newton's method, for a mean anomaly from 0 to 2π. Starting from π
// always converges, but a rounder orbit has a closer guess.
fn eccentric_anomaly(mean_anomaly: F64, eccentricity: F64) -> F64 {
  var anomaly = if eccentricity < 0.8 { mean_anomaly } else { pi }
  for _ in 0..50 {
    error = anomaly - eccentricity * anomaly.sin() - mean_anomaly
    step = error / (1.0 - eccentricity * anomaly.cos())
    anomaly -= step

    // The error that's left is about the square of the last step.
    if step.abs() < 1e-8 { return anomaly }
  }

  panic("Newton's method converges for every orbit that's allowed")
}

pub fn Ellipse.position(self, time: Time) -> Vec3<F64> {
  elapsed = (Moment.from_seconds(time) - @epoch).float_seconds()
  mean_anomaly = (@anomaly_at_epoch + @mean_motion * elapsed).floor_mod(tau)
  anomaly = eccentric_anomaly(mean_anomaly, @eccentricity)
  @major * (anomaly.cos() - @eccentricity) + @minor * anomaly.sin()
}
