// Where a satellite appears in the sky, from a place on the turning Earth.
import json { Json }
import math { tau }
import vectors { Vec3, vec3 }
import ./orbit { Ellipse, Orbit, rotate_about_z }
import ./units { Bearing, Elevation, Time, full_turn, quarter_turn }

// The WGS 84 ellipsoid.
const equator_radius_km = 6_378.137
const flattening = 1.0 / 298.257223563

// Greenwich mean sidereal time, taking UTC for UT1.
const noon_of_j2000 = 946_728_000
const turns_at_j2000 = 280.46061837 / 360.0
const turns_per_second = 360.98564736629 / 360.0 / 86_400.0

// As a GPS receiver gives it, with north and east positive.
pub data Site is Json {
  latitude: F64 where -90.0 <= it <= 90.0,
  longitude: F64 where -180.0 <= it <= 180.0,
  altitude_m: F64 where -1_000.0 <= it <= 10_000.0,
}

pub data Look { bearing: Bearing, elevation: Elevation, range_km: F64 }

// One satellite, as seen from one site. Its vectors are on axes that turn with the Earth.
pub type View {
  ellipse: Ellipse,
  position: Vec3<F64>,
  east: Vec3<F64>,
  north: Vec3<F64>,
  up: Vec3<F64>,
}

pub fn View.new(orbit: Orbit, site: Site) -> View {
  latitude = site.latitude.to_radians()
  longitude = site.longitude.to_radians()
  east = vec3(-longitude.sin(), longitude.cos(), 0.0)
  up = rotate_about_z(vec3(latitude.cos(), 0.0, latitude.sin()), longitude)

  // The vertical meets the Earth's axis this far beneath the ellipsoid, and off its center.
  eccentricity_squared = flattening * (2.0 - flattening)
  depth = equator_radius_km / (1.0 - eccentricity_squared * up.z * up.z).sqrt()
  on_axis = vec3(0.0, 0.0, -depth * eccentricity_squared * up.z)
  position = on_axis + up * (depth + site.altitude_m / 1_000.0)
  View { ellipse: orbit.ellipse(), position, east, north: up.cross(east), up }
}

// Returns how far Greenwich has turned from the equinox, in radians.
fn earth_angle(time: Time) -> F64 {
  (turns_at_j2000 + turns_per_second * F64(time - noon_of_j2000)).floor_mod(1.0) * tau
}

fn to_hundredths(radians: F64) -> F64 { (radians.to_degrees() * 100.0).round() }

pub fn View.look(self, time: Time) -> Look {
  line = rotate_about_z(@ellipse.position(time), -earth_angle(time)) - @position
  east = line.dot(@east)
  north = line.dot(@north)
  level = (east * east + north * north).sqrt()
  bearing = to_hundredths(east.atan2(north)).to_int() else panic("a position is finite")
  elevation = to_hundredths(line.dot(@up).atan2(level)).to_int(-quarter_turn, quarter_turn)
    else panic("a position is finite")
  Look { bearing: bearing.floor_mod(full_turn), elevation, range_km: line.length() }
}

// Returns how many seconds after `look` the satellite is sure to stay at or below `elevation`. It
// has to cross the distance to the cone of directions that are higher, and it can't do that faster
// than its own top speed plus the speed at which the sky turns at its apogee.
pub fn View.seconds_below(self, look: Look, elevation: Elevation) -> Size {
  // Both ends of the gap are rounded.
  gap = min(elevation - look.elevation - 1, quarter_turn)
  if gap <= 0 { return 0 }

  distance = look.range_km * (F64(gap) / 100.0).to_radians().sin()
  speed = @ellipse.top_speed + turns_per_second * tau * @ellipse.apogee_km
  (distance / speed).to_int(0, 86_400) else panic("the sky turns past any distance in a day")
}

// True if `seconds_below` is right at each of these times. That rests on geometry in floating
// point, so it's only tested, and the claims that no pass is missed have it as their condition.
pub spec fn View.can_skip_safely(self, elevation: Elevation, from: Int, until: Int) -> Bool {
  every time: Time {
    every later: Time {
      if from <= time < later <= until
          and @look(time) returns look
          and @seconds_below(look, elevation) returns seconds
          and later <= time + seconds
          and @look(later) returns later_look {
        later_look.elevation <= elevation
      }
    }
  }
}
