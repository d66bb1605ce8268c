import ./fixtures { low_orbit, molniya, new_year }

// Example 2-1 in Vallado's Fundamentals of Astrodynamics and Applications.
expect eccentric_anomaly(235.4.to_radians(), 0.4).to_degrees().is_near(220.512074767522, 1e-9)

test "Kepler's equation is solved for every shape of orbit" {
  for thousandths in 0..=994 {
    eccentricity = F64(thousandths) / 1_000.0
    for step in 0..=60 {
      // These crowd near the perigee, where the method is slowest.
      from_perigee = pi * (F64(step) / 60.0).powi(5)
      for mean in [from_perigee, tau - from_perigee] {
        anomaly = eccentric_anomaly(mean, eccentricity)
        expect (anomaly - eccentricity * anomaly.sin() - mean).abs() < 1e-12
      }
    }
  }
}

// Example 2-6 in the same book, whose true anomaly of 92.335° is a mean anomaly of 7.6047°. Its
// perigee is underground, so this one is twice the size.
test "elements give the textbook's position" {
  orbit = Orbit {
    ..low_orbit,
    semi_major_axis_km: 2.0 * 11_067.790 / (1.0 - 0.83285 * 0.83285),
    eccentricity: 0.83285,
    inclination: 87.87,
    ascending_node: 227.89,
    argument_of_perigee: 53.38,
    mean_anomaly: 7.6047,
  }

  position = orbit.ellipse().position(new_year)
  expect (position / 2.0 - vec3(6_525.368, 6_861.532, 6_449.119)).length() < 0.5
}

test "a satellite falls as Newton says, within its top speed and its apogee" (elapsed: u16) {
  ellipse = each(low_orbit, molniya).ellipse()
  time = new_year + Int(elapsed)
  here = ellipse.position(time)
  next = ellipse.position(time + 1)
  acceleration = next - here * 2.0 + ellipse.position(time - 1)
  gravity = here * (-earth_gravity / here.length().powi(3))
  expect (acceleration - gravity).length() < 1e-8
  expect (next - here).length() <= ellipse.top_speed and here.length() <= ellipse.apogee_km + 1e-9
}

test "data is fresh up to its age limit, on both sides of its epoch" {
  expect low_orbit.is_fresh_at(low_orbit.epoch + each(-72h, 0s, 72h))
  expect not low_orbit.is_fresh_at(low_orbit.epoch + each(-72h - 1us, 72h + 1us))
  expect Orbit { ..low_orbit, epoch: low_orbit.epoch + 999ms }.expiry() == new_year + 72 * 3_600
}

test "an orbit that dips into the air can't be read" {
  text = json.encode(molniya)
  expect json.try_decode<Orbit>(text) == molniya
  expect json.try_decode<Orbit>(text.replace("0.74", "0.76")) is none
}
