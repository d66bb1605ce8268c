import system { FakeDisk }
import ./fixtures { alps, hills, limits, low_orbit, orbits_file, stations_file }
import ./mount { Offset }
import ./speed { Speed }
import ./units { Azimuth, Elevation }

with Fs, Disk, FileInfo, FileControl = FakeDisk.new()

// Loads the example, with one change to its text.
fn load_changed(from: Str, to: Str) -> Catalog {
  Fs.files["stations.json"] = stations_file.replace(from, to)
  Fs.files["orbits.json"] = orbits_file.replace(from, to)
  load("stations.json", "orbits.json")
}

test "the example loads, with its angles in hundredths of a degree" {
  catalog = load_changed("876000", "72")
  expect catalog.orbits.get("demo-1") == low_orbit
  expect catalog.stations.get("alps")?.site == alps
  expect catalog.stations.get("alps")?.antenna == limits((-90, 450), (5, 90))
  expect catalog.stations.get("svalbard")?.skyline == hills([(0, 1)])
}

test "a mistake in either file is refused" {
  (from, to) = each(
    ("[-90, 450]", "[450, -90]"),
    ("[-90, 450]", "[-90, 1080.01]"),
    ("[5, 90]", "[5, 4]"),
    ("[5, 90]", "[5, 180]"),
    ("[[0, 1]]", "[]"),
    ("46.5", "91"),
    ("46.5", `"NaN"`),
    ("svalbard", "alps"),
    ("svalbard", ""),
    ("altitude_m", "altitude"),
    (`"max_age_hours": 876000,`, ""),
    ("876000", "0"),
    ("0.0005", "1"),
    ("6796", "418"),
  )
  expect load_changed(from, to) fails settings.Invalid { .. }
}

fn written_range(low: Int, high: Int) -> Text { "[{F64(low) / 100.0}, {F64(high) / 100.0}]" }

// The proofs begin with the loaded limits, so they can't see a stop that was misread.
test "an antenna's limits are read to the hundredth of a degree" (
  azimuths: (Azimuth, Azimuth),
  elevations: (Elevation, Elevation),
) {
  antenna = Antenna {
    min_azimuth: min(azimuths.0, azimuths.1),
    max_azimuth: max(azimuths.0, azimuths.1),
    min_elevation: min(elevations.0, elevations.1),
    max_elevation: max(elevations.0, elevations.1),
  }

  catalog = load_changed(
    `[-90, 450], "elevation": [5, 90]`,
    written_range(antenna.min_azimuth, antenna.max_azimuth)
      + `, "elevation": `
      + written_range(antenna.min_elevation, antenna.max_elevation),
  )
  expect catalog.stations.get("alps")?.antenna == antenna
}

fn load_with_speed(speed: Str) -> Speed? {
  catalog = load_changed("[5, 90]", `[5, 90], "speed": ` + speed)
  (catalog.stations.get("alps") else panic("it's in the example")).antenna.speed
}

test "top speeds are read to the hundredth of a degree a second" (speed: Speed) {
  written = `{"azimuth": AZ, "elevation": EL}`
    .replace("AZ", "{F64(speed.azimuth) / 100.0}")
    .replace("EL", "{F64(speed.elevation) / 100.0}")
  expect load_with_speed(written) == speed
}

test "the slowest and the fastest speeds are allowed" {
  expect load_with_speed(`{"azimuth": 0.1, "elevation": 360}`)
    == Speed { azimuth: 10, elevation: 36_000 }
}

test "anything but two speeds from 0.1 to 360, with at most two decimal places, is refused" {
  written = each(
    `{"azimuth": 0.09, "elevation": 3}`,
    `{"azimuth": 3, "elevation": 360.01}`,
    `{"azimuth": 1.234, "elevation": 3}`,
    `{"azimuth": -3, "elevation": 3}`,
    `{"azimuth": "3", "elevation": 3}`,
    `{"azimuth": 3, "elevation": null}`,
    `{"azimuth": 3, "elevation": 3, "roll": 3}`,
    `{"azimuth": 3}`,
    `{"elevation": 3}`,
    `{}`,
    `[3, 3]`,
    `3`,
    `null`,
  )
  expect load_with_speed(written) fails settings.Invalid { .. }
}

fn load_with_offset(offset: Str) -> Offset? {
  catalog = load_changed("[5, 90]", `[5, 90], "azimuth_offset": ` + offset)
  catalog.stations.get("alps")?.antenna.mount.offset
}

test "an offset is read to the hundredth of a degree" (offset: Offset) {
  expect load_with_offset("{F64(offset) / 100.0}") == offset
}

test "an offset may be half a turn either way, and may be written as any JSON number" {
  (written, offset) = each(
    ("180", 180_00),
    ("-180.00", -180_00),
    ("-0.01", -1),
    ("-0", 0),
    ("2.500", 2_50),
    ("25e-1", 2_50),
    ("  2.5  ", 2_50),
  )
  expect load_with_offset(written) == offset
}

test "any offset but a number from -180 to 180, with at most two decimal places, is refused" {
  written = each(
    "180.01",
    "-180.01",
    "1.234",
    "1e-3",
    "1e400",
    "99999999999999999999",
    `"2.5"`,
    ` "2.5"`,
    "null",
    "true",
    "[2.5]",
    `{"offset": 2.5}`,
  )
  expect load_with_offset(written) fails settings.Invalid { .. }
}
