// Versions of the example's two files, for the scenes to start a server with or to reload. The
// speeds, offsets, skylines and stops are those of alps.
import ../fixtures { orbits_file, stations_file }

pub fn stations_with_typo(stations: [u8] = stations_file) -> List<u8> {
  stations.replace(`"altitude_m": 460`, `"altitude": 460`)
}

pub fn stations_with_speed(speed: Str) -> List<u8> {
  stations_file.replace("[5, 90]", `[5, 90], "speed": ` + speed)
}

pub fn stations_with_offset(offset: Str, stations: [u8] = stations_file) -> List<u8> {
  stations.replace("[5, 90]", `[5, 90], "azimuth_offset": ` + offset)
}

pub fn stations_with_skyline(points: Str, stations: [u8] = stations_file) -> List<u8> {
  stations.replace(
    "[[0, 12], [45, 18.5], [90, 6], [150, 9], [200, 14], [270, 3.25], [320, 8]]",
    points,
  )
}

pub fn stations_with_mast(stations: [u8] = stations_file) -> List<u8> {
  stations_with_skyline("[[0, 6], [30, 6], [30.01, 60], [35, 60], [35.01, 6]]", stations)
}

// Returns a stations file, and words that the complaint about it has to have.
pub fn each_bad_antenna() -> (List<u8>, Text) {
  each(
    (stations_with_speed(`{"azimuth": 0.09, "elevation": 3}`), "speed"),
    (stations_with_speed(`{"azimuth": 360.01, "elevation": 3}`), "speed"),
    (stations_with_speed(`{"azimuth": 3, "elevation": 1.234}`), "speed"),
    (stations_with_speed(`{"azimuth": 3}`), "elevation is needed"),
    (stations_with_offset("180.01"), "azimuth_offset"),
    (stations_with_offset("-180.01"), "azimuth_offset"),
    (stations_with_offset("1.234"), "azimuth_offset"),
    (stations_with_offset(`"2.5"`), "azimuth_offset"),
    (stations_with_offset("null"), "azimuth_offset"),
  )
}

pub const moved_stop_stations: List<u8> = stations_file.replace("[-90, 450]", "[0, 450]")

// Both axes turn at up to 3° a second.
pub const paced_stations: List<u8> = stations_with_speed(`{"azimuth": 3, "elevation": 3}`)

pub const slow_mast_stations: List<u8> =
  stations_with_mast(stations_with_speed(`{"azimuth": 1, "elevation": 1}`))

pub const three_day_orbits: List<u8> = orbits_file.replace("876000", "72")

// An orbits file with a copy of the example's demo-1 under each name, and perhaps a decayed one.
pub fn orbits_named(names: [Str], decayed: Str? = none) -> List<u8> {
  demo = (orbits_file.utf8() else panic("it's JSON")).trim()
  entry = demo[1..demo.size - 1]
  var entries = names.map(name => entry.replace("demo-1", name))
  if decayed is some(name) {
    entries.push(entry.replace("demo-1", name).replace("6796", "6400"))
  }

  "\{{entries.join(",")}}".into_bytes()
}
