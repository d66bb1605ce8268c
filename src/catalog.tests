import system { FakeDisk }
import ./fixtures { alps, hills, limits, low_orbit, orbits_file, stations_file }

with Fs, Disk, FileInfo, FileControl = FakeDisk.new()

// Loads the example, with one change to its text.
fn load_changed(from: Str, to: Str) -> Catalog {
  Fs.files["stations.json"] = stations_file.replace(from, to)
  Fs.files["orbits.json"] = orbits_file.replace(from, to)
  load("stations.json", "orbits.json")
}

test "the example loads, with its angles in hundredths of a degree" {
  catalog = load_changed("876000", "72")
  expect catalog.orbits.get("demo-1") == low_orbit
  expect catalog.stations.get("alps")?.site == alps
  expect catalog.stations.get("alps")?.antenna == limits((-90, 450), (5, 90))
  expect catalog.stations.get("svalbard")?.skyline == hills([(0, 1)])
}

test "a mistake in either file is refused" {
  (from, to) = each(
    ("[-90, 450]", "[450, -90]"),
    ("[-90, 450]", "[-90, 1080.01]"),
    ("[5, 90]", "[5, 4]"),
    ("[5, 90]", "[5, 180]"),
    ("[[0, 1]]", "[]"),
    ("46.5", "91"),
    ("46.5", `"NaN"`),
    ("svalbard", "alps"),
    ("svalbard", ""),
    ("altitude_m", "altitude"),
    (`"max_age_hours": 876000,`, ""),
    ("876000", "0"),
    ("0.0005", "1"),
    ("6796", "418"),
  )
  expect load_changed(from, to) fails settings.Invalid { .. }
}
