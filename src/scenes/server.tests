// A scene is a test that runs the real main on a simulated network and clock. These helpers start
// the server, ask it as a station would, and replace its files.
import file_details
import io
import system { FileTime }
import server/scenarios { move_clock, udp_connect_to, wait, write_bytes, write_file }
import ../client { request }
import ../fixtures { new_year, orbits_file, stations_file }
import ../main
import ./tables { noon }

// The server's clock starts at the new year, which is the example orbit's epoch.
pub fn with_server(stations: [u8] = stations_file, orbits: [u8] = orbits_file, scenario: fn()) {
  scenarios.run(
    main.main,
    settings: [
      "--listen", "127.0.0.1:8090", "--stations", "stations.json", "--orbits", "orbits.json",
    ],
    files: [("stations.json", stations), ("orbits.json", orbits)],
    () => {
      move_clock(Moment.from_seconds(new_year) - Clock.now())
      scenario()
    },
  )
}

// The clock is at noon, and the server has already been through its first look at the files, which
// reads them regardless.
pub fn with_settled_server(orbits: [u8] = orbits_file, scenario: fn()) {
  with_server(orbits: orbits, () => {
    move_clock(Moment.from_seconds(noon) - Clock.now())
    wait(15s)
    scenario()
  })
}

// Returns the reply, which is empty if there was none.
pub fn send(bytes: [u8], from: Str = "station") -> List<u8> {
  udp_connect_to(from, 8090)
  write_bytes(from, bytes, 1s).bytes()
}

// Sends a well-formed request, and returns the reply.
pub fn ask(
  time: Int = noon,
  position: (Int, Int)? = none,
  size: Size = 64,
  satellite: Str = "demo-1",
  station: Str = "alps",
  from: Str = "station",
) -> List<u8> {
  send(request(satellite, station, time, size, position: position), from)
}

pub fn rename_into_place(path: Path, contents: [u8]) {
  write_file("new.json", contents)
  io.rename("new.json", path)
}

// Overwrites a file as `cp -p` would, from one that's dated on New Year's Day.
pub fn copy_with_date(path: Path, contents: [u8]) {
  write_file(path.display(), contents)
  file_details.set_times(path, FileTime.from_seconds(new_year), FileTime.from_seconds(new_year))
}
