// A scene is a test that runs the real main on a simulated network and clock. These helpers start
// the server, and ask it as a station would.
import server/scenarios { move_clock, udp_connect_to, write_bytes }
import ../client { request }
import ../fixtures { new_year, orbits_file, stations_file }
import ../main
import ./tables { noon }

// The server's clock starts at the new year, which is the example orbit's epoch.
pub fn with_server(stations: [u8] = stations_file, orbits: [u8] = orbits_file, scenario: fn()) {
  scenarios.run(
    main.main,
    settings: [
      "--listen", "127.0.0.1:8090", "--stations", "stations.json", "--orbits", "orbits.json",
    ],
    files: [("stations.json", stations), ("orbits.json", orbits)],
    () => {
      move_clock(Moment.from_seconds(new_year) - Clock.now())
      scenario()
    },
  )
}

// Returns the reply, which is empty if there was none.
pub fn send(bytes: [u8], from: Str = "station") -> List<u8> {
  udp_connect_to(from, 8090)
  write_bytes(from, bytes, 1s).bytes()
}

// Sends a well-formed request, and returns the reply.
pub fn ask(
  time: Int = noon,
  position: (Int, Int)? = none,
  size: Size = 64,
  satellite: Str = "demo-1",
  station: Str = "alps",
  from: Str = "station",
) -> List<u8> {
  send(request(satellite, station, time, size, position: position), from)
}
