// Starting and stopping the server, and its answers and refusals. The other scenes are in scenes/.
import tasks
import server/scenarios { checkpoint, move_clock, send_sigterm }
import ./client { read_pass, request }
import ./fixtures { new_year, orbits_file, stations_file }
import ./scenes/files { each_bad_antenna, stations_with_skyline, three_day_orbits }
import ./scenes/server { ask, send, with_server }
import ./scenes/tables { noon_table }

with scenarios

test "a station gets its next pass" {
  with_server(() => {
    reply = send(request("demo-1", "alps", new_year))
    expect reply.starts_with("APR1\0\0\0\x07\0\0") and reply.size <= 1_200
    pass = read_pass(reply)
    expect new_year < pass.rise < pass.set < pass.rise + 700
    expect pass.samples.first()?.time == pass.rise and pass.samples.last()?.time == pass.set
  })
}

test "a smaller request gets a thinner table of the same pass" {
  with_server(() => {
    full = read_pass(send(request("demo-1", "alps", new_year, size: 9_000)))
    small = read_pass(send(request("demo-1", "alps", new_year, size: 64)))
    expect full.samples.size > 4 and small.samples.size == 4
    expect small.samples.all(sample => full.samples.has(sample))
    expect small.samples.max_by(sample => sample.elevation)
      == full.samples.max_by(sample => sample.elevation)
  })
}

test "stations that ask at once each get their own answer" {
  with_server(() => {
    requests = List.filled_by(4, at => {
      request(
        "demo-1",
        if at % 2 == 0 { "alps" } else { "svalbard" },
        new_year + at * 9_000,
        id: u32(at),
      )
    })

    alone = requests.map(bytes => send(bytes))
    together =
      simulate(only: [], () => tasks.map_index(4, at => send(requests[at], "station-{at}")))
    expect together == alone
  })
}

test "an orbit is refused once it has aged while the server ran" {
  with_server(orbits: three_day_orbits, () => {
    move_clock(71h)
    expect send(request("demo-1", "alps", new_year))[8] == 0
    move_clock(2h)
    expect send(request("demo-1", "alps", new_year)) == "APR1\0\0\0\x07\x05"
  })
}

test "a skyline's numbers and an antenna's limits may be in quotes" {
  skyline = `[["0", "12"], ["45", "18.5"], ["90", "6"], ["150", "9"], `
    + `["200", "14"], ["270", "3.25"], ["320", "8"]]`
  stations = stations_with_skyline(skyline)
    .replace("[-90, 450]", `["-90", "450"]`)
    .replace("[5, 90]", `["5", "90"]`)
  with_server(stations, () => { expect read_pass(ask()) == noon_table })
}

// Expects the server to stop at once with exit code 2, and returns what it complained of.
fn complaint_about(stations: [u8] = stations_file, orbits: [u8] = orbits_file) -> Text {
  var complaint = ""
  scenarios.run(main, autostart: false, files: [("s.json", stations), ("o.json", orbits)], () => {
    result = scenarios.run_command("--listen 127.0.0.1:8090 --stations s.json --orbits o.json")
    expect result.exit_code == 2 and result.stdout == ""
    complaint = result.stderr
  })

  complaint
}

test "the server doesn't start with a broken file" {
  (broken, stations, orbits) =
    each(("o.json", stations_file, "[]".bytes), ("s.json", "[]".bytes, orbits_file))
  expect complaint_about(stations, orbits).contains(broken)
}

test "the server doesn't start with a bad speed or offset" {
  (stations, words) = each_bad_antenna()
  complaint = complaint_about(stations)
  expect complaint.contains(`"s.json":5`) and complaint.contains(words)
}

test "a refusal has the request's id and a status" {
  with_server(orbits: three_day_orbits, () => {
    expect send(request("nothing", "nowhere", 0, id: 0x0102_0304)) == "APR1\x01\x02\x03\x04\x03"
    expect send(request("demo-1", "nowhere", new_year)) == "APR1\0\0\0\x07\x04"
    expect send(request("demo-1", "alps", new_year + 73 * 3_600)) == "APR1\0\0\0\x07\x05"
    expect send(request("nothing", "nowhere", 0, size: 63)) == "APR1\0\0\0\x07\x02"
  })
}

test "a name is known only if it's exact" {
  with_server(() => {
    for satellite in ["Demo-1", ""] { expect ask(satellite: satellite) == "APR1\0\0\0\x07\x03" }
    for station in ["Alps", "alps ", ""] { expect ask(station: station) == "APR1\0\0\0\x07\x04" }
  })
}

test "a datagram that isn't a request gets no reply" {
  with_server(() => {
    expect send("GET / HTTP/1.1\r\n\r\n").is_empty()
    expect send("APR1\0\0\0\x07\x02").is_empty()
    expect send("APQ1\0\0\0\x07").is_empty()
    expect send("APQ2\0\0\0\x07").is_empty()
    expect send("APQ3\0\0\0\x07\0").is_empty()
  })
}

test "the server stops cleanly when it's told to" {
  with_server(() => {
    since = checkpoint()
    send_sigterm()
    expect since.exit_codes() == [0] and checkpoint().at - since.at < 1000
  })
}
