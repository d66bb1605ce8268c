// These tests run the real main on a simulated network and clock.
import tasks
import server/scenarios {
  checkpoint, move_clock, send_sigterm, udp_connect_to, wait, write_bytes, write_file,
}
import ./client { read_pass, request }
import ./fixtures { new_year, orbits_file, stations_file }

with scenarios

fn with_server(scenario: fn()) {
  scenarios.run(
    main,
    settings: [
      "--listen", "127.0.0.1:8090", "--stations", "stations.json", "--orbits", "orbits.json",
    ],
    files: [("stations.json", stations_file), ("orbits.json", orbits_file.replace("876000", "72"))],
    () => {
      move_clock(Moment.from_seconds(new_year) - Clock.now())
      scenario()
    },
  )
}

// Returns the reply, which is empty if there was none.
fn send(bytes: [u8], from: Str = "station") -> List<u8> {
  udp_connect_to(from, 8090)
  write_bytes(from, bytes, 1s).bytes()
}

test "a station gets its next pass" {
  with_server(() => {
    reply = send(request("demo-1", "alps", new_year))
    expect reply.starts_with("APR1\0\0\0\x07\0\0") and reply.size <= 1_200
    pass = read_pass(reply)
    expect new_year < pass.rise < pass.set < pass.rise + 700
    expect pass.samples.first()?.time == pass.rise and pass.samples.last()?.time == pass.set
  })
}

test "a smaller request gets a thinner table of the same pass" {
  with_server(() => {
    full = read_pass(send(request("demo-1", "alps", new_year, size: 9_000)))
    small = read_pass(send(request("demo-1", "alps", new_year, size: 64)))
    expect full.samples.size > 4 and small.samples.size == 4
    expect small.samples.all(sample => full.samples.has(sample))
    expect small.samples.max_by(sample => sample.elevation)
      == full.samples.max_by(sample => sample.elevation)
  })
}

test "stations that ask at once each get their own answer" {
  with_server(() => {
    requests = List.filled_by(4, at => {
      request(
        "demo-1",
        if at % 2 == 0 { "alps" } else { "svalbard" },
        new_year + at * 9_000,
        id: u32(at),
      )
    })

    alone = requests.map(bytes => send(bytes))
    together =
      simulate(only: [], () => tasks.map_index(4, at => send(requests[at], "station-{at}")))
    expect together == alone
  })
}

test "an orbit is refused once it has aged while the server ran" {
  with_server(() => {
    move_clock(71h)
    expect send(request("demo-1", "alps", new_year))[8] == 0
    move_clock(2h)
    expect send(request("demo-1", "alps", new_year)) == "APR1\0\0\0\x07\x05"
  })
}

test "renewed orbits are used without a restart, and a broken file changes nothing" {
  with_server(() => {
    move_clock(100h)
    later = request("demo-1", "alps", new_year + 100 * 3_600)
    expect send(later)[8] == 5

    write_file("orbits.json", orbits_file.replace("2027-01-01", "2027-01-05"))
    wait(15s)
    renewed = send(later)
    expect renewed[8] == 0

    since = checkpoint()
    write_file("orbits.json", orbits_file[..100])
    wait(15s)
    expect send(later) == renewed and since.was_logged("orbits.json")
  })
}

test "stations that ask during a reload get an answer from the old files or the new, never a mix" {
  with_server(() => {
    asked = request("demo-1", "alps", new_year)
    before = send(asked)
    write_file(
      "stations.json",
      stations_file.replace("[200, 14], [270, 3.25]", "[200, 30], [270, 30]"),
    )
    write_file("orbits.json", orbits_file.replace("2027-01-01T00:00", "2027-01-01T00:01"))

    // They ask each time that the server looks at the files.
    heard = simulate(only: [], () => tasks.map_index(3, at => List.filled_by(4, round => {
      if round > 0 { wait(5s) }
      send(asked, "station-{at}")
    })))

    after = send(asked)
    expect read_pass(after).rise > read_pass(before).rise
    for replies in heard {
      expect replies.chunks_by(reply => reply == before).size == 2
      expect replies[0] == before and replies.all(reply => reply == before or reply == after)
    }
  })
}

test "a new building on the skyline delays the next rise" {
  with_server(() => {
    asked = request("demo-1", "alps", new_year)
    before = read_pass(send(asked))
    write_file(
      "stations.json",
      stations_file.replace("[200, 14], [270, 3.25]", "[200, 30], [270, 30]"),
    )
    wait(15s)
    expect read_pass(send(asked)).rise > before.rise
  })
}

test "the server doesn't start with a broken file" {
  scenarios.run(
    main,
    autostart: false,
    files: [("s.json", stations_file), ("o.json", "[]")],
    () => {
      result = scenarios.run_command("--listen 127.0.0.1:8090 --stations s.json --orbits o.json")
      expect result.exit_code == 2 and result.stderr.contains("o.json") and result.stdout == ""
    },
  )
}

test "a refusal has the request's id and a status" {
  with_server(() => {
    expect send(request("nothing", "nowhere", 0, id: 0x0102_0304)) == "APR1\x01\x02\x03\x04\x03"
    expect send(request("demo-1", "nowhere", new_year)) == "APR1\0\0\0\x07\x04"
    expect send(request("demo-1", "alps", new_year + 73 * 3_600)) == "APR1\0\0\0\x07\x05"
    expect send(request("nothing", "nowhere", 0, size: 63)) == "APR1\0\0\0\x07\x02"
  })
}

test "a datagram that isn't a request gets no reply" {
  with_server(() => {
    expect send("GET / HTTP/1.1\r\n\r\n").is_empty()
    expect send("APR1\0\0\0\x07\x02").is_empty()
    expect send("APQ1\0\0\0\x07").is_empty()
  })
}

test "the server stops cleanly when it's told to" {
  with_server(() => {
    since = checkpoint()
    send_sigterm()
    expect since.exit_codes() == [0] and checkpoint().at - since.at < 1000
  })
}
