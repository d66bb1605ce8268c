// These tests run the real main on a simulated network and clock.
import file_details
import io
import system { FileTime }
import tasks
import server/scenarios {
  checkpoint, move_clock, reload_config, remove_file, send_sigterm, set_disk_fault, udp_connect_to,
  wait, write_bytes, write_file,
}
import ./client { SentTable, read_pass, request }
import ./fixtures { new_year, orbits_file, stations_file }
import ./scenes/files {
  each_bad_antenna, moved_stop_stations, orbits_named, paced_stations, stations_with_mast,
  stations_with_offset, stations_with_skyline, stations_with_speed, stations_with_typo,
  three_day_orbits,
}
import ./scenes/server { ask, send, with_server }
import ./scenes/tables {
  aim, feb_22, jan_10, jan_16, jan_7, jan_9, next_turn_table, noon, noon_table, utc,
}

with scenarios

test "a station gets its next pass" {
  with_server(() => {
    reply = send(request("demo-1", "alps", new_year))
    expect reply.starts_with("APR1\0\0\0\x07\0\0") and reply.size <= 1_200
    pass = read_pass(reply)
    expect new_year < pass.rise < pass.set < pass.rise + 700
    expect pass.samples.first()?.time == pass.rise and pass.samples.last()?.time == pass.set
  })
}

test "a smaller request gets a thinner table of the same pass" {
  with_server(() => {
    full = read_pass(send(request("demo-1", "alps", new_year, size: 9_000)))
    small = read_pass(send(request("demo-1", "alps", new_year, size: 64)))
    expect full.samples.size > 4 and small.samples.size == 4
    expect small.samples.all(sample => full.samples.has(sample))
    expect small.samples.max_by(sample => sample.elevation)
      == full.samples.max_by(sample => sample.elevation)
  })
}

test "stations that ask at once each get their own answer" {
  with_server(() => {
    requests = List.filled_by(4, at => {
      request(
        "demo-1",
        if at % 2 == 0 { "alps" } else { "svalbard" },
        new_year + at * 9_000,
        id: u32(at),
      )
    })

    alone = requests.map(bytes => send(bytes))
    together =
      simulate(only: [], () => tasks.map_index(4, at => send(requests[at], "station-{at}")))
    expect together == alone
  })
}

test "an orbit is refused once it has aged while the server ran" {
  with_server(orbits: three_day_orbits, () => {
    move_clock(71h)
    expect send(request("demo-1", "alps", new_year))[8] == 0
    move_clock(2h)
    expect send(request("demo-1", "alps", new_year)) == "APR1\0\0\0\x07\x05"
  })
}

test "renewed orbits are used without a restart, and a broken file changes nothing" {
  with_server(orbits: three_day_orbits, () => {
    move_clock(100h)
    later = request("demo-1", "alps", new_year + 100 * 3_600)
    expect send(later)[8] == 5

    write_file("orbits.json", orbits_file.replace("2027-01-01", "2027-01-05"))
    wait(15s)
    renewed = send(later)
    expect renewed[8] == 0

    since = checkpoint()
    write_file("orbits.json", orbits_file[..100])
    wait(15s)
    expect send(later) == renewed and since.was_logged("orbits.json")
  })
}

test "a new building on the skyline delays the next rise" {
  with_server(() => {
    asked = request("demo-1", "alps", new_year)
    before = read_pass(send(asked))
    write_file(
      "stations.json",
      stations_file.replace("[200, 14], [270, 3.25]", "[200, 30], [270, 30]"),
    )
    wait(15s)
    expect read_pass(send(asked)).rise > before.rise
  })
}

// Expects the server to stop at once with exit code 2, and returns what it complained of.
fn complaint_about(stations: [u8] = stations_file, orbits: [u8] = orbits_file) -> Text {
  var complaint = ""
  scenarios.run(main, autostart: false, files: [("s.json", stations), ("o.json", orbits)], () => {
    result = scenarios.run_command("--listen 127.0.0.1:8090 --stations s.json --orbits o.json")
    expect result.exit_code == 2 and result.stdout == ""
    complaint = result.stderr
  })

  complaint
}

test "the server doesn't start with a broken file" {
  (broken, stations, orbits) =
    each(("o.json", stations_file, "[]".bytes), ("s.json", "[]".bytes, orbits_file))
  expect complaint_about(stations, orbits).contains(broken)
}

test "the server doesn't start with a bad speed or offset" {
  (stations, words) = each_bad_antenna()
  complaint = complaint_about(stations)
  expect complaint.contains(`"s.json":5`) and complaint.contains(words)
}

test "a refusal has the request's id and a status" {
  with_server(orbits: three_day_orbits, () => {
    expect send(request("nothing", "nowhere", 0, id: 0x0102_0304)) == "APR1\x01\x02\x03\x04\x03"
    expect send(request("demo-1", "nowhere", new_year)) == "APR1\0\0\0\x07\x04"
    expect send(request("demo-1", "alps", new_year + 73 * 3_600)) == "APR1\0\0\0\x07\x05"
    expect send(request("nothing", "nowhere", 0, size: 63)) == "APR1\0\0\0\x07\x02"
  })
}

test "a datagram that isn't a request gets no reply" {
  with_server(() => {
    expect send("GET / HTTP/1.1\r\n\r\n").is_empty()
    expect send("APR1\0\0\0\x07\x02").is_empty()
    expect send("APQ1\0\0\0\x07").is_empty()
    expect send("APQ2\0\0\0\x07").is_empty()
    expect send("APQ3\0\0\0\x07\0").is_empty()
  })
}

test "the server stops cleanly when it's told to" {
  with_server(() => {
    since = checkpoint()
    send_sigterm()
    expect since.exit_codes() == [0] and checkpoint().at - since.at < 1000
  })
}

// These tests are about keeping the two files apart when they're reloaded.

fn rename_into_place(path: Path, contents: [u8]) {
  write_file("new.json", contents)
  io.rename("new.json", path)
}

// The server has already been through its first look at the files, which reads them regardless.
fn with_settled_server(orbits: [u8] = orbits_file, scenario: fn()) {
  with_server(orbits: orbits, () => {
    move_clock(Moment.from_seconds(noon) - Clock.now())
    wait(15s)
    scenario()
  })
}

test "a stop is moved while the orbits file has a decayed satellite" {
  with_settled_server(() => {
    since = checkpoint()
    write_file("orbits.json", orbits_named(["demo-1"], decayed: "demo-2"))
    wait(15s)
    expect since.was_logged("orbits.json")

    write_file("stations.json", moved_stop_stations)
    wait(15s)
    expect read_pass(ask()) == next_turn_table
    expect ask(satellite: "demo-2")[8] == 3
  })
}

test "a stop is moved while the orbits file is missing, and the file is used once it's back" {
  with_settled_server(() => {
    since = checkpoint()
    remove_file("orbits.json")
    write_file("stations.json", moved_stop_stations)
    wait(15s)
    expect read_pass(ask()) == next_turn_table and since.was_logged("orbits.json")

    write_file("orbits.json", orbits_named(["demo-1", "demo-2"]))
    wait(15s)
    expect read_pass(ask(satellite: "demo-2")) == next_turn_table
  })
}

test "a stop is moved while the orbits file's disk has hung, and the server still stops cleanly" {
  with_settled_server(() => {
    since = checkpoint()
    set_disk_fault(:stalled("orbits.json"))
    write_file("stations.json", moved_stop_stations)
    wait(15s)
    expect read_pass(ask()) == next_turn_table

    send_sigterm()
    expect since.exit_codes() == [0]
  })
}

test "a file that couldn't be read for minutes is taken up within ten seconds of being allowed" {
  with_settled_server(() => {
    since = checkpoint()
    write_file("stations.json", moved_stop_stations)
    file_details.chmod("stations.json", 0)
    wait(3m)
    expect read_pass(ask()) == noon_table and since.was_logged("stations.json")

    file_details.chmod("stations.json", 0o644)
    wait(10s)
    expect read_pass(ask()) == next_turn_table
  })
}

test "a bad speed or offset leaves the last good antenna in use, and a new one is taken up" {
  (bad_stations, _) = each_bad_antenna()
  with_server(stations_with_offset("2.5", paced_stations), () => {
    outrun = read_pass(ask(utc(jan_9, 9, 0, 0)))
    since = checkpoint()
    write_file("stations.json", bad_stations)
    wait(15s)
    expect outrun.flags == 6 and read_pass(ask(utc(jan_9, 9, 0, 0))) == outrun
    expect read_pass(ask()) == noon_table.turned_by(2_50) and since.was_logged("stations.json")

    write_file("stations.json", stations_with_offset("-4.25"))
    wait(15s)
    expect read_pass(ask()) == noon_table.turned_by(-4_25)
  })
}

test "a stale orbit is renewed while the stations file has a typo" {
  with_settled_server(orbits_file.replace("876000", "1"), () => {
    expect ask()[8] == 5
    write_file("stations.json", stations_with_typo())
    wait(15s)

    write_file("orbits.json", orbits_file)
    wait(15s)
    expect read_pass(ask()) == noon_table
  })
}

test "both files are taken up while a job renews the orbits every three seconds" {
  with_settled_server(() => {
    for renewal in 1..=8 {
      rename_into_place("orbits.json", orbits_named(["demo-1", "demo-2", "renewal-{renewal}"]))
      if renewal == 4 { write_file("stations.json", moved_stop_stations) }
      wait(3s)
    }

    expect read_pass(ask(satellite: "demo-2")) == next_turn_table
  })
}

// A disk may give a new file the inode of the one before last, so two renames can look like none.
test "a renewal is in use within ten seconds, however the job's pace fits the server's" {
  pace = each(1s, 2s, 2.5s, 3s, 5s)
  with_settled_server(() => {
    var names = List<Text>()
    for renewal in 0..20 {
      names.push("renewal-{renewal}")
      rename_into_place("orbits.json", orbits_named(names.map(name => name[..])))
      due = renewal - 10_000 / pace.ms()
      _ = tasks.all(
        () => wait(pace),
        () => {
          if due >= 0 {
            expect read_pass(ask(satellite: "renewal-{due}")) == noon_table
          }
        },
      )
    }
  })
}

test "one SIGHUP rereads both files, and judges each by itself" {
  with_settled_server(() => {
    reload_config([
      ("stations.json", stations_with_typo(moved_stop_stations)),
      ("orbits.json", orbits_named(["demo-1", "demo-2"])),
    ])
    wait(1s)
    expect read_pass(ask(satellite: "demo-2")) == noon_table

    reload_config([
      ("stations.json", moved_stop_stations),
      ("orbits.json", orbits_named(["demo-1", "demo-2", "demo-3"])),
    ])
    wait(1s)
    expect read_pass(ask(satellite: "demo-3")) == next_turn_table
  })
}

test "stations that ask while both files change never see either go back" {
  sends_sighup = each(false, true)
  with_settled_server(() => {
    write_file("stations.json", moved_stop_stations)
    write_file("orbits.json", orbits_named(["demo-1", "demo-2"]))

    // They ask each time that the server looks at the files, or as the signal arrives.
    _ = simulate(
      only: [],
      () => tasks.all(
        () => {
          if sends_sighup { reload_config([]) }
        },
        () => tasks.map_index(3, at => {
          var has_moved = false, knows_demo_2 = false
          for round in 0..4 {
            if round > 0 { wait(800ms) }
            for satellite in ["demo-1", "demo-2"] {
              reply = ask(satellite: satellite, from: "station-{at}")
              if satellite == "demo-2" {
                if reply[8] == 3 and not knows_demo_2 { continue }
                knows_demo_2 = true
              }

              pass = read_pass(reply)
              if pass == next_turn_table { has_moved = true }
              expect pass == if has_moved { next_turn_table } else { noon_table }
            }
          }

          expect has_moved and knows_demo_2
        }),
      ),
    )

    wait(15s)
    expect read_pass(ask()) == next_turn_table
    expect read_pass(ask(satellite: "demo-2")) == next_turn_table
  })
}

test "an orbit that's kept from the last good file still expires" {
  with_settled_server(orbits_file.replace("876000", "160"), () => {
    write_file("orbits.json", `{`)
    write_file("stations.json", moved_stop_stations)
    wait(15s)
    expect read_pass(ask()) == next_turn_table

    move_clock(Moment.from_seconds(noon) + 4h + 1s - Clock.now())
    expect ask()[8] == 5
  })
}

// Overwrites a file as `cp -p` would, from one that's dated on New Year's Day.
fn copy_with_date(path: Path, contents: [u8]) {
  write_file(path.display(), contents)
  file_details.set_times(path, FileTime.from_seconds(new_year), FileTime.from_seconds(new_year))
}

fn with_dated_files(scenario: fn()) {
  with_settled_server(() => {
    copy_with_date("stations.json", stations_file)
    copy_with_date("orbits.json", orbits_file)
    wait(15s)
    scenario()
  })
}

test "a change that keeps a file's size and date is taken up" {
  with_dated_files(() => {
    expect read_pass(ask()) == noon_table

    copy_with_date("stations.json", stations_file.replace("[-90, 450]", "[-10, 450]"))
    wait(15s)
    expect read_pass(ask()) == next_turn_table

    copy_with_date("orbits.json", orbits_file.replace("demo-1", "demo-2"))
    wait(15s)
    expect read_pass(ask(satellite: "demo-2")) == next_turn_table and ask()[8] == 3
  })
}

test "a mistake that keeps a file's size and date is logged, and isn't used" {
  with_dated_files(() => {
    since = checkpoint()
    copy_with_date("stations.json", stations_file.replace("[-90, 450]", "[450, -10]"))
    wait(10s)
    expect since.was_logged(`"stations.json":6`) and read_pass(ask()) == noon_table
  })
}

test "a job that keeps copying the same file doesn't fill the log" {
  had_sighup = each(false, true)
  with_dated_files(() => {
    if had_sighup { reload_config([]) }
    wait(5s)
    since = checkpoint()
    for _ in 0..10 {
      copy_with_date("stations.json", stations_file)
      wait(3s)
    }

    expect since.log_lines() == []
  })
}

// What's done to a file. Only a good edit leaves a new version that the server should use.
table Edit          | is_good: Bool | repeats: Bool {
  nothing           | false         | false
  write_in_place    | true          | false
  rename            | true          | false
  keep_renaming     | true          | true
  make_a_mistake    | false         | false
  keep_half_writing | false         | true
  empty             | false         | false
  remove            | false         | false
  hang              | false         | false
}

// A version is known by a name that only it has. In a bad one, that entry comes before the trouble.
data Version { path: Path, name: Text, good: List<u8>, mistaken: List<u8> }

fn stations_version(number: Int) -> Version {
  name = if number == 0 { "alps" } else { "alps-{number}" }
  good = stations_file.replace("alps", name)
  Version { path: "stations.json", name, mistaken: stations_with_typo(good), good }
}

fn orbits_version(number: Int) -> Version {
  name = "demo-{number + 1}"
  Version {
    path: "orbits.json",
    good: orbits_named([name]),
    mistaken: orbits_named([name], decayed: "decayed"),
    name,
  }
}

fn Edit.apply(self, version: Version) {
  match self {
    :nothing => {}
    :write_in_place => write_file(version.path.display(), version.good)
    :rename | :keep_renaming => rename_into_place(version.path, version.good)
    :make_a_mistake => write_file(version.path.display(), version.mistaken)
    :keep_half_writing => write_file(version.path.display(), version.good[..version.good.size - 10])
    :empty => write_file(version.path.display(), "")
    :remove => remove_file(version.path.display())
    :hang => {
      write_file(version.path.display(), version.mistaken)  // A scene can't stall a missing file.
      set_disk_fault(:stalled(version.path.display()), optional: true)
    }
  }
}

data Round {
  pause_seconds: Int where 0 <= it < 5,
  stations: Edit,
  orbits: Edit,
  sends_sighup: Bool,
} where not (stations is :hang and orbits is :hang)  // A scene can only stall one path at a time.

test "each file's last good version is in use within eleven seconds, whatever is done to the other" (
  rounds: [Round; 4],
) {
  with_settled_server(() => {
    var station = stations_version(0).name, satellite = orbits_version(0).name
    for at, round in rounds {
      wait(round.pause_seconds * 1s)
      stations = stations_version(at + 1)
      orbits = orbits_version(at + 1)
      since = checkpoint()
      round.stations.apply(stations)
      round.orbits.apply(orbits)

      if round.sends_sighup {
        reload_config([])
        wait(1s)
      } else {
        for _ in 0..3 {
          wait(3s)
          if round.stations.repeats { round.stations.apply(stations) }
          if round.orbits.repeats { round.orbits.apply(orbits) }
        }

        wait(2s)
      }

      if round.stations.is_good { station = stations.name }
      if round.orbits.is_good { satellite = orbits.name }
      expect read_pass(ask(satellite: satellite, station: station)) == noon_table
      if not round.stations.is_good {
        expect ask(satellite: satellite, station: stations.name)[8] == 4
      }

      if not round.orbits.is_good { expect ask(satellite: orbits.name, station: station)[8] == 3 }

      if round.stations is :make_a_mistake { expect since.was_logged("stations.json") }
      if round.orbits is :make_a_mistake { expect since.was_logged("orbits.json") }
      set_disk_fault(:ok)
    }
  })
}

// All the versions have one size, and only `redate` gives another date. There are few of them, so
// that an earlier one comes back.
type Number = Int where 1 <= it <= 3
type QuietEdit = overwrite(Number) | rename(Number) | redate(Number) | spoil | empty | remove

type Watched = stations | orbits

fn Watched.version(self, number: Number) -> Version {
  if self is :stations { stations_version(number) } else { orbits_version(number) }
}

fn QuietEdit.apply(self, file: Watched) {
  path = file.version(1).path
  match self {
    :overwrite(number) => copy_with_date(path, file.version(number).good)
    :rename(number) => {
      copy_with_date("new.json", file.version(number).good)
      io.rename("new.json", path)
    }
    :redate(number) => write_file(path.display(), file.version(number).good)
    :spoil => copy_with_date(path, file.version(1).good.replace(":", ";"))
    :empty => copy_with_date(path, "")
    :remove => remove_file(path.display())
  }
}

data Step { change: QuietEdit, sends_sighup: Bool, pause: Int where 0 <= it < pauses.size }

const pauses = [100ms, 700ms, 1.3s, 2.1s, 3.4s, 40s]

test "whatever came before, a good version is in use within ten seconds, and then the log is quiet" (
  steps: [Step; 4],
  last: Number,
) {
  file = each(Watched.all)
  with_settled_server(() => {
    for step in steps {
      step.change.apply(file)
      if step.sends_sighup { reload_config([]) }
      wait(pauses[step.pause])
    }

    // The second of these replaces a good file that has long been in use.
    for number in [last, last % 3 + 1] {
      version = file.version(number)
      copy_with_date(version.path, version.good)
      wait(10s)
      reply = if file is :orbits {
        ask(satellite: version.name)
      } else {
        ask(station: version.name)
      }

      expect read_pass(reply) == noon_table

      since = checkpoint()
      wait(70s)
      expect since.log_lines() == []
    }
  })
}

// These tests are about top speeds.

test "a high pass outruns the azimuth" {
  with_server(paced_stations, () => {
    small = read_pass(ask(utc(jan_9, 9, 0, 0)))
    expect small == SentTable {
      flags: 6,
      rise: utc(jan_9, 9, 10, 45),
      set: utc(jan_9, 9, 17, 24),
      samples: [
        aim(utc(jan_9, 9, 10, 45), 240_84, 7_81),
        aim(utc(jan_9, 9, 14, 22), 216_52, 82_53),
        aim(utc(jan_9, 9, 15, 12), 66_78, 52_65),
        aim(utc(jan_9, 9, 17, 24), 63_90, 13_36),
      ],
    }

    full = read_pass(ask(utc(jan_9, 9, 0, 0), size: 1_200))
    expect full.samples.filter(
      sample => small.samples[1].time <= sample.time <= small.samples[2].time
    ) == small.samples[1..3]
  })
}

test "without speeds, that pass is followed whole" {
  with_server(() => {
    table = read_pass(ask(utc(jan_9, 9, 0, 0)))
    expect table.flags == 0
    expect table.samples.max_by(sample => sample.elevation)
      == aim(utc(jan_9, 9, 14, 29), 148_99, 86_73)
  })
}

test "the same pass outruns a slow elevation" {
  with_server(stations_with_speed(`{"azimuth": 20, "elevation": 0.5}`), () => {
    expect read_pass(ask(utc(jan_9, 9, 0, 0))) == SentTable {
      flags: 6,
      rise: utc(jan_9, 9, 10, 45),
      set: utc(jan_9, 9, 17, 24),
      samples: [
        aim(utc(jan_9, 9, 10, 45), 240_84, 7_81),
        aim(utc(jan_9, 9, 13, 28), 239_03, 42_42),
        aim(utc(jan_9, 9, 14, 41), 77_43, 77_64),
        aim(utc(jan_9, 9, 17, 24), 63_90, 13_36),
      ],
    }
  })
}

test "the position matters only when time is short" {
  with_server(paced_stations, () => {
    expect read_pass(ask()) == noon_table
    expect read_pass(ask(noon, (296_11, 5_79))) == noon_table
    expect read_pass(ask(noon, (1080_00, -90_00))) == noon_table
    expect read_pass(ask(utc(jan_7, 12, 23, 33), (296_11, 5_79))) == next_turn_table
  })
}

test "a move at exactly top speed is in time" {
  with_server(paced_stations, () => {
    expect read_pass(ask(utc(jan_7, 12, 23, 33), (-33_89, 35_79))) == noon_table

    var late = SentTable { ..noon_table, flags: 6 }
    late.samples[0] = aim(utc(jan_7, 12, 23, 44), -63_81, 5_87)
    expect read_pass(ask(utc(jan_7, 12, 23, 33), (-33_88, 35_79))) == late
    expect read_pass(ask(utc(jan_7, 12, 23, 33), (-33_89, 35_80))) == late
  })
}

test "behind a mast, the next table starts on the turn that the antenna is on" {
  with_server(stations_with_mast(paced_stations), () => {
    before = read_pass(ask())
    expect before.set == utc(jan_7, 12, 28, 8)
    expect before.samples.last() == aim(before.set, 389_48, 34_34)

    after = SentTable {
      flags: 0,
      rise: utc(jan_7, 12, 28, 17),
      set: utc(jan_7, 12, 31, 35),
      samples: [
        aim(utc(jan_7, 12, 28, 17), 395_33, 33_08),
        aim(utc(jan_7, 12, 28, 52), 413_23, 26_87),
        aim(utc(jan_7, 12, 29, 33), 426_20, 19_77),
        aim(utc(jan_7, 12, 31, 35), 442_90, 6_06),
      ],
    }

    expect read_pass(ask(utc(jan_7, 12, 28, 9), (389_48, 34_34))) == after
    expect read_pass(ask(utc(jan_7, 12, 28, 9))) == after.turned_by(-360_00)
  })
}

test "an antenna joins a pass late, or else is given the following one" {
  with_server(paced_stations, () => {
    expect read_pass(ask(utc(jan_7, 12, 27, 0), (180_00, 90_00))) == SentTable {
      flags: 6,
      rise: utc(jan_7, 12, 27, 0),
      set: utc(jan_7, 12, 31, 4),
      samples: [
        aim(utc(jan_7, 12, 27, 54), 19_51, 35_71),
        aim(utc(jan_7, 12, 28, 33), 44_46, 30_38),
        aim(utc(jan_7, 12, 29, 12), 60_40, 23_25),
        aim(utc(jan_7, 12, 31, 4), 80_23, 8_75),
      ],
    }

    following = read_pass(ask(utc(jan_7, 12, 30, 50), (270_00, 90_00)))
    expect (following.flags, following.rise, following.set)
      == (6, utc(jan_7, 14, 0, 33), utc(jan_7, 14, 8, 27))
  })
}

test "the position decides which side of a stop is followed" {
  with_server(paced_stations.replace("[-90, 450]", "[0, 360]"), () => {
    rise = utc(jan_7, 12, 23, 43)
    at_the_stop = aim(utc(jan_7, 12, 27, 28), 359_88, 35_73)
    expect read_pass(ask(rise)).outline() == (2, aim(rise, 296_11, 5_79), at_the_stop)
    expect read_pass(ask(rise, (320_00, 5_00))).outline()
      == (6, aim(utc(jan_7, 12, 23, 51), 296_73, 6_44), at_the_stop)
    expect read_pass(ask(rise, (330_00, 5_00))).outline()
      == (6, aim(utc(jan_7, 12, 27, 29), 62, 35_79), aim(utc(jan_7, 12, 31, 4), 80_23, 8_75))
  })
}

test "a position for a station without speeds is refused, unless something else is wrong" {
  with_server(paced_stations, three_day_orbits, () => {
    stowed = (0, 90_00)
    expect ask(new_year, stowed, station: "svalbard") == "APR1\0\0\0\x07\x06"
    expect ask(new_year, stowed, satellite: "nothing", station: "svalbard")[8] == 3
    expect ask(new_year, stowed, station: "nowhere")[8] == 4
    expect ask(noon, stowed, station: "svalbard")[8] == 5
    for station in ["alps", "svalbard"] {
      for position in [(1080_01, 0), (0, -90_01)] {
        expect ask(noon, position, station: station) == "APR1\0\0\0\x07\x02"
      }
    }
  })
}

// These tests are about mounts that don't face true north.

test "an offset is added to each azimuth" {
  (stations, expected) = each(
    (stations_with_offset("2.5"), noon_table.turned_by(2_50)),
    (stations_with_offset("-4.25"), noon_table.turned_by(-4_25)),
    (stations_with_offset("0"), noon_table),
    (copy stations_file, noon_table),
  )
  with_server(stations, () => { expect read_pass(ask()) == expected })
}

test "a mount that faces south gets azimuths of over a turn" {
  with_server(stations_with_offset(each("180", "-180")), () => {
    expect read_pass(ask(utc(jan_9, 9, 0, 0))) == SentTable {
      flags: 0,
      rise: utc(jan_9, 9, 10, 45),
      set: utc(jan_9, 9, 17, 24),
      samples: [
        aim(utc(jan_9, 9, 10, 45), 420_84, 7_81),
        aim(utc(jan_9, 9, 14, 8), 413_27, 69_86),
        aim(utc(jan_9, 9, 14, 29), 328_99, 86_73),
        aim(utc(jan_9, 9, 17, 24), 243_90, 13_36),
      ],
    }
  })
}

test "an offset leaves the mast where it is" {
  with_server(stations_with_offset("5", stations_with_mast()), () => {
    expect read_pass(ask()) == SentTable {
      flags: 0,
      rise: utc(jan_7, 12, 23, 46),
      set: utc(jan_7, 12, 28, 8),
      samples: [
        aim(utc(jan_7, 12, 23, 46), 301_34, 6_03),
        aim(utc(jan_7, 12, 26, 9), 323_64, 23_12),
        aim(utc(jan_7, 12, 27, 40), 373_93, 36_16),
        aim(utc(jan_7, 12, 28, 8), 394_48, 34_34),
      ],
    }
  })
}

test "an offset is added for an antenna with top speeds" {
  with_server(stations_with_offset("2.5", paced_stations), () => {
    expect read_pass(ask(utc(jan_9, 9, 0, 0))) == SentTable {
      flags: 6,
      rise: utc(jan_9, 9, 10, 45),
      set: utc(jan_9, 9, 17, 24),
      samples: [
        aim(utc(jan_9, 9, 10, 45), 243_34, 7_81),
        aim(utc(jan_9, 9, 14, 22), 219_02, 82_53),
        aim(utc(jan_9, 9, 15, 12), 69_28, 52_65),
        aim(utc(jan_9, 9, 17, 24), 66_40, 13_36),
      ],
    }

    expect read_pass(ask(noon, (0, 90_00))) == noon_table.turned_by(2_50)
  })
}

test "a position is what the axis reads" {
  with_server(stations_with_offset("2.5", paced_stations), () => {
    expect read_pass(ask(utc(jan_7, 12, 23, 33), (-31_39, 35_79))) == noon_table.turned_by(2_50)
    expect read_pass(ask(utc(jan_7, 12, 23, 33), (-31_38, 35_79))).samples[0].time
      == utc(jan_7, 12, 23, 44)
  })
}

test "an offset that would put the table past a stop moves it to another turn" {
  with_server(stations_with_offset("-30"), () => {
    expect read_pass(ask()) == next_turn_table.turned_by(-30_00)
  })
}

test "the stops are what the axis reads, to the hundredth of a degree" {
  (offset, flags, last) = each(
    ("9.77", 0, aim(utc(jan_7, 12, 31, 4), 450_00, 8_75)),
    ("9.78", 2, aim(utc(jan_7, 12, 31, 3), 449_91, 8_84)),
  )
  with_server(stations_with_offset(offset, moved_stop_stations), () => {
    outline = read_pass(ask()).outline()
    expect (outline.0, outline.2) == (flags, last)
  })
}

// These tests are about the path between samples.

const slow_mast_stations: List<u8> =
  stations_with_mast(stations_with_speed(`{"azimuth": 1, "elevation": 1}`))

test "a slow antenna is warned that it will swing through a mast" {
  with_server(slow_mast_stations, () => {
    table = read_pass(ask(utc(feb_22, 6, 0, 0), size: 1_200))
    expect (table.flags, table.rise, table.set)
      == (14, utc(feb_22, 6, 20, 36), utc(feb_22, 6, 28, 45))
    expect table.sample_after(aim(utc(feb_22, 6, 24, 33), 248_54, 83_68))
      == aim(utc(feb_22, 6, 27, 28), 423_21, 14_25)
  })
}

test "the move from a position behind the mast gets no warning" {
  with_server(slow_mast_stations, () => {
    table = read_pass(ask(noon, (32_00, 0)))
    expect (table.flags, table.rise, table.set)
      == (0, utc(jan_7, 12, 23, 46), utc(jan_7, 12, 28, 8))
  })
}

test "a thin mast that's crossed between two seconds is flagged, and doesn't end the pass" {
  with_server(
    stations_with_skyline("[[0, 6], [30, 6], [30.01, 60], [30.5, 60], [30.51, 6]]"),
    () => {
      table = read_pass(ask(utc(jan_16, 11, 30, 0), size: 1_200))
      expect (table.flags, table.rise, table.set)
        == (8, utc(jan_16, 11, 40, 13), utc(jan_16, 11, 48, 0))
      expect table.sample_after(aim(utc(jan_16, 11, 44, 37), 29_26, 32_77))
        == aim(utc(jan_16, 11, 44, 39), 30_52, 32_51)
    },
  )
}

test "a small packet's path cuts a mast that a full one's clears" {
  with_server(stations_with_mast(), () => {
    small = read_pass(ask(utc(jan_10, 13, 10, 0)))
    expect small.flags == 8
    expect small.samples == [
      aim(utc(jan_10, 13, 13, 50), -61_89, 6_04),
      aim(utc(jan_10, 13, 17, 54), 21_91, 62_49),
      aim(utc(jan_10, 13, 18, 58), 87_21, 38_06),
      aim(utc(jan_10, 13, 21, 57), 105_93, 6_03),
    ]
    expect read_pass(ask(utc(jan_10, 13, 10, 0), size: 1_200)).flags == 0
  })
}

test "a path that just touches a peak is flagged, whatever the offset" {
  (peak, offset, flags) = each(("14.37", 0, 8), ("14.37", -5, 8), ("14.36", 0, 0))
  stations =
    stations_file.replace("[320, 8]", "[307.21, 6.78], [307.22, {peak}], [307.23, 6.78], [320, 8]")
  with_server(stations_with_offset("{offset}", stations), () => {
    expect read_pass(ask()) == SentTable { ..noon_table.turned_by(offset * 100), flags }
  })
}

// These tests are about passes that only graze the skyline.

const high_orbits: List<u8> =
  orbits_file.replace("6796", "26560").replace(`"mean_anomaly": 10`, `"mean_anomaly": 250`)

test "the scraps that rounding splits off a pass are passed over" {
  with_server(orbits: high_orbits, () => {
    expect read_pass(ask(utc(jan_9, 1, 0, 0))) == SentTable {
      flags: 0,
      rise: utc(jan_9, 1, 35, 52),
      set: utc(jan_9, 2, 7, 1),
      samples: [
        aim(utc(jan_9, 1, 35, 52), 75_95, 9_91),
        aim(utc(jan_9, 1, 51, 50), 69_70, 12_06),
        aim(utc(jan_9, 2, 6, 58), 63_57, 13_35),
        aim(utc(jan_9, 2, 7, 1), 63_55, 13_35),
      ],
    }
  })
}

test "a pass that's under way is passed over if all that's left of it grazes" {
  with_server(orbits: high_orbits, () => {
    table = read_pass(ask(utc(jan_9, 2, 7, 1)))
    expect (table.rise, table.set) == (utc(jan_9, 13, 49, 48), utc(jan_9, 19, 5, 45))
  })
}

test "a pass that clears a level skyline by 0.02° is given, with its grazing seconds" {
  with_server(stations_with_skyline("[[0, 36.14]]"), () => {
    expect read_pass(ask()) == SentTable {
      flags: 0,
      rise: utc(jan_7, 12, 27, 39),
      set: utc(jan_7, 12, 27, 43),
      samples: [
        aim(utc(jan_7, 12, 27, 39), 8_17, 36_15),
        aim(utc(jan_7, 12, 27, 40), 8_93, 36_16),
        aim(utc(jan_7, 12, 27, 43), 11_22, 36_15),
      ],
    }
  })
}

test "a pass that clears a level skyline by 0.01° is passed over" {
  with_server(stations_with_skyline("[[0, 36.15]]"), () => {
    table = read_pass(ask())
    expect (table.flags, table.rise, table.set) == (0, utc(jan_7, 14, 3, 28), utc(jan_7, 14, 5, 55))
  })
}
