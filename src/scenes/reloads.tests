// Taking up changes to the two files, each by itself, while the server runs.
import file_details
import tasks
import server/scenarios {
  checkpoint, move_clock, reload_config, remove_file, send_sigterm, set_disk_fault, wait,
  write_file,
}
import ../client { read_pass, request }
import ../fixtures { new_year, orbits_file, stations_file }
import ./files {
  each_bad_antenna, moved_stop_stations, orbits_named, paced_stations, stations_with_offset,
  stations_with_typo, three_day_orbits,
}
import ./server { ask, copy_with_date, rename_into_place, send, with_server, with_settled_server }
import ./tables { jan_9, next_turn_table, noon, noon_table, utc }

with scenarios

fn with_dated_files(scenario: fn()) {
  with_settled_server(() => {
    copy_with_date("stations.json", stations_file)
    copy_with_date("orbits.json", orbits_file)
    wait(15s)
    scenario()
  })
}

test "renewed orbits are used without a restart, and a broken file changes nothing" {
  with_server(orbits: three_day_orbits, () => {
    move_clock(100h)
    later = request("demo-1", "alps", new_year + 100 * 3_600)
    expect send(later)[8] == 5

    write_file("orbits.json", orbits_file.replace("2027-01-01", "2027-01-05"))
    wait(15s)
    renewed = send(later)
    expect renewed[8] == 0

    since = checkpoint()
    write_file("orbits.json", orbits_file[..100])
    wait(15s)
    expect send(later) == renewed and since.was_logged("orbits.json")
  })
}

test "a new building on the skyline delays the next rise" {
  with_server(() => {
    asked = request("demo-1", "alps", new_year)
    before = read_pass(send(asked))
    write_file(
      "stations.json",
      stations_file.replace("[200, 14], [270, 3.25]", "[200, 30], [270, 30]"),
    )
    wait(15s)
    expect read_pass(send(asked)).rise > before.rise
  })
}

test "a stop is moved while the orbits file has a decayed satellite" {
  with_settled_server(() => {
    since = checkpoint()
    write_file("orbits.json", orbits_named(["demo-1"], decayed: "demo-2"))
    wait(15s)
    expect since.was_logged("orbits.json")

    write_file("stations.json", moved_stop_stations)
    wait(15s)
    expect read_pass(ask()) == next_turn_table
    expect ask(satellite: "demo-2")[8] == 3
  })
}

test "a stop is moved while the orbits file is missing, and the file is used once it's back" {
  with_settled_server(() => {
    since = checkpoint()
    remove_file("orbits.json")
    write_file("stations.json", moved_stop_stations)
    wait(15s)
    expect read_pass(ask()) == next_turn_table and since.was_logged("orbits.json")

    write_file("orbits.json", orbits_named(["demo-1", "demo-2"]))
    wait(15s)
    expect read_pass(ask(satellite: "demo-2")) == next_turn_table
  })
}

test "a stop is moved while the orbits file's disk has hung, and the server still stops cleanly" {
  with_settled_server(() => {
    since = checkpoint()
    set_disk_fault(:stalled("orbits.json"))
    write_file("stations.json", moved_stop_stations)
    wait(15s)
    expect read_pass(ask()) == next_turn_table

    send_sigterm()
    expect since.exit_codes() == [0]
  })
}

test "a file that couldn't be read for minutes is taken up within ten seconds of being allowed" {
  with_settled_server(() => {
    since = checkpoint()
    write_file("stations.json", moved_stop_stations)
    file_details.chmod("stations.json", 0)
    wait(3m)
    expect read_pass(ask()) == noon_table and since.was_logged("stations.json")

    file_details.chmod("stations.json", 0o644)
    wait(10s)
    expect read_pass(ask()) == next_turn_table
  })
}

test "a bad speed or offset leaves the last good antenna in use, and a new one is taken up" {
  (bad_stations, _) = each_bad_antenna()
  with_server(stations_with_offset("2.5", paced_stations), () => {
    outrun = read_pass(ask(utc(jan_9, 9, 0, 0)))
    since = checkpoint()
    write_file("stations.json", bad_stations)
    wait(15s)
    expect outrun.flags == 6 and read_pass(ask(utc(jan_9, 9, 0, 0))) == outrun
    expect read_pass(ask()) == noon_table.turned_by(2_50) and since.was_logged("stations.json")

    write_file("stations.json", stations_with_offset("-4.25"))
    wait(15s)
    expect read_pass(ask()) == noon_table.turned_by(-4_25)
  })
}

test "a stale orbit is renewed while the stations file has a typo" {
  with_settled_server(orbits_file.replace("876000", "1"), () => {
    expect ask()[8] == 5
    write_file("stations.json", stations_with_typo())
    wait(15s)

    write_file("orbits.json", orbits_file)
    wait(15s)
    expect read_pass(ask()) == noon_table
  })
}

test "both files are taken up while a job renews the orbits every three seconds" {
  with_settled_server(() => {
    for renewal in 1..=8 {
      rename_into_place("orbits.json", orbits_named(["demo-1", "demo-2", "renewal-{renewal}"]))
      if renewal == 4 { write_file("stations.json", moved_stop_stations) }
      wait(3s)
    }

    expect read_pass(ask(satellite: "demo-2")) == next_turn_table
  })
}

// A disk may give a new file the inode of the one before last, so two renames can look like none.
test "a renewal is in use within ten seconds, however the job's pace fits the server's" {
  pace = each(1s, 2s, 2.5s, 3s, 5s)
  with_settled_server(() => {
    var names = List<Text>()
    for renewal in 0..20 {
      names.push("renewal-{renewal}")
      rename_into_place("orbits.json", orbits_named(names.map(name => name[..])))
      due = renewal - 10_000 / pace.ms()
      _ = tasks.all(
        () => wait(pace),
        () => {
          if due >= 0 {
            expect read_pass(ask(satellite: "renewal-{due}")) == noon_table
          }
        },
      )
    }
  })
}

test "one SIGHUP rereads both files, and judges each by itself" {
  with_settled_server(() => {
    reload_config([
      ("stations.json", stations_with_typo(moved_stop_stations)),
      ("orbits.json", orbits_named(["demo-1", "demo-2"])),
    ])
    wait(1s)
    expect read_pass(ask(satellite: "demo-2")) == noon_table

    reload_config([
      ("stations.json", moved_stop_stations),
      ("orbits.json", orbits_named(["demo-1", "demo-2", "demo-3"])),
    ])
    wait(1s)
    expect read_pass(ask(satellite: "demo-3")) == next_turn_table
  })
}

test "stations that ask while both files change never see either go back" {
  sends_sighup = each(false, true)
  with_settled_server(() => {
    write_file("stations.json", moved_stop_stations)
    write_file("orbits.json", orbits_named(["demo-1", "demo-2"]))

    // They ask each time that the server looks at the files, or as the signal arrives.
    _ = simulate(
      only: [],
      () => tasks.all(
        () => {
          if sends_sighup { reload_config([]) }
        },
        () => tasks.map_index(3, at => {
          var has_moved = false, knows_demo_2 = false
          for round in 0..4 {
            if round > 0 { wait(800ms) }
            for satellite in ["demo-1", "demo-2"] {
              reply = ask(satellite: satellite, from: "station-{at}")
              if satellite == "demo-2" {
                if reply[8] == 3 and not knows_demo_2 { continue }
                knows_demo_2 = true
              }

              pass = read_pass(reply)
              if pass == next_turn_table { has_moved = true }
              expect pass == if has_moved { next_turn_table } else { noon_table }
            }
          }

          expect has_moved and knows_demo_2
        }),
      ),
    )

    wait(15s)
    expect read_pass(ask()) == next_turn_table
    expect read_pass(ask(satellite: "demo-2")) == next_turn_table
  })
}

test "an orbit that's kept from the last good file still expires" {
  with_settled_server(orbits_file.replace("876000", "160"), () => {
    write_file("orbits.json", `{`)
    write_file("stations.json", moved_stop_stations)
    wait(15s)
    expect read_pass(ask()) == next_turn_table

    move_clock(Moment.from_seconds(noon) + 4h + 1s - Clock.now())
    expect ask()[8] == 5
  })
}

test "a change that keeps a file's size and date is taken up" {
  with_dated_files(() => {
    expect read_pass(ask()) == noon_table

    copy_with_date("stations.json", stations_file.replace("[-90, 450]", "[-10, 450]"))
    wait(15s)
    expect read_pass(ask()) == next_turn_table

    copy_with_date("orbits.json", orbits_file.replace("demo-1", "demo-2"))
    wait(15s)
    expect read_pass(ask(satellite: "demo-2")) == next_turn_table and ask()[8] == 3
  })
}

test "a mistake that keeps a file's size and date is logged, and isn't used" {
  with_dated_files(() => {
    since = checkpoint()
    copy_with_date("stations.json", stations_file.replace("[-90, 450]", "[450, -10]"))
    wait(10s)
    expect since.was_logged(`"stations.json":6`) and read_pass(ask()) == noon_table
  })
}

test "a job that keeps copying the same file doesn't fill the log" {
  had_sighup = each(false, true)
  with_dated_files(() => {
    if had_sighup { reload_config([]) }
    wait(5s)
    since = checkpoint()
    for _ in 0..10 {
      copy_with_date("stations.json", stations_file)
      wait(3s)
    }

    expect since.log_lines() == []
  })
}
