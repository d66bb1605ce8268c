// Reloading, after drawn runs of edits, mistakes and signals.
import io
import server/scenarios { checkpoint, reload_config, remove_file, set_disk_fault, wait, write_file }
import ../client { read_pass }
import ../fixtures { stations_file }
import ./files { orbits_named, stations_with_typo }
import ./server { ask, copy_with_date, rename_into_place, with_settled_server }
import ./tables { noon_table }

with scenarios

// What's done to a file. Only a good edit leaves a new version that the server should use.
table Edit          | is_good: Bool | repeats: Bool {
  nothing           | false         | false
  write_in_place    | true          | false
  rename            | true          | false
  keep_renaming     | true          | true
  make_a_mistake    | false         | false
  keep_half_writing | false         | true
  empty             | false         | false
  remove            | false         | false
  hang              | false         | false
}

// A version is known by a name that only it has. In a bad one, that entry comes before the trouble.
data Version { path: Path, name: Text, good: List<u8>, mistaken: List<u8> }

fn stations_version(number: Int) -> Version {
  name = if number == 0 { "alps" } else { "alps-{number}" }
  good = stations_file.replace("alps", name)
  Version { path: "stations.json", name, mistaken: stations_with_typo(good), good }
}

fn orbits_version(number: Int) -> Version {
  name = "demo-{number + 1}"
  Version {
    path: "orbits.json",
    good: orbits_named([name]),
    mistaken: orbits_named([name], decayed: "decayed"),
    name,
  }
}

fn Edit.apply(self, version: Version) {
  match self {
    :nothing => {}
    :write_in_place => write_file(version.path.display(), version.good)
    :rename | :keep_renaming => rename_into_place(version.path, version.good)
    :make_a_mistake => write_file(version.path.display(), version.mistaken)
    :keep_half_writing => write_file(version.path.display(), version.good[..version.good.size - 10])
    :empty => write_file(version.path.display(), "")
    :remove => remove_file(version.path.display())
    :hang => {
      write_file(version.path.display(), version.mistaken)  // A scene can't stall a missing file.
      set_disk_fault(:stalled(version.path.display()), optional: true)
    }
  }
}

data Round {
  pause_seconds: Int where 0 <= it < 5,
  stations: Edit,
  orbits: Edit,
  sends_sighup: Bool,
} where not (stations is :hang and orbits is :hang)  // A scene can only stall one path at a time.

test "each file's last good version is in use within eleven seconds, whatever is done to the other" (
  rounds: [Round; 4],
) {
  with_settled_server(() => {
    var station = stations_version(0).name, satellite = orbits_version(0).name
    for at, round in rounds {
      wait(round.pause_seconds * 1s)
      stations = stations_version(at + 1)
      orbits = orbits_version(at + 1)
      since = checkpoint()
      round.stations.apply(stations)
      round.orbits.apply(orbits)

      if round.sends_sighup {
        reload_config([])
        wait(1s)
      } else {
        for _ in 0..3 {
          wait(3s)
          if round.stations.repeats { round.stations.apply(stations) }
          if round.orbits.repeats { round.orbits.apply(orbits) }
        }

        wait(2s)
      }

      if round.stations.is_good { station = stations.name }
      if round.orbits.is_good { satellite = orbits.name }
      expect read_pass(ask(satellite: satellite, station: station)) == noon_table
      if not round.stations.is_good {
        expect ask(satellite: satellite, station: stations.name)[8] == 4
      }

      if not round.orbits.is_good { expect ask(satellite: orbits.name, station: station)[8] == 3 }

      if round.stations is :make_a_mistake { expect since.was_logged("stations.json") }
      if round.orbits is :make_a_mistake { expect since.was_logged("orbits.json") }
      set_disk_fault(:ok)
    }
  })
}

// All the versions have one size, and only `redate` gives another date. There are few of them, so
// that an earlier one comes back.
type Number = Int where 1 <= it <= 3
type QuietEdit = overwrite(Number) | rename(Number) | redate(Number) | spoil | empty | remove

type Watched = stations | orbits

fn Watched.version(self, number: Number) -> Version {
  if self is :stations { stations_version(number) } else { orbits_version(number) }
}

fn QuietEdit.apply(self, file: Watched) {
  path = file.version(1).path
  match self {
    :overwrite(number) => copy_with_date(path, file.version(number).good)
    :rename(number) => {
      copy_with_date("new.json", file.version(number).good)
      io.rename("new.json", path)
    }
    :redate(number) => write_file(path.display(), file.version(number).good)
    :spoil => copy_with_date(path, file.version(1).good.replace(":", ";"))
    :empty => copy_with_date(path, "")
    :remove => remove_file(path.display())
  }
}

data Step { change: QuietEdit, sends_sighup: Bool, pause: Int where 0 <= it < pauses.size }

const pauses = [100ms, 700ms, 1.3s, 2.1s, 3.4s, 40s]

test "whatever came before, a good version is in use within ten seconds, and then the log is quiet" (
  steps: [Step; 4],
  last: Number,
) {
  file = each(Watched.all)
  with_settled_server(() => {
    for step in steps {
      step.change.apply(file)
      if step.sends_sighup { reload_config([]) }
      wait(pauses[step.pause])
    }

    // The second of these replaces a good file that has long been in use.
    for number in [last, last % 3 + 1] {
      version = file.version(number)
      copy_with_date(version.path, version.good)
      wait(10s)
      reply = if file is :orbits {
        ask(satellite: version.name)
      } else {
        ask(station: version.name)
      }

      expect read_pass(reply) == noon_table

      since = checkpoint()
      wait(70s)
      expect since.log_lines() == []
    }
  })
}
