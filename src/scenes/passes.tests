// Which pass a station is given.
import server/scenarios
import ../client { SentTable, read_pass }
import ../fixtures { orbits_file }
import ./files { stations_with_skyline }
import ./server { ask, with_server }
import ./tables { aim, jan_7, jan_8, jan_9, noon, utc }

with scenarios

test "a pass is given up to its last second, and then the following one is" {
  with_server(() => {
    set = utc(jan_7, 12, 31, 4)
    expect read_pass(ask(set))
      == SentTable { flags: 0, rise: set, set, samples: [aim(set, 80_23, 8_75)] }

    following = read_pass(ask(set + 1))
    expect (following.rise, following.set) == (utc(jan_7, 14, 0, 33), utc(jan_7, 14, 8, 27))
  })
}

test "if there's no pass in a day, the station is told how far the search went" {
  with_server(stations_with_skyline("[[0, 89]]"), () => {
    expect ask() == concat(["APR1\0\0\0\x07\x01", u64(utc(jan_8, 12, 0, 0)).be_bytes()])
  })
}

// This demo-1 is geosynchronous, and always in sight of alps.
const never_setting_orbits: List<u8> = orbits_file
  .replace("6796", "42164")
  .replace("0.0005", "0")
  .replace("51.64", "5")
  .replace(`"ascending_node": 200`, `"ascending_node": 0`)
  .replace(`"argument_of_perigee": 80`, `"argument_of_perigee": 0`)
  .replace(`"mean_anomaly": 10`, `"mean_anomaly": 100`)

test "a pass is cut short after 18 hours, and the next one follows on from it" {
  with_server(orbits: never_setting_orbits, () => {
    cut = utc(jan_8, 6, 0, 0)
    first = read_pass(ask())
    expect (first.rise, first.set) == (noon, cut)
    expect first.outline() == (1, aim(noon, 190_61, 30_73), aim(cut, 191_33, 34_30))

    next_cut = utc(jan_9, 0, 0, 1)
    next = read_pass(ask(cut + 1))
    expect (next.rise, next.set) == (cut + 1, next_cut)
    expect next.outline() == (1, aim(cut + 1, 191_33, 34_30), aim(next_cut, 192_40, 41_12))
  })
}

const high_orbits: List<u8> =
  orbits_file.replace("6796", "26560").replace(`"mean_anomaly": 10`, `"mean_anomaly": 250`)

test "the scraps that rounding splits off a pass are passed over" {
  with_server(orbits: high_orbits, () => {
    expect read_pass(ask(utc(jan_9, 1, 0, 0))) == SentTable {
      flags: 0,
      rise: utc(jan_9, 1, 35, 52),
      set: utc(jan_9, 2, 7, 1),
      samples: [
        aim(utc(jan_9, 1, 35, 52), 75_95, 9_91),
        aim(utc(jan_9, 1, 51, 50), 69_70, 12_06),
        aim(utc(jan_9, 2, 6, 58), 63_57, 13_35),
        aim(utc(jan_9, 2, 7, 1), 63_55, 13_35),
      ],
    }
  })
}

test "a pass that's under way is passed over if all that's left of it grazes" {
  with_server(orbits: high_orbits, () => {
    table = read_pass(ask(utc(jan_9, 2, 7, 1)))
    expect (table.rise, table.set) == (utc(jan_9, 13, 49, 48), utc(jan_9, 19, 5, 45))
  })
}

test "a pass that clears a level skyline by 0.02° is given, with its grazing seconds" {
  with_server(stations_with_skyline("[[0, 36.14]]"), () => {
    expect read_pass(ask()) == SentTable {
      flags: 0,
      rise: utc(jan_7, 12, 27, 39),
      set: utc(jan_7, 12, 27, 43),
      samples: [
        aim(utc(jan_7, 12, 27, 39), 8_17, 36_15),
        aim(utc(jan_7, 12, 27, 40), 8_93, 36_16),
        aim(utc(jan_7, 12, 27, 43), 11_22, 36_15),
      ],
    }
  })
}

test "a pass that clears a level skyline by 0.01° is passed over" {
  with_server(stations_with_skyline("[[0, 36.15]]"), () => {
    table = read_pass(ask())
    expect (table.flags, table.rise, table.set) == (0, utc(jan_7, 14, 3, 28), utc(jan_7, 14, 5, 55))
  })
}
