// Antennas with top speeds, and requests that give a position.
import server/scenarios
import ../client { SentTable, read_pass }
import ../fixtures { new_year }
import ./files { paced_stations, stations_with_mast, stations_with_speed, three_day_orbits }
import ./server { ask, with_server }
import ./tables { aim, jan_7, jan_9, next_turn_table, noon, noon_table, utc }

with scenarios

test "a high pass outruns the azimuth" {
  with_server(paced_stations, () => {
    small = read_pass(ask(utc(jan_9, 9, 0, 0)))
    expect small == SentTable {
      flags: 6,
      rise: utc(jan_9, 9, 10, 45),
      set: utc(jan_9, 9, 17, 24),
      samples: [
        aim(utc(jan_9, 9, 10, 45), 240_84, 7_81),
        aim(utc(jan_9, 9, 14, 22), 216_52, 82_53),
        aim(utc(jan_9, 9, 15, 12), 66_78, 52_65),
        aim(utc(jan_9, 9, 17, 24), 63_90, 13_36),
      ],
    }

    full = read_pass(ask(utc(jan_9, 9, 0, 0), size: 1_200))
    expect full.samples.filter(
      sample => small.samples[1].time <= sample.time <= small.samples[2].time
    ) == small.samples[1..3]
  })
}

test "without speeds, that pass is followed whole" {
  with_server(() => {
    table = read_pass(ask(utc(jan_9, 9, 0, 0)))
    expect table.flags == 0
    expect table.samples.max_by(sample => sample.elevation)
      == aim(utc(jan_9, 9, 14, 29), 148_99, 86_73)
  })
}

test "the same pass outruns a slow elevation" {
  with_server(stations_with_speed(`{"azimuth": 20, "elevation": 0.5}`), () => {
    expect read_pass(ask(utc(jan_9, 9, 0, 0))) == SentTable {
      flags: 6,
      rise: utc(jan_9, 9, 10, 45),
      set: utc(jan_9, 9, 17, 24),
      samples: [
        aim(utc(jan_9, 9, 10, 45), 240_84, 7_81),
        aim(utc(jan_9, 9, 13, 28), 239_03, 42_42),
        aim(utc(jan_9, 9, 14, 41), 77_43, 77_64),
        aim(utc(jan_9, 9, 17, 24), 63_90, 13_36),
      ],
    }
  })
}

test "the position matters only when time is short" {
  with_server(paced_stations, () => {
    expect read_pass(ask()) == noon_table
    expect read_pass(ask(noon, (296_11, 5_79))) == noon_table
    expect read_pass(ask(noon, (1080_00, -90_00))) == noon_table
    expect read_pass(ask(utc(jan_7, 12, 23, 33), (296_11, 5_79))) == next_turn_table
  })
}

test "a move at exactly top speed is in time" {
  with_server(paced_stations, () => {
    expect read_pass(ask(utc(jan_7, 12, 23, 33), (-33_89, 35_79))) == noon_table

    var late = SentTable { ..noon_table, flags: 6 }
    late.samples[0] = aim(utc(jan_7, 12, 23, 44), -63_81, 5_87)
    expect read_pass(ask(utc(jan_7, 12, 23, 33), (-33_88, 35_79))) == late
    expect read_pass(ask(utc(jan_7, 12, 23, 33), (-33_89, 35_80))) == late
  })
}

test "behind a mast, the next table starts on the turn that the antenna is on" {
  with_server(stations_with_mast(paced_stations), () => {
    before = read_pass(ask())
    expect before.set == utc(jan_7, 12, 28, 8)
    expect before.samples.last() == aim(before.set, 389_48, 34_34)

    after = SentTable {
      flags: 0,
      rise: utc(jan_7, 12, 28, 17),
      set: utc(jan_7, 12, 31, 35),
      samples: [
        aim(utc(jan_7, 12, 28, 17), 395_33, 33_08),
        aim(utc(jan_7, 12, 28, 52), 413_23, 26_87),
        aim(utc(jan_7, 12, 29, 33), 426_20, 19_77),
        aim(utc(jan_7, 12, 31, 35), 442_90, 6_06),
      ],
    }

    expect read_pass(ask(utc(jan_7, 12, 28, 9), (389_48, 34_34))) == after
    expect read_pass(ask(utc(jan_7, 12, 28, 9))) == after.turned_by(-360_00)
  })
}

test "an antenna joins a pass late, or else is given the following one" {
  with_server(paced_stations, () => {
    expect read_pass(ask(utc(jan_7, 12, 27, 0), (180_00, 90_00))) == SentTable {
      flags: 6,
      rise: utc(jan_7, 12, 27, 0),
      set: utc(jan_7, 12, 31, 4),
      samples: [
        aim(utc(jan_7, 12, 27, 54), 19_51, 35_71),
        aim(utc(jan_7, 12, 28, 33), 44_46, 30_38),
        aim(utc(jan_7, 12, 29, 12), 60_40, 23_25),
        aim(utc(jan_7, 12, 31, 4), 80_23, 8_75),
      ],
    }

    following = read_pass(ask(utc(jan_7, 12, 30, 50), (270_00, 90_00)))
    expect (following.flags, following.rise, following.set)
      == (6, utc(jan_7, 14, 0, 33), utc(jan_7, 14, 8, 27))
  })
}

test "the position decides which side of a stop is followed" {
  with_server(paced_stations.replace("[-90, 450]", "[0, 360]"), () => {
    rise = utc(jan_7, 12, 23, 43)
    at_the_stop = aim(utc(jan_7, 12, 27, 28), 359_88, 35_73)
    expect read_pass(ask(rise)).outline() == (2, aim(rise, 296_11, 5_79), at_the_stop)
    expect read_pass(ask(rise, (320_00, 5_00))).outline()
      == (6, aim(utc(jan_7, 12, 23, 51), 296_73, 6_44), at_the_stop)
    expect read_pass(ask(rise, (330_00, 5_00))).outline()
      == (6, aim(utc(jan_7, 12, 27, 29), 62, 35_79), aim(utc(jan_7, 12, 31, 4), 80_23, 8_75))
  })
}

test "a position for a station without speeds is refused, unless something else is wrong" {
  with_server(paced_stations, three_day_orbits, () => {
    stowed = (0, 90_00)
    expect ask(new_year, stowed, station: "svalbard") == "APR1\0\0\0\x07\x06"
    expect ask(new_year, stowed, satellite: "nothing", station: "svalbard")[8] == 3
    expect ask(new_year, stowed, station: "nowhere")[8] == 4
    expect ask(noon, stowed, station: "svalbard")[8] == 5
    for station in ["alps", "svalbard"] {
      for position in [(1080_01, 0), (0, -90_01)] {
        expect ask(noon, position, station: station) == "APR1\0\0\0\x07\x02"
      }
    }
  })
}
