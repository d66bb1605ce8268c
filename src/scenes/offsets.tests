// Mounts that don't face true north.
import server/scenarios
import ../client { SentTable, read_pass }
import ../fixtures { stations_file }
import ./files {
  moved_stop_stations, paced_stations, slow_mast_stations, stations_with_mast, stations_with_offset,
}
import ./server { ask, with_server }
import ./tables { aim, feb_22, jan_7, jan_9, next_turn_table, noon, noon_table, utc }

with scenarios

test "an offset is added to each azimuth" {
  (stations, expected) = each(
    (stations_with_offset("2.5"), noon_table.turned_by(2_50)),
    (stations_with_offset("-4.25"), noon_table.turned_by(-4_25)),
    (stations_with_offset("0"), noon_table),
    (copy stations_file, noon_table),
  )
  with_server(stations, () => { expect read_pass(ask()) == expected })
}

test "a mount that faces south gets azimuths of over a turn" {
  with_server(stations_with_offset(each("180", "-180")), () => {
    expect read_pass(ask(utc(jan_9, 9, 0, 0))) == SentTable {
      flags: 0,
      rise: utc(jan_9, 9, 10, 45),
      set: utc(jan_9, 9, 17, 24),
      samples: [
        aim(utc(jan_9, 9, 10, 45), 420_84, 7_81),
        aim(utc(jan_9, 9, 14, 8), 413_27, 69_86),
        aim(utc(jan_9, 9, 14, 29), 328_99, 86_73),
        aim(utc(jan_9, 9, 17, 24), 243_90, 13_36),
      ],
    }
  })
}

test "an offset leaves the mast where it is" {
  with_server(stations_with_offset("5", stations_with_mast()), () => {
    expect read_pass(ask()) == SentTable {
      flags: 0,
      rise: utc(jan_7, 12, 23, 46),
      set: utc(jan_7, 12, 28, 8),
      samples: [
        aim(utc(jan_7, 12, 23, 46), 301_34, 6_03),
        aim(utc(jan_7, 12, 26, 9), 323_64, 23_12),
        aim(utc(jan_7, 12, 27, 40), 373_93, 36_16),
        aim(utc(jan_7, 12, 28, 8), 394_48, 34_34),
      ],
    }
  })
}

test "an offset is added for an antenna with top speeds" {
  with_server(stations_with_offset("2.5", paced_stations), () => {
    expect read_pass(ask(utc(jan_9, 9, 0, 0))) == SentTable {
      flags: 6,
      rise: utc(jan_9, 9, 10, 45),
      set: utc(jan_9, 9, 17, 24),
      samples: [
        aim(utc(jan_9, 9, 10, 45), 243_34, 7_81),
        aim(utc(jan_9, 9, 14, 22), 219_02, 82_53),
        aim(utc(jan_9, 9, 15, 12), 69_28, 52_65),
        aim(utc(jan_9, 9, 17, 24), 66_40, 13_36),
      ],
    }

    expect read_pass(ask(noon, (0, 90_00))) == noon_table.turned_by(2_50)
  })
}

test "a position is what the axis reads" {
  with_server(stations_with_offset("2.5", paced_stations), () => {
    expect read_pass(ask(utc(jan_7, 12, 23, 33), (-31_39, 35_79))) == noon_table.turned_by(2_50)
    expect read_pass(ask(utc(jan_7, 12, 23, 33), (-31_38, 35_79))).samples[0].time
      == utc(jan_7, 12, 23, 44)
  })
}

test "an offset that would put the table past a stop moves it to another turn" {
  with_server(stations_with_offset("-30"), () => {
    expect read_pass(ask()) == next_turn_table.turned_by(-30_00)
  })
}

test "the stops are what the axis reads, to the hundredth of a degree" {
  (offset, flags, last) = each(
    ("9.77", 0, aim(utc(jan_7, 12, 31, 4), 450_00, 8_75)),
    ("9.78", 2, aim(utc(jan_7, 12, 31, 3), 449_91, 8_84)),
  )
  with_server(stations_with_offset(offset, moved_stop_stations), () => {
    outline = read_pass(ask()).outline()
    expect (outline.0, outline.2) == (flags, last)
  })
}

test "a slow antenna with an offset starts late on the cable's outermost turn" {
  stations =
    stations_with_offset("-137.21", slow_mast_stations).replace("[-90, 450]", "[720, 1080]")
  with_server(stations, () => {
    expect read_pass(ask(utc(feb_22, 6, 20, 0), (1000_00, 90_00))) == SentTable {
      flags: 6,
      rise: utc(feb_22, 6, 20, 36),
      set: utc(feb_22, 6, 28, 45),
      samples: [
        aim(utc(feb_22, 6, 24, 45), 999_35, 84_38),
        aim(utc(feb_22, 6, 25, 25), 1005_04, 51_15),
        aim(utc(feb_22, 6, 26, 9), 1005_56, 30_86),
        aim(utc(feb_22, 6, 28, 45), 1006_31, 6_01),
      ],
    }
  })
}
