// Flag 8, which warns that the path between samples crosses the skyline.
import server/scenarios
import ../client { SentTable, read_pass }
import ../fixtures { stations_file }
import ./files {
  slow_mast_stations, stations_with_mast, stations_with_offset, stations_with_skyline,
}
import ./server { ask, with_server }
import ./tables { aim, feb_22, jan_10, jan_16, jan_7, noon, noon_table, utc }

with scenarios

test "a slow antenna is warned that it will swing through a mast" {
  with_server(slow_mast_stations, () => {
    table = read_pass(ask(utc(feb_22, 6, 0, 0), size: 1_200))
    expect (table.flags, table.rise, table.set)
      == (14, utc(feb_22, 6, 20, 36), utc(feb_22, 6, 28, 45))
    expect table.sample_after(aim(utc(feb_22, 6, 24, 33), 248_54, 83_68))
      == aim(utc(feb_22, 6, 27, 28), 423_21, 14_25)
  })
}

test "an antenna is warned that it will swing through a mast while the satellite is too high" {
  with_server(stations_with_mast().replace("[5, 90]", "[5, 40]"), () => {
    table = read_pass(ask(utc(jan_10, 13, 10, 0)))
    expect table.flags == 10
    expect table.samples == [
      aim(utc(jan_10, 13, 13, 50), -61_89, 6_04),
      aim(utc(jan_10, 13, 16, 54), -41_68, 39_65),
      aim(utc(jan_10, 13, 18, 54), 85_74, 39_66),
      aim(utc(jan_10, 13, 21, 57), 105_93, 6_03),
    ]
  })
}

test "the move from a position behind the mast gets no warning" {
  with_server(slow_mast_stations, () => {
    table = read_pass(ask(noon, (32_00, 0)))
    expect (table.flags, table.rise, table.set)
      == (0, utc(jan_7, 12, 23, 46), utc(jan_7, 12, 28, 8))
  })
}

test "a thin mast that's crossed between two seconds is flagged, and doesn't end the pass" {
  with_server(
    stations_with_skyline("[[0, 6], [30, 6], [30.01, 60], [30.5, 60], [30.51, 6]]"),
    () => {
      table = read_pass(ask(utc(jan_16, 11, 30, 0), size: 1_200))
      expect (table.flags, table.rise, table.set)
        == (8, utc(jan_16, 11, 40, 13), utc(jan_16, 11, 48, 0))
      expect table.sample_after(aim(utc(jan_16, 11, 44, 37), 29_26, 32_77))
        == aim(utc(jan_16, 11, 44, 39), 30_52, 32_51)
    },
  )
}

test "a small packet's path cuts a mast that a full one's clears" {
  with_server(stations_with_mast(), () => {
    small = read_pass(ask(utc(jan_10, 13, 10, 0)))
    expect small.flags == 8
    expect small.samples == [
      aim(utc(jan_10, 13, 13, 50), -61_89, 6_04),
      aim(utc(jan_10, 13, 17, 54), 21_91, 62_49),
      aim(utc(jan_10, 13, 18, 58), 87_21, 38_06),
      aim(utc(jan_10, 13, 21, 57), 105_93, 6_03),
    ]
    expect read_pass(ask(utc(jan_10, 13, 10, 0), size: 1_200)).flags == 0
  })
}

test "a path that just touches a peak is flagged, whatever the offset" {
  (peak, offset, flags) = each(("14.37", 0, 8), ("14.37", -5, 8), ("14.36", 0, 0))
  stations =
    stations_file.replace("[320, 8]", "[307.21, 6.78], [307.22, {peak}], [307.23, 6.78], [320, 8]")
  with_server(stations_with_offset("{offset}", stations), () => {
    expect read_pass(ask()) == SentTable { ..noon_table.turned_by(offset * 100), flags }
  })
}
