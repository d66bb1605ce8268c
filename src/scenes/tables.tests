// How the scenes write down the times and the tables that they expect.
import time
import ../client { SentTable }
import ../units { Sample }

fn midnight_on(date: Str) -> Int {
  (time.parse("{date}T00:00:00Z") else panic("it's a date")).seconds()
}

pub const jan_7: Int = midnight_on("2027-01-07")
pub const jan_8: Int = midnight_on("2027-01-08")
pub const jan_9: Int = midnight_on("2027-01-09")
pub const jan_10: Int = midnight_on("2027-01-10")
pub const jan_16: Int = midnight_on("2027-01-16")
pub const feb_22: Int = midnight_on("2027-02-22")

pub fn utc(midnight: Int, hours: Int, minutes: Int, seconds: Int) -> Int {
  midnight + hours * 3_600 + minutes * 60 + seconds
}

pub const noon: Int = utc(jan_7, 12, 0, 0)

pub fn aim(time: Int, azimuth: Int, elevation: Int) -> Sample {
  Sample { time, azimuth, elevation }
}

// The example's first pass after noon, in a packet of 64 bytes.
pub const noon_table: SentTable = SentTable {
  flags: 0,
  rise: utc(jan_7, 12, 23, 43),
  set: utc(jan_7, 12, 31, 4),
  samples: [
    aim(utc(jan_7, 12, 23, 43), -63_89, 5_79),
    aim(utc(jan_7, 12, 26, 8), -41_67, 22_95),
    aim(utc(jan_7, 12, 27, 40), 8_93, 36_16),
    aim(utc(jan_7, 12, 31, 4), 80_23, 8_75),
  ],
}

// The same pass on the cable's next turn, from 296.11°.
pub const next_turn_table: SentTable = noon_table.turned_by(360_00)
