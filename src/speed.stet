// How fast an antenna can turn, and so which moves it can make in time.
import json { RawJson }
import ./units { Sample, WrittenNumber, full_turn, read_hundredths }

// In hundredths of a degree a second.
pub type Rate = Int where 10 <= it <= full_turn

// The top speed of each axis. They move together, and acceleration is ignored.
pub data Speed { azimuth: Rate, elevation: Rate }

pub data WrittenSpeed { azimuth: RawJson, elevation: RawJson }

fn read_rate(written: RawJson) -> Rate? { Rate.of(try read_hundredths(written)) }

pub Speed is StandIn {
  fn stand_in(self) -> WrittenSpeed {
    WrittenSpeed {
      azimuth: json.encode_raw(WrittenNumber.units(@azimuth)),
      elevation: json.encode_raw(WrittenNumber.units(@elevation)),
    }
  }

  rejection = "must have speeds for azimuth and elevation, 0.1 to 360, with at most two decimals"

  fn from_stand_in(take written: WrittenSpeed) -> Speed? {
    Speed { azimuth: try read_rate(written.azimuth), elevation: try read_rate(written.elevation) }
  }
}

// True if neither axis changes by more than its speed times the seconds taken.
pub spec fn Speed.is_in_time(self, from: Sample, to: Sample) -> Bool {
  (to.azimuth - from.azimuth).abs() <= @azimuth * (to.time - from.time)
    and (to.elevation - from.elevation).abs() <= @elevation * (to.time - from.time)
}

// An antenna whose position isn't known is taken to be waiting wherever the table starts.
pub spec fn Speed.can_start(self, origin: Sample?, first: Sample) -> Bool {
  if origin is some(position) { @is_in_time(position, first) } else { true }
}

// True if the axes can change by this much in this time.
pub fn Speed.covers(self, across: Int, up: Int, seconds: Int) -> Bool {
  across.abs() <= @azimuth * seconds and up.abs() <= @elevation * seconds
}

pub fn Speed.allows(self, from: Sample, to: Sample) -> Bool {
  claim result == @is_in_time(from, to)

  @covers(to.azimuth - from.azimuth, to.elevation - from.elevation, to.time - from.time)
}
