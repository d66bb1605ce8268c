// The units that the rules and the protocol share.
import json { RawJson }

pub const last_time = 253_402_300_799  // the end of the year 9999

// Whole seconds since the start of 1970, in UTC.
pub type Time = Int where 0 <= it <= last_time

// Angles are whole hundredths of a degree, so the rules judge exactly the numbers that are sent.
pub const full_turn = 36_000
pub const half_turn = 18_000
pub const quarter_turn = 9_000

// Clockwise from true north, unless a field says otherwise.
pub type Bearing = Int where 0 <= it < full_turn

// Up from the level horizon.
pub type Elevation = Int where -quarter_turn <= it <= quarter_turn

// An angle or a speed as the operator writes it, in degrees or degrees a second. Its `units` are
// hundredths. A field of this type may also be in quotes, as "3" is. Skylines and rotation limits
// are read that way, and have to stay so, since a stations file may quote them.
pub type WrittenNumber = Decimal(2)

// Reads a speed or an offset as hundredths. It refuses a number that's in quotes.
pub fn read_hundredths(written: RawJson) -> Int? {
  if written.text().starts_with(`"`) { return none }
  (try json.try_decode<WrittenNumber>(written.text())).units
}

// How far a cable can be wound, each way from the axis's zero.
pub const max_turns = 3

// What an antenna's azimuth axis reads: a bearing, plus its mount's offset, plus any whole turns of
// the cable.
pub type Azimuth = Int where -max_turns * full_turn <= it <= max_turns * full_turn

// What an antenna's axes are to read at one second.
pub data Sample { time: Time, azimuth: Azimuth, elevation: Elevation }

// Where a station says that its antenna's axes are. They may be stowed outside its limits.
pub data Position { azimuth: Azimuth, elevation: Elevation }

// Returns where the antenna sets off from, if that's known.
pub fn origin_at(time: Time, position: Position?) -> Sample? {
  Position { azimuth, elevation } = try position
  Sample { time, azimuth, elevation }
}

pub spec fn is_in_time_order(samples: [Sample]) -> Bool {
  every j in 0..samples.size {
    every i in 0..j { samples[i].time < samples[j].time }
  }
}
