// How an antenna's mount is turned from true north.
import json { RawJson }
import ./units { Bearing, WrittenNumber, full_turn, half_turn, read_hundredths }

// In hundredths of a degree.
pub type Offset = Int where -half_turn <= it <= half_turn

// The offset is what the azimuth axis reads when the antenna faces true north.
pub data Mount { offset: Offset }

pub const true_mount: Mount = Mount { offset: 0 }

pub Mount is StandIn {
  fn stand_in(self) -> RawJson { json.encode_raw(WrittenNumber.units(@offset)) }

  rejection = "must be a number from -180 to 180, with at most two decimals"

  fn from_stand_in(take written: RawJson) -> Mount? {
    Mount { offset: try Offset.of(try read_hundredths(written)) }
  }
}

// Returns the true bearing that the antenna faces when its axis reads `azimuth`.
pub spec fn Mount.bearing_at(self, azimuth: Int) -> Int {
  // It faces true north when the axis reads the offset.
  claim if azimuth == @offset { result == 0 }

  (azimuth - @offset).floor_mod(full_turn)
}

// Returns a true bearing as it's measured from the axis's zero.
pub fn Mount.on_axis(self, bearing: Bearing) -> Bearing {
  claim @bearing_at(result) == bearing
  claim if @offset == 0 { result == bearing }

  (bearing + @offset).floor_mod(full_turn)
}
