// An antenna as it's written in the stations file.
part of antenna

// The limits aren't read by `read_hundredths`, because they may be in quotes.
pub data WrittenAntenna {
  azimuth: (WrittenNumber, WrittenNumber),
  elevation: (WrittenNumber, WrittenNumber),
  speed: Speed? = none,
  azimuth_offset: Mount = true_mount,
}

pub WrittenAntenna is Json { null_is_none = false }

pub Antenna is StandIn {
  fn stand_in(self) -> WrittenAntenna {
    WrittenAntenna {
      azimuth: (WrittenNumber.units(@min_azimuth), WrittenNumber.units(@max_azimuth)),
      elevation: (WrittenNumber.units(@min_elevation), WrittenNumber.units(@max_elevation)),
      speed: @speed,
      azimuth_offset: @mount,
    }
  }

  rejection = "must have [min, max] for azimuth, within ±1080, and for elevation, within ±90"

  fn from_stand_in(take written: WrittenAntenna) -> Antenna? {
    WrittenAntenna { azimuth, elevation, speed, azimuth_offset } = written
    if azimuth.0 > azimuth.1 or elevation.0 > elevation.1 { return none }
    Antenna {
      min_azimuth: try Azimuth.of(azimuth.0.units),
      max_azimuth: try Azimuth.of(azimuth.1.units),
      min_elevation: try Elevation.of(elevation.0.units),
      max_elevation: try Elevation.of(elevation.1.units),
      speed,
      mount: azimuth_offset,
    }
  }
}
