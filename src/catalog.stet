// The stations and the orbits that the operator has listed.
import json { Json }
import settings
import ./antenna { Antenna }
import ./orbit { Orbit }
import ./sky { Site }
import ./skyline { Skyline }

// A request gives a name's size in one byte.
pub type Name = Text where 1 <= it.size <= 255

pub data Station is Json { site: Site, skyline: Skyline, antenna: Antenna }

pub data Catalog { stations: Map<Name, Station>, orbits: Map<Name, Orbit> }

// They're separate files because people survey a station once, while a job renews the orbits.
pub fn load(stations: Path, orbits: Path) -> Catalog {
  Catalog {
    stations: settings.json_file<Map<Name, Station>>(stations),
    orbits: settings.json_file<Map<Name, Orbit>>(orbits),
  }
}
