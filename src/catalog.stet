// The stations and the orbits that the operator has listed.
import json { Json }
import settings
import ./antenna { Antenna }
import ./orbit { Orbit }
import ./sky { Site }
import ./skyline { Skyline }

// A request gives a name's size in one byte.
pub type Name = Text where 1 <= it.size <= 255

pub data Station is Json { site: Site, skyline: Skyline, antenna: Antenna }

// One whole version of a file. It's shared, so that replacing one file doesn't copy the other.
pub type Entries<T> = Frozen<Map<Name, T>>

pub data Catalog { stations: Entries<Station>, orbits: Entries<Orbit> }

pub fn load_entries<T: Json + Owned>(file: Path) -> Entries<T> {
  Frozen.of(settings.json_file<Map<Name, T>>(file))
}

// They're separate files because people survey a station once, while a job renews the orbits.
pub fn load(stations: Path, orbits: Path) -> Catalog {
  Catalog { stations: load_entries<Station>(stations), orbits: load_entries<Orbit>(orbits) }
}
