// The towns that walkers pass through, and the paths between them. A form shows the message that
// follows each `where`.
import json { Json }

// Stamps and certificates are dated by the calendar in Spain, wherever they're typed or read.
pub const time_zone = "Europe/Madrid"

pub type TownId = Int

pub type TownName = Text
  where not it.is_blank() and it.char_count() <= 60, "Enter a name of up to 60 characters."

pub type Degrees = Decimal(6)

// These limits take in Spain, Portugal and the south of France, and catch a swapped pair.
pub type Latitude = Degrees where 35 <= it <= 47, "Enter a latitude from 35 to 47, such as 42.88."

pub type Longitude = Degrees where -10 <= it <= 5, "Enter a longitude from -10 to 5, such as -8.54."

// A town's position is only used to draw it.
pub data Town { name: TownName, latitude: Latitude? = none, longitude: Longitude? = none }
  where (latitude is none) == (longitude is none),
    "Enter both a latitude and a longitude, or neither."

// All of a town is for everyone to read, and for volunteers to set.
pub Town is Json

pub type Km = Decimal(1)
pub type Length = Km where 0.1 <= it <= 200, "Enter a length from 0.1 to 200 km, such as 22.4."
pub type CaminoName = Text where it.char_count() <= 60, "Keep the name to 60 characters."

// `way` is the Camino that the path is part of, such as the Camino Francés.
pub data Path { length: Length, way: CaminoName = "" }

// So is all of a path.
pub Path is Json

// The two towns that a path joins, with the lower id first.
pub type Stretch = (TownId, TownId)

// A stretch is the same whichever way it's walked.
pub fn stretch(from: TownId, to: TownId) -> Stretch {
  claim result.0 <= result.1 and (result == (from, to) or result == (to, from))

  (min(from, to), max(from, to))
}
