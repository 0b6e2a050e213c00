// The towns that walkers pass through. A form shows the message that follows each `where`.
import json { Json }

pub type TownId = Int

pub type TownName = Text
  where not it.is_blank() and it.char_count() <= 60, "Enter a name of up to 60 characters."

pub type Degrees = Decimal(6)

// These limits take in Spain, Portugal and the south of France, and catch a swapped pair.
pub type Latitude = Degrees where 35 <= it <= 47, "Enter a latitude from 35 to 47, such as 42.88."

pub type Longitude = Degrees where -10 <= it <= 5, "Enter a longitude from -10 to 5, such as -8.54."

// A town's position is only used to draw it.
pub data Town { name: TownName, latitude: Latitude? = none, longitude: Longitude? = none }
  where (latitude is none) == (longitude is none),
    "Enter both a latitude and a longitude, or neither."

// All of a town is for everyone to read, and for volunteers to set.
pub Town is Json
