// The stages of the best-known Caminos, so that a new desk needn't start from an empty map.
import csv
import ../share/geography {
  Latitude, Length, Longitude, Path, Town, TownId, TownName, CaminoName, stretch,
}
import ./state { State }

// `length` is from the town in the row above, and is blank where a Camino begins. A town's position
// is given the first time that it's named.
data Stop {
  camino: CaminoName,
  town: TownName,
  latitude: Latitude?,
  longitude: Longitude?,
  length: Length?,
}

Stop is csv.Csv

const file: [u8] = embed "main_caminos.csv"

pub fn add_to(edit db: State) {
  stops = csv.decode<Stop>(file.utf8_lossy(), ',') catch e { panic("the file is tested: {e}") }
  var previous = 0
  for stop in stops {
    id = town_for(edit db, stop)
    if stop.length is some(length) {
      db.paths.put(stretch(previous, id), Path { length, way: stop.camino })
    }

    previous = id
  }
}

fn town_for(edit db: State, stop: Stop) -> TownId {
  if db.towns_named(stop.town).first() is some(id) { return id }
  db.add_town(Town { name: stop.town, latitude: stop.latitude, longitude: stop.longitude })
}
