// Making a walk, and reading it back as its walker.
import calls { Seen }
import server/scenarios { TestClient }
import ../../share/credential { Title }
import ../credentials { Sheet, Version }
import ../stamps
import ./maps { town_id }
import ./samples { stamps_in }

// Two ordinary days, of 22.2 and 24.8 km.
pub const steady = "Sarria 1, Portomarín 2, Palas de Rei 3"

// 47.0 km on the 2nd, and then 14.4.
pub const hasty = "Sarria 1, Palas de Rei 2, Melide 3"

pub const bus_to_leon = "San Juan de Ortega 1, Burgos 2, León* 2, San Martín del Camino 3"

// Returns the new walk's id. Its stamps are written as `stamps_in` reads them.
pub fn draft_walk(walker: TestClient, stamps: Str = "", title: Title = "Spring") -> Text {
  id = walker.send(Server.credentials.start(title))
  for stamp in stamps_in(stamps, name => town_id(walker, name)) {
    walker.send(Server.stamps.add(id, stamp.town, stamp.date, "", stamp.is_by_ride))
  }

  id
}

pub fn sent_walk(walker: TestClient, stamps: Str, title: Title = "Spring") -> Text {
  id = draft_walk(walker, stamps, title: title)
  send_to_desk(walker, id)
  id
}

pub fn send_to_desk(walker: TestClient, id: Str) {
  walker.send(Server.credentials.send(version(walker, id)))
}

pub fn sheet_for(walker: TestClient, id: Str) -> Sheet { walker.send(Server.credentials.sheet(id)) }

pub fn version(walker: TestClient, id: Str) -> Seen<Version> {
  Seen.of(sheet_for(walker, id).summary.version)
}

pub fn stamp_id(walker: TestClient, id: Str, town: Str) -> Int {
  wanted = town_id(walker, town)
  sheet_for(walker, id).stamps.first_where(it => it.town == wanted)?.id else panic("no such stamp")
}

// The total, and then each day's distance, with a question mark if it's doubtful.
pub fn distances(walker: TestClient, id: Str) -> Text {
  sheet = sheet_for(walker, id)
  days = sheet.walk.days.map(day => "{day.walked()}{if day.is_doubtful() { "?" } else { "" }}")
  "{sheet.summary.distance}: {days.join(" ")}"
}

pub fn breaks(walker: TestClient, id: Str) -> List<Text> {
  sheet_for(walker, id).breaks.map(it => "{it.from} to {it.to}")
}
