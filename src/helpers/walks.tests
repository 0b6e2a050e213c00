// Making a walk, and reading it back as its walker.
import calls { Seen }
import server/scenarios { TestClient }
import ../credentials { Sheet, Version }
import ../stamps
import ./maps { town_id }
import ./samples { february, may }

// Two ordinary days, of 22.2 and 24.8 km.
pub const steady: [(Str, Int)] = [("Sarria", 1), ("Portomarín", 2), ("Palas de Rei", 3)]

// 47.0 km on the 2nd, and then 14.4.
pub const hasty: [(Str, Int)] = [("Sarria", 1), ("Palas de Rei", 2), ("Melide", 3)]

pub const bus_to_leon = "San Juan de Ortega 1, Burgos 2, León* 2, San Martín del Camino 3"

// Each stamp is a town and a day in February.
pub fn start_walk(walker: TestClient, title: Str, stamps: [(Str, Int)]) -> Text {
  id = walker.send(Server.credentials.start(title))
  for (town, day) in stamps {
    walker.send(Server.stamps.add(id, town_id(walker, town), february(day), ""))
  }

  id
}

// Its stamps are a day apart.
pub fn walk_in_may(walker: TestClient, towns: [Str], first_day: Int = 1) -> Text {
  id = walker.send(Server.credentials.start("May"))
  for i, town in towns {
    walker.send(Server.stamps.add(id, town_id(walker, town), may(first_day + i), ""))
  }

  id
}

// In "Burgos 1, León* 5", each number is a day of May, and a star marks a ride.
pub fn draft(walker: TestClient, stamps: Str) -> Text {
  id = walker.send(Server.credentials.start("May"))
  for stamp in stamps.split_text(", ") {
    (name, some(day)) = stamp.cut_last(' ') else panic("{stamp} has no day")
    town = town_id(walker, name.replace("*", ""))
    date = may(day.to_int() else panic("{day} isn't a day"))
    walker.send(Server.stamps.add(id, town, date, "", name.ends_with("*")))
  }

  id
}

pub fn sent_walk(walker: TestClient, title: Str, stamps: [(Str, Int)]) -> Text {
  id = start_walk(walker, title, stamps)
  walker.send(Server.credentials.send(version(walker, id)))
  id
}

pub fn sent_in_may(walker: TestClient, towns: [Str], first_day: Int) -> Text {
  id = walk_in_may(walker, towns, first_day: first_day)
  walker.send(Server.credentials.send(version(walker, id)))
  id
}

pub fn submitted(walker: TestClient, stamps: Str) -> Text {
  id = draft(walker, stamps)
  walker.send(Server.credentials.send(version(walker, id)))
  id
}

pub fn sheet_for(walker: TestClient, id: Str) -> Sheet { walker.send(Server.credentials.sheet(id)) }

pub fn version(walker: TestClient, id: Str) -> Seen<Version> {
  Seen.of(sheet_for(walker, id).summary.version)
}

pub fn stamp_id(walker: TestClient, id: Str, town: Str) -> Int {
  wanted = town_id(walker, town)
  sheet_for(walker, id).stamps.first_where(it => it.town == wanted)?.id else panic("no such stamp")
}

// The total, and then each day's distance, with a question mark if it's doubtful.
pub fn distances(walker: TestClient, id: Str) -> Text {
  sheet = sheet_for(walker, id)
  days = sheet.walk.days.map(day => "{day.walked()}{if day.is_doubtful() { "?" } else { "" }}")
  "{sheet.summary.distance}: {days.join(" ")}"
}

pub fn breaks(walker: TestClient, id: Str) -> List<Text> {
  sheet_for(walker, id).breaks.map(it => "{it.from} to {it.to}")
}
