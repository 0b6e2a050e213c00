// A scene's towns and paths, which these helpers find by name.
import calls { Edit, Seen }
import server/scenarios { TestClient }
import ../../share/geography { Length, Path, Stretch, Town, TownId, TownName }
import ../../share/loop_of_paths { Loop }
import ../../share/merge { Merge }
import ../atlas { Choice, Entry, ListedPath }
import ../main { play }
import ../merges
import ./accounts { signed_in }

// Starts a server that has the main Caminos, and gives the scene its admin.
pub fn play_on_the_camino(scene: fn(TestClient)) {
  play(() => {
    admin = signed_in("admin")
    admin.send(Server.atlas.load_main_caminos())
    scene(admin)
  })
}

// Fisterra is also listed as Finisterre, which has a path on to Lires.
pub fn play_with_finisterre(scene: fn(TestClient)) {
  play_on_the_camino(admin => {
    add_towns(admin, ["Finisterre", "Lires"])
    add_path(admin, "Corcubión", "Finisterre", 11.5)
    add_path(admin, "Finisterre", "Lires", 13.5)
    scene(admin)
  })
}

// ## Towns

pub fn town_id(client: TestClient, name: Str) -> TownId {
  towns = client.send(Server.atlas.whole()).towns
  towns.keys().first_where(id => towns[id].name == name) else panic("there's no {name}")
}

pub fn add_towns(volunteer: TestClient, names: [Str]) {
  for name in names { _ = volunteer.send(Server.atlas.add_town(Town { name })) }
}

pub fn rename_town(admin: TestClient, from: Str, to: TownName) {
  id = town_id(admin, from)
  town = copy admin.send(Server.atlas.whole()).towns[id]
  _ = admin.send(Server.atlas.change_town(id, Edit.of(town, Town { ..town, name: to })))
}

pub fn previewed(volunteer: TestClient, duplicate: Str, kept: Str) -> Seen<Merge> {
  ids = (town_id(volunteer, duplicate), town_id(volunteer, kept))
  Seen.of(volunteer.send(Server.merges.preview(ids.0, ids.1)))
}

pub fn merge_towns(volunteer: TestClient, duplicate: Str = "Finisterre", kept: Str = "Fisterra") {
  volunteer.send(Server.merges.merge(previewed(volunteer, duplicate, kept)))
}

// ## Paths

pub fn ends_of(client: TestClient, from: Str, to: Str) -> Stretch {
  geography.stretch(town_id(client, from), town_id(client, to))
}

pub fn path_between(client: TestClient, from: Str, to: Str) -> Path? {
  ends = ends_of(client, from, to)
  client.send(Server.atlas.whole()).paths.first_where(it => it.ends == ends)?.path
}

pub fn add_path(volunteer: TestClient, from: Str, to: Str, length: Length) {
  volunteer.send(
    Server.atlas.add_path(town_id(volunteer, from), town_id(volunteer, to), length, "")
  )
}

pub fn change_path(volunteer: TestClient, from: Str, to: Str, path: Path) {
  was = path_between(volunteer, from, to) else panic("no path joins them")
  _ = volunteer.send(Server.atlas.change_path(ends_of(volunteer, from, to), Edit.of(was, path)))
}

pub fn remove_path(volunteer: TestClient, from: Str, to: Str) {
  path = path_between(volunteer, from, to) else panic("no path joins them")
  listed = ListedPath { ends: ends_of(volunteer, from, to), path }
  volunteer.send(Server.atlas.remove_path(Seen.of(listed)))
}

// Returns what the page would hold while it asks.
pub fn loop_made_by(volunteer: TestClient, from: Str, to: Str, length: Length) -> (Entry, Loop) {
  entry = Entry {
    from: town_id(volunteer, from),
    to: town_id(volunteer, to),
    was: path_between(volunteer, from, to),
    path: Path { length },
  }

  shown = volunteer.send(Server.atlas.loop_made_by(entry))
  (entry, shown else panic("it makes no close loop"))
}

pub fn settle_loop(volunteer: TestClient, from: Str, to: Str, length: Length, choice: Choice) {
  (entry, shown) = loop_made_by(volunteer, from, to, length)
  volunteer.send(Server.atlas.settle_loop(entry, shown, choice))
}
