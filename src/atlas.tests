import test_tabs { css }
import server/scenarios
import ./main { play }
import ./helpers/accounts { joined, keeper_in, signed_in }
import ./helpers/maps { add_towns }

with scenarios

test "a volunteer adds a town and corrects it" with test_tabs {
  play(() => {
    tab = signed_in("admin").open_tab("/paths")
    tab.click("Towns")
    tab.click("Add a town")
    tab.type("Name", " Saria ")
    tab.type("Latitude", "42.78")
    tab.click("Save")
    expect tab.is_visible("Enter both a latitude and a longitude, or neither.")
    tab.type("Longitude", "-7.41")
    tab.click("Save")

    tab.click("Edit Saria")
    tab.type("Name", "Sarria")
    tab.click("Save")
    expect tab.texts(css(".towns tbody td"))[..2] == ["Sarria", "42.780, -7.410"]
  })
}

test "no two towns have the same name, however it's spelled" {
  play(() => {
    admin = signed_in("admin")
    _ = admin.send(Server.atlas.add_town(Town { name: "León" }))
    burgos = admin.send(Server.atlas.add_town(Town { name: "Burgos" }))
    twin = Town { name: " leon" }
    expect admin.send(Server.atlas.add_town(twin)) fails e
      and e.message == "León is already listed."
    renaming = Server.atlas.change_town(burgos, Edit.of(Town { name: "Burgos" }, twin))
    expect admin.send(renaming) fails e and e.message == "León is already listed."
  })
}

test "of two saved towns whose names look alike, either can keep its name or take a new one" {
  var db = State {}
  for name in ["Palas de Rei", "Palas  de Rei"] { _ = db.add_town(Town { name }) }
  id = each(1, 2)
  expect checked(db, id, Town { name: db.town_name(id), latitude: 42.8, longitude: -7.8 }) succeeds
  expect checked(db, id, Town { name: "Ligonde" }) succeeds
  expect checked(db, id, Town { name: db.town_name(3 - id) }) fails e
    and e.message.contains("already listed")
}

test "a walker reads the towns, and can't change them" with test_tabs {
  play(() => {
    _ = signed_in("admin").send(Server.atlas.add_town(Town { name: "León" }))
    ana = joined("ana")
    tab = ana.open_tab("/paths")
    expect not tab.is_visible("Add a path")
    tab.click("Towns")
    expect tab.is_visible("León") and not tab.is_visible("Add a town")
    expect ana.send(Server.atlas.add_town(Town { name: "Burgos" })) fails e and e.kind is :forbidden
  })
}

// The access test can't repeat these calls, since each works only once.
test "neither a walker nor a keeper can change a town or a path" {
  play(() => {
    admin = signed_in("admin")
    add_towns(admin, ["Sarria", "Portomarín", "Melide"])
    admin.send(Server.atlas.add_path(1, 2, 22.2, ""))
    known = admin.send(Server.atlas.whole())
    (town, listed) = (known.towns[1], known.paths[0])
    for outsider in [joined("ana"), keeper_in(admin, "kike", "Sarria").0] {
      replies = [
        outsider.post_call(Server.atlas.change_town(1, Edit.of(town, Town { name: "Samos" }))),
        outsider.post_call(Server.atlas.add_path(2, 3, 5, "")),
        outsider.post_call(Server.atlas.change_path((1, 2), Edit.of(listed.path, Path {
          length: 39,
        }))),
        outsider.post_call(Server.atlas.remove_path(Seen.of(listed))),
      ]
      expect replies.map(reply => reply.status()) == [403, 403, 403, 403]
    }

    expect admin.send(Server.atlas.whole()) == known
  })
}

test "a volunteer adds a path, corrects its length and removes it" with test_tabs {
  play(() => {
    admin = signed_in("admin")
    add_towns(admin, ["Sarria", "Portomarín"])
    tab = admin.open_tab("/paths")
    tab.click("Add a path")
    tab.type("From", "Sarria")
    tab.type("To", "portomarin")
    tab.press("enter")
    tab.type("Length in km", "0")
    tab.click("Save")
    expect tab.is_visible("Enter a length from 0.1 to 200 km, such as 22.4.")
    tab.type("Length in km", "2.2")
    tab.type("Part of", "Francés")
    tab.click("Save")

    tab.click("Edit Sarria to Portomarín")
    tab.type("Length in km", "22.2")
    tab.click("Save")
    expect tab.texts(css(".paths tbody td"))[..4] == ["Sarria", "Portomarín", "Francés", "22.2 km"]
    tab.click("Remove Sarria to Portomarín")
    tab.click("Remove")
    expect admin.send(Server.atlas.whole()).paths.is_empty()
  })
}

test "a path joins two listed towns that no other path does" {
  play(() => {
    admin = signed_in("admin")
    add_towns(admin, ["Sarria", "Portomarín"])
    admin.send(Server.atlas.add_path(1, 2, 22.2, ""))
    for (from, to, reason) in [(2, 1, "already joins"), (1, 1, "different"), (1, 7, "listed")] {
      expect admin.send(Server.atlas.add_path(from, to, 5, "")) fails e
        and e.message.contains(reason)
    }
  })
}

test "a path that has changed since it was shown isn't overwritten or removed" {
  play(() => {
    admin = signed_in("admin")
    add_towns(admin, ["Sarria", "Portomarín"])
    admin.send(Server.atlas.add_path(1, 2, 22.2, ""))
    stale = ListedPath { ends: (1, 2), path: Path { length: 20 } }
    changing = Server.atlas.change_path((1, 2), Edit.of(stale.path, Path { length: 21 }))
    expect admin.send(changing) fails _
    expect admin.send(Server.atlas.remove_path(Seen.of(stale))) fails e
      and e.code == "changed_elsewhere"
    expect admin.send(Server.atlas.whole()).paths[0].path.length == 22.2
  })
}

test "a path's form doesn't overwrite a colleague's change unseen" with test_tabs {
  play(() => {
    admin = signed_in("admin")
    add_towns(admin, ["Sarria", "Portomarín"])
    admin.send(Server.atlas.add_path(1, 2, 22.2, ""))
    tab = admin.open_tab("/paths")
    tab.click("Edit Sarria to Portomarín")
    tab.type("Length in km", "23")
    named = Path { length: 22.2, way: "Francés" }
    _ = admin.send(Server.atlas.change_path((1, 2), Edit.of(Path { length: 22.2 }, named)))
    scenarios.wait(each(0s, 15s))
    tab.click("Save")
    expect admin.send(Server.atlas.whole()).paths[0].path == named
    tab.click("Save")
    expect admin.send(Server.atlas.whole()).paths[0].path == Path { ..named, length: 23 }
  })
}

test "a volunteer can fill an empty map with the main Caminos, once" with test_tabs {
  play(() => {
    admin = signed_in("admin")
    tab = admin.open_tab("/paths")
    tab.click("Load the main Caminos")
    expect tab.count(css(".map circle")) == 63 and tab.count(css(".map line")) == 65
    expect admin.send(Server.atlas.load_main_caminos()) fails e and e.message.contains("already")
  })
}

test "a path's buttons don't overlap, even on a phone" with test_tabs {
  play(() => {
    admin = signed_in("admin")
    add_towns(admin, ["Sarria", "Portomarín"])
    admin.send(Server.atlas.add_path(1, 2, 22.2, ""))
    tab = admin.open_tab("/paths")
    for width in [1280, 390] {
      tab.resize(width, 800)
      boxes = tab.bounding_boxes(css("tbody button"))
      expect boxes.size == 2 and not boxes[0].overlaps(boxes[1])
    }
  })
}
