import test_tabs { css }
import server/scenarios
import ./account { joined, signed_in }
import ./main { play }

with scenarios

test "a volunteer adds a town and corrects it" with test_tabs {
  play(() => {
    tab = signed_in("admin").open_tab("/paths")
    tab.click("Add a town")
    tab.type("Name", " Saria ")
    tab.type("Latitude", "42.78")
    tab.click("Save")
    expect tab.is_visible("Enter both a latitude and a longitude, or neither.")
    tab.type("Longitude", "-7.41")
    tab.click("Save")

    tab.click("Edit Saria")
    tab.type("Name", "Sarria")
    tab.click("Save")
    expect tab.texts(css(".towns tbody td"))[..2] == ["Sarria", "42.780, -7.410"]
  })
}

test "no two towns have the same name, however it's spelled" {
  play(() => {
    admin = signed_in("admin")
    _ = admin.send(Server.atlas.add_town(Town { name: "León" }))
    burgos = admin.send(Server.atlas.add_town(Town { name: "Burgos" }))
    twin = Town { name: " leon" }
    expect admin.send(Server.atlas.add_town(twin)) fails e
      and e.message == "León is already listed."
    renaming = Server.atlas.change_town(burgos, Edit.of(Town { name: "Burgos" }, twin))
    expect admin.send(renaming) fails e and e.message == "León is already listed."
  })
}

test "a walker reads the towns, and can't change them" with test_tabs {
  play(() => {
    _ = signed_in("admin").send(Server.atlas.add_town(Town { name: "León" }))
    ana = joined("ana")
    tab = ana.open_tab("/paths")
    expect tab.is_visible("León") and not tab.is_visible("Add a town")
    expect ana.send(Server.atlas.add_town(Town { name: "Burgos" })) fails e and e.kind is :forbidden
  })
}
