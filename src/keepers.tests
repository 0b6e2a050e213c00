import test_tabs { css }
import server/scenarios
import ./people
import ./helpers/accounts { invited, keeper_in }
import ./helpers/maps { play_on_the_camino }

with scenarios

test "a volunteer appoints a keeper, and removes them" with test_tabs {
  play_on_the_camino(admin => {
    _ = invited("kike")
    tab = admin.open_tab("/keepers")
    tab.type("Person", "kike (kike@example.com)")
    tab.type("Their town", "Sarria")
    tab.type("Their hostel", "O Durmiñento")
    tab.click("Appoint")
    expect tab.texts(css("tbody td"))[..3] == ["Sarria", "O Durmiñento", "kike"]
    tab.click("Remove kike from Sarria")
    tab.click("Remove")
    expect tab.is_visible("Nobody has been appointed yet.")
  })
}

test "a keeper can't give themselves another town" {
  play_on_the_camino(admin => {
    (kike, id) = keeper_in(admin, "kike", "Sarria")
    expect kike.send(Server.keepers.appoint(id, 1, "Mine")) fails e and e.kind is :forbidden
  })
}

test "someone who is disabled stops being a keeper, and can't be appointed" {
  play_on_the_camino(admin => {
    ((_, id), _) = (keeper_in(admin, "kike", "Sarria"), keeper_in(admin, "pia", "Melide"))
    admin.send(Server.people.set_disabled(id, true))
    expect admin.send(Server.keepers.list()).map(keeper => copy keeper.name) == ["pia"]
    expect admin.send(Server.keepers.appoint(id, 1, "Casa")) fails e
      and e.message.contains("can sign in")
  })
}
