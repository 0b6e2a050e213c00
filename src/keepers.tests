import test_tabs { css }
import server/scenarios { TestClient }
import ./people
import ./vouching
import ./helpers/accounts { invited, joined, keeper_in, posts }
import ./helpers/decisions { first_question }
import ./helpers/maps { play_on_the_camino, town_id }
import ./helpers/walks { sent_walk, sheet_for }

with scenarios

test "a volunteer appoints a keeper, and removes them" with test_tabs {
  play_on_the_camino(admin => {
    _ = invited("kike")
    tab = admin.open_tab("/keepers")
    tab.type("Person", "kike (kike@example.com)")
    tab.type("Their town", "Sarria")
    tab.type("Their hostel", "O Durmiñento")
    tab.click("Appoint")
    expect tab.texts(css("tbody td"))[..3] == ["Sarria", "O Durmiñento", "kike"]
    tab.click("Remove kike from Sarria")
    tab.click("Remove")
    expect tab.is_visible("Nobody has been appointed yet.")
  })
}

test "appointing a keeper again corrects their hostel's name, but not on an answer they've given" {
  play_on_the_camino(admin => {
    (ana, (kike, kike_id), sarria) = (joined("ana"), invited("kike"), town_id(admin, "Sarria"))
    admin.send(Server.keepers.appoint(kike_id, sarria, "Casa Kike"))
    id = sent_walk(ana, "Sarria 1, Palas de Rei 2")
    vouching_for_it = Server.vouching.answer(first_question(kike), :vouched, "")
    kike.send(vouching_for_it)

    admin.send(Server.keepers.appoint(kike_id, sarria, "Albergue Kike"))
    expect posts(admin) == ["kike, Sarria, Albergue Kike"]
    expect hostels_in_evidence(ana, id) == ["Casa Kike"]
    kike.send(vouching_for_it)
    expect hostels_in_evidence(ana, id) == ["Albergue Kike"]
  })
}

fn hostels_in_evidence(walker: TestClient, id: Str) -> List<Text> {
  sheet_for(walker, id).stays.flat_map(stay => stay.testimonies.map(it => it.hostel))
}

test "a keeper can't give themselves another town" {
  play_on_the_camino(admin => {
    (kike, id) = keeper_in(admin, "kike", "Sarria")
    expect kike.send(Server.keepers.appoint(id, 1, "Mine")) fails e and e.kind is :forbidden
  })
}

test "someone who is disabled stops being a keeper, and can't be appointed" {
  play_on_the_camino(admin => {
    ((_, id), _) = (keeper_in(admin, "kike", "Sarria"), keeper_in(admin, "pia", "Melide"))
    admin.send(Server.people.set_disabled(id, true))
    expect admin.send(Server.keepers.list()).map(keeper => copy keeper.name) == ["pia"]
    expect admin.send(Server.keepers.appoint(id, 1, "Casa")) fails e
      and e.message.contains("can sign in")
  })
}
