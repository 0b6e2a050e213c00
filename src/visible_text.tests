import calls { Edit }
import server/scenarios { TestClient }
import ../share/geography { Town }
import ./account { joined }
import ./credentials { play_on_the_camino, town_id, version }
import ./desk { case_for, hasty, sent_walk }
import ./atlas

with scenarios

test "an explanation, a reason or a town's name that's only a direction mark is refused as blank" {
  play_on_the_camino(admin => {
    ana = joined("ana")
    id = sent_walk(ana, "Spring", hasty)
    expect admin.send(Server.desk.send_back(version(ana, id), "\u{200e}")) fails e
      and e.message == "Tell the walker what's missing, in up to 1,000 characters."
    expect admin.send(Server.desk.rule(case_for(admin, id, 2), :left_out, "\u{200e}")) fails e
      and e.message == "Tell the walker why this day is left out."
    expect admin.send(Server.atlas.add_town(Town { name: "\u{200e}" })) fails e
      and e.message == "Enter a name of up to 60 characters."
  })
}

test "a doubled space or a zero-width one doesn't make a new town" {
  play_on_the_camino(admin => {
    expect admin.send(Server.atlas.add_town(Town { name: "Palas  de Rei" })) fails e
      and e.message == "Palas de Rei is already listed."
    expect admin.send(Server.atlas.add_town(Town { name: "Sar\u{200b}ria" })) fails e
      and e.message == "Sarria is already listed."
  })
}
