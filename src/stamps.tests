// Adding a stamp.
import test_tabs
import server/scenarios { kill, start, wait }
import ./helpers/accounts { joined }
import ./helpers/maps { play_on_the_camino, town_id }
import ./helpers/pages { type_stamp }
import ./helpers/samples { may }
import ./helpers/walks { draft_walk, sheet_for }

with scenarios

test "a stamp needs a listed town and a date that has come in Spain" {
  play_on_the_camino(_ => {
    ana = joined("ana")
    id = draft_walk(ana)
    (tomorrow, long_ago) =
      (Date { year: 2027, month: 3, day: 2 }, Date { year: 27, month: 2, day: 1 })
    expect ana.send(Server.stamps.add(id, 999, may(1), "")) fails e and e.message.contains("listed")
    expect ana.send(Server.stamps.add(id, 1, long_ago, "")) fails e
      and e.message == "Check the year."
    expect ana.send(Server.stamps.add(id, 1, tomorrow, "")) fails e
      and e.message.contains("hasn't come")

    wait(14h)  // It's then just past midnight in Spain, but not in UTC.
    ana.send(Server.stamps.add(id, 1, tomorrow, ""))
    expect ana.send(Server.stamps.add(id, 1, tomorrow, "")) fails e
      and e.message.contains("just entered")
  })
}

test "the earliest date for a stamp is January 1, 1950" {
  play_on_the_camino(_ => {
    ana = joined("ana")
    expect draft_walk(ana, "Sarria 1949-12-31") fails e and e.message == "Check the year."
    expect sheet_for(ana, draft_walk(ana, "Sarria 1950-01-01")).stamps.map(it => it.date)
      == [Date { year: 1950, month: 1, day: 1 }]
  })
}

test "a stamp is only refused as a repeat if it's the same as the last one on its date" {
  play_on_the_camino(_ => {
    ana = joined("ana")
    (id, sarria) = (draft_walk(ana), town_id(ana, "Sarria"))
    at_the_albergue = Server.stamps.add(id, sarria, may(1), "Albergue")
    ana.send(at_the_albergue)
    expect ana.send(at_the_albergue) fails e and e.message == "You've just entered that stamp."
    ana.send(Server.stamps.add(id, sarria, may(1), "Iglesia"))
    ana.send(at_the_albergue)

    sheet = sheet_for(ana, id)
    expect sheet.stamps.map(it => Text(it.place)) == ["Albergue", "Iglesia", "Albergue"]
    expect sheet.summary.distance == 0
  })
}

test "a stamp is saved once, even if it's sent again after the server is killed" {
  play_on_the_camino(_ => {
    ana = joined("ana")
    id = draft_walk(ana)
    same_call = ana.with_header("idempotency-key", "k1")
    same_call.send(Server.stamps.add(id, 1, may(1), ""))
    kill()
    start([])
    same_call.send(Server.stamps.add(id, 1, may(1), ""))
    expect sheet_for(ana, id).stamps.size == 1
  })
}

test "a stamp is added once, whatever the network does" with test_tabs {
  play_on_the_camino(_ => {
    ana = joined("ana")
    id = draft_walk(ana)
    tab = ana.open_tab("/walks/{id}")
    tab.set_network(each(:lost_request(1), :lost_reply(1), :repeat(5s)))
    type_stamp(tab, "Sarria")
    wait(45s)
    expect sheet_for(ana, id).stamps.size == 1 and tab.value("Town") == ""
  })
}
