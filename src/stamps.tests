// Adding a stamp.
import test_tabs
import server/scenarios { kill, start, wait }
import ./helpers/accounts { joined }
import ./helpers/maps { play_on_the_camino }
import ./helpers/pages { type_stamp }
import ./helpers/samples { may }
import ./helpers/walks { draft_walk, sheet_for }

with scenarios

test "a stamp needs a listed town and a date that has come in Spain" {
  play_on_the_camino(_ => {
    ana = joined("ana")
    id = draft_walk(ana)
    (tomorrow, long_ago) =
      (Date { year: 2027, month: 3, day: 2 }, Date { year: 27, month: 2, day: 1 })
    expect ana.send(Server.stamps.add(id, 999, may(1), "")) fails e and e.message.contains("listed")
    expect ana.send(Server.stamps.add(id, 1, long_ago, "")) fails e
      and e.message == "Check the year."
    expect ana.send(Server.stamps.add(id, 1, tomorrow, "")) fails e
      and e.message.contains("hasn't come")

    wait(14h)  // It's then just past midnight in Spain, but not in UTC.
    ana.send(Server.stamps.add(id, 1, tomorrow, ""))
    expect ana.send(Server.stamps.add(id, 1, tomorrow, "")) fails e
      and e.message.contains("just entered")
  })
}

test "a stamp is saved once, even if it's sent again after the server is killed" {
  play_on_the_camino(_ => {
    ana = joined("ana")
    id = draft_walk(ana)
    same_call = ana.with_header("idempotency-key", "k1")
    same_call.send(Server.stamps.add(id, 1, may(1), ""))
    kill()
    start([])
    same_call.send(Server.stamps.add(id, 1, may(1), ""))
    expect sheet_for(ana, id).stamps.size == 1
  })
}

test "a stamp is added once, whatever the network does" with test_tabs {
  play_on_the_camino(_ => {
    ana = joined("ana")
    id = draft_walk(ana)
    tab = ana.open_tab("/walks/{id}")
    tab.set_network(each(:lost_request(1), :lost_reply(1), :repeat(5s)))
    type_stamp(tab, "Sarria")
    wait(45s)
    expect sheet_for(ana, id).stamps.size == 1 and tab.value("Town") == ""
  })
}
