import test_tabs { css }
import server/scenarios { anonymous }
import ./desk
import ./stamps
import ./helpers/accounts { joined }
import ./helpers/maps { play_on_the_camino }
import ./helpers/samples { may }
import ./helpers/walks { draft_walk, send_to_desk, sent_walk, steady, version }

with scenarios

test "a walker renames a walk, and deletes it" with test_tabs {
  play_on_the_camino(_ => {
    ana = joined("ana")
    tab = ana.open_tab("/walks/{draft_walk(ana, "Sarria 1")}")
    tab.click("Rename")
    tab.type("Name of this walk", "Winter")
    tab.click("Save")
    expect tab.title() == "Winter"
    tab.click("Delete")
    tab.click("Delete it")
    expect tab.address() == "/" and tab.count(css(".walks a")) == 0
  })
}

test "nobody else can read or change a walker's credential" {
  play_on_the_camino(admin => {
    ana = joined("ana")
    id = draft_walk(ana, "Sarria 1")
    expect anonymous().send(Server.credentials.sheet(id)) fails e and e.kind is :signed_out
    for other in [joined("bo"), copy admin] {
      expect other.send(Server.credentials.sheet(id)) fails e and e.kind is :not_found
      expect other.send(Server.stamps.add(id, 1, may(2), "")) fails e and e.kind is :not_found
      expect other.send(Server.credentials.delete(version(ana, id))) fails e
        and e.kind is :not_found
    }
  })
}

test "a walk needs two towns to be sent, and is locked while it's at the desk" {
  play_on_the_camino(_ => {
    ana = joined("ana")
    expect sent_walk(ana, "Sarria 1, Sarria 2") fails e and e.message.contains("two towns")
    id = sent_walk(ana, steady)
    expect ana.send(Server.stamps.add(id, 1, may(9), "")) fails e
      and e.message.contains("Take it back")
    expect ana.send(Server.credentials.delete(version(ana, id))) fails e and e.kind is :forbidden
  })
}

test "a walker can have 50 walks, and send each to the desk 20 times" {
  play_on_the_camino(_ => {
    ana = joined("ana")
    id = draft_walk(ana, "Sarria 1, Portomarín 2")
    for _ in 0..20 {
      send_to_desk(ana, id)
      ana.send(Server.credentials.take_back(id))
    }

    expect send_to_desk(ana, id) fails e and e.message.contains("20 times")
    for _ in 1..50 { _ = draft_walk(ana) }
    expect draft_walk(ana) fails e and e.message.contains("50 walks")
  })
}

test "a walker can have 1,000 stamps at the desk, and send more once it has answered" {
  set_time_limit(2m)
  play_on_the_camino(admin => {
    ana = joined("ana")
    ids = [400, 400, 200, 2].map(size => {
      id = draft_walk(ana)
      for i in 0..size { ana.send(Server.stamps.add(id, 1 + i % 2, may(1), "")) }
      id
    })

    for id in ids[..3] { send_to_desk(ana, id) }
    one_more = Server.credentials.send(version(ana, ids[3]))
    expect ana.send(one_more) fails e and e.message.contains("1,000 stamps")
    _ = sent_walk(joined("bo"), steady)
    admin.send(Server.desk.send_back(version(ana, ids[2]), "Check the dates."))
    ana.send(one_more)
  })
}

test "a walk isn't deleted from a screen that's missing its latest stamp" {
  play_on_the_camino(_ => {
    ana = joined("ana")
    id = draft_walk(ana)
    stale = version(ana, id)
    ana.send(Server.stamps.add(id, 1, may(1), ""))
    expect ana.send(Server.credentials.delete(stale)) fails e and e.code == "changed_elsewhere"
    ana.send(Server.credentials.delete(version(ana, id)))
    expect ana.send(Server.credentials.mine()).is_empty()
  })
}
