import time { Date }
import server/scenarios { TestClient, anonymous, kill, start, wait }
import ./desk
import ./stamps
import ./helpers/accounts { joined }
import ./helpers/maps { add_path, add_towns, play_on_the_camino }
import ./helpers/samples { may }
import ./helpers/walks { draft_walk, send_to_desk, sent_walk, sheet_for, steady, version }

with scenarios

test "the direct way is credited, unless a stamp shows the longer one" {
  play_on_the_camino(_ => {
    ana = joined("ana")
    _ = draft_walk(ana, "Triacastela 1, Sarria 2", title: "Direct")
    _ = draft_walk(ana, "Triacastela 1, Samos 2, Sarria 2", title: "By Samos")
    expect ana.send(Server.credentials.mine()).map(it => "{it.title} {it.distance}")
      == ["By Samos 24.9", "Direct 17.8"]
  })
}

test "mirror-image walks earn the same" {
  play_on_the_camino(admin => {
    add_towns(admin, ["A", "B", "C", "D"])
    for (from, to) in [("A", "B"), ("B", "D"), ("A", "C"), ("C", "D")] {
      add_path(admin, from, to, 10)
    }

    ana = joined("ana")
    earned = [
      "A 1, D 2, B 3, A 4",
      "A 1, D 2, C 3, A 4",
      "A 1, B 2, D 3, A 4",
      "A 1, D 2, A 3",
      "A 1, B 2, D 3, C 4, A 5",
    ].map(stamps => sheet_for(ana, draft_walk(ana, stamps)).summary.distance)

    expect earned == [20, 20, 20, 20, 40]
  })
}

test "a stamp needs a listed town and a date that has come in Spain" {
  play_on_the_camino(_ => {
    ana = joined("ana")
    id = draft_walk(ana)
    (tomorrow, long_ago) =
      (Date { year: 2027, month: 3, day: 2 }, Date { year: 27, month: 2, day: 1 })
    expect ana.send(Server.stamps.add(id, 999, may(1), "")) fails e and e.message.contains("listed")
    expect ana.send(Server.stamps.add(id, 1, long_ago, "")) fails e
      and e.message == "Check the year."
    expect ana.send(Server.stamps.add(id, 1, tomorrow, "")) fails e
      and e.message.contains("hasn't come")

    wait(14h)  // It's then just past midnight in Spain, but not in UTC.
    ana.send(Server.stamps.add(id, 1, tomorrow, ""))
    expect ana.send(Server.stamps.add(id, 1, tomorrow, "")) fails e
      and e.message.contains("just entered")
  })
}

test "a stamp that's put back is checked like a new one, and can't take another's id" {
  play_on_the_camino(_ => {
    ana = joined("ana")
    id = draft_walk(ana, "Sarria 1, Portomarín 2")
    [kept, removed] = sheet_for(ana, id).stamps else panic("there are two")
    _ = ana.send(Server.stamps.remove(id, removed.id))
    next_id = version(ana, id).value.revision
    for (forged, refusal) in [
      (Stamp { ..removed, id: kept.id }, "That stamp hasn't been removed."),
      (Stamp { ..removed, id: next_id }, "That stamp hasn't been removed."),
      (Stamp { ..removed, town: 999 }, "Choose one of the listed towns."),
      (
        Stamp { ..removed, date: Date { year: 2027, month: 3, day: 2 } },
        "That day hasn't come yet in Spain.",
      ),
    ] {
      expect ana.send(Server.stamps.put_back(id, forged)) fails e and e.message == refusal
    }

    ana.send(Server.stamps.put_back(id, removed))
    expect sheet_for(ana, id).stamps == [kept, removed]
  })
}

test "a stamp is saved once, even if it's sent again after the server is killed" {
  play_on_the_camino(_ => {
    ana = joined("ana")
    id = draft_walk(ana)
    same_call = ana.with_header("idempotency-key", "k1")
    same_call.send(Server.stamps.add(id, 1, may(1), ""))
    kill()
    start([])
    same_call.send(Server.stamps.add(id, 1, may(1), ""))
    expect sheet_for(ana, id).stamps.size == 1
  })
}

test "nobody else can read or change a walker's credential" {
  play_on_the_camino(admin => {
    ana = joined("ana")
    id = draft_walk(ana, "Sarria 1")
    expect anonymous().send(Server.credentials.sheet(id)) fails e and e.kind is :signed_out
    for other in [joined("bo"), copy admin] {
      expect other.send(Server.credentials.sheet(id)) fails e and e.kind is :not_found
      expect other.send(Server.stamps.add(id, 1, may(2), "")) fails e and e.kind is :not_found
      expect other.send(Server.credentials.delete(version(ana, id))) fails e
        and e.kind is :not_found
    }
  })
}

test "a walker can have 50 walks, and send each to the desk 20 times" {
  play_on_the_camino(_ => {
    ana = joined("ana")
    id = draft_walk(ana, "Sarria 1, Portomarín 2")
    for _ in 0..20 {
      send_to_desk(ana, id)
      ana.send(Server.credentials.take_back(id))
    }

    expect send_to_desk(ana, id) fails e and e.message.contains("20 times")
    for _ in 1..50 { _ = draft_walk(ana) }
    expect draft_walk(ana) fails e and e.message.contains("50 walks")
  })
}

test "a walker can have 1,000 stamps at the desk, and send more once it has answered" {
  set_time_limit(2m)
  play_on_the_camino(admin => {
    ana = joined("ana")
    ids = [400, 400, 200, 2].map(size => {
      id = draft_walk(ana)
      for i in 0..size { ana.send(Server.stamps.add(id, 1 + i % 2, may(1), "")) }
      id
    })

    for id in ids[..3] { send_to_desk(ana, id) }
    one_more = Server.credentials.send(version(ana, ids[3]))
    expect ana.send(one_more) fails e and e.message.contains("1,000 stamps")
    _ = sent_walk(joined("bo"), steady)
    admin.send(Server.desk.send_back(version(ana, ids[2]), "Check the dates."))
    ana.send(one_more)
  })
}

test "a walk isn't deleted from a screen that's missing its latest stamp" {
  play_on_the_camino(_ => {
    ana = joined("ana")
    id = draft_walk(ana)
    stale = version(ana, id)
    ana.send(Server.stamps.add(id, 1, may(1), ""))
    expect ana.send(Server.credentials.delete(stale)) fails e and e.code == "changed_elsewhere"
    ana.send(Server.credentials.delete(version(ana, id)))
    expect ana.send(Server.credentials.mine()).is_empty()
  })
}
