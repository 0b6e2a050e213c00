// Walks that have rides, from the first stamp to the certificate.
import test_tabs { css }
import server/scenarios { becomes_true, checkpoint, wait }
import ./credentials
import ./stamps
import ./vouching
import ./helpers/accounts { joined, keeper_in }
import ./helpers/decisions { certify, granted, rule_on }
import ./helpers/maps { add_path, add_towns, play_on_the_camino, town_id }
import ./helpers/pages { figures, type_stamp }
import ./helpers/samples { extent, may }
import ./helpers/walks {
  breaks, bus_to_leon, distances, draft_walk, sent_walk, sheet_for, stamp_id,
}

with scenarios

const taxi_to_a_bed = "Sarria 1, Portomarín 2, Palas de Rei* 2, Portomarín* 3, Palas de Rei 3"

test "an afternoon's bus earns nothing, and its mark is locked at the desk and for good" {
  play_on_the_camino(admin => {
    ana = joined("ana")
    id = sent_walk(ana, bus_to_leon)
    expect distances(ana, id) == "50.4: 0.0 25.8 24.6"
    unmarking = Server.stamps.mark(id, stamp_id(ana, id, "León"), false)
    expect ana.send(unmarking) fails e and e.message.contains("Take it back")
    expect admin.send(unmarking) fails e and e.kind is :not_found

    expect granted(admin, id) == (50.4, extent("San Juan de Ortega", 1, "San Martín del Camino", 3))
    expect ana.send(unmarking) fails e and e.message.contains("has its certificate")
  })
}

test "ground that's both ridden and walked is credited once, for the walking" {
  play_on_the_camino(_ => {
    ana = joined("ana")
    id = draft_walk(ana, taxi_to_a_bed)
    expect distances(ana, id) == "47.0: 0.0 22.2 24.8" and breaks(ana, id).is_empty()
    expect sheet_for(ana, id).walk.credits().map(it => (it.date, it.step.length.units))
      == [(may(2), 222), (may(3), 248)]
  })
}

test "a fast day after a ride goes to a person, and to the keepers at each end of the walking" {
  play_on_the_camino(admin => {
    towns = [("bea", "Burgos"), ("leo", "León"), ("asun", "Astorga")]
    keepers = towns.map(((name, town)) => keeper_in(admin, name, town).0)
    (ana, since) = (joined("ana"), checkpoint())
    id = sent_walk(ana, "Burgos 1, León* 5, Astorga 5")
    expect distances(ana, id) == "48.3: 0.0 48.3?"
    expect keepers.map(keeper => {
      keeper.send(Server.vouching.requests()).map(it => "{it.town} {it.question.visit.date}")
    }) == [[], ["León 2026-05-05"], ["Astorga 2026-05-05"]]

    wait(11m)
    expect towns.map(((name, _)) => since.outgoing_calls("MAIL {name}@example.com").size)
      == [0, 1, 1]

    expect certify(admin, id) fails e and e.message == "Rule on 1 doubtful day first."
    rule_on(admin, id, 5, :counted)
    expect granted(admin, id) == (48.3, extent("León", 5, "Astorga", 5))
    expect breaks(ana, id).is_empty()
  })
}

test "a ride can lead away from a day that's certified" {
  play_on_the_camino(admin => {
    ana = joined("ana")
    certify(admin, sent_walk(ana, "O Pedrouzo 5, Santiago de Compostela 6"))
    onward = sent_walk(ana, "Santiago de Compostela 6, Fisterra* 7, Muxía 8")
    expect granted(admin, onward) == (27.8, extent("Fisterra", 7, "Muxía", 8))
  })
}

test "a ride needs no path" {
  play_on_the_camino(admin => {
    add_towns(admin, ["Madrid"])
    bo = joined("bo")
    expect distances(bo, draft_walk(bo, "Madrid 1, Sarria* 2, Portomarín 3"))
      == "22.2: 0.0 0.0 22.2"
  })
}

test "a walk with no leg on foot can't be sent" {
  play_on_the_camino(_ => {
    expect sent_walk(
      joined("cy"),
      each("Sarria 1, Portomarín* 2", "Sarria 1, Sarria 2, Melide* 3, Melide 4"),
    ) fails e
      and e.message
        == "All of this walk is marked as a ride, and only what's done on foot is certified."
  })
}

test "a ride takes no part in breaking ties" {
  play_on_the_camino(admin => {
    add_towns(admin, ["A", "B", "C", "D"])
    for (from, to) in [("A", "B"), ("B", "D"), ("A", "C"), ("C", "D")] {
      add_path(admin, from, to, 10)
    }

    ana = joined("ana")
    id = draft_walk(ana, each("A 1, D 2, B* 3, A* 4, C 5, D 6", "A 1, D 2, C* 3, A* 4, B 5, D 6"))
    expect distances(ana, id) == "20.0: 0.0 20.0 0.0 0.0 10.0 10.0"
      and breaks(ana, id) == ["D to A"]
  })
}

test "a ruling lapses if a mark alters its day, and not if the mark has no effect" {
  play_on_the_camino(admin => {
    ana = joined("ana")
    id = sent_walk(ana, "Burgos 1, León 2, Astorga 2")
    rule_on(admin, id, 2, :counted)
    ana.send(Server.credentials.take_back(id))
    ana.send(Server.stamps.mark(id, stamp_id(ana, id, "Burgos"), true))
    expect sheet_for(ana, id).summary.open_days == 0
    ana.send(Server.stamps.mark(id, stamp_id(ana, id, "León"), true))
    expect sheet_for(ana, id).summary.open_days == 1 and distances(ana, id) == "48.3: 0.0 48.3?"
  })
}

test "a stamp that has been removed can't be marked" {
  play_on_the_camino(_ => {
    ana = joined("ana")
    id = draft_walk(ana, "Sarria 1, Portomarín 2")
    gone = stamp_id(ana, id, "Portomarín")
    _ = ana.send(Server.stamps.remove(id, gone))
    expect ana.send(Server.stamps.mark(id, gone, true)) fails e
      and e.message == "That stamp has been removed."
  })
}

// ## On the page

test "the walker and the desk see a ride in its day, and on the map" with test_tabs {
  play_on_the_camino(admin => {
    ana = joined("ana")
    id = sent_walk(ana, bus_to_leon)
    for tab in [ana.open_tab("/walks/{id}"), admin.open_tab("/desk/{id}")] {
      expect figures(tab) == ["50.4 km", "3", "4", "0"]
      expect tab.texts(css(".distance strong")) == ["0.0 km", "25.8 km", "24.6 km"]
      expect tab.texts(css(".days > li:nth-child(2) .ride")) == ["Ride from Burgos to León"]
      expect tab.texts(css(".mark")) == ["By a ride"] and tab.count(css(".ink button")) == 0
      expect tab.texts(css(".legend .ride")) == ["Ride"] and tab.count(css(".via, .doubt")) == 0
      expect ["ride", "credited", "uncredited"].map(it => tab.count(css("line.{it}"))) == [1, 2, 0]
      for (town, end) in [("Burgos", 1), ("León", 2)] {
        for axis in ["x", "y"] {
          center = tab.attribute(css("circle:nth-of-type({town_id(ana, town)})"), "c{axis}")
          expect center is not none and center == tab.attribute(css("line.ride"), "{axis}{end}")
        }
      }
    }
  })
}

test "a ride with no path isn't named among a day's doubts" with test_tabs {
  play_on_the_camino(admin => {
    add_towns(admin, ["Madrid", "Irún"])
    ana = joined("ana")
    tab = ana.open_tab("/walks/{draft_walk(ana, "Madrid 1, Sarria* 4, Irún 4")}")
    expect tab.texts(css(".doubt"))
      == ["No known path leads from Sarria to Irún, so that part isn't credited."]
    expect tab.texts(css(".days .ride")) == ["Ride from Madrid to Sarria"]
    expect tab.count(css(".distance small")) == 0
  })
}

test "a stamp is marked as it's added, counts once one comes before it, and is unmarked"
    with test_tabs {
  play_on_the_camino(_ => {
    ana = joined("ana")
    tab = ana.open_tab("/walks/{draft_walk(ana, "Portomarín 3")}")
    tab.type("Date", "2026-05-02")
    tab.click("I got here by a ride, such as a bus or taxi")
    type_stamp(tab, "Sarria")
    expect figures(tab)[0] == "22.2 km" and tab.count(css(".ride")) == 0
    expect tab.attribute("Reached Sarria by a ride, May 2, 2026", "aria-pressed") == "true"
    expect not tab.is_checked("I got here by a ride, such as a bus or taxi")

    tab.type("Date", "2026-05-01")
    type_stamp(tab, "Triacastela")
    expect figures(tab)[0] == "22.2 km"
    expect tab.texts(css(".days .ride")) == ["Ride from Triacastela to Sarria"]
    tab.click("Reached Sarria by a ride, May 2, 2026")
    expect figures(tab)[0] == "40.0 km" and tab.count(css(".ride, .mark")) == 0
  })
}

test "a mark stays with its stamp when that's dragged, or removed and put back" with test_tabs {
  play_on_the_camino(_ => {
    ana = joined("ana")
    tab = ana.open_tab("/walks/{draft_walk(ana, "Sarria 1, Portomarín 2, Palas de Rei 2")}")
    tab.click("Reached Palas de Rei by a ride, May 2, 2026")
    expect figures(tab)[0] == "22.2 km" and tab.texts(css(".mark")) == ["By a ride"]
    tab.focus("Move Palas de Rei")
    for key in ["enter", "left", "enter"] { tab.press(key) }
    expect figures(tab)[0] == "24.8 km"
    tab.click("Remove Palas de Rei, May 2, 2026")
    expect figures(tab)[0] == "22.2 km"
    tab.click("Undo")
    expect figures(tab)[0] == "24.8 km"
    expect tab.texts(css(".days .ride")) == ["Ride from Sarria to Palas de Rei"]
  })
}

test "undoing a removal keeps a mark that the screen hadn't shown yet" with test_tabs {
  play_on_the_camino(_ => {
    ana = joined("ana")
    id = draft_walk(ana, "Sarria 1, Portomarín 2")
    tab = ana.open_tab("/walks/{id}")
    tab.set_network(:offline)
    tab.click("Remove Portomarín, May 2, 2026")
    ana.send(Server.stamps.mark(id, stamp_id(ana, id, "Portomarín"), true))
    tab.set_network(:ok)
    expect becomes_true(15s, () => tab.is_visible("Undo"))
    tab.click("Undo")
    expect sheet_for(ana, id).stamps.map(stamp => stamp.is_by_ride) == [false, true]
  })
}
