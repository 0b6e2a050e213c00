// A volunteer leaves out some of a doubtful day's legs, and counts the rest.
import tasks
import test_tabs { css }
import server/scenarios
import ../share/walk { Verdict }
import ./credentials
import ./desk
import ./stamps
import ./helpers/accounts { invited, joined }
import ./helpers/decisions { case_for, granted, rule_on }
import ./helpers/maps { add_towns, play_on_the_camino }
import ./helpers/pages { figures }
import ./helpers/samples { extent }
import ./helpers/walks { breaks, distances, send_to_desk, sent_walk, sheet_for, stamp_id, version }

with scenarios

const unmarked_bus = "San Juan de Ortega 1, Burgos 2, León 2, San Martín del Camino 3"

test "a volunteer leaves out a bus that wasn't marked, and the walker sees which leg and why"
    with test_tabs {
  play_on_the_camino(admin => {
    ana = joined("ana")
    id = sent_walk(ana, unmarked_bus)
    desk = admin.open_tab("/desk/{id}")
    expect figures(desk) == ["228.6 km", "3", "4", "1"]
    expect desk.texts(css("fieldset label"))
      == ["San Juan de Ortega to Burgos, 25.8 km", "Burgos to León, 178.2 km"]
    desk.click("Leave out the ticked ways of May 2")
    expect desk.is_visible("Choose which of this day's ways on foot to leave out.")
    desk.click("Burgos to León, 178.2 km")
    desk.click("Leave out the ticked ways of May 2")
    expect desk.is_visible("Tell the walker why part of this day is left out.")
    desk.type("Reason for May 2", "By bus.")
    desk.click("Leave out the ticked ways of May 2")

    home = ana.open_tab("/walks/{id}")
    expect figures(home) == ["50.4 km", "3", "4", "0"]
    expect home.texts(css(".ruling, .left-out li"))
      == ["Ways left out by Admin “By bus.”", "Burgos to León, 178.2 km"]
    expect home.texts(css(".distance small")) == ["25.8 km credited"]
    expect ["credited", "uncredited", "ride"].map(it => home.count(css("line.{it}"))) == [2, 9, 0]
    expect granted(admin, id) == (50.4, extent("San Juan de Ortega", 1, "San Martín del Camino", 3))
    expect breaks(ana, id) == ["Burgos to León"]
  })
}

test "each doubtful day has its own ticks, and several can be left out at once" with test_tabs {
  play_on_the_camino(admin => {
    id = sent_walk(joined("ana"), "Burgos 1, Frómista 2, Sahagún 2, León 2, Astorga 3, Sarria 3")
    desk = admin.open_tab("/desk/{id}")
    for leg in [
      "Burgos to Frómista, 65.1 km",
      "León to Astorga, 48.3 km",
      "Sahagún to León, 55.1 km",
    ] {
      desk.click(leg)
    }

    desk.type("Reason for May 2", "Two buses.")
    desk.click("Leave out the ticked ways of May 2")
    expect desk.texts(css(".left-out li"))
      == ["Burgos to Frómista, 65.1 km", "Sahagún to León, 55.1 km"]
    expect figures(desk) == ["248.3 km", "3", "6", "1"]
  })
}

test "ticks count for nothing once the whole day is counted or left out instead" with test_tabs {
  play_on_the_camino(admin => {
    ana = joined("ana")
    id = sent_walk(ana, unmarked_bus)
    rule_on(admin, id, 2, :left_out_in_part([1]))
    desk = admin.open_tab("/desk/{id}")
    for (button, total) in [("Count May 2", "228.6 km"), ("Leave out May 2", "24.6 km")] {
      desk.click("Reconsider May 2")
      desk.click("Burgos to León, 178.2 km")
      desk.type("Reason for May 2", "I asked.")
      desk.click(button)
      expect figures(desk)[0] == total and desk.count(css(".left-out")) == 0
    }

    expect granted(admin, id) == (24.6, extent("León", 2, "San Martín del Camino", 3))
    expect breaks(ana, id).is_empty()
  })
}

test "only legs on foot are offered, with or without a path, and only if there are several"
    with test_tabs {
  play_on_the_camino(admin => {
    add_towns(admin, ["Madrid"])
    id = sent_walk(joined("ana"), "Madrid 1, Burgos 2, León* 2, Astorga 2, Astorga 3, Sarria 3")
    expect admin.open_tab("/desk/{id}").texts(css("fieldset label"))
      == ["Madrid to Burgos, no known path", "León to Astorga, 48.3 km"]
    for (day, leg) in [(2, 1), (2, 3), (3, 1)] {
      expect rule_on(admin, id, day, :left_out_in_part([leg])) fails e
        and e.message == "Choose which of this day's ways on foot to leave out."
    }
  })
}

test "leaving out a leg settles its day however fast the rest is, and moves the walk's end" {
  play_on_the_camino(admin => {
    id = sent_walk(joined("ana"), unmarked_bus)
    rule_on(admin, id, 2, :left_out_in_part([0]))
    expect granted(admin, id) == (202.8, extent("Burgos", 2, "San Martín del Camino", 3))
  })
}

test "a leg that's left out is still credited if it's walked again that day" {
  play_on_the_camino(admin => {
    id = sent_walk(joined("ana"), "Sarria 1, Portomarín 1, Sarria 1, Portomarín 1")
    rule_on(admin, id, 1, :left_out_in_part([1, 2]))
    expect granted(admin, id) == (22.2, extent("Sarria", 1, "Portomarín", 1))
  })
}

test "a ruling on some or all of a day lapses when the walker marks the ride" {
  play_on_the_camino(admin => {
    ana = joined("ana")
    id = sent_walk(ana, unmarked_bus)
    rule_on(admin, id, 2, each(Verdict.left_out, :left_out_in_part([1])))
    admin.send(Server.desk.send_back(version(ana, id), "Please mark your bus."))
    ana.send(Server.stamps.mark(id, stamp_id(ana, id, "León"), true))
    walk = sheet_for(ana, id).walk
    expect walk.ruling_on(walk.days[1]) is none and distances(ana, id) == "50.4: 0.0 25.8 24.6"
  })
}

test "legs aren't left out of a day that has been reordered since the volunteer saw it" {
  play_on_the_camino(admin => {
    ana = joined("ana")
    id = sent_walk(ana, unmarked_bus)
    stale = Server.desk.rule(case_for(admin, id, 2), :left_out_in_part([1]), "By bus.")
    ana.send(Server.credentials.take_back(id))
    ana.send(Server.stamps.move(id, stamp_id(ana, id, "Burgos"), none))
    send_to_desk(ana, id)
    expect admin.send(stale) fails e and e.code == "changed_elsewhere"
  })
}

test "of two volunteers who leave out different legs at once, just one succeeds" {
  play_on_the_camino(admin => {
    (ana, volunteers) = (joined("ana"), [copy admin, invited("vera", :volunteer).0])
    id = sent_walk(ana, unmarked_bus)
    case = case_for(admin, id, 2)
    simulate(only: [], () => {
      replies = tasks.map_index(2, i => {
        volunteers[i].post_call(Server.desk.rule(case, :left_out_in_part([i]), "By bus."))
      })

      first = replies.find_where(reply => reply.status() == 200) else panic("neither succeeded")
      expect replies[1 - first].contains("changed_elsewhere")
      expect sheet_for(ana, id).summary.distance == if first == 0 { 202.8 } else { 50.4 }
    })
  })
}
