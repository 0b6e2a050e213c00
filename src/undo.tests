// Removing a stamp, and where Undo puts it back.
import random
import test_tabs { BrowserTab, css }
import time { Date }
import server/scenarios { kill, start }
import ../share/credential { Stamp }
import ./stamps
import ./helpers/accounts { joined }
import ./helpers/maps { play_on_the_camino, town_id }
import ./helpers/pages { figures, type_stamp }
import ./helpers/samples { may }
import ./helpers/walks { draft_walk, send_to_desk, sheet_for, stamp_id, steady, version }
import ./credentials

with scenarios, test_tabs

fn towns_in(tab: BrowserTab) -> List<Text> { tab.texts(css(".ink strong")) }

fn undo_removal(tab: BrowserTab, town: Str) {
  tab.click(css(".toast:nth-child({toast_number(tab, town)}) button", text: "Undo"))
}

fn toast_number(tab: BrowserTab, town: Str) -> Int {
  1 + (tab.texts(css(".toast")).find_where(text => text.contains(town)) else panic("no toast"))
}

test "a stamp can be removed, put back, and moved within its day" {
  play_on_the_camino(_ => {
    ana = joined("ana")
    id = draft_walk(ana, "Palas de Rei 1, Arzúa 2, Melide 2")
    tab = ana.open_tab("/walks/{id}")
    expect figures(tab) == ["28.5 km", "2", "3", "1"]
    tab.click("Remove Melide, May 2, 2026")
    expect figures(tab) == ["28.5 km", "2", "2", "0"]
    tab.click("Undo")
    expect figures(tab) == ["28.5 km", "2", "3", "1"]

    tab.focus("Move Melide")
    for key in ["enter", "left", "enter"] { tab.press(key) }
    expect towns_in(tab) == ["Palas de Rei", "Melide", "Arzúa"]
    expect figures(tab) == ["28.5 km", "2", "3", "0"]

    tab.click("Remove Melide, May 2, 2026")
    tab.click("Undo")
    expect towns_in(tab) == ["Palas de Rei", "Melide", "Arzúa"]
  })
}

test "undoing two removals, the latest first, puts both stamps back in their order" {
  play_on_the_camino(_ => {
    ana = joined("ana")
    id = draft_walk(ana, "Palas de Rei 1, Melide 2, Arzúa 2")
    tab = ana.open_tab("/walks/{id}")
    for town in ["Melide", "Arzúa"] { tab.click("Remove {town}, May 2, 2026") }
    for town in ["Arzúa", "Melide"] { undo_removal(tab, town) }
    expect towns_in(tab) == ["Palas de Rei", "Melide", "Arzúa"]
    expect figures(tab) == ["28.5 km", "2", "3", "0"]
  })
}

test "a stamp that's put back is checked like a new one, and can't take another's id" {
  play_on_the_camino(_ => {
    ana = joined("ana")
    id = draft_walk(ana, "Sarria 1, Portomarín 2")
    [kept, removed] = sheet_for(ana, id).stamps else panic("there are two")
    _ = ana.send(Server.stamps.remove(id, removed.id))
    next_id = version(ana, id).value.revision
    for (forged, refusal) in [
      (Stamp { ..removed, id: kept.id }, "That stamp hasn't been removed."),
      (Stamp { ..removed, id: next_id }, "That stamp hasn't been removed."),
      (Stamp { ..removed, town: 999 }, "Choose one of the listed towns."),
      (
        Stamp { ..removed, date: Date { year: 2027, month: 3, day: 2 } },
        "That day hasn't come yet in Spain.",
      ),
    ] {
      expect ana.send(Server.stamps.put_back(id, forged)) fails e and e.message == refusal
    }

    ana.send(Server.stamps.put_back(id, removed))
    expect sheet_for(ana, id).stamps == [kept, removed]
  })
}

test "a removed stamp can't be moved, and is put back just once, while its walker has the walk" {
  play_on_the_camino(_ => {
    ana = joined("ana")
    id = draft_walk(ana, steady)
    removed = ana.send(Server.stamps.remove(id, stamp_id(ana, id, "Palas de Rei")))
      else panic("it was there")
    expect ana.send(Server.stamps.move(id, removed.id, none)) fails e
      and e.message == "That stamp has been removed."

    send_to_desk(ana, id)
    undoing = Server.stamps.put_back(id, removed)
    expect ana.send(undoing) fails e
      and e.message == "This walk is at the desk. Take it back to change it."
    expect sheet_for(ana, id).summary.distance == 22.2

    ana.send(Server.credentials.take_back(id))
    ana.send(undoing)
    expect sheet_for(ana, id).summary.distance == 47
    expect ana.send(undoing) fails e and e.message == "That stamp hasn't been removed."
  })
}

test "a stamp isn't put back once another has filled the credential" {
  set_time_limit(2m)
  play_on_the_camino(_ => {
    ana = joined("ana")
    id = draft_walk(ana)
    for i in 0..400 { ana.send(Server.stamps.add(id, 1, may(1), "Bar {i}")) }
    first = sheet_for(ana, id).stamps[0].id
    removed = ana.send(Server.stamps.remove(id, first)) else panic("it was there")
    ana.send(Server.stamps.add(id, 1, may(1), "Another bar"))
    expect ana.send(Server.stamps.put_back(id, removed)) fails e
      and e.message == "A credential holds 400 stamps. Start another walk for the rest."
    expect sheet_for(ana, id).stamps.size == 400
  })
}

test "a stamp goes back ahead of one that was added to its date since, from any tab" {
  set_time_limit(2m)
  play_on_the_camino(_ => {
    ana = joined("ana")
    id = draft_walk(ana, "Triacastela 1, Samos 2")
    (tab, other) = (ana.open_tab("/walks/{id}"), ana.open_tab("/walks/{id}"))
    tab.click("Remove Samos, May 2, 2026")
    adding = if each(false, true) { other } else { tab }
    adding.type("Date", "2026-05-02")
    type_stamp(adding, "Sarria")
    tab.click("Undo")
    expect towns_in(tab) == ["Triacastela", "Samos", "Sarria"] and figures(tab)[0] == "24.9 km"
  })
}

test "two stamps go back ahead of one that was added since, in either order" {
  set_time_limit(2m)
  play_on_the_camino(_ => {
    ana = joined("ana")
    tab = ana.open_tab("/walks/{draft_walk(ana, "Triacastela 1, Samos 2, Sarria 2")}")
    for town in each(["Samos", "Sarria"], ["Sarria", "Samos"]) {
      tab.click("Remove {town}, May 2, 2026")
    }

    type_stamp(tab, "Portomarín")
    for town in each(["Samos", "Sarria"], ["Sarria", "Samos"]) { undo_removal(tab, town) }
    expect towns_in(tab) == ["Triacastela", "Samos", "Sarria", "Portomarín"]
    expect figures(tab) == ["47.1 km", "2", "4", "1"]
  })
}

test "the latest 400 removals can be undone, even after a restart" {
  set_time_limit(2m)
  play_on_the_camino(_ => {
    ana = joined("ana")
    id = draft_walk(ana, "Triacastela 1")
    removed = List.filled_by(401, i => {
      ana.send(Server.stamps.add(id, 1, may(2), "Bar {i}"))
      latest = sheet_for(ana, id).stamps[1].id
      ana.send(Server.stamps.remove(id, latest)) else panic("it was there")
    })

    kill()
    start([])
    expect ana.send(Server.stamps.put_back(id, removed[0])) fails e
      and e.message.contains("too late")
    for at in [400, 1, 200] { ana.send(Server.stamps.put_back(id, removed[at])) }
    expect sheet_for(ana, id).stamps[1..] == [removed[1], removed[200], removed[400]]
  })
}

// ## Any removals

const one_day: [Str] = ["Sarria", "Portomarín", "Melide", "Arzúa"]

type Position = Int where 0 <= it < 4
type Presses = List<Position> where it.size <= 8

// Each press removes that stamp, or undoes its removal. Those that are still gone are then put
// back.
fn check_undoing(presses: [Position]) {
  play_on_the_camino(_ => {
    ana = joined("ana")
    tab = ana.open_tab("/walks/{draft_walk(ana, "Sarria 2, Portomarín 2, Melide 2, Arzúa 2")}")
    var gone = List<Int>()
    for at in presses {
      if gone.has(at) {
        undo_removal(tab, one_day[at])
        gone.retain(other => other != at)
      } else {
        tab.click("Remove {one_day[at]}, May 2, 2026")
        gone.push(at)
      }

      left = [0, 1, 2, 3].filter(it => not gone.has(it)).map(it => Text(one_day[it]))
      expect towns_in(tab) == left
    }

    for at in gone { undo_removal(tab, one_day[at]) }
    expect towns_in(tab) == one_day.map(town => Text(town))
  })
}

test "stamps keep their order through any removals and undos" (presses: Presses) {
  set_time_limit(2m)
  check_undoing([1, 0] + presses)
}

// ## Any changes, from any tab

// In the model, a removed stamp never leaves the list. It's only hidden, with the tab that can undo
// that.
data Entry { town: Text, removed_in: Int? = none }

const towns: [Str] = ["Samos", "Sarria", "Portomarín", "Melide", "Arzúa", "Negreira", "Muxía"]

fn present(model: [Entry]) -> List<Text> {
  model.filter(entry => entry.removed_in is none).map(entry => entry.town)
}

test "a stamp that's put back is where it would be if it had never been removed" (seed: u32) {
  set_time_limit(2m)
  play_on_the_camino(_ => {
    var rng = random.new(seed), model = towns[..3].map(town => Entry { town })
    ana = joined("ana")
    id = draft_walk(ana, "Samos 2, Sarria 2, Portomarín 2")
    tabs = [ana.open_tab("/walks/{id}"), ana.open_tab("/walks/{id}")]
    for turn in 0..24 {
      // The last turns put back all that's still removed.
      is_ending = turn >= 24 - towns.size
      at = if is_ending { (23 - turn) % model.size } else { rng.below(model.size) }
      (town, kind, tab) = (copy model[at].town, rng.below(5), rng.below(2))
      if kind == 0 and not is_ending and model.size < towns.size {
        ana.send(Server.stamps.add(id, town_id(ana, towns[model.size]), may(2), ""))
        model.push(Entry { town: towns[model.size] })
      } else if model[at].removed_in is some(undoing) {
        undo_removal(tabs[undoing], town)
        model[at].removed_in = none
      } else if is_ending {
        continue
      } else if kind == 1 {
        moved = model.remove(at)
        next = present(model).get(rng.below(model.size + 1))
        before = next.map(it => stamp_id(ana, id, it))
        ana.send(Server.stamps.move(id, stamp_id(ana, id, town), before))
        model.insert(model.find_where(it => next == it.town) else model.size, moved)
      } else if towns_in(tabs[tab]).has(town) {
        // A page drops a click on a control that another tab's change has just moved.
        tabs[tab].press_in("Remove {town}, May 2, 2026", "enter")
        model[at].removed_in = tab
      }

      expect sheet_for(ana, id).stamps.map(stamp => stamp.town)
        == present(model).map(it => town_id(ana, it))
    }
  })
}
