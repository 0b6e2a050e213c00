// Where Undo puts a stamp, when the walk has changed since it was removed.
import random
import test_tabs { BrowserTab, css }
import server/scenarios { kill, start }
import ./stamps
import ./helpers/accounts { joined }
import ./helpers/maps { play_on_the_camino, town_id }
import ./helpers/pages { figures, type_stamp, undo_removal }
import ./helpers/samples { may }
import ./helpers/walks { draft_walk, sheet_for, stamp_id }

with scenarios, test_tabs

fn towns_in(tab: BrowserTab) -> List<Text> { tab.texts(css(".ink strong")) }

test "a stamp goes back ahead of one that was added to its date since, from any tab" {
  set_time_limit(2m)
  play_on_the_camino(_ => {
    ana = joined("ana")
    id = draft_walk(ana, "Triacastela 1, Samos 2")
    (tab, other) = (ana.open_tab("/walks/{id}"), ana.open_tab("/walks/{id}"))
    tab.click("Remove Samos, May 2, 2026")
    adding = if each(false, true) { other } else { tab }
    adding.type("Date", "2026-05-02")
    type_stamp(adding, "Sarria")
    tab.click("Undo")
    expect towns_in(tab) == ["Triacastela", "Samos", "Sarria"] and figures(tab)[0] == "24.9 km"
  })
}

test "two stamps go back ahead of one that was added since, in either order" {
  set_time_limit(2m)
  play_on_the_camino(_ => {
    ana = joined("ana")
    tab = ana.open_tab("/walks/{draft_walk(ana, "Triacastela 1, Samos 2, Sarria 2")}")
    for town in each(["Samos", "Sarria"], ["Sarria", "Samos"]) {
      tab.click("Remove {town}, May 2, 2026")
    }

    type_stamp(tab, "Portomarín")
    for town in each(["Samos", "Sarria"], ["Sarria", "Samos"]) { undo_removal(tab, town) }
    expect towns_in(tab) == ["Triacastela", "Samos", "Sarria", "Portomarín"]
    expect figures(tab) == ["47.1 km", "2", "4", "1"]
  })
}

test "the latest 400 removals can be undone, even after a restart" {
  set_time_limit(2m)
  play_on_the_camino(_ => {
    ana = joined("ana")
    id = draft_walk(ana, "Triacastela 1")
    removed = List.filled_by(401, i => {
      ana.send(Server.stamps.add(id, 1, may(2), "Bar {i}"))
      latest = sheet_for(ana, id).stamps[1].id
      ana.send(Server.stamps.remove(id, latest)) else panic("it was there")
    })

    kill()
    start([])
    expect ana.send(Server.stamps.put_back(id, removed[0])) fails e
      and e.message.contains("too late")
    for at in [400, 1, 200] { ana.send(Server.stamps.put_back(id, removed[at])) }
    expect sheet_for(ana, id).stamps[1..] == [removed[1], removed[200], removed[400]]
  })
}

// ## Any changes, from any tab

// In the model, a removed stamp never leaves the list. It's only hidden, with the tab that can undo
// that.
data Entry { town: Text, removed_in: Int? = none }

const towns: [Str] = ["Samos", "Sarria", "Portomarín", "Melide", "Arzúa", "Negreira", "Muxía"]

fn present(model: [Entry]) -> List<Text> {
  model.filter(entry => entry.removed_in is none).map(entry => entry.town)
}

test "a stamp that's put back is where it would be if it had never been removed" (seed: u32) {
  set_time_limit(2m)
  play_on_the_camino(_ => {
    var rng = random.new(seed), model = towns[..3].map(town => Entry { town })
    ana = joined("ana")
    id = draft_walk(ana, "Samos 2, Sarria 2, Portomarín 2")
    tabs = [ana.open_tab("/walks/{id}"), ana.open_tab("/walks/{id}")]
    for turn in 0..24 {
      // The last turns put back all that's still removed.
      is_ending = turn >= 24 - towns.size
      at = if is_ending { (23 - turn) % model.size } else { rng.below(model.size) }
      (town, kind, tab) = (copy model[at].town, rng.below(5), rng.below(2))
      if kind == 0 and not is_ending and model.size < towns.size {
        ana.send(Server.stamps.add(id, town_id(ana, towns[model.size]), may(2), ""))
        model.push(Entry { town: towns[model.size] })
      } else if model[at].removed_in is some(undoing) {
        undo_removal(tabs[undoing], town)
        model[at].removed_in = none
      } else if is_ending {
        continue
      } else if kind == 1 {
        moved = model.remove(at)
        next = present(model).get(rng.below(model.size + 1))
        before = next.map(it => stamp_id(ana, id, it))
        ana.send(Server.stamps.move(id, stamp_id(ana, id, town), before))
        model.insert(model.find_where(it => next == it.town) else model.size, moved)
      } else if towns_in(tabs[tab]).has(town) {
        // A page drops a click on a control that another tab's change has just moved.
        tabs[tab].press_in("Remove {town}, May 2, 2026", "enter")
        model[at].removed_in = tab
      }

      expect sheet_for(ana, id).stamps.map(stamp => stamp.town)
        == present(model).map(it => town_id(ana, it))
    }
  })
}
