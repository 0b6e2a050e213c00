// Where Undo puts a stamp, when the walk has changed since it was removed.
import test_tabs { BrowserTab, css }
import server/scenarios
import ./account { joined }
import ./credentials { play_on_the_camino }
import ./rides { draft }
import ./stamps { figures, type_stamp, undo_removal }

with scenarios, test_tabs

fn towns_in(tab: BrowserTab) -> List<Text> { tab.texts(css(".ink strong")) }

test "a stamp goes back ahead of one that was added to its date since, from any tab" {
  play_on_the_camino(_ => {
    ana = joined("ana")
    id = draft(ana, "Triacastela 1, Samos 2")
    (tab, other) = (ana.open_tab("/walks/{id}"), ana.open_tab("/walks/{id}"))
    tab.click("Remove Samos, May 2, 2026")
    adding = if each(false, true) { other } else { tab }
    adding.type("Date", "2026-05-02")
    type_stamp(adding, "Sarria")
    tab.click("Undo")
    expect towns_in(tab) == ["Triacastela", "Samos", "Sarria"] and figures(tab)[0] == "24.9 km"
  })
}

test "two stamps go back ahead of one that was added since, in either order" {
  play_on_the_camino(_ => {
    ana = joined("ana")
    tab = ana.open_tab("/walks/{draft(ana, "Triacastela 1, Samos 2, Sarria 2")}")
    for town in each(["Samos", "Sarria"], ["Sarria", "Samos"]) {
      tab.click("Remove {town}, May 2, 2026")
    }

    type_stamp(tab, "Portomarín")
    for town in each(["Samos", "Sarria"], ["Sarria", "Samos"]) { undo_removal(tab, town) }
    expect towns_in(tab) == ["Triacastela", "Samos", "Sarria", "Portomarín"]
    expect figures(tab) == ["47.1 km", "2", "4", "1"]
  })
}
