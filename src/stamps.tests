// What a walker sees as they type in their stamps.
import test_tabs { BrowserTab, css }
import server/scenarios
import ./helpers/accounts { joined, tab_in }
import ./helpers/maps { add_towns, play_on_the_camino, town_id }
import ./helpers/pages { figures, type_stamp, undo_removal }
import ./helpers/walks { draft_walk, sent_walk, sheet_for }

with scenarios, test_tabs

test "a walker starts a walk, and each stamp suggests the next day's date" {
  play_on_the_camino(_ => {
    tab = joined("ana").open_tab("/")
    tab.type("Name of a new walk", "Spring")
    tab.click("Start")
    expect figures(tab) == ["0.0 km", "0", "0", "0"] and tab.value("Date") == "2027-03-01"
    tab.type("Date", "2027-02-27")
    type_stamp(tab, "Sarria")
    expect tab.value("Date") == "2027-02-28" and tab.is_focused("Town")
    type_stamp(tab, "Portomarín")
    type_stamp(tab, "Palas de Rei")
    expect figures(tab) == ["47.0 km", "3", "3", "0"] and tab.value("Date") == "2027-03-01"

    expect tab.is_visible("Last added: Palas de Rei, Mar 1, 2027.")

    type_stamp(tab, "Atlantis")
    expect tab.is_visible("Choose one of the listed towns.")
    tab.click("My walks")
    expect tab.texts(css(".walks p"))
      == ["47.0 km", "Sarria to Palas de Rei", "Feb 27, 2027 – Mar 1, 2027"]
  })
}

test "the date that's suggested is one that has come in Spain" {
  play_on_the_camino(_ => {
    id = draft_walk(joined("ana"))
    scenarios.wait(8h)  // It's then March 2 in Seoul.
    expect tab_in("Asia/Seoul", "ana", "/walks/{id}").value("Date") == "2027-03-01"
  })
}

test "each day shows its route, its distance and its doubts, and the map agrees" {
  play_on_the_camino(_ => {
    ana = joined("ana")
    id = draft_walk(ana, "Sarria 1, Palas de Rei 2, Portomarín 3, Melide 5")
    tab = ana.open_tab("/walks/{id}")
    expect figures(tab) == ["61.4 km", "4", "4", "1"]
    expect tab.texts(css(".days h3"))
      == ["In Sarria", "Sarria → Palas de Rei", "Palas de Rei → Portomarín", "Portomarín → Melide"]
    expect tab.texts(css(".via"))
      == ["By the shortest way, through Portomarín", "By the shortest way, through Palas de Rei"]
    expect tab.texts(css(".distance strong")) == ["0.0 km", "47.0 km", "24.8 km", "39.2 km"]
    expect tab.texts(css(".distance small"))
      == ["0.0 km credited", "over 2 days", "14.4 km credited"]
    expect tab.texts(css(".open .doubt"))
      == ["This looks too fast: it's more than 40.0 km in a day."]
    expect tab.attribute(css(".pace.fast > div"), "style") is some(style) and style.contains("78%")
    expect ["line.doubtful", "line.credited", "circle.stamped"].map(it => tab.count(css(it)))
      == [2, 1, 4]
  })
}

test "a jump and a long way with no stamps are each explained" {
  play_on_the_camino(admin => {
    add_towns(admin, ["Irún"])
    ana = joined("ana")
    id = draft_walk(ana, "Irún 1, Sarria 2, Melide 6")
    expect ana.open_tab("/walks/{id}").texts(css(".doubt")) == [
      "No known path leads from Irún to Sarria, so that part isn't credited.",
      "There's no stamp for 61.4 km. Over 60.0 km needs a second look.",
    ]
  })
}

test "a stamp can be removed, put back, and moved within its day" {
  play_on_the_camino(_ => {
    ana = joined("ana")
    id = draft_walk(ana, "Palas de Rei 1, Arzúa 2, Melide 2")
    tab = ana.open_tab("/walks/{id}")
    expect figures(tab) == ["28.5 km", "2", "3", "1"]
    tab.click("Remove Melide, May 2, 2026")
    expect figures(tab) == ["28.5 km", "2", "2", "0"]
    tab.click("Undo")
    expect figures(tab) == ["28.5 km", "2", "3", "1"]

    tab.focus("Move Melide")
    for key in ["enter", "left", "enter"] { tab.press(key) }
    expect tab.texts(css(".ink strong")) == ["Palas de Rei", "Melide", "Arzúa"]
    expect figures(tab) == ["28.5 km", "2", "3", "0"]

    tab.click("Remove Melide, May 2, 2026")
    tab.click("Undo")
    expect tab.texts(css(".ink strong")) == ["Palas de Rei", "Melide", "Arzúa"]
  })
}

test "undoing two removals, the latest first, puts both stamps back in their order" {
  play_on_the_camino(_ => {
    ana = joined("ana")
    id = draft_walk(ana, "Palas de Rei 1, Melide 2, Arzúa 2")
    tab = ana.open_tab("/walks/{id}")
    for town in ["Melide", "Arzúa"] { tab.click("Remove {town}, May 2, 2026") }
    for town in ["Arzúa", "Melide"] { undo_removal(tab, town) }
    expect tab.texts(css(".ink strong")) == ["Palas de Rei", "Melide", "Arzúa"]
    expect figures(tab) == ["28.5 km", "2", "3", "0"]
  })
}

const one_day: [Str] = ["Sarria", "Portomarín", "Melide", "Arzúa"]

type Position = Int where 0 <= it < 4
type Presses = List<Position> where it.size <= 8

// Each press removes that stamp, or undoes its removal. Those that are still gone are then put
// back.
fn check_undoing(presses: [Position]) {
  play_on_the_camino(_ => {
    ana = joined("ana")
    tab = ana.open_tab("/walks/{draft_walk(ana, "Sarria 2, Portomarín 2, Melide 2, Arzúa 2")}")
    var gone = List<Int>()
    for at in presses {
      if gone.has(at) {
        undo_removal(tab, one_day[at])
        gone.retain(other => other != at)
      } else {
        tab.click("Remove {one_day[at]}, May 2, 2026")
        gone.push(at)
      }

      left = [0, 1, 2, 3].filter(it => not gone.has(it)).map(it => Text(one_day[it]))
      expect tab.texts(css(".ink strong")) == left
    }

    for at in gone { undo_removal(tab, one_day[at]) }
    expect tab.texts(css(".ink strong")) == one_day.map(town => Text(town))
  })
}

test "stamps keep their order through any removals and undos" (presses: Presses) {
  set_time_limit(2m)
  check_undoing([1, 0] + presses)
}

test "a stamp is added once, whatever the network does" {
  play_on_the_camino(_ => {
    ana = joined("ana")
    id = draft_walk(ana)
    tab = ana.open_tab("/walks/{id}")
    tab.set_network(each(:lost_request(1), :lost_reply(1), :repeat(5s)))
    type_stamp(tab, "Sarria")
    scenarios.wait(45s)
    expect sheet_for(ana, id).stamps.size == 1 and tab.value("Town") == ""
  })
}

test "a walker renames a walk, and deletes it" {
  play_on_the_camino(_ => {
    ana = joined("ana")
    tab = ana.open_tab("/walks/{draft_walk(ana, "Sarria 1")}")
    tab.click("Rename")
    tab.type("Name of this walk", "Winter")
    tab.click("Save")
    expect tab.title() == "Winter"
    tab.click("Delete")
    tab.click("Delete it")
    expect tab.address() == "/" and tab.count(css(".walks a")) == 0
  })
}

test "the map's line runs from one stamp to the other" {
  play_on_the_camino(_ => {
    ana = joined("ana")
    tab = ana.open_tab("/walks/{draft_walk(ana, "Sarria 1, Portomarín 2")}")
    for (town, end) in [("Sarria", 1), ("Portomarín", 2)] {
      for axis in ["x", "y"] {
        center = tab.attribute(css("circle.stamped:nth-of-type({town_id(ana, town)})"), "c{axis}")
        expect center is not none and center == tab.attribute(css("line.credited"), "{axis}{end}")
      }
    }
  })
}

// A name is about 14 pixels high at its proper size.
fn has_readable_names(tab: BrowserTab) -> Bool {
  heights = tab.bounding_boxes(css(".map text")).map(box => box.height)
  not heights.is_empty() and heights.all(height => height >= 13.0)
}

test "a walk's map stays readable when the window is narrowed to a phone's width" {
  play_on_the_camino(_ => {
    ana = joined("ana")
    tab = ana.open_tab("/walks/{draft_walk(ana, "Sarria 1, Portomarín 2")}")
    expect has_readable_names(tab)
    tab.resize(390, 800)
    expect has_readable_names(tab)
  })
}

// These widths lie on each side of the layout's breakpoints.
test "every map is readable at any width, whether it was opened or resized to it" {
  set_time_limit(120s)
  play_on_the_camino(admin => {
    id = sent_walk(admin, "Sarria 1, Santiago de Compostela 6")
    tab = admin.open_tab(each("/paths", "/walks/{id}", "/desk/{id}"))
    for width in [1920, 1200, 1100, 960, 959, 768, 767, 640, 390, 320, 1280] {
      tab.resize(width, 800)
      expect has_readable_names(tab)
      tab.reload()
      expect has_readable_names(tab)
      expect tab.texts(css(".map text")).has("Santiago de Compostela")
    }
  })
}
