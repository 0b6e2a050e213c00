// The map, of one walk or of all the paths.
import test_tabs { BrowserTab, css }
import server/scenarios
import ./atlas
import ./main { play }
import ./helpers/accounts { joined, signed_in }
import ./helpers/maps { play_on_the_camino, town_id }
import ./helpers/walks { draft_walk, sent_walk }

with scenarios, test_tabs

test "the map's line runs from one stamp to the other" {
  play_on_the_camino(_ => {
    ana = joined("ana")
    tab = ana.open_tab("/walks/{draft_walk(ana, "Sarria 1, Portomarín 2")}")
    for (town, end) in [("Sarria", 1), ("Portomarín", 2)] {
      for axis in ["x", "y"] {
        center = tab.attribute(css("circle.stamped:nth-of-type({town_id(ana, town)})"), "c{axis}")
        expect center is not none and center == tab.attribute(css("line.credited"), "{axis}{end}")
      }
    }
  })
}

test "the map of the main Caminos names Santiago, on a wide screen and on a phone" {
  play(() => {
    admin = signed_in("admin")
    admin.send(Server.atlas.load_main_caminos())
    tab = admin.open_tab("/paths")
    tab.resize(each(1280, 390), 800)
    tab.reload()
    expect tab.texts(css(".map text")).has("Santiago de Compostela")
  })
}

// A name is about 14 pixels high at its proper size.
fn has_readable_names(tab: BrowserTab) -> Bool {
  heights = tab.bounding_boxes(css(".map text")).map(box => box.height)
  not heights.is_empty() and heights.all(height => height >= 13.0)
}

test "a walk's map stays readable when the window is narrowed to a phone's width" {
  play_on_the_camino(_ => {
    ana = joined("ana")
    tab = ana.open_tab("/walks/{draft_walk(ana, "Sarria 1, Portomarín 2")}")
    expect has_readable_names(tab)
    tab.resize(390, 800)
    expect has_readable_names(tab)
  })
}

// These widths lie on each side of the layout's breakpoints.
test "every map is readable at any width, whether it was opened or resized to it" {
  set_time_limit(120s)
  play_on_the_camino(admin => {
    id = sent_walk(admin, "Sarria 1, Santiago de Compostela 6")
    tab = admin.open_tab(each("/paths", "/walks/{id}", "/desk/{id}"))
    for width in [1920, 1200, 1100, 960, 959, 768, 767, 640, 390, 320, 1280] {
      tab.resize(width, 800)
      expect has_readable_names(tab)
      tab.reload()
      expect has_readable_names(tab)
      expect tab.texts(css(".map text")).has("Santiago de Compostela")
    }
  })
}
