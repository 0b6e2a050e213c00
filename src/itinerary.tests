// The days, routes and distances that a walker is shown for their stamps.
import test_tabs { css }
import server/scenarios
import ./credentials
import ./helpers/accounts { joined }
import ./helpers/maps { add_path, add_towns, play_on_the_camino }
import ./helpers/pages { figures }
import ./helpers/walks { draft_walk, sheet_for }

with scenarios

test "the direct route is credited, unless a stamp shows the longer one" {
  play_on_the_camino(_ => {
    ana = joined("ana")
    _ = draft_walk(ana, "Triacastela 1, Sarria 2", title: "Direct")
    _ = draft_walk(ana, "Triacastela 1, Samos 2, Sarria 2", title: "By Samos")
    expect ana.send(Server.credentials.mine()).map(it => "{it.title} {it.distance}")
      == ["By Samos 24.9", "Direct 17.8"]
  })
}

test "mirror-image walks earn the same" {
  play_on_the_camino(admin => {
    add_towns(admin, ["A", "B", "C", "D"])
    for (from, to) in [("A", "B"), ("B", "D"), ("A", "C"), ("C", "D")] {
      add_path(admin, from, to, 10)
    }

    ana = joined("ana")
    earned = [
      "A 1, D 2, B 3, A 4",
      "A 1, D 2, C 3, A 4",
      "A 1, B 2, D 3, A 4",
      "A 1, D 2, A 3",
      "A 1, B 2, D 3, C 4, A 5",
    ].map(stamps => sheet_for(ana, draft_walk(ana, stamps)).summary.distance)

    expect earned == [20, 20, 20, 20, 40]
  })
}

test "each day shows its route, its distance and its doubts, and the map agrees" with test_tabs {
  play_on_the_camino(_ => {
    ana = joined("ana")
    id = draft_walk(ana, "Sarria 1, Palas de Rei 2, Portomarín 3, Melide 5")
    tab = ana.open_tab("/walks/{id}")
    expect figures(tab) == ["61.4 km", "4", "4", "1"]
    expect tab.texts(css(".days h3"))
      == ["In Sarria", "Sarria → Palas de Rei", "Palas de Rei → Portomarín", "Portomarín → Melide"]
    expect tab.texts(css(".via"))
      == ["By the shortest way, through Portomarín", "By the shortest way, through Palas de Rei"]
    expect tab.texts(css(".distance strong")) == ["0.0 km", "47.0 km", "24.8 km", "39.2 km"]
    expect tab.texts(css(".distance small"))
      == ["0.0 km credited", "over 2 days", "14.4 km credited"]
    expect tab.texts(css(".open .doubt"))
      == ["This looks too fast: it's more than 40.0 km in a day."]
    expect tab.attribute(css(".pace.fast > div"), "style") is some(style) and style.contains("78%")
    expect ["line.doubtful", "line.credited", "circle.stamped"].map(it => tab.count(css(it)))
      == [2, 1, 4]
  })
}

test "a jump and a long leg with no stamps are each explained" with test_tabs {
  play_on_the_camino(admin => {
    add_towns(admin, ["Irún"])
    ana = joined("ana")
    id = draft_walk(ana, "Irún 1, Sarria 2, Melide 6")
    expect ana.open_tab("/walks/{id}").texts(css(".doubt")) == [
      "No known path leads from Irún to Sarria, so that part isn't credited.",
      "There's no stamp for 61.4 km. Over 60.0 km needs a second look.",
    ]
  })
}
