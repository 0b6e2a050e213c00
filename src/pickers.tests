// Choosing a town or a person, by typing or from the list.
import test_tabs { BrowserTab, css }
import server/scenarios
import ./account { joined }
import ./credentials { play_on_the_camino }
import ./merges { merge_towns, play_with_finisterre }
import ./rides { draft }

with scenarios, test_tabs

fn offered(tab: BrowserTab) -> List<Text> { tab.texts(css("[role=option]")) }

test "a town is offered and added, whatever spaces are typed with it" {
  play_on_the_camino(_ => {
    ana = joined("ana")
    tab = ana.open_tab("/walks/{draft(ana, "Sarria 1")}")
    (typed, town): (Str, Text) = each(
      ("Portomarín ", "Portomarín"),
      ("  portomarin  ", "Portomarín"),
      ("Palas  de Rei", "Palas de Rei"),
    )
    tab.type("Town", typed)
    expect offered(tab) == [town]
    tab.click("Add stamp")
    expect tab.texts(css(".ink strong")) == ["Sarria", town] and tab.value("Town") == ""
  })
}

test "with a space after it, a duplicate's name offers the kept town, and an unlisted one nothing" {
  play_with_finisterre(admin => {
    merge_towns(admin)
    tab = admin.open_tab("/walks/{draft(admin, "Sarria 1")}")
    tab.type("Town", "Finisterre ")
    expect offered(tab) == ["Fisterra"]
    tab.type("Town", "Atlantis ")
    expect offered(tab).is_empty() and tab.is_visible("No listed towns match.")
    tab.click("Add stamp")
    expect tab.is_visible("Choose one of the listed towns.") and tab.count(css(".ink")) == 1
  })
}

test "a keeper and their town are found, whatever spaces are typed" {
  play_on_the_camino(admin => {
    _ = joined("kike")
    tab = admin.open_tab("/keepers")
    tab.type("Person", " kike  (kike@example.com) ")
    expect offered(tab) == ["kike (kike@example.com)"]
    tab.type("Their town", "Sarria ")
    expect offered(tab) == ["Sarria"]
    tab.type("Their hostel", "Casa")
    tab.click("Appoint")
    expect tab.texts(css("tbody td"))[..3] == ["Sarria", "Casa", "kike"]
  })
}
