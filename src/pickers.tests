// Choosing a town or a person, by typing or from the list.
import random
import test_tabs { BrowserTab, css }
import server/scenarios
import ./atlas
import ./people
import ./helpers/accounts { joined }
import ./helpers/maps { add_towns, merge_towns, play_on_the_camino, play_with_finisterre }
import ./helpers/walks { draft_walk, sheet_for }

with scenarios, test_tabs

fn offered(tab: BrowserTab) -> List<Text> { tab.texts(css("[role=option]")) }

test "a town is offered and added, whatever spaces are typed with it" {
  play_on_the_camino(_ => {
    ana = joined("ana")
    tab = ana.open_tab("/walks/{draft_walk(ana, "Sarria 1")}")
    (typed, town): (Str, Text) = each(
      ("Portomarín ", "Portomarín"),
      ("  portomarin  ", "Portomarín"),
      ("Palas  de Rei", "Palas de Rei"),
    )
    tab.type("Town", typed)
    expect offered(tab) == [town]
    tab.click("Add stamp")
    expect tab.texts(css(".ink strong")) == ["Sarria", town] and tab.value("Town") == ""
  })
}

test "with a space after it, a duplicate's name offers the kept town, and an unlisted one nothing" {
  play_with_finisterre(admin => {
    merge_towns(admin)
    tab = admin.open_tab("/walks/{draft_walk(admin, "Sarria 1")}")
    tab.type("Town", "Finisterre ")
    expect offered(tab) == ["Fisterra"]
    tab.type("Town", "Atlantis ")
    expect offered(tab).is_empty() and tab.is_visible("No listed towns match.")
    tab.click("Add stamp")
    expect tab.is_visible("Choose one of the listed towns.") and tab.count(css(".ink")) == 1
  })
}

test "a keeper and their town are found, whatever spaces are typed" {
  play_on_the_camino(admin => {
    _ = joined("kike")
    tab = admin.open_tab("/keepers")
    tab.type("Person", " kike  (kike@example.com) ")
    expect offered(tab) == ["kike (kike@example.com)"]
    tab.type("Their town", "Sarria ")
    expect offered(tab) == ["Sarria"]
    tab.type("Their hostel", "Casa")
    tab.click("Appoint")
    expect tab.texts(css("tbody td"))[..3] == ["Sarria", "Casa", "kike"]
  })
}

test "part of a name isn't taken for a choice, and Escape goes back to the one that was picked" {
  play_on_the_camino(admin => {
    tab = admin.open_tab("/walks/{draft_walk(admin, "Triacastela 1")}")
    tab.type("Town", "samo")
    tab.press("enter")
    tab.type("Town", "sarri")
    tab.click("Add stamp")
    expect tab.is_visible("Choose one of the listed towns.") and tab.count(css(".ink")) == 1
    tab.click("Town")
    for _ in 0..2 { tab.press("escape") }
    expect tab.value("Town") == "Samos"
    tab.click("Add stamp")
    expect tab.texts(css(".ink strong")) == ["Triacastela", "Samos"]

    tab.type("Town", " ")
    tab.press("escape")
    tab.click("Add stamp")
    expect tab.is_visible("This is required.") and tab.count(css(".ink")) == 2
  })
}

const gaps: [Str] = [" ", "  ", "\u{a0}", " \u{a0} "]

// Puts one or more spaces between the words, and perhaps some at each end.
fn respaced(edit rng: random.Rng, words: [Str]) -> Text {
  var typed = if rng.below(2) == 0 { "" } else { Text(gaps[rng.below(gaps.size)]) }
  for i, word in words {
    typed.add(word)
    if i + 1 < words.size or rng.below(2) == 0 { typed.add(gaps[rng.below(gaps.size)]) }
  }

  typed
}

test "spaces make no difference to what's offered for any name or its start" (seed: u32) {
  set_time_limit(2m)
  play_on_the_camino(admin => {
    var rng = random.new(seed)
    add_towns(admin, ["Vila  Nova"])
    towns = admin.send(Server.atlas.whole()).towns
    id = draft_walk(admin, "Sarria 1")
    tab = admin.open_tab("/walks/{id}")
    for town in [towns.size, 1 + rng.below(towns.size), 1 + rng.below(towns.size)] {
      words = towns[town].name.words().list()
      start = words[..1 + rng.below(words.size)]
      tab.type("Town", start.join(" "))
      plainly = offered(tab)
      tab.type("Town", respaced(edit rng, start))
      expect offered(tab) == plainly and plainly.has(words.join(" "))

      tab.type("Town", respaced(edit rng, words))
      tab.click("Add stamp")
      expect sheet_for(admin, id).stamps.last()?.town == town and tab.value("Town") == ""
    }
  })
}

// ## Long lists

test "with nothing typed, all of the main Caminos' towns are offered" {
  play_on_the_camino(admin => {
    tab = admin.open_tab("/walks/{draft_walk(admin)}")
    tab.click("Town")
    towns = offered(tab)
    expect towns.size == 63 and (towns[0], towns[62]) == ("A Fonsagrada", "Zubiri")
    tab.click(css("[role=option]", text: "Santiago de Compostela"))
    tab.click("Add stamp")
    expect tab.texts(css(".ink strong")) == ["Santiago de Compostela"]
  })
}

fn check_nothing_is_hidden(tab: BrowserTab, matching: Int, noun: Str) {
  shown = offered(tab).size
  expect tab.texts(css(".cut-short"))
    == if shown == matching {
      List<Text>()
    } else {
      ["Showing {shown} of {matching} {noun}. Type to find more."]
    }
}

test "however many towns match, all are offered, or the list says that typing finds more" {
  set_time_limit(2m)
  play_on_the_camino(admin => {
    id = draft_walk(admin)
    var villages = 0
    for towns in [63, 64, 99, 100, 101, 163, 164, 300] {
      while 63 + villages < towns {
        villages += 1
        add_towns(admin, ["Zz {villages}"])
      }

      tab = admin.open_tab("/walks/{id}")
      tab.click("Town")
      check_nothing_is_hidden(tab, towns, "towns")
      tab.type("Town", "zz ")
      check_nothing_is_hidden(tab, villages, "towns")
      tab.type("Town", "zz {villages}")
      expect villages == 0 or offered(tab).first() == "Zz {villages}"
      tab.close()
    }
  })
}

test "a long list of people says that there are more" {
  set_time_limit(2m)
  play_on_the_camino(admin => {
    for i in 0..120 {
      admin.send(Server.people.invite("P{i}", "p{i}@example.com", :walker))
    }

    tab = admin.open_tab("/keepers")
    tab.click("Person")
    check_nothing_is_hidden(tab, 121, "people")
  })
}
