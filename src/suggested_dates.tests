// The date that's suggested for a stamp.
import test_tabs { css }
import server/scenarios { move_clock, wait }
import ./helpers/accounts { joined, tab_in }
import ./helpers/maps { play_on_the_camino }
import ./helpers/pages { figures, type_stamp }
import ./helpers/walks { draft_walk }

with scenarios, test_tabs

test "a walker starts a walk, and each stamp suggests the next day's date" {
  play_on_the_camino(_ => {
    tab = joined("ana").open_tab("/")
    tab.type("Name of a new walk", "Spring")
    tab.click("Start")
    expect figures(tab) == ["0.0 km", "0", "0", "0"] and tab.value("Date") == "2027-03-01"
    tab.type("Date", "2027-02-27")
    type_stamp(tab, "Sarria")
    expect tab.value("Date") == "2027-02-28" and tab.is_focused("Town")
    type_stamp(tab, "Portomarín")
    type_stamp(tab, "Palas de Rei")
    expect figures(tab) == ["47.0 km", "3", "3", "0"] and tab.value("Date") == "2027-03-01"

    expect tab.is_visible("Last added: Palas de Rei, Mar 1, 2027.")

    type_stamp(tab, "Atlantis")
    expect tab.is_visible("Choose one of the listed towns.")
    tab.click("My walks")
    expect tab.texts(css(".walks p"))
      == ["47.0 km", "Sarria to Palas de Rei", "Feb 27, 2027 – Mar 1, 2027"]
  })
}

test "the date that's suggested is one that has come in Spain" {
  play_on_the_camino(_ => {
    id = draft_walk(joined("ana"))
    wait(8h)  // It's then March 2 in Seoul.
    expect tab_in("Asia/Seoul", "ana", "/walks/{id}").value("Date") == "2027-03-01"
  })
}

// ## On a page that has been left open

test "a walk that's left open overnight suggests the new day" {
  play_on_the_camino(_ => {
    ana = joined("ana")
    tab = ana.open_tab("/walks/{draft_walk(ana)}")
    type_stamp(tab, "Sarria")
    expect tab.value("Date") == "2027-03-01"
    wait(24h, jumps: 4)
    expect tab.value("Date") == "2027-03-02"
    type_stamp(tab, "Portomarín")
    expect figures(tab)[0] == "22.2 km"
    expect tab.texts(css("hgroup p")) == ["Sarria to Portomarín · Mar 1, 2027 – Mar 2, 2027"]
  })
}

// Midnight in Spain is just under 14 hours after a scene starts.
test "an empty walk's suggestion changes at midnight in Spain, wherever it's read" {
  play_on_the_camino(_ => {
    id = draft_walk(joined("ana"))
    wait(13h + 58m)
    tab = tab_in(each("Asia/Seoul", "America/Lima"), "ana", "/walks/{id}")
    wait(1m)
    expect tab.value("Date") == "2027-03-01"
    wait(1m + 1s)
    expect tab.value("Date") == "2027-03-02"
  })
}

// No timer runs while the clock is moved.
test "a device that slept all night suggests the new day once it's looked at or typed in" {
  play_on_the_camino(_ => {
    ana = joined("ana")
    tab = ana.open_tab("/walks/{draft_walk(ana)}")
    was_hidden = each(true, false)
    if was_hidden { tab.hide() }
    move_clock(24h)
    if was_hidden { tab.show() } else { tab.type("Town", "Sarria") }
    expect tab.value("Date") == "2027-03-02"
  })
}

test "the night doesn't replace a date that was entered, even if it was the one suggested" {
  play_on_the_camino(_ => {
    ana = joined("ana")
    tab = ana.open_tab("/walks/{draft_walk(ana)}")
    entered: Str = each("2027-02-27", "2027-03-01")
    for date in ["2027-02-20", entered] { tab.type("Date", date) }
    if each(false, true) { tab.focus("Town") }
    wait(24h, jumps: 4)
    expect tab.value("Date") == entered
  })
}

test "a walk from long ago suggests the day after its last stamp, on any day" {
  play_on_the_camino(_ => {
    ana = joined("ana")
    tab = ana.open_tab("/walks/{draft_walk(ana, "Sarria 1")}")
    expect tab.value("Date") == "2026-05-02"
    wait(24h, jumps: 4)
    expect tab.value("Date") == "2026-05-02"
  })
}

// `adds` says whether a stamp is then added, on the suggested date.
data Pause { hours: Hours, is_hidden: Bool, adds: Bool }
type Hours = Int where 1 <= it <= 60
type Pauses = List<Pause> where it.size <= 3

test "however long a page is left open, it suggests what a fresh one does" (pauses: Pauses) {
  set_time_limit(2m)
  play_on_the_camino(_ => {
    ana = joined("ana")
    address = "/walks/{draft_walk(ana)}"
    tab = ana.open_tab(address)
    for i, pause in pauses + [Pause { hours: 24, is_hidden: true, adds: false }] {
      if pause.is_hidden { tab.hide() }
      move_clock(1h * pause.hours)
      if pause.is_hidden { tab.show() } else { wait(1m) }
      fresh = ana.open_tab(address)
      expect tab.value("Date") == fresh.value("Date")
      fresh.close()
      if pause.adds { type_stamp(tab, ["Sarria", "Portomarín"][i % 2]) }
    }
  })
}
