// The date that's suggested for a stamp, on a page that has been left open.
import test_tabs { css }
import server/scenarios { wait }
import ./account { joined }
import ./credentials { play_on_the_camino, start_walk }
import ./stamps { figures, type_stamp }

with scenarios, test_tabs

test "a walk that's left open overnight suggests the new day" {
  play_on_the_camino(_ => {
    ana = joined("ana")
    tab = ana.open_tab("/walks/{start_walk(ana, "Spring", [])}")
    type_stamp(tab, "Sarria")
    expect tab.value("Date") == "2027-03-01"
    wait(24h, jumps: 4)
    expect tab.value("Date") == "2027-03-02"
    type_stamp(tab, "Portomarín")
    expect figures(tab)[0] == "22.2 km"
    expect tab.texts(css("hgroup p")) == ["Sarria to Portomarín · Mar 1, 2027 – Mar 2, 2027"]
  })
}
