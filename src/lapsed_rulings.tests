// What the desk is told of a ruling that left something out, once its day has changed.
import test_tabs { BrowserTab, css }
import server/scenarios { TestClient, kill, start }
import ../share/walk { Verdict }
import ./account { joined }
import ./credentials { may, play_on_the_camino, town_id, version }
import ./desk { case_dated }
import ./people { invited }
import ./rides { stamp_id, submitted }
import ./stamps { figures }

with scenarios, test_tabs

const over_the_pass = "Saint-Jean-Pied-de-Port 1, Roncesvalles 2, Pamplona 3"
const by_bus = "You told us that you took the bus"

const bus_notice: [Str] = [
  "May 3, 2026: this ruling no longer applies",
  "vera left out Roncesvalles to Pamplona.",
  "“You told us that you took the bus”",
]

fn notices(tab: BrowserTab) -> List<Text> { tab.texts(css(".lapsed li > *")) }

fn decide(volunteer: TestClient, id: Str, day: Int, verdict: Verdict, reason: Str) {
  volunteer.send(Server.desk.rule(case_dated(volunteer, id, may(day)), verdict, reason))
}

// Takes a walk back, changes it, and sends it again.
fn amend(walker: TestClient, id: Str, change: fn()) {
  walker.send(Server.credentials.take_back(id))
  change()
  walker.send(Server.credentials.send(version(walker, id)))
}

fn redate(walker: TestClient, id: Str, town: Str, day: Int) {
  _ = walker.send(Server.stamps.remove(id, stamp_id(walker, id, town)))
  walker.send(Server.stamps.add(id, town_id(walker, town), may(day), ""))
}

test "whoever grants a walk is told of a day that was left out, and has since been redated" {
  play_on_the_camino(admin => {
    (ana, (vera, _)) = (joined("ana"), invited("vera", :volunteer))
    id = submitted(ana, over_the_pass)
    decide(vera, id, 3, :left_out, by_bus)
    desk = vera.open_tab("/desk/{id}")
    expect figures(desk) == ["24.2 km", "3", "3", "0"] and notices(desk).is_empty()

    amend(ana, id, () => redate(ana, id, "Pamplona", 4))
    kill()
    start([])
    desk.reload()
    for tab in [copy desk, admin.open_tab("/desk/{id}")] {
      expect figures(tab) == ["66.0 km", "3", "3", "0"]
      expect notices(tab) == bus_notice.map(line => Text(line))
    }

    desk.click("Grant 66.0 km")
    desk.click("Grant it")
    expect notices(desk).is_empty()
    desk.click("Open the certificate")
    printed = desk.screen()
    expect printed.contains("66.0 km")
    expect not ["bus", "ruling", "left out", "Roncesvalles"].any(word => printed.contains(word))
  })
}
