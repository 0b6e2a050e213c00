// What the desk is told of a ruling that left something out, once its day has changed.
import random
import test_tabs { BrowserTab, css }
import server/scenarios { TestClient, kill, start }
import ../share/geography { Km, Path }
import ../share/walk { Verdict }
import ./atlas
import ./certificates
import ./credentials
import ./stamps
import ./helpers/accounts { invited, joined, keeper_in }
import ./helpers/decisions { basis, case_for, certify, rule_on }
import ./helpers/maps { add_towns, change_path, merge_towns, play_on_the_camino, town_id }
import ./helpers/pages { figures }
import ./helpers/samples { may }
import ./helpers/walks { send_to_desk, sent_walk, sheet_for, stamp_id, version }

with scenarios, test_tabs

const over_the_pass = "Saint-Jean-Pied-de-Port 1, Roncesvalles 2, Pamplona 3"
const by_bus = "You told us that you took the bus"

const bus_ruling: [Str] = [
  "May 3, 2026: this ruling no longer applies",
  "vera left out Roncesvalles to Pamplona.",
  "“You told us that you took the bus”",
]

fn lapsed(tab: BrowserTab) -> List<Text> { tab.texts(css(".lapsed li > *")) }

// Takes a walk back, changes it, and sends it again.
fn amend(walker: TestClient, id: Str, make_change: fn()) {
  walker.send(Server.credentials.take_back(id))
  make_change()
  send_to_desk(walker, id)
}

fn redate(walker: TestClient, id: Str, town: Str, day: Int) {
  _ = walker.send(Server.stamps.remove(id, stamp_id(walker, id, town)))
  walker.send(Server.stamps.add(id, town_id(walker, town), may(day), ""))
}

test "whoever grants a walk is told of a day that was left out, and has since been redated" {
  play_on_the_camino(admin => {
    (ana, (vera, _)) = (joined("ana"), invited("vera", :volunteer))
    id = sent_walk(ana, over_the_pass)
    rule_on(vera, id, 3, :left_out, reason: by_bus)
    desk = vera.open_tab("/desk/{id}")
    expect figures(desk) == ["24.2 km", "3", "3", "0"] and lapsed(desk).is_empty()

    amend(ana, id, () => redate(ana, id, "Pamplona", 4))
    kill()
    start([])
    desk.reload()
    for tab in [copy desk, admin.open_tab("/desk/{id}")] {
      expect figures(tab) == ["66.0 km", "3", "3", "0"]
      expect lapsed(tab) == bus_ruling.map(line => Text(line))
    }

    desk.click("Grant 66.0 km")
    desk.click("Grant it")
    expect lapsed(desk).is_empty()
    desk.click("Open the certificate")
    printed = desk.screen()
    expect printed.contains("66.0 km")
    expect not ["bus", "ruling", "left out", "Roncesvalles"].any(word => printed.contains(word))
  })
}

test "a ruling that lapses with a path's length is shown until the length is put back" {
  play_on_the_camino(admin => {
    (id, (vera, _)) = (sent_walk(joined("ana"), over_the_pass), invited("vera", :volunteer))
    rule_on(vera, id, 3, :left_out, reason: by_bus)
    change_path(admin, "Zubiri", "Pamplona", Path { length: 18.5 })
    desk = admin.open_tab("/desk/{id}")
    expect figures(desk)[0] == "64.1 km" and lapsed(desk) == bus_ruling.map(line => Text(line))
    change_path(admin, "Zubiri", "Pamplona", Path { length: 20.4 })
    desk.reload()
    expect figures(desk)[0] == "24.2 km" and lapsed(desk).is_empty()
  })
}

test "a lapsed ruling names only the legs that were left out, and one that counted its day isn't shown" {
  play_on_the_camino(admin => {
    ana = joined("ana")
    id = sent_walk(ana, "San Juan de Ortega 1, Burgos 2, León 2, San Martín del Camino 3")
    (verdict, said): (Verdict, Str?) = each(
      (:left_out_in_part([1]), "Admin left out Burgos to León."),
      (:left_out, "Admin left out San Juan de Ortega to Burgos, and Burgos to León."),
      (:counted, none),
    )
    rule_on(admin, id, 2, verdict, reason: "By bus")
    amend(ana, id, () => ana.send(Server.stamps.mark(id, stamp_id(ana, id, "León"), true)))
    desk = admin.open_tab("/desk/{id}")
    expect figures(desk)[0] == "50.4 km" and lapsed(desk).get(1) == said.map(it => Text(it))
  })
}

test "a lapsed ruling goes once its date is ruled on anew, and a keeper is never sent it" {
  play_on_the_camino(admin => {
    (ana, (kike, _)) = (joined("ana"), keeper_in(admin, "kike", "Sarria"))
    id = sent_walk(ana, "Sarria 1, Palas de Rei 2")
    rule_on(admin, id, 2, :left_out, reason: "By taxi")
    amend(ana, id, () => ana.send(Server.stamps.add(id, town_id(ana, "Melide"), may(2), "")))
    (desk, hostel) = (admin.open_tab("/desk/{id}"), kike.open_tab("/stays"))
    expect figures(desk) == ["61.4 km", "2", "3", "1"]
    expect lapsed(desk)[1..] == ["Admin left out Sarria to Palas de Rei.", "“By taxi”"]
    expect hostel.screen().contains("ana") and not hostel.received_text().contains("By taxi")

    desk.type("Reason for May 2", "I asked.")
    desk.click(each("Count May 2", "Leave out May 2"))
    expect figures(desk)[3] == "0" and lapsed(desk).is_empty()
  })
}

test "a ruling that lapses with a merge names the towns that were ruled on" {
  play_on_the_camino(admin => {
    add_towns(admin, ["Finisterre"])
    id = sent_walk(joined("ana"), "Olveiroa 1, Corcubión 2, Finisterre 3")
    rule_on(admin, id, 3, :left_out, reason: "No such path")
    merge_towns(admin)
    expect lapsed(admin.open_tab("/desk/{id}"))[1] == "Admin left out Corcubión to Finisterre."
  })
}

test "a lapsed ruling is just above the Grant button, and fits a phone" {
  play_on_the_camino(admin => {
    id = sent_walk(joined("ana"), over_the_pass)
    rule_on(admin, id, 3, :left_out, reason: "{by_bus}: {"https://example.com/".repeat(5)}")
    change_path(admin, "Zubiri", "Pamplona", Path { length: 18.5 })
    desk = admin.open_tab("/desk/{id}")
    desk.resize(360, 800)
    (shown, button) = (desk.bounding_box(css(".lapsed li")), desk.bounding_box("Grant 64.1 km"))
    expect 0.0 <= button.y - (shown.y + shown.height) <= 24.0
    expect shown.x + shown.width <= 360.0 and not desk.overflows_horizontally(css(".lapsed li"))
  })
}

// The merge changes no distance, end, break or stay, and leaves no day to rule on.
test "a grant is refused if a ruling has lapsed since the volunteer saw the walk" {
  play_on_the_camino(admin => {
    add_towns(admin, ["Palas"])
    id = sent_walk(joined("ana"), "Sarria 1, Palas de Rei 2, Palas 3, Palas de Rei 3, O Pedrouzo 4")
    for day in [2, 4] { rule_on(admin, id, day, :counted, reason: "") }
    rule_on(admin, id, 3, :left_out, reason: "By taxi")
    stale = Server.certificates.grant(basis(admin, id))
    merge_towns(admin, "Palas", "Palas de Rei")
    expect admin.send(stale) fails e and e.code == "changed_elsewhere"
    certify(admin, id)
  })
}

// ## Any change to any walk

// A date's latest ruling. `named` has the legs that it left out.
data Decision { reason: Text, named: List<Text> }

// No path leads to Melid until it's merged into Melide.
const towns_ahead: [Str] = ["Portomarín", "Palas de Rei", "Melid", "Arzúa", "O Pedrouzo"]

fn draw_decision(
  edit rng: random.Rng,
  admin: TestClient,
  id: Str,
  day: Int,
  reason: Str,
) -> Decision {
  legs = copy case_for(admin, id, day).value.day.legs
  on_foot = List.filled_by(legs.size, at => at).filter(at => {
    not legs[at].is_ride and legs[at].from.town != legs[at].to.town
  })

  one = on_foot[rng.below(on_foot.size)]
  (verdict, left_out): (Verdict, List<Int>) = match rng.below(4) {
    0 => (:counted, [])
    1 if on_foot.size > 1 => (:left_out_in_part([one]), [one])
    else => (:left_out, on_foot)
  }

  rule_on(admin, id, day, verdict, reason: reason)
  towns = admin.send(Server.atlas.whole()).towns
  named = left_out.map(at => "{towns[legs[at].from.town].name} to {towns[legs[at].to.town].name}")
  Decision { reason, named }
}

// The first day is left alone, so that the walk can always be sent.
fn draw_amendment(edit rng: random.Rng, ana: TestClient, id: Str) {
  stamps = sheet_for(ana, id).stamps.filter(stamp => stamp.date != may(1))
  (stamp, other) = (stamps[rng.below(stamps.size)], stamps[rng.below(stamps.size)])
  (kind, date, place) =
    (rng.below(4), may(2 + rng.below(5)), "Bar {version(ana, id).value.revision}")
  amend(ana, id, () => {
    if kind == 0 { _ = ana.send(Server.stamps.remove(id, stamp.id)) }
    match kind {
      0 | 1 => ana.send(Server.stamps.add(id, stamp.town, date, place))
      2 => ana.send(Server.stamps.mark(id, stamp.id, not stamp.is_by_ride))
      else => ana.send(Server.stamps.move(id, stamp.id, other.id))
    }
  })
}

// Each date's latest ruling that left anything out is in its day, or else among the lapsed ones.
fn check_nothing_is_forgotten(desk: BrowserTab, decisions: Map<Int, Decision>) {
  in_force = desk.texts(css(".ruling"))
  expect lapsed(desk) == decisions.keys().sorted().flat_map(day => {
    Decision { reason, named } = decisions[day]
    if named.is_empty() or in_force.any(it => it.contains(reason)) { return List<Text>() }
    [
      "May {day}, 2026: this ruling no longer applies",
      "Admin left out {named.join(", and ")}.",
      "“{reason}”",
    ]
  })
}

test "whatever changes, the desk is shown all that was left out and not ruled on since" (
  seed: u32,
) {
  set_time_limit(2m)
  play_on_the_camino(admin => {
    var rng = random.new(seed), decisions = Map<Int, Decision>(), is_merged = false
    add_towns(admin, ["Melid"])
    ana = joined("ana")
    ahead = List.filled_by(6, i => "{towns_ahead[(i * 2 + rng.below(2)) % 5]} {2 + i / 2}")
    id = sent_walk(ana, "Triacastela 1, Sarria 1, {ahead.join(", ")}")
    desk = admin.open_tab("/desk/{id}")
    for turn in 0..6 {
      for day in reverse sheet_for(ana, id).walk.open_days() {
        if turn > 0 and rng.below(2) == 0 { continue }
        reason = "Reason {turn}, for {day.date}."
        decisions[Int(day.date.day)] = draw_decision(edit rng, admin, id, day.date.day, reason)
      }

      match rng.below(4) {
        0 => change_path(admin, "Palas de Rei", "Melide", Path { length: Km(14 + rng.below(2)) })
        1 if not is_merged => {
          merge_towns(admin, "Melid", "Melide")
          is_merged = true
        }
        else => draw_amendment(edit rng, ana, id)
      }

      desk.reload()
      check_nothing_is_forgotten(desk, decisions)
    }
  })
}
