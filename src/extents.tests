// Where and when a certificate says that a walk began and ended.
import test_tabs { css }
import server/scenarios
import ../share/certificate { Break, Certificate, Extent }
import ../share/credential { Stamp }
import ../share/geography { Path, Town }
import ./access { Found }
import ./credentials { overlap, sheet_of }
import ./main_caminos
import ./state { Credential, Grant, State }
import ./helpers/accounts { joined }
import ./helpers/decisions { certify, granted, rule_on }
import ./helpers/maps { add_towns, play_on_the_camino }
import ./helpers/samples { extent, may, ruled, stamps_in }
import ./helpers/walks { sent_walk, sheet_for }

with scenarios

const santiago = "Santiago de Compostela"
const bus_to_fisterra = """
  Sarria 1, Portomarín 2, Palas de Rei 3, Arzúa 4, O Pedrouzo 5, Santiago de Compostela 6, Fisterra 7
  """

test "a bus trip after the walk is on no screen's heading or list, nor on the certificate"
    with test_tabs {
  play_on_the_camino(admin => {
    ana = joined("ana")
    id = sent_walk(ana, bus_to_fisterra)
    desk = admin.open_tab("/desk/{id}")
    expect desk.texts(css("hgroup p")) == ["Sarria to Fisterra · May 1, 2026 – May 7, 2026"]
    desk.type("Reason for May 7", "By bus.")
    desk.click("Leave out May 7")

    heading = "Sarria to Santiago de Compostela · May 1, 2026 – May 6, 2026"
    expect desk.texts(css("hgroup p")) == [heading]
    expect ana.open_tab("/walks/{id}").texts(css("hgroup p")) == [heading]
    expect admin.open_tab("/desk").texts(css("tbody td"))[1] == "Sarria to Santiago de Compostela"
    expect ana.open_tab("/").texts(css(".walks p"))
      == ["114.2 km", "Sarria to Santiago de Compostela", "May 1, 2026 – May 6, 2026"]

    desk.click("Grant 114.2 km")
    desk.click("Grant it")
    desk.click("Open the certificate")
    expect desk.texts(css(".distance, .extent")) == [
      "114.2 km",
      "setting out from Sarria on May 1, 2026, and reaching Santiago de Compostela on May 6, 2026.",
    ]
  })
}

test "a doubtful last day that's counted ends the walk" {
  play_on_the_camino(admin => {
    id = sent_walk(joined("ana"), bus_to_fisterra)
    rule_on(admin, id, 7, :counted)
    expect granted(admin, id) == (200.2, extent("Sarria", 1, "Fisterra", 7))
  })
}

test "the day of a bus trip is free for another certificate, and the last day on foot isn't" {
  play_on_the_camino(admin => {
    ana = joined("ana")
    id = sent_walk(ana, bus_to_fisterra)
    rule_on(admin, id, 7, :left_out)
    certify(admin, id)
    expect sent_walk(ana, "{santiago} 6, Negreira 7") fails e
      and e.message.contains("Certificate no. 1")
    onward = sent_walk(ana, "Fisterra 7, Muxía 8")
    expect granted(admin, onward) == (27.8, extent("Fisterra", 7, "Muxía", 8))
  })
}

test "a walk sets out from where the train arrived" {
  play_on_the_camino(admin => {
    id = sent_walk(
      joined("ana"),
      "Pamplona 1, Sarria 2, Portomarín 3, Palas de Rei 4, Arzúa 5, O Pedrouzo 6, {santiago} 7",
    )
    rule_on(admin, id, 2, :left_out)
    expect granted(admin, id) == (114.2, extent("Sarria", 2, santiago, 7))
  })
}

const across_the_meseta = """
  Belorado 1, San Juan de Ortega 2, Burgos 3, León 4, San Martín del Camino 5, Astorga 6
  """

test "a day that's left out in the middle moves neither end, and makes a break" {
  play_on_the_camino(admin => {
    ana = joined("ana")
    id = sent_walk(ana, across_the_meseta)
    rule_on(admin, id, 4, :left_out)
    expect granted(admin, id) == (98.0, extent("Belorado", 1, "Astorga", 6))
    expect sheet_for(ana, id).certificate?.breaks == [Break { from: "Burgos", to: "León" }]
  })
}

test "a jump with no path isn't walked, even on a day that's counted" {
  play_on_the_camino(admin => {
    add_towns(admin, ["Madrid"])
    id = sent_walk(joined("ana"), "Madrid 1, Sarria 2, Portomarín 3")
    rule_on(admin, id, 2, :counted)
    expect granted(admin, id) == (22.2, extent("Sarria", 2, "Portomarín", 3))
  })
}

test "days of rest before and after aren't part of the walk" {
  play_on_the_camino(admin => {
    id = sent_walk(joined("ana"), "Sarria 1, Sarria 2, Portomarín 3, Portomarín 4")
    expect granted(admin, id) == (22.2, extent("Sarria", 2, "Portomarín", 3))
  })
}

test "the leg back is walked, though it isn't credited again" {
  play_on_the_camino(admin => {
    id = sent_walk(joined("ana"), "{santiago} 1, Negreira 2, {santiago} 3")
    expect granted(admin, id) == (20.6, extent(santiago, 1, santiago, 3))
  })
}

test "with nothing walked, the first and last stamps are shown" {
  play_on_the_camino(admin => {
    ana = joined("ana")
    id = sent_walk(ana, "{santiago} 1, {santiago} 2, Fisterra 3")
    rule_on(admin, id, 3, :left_out)
    expect sheet_for(ana, id).summary.extent == extent(santiago, 1, "Fisterra", 3)
    expect certify(admin, id) fails e and e.message == "None of this walk can be credited."
  })
}

fn stamped(db: State, written: Str) -> Credential {
  stamps = stamps_in(written, name => db.towns_named(name).first() else panic("there's no {name}"))
  Credential { title: "May", stamps }
}

// Saved data has such certificates, though no new one would be granted.
test "a certificate that runs to its last stamp keeps its words and its dates" {
  var db = State {}
  main_caminos.add_to(edit db)
  var credential = stamped(db, bus_to_fisterra)
  credential.rulings.push(ruled(credential.walk(db.network(), db.duplicates).days[6], :left_out))
  certificate = Certificate {
    number: 1,
    walker: "Ana",
    extent: extent("Sarria", 1, "Fisterra", 7),
    distance: 114.2,
    by: "Vera",
    at: Moment.epoch(),
  }

  grant = Grant { certificate, walk: credential.walk(db.network(), db.duplicates) }
  earlier = Found { id: "earlier", owner: "ana", credential: credential.certified(grant) }
  sheet = sheet_of(db, db.network(), earlier)
  expect sheet.certificate == certificate and sheet.summary.extent == certificate.extent

  onward = Found { id: "onward", owner: "ana", credential: stamped(db, "Fisterra 7, Muxía 8") }
  expect overlap(sheet_of(db, db.network(), onward), [earlier]) is some(reason)
    and reason.contains("Certificate no. 1")
}

// Builds from before rides saved no marks and no breaks, so both are read as their defaults.
test "a certificate from before breaks were recorded shows none, though the same walk now has one" {
  var db = State {}
  main_caminos.add_to(edit db)
  var credential = stamped(db, across_the_meseta)
  credential.rulings.push(ruled(credential.walk(db.network(), db.duplicates).days[3], :left_out))
  waiting = sheet_of(db, db.network(), Found { id: "waiting", owner: "bo", credential })
  expect waiting.breaks == [Break { from: "Burgos", to: "León" }]

  certificate = Certificate {
    number: 1,
    walker: "Ana",
    extent: extent("Belorado", 1, "Astorga", 6),
    distance: 98,
    by: "Vera",
    at: Moment.epoch(),
  }

  grant = Grant { certificate, walk: waiting.walk }
  earlier = Found { id: "earlier", owner: "ana", credential: credential.certified(grant) }
  sheet = sheet_of(db, db.network(), earlier)
  expect sheet.certificate == certificate and sheet.breaks.is_empty()
}

// ## Any walk

// Towns 1 to 4 lie along one road, 30 km apart, and nothing leads to town 5.
type TownNumber = Int where 1 <= it <= 5
type DayOfMay = Int where 1 <= it <= 6

fn five_towns() -> State {
  var db = State {}
  for town in 1..=5 { _ = db.add_town(Town { name: "{town}" }) }
  for town in 1..4 { db.paths.insert((town, town + 1), Path { length: 30 }) }
  db
}

// Works from the stamps alone, with no legs or routes.
fn expected_extent(stamps: [(TownNumber, DayOfMay)], left_out: [DayOfMay]) -> Extent? {
  in_order = stamps.sorted_by(stamp => stamp.1)
  var start: Int? = none, end: Int? = none
  for i in 1..in_order.size {
    (from, to) = (in_order[i - 1], in_order[i])
    if from.0 == to.0 or from.0 == 5 or to.0 == 5 or left_out.has(to.1) { continue }
    if start is none { start = some(i - 1) }
    end = some(i)
  }

  if in_order.is_empty() { return none }
  (first, last) = (in_order[start else 0], in_order[end else (in_order.size - 1)])
  extent("{first.0}", first.1, "{last.0}", last.1)
}

test "any walk is shown from where the walking began to where it ended" (
  stamps: List<(TownNumber, DayOfMay)>,
  left_out: List<DayOfMay>,
) {
  db = five_towns()
  var credential = Credential { title: "May" }
  for id, (town, day) in stamps { credential.stamps.push(Stamp { id, town, date: may(day) }) }
  credential.rulings = credential.walk(db.network(), db.duplicates).days.map(day => {
    ruled(day, if left_out.any(it => may(it) == day.date) { :left_out } else { :counted })
  })

  sheet = sheet_of(db, db.network(), Found { id: "may", owner: "ana", credential })
  expect sheet.summary.extent == expected_extent(stamps, left_out)

  // A credited day outside these dates could be certified a second time.
  for credit in sheet.walk.credits() {
    expect sheet.summary.extent is some(shown) and shown.first <= credit.date <= shown.last
  }
}
