// These tests break each rule on purpose. The mutations never do, so nothing else would notice if
// one were weakened.
import ../share/geography { Km, Length }
import ./network { network_of }
import ./rebuild { days_from, february, ruled }

fn sample_state() -> State {
  var sample = State {}
  sample.towns.insert(1, Town { name: "Sarria" })
  sample.towns.insert(2, Town { name: "Portomarín" })
  sample.towns.insert(3, Town { name: "Melide" })
  sample.paths.insert((1, 2), Path { length: 22.2 })
  sample.keepers.insert(("kike", 1), Post { hostel: "Casa" })
  sample.answers.insert(("ana", 1, february(1), "kike"), Answer {
    hostel: "Casa",
    reply: :no_record,
    note: "",
  })

  for stage in Stage.all {
    sample.credentials.insert(stage.name, Private("ana", sample_credential(stage)))
  }

  sample
}

// Ana has a credential at each stage, with that stage's name for its id.
fn sample_credential(stage: Stage) -> Credential {
  if stage is not :certified {
    return Credential { title: "Spring", stamps: stamps_on(1, 2), stage }
  }

  var credential = Credential { title: "Last year", stamps: stamps_on(10, 11) }
  certify(edit credential, 22.2)
  credential
}

fn stamps_on(first: Int, last: Int) -> List<Stamp> {
  [Stamp { id: 1, town: 1, date: february(first) }, Stamp { id: 2, town: 2, date: february(last) }]
}

// Grants a certificate without any of the mutation's checks.
fn certify(edit credential: Credential, distance: Km, path_length: Length = 22.2) {
  (first, last) = (credential.stamps[0].date, credential.stamps[1].date)
  extent = Extent { from: "Sarria", to: "Portomarín", first, last }
  certificate = Certificate {
    number: 1,
    walker: "Ana",
    extent,
    distance,
    by: "Vera",
    at: Moment.epoch(),
  }

  walk = credential.walk(network_of([(1, 2, path_length)]))
  credential = credential.certified(Grant { certificate, walk })
}

fn may_change(user_id: Str, stage: Stage, make_edit: fn(edit Credential)) -> Bool {
  var credential = sample_credential(stage)
  make_edit(edit credential)
  is_allowed(user_id, db => db.credentials.put(stage.name, Private("ana", credential)))
}

// Returns whether the rules let someone make this edit. Vera is a volunteer, and the rest are
// walkers unless they say otherwise.
fn is_allowed(user_id: Str, before: State = sample_state(), make_edit: fn(edit State)) -> Bool {
  role: Role = if user_id is "vera" | "ana as a volunteer" { :volunteer } else { :walker }
  var after = copy before, tx = saved_state.fake_tx(user_id.cut(' ').0, Moment.epoch(), role.rank())
  make_edit(edit after)
  saved_state.run_rules(before, after, edit tx)
  tx.broken_rule is none
}

test "only a volunteer can set someone else's name" {
  expect is_allowed(each("ana", "vera"), db => db.names.put("ana", "Ana"))
  expect not is_allowed("bo", db => db.names.put("ana", "Ana"))
}

test "only a volunteer changes the towns, paths and keepers" {
  expect is_allowed("vera", db => db.towns.put(1, Town { name: "Samos" }))
  expect not is_allowed("ana", db => db.towns.put(each(1, 9), Town { name: "Samos" }))
  expect is_allowed("vera", db => db.paths.remove((1, 2)))
  expect not is_allowed("ana", db => db.paths.remove((1, 2)))
  expect is_allowed("vera", db => db.keepers.put(("kike", 2), Post { hostel: "Casa" }))
  expect not is_allowed("kike", db => db.keepers.put(("kike", 2), Post { hostel: "Casa" }))
}

test "a path joins two towns, and is saved once" {
  expect is_allowed("vera", db => db.paths.put((2, 3), Path { length: 5 }))
  expect not is_allowed("vera", db => db.paths.put(each((2, 1), (2, 2), (2, 9)), Path {
    length: 5,
  }))
}

test "a town is never removed" { expect not is_allowed("vera", db => db.towns.remove(3)) }

test "a credential never changes hands" {
  stolen = Private("bo", sample_credential(:draft))
  expect not is_allowed(each("ana", "bo"), db => db.credentials.put("draft", stolen))
}

test "only its walker changes a credential's stamps, and only while they have it" {
  expect may_change("ana", each(:draft, :returned), it => it.stamps.clear())
  expect not may_change("ana", each(:at_desk, :certified), it => it.stamps.clear())
  expect not may_change(each("bo", "vera"), :draft, it => it.stamps.clear())
  expect not is_allowed("bo", db => db.credentials.remove("draft"))
  expect not is_allowed(
    "bo",
    db => db.credentials.put("new", Private("ana", sample_credential(:draft))),
  )
}

fn may_record(user_id: Str, stage: Stage, kind: EventKind) -> Bool {
  may_change(user_id, stage, it => it.record(kind, "Someone", Moment.epoch()))
}

test "only its walker sends a credential, and only another volunteer decides on it" {
  expect may_record("ana", each(:draft, :returned), :sent)
    and may_record("ana", :at_desk, :taken_back)
  expect not may_record("vera", :draft, :sent) and not may_record("vera", :at_desk, :taken_back)
  expect may_record("vera", :at_desk, :sent_back("Why?"))
  expect not may_record("vera", :draft, :sent_back("Why?"))
  expect not may_record(each("bo", "ana as a volunteer"), :at_desk, :sent_back("Why?"))
}

test "a credential is never sent back without an explanation" {
  expect not may_change("vera", :at_desk, it => { it.stage = :returned })
}

test "a keeper answers only for others' stays in their own town" {
  (answer, date) = (Answer { hostel: "Casa", reply: :vouched, note: "" }, february(2))
  expect is_allowed("kike", db => db.answers.put(("ana", 1, date, "kike"), answer))
  expect not is_allowed("kike", db => db.answers.put(("ana", 2, date, "kike"), answer))
  expect not is_allowed("kike", db => db.answers.put(("kike", 1, date, "kike"), answer))
  expect not is_allowed(each("ana", "vera"), db => db.answers.put(("ana", 1, date, "kike"), answer))
  expect not is_allowed(
    each("ana", "kike"),
    db => db.answers.remove(("ana", 1, february(1), "kike")),
  )
}

test "only another volunteer rules on a day, and only at the desk" {
  ruling = ruled(days_from([(1, 1)])[0], :counted)
  expect may_change("vera", :at_desk, it => it.rulings.push(ruling))
  expect not may_change("vera", :returned, it => it.rulings.push(ruling))
  expect not may_change(
    each("ana", "kike", "ana as a volunteer"),
    each(:draft, :at_desk),
    it => it.rulings.push(ruling),
  )
  forged = Private("ana", Credential { title: "Forged", rulings: [ruling] })
  expect not is_allowed("ana", db => db.credentials.put("new", forged))
}

test "a certified credential never changes" {
  expect not may_change(each("ana", "vera"), :certified, it => { it.title = "Another" })
  expect not is_allowed(each("ana", "vera"), db => db.credentials.remove("certified"))
}

test "a certificate is for the distance that its stamps show" {
  expect may_change("vera", :at_desk, it => certify(edit it, 22.2))
  expect not may_change(each("ana", "ana as a volunteer"), :at_desk, it => certify(edit it, 22.2))
  expect not may_change("vera", :at_desk, it => certify(edit it, 30))
  expect not may_change("vera", :at_desk, it => certify(edit it, 30, path_length: 30))
}

// Whether Vera may certify this of a walk from Sarria on the 2nd to Portomarín on the 3rd, which
// has a day of rest at each end.
fn may_name(from: Str, first: Int, to: Str, last: Int) -> Bool {
  stamps = [(1, 1), (1, 2), (2, 3), (2, 4)].map(((town, day)) => Stamp {
    id: day,
    town,
    date: february(day),
  })

  var before = sample_state(), credential = Credential { title: "Spring", stamps, stage: :at_desk }
  before.credentials.put("at_desk", Private("ana", credential))
  certify(edit credential, 22.2)
  if edit credential.grant is some(grant) {
    grant.certificate.extent = Extent { from, to, first: february(first), last: february(last) }
  }

  is_allowed(
    "vera",
    before: before,
    db => db.credentials.put("at_desk", Private("ana", credential)),
  )
}

test "a certificate starts and ends where the walking did" {
  expect may_name("Sarria", 2, "Portomarín", 3)
  expect not may_name("Sarria", 1, "Portomarín", 3) and not may_name("Sarria", 2, "Portomarín", 4)
  expect not may_name("Melide", 2, "Portomarín", 3) and not may_name("Sarria", 2, "Melide", 3)
}

// Whether Vera may certify a walk on these dates, along a path of this length.
fn may_certify(first: Int, last: Int, length: Length, is_ruled: Bool = false) -> Bool {
  var before = sample_state()
  before.paths.put((1, 2), Path { length })
  var credential = Credential { title: "Spring", stamps: stamps_on(first, last), stage: :at_desk }
  if is_ruled {
    credential.rulings.push(ruled(credential.walk(before.network()).days[1], :counted))
  }

  before.credentials.put("at_desk", Private("ana", credential))
  certify(edit credential, length, path_length: length)
  is_allowed(
    "vera",
    before: before,
    db => db.credentials.put("at_desk", Private("ana", credential)),
  )
}

test "no certificate is granted until every doubtful day has been ruled on" {
  expect may_certify(1, 2, 45, is_ruled: true) and not may_certify(1, 2, 45)
}

test "nobody gets two certificates for the same day" {
  expect may_certify(8, 9, 20) and may_certify(12, 13, 20)
  expect not may_certify(9, each(10, 12), 20) and not may_certify(11, 12, 20)
}
