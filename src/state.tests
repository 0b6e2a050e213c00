// These tests break each rule on purpose. The mutations never do, so nothing else would notice if
// one were weakened.
import ../share/geography { Km, Length }
import ./helpers/samples { days_from, may, network_of, ruled }

fn sample_state() -> State {
  var sample = State { certificates_granted: 1 }
  sample.names.insert("ana", "Ana")
  sample.names.insert("vera", "Vera")
  sample.towns.insert(1, Town { name: "Sarria" })
  sample.towns.insert(2, Town { name: "Portomarín" })
  sample.towns.insert(3, Town { name: "Melide" })
  sample.paths.insert((1, 2), Path { length: 22.2 })
  sample.keepers.insert(("kike", 1), Post { hostel: "Casa" })
  sample.answers.insert(("ana", 1, may(1), "kike"), Answer {
    hostel: "Casa",
    reply: :no_record,
    note: "",
  })

  for stage in Stage.all {
    sample.credentials.insert(stage.name, Private("ana", sample_credential(stage)))
  }

  sample
}

// Ana has a credential at each stage, with that stage's name for its id.
fn sample_credential(stage: Stage) -> Credential {
  if stage is not :certified {
    return Credential { title: "Spring", stamps: stamps_on(1, 2), stage }
  }

  var credential = Credential { title: "Last year", stamps: stamps_on(10, 11) }
  certify(edit credential, 22.2, number: 1)
  credential
}

fn stamps_on(first: Int, last: Int) -> List<Stamp> {
  [Stamp { id: 1, town: 1, date: may(first) }, Stamp { id: 2, town: 2, date: may(last) }]
}

// Grants a certificate without any of the mutation's checks.
fn certify(edit credential: Credential, distance: Km, path_length: Length = 22.2, number: Int = 2) {
  (first, last) = (credential.stamps[0].date, credential.stamps[1].date)
  extent = Extent { from: "Sarria", to: "Portomarín", first, last }
  certificate = Certificate {
    number,
    walker: "Ana",
    extent,
    distance,
    by: "Vera",
    at: Moment.epoch(),
  }

  walk = credential.walk(network_of([(1, 2, path_length)]), store.Table())
  credential = credential.certified(Grant { certificate, walk })
}

fn may_change(user_id: Str, stage: Stage, make_edit: fn(edit Credential)) -> Bool {
  var credential = sample_credential(stage)
  make_edit(edit credential)
  is_allowed(user_id, db => db.credentials.put(stage.name, Private("ana", credential)))
}

fn is_allowed(user_id: Str, make_edit: fn(edit State)) -> Bool {
  broken_rule(user_id, make_edit) == ""
}

// Names the first rule that this edit breaks, or else is empty. Vera is a volunteer, and the rest
// are walkers unless they say otherwise.
fn broken_rule(user_id: Str, before: State = sample_state(), make_edit: fn(edit State)) -> Text {
  role: Role = if user_id is "vera" | "ana as a volunteer" { :volunteer } else { :walker }
  var after = copy before, tx = saved_state.fake_tx(user_id.cut(' ').0, Moment.epoch(), role.rank())
  make_edit(edit after)
  saved_state.run_rules(before, after, edit tx)
  tx.broken_rule?.text() else ""
}

test "only a volunteer changes a name, or sets someone else's" {
  expect is_allowed(each("bo", "vera"), db => db.names.put("bo", "Bo"))
  expect not is_allowed("ana", db => db.names.put("bo", "Bo"))
  expect is_allowed("vera", db => db.names.put("ana", "Anna"))
  expect not is_allowed(each("ana", "bo"), db => db.names.put("ana", "Anna"))
  expect not is_allowed("ana", db => db.names.remove("ana"))
}

test "only a volunteer changes the towns, paths and keepers" {
  expect is_allowed("vera", db => db.towns.put(1, Town { name: "Samos" }))
  expect not is_allowed("ana", db => db.towns.put(each(1, 9), Town { name: "Samos" }))
  expect is_allowed("vera", db => db.paths.remove((1, 2)))
  expect not is_allowed("ana", db => db.paths.remove((1, 2)))
  expect is_allowed("vera", db => db.keepers.put(("kike", 2), Post { hostel: "Casa" }))
  expect not is_allowed("kike", db => db.keepers.put(("kike", 2), Post { hostel: "Casa" }))
}

test "only a volunteer merges towns" {
  user = each("vera", "ana", "kike")
  expect is_allowed(user, db => db.duplicates.put(3, 2)) == (user == "vera")
}

test "a path joins two towns, and is saved once" {
  expect is_allowed("vera", db => db.paths.put((2, 3), Path { length: 5 }))
  expect not is_allowed("vera", db => db.paths.put(each((2, 1), (2, 2), (2, 9)), Path {
    length: 5,
  }))
}

test "a town's new name can be seen, and is no other's" {
  name: geography.TownName = each("Sarria", "sárria", "Sar\u{200b}ria", "\u{200e}")
  expect not is_allowed("vera", db => db.towns.put(each(2, 9), Town { name }))

  var before = sample_state()
  before.towns.insert(9, Town { name })
  placed = Town { name, latitude: 42.8, longitude: -7.5 }
  expect broken_rule("vera", before: before, db => db.towns.put(9, placed)) == ""
  expect broken_rule("vera", before: before, db => db.towns.put(each(1, 9), Town { name: "Samos" }))
    == ""
}

test "a duplicate gets no new path or name, and only its kept town can take the name it has" {
  var before = sample_state()
  before.duplicates.put(3, 2)
  expect broken_rule("vera", before: before, db => db.paths.put((1, 3), Path { length: 5 }))
    == "a path joins two towns, and is saved once"

  name_rule = "a town's new name can be seen, and is no other's"
  expect broken_rule("vera", before: before, db => db.towns.put(3, Town { name: "Samos" }))
    == name_rule
  expect broken_rule("vera", before: before, db => db.towns.put(1, Town { name: "Melide" }))
    == name_rule
  expect broken_rule("vera", before: before, db => db.towns.put(2, Town { name: "Melide" })) == ""
}

test "a town is never removed" { expect not is_allowed("vera", db => db.towns.remove(3)) }

test "a credential never changes hands" {
  stolen = Private("bo", sample_credential(:draft))
  expect not is_allowed(each("ana", "bo"), db => db.credentials.put("draft", stolen))
}

test "only its walker changes a credential's stamps, and only while they have it" {
  expect may_change("ana", each(:draft, :returned), it => it.stamps.clear())
  expect not may_change("ana", each(:at_desk, :certified), it => it.stamps.clear())
  expect not may_change(each("bo", "vera"), :draft, it => it.stamps.clear())
  expect not is_allowed("bo", db => db.credentials.remove("draft"))
  expect not is_allowed(
    "bo",
    db => db.credentials.put("new", Private("ana", sample_credential(:draft))),
  )
}

test "only its walker marks a stamp, and only while they have it" {
  (user, stage) = (each("ana", "bo", "vera"), each(Stage.draft, :returned, :at_desk, :certified))
  expect may_change(user, stage, it => { it.stamps[1].is_by_ride = true })
    == (user == "ana" and stage.is_editable)
}

fn may_record(user_id: Str, stage: Stage, kind: EventKind) -> Bool {
  may_change(user_id, stage, it => it.record(kind, "Someone", Moment.epoch()))
}

test "only its walker sends a credential, and only another volunteer decides on it" {
  expect may_record("ana", each(:draft, :returned), :sent)
    and may_record("ana", :at_desk, :taken_back)
  expect not may_record("vera", :draft, :sent) and not may_record("vera", :at_desk, :taken_back)
  expect may_record("vera", :at_desk, :sent_back("Why?"))
  expect not may_record("vera", :draft, :sent_back("Why?"))
  expect not may_record(each("bo", "ana as a volunteer"), :at_desk, :sent_back("Why?"))
}

// Ana and Bo each have this many stamps at the desk, and her draft has two.
fn is_allowed_with(waiting: Int, make_edit: fn(edit State)) -> Bool {
  var before = sample_state(), at_desk = sample_credential(:at_desk)
  at_desk.stamps = List.filled(waiting, at_desk.stamps[0])
  before.credentials.put("at_desk", Private("ana", at_desk))
  before.credentials.insert("another's", Private("bo", at_desk))
  broken_rule("ana", before: before, make_edit) == ""
}

test "a walker has only so many stamps waiting at the desk" {
  sent = Private("ana", sample_credential(:at_desk))
  expect is_allowed_with(998, db => db.credentials.put("draft", sent))
  expect not is_allowed_with(999, db => db.credentials.put("draft", sent))

  // Someone who sent more before there was a limit can still take it back.
  var taken_back = sample_credential(:draft)
  taken_back.stamps = List.filled(1_200, taken_back.stamps[0])
  expect is_allowed_with(1_200, db => db.credentials.put("at_desk", Private("ana", taken_back)))
}

test "a credential is never sent back without an explanation" {
  expect not may_change("vera", :at_desk, it => { it.stage = :returned })
  expect not may_record("vera", :at_desk, :sent_back("\u{200e}"))
}

test "a keeper answers only for others' stays in their own town" {
  (answer, date) = (Answer { hostel: "Casa", reply: :vouched, note: "" }, may(2))
  expect is_allowed("kike", db => db.answers.put(("ana", 1, date, "kike"), answer))
  expect not is_allowed("kike", db => db.answers.put(("ana", 2, date, "kike"), answer))
  expect not is_allowed("kike", db => db.answers.put(("kike", 1, date, "kike"), answer))
  expect not is_allowed(each("ana", "vera"), db => db.answers.put(("ana", 1, date, "kike"), answer))
  expect not is_allowed(each("ana", "kike"), db => db.answers.remove(("ana", 1, may(1), "kike")))
}

// Kike has no record of Ana in town 1 on the 1st.
const denial = Answer { hostel: "Casa", reply: :no_record, note: "" }

// Names the rule that's broken by merging town 1 into town 3, and then making this edit.
fn merging(before: State = sample_state(), make_edit: fn(edit State)) -> Text {
  broken_rule("vera", before: before, db => {
    db.duplicates.put(1, 3)
    db.paths.remove((1, 2))
    db.answers.put(("ana", 3, may(1), "kike"), denial)
    make_edit(edit db)
  })
}

test "after a merge, no path leads to the duplicate" {
  expect merging(db => db.paths.put((1, 2), Path { length: each(22.2, 5) }))
    == "after a merge, no path leads to the duplicate"
  expect broken_rule("vera", db => db.duplicates.put(2, 3))
    == "after a merge, no path leads to the duplicate"
}

test "a merge never loses a keeper's denial" {
  (rule, vouched) = ("a merge never loses a keeper's denial", Answer { ..denial, reply: :vouched })
  key: AnswerKey = ("ana", 3, may(1), "kike")
  expect merging(db => db.answers.remove(key)) == rule
  expect merging(db => db.answers.put(key, vouched)) == rule

  // This one is the kept town's own.
  var before = sample_state()
  before.answers.put(in_town(key, 1), vouched)
  before.answers.put(key, denial)
  expect merging(before: before, _ => {}) == ""
  expect merging(before: before, db => db.answers.put(key, vouched)) == rule
}

test "a merge is never undone, and a duplicate takes no part in another" {
  rule = "a merge is never undone, and a duplicate takes no part in another"
  var before = sample_state()
  before.towns.insert(4, Town { name: "Mellid" })
  before.duplicates.put(4, 1)
  expect merging(before: before, db => db.duplicates.put(4, 3)) == ""
  expect merging(before: before, _ => {}) == rule
  expect broken_rule("vera", before: before, db => db.duplicates.remove(4)) == rule
  for (duplicate, kept) in [(4, 2), (3, 4), (3, 3)] {
    expect broken_rule("vera", before: before, db => db.duplicates.put(duplicate, kept)) == rule
  }
}

test "a merge only passes on the answers that were given in its duplicate" {
  rule = "a keeper answers only for others' stays in their own town"
  expect merging(_ => {}) == ""
  for key in [
    ("bo", 3, 1, "kike"), ("ana", 2, 1, "kike"), ("ana", 3, 2, "kike"), ("ana", 3, 1, "pia"),
  ] {
    expect merging(db => db.answers.put((key.0, key.1, may(key.2), key.3), denial)) == rule
  }

  key: AnswerKey = ("ana", 3, may(1), "kike")
  expect merging(db => db.answers.put(key, Answer { ..denial, note: "Forged." })) == rule

  var merged_before = sample_state()
  merged_before.duplicates.put(1, 3)
  expect broken_rule("vera", before: merged_before, db => db.answers.put(key, denial)) == rule
}

test "only another volunteer rules on a day, and only at the desk" {
  ruling = ruled(days_from([(1, 1), (5, 2)])[1], :counted)
  expect may_change("vera", :at_desk, it => it.rulings.push(ruling))
  expect not may_change("vera", :returned, it => it.rulings.push(ruling))
  expect not may_change(
    each("ana", "kike", "ana as a volunteer"),
    each(:draft, :at_desk),
    it => it.rulings.push(ruling),
  )
  forged = Private("ana", Credential { title: "Forged", rulings: [ruling] })
  expect not is_allowed("ana", db => db.credentials.put("new", forged))
}

fn may_rule(rulings: List<Ruling>) -> Bool {
  may_change("vera", :at_desk, it => { it.rulings = rulings })
}

test "a ruling is on a doubtful day, is its date's only one, and has a reason if it leaves it out" {
  [_, fast, ordinary] = days_from([(1, 1), (5, 2), (6, 3)]) else panic("there are three dates")
  left_out = Ruling { ..ruled(fast, :left_out), note: "By bus." }
  expect may_rule([left_out]) and may_rule([ruled(fast, :counted)])
  expect not may_rule([Ruling { ..left_out, day: ordinary }])
  expect not may_rule([Ruling { ..left_out, note: each("", " ", "\u{200e}") }])
  expect not may_rule([ruled(fast, :counted), left_out])
}

test "a ruling stays until its date is ruled on anew" {
  [_, there, back] = days_from([(1, 1), (5, 2), (1, 3)]) else panic("there are three dates")
  left_out = Ruling { ..ruled(there, :left_out), note: "By bus." }
  waiting = Credential { ..sample_credential(:at_desk), rulings: [left_out] }
  var before = sample_state()
  before.credentials.put("at_desk", Private("ana", waiting))

  (rulings, broken): (List<Ruling>, Str) = each(
    ([ruled(there, :counted)], ""),
    ([left_out, ruled(back, :counted)], ""),
    ([ruled(back, :counted)], "a ruling stays until its date is ruled on anew"),
    ([], "a ruling stays until its date is ruled on anew"),
  )
  changed = Private("ana", Credential { ..waiting, rulings })
  expect broken_rule("vera", before: before, db => db.credentials.put("at_desk", changed)) == broken
}

// The day has a leg on foot, a rest, a ride, and another leg on foot.
fn may_leave_out(legs: List<Int>, note: Str) -> Bool {
  day = copy days_from([(1, 1), (5, 2), (5, 2), (2, 2), (3, 2)], marked: [3])[1]
  may_rule([Ruling { ..ruled(day, :left_out_in_part(legs)), note }])
}

test may_leave_out {
  [0], "By bus."    => true
  [3, 0], "By bus." => true
  [0], "\u{200e}"   => false
  [], "By bus."     => false
  [1], "By bus."    => false
  [0, 2], "By bus." => false
  [0, 0], "By bus." => false
  [-1], "By bus."   => false
  [4], "By bus."    => false
}

test "a certified credential never changes" {
  expect not may_change(each("ana", "vera"), :certified, it => { it.title = "Another" })
  expect not is_allowed(each("ana", "vera"), db => db.credentials.remove("certified"))
}

test "a certificate that has been granted gains no break" {
  expect not may_change(each("ana", "vera"), :certified, it => {
    if edit it.grant is some(grant) {
      grant.certificate.breaks.push(Break { from: "Sarria", to: "Melide" })
    }
  })
}

// ## Certificates

// Names the rule that's broken by saving this as Ana's credential at the desk, and counting it.
fn granting(credential: Credential, by: Str = "vera", before: State = sample_state()) -> Text {
  broken_rule(by, before: before, db => {
    db.credentials.put("at_desk", Private("ana", credential))
    db.certificates_granted += 1
  })
}

// Ana's credential at the desk, with a fair certificate that's then edited.
fn certified(make_edit: fn(edit Grant)) -> Credential {
  var credential = sample_credential(:at_desk)
  certify(edit credential, 22.2)
  if edit credential.grant is some(grant) { make_edit(edit grant) }
  credential
}

test "only another volunteer grants a certificate" {
  fair = certified(_ => {})
  expect granting(fair) == ""
  expect granting(fair, by: each("ana", "bo", "ana as a volunteer"))
    == "only its walker sends a credential, and only another volunteer decides on it"
}

test "a certificate is for the distance that its stamps show" {
  rule = "a certificate is for the distance that its stamps show"
  expect granting(certified(it => { it.certificate.distance = each(22.1, 22.3) })) == rule

  var on_another_map = sample_credential(:at_desk)
  certify(edit on_another_map, 30, path_length: 30)
  expect granting(on_another_map) == rule

  // The walk can't have a ruling that the credential doesn't.
  expect granting(certified(it => it.walk.rulings.push(ruled(it.walk.days[0], :counted)))) == rule
}

test "a certificate takes a stamp in a duplicate for one in the kept town" {
  var before = sample_state()
  var credential = certified(_ => {})
  var waiting = sample_credential(:at_desk)
  credential.stamps[1].town = 3
  waiting.stamps[1].town = 3
  before.credentials.put("at_desk", Private("ana", waiting))
  expect granting(credential, before: before)
    == "a certificate is for the distance that its stamps show"
  before.duplicates.put(3, 2)
  expect granting(credential, before: before) == ""
}

test "a certificate names its walker, and who granted it and when" {
  rule = "a certificate names its walker, and who granted it and when"
  expect granting(certified(it => { it.certificate.walker = "Someone Else" })) == rule
  expect granting(certified(it => { it.certificate.by = "Ana" })) == rule
  expect granting(certified(it => { it.certificate.at = Moment.epoch() + 1s })) == rule
}

test "a certificate takes the next number" {
  rule = "a certificate takes the next number"
  expect granting(certified(it => { it.certificate.number = each(0, 1, 3) })) == rule

  uncounted = Private("ana", certified(_ => {}))
  expect broken_rule("vera", db => db.credentials.put("at_desk", uncounted)) == rule
}

const count_rule = "the count of certificates is how many there are"

test "the count of certificates doesn't change without a grant" {
  expect broken_rule(each("ana", "vera"), db => { db.certificates_granted = each(0, 2) })
    == count_rule
}

test "one change can't give two certificates the same number" {
  var before = sample_state(), later = sample_credential(:at_desk)
  later.stamps = stamps_on(20, 21)
  before.credentials.insert("later", Private("ana", later))
  certify(edit later, 22.2)
  broken = broken_rule("vera", before: before, db => {
    db.credentials.put("at_desk", Private("ana", certified(_ => {})))
    db.credentials.put("later", Private("ana", later))
    db.certificates_granted += 1
  })

  expect broken == count_rule
}

// Whether a server would start on certificates with these numbers, and this count of them.
fn may_start(numbers: [Int], count: Int) -> Bool {
  var saved = State { certificates_granted: count }
  saved.credentials.insert("draft", Private("ana", sample_credential(:draft)))
  for i, number in numbers {
    saved.credentials.insert("{i}", Private("{i}", certified(it => {
      it.certificate.number = number
    })))
  }

  saved.is_numbered_in_turn()
}

test may_start {
  [], 0        => true
  [2, 3, 1], 3 => true
  [1, 1], 2    => false
  [1, 3], 2    => false
  [1, 3], 3    => false
  [1, 2], 1    => false
  [], 1        => false
}

// Tries to certify this of a walk from Sarria on the 2nd to Portomarín on the 3rd, which has a day
// of rest at each end.
fn naming(from: Str, first: Int, to: Str, last: Int) -> Text {
  stamps =
    [(1, 1), (1, 2), (2, 3), (2, 4)].map(((town, day)) => Stamp { id: day, town, date: may(day) })

  var before = sample_state(), credential = Credential { title: "Spring", stamps, stage: :at_desk }
  before.credentials.put("at_desk", Private("ana", credential))
  certify(edit credential, 22.2)
  if edit credential.grant is some(grant) {
    grant.certificate.extent = Extent { from, to, first: may(first), last: may(last) }
  }

  granting(credential, before: before)
}

test "a certificate starts and ends where the walking did" {
  rule = "a certificate starts and ends where the walking did"
  expect naming("Sarria", 2, "Portomarín", 3) == ""
  expect naming("Sarria", 1, "Portomarín", 3) == rule
    and naming("Sarria", 2, "Portomarín", 4) == rule
  expect naming("Melide", 2, "Portomarín", 3) == rule and naming("Sarria", 2, "Melide", 3) == rule
}

// Tries to certify these breaks of a walk from Sarria to Portomarín, back by a ride, and there
// again.
fn recording(breaks: [(Str, Str)]) -> Text {
  stamps =
    [1, 2, 3, 4].map(id => Stamp { id, town: 2 - id % 2, date: may(id), is_by_ride: id == 3 })
  var before = sample_state(), credential = Credential { title: "Spring", stamps, stage: :at_desk }
  before.credentials.put("at_desk", Private("ana", credential))
  certify(edit credential, 22.2)
  if edit credential.grant is some(grant) {
    grant.certificate.extent.last = may(4)
    grant.certificate.breaks = breaks.map(((from, to)) => Break { from, to })
  }

  granting(credential, before: before)
}

test "a certificate records just its walk's breaks" {
  rule = "a certificate records just its walk's breaks"
  expect recording([("Portomarín", "Sarria")]) == ""
  expect recording([]) == rule
    and recording([("Portomarín", "Sarria"), ("Portomarín", "Sarria")]) == rule
  expect recording([("Melide", "Sarria")]) == rule and recording([("Portomarín", "Melide")]) == rule
}

// Tries to certify a walk on these dates, along a path of this length.
fn certifying(first: Int, last: Int, length: Length, is_ruled: Bool = false) -> Text {
  var before = sample_state()
  before.paths.put((1, 2), Path { length })
  var credential = Credential { title: "Spring", stamps: stamps_on(first, last), stage: :at_desk }
  if is_ruled {
    credential.rulings.push(
      ruled(credential.walk(before.network(), before.duplicates).days[1], :counted)
    )
  }

  before.credentials.put("at_desk", Private("ana", credential))
  certify(edit credential, length, path_length: length)
  granting(credential, before: before)
}

test "no certificate is granted until every doubtful day has been ruled on" {
  expect certifying(1, 2, 45, is_ruled: true) == ""
  expect certifying(1, 2, 45)
    == "no certificate is granted until every doubtful day has been ruled on"
}

test "nobody gets two certificates for the same day" {
  rule = "nobody gets two certificates for the same day"
  expect certifying(8, 9, 20) == "" and certifying(12, 13, 20) == ""
  expect certifying(9, each(10, 12), 20) == rule and certifying(11, 12, 20) == rule
}

test "one change can't certify the same days twice" {
  var before = sample_state(), twin = sample_credential(:at_desk)
  before.credentials.insert("twin", Private("ana", twin))
  certify(edit twin, 22.2, number: each(2, 3))
  expect broken_rule("vera", before: before, db => {
    db.credentials.put("at_desk", Private("ana", certified(_ => {})))
    db.credentials.put("twin", Private("ana", twin))
    db.certificates_granted += each(1, 2)
  }) is "a certificate takes the next number" | "the count of certificates is how many there are"
}

// ## Disabled walkers

// Names the rule that Vera breaks by making this edit to a new member's waiting walk.
fn deciding(is_walker_disabled: Bool, make_edit: fn(edit Credential)) -> Text {
  var tx = saved_state.fake_tx("vera", Moment.epoch(), Role.volunteer.rank())
  id = members.add_account(edit tx, "di@example.com", members.no_password(), database).id
  if is_walker_disabled {
    members.disable(edit tx, id, members.allowed_by_app(), database)
  }

  var before = sample_state(), credential = sample_credential(:at_desk)
  before.names.insert(id, "Ana")
  before.credentials.insert("theirs", Private(id, credential))

  var after = copy before
  make_edit(edit credential)
  after.credentials.put("theirs", Private(id, credential))
  if credential.stage is :certified { after.certificates_granted += 1 }
  saved_state.run_rules(before, after, edit tx)
  tx.broken_rule?.text() else ""
}

test "the desk decides nothing for a disabled walker" {
  is_off = each(false, true)
  broken: Str = if is_off { "the desk decides nothing for a disabled walker" } else { "" }
  expect deciding(is_off, it => certify(edit it, 22.2)) == broken
  expect deciding(is_off, it => it.record(:sent_back("Why?"), "Vera", Moment.epoch())) == broken
  ruling = ruled(days_from([(1, 1), (5, 2)])[1], :counted)
  expect deciding(is_off, it => it.rulings.push(ruling)) == broken
}
