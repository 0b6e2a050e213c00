// The desk, where volunteers look over the credentials that walkers have sent.
import calls { Seen }
import time { Date }
import server/backend { Now, Staff, Tx }
import ../share/credential { Explanation, Stage }
import ../share/days { Day }
import ../share/testimony { Note, Stay, stays_of }
import ../share/walk { Ruling, Verdict, Walk }
import ./access
import ./certificates { Basis }
import ./credentials { Sheet, Summary, Version }
import ./evidence
import ./notices
import ./refusals
import ./state { Credential, State, database }
import ./visible_text { looks_blank }

export query list(staff: Staff, stage: Stage) -> List<Summary> {
  (db, everyone) = (database.state(), database.members())
  network = db.network()
  access.at_stage(db, everyone, staff, stage)
    .map(found => credentials.sheet_of(db, network, found).summary)
}

// `refusal` says why this volunteer can't decide on it now, and `obstacle` why it can't be
// certified yet.
pub data Review { sheet: Sheet, basis: Basis, refusal: Text?, obstacle: Text? }

export query review(staff: Staff, id: Text) -> Review {
  (db, everyone) = (database.state(), database.members())
  found = access.sent(db, staff, id)
  sheet = credentials.sheet_of(db, db.network(), found)
  Review {
    sheet,
    basis: Basis(sheet),
    obstacle: certificates.obstacle(sheet, access.sent_by(db, staff, found.owner)),
    refusal: access.decision_refusal(everyone, staff.id, found).map(reason => Text(reason)),
  }
}

// All that a ruling on one day depends on.
pub data Case { id: Text, day: Day, stays: List<Stay>, ruling: Ruling? }

export mutation rule(
  staff: Staff,
  edit db: State,
  edit tx: Tx,
  seen: Seen<Case>,
  verdict: Verdict,
  note: Note,
) {
  var found = access.to_decide(db, staff, edit tx, seen.value.id)
  add_ruling(db, edit found, seen, verdict, note, db.name_of(staff.id))
  found.save(edit db)
}

fn add_ruling(
  db: State,
  edit found: access.Found,
  seen: Seen<Case>,
  verdict: Verdict,
  note: Note,
  by: Str,
) {
  claim found.id == old found.id and found.owner == old found.owner
  claim found.credential == Credential { ..old found.credential, rulings: found.credential.rulings }
  claim if succeeds {
    state.are_sound_after(old found.credential.rulings, found.credential.rulings)
  }

  claim every ruling in old found.credential.rulings {
    any later in found.credential.rulings { later.day.date == ruling.day.date }
  }

  claim if succeeds {
    found.credential.rulings.has(Ruling { day: seen.value.day, verdict, note, by })
  }

  check_is_current(db, found, seen)
  case = seen.value
  if not verdict.suits(case.day) {
    fail calls.invalid("Choose which of this day's ways on foot to leave out.")
  }

  if looks_blank(note) { check_needs_no_reason(case, verdict) }
  ruling = Ruling { day: case.day, verdict, note, by }
  found.credential.rulings = replacing(found.credential.rulings, ruling)
}

// A date has one ruling at most.
fn replacing(rulings: [Ruling], latest: Ruling) -> List<Ruling> {
  claim result.has(latest) and result.count(ruling => ruling.day.date == latest.day.date) == 1
  claim every ruling in result { ruling == latest or rulings.has(ruling) }
  claim every ruling in rulings { ruling.day.date == latest.day.date or result.has(ruling) }

  rulings.filter(ruling => ruling.day.date != latest.day.date) + [latest]
}

fn check_is_current(db: State, found: access.Found, seen: Seen<Case>) {
  walk = found.credential.walk(db.network(), db.duplicates)
  case = case_on(found.id, walk, evidence.stays_on(db, found.owner, walk), seen.value.day.date)
    else fail calls.invalid("That day is no longer in doubt.")
  seen.check_unchanged(case)
}

// Only a doubtful day has a case.
fn case_on(id: Str, walk: Walk, walk_stays: [Stay], date: Date) -> Case? {
  claim if result is some(case) { case.day.needs_a_person() and walk.days.has(case.day) }

  day = try walk.days.first_where(it => it.date == date)
  if not day.is_doubtful() { return none }
  Case { id, day, stays: stays_of(day, walk_stays), ruling: walk.ruling_on(day) }
}

fn check_needs_no_reason(case: Case, verdict: Verdict) {
  if verdict is :left_out {
    fail calls.invalid("Tell the walker why this day is left out.", field: "note")
  }

  if verdict is :left_out_in_part(_) {
    fail calls.invalid("Tell the walker why part of this day is left out.", field: "note")
  }

  if case.stays.any(stay => stay.is_disputed()) {
    fail calls.invalid(
      "A keeper has no record of a stay, so say why this day counts.",
      field: "note",
    )
  }
}

export mutation send_back(
  staff: Staff,
  edit db: State,
  edit tx: Tx,
  now: Now,
  seen: Seen<Version>,
  explanation: Explanation,
) {
  if looks_blank(explanation) {
    fail calls.invalid(refusals.explanation, field: "explanation")
  }

  var found = access.to_decide(db, staff, edit tx, seen.value.id)
  seen.check_unchanged(Version(found))
  found.credential.record(:sent_back(explanation), db.name_of(staff.id), now)
  found.save(edit db)
  notices.tell_sent_back(edit tx, found.owner, found.id)
}
