// What keepers and volunteers make of a walk that has been sent.
import calls { Seen }
import server/scenarios { TestClient }
import ../../share/certificate { Extent }
import ../../share/geography { Km }
import ../../share/testimony { Note, stays_of }
import ../../share/walk { Verdict }
import ../access { Question }
import ../certificates { Basis }
import ../desk { Case }
import ../vouching
import ./samples { may }

pub fn first_question(keeper: TestClient) -> Question {
  copy keeper.send(Server.vouching.requests())[0].question
}

// What the page would send with a ruling on this day of May.
pub fn case_for(volunteer: TestClient, id: Str, day_of_may: Int) -> Seen<Case> {
  sheet = volunteer.send(Server.desk.review(id)).sheet
  day = sheet.walk.days.first_where(it => it.date == may(day_of_may) and it.is_doubtful())
    else panic("that day is in no doubt")
  Seen.of(Case { id, day, stays: stays_of(day, sheet.stays), ruling: sheet.walk.ruling_on(day) })
}

pub fn rule_on(
  volunteer: TestClient,
  id: Str,
  day_of_may: Int,
  verdict: Verdict,
  reason: Note = "I asked.",
) {
  volunteer.send(Server.desk.rule(case_for(volunteer, id, day_of_may), verdict, reason))
}

// What the page would send with a grant.
pub fn basis(volunteer: TestClient, id: Str) -> Seen<Basis> {
  Seen.of(volunteer.send(Server.desk.review(id)).basis)
}

pub fn certify(volunteer: TestClient, id: Str) {
  volunteer.send(Server.certificates.grant(basis(volunteer, id)))
}

// Grants the certificate, which has to say what the desk showed both before and after.
pub fn granted(volunteer: TestClient, id: Str) -> (Km, Extent) {
  before = copy volunteer.send(Server.desk.review(id)).sheet.summary.extent
  certify(volunteer, id)
  sheet = volunteer.send(Server.desk.review(id)).sheet
  certificate = sheet.certificate else panic("it was just granted")
  expect before == certificate.extent and sheet.summary.extent == certificate.extent
  (certificate.distance, certificate.extent)
}
