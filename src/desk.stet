// The desk, where volunteers look over the credentials that walkers have sent.
import calls { Seen }
import server/backend { Now, Staff }
import ../share/credential { Explanation, Stage }
import ./access
import ./credentials { Sheet, Summary, Version }
import ./state { State }

export query list(staff: Staff, db: State, stage: Stage) -> List<Summary> {
  network = db.network()
  access.at_stage(db, staff, stage).map(found => credentials.sheet_of(db, network, found).summary)
}

// `refusal` says why this volunteer can't decide on it now, or is none if they can.
pub data Review { sheet: Sheet, refusal: Text? }

export query review(staff: Staff, db: State, id: Text) -> Review {
  found = access.sent(db, staff, id)
  Review {
    sheet: credentials.sheet_of(db, db.network(), found),
    refusal: access.decision_refusal(staff, found).map(reason => Text(reason)),
  }
}

export mutation send_back(
  staff: Staff,
  edit db: State,
  now: Now,
  seen: Seen<Version>,
  explanation: Explanation,
) {
  var found = access.to_decide(db, staff, seen.value.id)
  seen.check_unchanged(Version(found))
  found.credential.record(:sent_back(explanation), db.name_of(staff.id), now)
  found.save(edit db)
}
