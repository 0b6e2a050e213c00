// Granting a certificate, which is final.
import calls { Seen }
import time { Date }
import server/backend { Staff, Tx }
import ../share/certificate { Break, Certificate, Extent }
import ../share/geography { Km }
import ../share/testimony { Stay }
import ./access
import ./credentials { Sheet, Summary, Version }
import ./duplicates { in_kept_towns }
import ./notices
import ./state { Grant, State }

// All that the decision depends on. What follows the version is here since it can change with no
// change to the credential. Lapsed rulings go by their dates, since whole ones could make a grant
// too large to send.
pub data Basis {
  version: Version,
  walker: Text,
  distance: Km,
  extent: Extent?,
  breaks: List<Break>,
  stays: List<Stay>,
  lapsed: List<Date>,
}

pub fn Basis.new(sheet: Sheet) -> Basis {
  Summary { version, walker, distance, extent, .. } = sheet.summary
  lapsed = sheet.walk.lapsed_rulings().map(ruling => ruling.day.date)
  Basis { version, walker, distance, extent, breaks: sheet.breaks, stays: sheet.stays, lapsed }
}

// Says what stands between this walk and its certificate. `others` are the same walker's.
pub fn obstacle(sheet: Sheet, others: [access.Found]) -> Text? {
  claim if result is none {
    sheet.walk.has_been_reviewed() and sheet.summary.distance != 0
  }

  if not sheet.walk.is_settled() {
    return "Rule on {sheet.walk.open_days().size.with_noun("doubtful day", "doubtful days")} first."
  }

  if sheet.summary.distance == 0 { return "None of this walk can be credited." }
  credentials.overlap(sheet, others)
}

export mutation grant(staff: Staff, edit db: State, edit tx: Tx, seen: Seen<Basis>) {
  var found = access.to_decide(db, staff, edit tx, seen.value.version.id)
  found.credential = found.credential.certified(draw_up(edit db, staff, tx, found, seen))
  found.save(edit db)
  notices.tell_granted(edit tx, found.owner, found.id)
}

// Takes the next number. The rules' proofs go by these claims, and don't read the code.
fn draw_up(edit db: State, staff: Staff, tx: Tx, found: access.Found, seen: Seen<Basis>) -> Grant {
  proved require found.credential.grant is none
  spec stamps = in_kept_towns(found.credential.stamps, old db.duplicates)
  claim if succeeds {
    result.walk.has_been_reviewed()
      and result.is_earned_by(stamps, found.credential.rulings, old db.paths)
      and result.names_walked_ends(old db.towns)
      and state.are_breaks_of(result.certificate.breaks, result.walk, old db.towns)
      and state.are_free(old db.credentials, found.owner, result.certificate.extent)
  }

  claim if succeeds {
    result.certificate.number == db.certificates_granted
      and result.certificate.walker == (db.names.row(found.owner) else "")
      and result.certificate.by == (db.names.row(tx.user_id) else "")
      and result.certificate.at == tx.now
  }

  // It says just what the volunteer saw.
  claim if succeeds {
    result.certificate.walker == seen.value.walker
      and result.certificate.distance == seen.value.distance
      and result.certificate.extent == seen.value.extent
      and result.certificate.breaks == seen.value.breaks
      and found.credential.revision == seen.value.version.revision
  }

  // Whatever a volunteer left out is still left out, or else this one saw that it no longer is.
  claim if succeeds {
    every ruling in found.credential.rulings {
      ruling.verdict is :counted
        or result.walk.days.has(ruling.day)
        or seen.value.lapsed.has(ruling.day.date)
    }
  }

  claim if succeeds {
    identical(db, State { ..old db, certificates_granted: old db.certificates_granted + 1 })
  }

  sheet = credentials.sheet_of(db, db.network(), found)
  seen.check_unchanged(Basis(sheet))
  if obstacle(sheet, access.sent_by(db, staff, found.owner)) is some(reason) {
    fail calls.invalid(reason)
  }

  proof sheet.walk.has_ends_if_it_earns()
  db.certificates_granted += 1
  certificate = Certificate {
    number: db.certificates_granted,
    walker: sheet.summary.walker,
    extent: sheet.summary.extent else panic("a walk with a distance has stamps"),
    breaks: sheet.breaks,
    distance: sheet.summary.distance,
    by: db.name_of(tx.user_id),
    at: tx.now,
  }

  Grant { certificate, walk: sheet.walk }
}
