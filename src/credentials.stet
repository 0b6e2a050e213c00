// A walker's credentials. Each is the record of one pilgrimage.
import calls { Edit, Seen }
import server/backend { Now, Tx, User }
import server/private_rows { Private }
import ../share/certificate { Break, Certificate, Extent }
import ../share/credential { Event, Stage, Stamp, Title }
import ../share/days { Visit }
import ../share/geography { Km }
import ../share/testimony { Stay }
import ../share/walk { Walk }
import ./access
import ./ask_keepers
import ./evidence
import ./network { Network }
import ./state { Credential, State, most_stamps_waiting }

// These are far more than anyone needs, and keep one account from filling the server.
const most_credentials = 50
const most_sendings = 20

// Which credential someone acted on, and how far along it was when they saw it.
pub data Version { id: Text, revision: Int }

pub fn Version.new(found: access.Found) -> Version {
  Version { id: found.id, revision: found.credential.revision }
}

// A credential as it's listed. `extent` is none until it has a stamp, and `since` is when it
// reached its stage.
pub data Summary {
  key id: Text,
  title: Title,
  walker: Text,
  stage: Stage,
  since: Moment?,
  version: Version,
  extent: Extent?,
  distance: Km,
  open_days: Int,
  unanswered: Int,
}

// A credential in full.
pub data Sheet {
  summary: Summary,
  stamps: List<Stamp>,
  walk: Walk,
  breaks: List<Break>,
  stays: List<Stay>,
  history: List<Event>,
  certificate: Certificate?,
}

// Gives the newest first.
export query mine(user: User, db: State) -> List<Summary> {
  network = db.network()
  access.own_credentials(db, user).reversed().map(found => sheet_of(db, network, found).summary)
}

export query sheet(user: User, db: State, id: Text) -> Sheet {
  sheet_of(db, db.network(), access.own(db, user, id))
}

pub fn sheet_of(db: State, network: Network, found: access.Found) -> Sheet {
  credential = found.credential
  walk = credential.walk(network, db.duplicates)
  stays = evidence.stays_on(db, found.owner, walk)
  summary = Summary {
    id: found.id,
    title: credential.title,
    walker: db.name_of(found.owner),
    stage: credential.stage,
    since: credential.history.last()?.at,
    version: Version(found),
    extent: extent_of(db, credential, walk),
    distance: walk.distance(),
    open_days: walk.open_days().size,
    unanswered: if credential.stage is :at_desk {
      stays.count(stay => stay.is_unanswered())
    } else {
      0
    },
  }

  Sheet {
    summary,
    stamps: credential.shown_stamps(db.duplicates),
    walk,
    breaks: breaks_of(db, credential, walk),
    stays,
    history: credential.history,
    certificate: credential.grant?.certificate,
  }
}

// A certified walk is shown in its certificate's words, which are final.
fn extent_of(db: State, credential: Credential, walk: Walk) -> Extent? {
  claim if credential.grant is none and walk.walked_ends() is some((start, end)) {
    result is some(extent)
      and db.towns.row(start.town)?.name == extent.from
      and db.towns.row(end.town)?.name == extent.to
      and (extent.first, extent.last) == (start.date, end.date)
  }

  if credential.grant is some(grant) { return grant.certificate.extent }
  (start, end) =
    walk.walked_ends() else ((try walk.days.first()).start(), (try walk.days.last()).end())
  Extent {
    from: db.town_name(start.town),
    to: db.town_name(end.town),
    first: start.date,
    last: end.date,
  }
}

// So are its breaks.
fn breaks_of(db: State, credential: Credential, walk: Walk) -> List<Break> {
  claim if credential.grant is some(grant) {
    result == grant.certificate.breaks
  } else {
    state.are_breaks_of(result, walk, db.towns)
  }

  if credential.grant is some(grant) { return grant.certificate.breaks }
  walk.breaks().map(((from, to)) => Break { from: db.town_name(from), to: db.town_name(to) })
}

// Says so if a certificate for one of the walker's other credentials covers any of these dates.
pub fn overlap(sheet: Sheet, others: [access.Found]) -> Text? {
  claim if sheet.summary.extent is some(dates) {
    (result is none) == (every other in others {
      if other.credential.grant is some(grant) { not grant.certificate.extent.shares_a_date(dates) }
    })
  }

  extent = try sheet.summary.extent
  granted = others.filter_map(other => other.credential.grant?.certificate)
  clash = try granted.first_where(certificate => certificate.extent.shares_a_date(extent))
  "Certificate no. {clash.number} already covers some of these dates, and no day is certified twice."
}

export mutation start(user: User, edit db: State, edit tx: Tx, title: Title) -> Text {
  if db.credentials.count_by(it => it.owner, user.id) >= most_credentials {
    fail calls.invalid("You have {most_credentials} walks already. Delete one that you don't need.")
  }

  id = tx.new_id()
  db.credentials.insert(id, Private(user.id, Credential { title }))
  id
}

export mutation rename(user: User, edit db: State, id: Text, title: Edit<Title>) -> Title {
  var found = access.editable(db, user, id)
  found.credential.title = title.over(found.credential.title)
  found.save(edit db)
  found.credential.title
}

export mutation delete(user: User, edit db: State, seen: Seen<Version>) {
  found = access.editable(db, user, seen.value.id)
  seen.check_unchanged(Version(found))
  db.credentials.remove(found.id)
}

export mutation send(user: User, edit db: State, edit tx: Tx, now: Now, seen: Seen<Version>) {
  var found = access.editable(db, user, seen.value.id)
  in_doubt = hand_in(db, user, now, edit found, seen)
  found.save(edit db)
  ask_keepers.about_sent_walk(db, edit tx, user.id, in_doubt)
}

// Returns the stays that are in doubt.
fn hand_in(
  db: State,
  user: User,
  now: Moment,
  edit found: access.Found,
  seen: Seen<Version>,
) -> List<Visit> {
  claim found.id == old found.id and found.owner == old found.owner
  claim found.credential.stamps == old found.credential.stamps
  claim found.credential.rulings == old found.credential.rulings
  claim if succeeds {
    found.credential.stage is :at_desk and found.credential.grant is none
  }

  seen.check_unchanged(Version(found))
  sheet = sheet_of(db, db.network(), found)
  check_can_send(sheet, access.own_credentials(db, user))
  found.credential.record(:sent, db.name_of(user.id), now)
  sheet.walk.doubtful_stays()
}

fn check_can_send(sheet: Sheet, others: [access.Found]) {
  if Set.of(sheet.stamps.map(stamp => stamp.town)).size < 2 {
    fail calls.invalid("Add stamps from at least two towns first.")
  }

  if not sheet.walk.days.any(day => day.legs.any(leg => leg.is_on_foot())) {
    fail calls.invalid(
      "All of this walk is marked as a ride, and only what's done on foot is certified."
    )
  }

  if sheet.history.count(event => event.kind is :sent) >= most_sendings {
    fail calls.invalid("This walk has been sent {most_sendings} times, which is the most allowed.")
  }

  if overlap(sheet, others) is some(reason) { fail calls.invalid(reason) }
  waiting = others.filter(other => other.credential.stage is :at_desk)
  if waiting.sum(other => other.credential.stamps.size) + sheet.stamps.size > most_stamps_waiting {
    fail calls.invalid(
      "You can have {most_stamps_waiting.with_commas()} stamps at the desk at once. Send this walk once it has answered your others."
    )
  }
}

export mutation take_back(user: User, edit db: State, now: Now, id: Text) {
  var found = access.own(db, user, id)
  if found.credential.stage is not :at_desk {
    fail calls.invalid("This walk is no longer waiting at the desk.")
  }

  found.credential.record(:taken_back, db.name_of(user.id), now)
  found.save(edit db)
}
