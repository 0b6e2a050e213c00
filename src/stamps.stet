// A walker types in the stamps from their paper credential.
import calls
import time { Date }
import tzdata
import server/backend { Now, User }
import ../share/credential { Place, Stamp }
import ../share/geography { TownId, time_zone }
import ./access
import ./atlas
import ./stamp_order { most_stamps }
import ./state { Credential, State }

// This catches a year that was typed with two digits.
const earliest_year = 1950

// A stamp goes last on its date.
export mutation add(
  user: User,
  edit db: State,
  now: Now,
  id: Text,
  town: TownId,
  date: Date,
  place: Place,
  is_by_ride: Bool = false,
) {
  var found = access.editable(db, user, id)

  // Revisions only go up, so no stamp ever gets the id of one that was removed.
  stamp = Stamp { id: found.credential.revision, town, date, place, is_by_ride }
  check_can_add(db, found.credential.stamps, stamp, now)
  if found.credential.stamps.last_where(it => it.date == date) is some(last)
      and db.kept_town(last.town) == db.kept_town(town)
      and last.place == place {
    fail calls.invalid("You've just entered that stamp.")
  }

  found.credential.order.add(edit found.credential.stamps, stamp)
  found.save(edit db)
}

// Says whether a stamp was reached by a ride.
export mutation mark(user: User, edit db: State, id: Text, stamp_id: Int, is_by_ride: Bool) {
  var found = access.editable(db, user, id)
  edit stamps = found.credential.stamps
  at = stamps.find_where(it => it.id == stamp_id) else fail no_such_stamp()
  stamps[at].is_by_ride = is_by_ride
  found.save(edit db)
}

// Returns the stamp as it was saved, for Undo, since the screen may not have had its latest mark.
export mutation remove(user: User, edit db: State, id: Text, stamp_id: Int) -> Stamp? {
  var found = access.editable(db, user, id)
  removed = found.credential.order.remove(edit found.credential.stamps, stamp_id)
  found.save(edit db)
  removed
}

// Undoes a removal. The stamp keeps its id, and goes where it would be if it had stayed.
export mutation put_back(user: User, edit db: State, now: Now, id: Text, stamp: Stamp) {
  var found = access.editable(db, user, id)
  restore(db, edit found.credential, stamp, now)
  found.save(edit db)
}

// This is apart from `put_back` for its claim. The rules' proofs go by that, and don't read the
// code. Without it, they didn't show that Undo leaves the count of certificates alone.
fn restore(db: State, edit credential: Credential, stamp: Stamp, now: Moment) {
  claim credential
    == Credential { ..old credential, stamps: credential.stamps, order: credential.order }

  if not credential.order.can_put_back(stamp.id) { fail undo_refusal(credential, stamp.id) }
  check_can_add(db, credential.stamps, stamp, now)
  credential.order.put_back(edit credential.stamps, stamp)
}

// The order forgets its earliest removals. So only the revision, from which stamps get their ids,
// tells one of those from a stamp that never was.
fn undo_refusal(credential: Credential, stamp_id: Int) -> calls.CallError {
  was_given_out = 1 <= stamp_id < credential.revision
  if was_given_out and not credential.stamps.any(it => it.id == stamp_id) {
    calls.invalid("It's too late to put that stamp back. Add it again.")
  } else {
    calls.invalid("That stamp hasn't been removed.")
  }
}

// Puts a stamp just before another of the same date, or else last on its date.
export mutation move(user: User, edit db: State, id: Text, stamp_id: Int, before: Int?) {
  var found = access.editable(db, user, id)
  was_there = found.credential.order.move(edit found.credential.stamps, stamp_id, before)
  if not was_there { fail no_such_stamp() }
  found.save(edit db)
}

fn no_such_stamp() -> calls.CallError { calls.invalid("That stamp has been removed.") }

fn check_can_add(db: State, stamps: [Stamp], stamp: Stamp, now: Moment) {
  _ = atlas.find_town(db, db.kept_town(stamp.town), field: "town")
  check_date(stamp.date, now)
  if stamps.size >= most_stamps {
    fail calls.invalid("A credential holds {most_stamps} stamps. Start another walk for the rest.")
  }
}

fn check_date(date: Date, now: Moment) {
  spain = tzdata.load(time_zone) else panic("the zone is built in")
  if date > spain.to_local(now).date {
    fail calls.invalid("That day hasn't come yet in Spain.", field: "date")
  }

  if date.year < earliest_year { fail calls.invalid("Check the year.", field: "date") }
}
