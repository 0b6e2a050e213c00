// A walker types in the stamps from their paper credential.
import calls
import time { Date }
import tzdata
import server/backend { Now, User }
import ../share/credential { Place, Stamp }
import ../share/geography { TownId, time_zone }
import ./access
import ./atlas
import ./state { Credential, State }

// Two stamps a day, for over half a year.
pub const most_stamps = 400

// This catches a year that was typed with two digits.
const earliest_year = 1950

// A stamp goes last on its date.
export mutation add(
  user: User,
  edit db: State,
  now: Now,
  id: Text,
  town: TownId,
  date: Date,
  place: Place,
  is_by_ride: Bool = false,
) {
  var found = access.editable(db, user, id)

  // Revisions only go up, so no stamp ever gets the id of one that was removed.
  stamp = Stamp { id: found.credential.revision, town, date, place, is_by_ride }
  check_can_add(db, found.credential.stamps, stamp, now)
  if found.credential.stamps.last_where(it => it.date == date) is some(last)
      and db.kept_town(last.town) == db.kept_town(town)
      and last.place == place {
    fail calls.invalid("You've just entered that stamp.")
  }

  found.credential.stamps.push(stamp)
  found.save(edit db)
}

// Says whether a stamp was reached by a ride.
export mutation mark(user: User, edit db: State, id: Text, stamp_id: Int, is_by_ride: Bool) {
  var found = access.editable(db, user, id)
  edit stamps = found.credential.stamps
  at = position_of(stamps, stamp_id)
  stamps[at].is_by_ride = is_by_ride
  found.save(edit db)
}

// Returns the stamp as it was saved, for Undo, since the screen may not have had its latest mark.
export mutation remove(user: User, edit db: State, id: Text, stamp_id: Int) -> Stamp? {
  var found = access.editable(db, user, id)
  removed = found.credential.order.remove(edit found.credential.stamps, stamp_id)
  found.save(edit db)
  removed
}

// Undoes a removal. The stamp keeps its id, and goes where it would be if it had stayed.
export mutation put_back(user: User, edit db: State, now: Now, id: Text, stamp: Stamp) {
  var found = access.editable(db, user, id)
  restore(db, edit found.credential, stamp, now)
  found.save(edit db)
}

fn restore(db: State, edit credential: Credential, stamp: Stamp, now: Moment) {
  claim credential
    == Credential { ..old credential, stamps: credential.stamps, order: credential.order }

  was_given_out = 1 <= stamp.id < credential.revision
  if not was_given_out or credential.stamps.any(it => it.id == stamp.id) {
    fail calls.invalid("That stamp hasn't been removed.")
  }

  if not credential.order.removed.has(stamp.id) {
    fail calls.invalid("It's too late to put that stamp back. Add it again.")
  }

  check_can_add(db, credential.stamps, stamp, now)
  credential.order.put_back(edit credential.stamps, stamp)
}

// Puts a stamp just before another of the same date, or else last on its date.
export mutation move(user: User, edit db: State, id: Text, stamp_id: Int, before: Int?) {
  var found = access.editable(db, user, id)
  edit stamps = found.credential.stamps
  _ = position_of(stamps, stamp_id)
  found.credential.order.move(edit stamps, stamp_id, before)
  found.save(edit db)
}

fn position_of(stamps: [Stamp], stamp_id: Int) -> Int {
  stamps.find_where(it => it.id == stamp_id) else fail calls.invalid("That stamp has been removed.")
}

fn check_can_add(db: State, stamps: [Stamp], stamp: Stamp, now: Moment) {
  _ = atlas.find_town(db, db.kept_town(stamp.town), field: "town")
  check_date(stamp.date, now)
  if stamps.size >= most_stamps {
    fail calls.invalid("A credential holds {most_stamps} stamps. Start another walk for the rest.")
  }
}

fn check_date(date: Date, now: Moment) {
  spain = tzdata.load(time_zone) else panic("the zone is built in")
  if date > spain.to_local(now).date {
    fail calls.invalid("That day hasn't come yet in Spain.", field: "date")
  }

  if date.year < earliest_year { fail calls.invalid("Check the year.", field: "date") }
}
