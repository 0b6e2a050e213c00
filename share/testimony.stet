// What hostel keepers say about a stay.
import ./days { Day, Visit }

pub type Reply = vouched | no_record
pub type Note = Text where it.char_count() <= 500, "Keep the note to 500 characters."

pub data Testimony { keeper: Text, hostel: Text, reply: Reply, note: Note }

// A stay that's in doubt, or has been denied. `has_keeper` says whether there's anyone to ask about
// it.
pub data Stay { visit: Visit, has_keeper: Bool, testimonies: List<Testimony> }

pub fn Stay.is_unanswered(self) -> Bool { @has_keeper and @testimonies.is_empty() }
pub fn Stay.is_disputed(self) -> Bool { @testimonies.any(it => it.reply is :no_record) }

// Picks out the stays that one day depends on.
pub fn stays_of(day: Day, stays: [Stay]) -> List<Stay> {
  // A denial stays with its stamp's day, wherever in the day that stamp is.
  claim every stay in stays {
    if stay.is_disputed() and (any leg in day.legs { leg.to == stay.visit }) { result.has(stay) }
  }

  ends = day.doubtful_stays()
  stays.filter(stay => {
    ends.has(stay.visit) or (stay.is_disputed() and day.legs.any(leg => leg.to == stay.visit))
  })
}
