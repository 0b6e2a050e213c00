// Gathers what keepers have said about a walk, for its walker and the desk.
import ../share/days { Visit }
import ../share/testimony { Stay, Testimony }
import ../share/walk { Walk }
import ./state { Answer, State }

// The stays at each end of a walk's doubtful days, and any other that a keeper has denied.
pub fn stays_on(db: State, walker_id: Str, walk: Walk) -> List<Stay> {
  // While a walk has a stamp that a keeper has denied, the denial goes with it.
  claim every day in walk.days {
    every leg in day.legs {
      if is_denied(db, walker_id, leg.to) {
        any stay in result { stay.visit == leg.to and stay.is_disputed() }
      }
    }
  }

  in_doubt = Set.of(walk.doubtful_stays())
  stamped = Set.of(walk.days.flat_map(day => day.legs.map(leg => leg.to)))
  prove every day in walk.days {
    every leg in day.legs { stamped.keys().has(leg.to) }
  }

  stamped.keys()
    .map(visit => stay_at(db, walker_id, visit))
    .filter(stay => in_doubt.has(stay.visit) or stay.is_disputed())
}

fn stay_at(db: State, walker_id: Str, visit: Visit) -> Stay {
  claim result.visit == visit
  claim if is_denied(db, walker_id, visit) { result.is_disputed() }

  answers = db.answers.all().under((Text(walker_id), visit.town, visit.date)).to_list()
  Stay {
    visit,
    has_keeper: not db.keepers_to_ask(walker_id, db.kept_town(visit.town)).is_empty(),
    testimonies: answers.map(((key, answer)) => {
      Answer { hostel, reply, note } = answer
      Testimony { keeper: db.name_of(key.3), hostel, reply, note }
    }),
  }
}

spec fn is_denied(db: State, walker_id: Text, visit: Visit) -> Bool {
  any keeper_id: Text {
    db.answers.row((walker_id, visit.town, visit.date, keeper_id))?.reply == :no_record
  }
}
