// A walk is a credential's days, and the rulings on them. This file says which legs were walked,
// and its parts go on from there.
part walk/breaks
part walk/distance
part walk/ends
part walk/rulings

import time { Date }
import ./days { Day, Visit }
import ./geography { Km, Stretch, TownId }
import ./route { Step }

pub data Walk { days: List<Day> = [], rulings: List<Ruling> = [] }

// Going back over a stretch is walked too, though it isn't credited again.
pub spec fn Walk.was_walked(self, day: Day, at: Int) -> Bool {
  opaque
  leg = day.legs[at]
  leg.from.town != leg.to.town
    and not leg.is_ride
    and leg.route is not none
    and not @verdict_on(day).leaves_out(at)
}

// The positions of the day's legs that were walked.
fn Walk.walked_on(self, day: Day) -> List<Int> {
  claim result == range_list(0, day.legs.size).filter(at => @was_walked(day, at))
  claim every at in result { 0 <= at < day.legs.size and @was_walked(day, at) }
  claim every at in 0..day.legs.size { not @was_walked(day, at) or result.has(at) }

  verdict = @verdict_on(day)
  var walked = List<Int>()
  for at, leg in day.legs {
    invariant walked == range_list(0, at).filter(i => @was_walked(day, i))

    if leg.follows_paths() and not verdict.leaves_out(at) { walked.push(at) }
  }

  walked
}

// Two doubtful days in a row share a stay, which is only listed once.
pub fn Walk.doubtful_stays(self) -> List<Visit> {
  Set.of(@days.flat_map(day => day.doubtful_stays())).keys()
}

// Time only runs forward, and a rest takes no steps. Every rebuilt walk is like that.
pub spec fn Walk.is_in_order(self) -> Bool {
  opaque
  every j, day in @days {
    (every i in 0..j { @days[i].date < day.date }) and every leg in day.legs {
      leg.from.date <= day.date
        and leg.to.date == day.date
        and (leg.from.town != leg.to.town or leg.span() == 0)
    }
  }
}
