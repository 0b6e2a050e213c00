// Rebuilds a walk's days from its stamps.
import ../share/days { Day, Leg, Visit }
import ../share/geography { Stretch }
import ./network { Network }

// Stamps that share a date are taken in the order that they're given.
pub fn days_of(network: Network, visits: [Visit]) -> List<Day> {
  claim every visit in visits {
    any day in result {
      any leg in day.legs { leg.to == visit }
    }
  }

  claim every day in result {
    every leg in day.legs {
      leg.to.date == day.date and network.is_shortest(leg.route, leg.from.town, leg.to.town)
    }
  }

  by_date(legs_between(network, visits.sorted_by(visit => visit.date)))
}

fn legs_between(network: Network, visits: [Visit]) -> List<Leg> {
  claim result.size == visits.size
  claim every i, leg in result { leg.to == visits[i] and leg.from == visits[max(0, i - 1)] }
  claim every leg in result { network.is_shortest(leg.route, leg.from.town, leg.to.town) }

  var legs = List<Leg>(), walked = Set<Stretch>()
  for i, to in visits {
    from = visits[max(0, i - 1)]
    leg = Leg { from, to, route: network.shortest(from.town, to.town, walked) }
    for step in leg.steps() { walked.add(step.stretch()) }
    legs.push(leg)
  }

  legs
}

fn by_date(legs: [Leg]) -> List<Day> {
  claim every day in result {
    every leg in day.legs { leg.to.date == day.date and legs.has(leg) }
  }

  claim every leg in legs {
    any day in result { day.legs.has(leg) }
  }

  dates = Set.of(legs.map(leg => leg.to.date)).keys()
  dates.map(date => Day { date, legs: legs.filter(leg => leg.to.date == date) })
}
