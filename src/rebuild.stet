// Rebuilds a walk's days from its stamps.
import ../share/credential { Stamp }
import ../share/days { Day, Leg, Visit }
import ../share/geography { Stretch }
import ./network { Network }

// Stamps that share a date are taken in the order that they're given.
pub fn days_of(network: Network, stamps: [Stamp]) -> List<Day> {
  claim every stamp in stamps {
    any day in result {
      any leg in day.legs { leg.to == Visit { town: stamp.town, date: stamp.date } }
    }
  }

  claim every day in result {
    every leg in day.legs {
      leg.to.date == day.date
        and (leg.is_ride or network.is_shortest(leg.route, leg.from.town, leg.to.town))
    }
  }

  // The days are in order, and no date comes twice.
  claim every j, later in result {
    every i in 0..j { result[i].date < later.date }
  }

  claim every day in result {
    every leg in day.legs {
      leg.from.date <= day.date and (leg.from.town != leg.to.town or leg.span() == 0)
    }
  }

  // Each stamp gives just one leg, and those of one date keep their order.
  spec legs = result.flat_map(day => day.legs)
  claim any in_order: List<Stamp> {
    keeps_ties(in_order, stamps, (a, b) => a.date < b.date) and lead_to(legs, in_order)
  }

  // Each leg starts where the last one ended, and the first at its own stamp.
  claim every i, leg in legs { leg.from == legs[max(0, i - 1)].to }
  claim every day in result { day.is_unbroken() }

  sorted = stamps.sorted_by(stamp => stamp.date)
  days = by_date(legs_between(network, sorted))
  prove keeps_ties(sorted, stamps, (a, b) => a.date < b.date)
    and lead_to(days.flat_map(day => day.legs), sorted)
  prove every i in 0..sorted.size {
    any day in days { day.legs.has(days.flat_map(it => it.legs)[i]) }
  }

  days
}

spec fn lead_to(legs: [Leg], stamps: [Stamp]) -> Bool {
  legs.size == stamps.size and every i, leg in legs { leads_to(leg, stamps[i]) }
}

// The leg ends at this stamp, and is a ride just if that's marked and in another town.
spec fn leads_to(leg: Leg, stamp: Stamp) -> Bool {
  leg.to == Visit { town: stamp.town, date: stamp.date }
    and leg.is_ride == (stamp.is_by_ride and leg.from.town != stamp.town)
}

fn legs_between(network: Network, stamps: [Stamp]) -> List<Leg> {
  claim result.size == stamps.size
  claim every i, leg in result {
    leads_to(leg, stamps[i]) and leg.from == stamps[max(0, i - 1)].visit()
  }

  claim every leg in result {
    leg.is_ride or network.is_shortest(leg.route, leg.from.town, leg.to.town)
  }

  claim every leg in result { leg.from.town != leg.to.town or leg.span() == 0 }

  var legs = List<Leg>(), walked = Set<Stretch>(), tied = List<Int>()
  for i, stamp in stamps {
    (from, to) = (stamps[max(0, i - 1)].visit(), stamp.visit())
    if stamp.is_by_ride and from.town != to.town {
      legs.push(Leg { from, to, route: none, is_ride: true })
      continue
    }

    found = network.find(from.town, to.town, Set())
    leg = Leg { from, to, route: found.route }
    if found.is_tied { tied.push(i) } else { add_stretches(edit walked, leg) }
    legs.push(leg)
  }

  // Ties are settled last, since a later stamp may show which side was walked.
  for i in tied {
    invariant legs.size == stamps.size
    invariant every j, leg in legs {
      leads_to(leg, stamps[j]) and leg.from == stamps[max(0, j - 1)].visit()
    }

    invariant every leg in legs {
      leg.is_ride or network.is_shortest(leg.route, leg.from.town, leg.to.town)
    }

    legs[i].route = network.shortest(legs[i].from.town, legs[i].to.town, walked)
    add_stretches(edit walked, legs[i])
  }

  // So the shortest route from a town to itself has no length.
  prove every leg in legs { network.leads([], leg.to.town, leg.to.town) }
  legs
}

fn add_stretches(edit walked: Set<Stretch>, leg: Leg) {
  for step in leg.steps() { walked.add(step.stretch()) }
}

fn by_date(legs: [Leg]) -> List<Day> {
  proved require every j, later in legs {
    every i in 0..j { legs[i].to.date <= later.to.date }
  }

  proved require every i in 1..legs.size { legs[i].from == legs[i - 1].to }
  claim result.flat_map(day => day.legs) == legs
  claim every day in result { day.is_unbroken() }
  claim every day in result {
    every leg in day.legs { leg.to.date == day.date and legs.has(leg) }
  }

  claim every leg in legs {
    any day in result { day.legs.has(leg) }
  }

  claim every j, later in result {
    every i in 0..j { result[i].date < later.date }
  }

  var days = List<Day>()
  for at, leg in legs {
    invariant days.flat_map(day => day.legs) == legs[..at]
    invariant if at > 0 {
      days.last()?.date == legs[at - 1].to.date and days.last()?.end() == legs[at - 1].to
    }

    invariant every day in days { day.is_unbroken() }
    invariant every j, later in days {
      every i in 0..j { days[i].date < later.date }
    }

    spec before = days
    if edit days.last() is some(day) and day.date == leg.to.date {
      day.legs.push(leg)
      prove before == before[..before.size - 1] + [before[before.size - 1]]
      prove days == before[..before.size - 1] + [days[before.size - 1]]
    } else {
      days.push(Day { date: leg.to.date, legs: [leg] })
    }
  }

  days
}
