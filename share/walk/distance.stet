// Adds up a walk, so that each stretch counts once.
part of walk

// A stretch that counts, and the day that it counts for.
pub data Credit { date: Date, step: Step }

pub fn Walk.credits(self) -> List<Credit> {
  // No stretch counts twice, in either direction.
  claim every i, a in result {
    every j, b in result {
      i == j
        or ((a.step.from, a.step.to) != (b.step.from, b.step.to)
          and (a.step.from, a.step.to) != (b.step.to, b.step.from))
    }
  }

  // Just what was walked is credited.
  claim every credit in result { @earned(credit) }

  claim every day in @days {
    every at, leg in day.legs {
      not @was_walked(day, at) or every step in leg.steps() {
        any credit in result { credit.step.stretch() == step.stretch() }
      }
    }
  }

  var firsts = Map<Stretch, Credit>()
  for at, day in @days {
    invariant every stretch, credit in firsts {
      credit.step.stretch() == stretch and @earned(credit)
    }

    invariant every i in 0..at {
      every j, leg in @days[i].legs {
        not @was_walked(@days[i], j) or every step in leg.steps() { firsts.has(step.stretch()) }
      }
    }

    credit_new_steps(edit firsts, day.date, @counted_steps(day))
  }

  firsts.values()
}

pub spec fn Walk.earned(self, credit: Credit) -> Bool {
  any day in @days {
    day.date == credit.date
      and any at, leg in day.legs { @was_walked(day, at) and leg.steps().has(credit.step) }
  }
}

// Whatever the rulings, all that's credited lies on a leg that wasn't a ride.
pub proof fn Walk.rides_earn_nothing(self) {
  claim every credit in @credits() {
    any day in @days {
      any leg in day.legs { not leg.is_ride and leg.steps().has(credit.step) }
    }
  }
}

fn Walk.counted_steps(self, day: Day) -> List<Step> {
  claim every step: Step {
    result.has(step) == (any at, leg in day.legs { @was_walked(day, at) and leg.steps().has(step) })
  }

  @walked_on(day).flat_map(at => day.legs[at].steps())
}

fn credit_new_steps(edit firsts: Map<Stretch, Credit>, date: Date, steps: [Step]) {
  claim every step in steps { firsts.has(step.stretch()) }
  claim every stretch, _ in old firsts { firsts.has(stretch) }
  claim every stretch, credit in firsts {
    (old firsts).get(stretch) == credit
      or (credit.step.stretch() == stretch and credit.date == date and steps.has(credit.step))
  }

  for step in steps {
    if not firsts.has(step.stretch()) { firsts[step.stretch()] = Credit { date, step } }
  }
}

pub fn total(credits: [Credit]) -> Km {
  claim result.units == credits.sum(credit => credit.step.length.units)

  credits.sum(credit => Km(credit.step.length))
}

pub fn Walk.distance(self) -> Km {
  claim result.units == @credits().sum(credit => credit.step.length.units)

  // A walk earns something just if a step was taken on a leg that counts.
  claim (result > 0) == (any day in @days {
    any at, leg in day.legs { @was_walked(day, at) and leg.steps().size > 0 }
  })

  total(@credits())
}
