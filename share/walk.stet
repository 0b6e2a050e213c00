// Adds up a walk, so that each stretch counts once.
import time { Date }
import ./days { Day, Leg, Visit }
import ./geography { Km, Stretch }
import ./route { Step }

pub type Verdict = counted | left_out

// A volunteer's decision on a doubtful day. It holds the whole day as they saw it, so it lapses if
// a change to the stamps or the paths alters that day.
pub data Ruling { day: Day, verdict: Verdict, note: Text, by: Text }

pub data Walk { days: List<Day> = [], rulings: List<Ruling> = [] }

pub fn Walk.ruling_on(self, day: Day) -> Ruling? {
  claim if result is some(ruling) {
    ruling.day == day and @rulings.has(ruling)
  } else {
    every ruling in @rulings { ruling.day != day }
  }

  @rulings.first_where(ruling => ruling.day == day)
}

pub fn Walk.is_left_out(self, day: Day) -> Bool {
  // It takes a ruling on this very day to leave it out, and one is enough unless another counts it.
  spec is_ruled_out = any ruling in @rulings { ruling.day == day and ruling.verdict is :left_out }
  spec is_ruled_in = any ruling in @rulings { ruling.day == day and ruling.verdict is :counted }
  claim if result { is_ruled_out } else { is_ruled_in or not is_ruled_out }

  @ruling_on(day)?.verdict == :left_out
}

pub fn Walk.needs_ruling(self, day: Day) -> Bool { day.is_doubtful() and @ruling_on(day) is none }

pub fn Walk.open_days(self) -> List<Day> { @days.filter(day => @needs_ruling(day)) }

pub fn Walk.is_settled(self) -> Bool {
  claim result == @has_been_reviewed()

  @days.all(day => not @needs_ruling(day))
}

pub spec fn Walk.has_been_reviewed(self) -> Bool {
  opaque
  every day in @days {
    if day.needs_a_person() {
      any ruling in @rulings { ruling.day == day }
    }
  }
}

// Two doubtful days in a row share a stay, which is only listed once.
pub fn Walk.doubtful_stays(self) -> List<Visit> {
  Set.of(@days.flat_map(day => day.doubtful_stays())).keys()
}

// A stretch that counts, and the day that it counts for.
pub data Credit { date: Date, step: Step }

// A doubtful day counts for the time being, until a volunteer leaves it out.
pub fn Walk.credits(self) -> List<Credit> {
  // No stretch counts twice, in either direction.
  claim every i, a in result {
    every j, b in result {
      i == j
        or ((a.step.from, a.step.to) != (b.step.from, b.step.to)
          and (a.step.from, a.step.to) != (b.step.to, b.step.from))
    }
  }

  // Just what was walked on the days that count is credited.
  claim every credit in result { @earned(credit) }

  claim every day in @days {
    @is_left_out(day) or every step in day.steps() {
      any credit in result { credit.step.stretch() == step.stretch() }
    }
  }

  var firsts = Map<Stretch, Credit>()
  for at, day in @days {
    invariant every stretch, credit in firsts {
      credit.step.stretch() == stretch and @earned(credit)
    }

    invariant every i in 0..at {
      @is_left_out(@days[i]) or every step in @days[i].steps() { firsts.has(step.stretch()) }
    }

    if not @is_left_out(day) { credit_new_steps(edit firsts, day.date, day.steps()) }
  }

  firsts.values()
}

pub spec fn Walk.earned(self, credit: Credit) -> Bool {
  any day in @days {
    not @is_left_out(day) and day.date == credit.date and day.steps().has(credit.step)
  }
}

fn credit_new_steps(edit firsts: Map<Stretch, Credit>, date: Date, steps: [Step]) {
  claim every step in steps { firsts.has(step.stretch()) }
  claim every stretch, _ in old firsts { firsts.has(stretch) }
  claim every stretch, credit in firsts {
    (old firsts).get(stretch) == credit
      or (credit.step.stretch() == stretch and credit.date == date and steps.has(credit.step))
  }

  for step in steps {
    if not firsts.has(step.stretch()) { firsts[step.stretch()] = Credit { date, step } }
  }
}

pub fn total(credits: [Credit]) -> Km {
  claim result.units == credits.sum(credit => credit.step.length.units)

  credits.sum(credit => Km(credit.step.length))
}

pub fn Walk.distance(self) -> Km {
  claim result.units == @credits().sum(credit => credit.step.length.units)

  // A walk earns something just if a step was taken on a day that counts.
  claim (result > 0) == (any day in @days { not @is_left_out(day) and day.steps().size > 0 })

  total(@credits())
}

// ## Where it began and ended

// The stamps that the walker first set out from and last arrived at, on foot.
pub fn Walk.walked_ends(self) -> (Visit, Visit)? {
  claim (result is none) == (every day in @days {
    every leg in day.legs { not @was_walked(day, leg) }
  })

  // Each end belongs to a leg that was walked, and nothing was walked beyond it.
  claim if result is some((start, _)) {
    any i, day in @days {
      any j, leg in day.legs {
        leg.from == start and @was_walked(day, leg) and @walked_only((k, l) => (k, l) >= (i, j))
      }
    }
  }

  claim if result is some((_, end)) {
    any i, day in @days {
      any j, leg in day.legs {
        leg.to == end and @was_walked(day, leg) and @walked_only((k, l) => (k, l) <= (i, j))
      }
    }
  }

  first_day = try @days.first_where(day => @has_walking(day))
  last_day = try @days.last_where(day => @has_walking(day))
  first = try first_day.legs.first_where(leg => leg.follows_paths())
  last = try last_day.legs.last_where(leg => leg.follows_paths())
  (first.from, last.to)
}

fn Walk.has_walking(self, day: Day) -> Bool {
  not @is_left_out(day) and day.legs.any(leg => leg.follows_paths())
}

// Going back over a stretch is walked too, though it isn't credited again.
pub spec fn Walk.was_walked(self, day: Day, leg: Leg) -> Bool {
  leg.from.town != leg.to.town and leg.route is not none and not @is_left_out(day)
}

// Whether every walked leg passes this test, which gets the indexes of its day and of the leg.
pub spec fn Walk.walked_only(self, is_within: fn(Int, Int) -> Bool) -> Bool {
  every i, day in @days {
    every j, leg in day.legs { not @was_walked(day, leg) or is_within(i, j) }
  }
}

// Time only runs forward, and a rest takes no steps. Every rebuilt walk is like that.
pub spec fn Walk.is_in_order(self) -> Bool {
  opaque
  every j, day in @days {
    (every i in 0..j { @days[i].date < day.date }) and every leg in day.legs {
      leg.from.date <= day.date
        and leg.to.date == day.date
        and (leg.from.town != leg.to.town or leg.span() == 0)
    }
  }
}

// Nothing is credited for a date outside the walked ends, where it could be certified again.
pub proof fn Walk.ends_cover_credit(self, credit: Credit) {
  require @is_in_order() and @earned(credit)
  claim @walked_ends() is some((start, end)) and start.date <= credit.date <= end.date
}

pub proof fn Walk.has_ends_if_it_earns(self) {
  require @is_in_order()
  claim if @distance() != 0 {
    @walked_ends() is some((start, end)) and start.date <= end.date
  }

  if @credits().first() is some(credit) { @ends_cover_credit(credit) }
}
