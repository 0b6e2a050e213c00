// What volunteers decide about a walk's doubtful days, and which days still need them.
part of walk

// `ways` are positions among the day's legs, since a day may go between the same towns twice.
pub type Verdict = counted | left_out | left_out_in_part(ways: List<Int>)

pub fn Verdict.leaves_out(self, at: Int) -> Bool {
  claim result == (self is :left_out or (self is :left_out_in_part(chosen) and chosen.has(at)))

  match self {
    :counted => false
    :left_out => true
    :left_out_in_part(chosen) => chosen.has(at)
  }
}

// Leaving out part of a day takes a choice from among several legs on foot, with none named twice.
pub fn Verdict.suits(self, day: Day) -> Bool {
  claim if result and self is :left_out_in_part(named) {
    named.size > 0 and every at in named { 0 <= at < day.legs.size and day.legs[at].is_on_foot() }
  }

  :left_out_in_part(chosen) = self else return true
  on_foot = day.legs_on_foot()
  on_foot.size > 1
    and chosen.size > 0
    and chosen.all(at => on_foot.has(at))
    and Set.of(chosen).size == chosen.size
}

// A volunteer's decision on a doubtful day. It holds the whole day as they saw it, so it lapses if
// a change to the stamps or the paths alters that day.
pub data Ruling { day: Day, verdict: Verdict, note: Text, by: Text }

pub fn Walk.ruling_on(self, day: Day) -> Ruling? {
  claim if result is some(ruling) {
    ruling.day == day and @rulings.has(ruling)
  } else {
    every ruling in @rulings { ruling.day != day }
  }

  @rulings.first_where(ruling => ruling.day == day)
}

// A doubtful day counts for the time being, until a volunteer leaves out some or all of it.
pub fn Walk.verdict_on(self, day: Day) -> Verdict {
  // It takes a ruling on this very day to leave anything out, and a day's only ruling is followed.
  claim (any ruling in @rulings { ruling.day == day and ruling.verdict == result })
    or (result is :counted and every ruling in @rulings { ruling.day != day })

  @ruling_on(day)?.verdict else :counted
}

// The rulings whose days have since changed or gone, in order of date. One that counted its day
// isn't listed, since it left nothing out.
pub fn Walk.lapsed_rulings(self) -> List<Ruling> {
  claim every ruling: Ruling {
    result.has(ruling)
      == (@rulings.has(ruling) and ruling.verdict is not :counted and not @days.has(ruling.day))
  }

  claim every i in 1..result.size { result[i - 1].day.date <= result[i].day.date }

  @rulings
    .filter(ruling => ruling.verdict is not :counted and not @days.has(ruling.day))
    .sorted_by(ruling => ruling.day.date)
}

pub fn Walk.needs_ruling(self, day: Day) -> Bool { day.is_doubtful() and @ruling_on(day) is none }

pub fn Walk.open_days(self) -> List<Day> { @days.filter(day => @needs_ruling(day)) }

pub fn Walk.is_settled(self) -> Bool {
  claim result == @has_been_reviewed()

  @days.all(day => not @needs_ruling(day))
}

pub spec fn Walk.has_been_reviewed(self) -> Bool {
  opaque
  every day in @days {
    if day.needs_a_person() {
      any ruling in @rulings { ruling.day == day }
    }
  }
}
