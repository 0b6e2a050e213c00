// Adds up a walk, so that each stretch counts once.
import time { Date }
import ./days { Day, Visit }
import ./geography { Km, Stretch, TownId }
import ./route { Step }

// `ways` are positions among the day's legs, since a day may go the same way twice.
pub type Verdict = counted | left_out | left_out_in_part(ways: List<Int>)

pub fn Verdict.leaves_out(self, at: Int) -> Bool {
  claim result == (self is :left_out or (self is :left_out_in_part(ways) and ways.has(at)))

  match self {
    :counted => false
    :left_out => true
    :left_out_in_part(ways) => ways.has(at)
  }
}

// Leaving out part of a day takes a choice from among several ways on foot, with none named twice.
pub fn Verdict.suits(self, day: Day) -> Bool {
  claim if result and self is :left_out_in_part(named) {
    named.size > 0 and every at in named { 0 <= at < day.legs.size and day.legs[at].is_on_foot() }
  }

  :left_out_in_part(ways) = self else return true
  on_foot = day.ways_on_foot()
  on_foot.size > 1
    and ways.size > 0
    and ways.all(at => on_foot.has(at))
    and Set.of(ways).size == ways.size
}

// A volunteer's decision on a doubtful day. It holds the whole day as they saw it, so it lapses if
// a change to the stamps or the paths alters that day.
pub data Ruling { day: Day, verdict: Verdict, note: Text, by: Text }

pub data Walk { days: List<Day> = [], rulings: List<Ruling> = [] }

pub fn Walk.ruling_on(self, day: Day) -> Ruling? {
  claim if result is some(ruling) {
    ruling.day == day and @rulings.has(ruling)
  } else {
    every ruling in @rulings { ruling.day != day }
  }

  @rulings.first_where(ruling => ruling.day == day)
}

// A doubtful day counts for the time being, until a volunteer leaves out some or all of it.
pub fn Walk.verdict_on(self, day: Day) -> Verdict {
  // It takes a ruling on this very day to leave anything out, and a day's only ruling is followed.
  claim (any ruling in @rulings { ruling.day == day and ruling.verdict == result })
    or (result is :counted and every ruling in @rulings { ruling.day != day })

  @ruling_on(day)?.verdict else :counted
}

// The rulings that left something out of a day that has since changed or gone, in order of date.
pub fn Walk.lapsed_exclusions(self) -> List<Ruling> {
  claim every ruling: Ruling {
    result.has(ruling)
      == (@rulings.has(ruling) and ruling.verdict is not :counted and not @days.has(ruling.day))
  }

  claim every i in 1..result.size { result[i - 1].day.date <= result[i].day.date }

  @rulings
    .filter(ruling => ruling.verdict is not :counted and not @days.has(ruling.day))
    .sorted_by(ruling => ruling.day.date)
}

// Going back over a stretch is walked too, though it isn't credited again.
pub spec fn Walk.was_walked(self, day: Day, at: Int) -> Bool {
  opaque
  leg = day.legs[at]
  leg.from.town != leg.to.town
    and not leg.is_ride
    and leg.route is not none
    and not @verdict_on(day).leaves_out(at)
}

// The positions of the day's legs that were walked.
fn Walk.walked_on(self, day: Day) -> List<Int> {
  claim result == range_list(0, day.legs.size).filter(at => @was_walked(day, at))
  claim every at in result { 0 <= at < day.legs.size and @was_walked(day, at) }
  claim every at in 0..day.legs.size { not @was_walked(day, at) or result.has(at) }

  verdict = @verdict_on(day)
  var walked = List<Int>()
  for at, leg in day.legs {
    invariant walked == range_list(0, at).filter(i => @was_walked(day, i))

    if leg.follows_paths() and not verdict.leaves_out(at) { walked.push(at) }
  }

  walked
}

fn Walk.counted_steps(self, day: Day) -> List<Step> {
  claim every step: Step {
    result.has(step) == (any at, leg in day.legs { @was_walked(day, at) and leg.steps().has(step) })
  }

  @walked_on(day).flat_map(at => day.legs[at].steps())
}

pub fn Walk.needs_ruling(self, day: Day) -> Bool { day.is_doubtful() and @ruling_on(day) is none }

pub fn Walk.open_days(self) -> List<Day> { @days.filter(day => @needs_ruling(day)) }

pub fn Walk.is_settled(self) -> Bool {
  claim result == @has_been_reviewed()

  @days.all(day => not @needs_ruling(day))
}

pub spec fn Walk.has_been_reviewed(self) -> Bool {
  opaque
  every day in @days {
    if day.needs_a_person() {
      any ruling in @rulings { ruling.day == day }
    }
  }
}

// Two doubtful days in a row share a stay, which is only listed once.
pub fn Walk.doubtful_stays(self) -> List<Visit> {
  Set.of(@days.flat_map(day => day.doubtful_stays())).keys()
}

// A stretch that counts, and the day that it counts for.
pub data Credit { date: Date, step: Step }

pub fn Walk.credits(self) -> List<Credit> {
  // No stretch counts twice, in either direction.
  claim every i, a in result {
    every j, b in result {
      i == j
        or ((a.step.from, a.step.to) != (b.step.from, b.step.to)
          and (a.step.from, a.step.to) != (b.step.to, b.step.from))
    }
  }

  // Just what was walked is credited.
  claim every credit in result { @earned(credit) }

  claim every day in @days {
    every at, leg in day.legs {
      not @was_walked(day, at) or every step in leg.steps() {
        any credit in result { credit.step.stretch() == step.stretch() }
      }
    }
  }

  var firsts = Map<Stretch, Credit>()
  for at, day in @days {
    invariant every stretch, credit in firsts {
      credit.step.stretch() == stretch and @earned(credit)
    }

    invariant every i in 0..at {
      every j, leg in @days[i].legs {
        not @was_walked(@days[i], j) or every step in leg.steps() { firsts.has(step.stretch()) }
      }
    }

    credit_new_steps(edit firsts, day.date, @counted_steps(day))
  }

  firsts.values()
}

pub spec fn Walk.earned(self, credit: Credit) -> Bool {
  any day in @days {
    day.date == credit.date
      and any at, leg in day.legs { @was_walked(day, at) and leg.steps().has(credit.step) }
  }
}

// Whatever the rulings, all that's credited lies on a way that wasn't a ride.
pub proof fn Walk.rides_earn_nothing(self) {
  claim every credit in @credits() {
    any day in @days {
      any leg in day.legs { not leg.is_ride and leg.steps().has(credit.step) }
    }
  }
}

fn credit_new_steps(edit firsts: Map<Stretch, Credit>, date: Date, steps: [Step]) {
  claim every step in steps { firsts.has(step.stretch()) }
  claim every stretch, _ in old firsts { firsts.has(stretch) }
  claim every stretch, credit in firsts {
    (old firsts).get(stretch) == credit
      or (credit.step.stretch() == stretch and credit.date == date and steps.has(credit.step))
  }

  for step in steps {
    if not firsts.has(step.stretch()) { firsts[step.stretch()] = Credit { date, step } }
  }
}

pub fn total(credits: [Credit]) -> Km {
  claim result.units == credits.sum(credit => credit.step.length.units)

  credits.sum(credit => Km(credit.step.length))
}

pub fn Walk.distance(self) -> Km {
  claim result.units == @credits().sum(credit => credit.step.length.units)

  // A walk earns something just if a step was taken on a way that counts.
  claim (result > 0) == (any day in @days {
    any at, leg in day.legs { @was_walked(day, at) and leg.steps().size > 0 }
  })

  total(@credits())
}

// ## Where it began and ended

// The stamps that the walker first set out from and last arrived at, on foot.
pub fn Walk.walked_ends(self) -> (Visit, Visit)? {
  claim (result is none) == (every day in @days {
    every at in 0..day.legs.size { not @was_walked(day, at) }
  })

  // Each end belongs to a leg that was walked, and nothing was walked beyond it.
  claim if result is some((start, _)) {
    any i, day in @days {
      any j, leg in day.legs {
        leg.from == start and @was_walked(day, j) and @walked_only((k, l) => (k, l) >= (i, j))
      }
    }
  }

  claim if result is some((_, end)) {
    any i, day in @days {
      any j, leg in day.legs {
        leg.to == end and @was_walked(day, j) and @walked_only((k, l) => (k, l) <= (i, j))
      }
    }
  }

  first_day = try @days.find_where(day => @has_walking(day))
  last_day = try @days.find_last_where(day => @has_walking(day))
  first = try @walked_on(@days[first_day]).min()
  last = try @walked_on(@days[last_day]).max()
  prove @was_walked(@days[first_day], first)
    and @walked_only((k, l) => (k, l) >= (first_day, first))
  prove every i in last_day + 1..@days.size { not @has_walking(@days[i]) }
  prove @was_walked(@days[last_day], last) and @walked_only((k, l) => (k, l) <= (last_day, last))
  (@days[first_day].legs[first].from, @days[last_day].legs[last].to)
}

fn Walk.has_walking(self, day: Day) -> Bool {
  claim result == (any at in 0..day.legs.size { @was_walked(day, at) })

  not @walked_on(day).is_empty()
}

// Whether every walked leg passes this test, which gets the indexes of its day and of the leg.
pub spec fn Walk.walked_only(self, is_within: fn(Int, Int) -> Bool) -> Bool {
  every i, day in @days {
    every j in 0..day.legs.size { not @was_walked(day, j) or is_within(i, j) }
  }
}

// Time only runs forward, and a rest takes no steps. Every rebuilt walk is like that.
pub spec fn Walk.is_in_order(self) -> Bool {
  opaque
  every j, day in @days {
    (every i in 0..j { @days[i].date < day.date }) and every leg in day.legs {
      leg.from.date <= day.date
        and leg.to.date == day.date
        and (leg.from.town != leg.to.town or leg.span() == 0)
    }
  }
}

// Nothing is credited for a date outside the walked ends, where it could be certified again.
pub proof fn Walk.ends_cover_credit(self, credit: Credit) {
  require @is_in_order() and @earned(credit)
  claim @walked_ends() is some((start, end)) and start.date <= credit.date <= end.date
}

pub proof fn Walk.has_ends_if_it_earns(self) {
  require @is_in_order()
  claim if @distance() != 0 {
    @walked_ends() is some((start, end)) and start.date <= end.date
  }

  if @credits().first() is some(credit) { @ends_cover_credit(credit) }
}

// ## Breaks

// Wherever a walked way begins in another town than the one where the last ended, this has those
// two towns, the earlier first.
pub fn Walk.breaks(self) -> List<(TownId, TownId)> {
  spec ways = @days.flat_map(day => @towns_walked(day))
  claim result
    == range_list(1, ways.size).map(i => (ways[i - 1].1, ways[i].0)).filter(gap => gap.0 != gap.1)

  // A walk that's shown with no break never skips from one town to another.
  claim result.is_empty() == (every i in 1..ways.size { ways[i - 1].1 == ways[i].0 })

  gaps_between(@days.flat_map(day => @towns_walked(day)))
}

// Where each of the day's walked ways begins and ends.
fn Walk.towns_walked(self, day: Day) -> List<(TownId, TownId)> {
  claim result == range_list(0, day.legs.size)
    .filter(at => @was_walked(day, at))
    .map(at => (day.legs[at].from.town, day.legs[at].to.town))

  @walked_on(day).map(at => (day.legs[at].from.town, day.legs[at].to.town))
}

fn gaps_between(ways: [(TownId, TownId)]) -> List<(TownId, TownId)> {
  claim result
    == range_list(1, ways.size).map(i => (ways[i - 1].1, ways[i].0)).filter(gap => gap.0 != gap.1)
  claim result.is_empty() == (every i in 1..ways.size { ways[i - 1].1 == ways[i].0 })

  var gaps = List<(TownId, TownId)>()
  for at in 1..ways.size {
    invariant gaps
      == range_list(1, at).map(i => (ways[i - 1].1, ways[i].0)).filter(gap => gap.0 != gap.1)
    invariant gaps.is_empty() == (every i in 1..at { ways[i - 1].1 == ways[i].0 })

    (stopped, resumed) = (ways[at - 1].1, ways[at].0)
    if stopped != resumed { gaps.push((stopped, resumed)) }
  }

  gaps
}
