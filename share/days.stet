// A walk's days, and what makes one doubtful.
import time { Date }
import ./geography { Km, TownId }
import ./route { Step, length_of, span }

// The most that's taken on trust for one day on foot.
pub const day_limit: Km = 40

// The furthest that's taken on trust from one stamp to the next, however long it took.
pub const unstamped_limit: Km = 60

// What a stamp shows: that the walker was in this town on this date.
pub data Visit { town: TownId, date: Date }

// From one stamp to the next. `route` is none if no paths join them. A ride has none
// either, so it has no length, and nothing to credit. The first stamp's leg starts and ends at that
// stamp.
pub data Leg { from: Visit, to: Visit, route: List<Step>?, is_ride: Bool = false }
  where not is_ride or route is none

pub fn Leg.steps(self) -> List<Step> { @route else [] }
pub fn Leg.length(self) -> Km { length_of(@steps()) }

// This is false for a rest in one town, and for a ride.
pub fn Leg.is_on_foot(self) -> Bool {
  claim result != (@is_ride or @from.town == @to.town)

  @from.town != @to.town and not @is_ride
}

// This is also false for a jump with no path.
pub fn Leg.follows_paths(self) -> Bool { @is_on_foot() and @route is not none }

pub fn Leg.lacks_a_path(self) -> Bool { @route is none and not @is_ride }

// A date that has stamps, with the leg that leads to each of them.
pub data Day { key date: Date, legs: List<Leg> } where legs.size > 0

pub fn Day.start(self) -> Visit { @legs[0].from }
pub fn Day.end(self) -> Visit { @legs[@legs.size - 1].to }

pub fn Day.rides(self) -> List<Leg> { @legs.filter(leg => leg.is_ride) }

// The positions of its legs that are on foot.
pub fn Day.legs_on_foot(self) -> List<Int> {
  List.filled_by(@legs.size, at => at).filter(at => @legs[at].is_on_foot())
}

pub fn Day.steps(self) -> List<Step> {
  claim every step: Step {
    result.has(step) == (any leg in @legs { leg.route is some(route) and route.has(step) })
  }

  @legs.flat_map(leg => leg.steps())
}

// This includes stretches that aren't credited again, since they still take time.
pub fn Day.walked(self) -> Km { @legs.sum(leg => leg.length()) }

// Dates with no stamps were walking time too, unless a ride took them up, so this may be more
// than 1.
pub fn Day.days_taken(self) -> Int {
  if @legs[0].is_ride { 1 } else { max(1, time.days_between(@start().date, @date)) }
}

// What lies between two of this date's own stamps was certainly walked on it.
pub fn Day.walked_on_the_day(self) -> Km {
  @legs.filter(leg => leg.from.date == @date).sum(leg => leg.length())
}

pub type Doubt = too_fast | no_path | few_stamps

pub fn Day.has(self, doubt: Doubt) -> Bool {
  claim result == @raises(doubt)

  match doubt {
    :too_fast => @walked() > day_limit * @days_taken() or @walked_on_the_day() > day_limit
    :no_path => @legs.any(leg => leg.lacks_a_path())
    :few_stamps => @days_taken() > 1 and @legs[0].length() > unstamped_limit
  }
}

pub fn Day.is_doubtful(self) -> Bool {
  claim result == @needs_a_person()

  @has(:too_fast) or @has(:no_path) or @has(:few_stamps)
}

pub proof fn doubts_are_fair(day: Day) {
  spec is_one_day = time.days_between(day.legs[0].from.date, day.date) <= 1
  spec length = day.legs.sum(leg => leg.length())
  spec has_a_jump = any leg in day.legs { leg.route is none and not leg.is_ride }

  // Nobody passes unquestioned with over 40 km since the day before, or with a jump of unknown
  // length.
  claim if (is_one_day and length > 40) or has_a_jump { day.is_doubtful() }

  // An ordinary day's walk troubles nobody, whatever rides it has.
  claim if is_one_day and length <= 40 and day.walked_on_the_day() <= 40 and not has_a_jump {
    not day.is_doubtful()
  }
}

// A leg's length in tenths of a kilometer, as the search measured it.
pub spec fn Leg.span(self) -> Int {
  if @route is some(steps) { span(steps) } else { 0 }
}

// Just when each doubt is raised, however many dates with no stamps came before the day.
pub spec fn Day.raises(self, doubt: Doubt) -> Bool {
  dates = if @legs[0].is_ride { 1 } else { @date.day_number() - @legs[0].from.date.day_number() }
  in_all = @legs.sum(leg => leg.span())
  on_the_day = @legs.filter(leg => leg.from.date == @date).sum(leg => leg.span())
  match doubt {
    :too_fast => in_all > 400 * max(1, dates) or on_the_day > 400
    :no_path => any leg in @legs { leg.route is none and not leg.is_ride }
    :few_stamps => dates > 1 and @legs[0].span() > 600
  }
}

pub spec fn Day.needs_a_person(self) -> Bool {
  opaque
  @raises(:too_fast) or @raises(:no_path) or @raises(:few_stamps)
}

// Each leg ends on this date, and starts where the last one ended. Every rebuilt day is like that.
pub spec fn Day.is_unbroken(self) -> Bool {
  every i, leg in @legs {
    leg.to.date == @date and (i == 0 or leg.from == @legs[i - 1].to)
  }
}

// Letting dates go by with no stamps doesn't get a long ride that isn't marked past the desk.
pub proof fn waiting_hides_no_ride(day: Day, leg: Leg) {
  require day.is_unbroken() and day.legs.has(leg)
  claim if leg.span() > 600 { day.needs_a_person() }
  claim if leg.span() > 400 and leg.from.date == leg.to.date { day.needs_a_person() }

  prove leg == day.legs[0] or leg.from.date == day.date
  prove leg.span() <= day.legs.sum(it => it.span())
  prove if leg.from.date == day.date {
    leg.span() <= day.legs.filter(it => it.from.date == day.date).sum(it => it.span())
  }
}

// Nor do dates before a ride allow anything extra after it, wherever in the day it is.
pub proof fn a_ride_buys_no_time(day: Day, at: Int) {
  require day.is_unbroken() and 0 <= at < day.legs.size and day.legs[at].is_ride

  spec (before, after) = (day.legs[..at + 1], day.legs[at + 1..])
  claim if after.sum(leg => leg.span()) > 400 { day.needs_a_person() }

  prove day.legs == before + after
  prove after.filter(leg => leg.from.date == day.date) == after
  prove day.legs.filter(leg => leg.from.date == day.date)
    == before.filter(leg => leg.from.date == day.date) + after
  prove after.sum(leg => leg.span())
    <= day.legs.filter(leg => leg.from.date == day.date).sum(leg => leg.span())
}

// The stays that keepers are asked about. They're at each end of a doubtful day, or of its legs on
// foot if it has a ride.
pub fn Day.doubtful_stays(self) -> List<Visit> {
  spec has_a_ride = any leg in @legs { leg.is_ride }
  claim every visit: Visit {
    result.has(visit)
      == (@needs_a_person()
        and if has_a_ride {
          @legs.first_where(leg => leg.is_on_foot())?.from == visit
            or @legs.last_where(leg => leg.is_on_foot())?.to == visit
        } else {
          visit == @legs[0].from or visit == @legs[@legs.size - 1].to
        })
  }

  if not @is_doubtful() { return [] }
  (start, end) = @ends_in_question() else return []
  if start == end { [end] } else { [start, end] }
}

fn Day.ends_in_question(self) -> (Visit, Visit)? {
  if @rides().is_empty() { return (@start(), @end()) }
  first = try @legs.first_where(leg => leg.is_on_foot())
  last = try @legs.last_where(leg => leg.is_on_foot())
  (first.from, last.to)
}
