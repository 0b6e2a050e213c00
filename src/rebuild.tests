import time { Date }
import ../share/days { Doubt }
import ../share/geography { Km, TownId }
import ./network { network_of }

// Towns 1 to 6 lie along one way, and nothing leads to town 9.
pub fn days_from(stamps: [(TownId, Int)]) -> List<Day> {
  network = network_of([(1, 2, 20), (2, 3, 20), (3, 4, 0.1), (4, 5, 19.9), (5, 6, 25)])
  days_of(network, stamps.map(((town, day)) => Visit { town, date: february(day) }))
}

pub fn february(day: Int) -> Date { Date.of(2027, 2, day) else panic("no such day") }

fn last_doubts(stamps: [(TownId, Int)]) -> List<Doubt> {
  days = days_from(stamps)
  Doubt.all.filter(doubt => days[days.size - 1].has(doubt))
}

test "stamps are put in order of date, and keep their order within one" {
  days = days_from([(5, 3), (2, 1), (4, 3), (1, 1)])
  expect days.map(day => day.date) == [february(1), february(3)]
  expect days.map(day => day.legs.map(leg => leg.to.town)) == [[2, 1], [5, 4]]
  expect days.map(day => day.walked().units) == [200, 799]
}

test "no stamps make no days, and one makes a day of no distance" {
  expect days_from([]).is_empty()
  expect days_from([(9, 1)])[0].walked() == 0 and last_doubts([(9, 1)]).is_empty()
}

test "40 km in a day is plausible, and 40.1 isn't" {
  expect last_doubts([(1, each(1, 2)), (3, 2)]).is_empty()
  expect last_doubts([(1, each(1, 2)), (4, 2)]) == [:too_fast]
}

test "more stamps don't hide a fast day, and nor does turning back" {
  expect last_doubts([(1, 1), (2, 2), (3, 2), (4, 2)]) == [:too_fast]
  expect last_doubts([(2, 1), (3, 2), (4, 2), (2, 2)]) == [:too_fast]
}

test "dates with no stamps give more time, but not between two stamps of one date" {
  expect last_doubts([(1, 1), (5, 3)]).is_empty()
  expect last_doubts([(1, 1), (5, 3), (6, 3)]) == [:too_fast]
  expect last_doubts([(1, 1), (1, 20), (4, 20)]) == [:too_fast]
}

test "a long way with no stamps is doubtful at any pace, and so is a jump" {
  expect last_doubts([(1, 1), (6, 20)]) == [:few_stamps]
  expect last_doubts([(1, 1), (9, 2)]) == [:no_path]
}

test "keepers are asked about each end of a doubtful day, and about no other" {
  days = days_from([(1, 1), (2, 2), (3, 3), (6, 3)])
  expect days.flat_map(day => day.doubtful_stays())
    == [Visit { town: 2, date: february(2) }, Visit { town: 6, date: february(3) }]
}

test "coming back round a loop with equal sides is taken to retrace the way out" {
  network = network_of([(1, 2, 5), (2, 4, 15), (1, 3, 15), (3, 4, 5)])
  visits = [1, 4, 1].map(town => Visit { town, date: february(1) })
  expect Set.of(days_of(network, visits)[0].steps().map(step => step.stretch())).size == 2
}
