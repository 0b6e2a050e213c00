import random
import ../share/days { Doubt }
import ../share/geography { TownId }
import ../share/route { Step }
import ../share/walk { Walk }
import ./network { cost, every_route }
import ./helpers/samples { days_from, may, network_of, ruled }

fn last_doubts(stamps: [(TownId, Int)], marked: [Int] = []) -> List<Doubt> {
  days = days_from(stamps, marked: marked)
  Doubt.all.filter(doubt => days[days.size - 1].has(doubt))
}

test "stamps are put in order of date, and keep their order within one" {
  days = days_from([(5, 3), (2, 1), (4, 3), (1, 1)])
  expect days.map(day => day.date) == [may(1), may(3)]
  expect days.map(day => day.legs.map(leg => leg.to.town)) == [[2, 1], [5, 4]]
  expect days.map(day => day.walked().units) == [200, 799]
}

test "no stamps make no days, and one makes a day of no distance" {
  expect days_from([]).is_empty()
  expect days_from([(9, 1)])[0].walked() == 0 and last_doubts([(9, 1)]).is_empty()
}

test "40 km in a day is plausible, and 40.1 isn't" {
  expect last_doubts([(1, each(1, 2)), (3, 2)]).is_empty()
  expect last_doubts([(1, each(1, 2)), (4, 2)]) == [:too_fast]
}

test "more stamps don't hide a fast day, and nor does turning back" {
  expect last_doubts([(1, 1), (2, 2), (3, 2), (4, 2)]) == [:too_fast]
  expect last_doubts([(2, 1), (3, 2), (4, 2), (2, 2)]) == [:too_fast]
}

test "dates with no stamps give more time, but not between two stamps of one date" {
  expect last_doubts([(1, 1), (5, 3)]).is_empty()
  expect last_doubts([(1, 1), (5, 3), (6, 3)]) == [:too_fast]
  expect last_doubts([(1, 1), (1, 20), (4, 20)]) == [:too_fast]
}

test "a long leg with no stamps is doubtful at any pace, and so is a jump" {
  expect last_doubts([(1, 1), (6, 20)]) == [:few_stamps]
  expect last_doubts([(1, 1), (9, 2)]) == [:no_path]
}

test "keepers are asked about each end of a doubtful day, and about no other" {
  days = days_from([(1, 1), (2, 2), (3, 3), (6, 3)])
  expect days.flat_map(day => day.doubtful_stays())
    == [Visit { town: 2, date: may(2) }, Visit { town: 6, date: may(3) }]
}

test "coming back round a loop with equal sides is taken to retrace the route out" {
  network = network_of([(1, 2, 5), (2, 4, 15), (1, 3, 15), (3, 4, 5)])
  stamps = [1, 4, 1].map(town => Stamp { id: 0, town, date: may(1) })
  expect Set.of(days_of(network, stamps)[0].steps().map(step => step.stretch())).size == 2
}

fn every_shortest_route(network: Network, leg: Leg) -> List<List<Step>> {
  routes = every_route(network, [leg.from.town], [], leg.to.town)
  least = routes.map(steps => cost(steps, Set())).min()
  routes.filter(steps => least == cost(steps, Set()))
}

test "a tie goes to the least that's new after every untied leg on foot, and the ties before it" (
  seed: u32,
) {
  // With only two lengths, many routes tie.
  var rng = random.new(seed), network = Network()
  for to in 1..=6 {
    for from in 1..to {
      if rng.below(2) == 0 {
        network.add(from, to, if rng.below(3) == 0 { 20 } else { 10 })
      }
    }
  }

  stamps = List.filled_by(8, id => Stamp {
    id,
    town: 1 + rng.below(6),
    date: may(1 + rng.below(4)),
    is_by_ride: rng.below(4) == 0,
  })

  legs = days_of(network, stamps).flat_map(day => day.legs.filter(leg => not leg.is_ride))
  choices = legs.map(leg => every_shortest_route(network, leg))
  untied = choices.filter(routes => routes.size == 1)
  var walked = Set.of(untied.flat_map(routes => routes[0].map(step => step.stretch())))
  for i, leg in legs {
    expect leg.route.map(steps => cost(steps, walked))
      == choices[i].map(steps => cost(steps, walked)).min()
    for step in leg.steps() { walked.add(step.stretch()) }
  }
}

// ## Rides

test "a mark has no effect on the first stamp, or in the same town as the one before" {
  stamps = [(1, 1), (1, 3), (5, 3)]
  expect days_from(stamps, marked: [0, 1]) == days_from(stamps)
}

test "a ride is no part of a day's distance, and raises no doubt even with no path" {
  stamps = [(1, 1), (2, 2), (each(6, 9), 2)]
  expect days_from(stamps, marked: [2])[1].walked() == 20
  expect last_doubts(stamps, marked: [2]).is_empty()
  expect last_doubts([(1, 1), (6, 20)], marked: [1]).is_empty()
}

test "the legs on foot are added up across a ride, and judged as on any day" {
  expect last_doubts([(1, 1), (2, 2), (4, 2), (5, 2)], marked: [2]).is_empty()
  expect last_doubts([(1, 1), (2, 2), (5, 2), (6, 2)], marked: [2]) == [:too_fast]
  expect last_doubts([(1, 1), (2, 2), (9, 2)], marked: [1]) == [:no_path]
  expect last_doubts([(1, 1), (6, 20), (9, 20)], marked: [2]) == [:few_stamps]
}

test "dates with no stamps allow nothing extra after a ride, but do before one" {
  expect days_from([(9, 1), (1, 5), (3, 5)], marked: [1])[1].days_taken() == 1
  expect last_doubts([(9, 1), (1, 5), (3, 5)], marked: [1]).is_empty()
  expect last_doubts([(9, 1), (1, 5), (4, 5)], marked: [1]) == [:too_fast]
  expect last_doubts([(1, 1), (5, 3), (9, 3)], marked: [2]).is_empty()
}

test "on a day with a ride, keepers are asked about the ends of its legs on foot" {
  stamps = [(9, 1), (1, 2), (3, 2), (5, 2), (6, 2), (2, 2)]
  expect days_from(stamps, marked: [1, 3, 5])[1].doubtful_stays()
    == [Visit { town: 1, date: may(2) }, Visit { town: 6, date: may(2) }]

  // A rest isn't a leg on foot, though it begins a day that has no ride.
  rested = [(1, 1), (1, 2), (5, 2), (6, 2)]
  expect days_from(rested, marked: [3])[1].doubtful_stays()[0].date == may(2)
  expect days_from(rested)[1].doubtful_stays()[0].date == may(1)
}

// ## Adding up

test "a stretch that's walked again counts once, for the first day" {
  walk = Walk { days: days_from([(1, 1), (3, 1), (2, 2), (4, 3)]) }
  expect walk.distance() == 40.1
  expect walk.credits().map(credit => credit.date.day) == [1, 1, 3]
}

test "a stretch from a day that's left out still counts if it's walked on another" {
  days = days_from([(1, 1), (5, 2), (4, 3)])
  expect Walk { days }.distance() == 60 and Walk { days }.open_days() == [days[1]]
  expect Walk { days, rulings: [ruled(days[1], :counted)] }.distance() == 60
  expect Walk { days, rulings: [ruled(days[1], :left_out)] }.distance() == 19.9
}

test "a ruling lapses if its own day changes, and not if another does" {
  rulings = [ruled(days_from([(1, 1), (5, 2)])[1], :counted)]
  expect Walk { days: days_from([(1, 1), (5, 2), (6, 3)]), rulings }.open_days().is_empty()
  expect Walk { days: days_from([(1, 1), (6, 2)]), rulings }.open_days().size == 1
}

type Town = Int where 1 <= it <= 6
type DayOfMonth = Int where 1 <= it <= 9

test "along one road, the distance is that between the furthest stamps" (
  stamps: List<(Town, DayOfMonth)>,
) {
  milestones = stamps.map(((town, _)) => [0, 200, 400, 401, 600, 850][town - 1])
  expected = (milestones.max() else 0) - (milestones.min() else 0)
  expect Walk {
    days: days_from(stamps.map(((town, day)) => (Int(town), Int(day)))),
  }.distance().units == expected
}
