import ./helpers/samples { network_of }

fn towns_on(found: List<Step>?) -> List<TownId>? { found.map(steps => steps.map(step => step.to)) }

test "the shortest route wins, even if it passes more towns" {
  network = network_of([(1, 4, 30), (1, 2, 10), (3, 2, 10), (3, 4, 9.9)])
  expect towns_on(network.shortest(1, 4, Set())) == some([2, 3, 4])
  expect towns_on(network.shortest(4, 1, Set.of([(1, 4)]))) == some([3, 2, 1])
}

test "a town is no distance from itself, and an island can't be reached" {
  network = network_of([(1, 2, 10), (3, 4, 10)])
  expect towns_on(network.shortest(7, 7, Set())) == some([])
  expect network.shortest(1, each(3, 7), Set()) is none
}

test "a tie goes to the side that has already been walked" {
  network = network_of([(1, 2, 5), (2, 4, 15), (1, 3, 15), (3, 4, 5)])
  expect towns_on(network.shortest(4, 1, Set.of([(1, 2), (2, 4)]))) == some([2, 1])
  expect towns_on(network.shortest(4, 1, Set.of([(1, 3), (3, 4)]))) == some([3, 1])
}

type FewTowns = Int where 1 <= it <= 5
type FewKm = Int where 1 <= it <= 3

test "it agrees with trying every route" (drawn: List<(FewTowns, FewTowns, FewKm, Bool)>) {
  var network = Network(), seen = Set<Stretch>(), walked = Set<Stretch>()
  for (from, to, km, is_walked) in drawn {
    ends = geography.stretch(from, to)
    if from == to or seen.has(ends) { continue }
    seen.add(ends)
    if is_walked { walked.add(ends) }
    network.add(from, to, Km.units(km * 10))
  }

  best = every_route(network, [1], [], 5).map(steps => cost(steps, walked)).min()
  expect network.shortest(1, 5, walked).map(steps => cost(steps, walked)) == best
}

// A route's length, and how much of it is new.
pub fn cost(steps: [Step], walked: Set<Stretch>) -> (Int, Int) {
  (length_of(steps).units, length_of(steps.filter(step => not walked.has(step.stretch()))).units)
}

pub fn every_route(
  network: Network,
  passed: [TownId],
  steps: [Step],
  goal: TownId,
) -> List<List<Step>> {
  here = passed[passed.size - 1]
  if here == goal { return [steps] }
  exits = network.exits.get(here) else return []
  onward = exits.filter(step => not passed.has(step.to))
  onward.flat_map(step => every_route(network, passed + [step.to], steps + [step], goal))
}
