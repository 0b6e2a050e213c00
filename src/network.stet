// Finds the shortest route between two towns. The graph library isn't used, since ties have to be
// broken by what has already been walked.
import ../share/geography { Km, Length, Stretch, TownId }
import ../share/route { Step, length_of, span }

// The steps that lead out of each town.
pub type Network { exits: Map<TownId, List<Step>> = Map() }
  claim every town, steps in @exits {
    every step in steps { step.from == town }
  }

pub fn Network.new() -> Network {
  claim every step: Step { not result.has(step) }

  Network {}
}

// Adds a path that can be walked both ways.
pub fn Network.add(edit self, from: TownId, to: TownId, length: Length) {
  claim every step: Step {
    @has(step)
      == ((old self).has(step)
        or (step.length == length
          and ((step.from, step.to) == (from, to) or (step.from, step.to) == (to, from))))
  }

  @exits.get_or_insert(from, []).push(Step { from, to, length })
  @exits.get_or_insert(to, []).push(Step { from: to, to: from, length })
}

pub spec fn Network.has(self, step: Step) -> Bool {
  @exits.get(step.from) is some(steps) and steps.has(step)
}

// Whether these steps, one after another, go from one town to the other along known paths.
pub spec fn Network.leads(self, steps: [Step], from: TownId, to: TownId) -> Bool {
  last = steps.last() else return from == to
  last.to == to and @has(last) and @leads(steps[..steps.size - 1], from, last.from)
}

// Whether `found` is a real route that no other beats, or is none because there's no route at all.
pub spec fn Network.is_shortest(self, found: List<Step>?, from: TownId, to: TownId) -> Bool {
  (if found is some(steps) { @leads(steps, from, to) } else { true }) and every other: List<Step> {
    if @leads(other, from, to) { found is some(best) and span(best) <= span(other) }
  }
}

// Of two routes that are equally short, this takes the one with less that isn't already `walked`.
// Otherwise, going there and back could be credited for both sides of a loop.
pub fn Network.shortest(self, from: TownId, to: TownId, walked: Set<Stretch>) -> List<Step>? {
  claim @is_shortest(result, from, to)

  @find(from, to, walked).route
}

// `is_tied` says that another route is just as short.
pub data Finding { route: List<Step>?, is_tied: Bool }

pub fn Network.find(self, from: TownId, to: TownId, walked: Set<Stretch>) -> Finding {
  claim @is_shortest(result.route, from, to)

  var search = Search { best: Map.of([from], town => (town, Candidate {})), open: Set.of([from]) }
  loop {
    invariant search.is_sound(self, from) and search.is_closed(self)
    invariant if search.best.has(to) { search.open.has(to) }

    town = search.nearest() else {
      prove every other: List<Step> { not @leads(other, from, to) } by {
        if @leads(other, from, to) {
          search.misses_nothing(self, other, from, to, span(other) + 1)
        }
      }

      return Finding { route: none, is_tied: false }
    }

    if town == to {
      prove every other: List<Step> {
        if @leads(other, from, to) { search.best[to].length <= span(other) }
      } by {
        if @leads(other, from, to) {
          search.misses_nothing(self, other, from, to, search.best[to].length)
        }
      }

      return Finding { route: search.best[to].steps, is_tied: search.best[to].is_tied }
    }

    search.explore(self, from, town, walked)
  }
}

// A route that's being tried. Its lengths are in tenths of a kilometer.
data Candidate { steps: List<Step> = [], length: Int = 0, unwalked: Int = 0, is_tied: Bool = false }

// Dijkstra's search. `best` has the best route so far to each town that has been reached, and
// `open` has the towns whose exits are still to be tried.
data Search { best: Map<TownId, Candidate>, open: Set<TownId> }

fn Search.nearest(self) -> TownId? {
  claim if result is some(town) {
    @open.has(town) and every other in @open { @best[town].length <= @best[other].length }
  } else {
    every town: TownId { not @open.has(town) }
  }

  @open.keys().min_by(town => @best[town].length)
}

fn Search.explore(edit self, network: Network, start: TownId, town: TownId, walked: Set<Stretch>) {
  proved require @is_sound(network, start) and @is_closed(network) and @open.has(town)
  claim @is_sound(network, start) and @is_closed(network)
  claim every other: TownId {
    if other != town and @best.has(other) and not @open.has(other) {
      (old @best).has(other) and not (old @open).has(other)
    }
  }

  so_far = copy @best[town]
  if network.exits.get(town) is some(exits) {
    for at, step in exits {
      invariant @is_sound(network, start) and @is_closed(network)
      invariant @open.has(town) and @best.get(town) == so_far
      invariant every i in 0..at { @reaches(exits[i].to, so_far.length + exits[i].length.units) }
      invariant every other: TownId {
        if @best.has(other) and not @open.has(other) {
          (old @best).has(other) and not (old @open).has(other)
        }
      }

      var next = so_far.then(step, walked)
      if edit @best.get(step.to) is some(rival) {
        if next.length == rival.length {
          next.is_tied = true
          rival.is_tied = true
        }

        if not next.beats(rival) { continue }
      }

      @best[step.to] = next
      @open.add(step.to)
    }
  }

  @open.swap_remove(town)
}

fn Candidate.then(self, step: Step, walked: Set<Stretch>) -> Candidate {
  unwalked = if walked.has(step.stretch()) { 0 } else { step.length.units }
  Candidate {
    steps: @steps + [step],
    length: @length + step.length.units,
    unwalked: @unwalked + unwalked,
    is_tied: @is_tied,
  }
}

fn Candidate.beats(self, rival: Candidate) -> Bool {
  @length < rival.length or (@length == rival.length and @unwalked < rival.unwalked)
}

// ## Why the search is right

spec fn Search.reaches(self, town: TownId, within: Int) -> Bool {
  @best.get(town) is some(found) and found.length <= within
}

// Every route that it holds is real.
spec fn Search.is_sound(self, network: Network, start: TownId) -> Bool {
  @reaches(start, 0) and (every town in @open { @best.has(town) }) and every town, found in @best {
    network.leads(found.steps, start, town) and found.length == span(found.steps)
  }
}

// Every exit of a town that isn't open has been tried.
spec fn Search.is_closed(self, network: Network) -> Bool {
  every step: Step {
    if network.has(step) and @best.get(step.from) is some(found) and not @open.has(step.from) {
      @reaches(step.to, found.length + step.length.units)
    }
  }
}

// The search has already matched any route that's shorter than all of its open ones.
proof fn Search.misses_nothing(
  self,
  network: Network,
  steps: [Step],
  from: TownId,
  to: TownId,
  limit: Int,
) {
  require @reaches(from, 0) and @is_closed(network) and network.leads(steps, from, to)
  require every town in @open { @best.get(town) is some(found) and found.length >= limit }
  claim span(steps) >= limit or @reaches(to, span(steps))

  if steps.last() is some(last) {
    @misses_nothing(network, steps[..steps.size - 1], from, last.from, limit)
  }
}
