// Finds the loop that a volunteer has to be asked about before a path is saved.
import ../share/geography { Length, Stretch }
import ../share/loop_of_paths { Loop }
import ../share/route { Step }
import ./network { Network }
import ./state { Paths, network_from }

// A loop that's already saved is left alone until a length in it changes.
pub fn close_loop(paths: Paths, ends: Stretch, length: Length) -> Loop? {
  if paths.get(ends)?.length == length { return none }
  close_loop_among(without(copy paths, ends), Step { from: ends.0, to: ends.1, length })
}

pub fn without(take paths: Paths, ends: Stretch) -> Paths {
  paths.remove(ends)
  paths
}

fn close_loop_among(others: Paths, entered: Step) -> Loop? {
  spec known = network_from(others)
  claim if result is some(found) {
    found.is_close()
      and found.steps[0] == entered
      and known.is_shortest(found.steps[1..], entered.to, entered.from)
  }

  // A path is only let by if there's no other route, or a shortest one makes no close loop.
  claim if result is none {
    known.is_shortest(none, entered.to, entered.from) or any found: Loop {
      not found.is_close()
        and found.steps[0] == entered
        and known.is_shortest(found.steps[1..], entered.to, entered.from)
    }
  }

  network = network_from(others)
  first = try shortest_loop(network, entered, Set())
  if first.is_close() { return first }

  // Another route back may be just as short. It's close if it has a path of about half the loop.
  halves = others.all().to_list().filter(((_, path)) => first.is_about_half(path.length))
  second = try shortest_loop(network, entered, Set.of(halves.map(half => half.0)))
  if second.is_close() { second } else { none }
}

fn shortest_loop(network: Network, entered: Step, preferred: Set<Stretch>) -> Loop? {
  route_back = try network.shortest(entered.to, entered.from, preferred)
  Loop { steps: [entered] + route_back }
}
