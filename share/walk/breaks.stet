// Where the walking stopped in one town and began again in another.
part of walk

// Wherever a walked leg begins in another town than the one where the last ended, this has those
// two towns, the earlier first.
pub fn Walk.breaks(self) -> List<(TownId, TownId)> {
  spec legs = @days.flat_map(day => @towns_walked(day))
  claim result
    == range_list(1, legs.size).map(i => (legs[i - 1].1, legs[i].0)).filter(gap => gap.0 != gap.1)

  // A walk that's shown with no break never skips from one town to another.
  claim result.is_empty() == (every i in 1..legs.size { legs[i - 1].1 == legs[i].0 })

  gaps_between(@days.flat_map(day => @towns_walked(day)))
}

// Where each of the day's walked legs begins and ends.
fn Walk.towns_walked(self, day: Day) -> List<(TownId, TownId)> {
  claim result == range_list(0, day.legs.size)
    .filter(at => @was_walked(day, at))
    .map(at => (day.legs[at].from.town, day.legs[at].to.town))

  @walked_on(day).map(at => (day.legs[at].from.town, day.legs[at].to.town))
}

fn gaps_between(legs: [(TownId, TownId)]) -> List<(TownId, TownId)> {
  claim result
    == range_list(1, legs.size).map(i => (legs[i - 1].1, legs[i].0)).filter(gap => gap.0 != gap.1)
  claim result.is_empty() == (every i in 1..legs.size { legs[i - 1].1 == legs[i].0 })

  var gaps = List<(TownId, TownId)>()
  for at in 1..legs.size {
    invariant gaps
      == range_list(1, at).map(i => (legs[i - 1].1, legs[i].0)).filter(gap => gap.0 != gap.1)
    invariant gaps.is_empty() == (every i in 1..at { legs[i - 1].1 == legs[i].0 })

    (stopped, resumed) = (legs[at - 1].1, legs[at].0)
    if stopped != resumed { gaps.push((stopped, resumed)) }
  }

  gaps
}
