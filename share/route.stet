// A route is a list of steps, each along one path.
import ./geography { Km, Length, Stretch, TownId }

pub data Step { from: TownId, to: TownId, length: Length }

pub fn Step.stretch(self) -> Stretch {
  claim result == (min(@from, @to), max(@from, @to))

  geography.stretch(@from, @to)
}

// A route's length, in tenths of a kilometer.
pub spec fn span(steps: [Step]) -> Int { steps.sum(step => step.length.units) }

pub fn length_of(steps: [Step]) -> Km {
  claim result.units == span(steps)

  steps.sum(step => Km(step.length))
}
