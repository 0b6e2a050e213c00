// A route is a list of steps, each along one path.
import ./geography { Km, Length, Stretch, TownId }

pub data Step { from: TownId, to: TownId, length: Length }

pub fn Step.stretch(self) -> Stretch { geography.stretch(@from, @to) }

pub fn length_of(steps: [Step]) -> Km { steps.sum(step => Km(step.length)) }
