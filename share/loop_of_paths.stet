// A loop that a path makes with others. It's *close* if its longest path is about as long as the
// rest, since those two routes may then be the same ground.
import ./geography { Km }
import ./route { Step, length_of, span }

// The path that was entered comes first, and then the route back to where it starts.
pub data Loop { steps: List<Step> } where steps.size > 0

// Of several that are equally long, this is the first.
pub fn Loop.longest(self) -> Step {
  claim @steps.has(result) and every step in @steps { step.length <= result.length }

  @steps.min_by(step => -step.length.units) else panic("a loop has steps")
}

// The other route between the longest path's towns, from its end round to its start.
pub fn Loop.rest(self) -> List<Step> {
  at = @steps.find(@longest()) else panic("it's one of them")
  @steps[at + 1..] + @steps[..at]
}

pub fn Loop.is_close(self) -> Bool {
  spec longest = @longest().length.units
  claim result == (9 * longest <= 10 * (span(@steps) - longest) <= 11 * longest)

  @is_about_half(@longest().length)
}

// Whether a path of this length would be within a tenth of itself of the rest of the loop.
pub fn Loop.is_about_half(self, length: Km) -> Bool {
  rest = length_of(@steps) - length
  (length - rest).units.abs() * 10 <= length.units
}
