import time { Date }
import ./geography { Km }

// Where and when a walk began and ended.
pub data Extent { from: Text, to: Text, first: Date, last: Date }

pub fn Extent.shares_a_date(self, other: Extent) -> Bool {
  claim every date: Date {
    if @first <= date <= @last and other.first <= date <= other.last { result }
  }

  claim if @last < other.first or other.last < @first { not result }

  @first <= other.last and other.first <= @last
}

// The walking stopped in one town, and began again in another.
pub data Break { from: Text, to: Text }

// It holds names and not ids, so that it reads the same whatever is renamed later. One that was
// granted before breaks were recorded has none.
pub data Certificate {
  number: Int,
  walker: Text,
  extent: Extent,
  breaks: List<Break> = [],
  distance: Km,
  by: Text,
  at: Moment,
}
