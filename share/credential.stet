// The parts of a credential that both the server and the page use.
import time { Date }
import ./days { Visit }
import ./geography { TownId }

pub type Title = Text
  where not it.is_blank() and it.char_count() <= 80, "Name your walk, in up to 80 characters."

pub type Place = Text where it.char_count() <= 80, "Keep the place to 80 characters."

// `place` is the hostel, church or bar that gave the stamp. `is_by_ride` is the walker's mark that
// they didn't get there on foot.
pub data Stamp {
  key id: Int,
  town: TownId,
  date: Date,
  place: Place = "",
  is_by_ride: Bool = false,
}

pub fn Stamp.visit(self) -> Visit { Visit { town: @town, date: @date } }

pub table Stage | label: Str    | is_editable: Bool {
  draft         | "Draft"       | true
  at_desk       | "At the desk" | false
  returned      | "Sent back"   | true
  certified     | "Certified"   | false
}

pub type Explanation = Text
  where not it.is_blank() and it.char_count() <= 1_000,
    "Tell the walker what's missing, in up to 1,000 characters."

pub type EventKind = sent | taken_back | sent_back(Explanation) | granted

// `by` is the name of whoever did it.
pub data Event { kind: EventKind, by: Text, at: Moment }

pub table EventKind.leads_to(self) -> Stage {
  :sent         => :at_desk
  :taken_back   => :draft
  :sent_back(_) => :returned
  :granted      => :certified
}
