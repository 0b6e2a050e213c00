// The order of a credential's stamps, in which a removed one keeps its place for Undo. The server
// holds it, since any of a walker's tabs may add, move or remove a stamp meanwhile.
import ../share/credential { Stamp }

// Two stamps a day, for over half a year.
pub const most_stamps = 400

// Enough to undo emptying a full credential. It keeps a walker from growing one without end.
const most_undone = most_stamps

// `ids` has the stamps and the removed ones together, in order. `removed` goes from the earliest
// removal to the latest.
pub data StampOrder { ids: List<Int> = [], removed: List<Int> = [] }

pub fn StampOrder.add(edit self, edit stamps: List<Stamp>, take stamp: Stamp) {
  claim stamps == old stamps + [stamp]

  @adopt_older(stamps)
  @ids.push(stamp.id)
  stamps.push(stamp)
}

pub fn StampOrder.remove(edit self, edit stamps: List<Stamp>, id: Int) -> Stamp? {
  claim result == (old stamps).first_where(stamp => stamp.id == id)

  at = try stamps.find_where(stamp => stamp.id == id)
  @adopt_older(stamps)
  @removed.push(id)
  if @removed.size > most_undone {
    forgotten = @removed.remove(0)
    @ids.retain(it => it != forgotten)
  }

  stamps.remove(at)
}

pub fn StampOrder.can_put_back(self, id: Int) -> Bool { @removed.has(id) }

pub fn StampOrder.put_back(edit self, edit stamps: List<Stamp>, take stamp: Stamp) {
  require @can_put_back(stamp.id)
  claim is_permutation(stamps, old stamps + [stamp]) and @ids == old @ids

  @removed.retain(it => it != stamp.id)
  stamps.push(stamp)
  @arrange(edit stamps)
}

// Puts a stamp just before another, or else last. Returns false if there's no such stamp.
pub fn StampOrder.move(edit self, edit stamps: List<Stamp>, id: Int, before: Int?) -> Bool {
  claim is_permutation(stamps, old stamps)

  if not stamps.any(stamp => stamp.id == id) { return false }
  @adopt_older(stamps)
  @ids.retain(it => it != id)
  @ids.insert(@ids.find_where(it => before == it) else @ids.size, id)
  @arrange(edit stamps)
  true
}

// Saved credentials may end with stamps that aren't in `ids`, since older builds added stamps
// without listing them. Otherwise this does nothing.
fn StampOrder.adopt_older(edit self, stamps: [Stamp]) {
  listed = @ids.size - @removed.size
  @ids.extend(stamps[listed..].map(stamp => stamp.id))
}

// Stamps that haven't been adopted yet stay last.
fn StampOrder.arrange(self, edit stamps: List<Stamp>) {
  stamps.sort_by(stamp => @ids.find(stamp.id) else @ids.size)
}
