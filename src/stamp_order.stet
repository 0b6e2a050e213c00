// The order of a credential's stamps, in which a removed one keeps its place for Undo. The server
// holds it, since any of a walker's tabs may add, move or remove a stamp meanwhile.
import ../share/credential { Stamp }

// Enough to undo emptying a full credential. It keeps a walker from growing one without end.
const most_undone = 400

// `ids` has the stamps and the removed ones together, in order. A stamp that isn't there yet comes
// after them all. `removed` goes from the earliest removal to the latest.
pub data StampOrder { ids: List<Int> = [], removed: List<Int> = [] }

pub fn StampOrder.remove(edit self, edit stamps: List<Stamp>, id: Int) -> Stamp? {
  claim result == (old stamps).first_where(stamp => stamp.id == id)

  at = try stamps.find_where(stamp => stamp.id == id)
  @catch_up(stamps)
  @removed.push(id)
  if @removed.size > most_undone {
    forgotten = @removed.remove(0)
    @ids.retain(it => it != forgotten)
  }

  stamps.remove(at)
}

pub fn StampOrder.put_back(edit self, edit stamps: List<Stamp>, take stamp: Stamp) {
  require @removed.has(stamp.id)
  claim is_permutation(stamps, old stamps + [stamp]) and @ids == old @ids

  @removed.retain(it => it != stamp.id)
  stamps.push(stamp)
  @arrange(edit stamps)
}

// Puts a stamp just before another, or else last.
pub fn StampOrder.move(edit self, edit stamps: List<Stamp>, id: Int, before: Int?) {
  claim is_permutation(stamps, old stamps)

  @catch_up(stamps)
  @ids.retain(it => it != id)
  @ids.insert(@ids.find_where(it => before == it) else @ids.size, id)
  @arrange(edit stamps)
}

fn StampOrder.catch_up(edit self, stamps: [Stamp]) {
  listed = Set.of(@ids)
  @ids.extend(stamps.map(stamp => stamp.id).filter(id => not listed.has(id)))
}

fn StampOrder.arrange(self, edit stamps: List<Stamp>) {
  stamps.sort_by(stamp => @ids.find(stamp.id) else @ids.size)
}
