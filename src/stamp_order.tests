import ./helpers/samples { may }

fn stamp(id: Int) -> Stamp { Stamp { id, town: 1, date: may(1) } }

type Id = Int where 1 <= it <= 6

// `toggle` removes a stamp, or puts it back. `push` adds one as older builds did.
type Step = add | push | toggle(Id) | move(Id, before: Id?)

// It starts as an earlier build would have saved it, with stamps that were moved and no order.
test "the stamps are those of a list in which a removed one is only hidden" (steps: List<Step>) {
  var model: List<Int> = [3, 1, 2], hidden = Set<Int>()
  var order = StampOrder {}, stamps = model.map(stamp)
  for step in steps {
    match step {
      :add => {
        model.push(model.size + 1)
        order.add(edit stamps, stamp(model.size))
      }
      :push => {
        model.push(model.size + 1)
        stamps.push(stamp(model.size))
      }
      :toggle(id) if hidden.has(id) => {
        hidden.swap_remove(id)
        order.put_back(edit stamps, stamp(id))
      }
      :toggle(id) => {
        expect order.remove(edit stamps, id)?.id == model.first_where(it => it == id)
        if model.has(id) { hidden.add(id) }
      }
      :move(id, before) => {
        is_there = model.has(id) and not hidden.has(id)
        expect order.move(edit stamps, id, before) == is_there
        if is_there {
          model.retain(it => it != id)
          model.insert(model.find_where(it => before == it) else model.size, id)
        }
      }
    }

    expect stamps.map(it => it.id) == model.filter(id => not hidden.has(id))
  }
}
