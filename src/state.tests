// These tests break each rule on purpose. The mutations never do, so nothing else would notice if
// one were weakened.

fn sample_state() -> State {
  var sample = State {}
  sample.towns.insert(1, Town { name: "Sarria" })
  sample.towns.insert(2, Town { name: "Portomarín" })
  sample.towns.insert(3, Town { name: "Melide" })
  sample.paths.insert((1, 2), Path { length: 22.2 })
  sample
}

// Returns whether the rules let someone make this edit. Vera is a volunteer, and the rest walkers.
fn is_allowed(user_id: Str, make_edit: fn(edit State)) -> Bool {
  before = sample_state()
  role: Role = if user_id == "vera" { :volunteer } else { :walker }
  var after = copy before, tx = saved_state.fake_tx(user_id, Moment.epoch(), role.rank())
  make_edit(edit after)
  saved_state.run_rules(before, after, edit tx)
  tx.broken_rule is none
}

test "only a volunteer can set someone else's name" {
  expect is_allowed(each("ana", "vera"), db => db.names.put("ana", "Ana"))
  expect not is_allowed("bo", db => db.names.put("ana", "Ana"))
}

test "only a volunteer changes the towns and paths" {
  expect is_allowed("vera", db => db.towns.put(1, Town { name: "Samos" }))
  expect not is_allowed("ana", db => db.towns.put(each(1, 9), Town { name: "Samos" }))
  expect is_allowed("vera", db => db.paths.remove((1, 2)))
  expect not is_allowed("ana", db => db.paths.remove((1, 2)))
}

test "a path joins two towns, and is saved once" {
  expect is_allowed("vera", db => db.paths.put((2, 3), Path { length: 5 }))
  expect not is_allowed("vera", db => db.paths.put(each((2, 1), (2, 2), (2, 9)), Path {
    length: 5,
  }))
}

test "a town is never removed" { expect not is_allowed("vera", db => db.towns.remove(3)) }
