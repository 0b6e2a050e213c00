// The rules for the towns, the paths and who keeps which town.
part of state

fn atlas_rules(before: State, after: State, actor: Actor, edit tx: saved_state.Tx) {
  same_atlas = after.towns.all_changes(before.towns, (_, _, _) => false)
    and after.paths.all_changes(before.paths, (_, _, _) => false)
    and after.duplicates.all_changes(before.duplicates, (_, _, _) => false)
    and after.keepers.all_changes(before.keepers, (_, _, _) => false)
  kept_atlas = tx.keeps_rule(
    "only a volunteer changes the towns, paths and keepers, or merges towns",
    actor.is_volunteer or same_atlas,
  )
  proved require kept_atlas

  // A path that was also saved the other way round could count twice.
  joins_towns = after.paths.all_changes(before.paths, ((low, high), old_path, _) => {
    old_path is not none or (low < high and after.is_listed(low) and after.is_listed(high))
  })

  // This isn't proved, since the main Caminos are read from a file.
  tx.guard_rule("a path joins two towns, and is saved once", joins_towns)

  // Only new names are tested, since saved ones may be blank to look at, or alike.
  own_names = after.towns.all_changes(before.towns, (id, was, now) => {
    name = now?.name else return true
    is_its_own = after.towns_named(name).all(other => after.kept_town(other) == id)
    was?.name == name or (not looks_blank(name) and is_its_own)
  })

  tx.guard_rule("a town's new name can be seen, and is no other's", own_names)

  towns_stay = after.towns.all_changes(before.towns, (_, _, town) => town is not none)
  kept_towns = tx.keeps_rule("a town is never removed", towns_stay)
  proved require kept_towns
}

fn State.is_listed(self, id: TownId) -> Bool { @towns.has(id) and not @duplicates.has(id) }
