// The rule for people's names.
part of state

fn name_rules(before: State, after: State, actor: Actor, edit tx: saved_state.Tx) {
  // A name goes on certificates, so a walker gives theirs just once, as they join.
  first_name = after.names.all_changes(before.names, (id, was, _) => id == actor.id and was is none)
  kept_names = tx.keeps_rule(
    "only a volunteer changes a name, or sets someone else's",
    actor.is_volunteer or first_name,
  )
  proved require kept_names
}
