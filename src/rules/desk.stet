// The rules for whose walks the desk decides on, and for sending one back.
part of state

fn desk_rules(before: State, after: State, actor: Actor, edit tx: saved_state.Tx) {
  set_aside = every_change(before, after, change => {
    change.is_by_walker(actor) or not is_disabled(tx.members, change.owner)
  })

  kept_aside = tx.keeps_rule("the desk decides nothing for a disabled walker", set_aside)
  proved require kept_aside

  explained = every_change(before, after, change => change.explains_a_return())
  kept_explained =
    tx.keeps_rule("a credential is never sent back without an explanation", explained)
  proved require kept_explained
}

fn Change.explains_a_return(self) -> Bool {
  is_returned = @was?.stage != :returned and @now?.stage == :returned
  not is_returned
    or (@now?.history.last()?.kind is some(:sent_back(text)) and not looks_blank(text))
}
