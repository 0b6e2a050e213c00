// The rules for whose a credential is, its stamps, and who may pass it to whom.
part of state

fn credential_rules(before: State, after: State, actor: Actor, edit tx: saved_state.Tx) {
  same_owner = after.credentials.all_changes(before.credentials, (_, was, now) => {
    was is none or now is none or was?.owner == now?.owner
  })

  kept_owner = tx.keeps_rule("a credential never changes hands", same_owner)
  proved require kept_owner

  own_stamps = every_change(before, after, change => change.respects_stamps(actor))
  kept_stamps = tx.keeps_rule(
    "only its walker changes a credential's stamps, and only while they have it",
    own_stamps,
  )
  proved require kept_stamps

  in_turn = every_change(before, after, change => change.moves_in_turn(actor))
  kept_turns = tx.keeps_rule(
    "only its walker sends a credential, and only another volunteer decides on it",
    in_turn,
  )
  proved require kept_turns

  // This isn't proved, since it adds up the rows that an index finds.
  has_room = every_change(before, after, change => change.fits_at_the_desk(after))
  tx.guard_rule("a walker has only so many stamps waiting at the desk", has_room)
}

fn Change.respects_stamps(self, actor: Actor) -> Bool {
  @was?.stamps == @now?.stamps
    or (@is_by_walker(actor) and @was?.stage is none | some(:draft | :returned))
}

fn Change.moves_in_turn(self, actor: Actor) -> Bool {
  match (@was?.stage, @now?.stage) {
    (none | some(:at_desk), some(:draft)) => @is_by_walker(actor)
    (some(:draft | :returned), none | some(:at_desk)) => @is_by_walker(actor)
    (some(:at_desk), some(:returned | :certified)) => @is_by_desk(actor)
    (from, to) => from == to
  }
}

// Anyone can join, and the desk's and the keepers' lists rebuild every walk that's waiting. This is
// about a dozen whole Caminos, at two stamps a day.
pub const most_stamps_waiting = 1_000

fn Change.fits_at_the_desk(self, after: State) -> Bool {
  if @was?.stage == :at_desk or @now?.stage != :at_desk { return true }
  theirs = after.credentials.all_with_key(it => it.owner, @owner).values()
  waiting = theirs.filter_map(row => opened(row)).filter(credential => credential.stage is :at_desk)
  waiting.sum(credential => credential.stamps.size) <= most_stamps_waiting
}
