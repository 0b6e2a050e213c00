// The rules that every change has to follow, whichever mutation made it. If one is broken, nothing
// is saved. The mutations check first, so that they can say what's wrong.
part of state

fn check_atlas(before: State, after: State, edit tx: saved_state.Tx) {
  State { towns, paths, keepers, .. } = after

  same_atlas = towns.all_changes(before.towns, (_, _, _) => false)
    and paths.all_changes(before.paths, (_, _, _) => false)
    and keepers.all_changes(before.keepers, (_, _, _) => false)
  tx.guard_rule(
    "only a volunteer changes the towns, paths and keepers",
    is_volunteer(tx) or same_atlas,
  )

  // A path that was also saved the other way round could count twice.
  joins_towns = paths.all_changes(before.paths, ((low, high), old_path, _) => {
    old_path is not none or (low < high and towns.has(low) and towns.has(high))
  })

  tx.guard_rule("a path joins two towns, and is saved once", joins_towns)

  towns_stay = towns.all_changes(before.towns, (_, _, town) => town is not none)
  tx.guard_rule("a town is never removed", towns_stay)
}

fn check_answers(before: State, after: State, edit tx: saved_state.Tx) {
  own_town = after.answers.all_changes(before.answers, ((walker, town, _, keeper), _, answer) => {
    answer is not none
      and keeper == tx.user_id
      and keeper != walker
      and before.keepers.has((keeper, town))
  })

  tx.guard_rule("a keeper answers only for others' stays in their own town", own_town)
}

fn is_volunteer(tx: saved_state.Tx) -> Bool { tx.role >= Role.volunteer.rank() }

// One credential's change. It's none before it's started, and after it's deleted.
data Change { owner: Text, was: Credential?, now: Credential? }

fn check_credentials(before: State, after: State, edit tx: saved_state.Tx) {
  same_owner = after.credentials.all_changes(before.credentials, (_, was, now) => {
    was is none or now is none or was?.owner == now?.owner
  })

  tx.guard_rule("a credential never changes hands", same_owner)

  own_stamps = every_change(before, after, change => {
    change.was?.stamps == change.now?.stamps
      or (change.owner == tx.user_id and change.was?.stage.is_editable != false)
  })

  tx.guard_rule(
    "only its walker changes a credential's stamps, and only while they have it",
    own_stamps,
  )
}

fn check_stages(before: State, after: State, edit tx: saved_state.Tx) {
  in_turn = every_change(
    before,
    after,
    change => match mover(change.was?.stage, change.now?.stage) {
      :unmoved => true
      :walker => change.owner == tx.user_id
      :desk => is_volunteer(tx) and change.owner != tx.user_id
      :nobody => false
    },
  )
  tx.guard_rule(
    "only its walker sends a credential, and only another volunteer decides on it",
    in_turn,
  )

  desk_rules = every_change(before, after, change => {
    now = change.now else return true
    (change.was?.rulings else []) == now.rulings
      or (is_volunteer(tx) and change.owner != tx.user_id and change.was?.stage == :at_desk)
  })

  tx.guard_rule("only another volunteer rules on a day, and only at the desk", desk_rules)

  explained = every_change(before, after, change => {
    change.was?.stage == :returned
      or change.now?.stage != :returned
      or change.now?.history.last()?.kind is some(:sent_back(_))
  })

  tx.guard_rule("a credential is never sent back without an explanation", explained)
}

fn check_certificates(before: State, after: State, edit tx: saved_state.Tx) {
  final = every_change(before, after, change => change.was?.stage != :certified)
  tx.guard_rule("a certified credential never changes", final)

  reviewed = every_change(before, after, change => {
    grant = change.now?.grant else return true
    grant.walk.open_days().is_empty()
  })

  tx.guard_rule("no certificate is granted until every doubtful day has been ruled on", reviewed)

  earned = every_change(before, after, change => {
    now = change.now else return true
    grant = now.grant else return now.stage is not :certified
    now.stage is :certified
      and grant.walk == now.rebuilt(after.network())
      and grant.certificate.distance == grant.walk.distance()
  })

  tx.guard_rule("a certificate is for the distance that its stamps show", earned)

  once = every_change(before, after, change => {
    certificate = change.now?.grant?.certificate else return true
    rows = after.credentials.all_with_key(it => it.owner, change.owner).values()
    extents = rows.filter_map(row => opened(row)?.grant?.certificate.extent)
    extents.count(extent => extent.shares_a_date(certificate.extent)) == 1
  })

  tx.guard_rule("nobody gets two certificates for the same day", once)
}

type Mover = unmoved | walker | desk | nobody

fn mover(from: Stage?, to: Stage?) -> Mover {
  if from == to { return :unmoved }
  match (from, to) {
    (none | some(:at_desk), some(:draft)) => :walker
    (some(:draft | :returned), none | some(:at_desk)) => :walker
    (some(:at_desk), some(:returned | :certified)) => :desk
    else => :nobody
  }
}

fn every_change(before: State, after: State, holds: fn(Change) -> Bool) -> Bool {
  after.credentials.all_changes(before.credentials, (_, was, now) => {
    holds(Change {
      owner: was?.owner else (now?.owner else ""),
      was: opened(was),
      now: opened(now),
    })
  })
}

fn opened(row: Private<Credential>?) -> Credential? {
  stored = try row
  stored.read(private_rows.read_as(stored.owner))
}
