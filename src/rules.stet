// The rules that every change has to follow, whichever mutation made it. If one is broken, nothing
// is saved. The mutations check first, so that they can say what's wrong.
//
// Each subject has a file in rules/, with its rules and then their checks. Where a spec function
// says something for the proofs, the function below it tests the same thing for the rules.
part of state

pub State is saved_state.Stored {
  keeps_members = true
  keeps_jobs = true
  staff_role = Role.volunteer.rank()  // The lowest rank for an export that takes `Staff`.

  // Each rule is checked after every change. Those with a `proved require` are also proved for
  // every mutation.
  fn rules(before: State, after: State, edit tx: saved_state.Tx) {
    // A new table won't compile until it's listed here, as a reminder that it needs a rule.
    State {
      names: _,
      towns: _,
      paths: _,
      duplicates: _,
      keepers: _,
      answers: _,
      credentials: _,
      certificates_granted: _,
    } = after

    actor = Actor { id: tx.user_id, is_volunteer: tx.role >= Role.volunteer.rank() }

    name_rules(before, after, actor, edit tx)
    atlas_rules(before, after, actor, edit tx)
    merge_rules(before, after, edit tx)
    answer_rules(before, after, actor, edit tx)
    credential_rules(before, after, actor, edit tx)
    desk_rules(before, after, actor, edit tx)
    ruling_rules(before, after, actor, edit tx)
    certificate_rules(before, after, actor, edit tx)
    register_rules(before, after, edit tx)

    // The rules above are enough for this, so it's proved and never run. It has to stay in this
    // function, which only passes their proofs on to the mutations if it has one of its own.
    if not tx.skips_proof {
      proved require if before.has_distinct_numbers() { after.has_distinct_numbers() }
    }
  }

  // The rules only see changes. When a new build starts, `before` is empty, and this sees all the
  // rows that others have saved.
  fn invariants(before: State, after: State, edit checks: saved_state.Checks) {
    checks.guard_rule(
      "the certificates are numbered from 1 to their count",
      before.credentials.size() > 0 or after.is_numbered_in_turn(),
    )
  }
}

// Whoever is making a change.
data Actor { id: Text, is_volunteer: Bool }

// One credential's change. It's none before it's started, and after it's deleted.
data Change { owner: Text, was: Credential?, now: Credential? }

fn every_change(before: State, after: State, holds: fn(Change) -> Bool) -> Bool {
  after.credentials.all_changes(before.credentials, (_, was, now) => {
    owner = was?.owner else (now?.owner else "")
    holds(Change { owner, was: opened(was), now: opened(now) })
  })
}

fn opened(row: Private<Credential>?) -> Credential? {
  stored = try row
  stored.read(private_rows.read_as(stored.owner))
}

fn Change.is_by_walker(self, actor: Actor) -> Bool { actor.id == @owner }
fn Change.is_by_desk(self, actor: Actor) -> Bool { actor.is_volunteer and actor.id != @owner }
