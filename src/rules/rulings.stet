// The rules for rulings on doubtful days.
part of state

fn ruling_rules(before: State, after: State, actor: Actor, edit tx: saved_state.Tx) {
  by_the_desk = every_change(before, after, change => change.respects_rulings(actor))
  kept_rulings =
    tx.keeps_rule("only another volunteer rules on a day, and only at the desk", by_the_desk)
  proved require kept_rulings

  sound_rulings = every_change(before, after, change => change.adds_sound_rulings())
  kept_sound = tx.keeps_rule(
    "a ruling suits a doubtful day, is its date's only one, and explains what it leaves out",
    sound_rulings,
  )
  proved require kept_sound

  // The desk's list of lapsed rulings relies on this.
  remembered = every_change(before, after, change => change.forgets_no_ruling())
  kept_remembered = tx.keeps_rule("a ruling stays until its date is ruled on anew", remembered)
  proved require kept_remembered
}

fn Change.respects_rulings(self, actor: Actor) -> Bool {
  now = @now else return true
  (@was?.rulings else []) == now.rulings or (@is_by_desk(actor) and @was?.stage == :at_desk)
}

fn Change.adds_sound_rulings(self) -> Bool {
  now = @now else return true
  earlier = @was?.rulings else []
  earlier == now.rulings or has_sound_rulings(earlier, now.rulings)
}

pub spec fn are_sound_after(earlier: [Ruling], rulings: [Ruling]) -> Bool {
  opaque
  every ruling in rulings { earlier.has(ruling) or is_sound_among(ruling, rulings) }
}

spec fn is_sound_among(ruling: Ruling, rulings: [Ruling]) -> Bool {
  ruling.day.needs_a_person()
    and ruling.verdict.suits(ruling.day)
    and (ruling.verdict is :counted or not looks_blank(ruling.note))
    and rulings.count(other => other.day.date == ruling.day.date) == 1
}

fn has_sound_rulings(earlier: [Ruling], rulings: [Ruling]) -> Bool {
  claim result == are_sound_after(earlier, rulings)

  for at, ruling in rulings {
    // This also keeps the rules' proofs from reading what makes a day doubtful.
    invariant every i in 0..at {
      earlier.has(rulings[i]) or is_sound_among(rulings[i], rulings)
    }

    if earlier.has(ruling) { continue }
    if not ruling.day.is_doubtful() or not ruling.verdict.suits(ruling.day) { return false }
    if ruling.verdict is not :counted and looks_blank(ruling.note) { return false }
    if rulings.count(other => other.day.date == ruling.day.date) != 1 { return false }
  }

  true
}

fn Change.forgets_no_ruling(self) -> Bool {
  now = @now else return true
  earlier = @was?.rulings else []
  earlier == now.rulings
    or earlier.all(ruling => now.rulings.any(later => later.day.date == ruling.day.date))
}
