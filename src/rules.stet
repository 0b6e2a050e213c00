// The rules that every change has to follow, whichever mutation made it. If one is broken, nothing
// is saved. The mutations check first, so that they can say what's wrong.
part of state

pub State is saved_state.Stored {
  keeps_members = true
  keeps_jobs = true
  staff_role = Role.volunteer.rank()  // The lowest rank for an export that takes `Staff`.

  // Each rule is checked after every change. Those with a `proved require` are also proved for
  // every mutation.
  fn rules(before: State, after: State, edit tx: saved_state.Tx) {
    // A new table won't compile until it's listed here. Give it a rule.
    State { names, towns, paths, duplicates, keepers, answers, credentials, certificates_granted } =
      after
    actor = Actor { id: tx.user_id, is_volunteer: tx.role >= Role.volunteer.rank() }

    // A name goes on certificates, so a walker gives theirs just once, as they join.
    first_name = names.all_changes(before.names, (id, was, _) => id == actor.id and was is none)
    kept_names = tx.keeps_rule(
      "only a volunteer changes a name, or sets someone else's",
      actor.is_volunteer or first_name,
    )
    proved require kept_names

    same_atlas = towns.all_changes(before.towns, (_, _, _) => false)
      and paths.all_changes(before.paths, (_, _, _) => false)
      and duplicates.all_changes(before.duplicates, (_, _, _) => false)
      and keepers.all_changes(before.keepers, (_, _, _) => false)
    kept_atlas = tx.keeps_rule(
      "only a volunteer changes the towns, paths and keepers, or merges towns",
      actor.is_volunteer or same_atlas,
    )
    proved require kept_atlas

    // A path that was also saved the other way round could count twice.
    joins_towns = paths.all_changes(before.paths, ((low, high), old_path, _) => {
      old_path is not none or (low < high and after.is_listed(low) and after.is_listed(high))
    })

    // This isn't proved, since the main Caminos are read from a file.
    tx.guard_rule("a path joins two towns, and is saved once", joins_towns)

    // Only new names are tested, since saved ones may be blank to look at, or alike.
    own_names = towns.all_changes(before.towns, (id, was, now) => {
      name = now?.name else return true
      is_its_own = after.towns_named(name).all(other => after.kept_town(other) == id)
      was?.name == name or (not looks_blank(name) and is_its_own)
    })

    tx.guard_rule("a town's new name can be seen, and is no other's", own_names)

    towns_stay = towns.all_changes(before.towns, (_, _, town) => town is not none)
    kept_towns = tx.keeps_rule("a town is never removed", towns_stay)
    proved require kept_towns

    // A duplicate only gets another kept town when its own is merged into that one.
    lasting = duplicates.all_changes(before.duplicates, (id, was, now) => {
      kept = now else return false
      not duplicates.has(kept)
        and if was is some(earlier) {
          duplicates.get(earlier) == kept
        } else {
          not duplicates.all().values().has(id)
        }
    })

    kept_merged =
      tx.keeps_rule("a merge is never undone, and a duplicate takes no part in another", lasting)
    proved require kept_merged

    cut_off = duplicates.all_changes(
      before.duplicates,
      (id, was, _) => was is not none or has_no_path(paths, id),
    )
    kept_cut_off = tx.keeps_rule("after a merge, no path leads to the duplicate", cut_off)
    proved require kept_cut_off

    with_denials = duplicates.all_changes(before.duplicates, (id, was, now) => {
      was is not none or (now is some(kept) and keeps_denials(before.answers, answers, id, kept))
    })

    kept_denials = tx.keeps_rule("a merge never loses a keeper's denial", with_denials)
    proved require kept_denials

    own_town = answers.all_changes(before.answers, (key, _, answer) => {
      (walker, town, _, keeper) = key
      is_own = keeper == actor.id and keeper != walker and before.keepers.has((keeper, town))
      answer is some(given) and (is_own or is_passed_on(given, key, before, after))
    })

    kept_answers =
      tx.keeps_rule("a keeper answers only for others' stays in their own town", own_town)
    proved require kept_answers

    same_owner = credentials.all_changes(before.credentials, (_, was, now) => {
      was is none or now is none or was?.owner == now?.owner
    })

    kept_owner = tx.keeps_rule("a credential never changes hands", same_owner)
    proved require kept_owner

    own_stamps = every_change(before, after, change => change.respects_stamps(actor))
    kept_stamps = tx.keeps_rule(
      "only its walker changes a credential's stamps, and only while they have it",
      own_stamps,
    )
    proved require kept_stamps

    in_turn = every_change(before, after, change => change.moves_in_turn(actor))
    kept_turns = tx.keeps_rule(
      "only its walker sends a credential, and only another volunteer decides on it",
      in_turn,
    )
    proved require kept_turns

    set_aside = every_change(before, after, change => {
      change.is_by_walker(actor) or not is_disabled(tx.members, change.owner)
    })

    kept_aside = tx.keeps_rule("the desk decides nothing for a disabled walker", set_aside)
    proved require kept_aside

    // This isn't proved, since it adds up the rows that an index finds.
    has_room = every_change(before, after, change => change.fits_at_the_desk(after))
    tx.guard_rule("a walker has only so many stamps waiting at the desk", has_room)

    desk_rules = every_change(before, after, change => change.respects_rulings(actor))
    kept_rulings =
      tx.keeps_rule("only another volunteer rules on a day, and only at the desk", desk_rules)
    proved require kept_rulings

    sound_rulings = every_change(before, after, change => change.adds_sound_rulings())
    kept_sound = tx.keeps_rule(
      "a ruling suits a doubtful day, is its date's only one, and explains what it leaves out",
      sound_rulings,
    )
    proved require kept_sound

    // The desk's notice of a lapsed ruling relies on this.
    remembered = every_change(before, after, change => change.forgets_no_ruling())
    kept_remembered = tx.keeps_rule("a ruling stays until its date is ruled on anew", remembered)
    proved require kept_remembered

    explained = every_change(before, after, change => change.explains_a_return())
    kept_explained =
      tx.keeps_rule("a credential is never sent back without an explanation", explained)
    proved require kept_explained

    final = every_change(before, after, change => change.was?.stage != :certified)
    kept_final = tx.keeps_rule("a certified credential never changes", final)
    proved require kept_final

    reviewed = every_change(before, after, change => change.leaves_no_doubt())
    kept_reviewed = tx.keeps_rule(
      "no certificate is granted until every doubtful day has been ruled on",
      reviewed,
    )
    proved require kept_reviewed

    earned = every_change(before, after, change => change.certifies_the_stamps(after))
    kept_earned = tx.keeps_rule("a certificate is for the distance that its stamps show", earned)
    proved require kept_earned

    on_foot = every_change(before, after, change => change.certifies_walked_ends(after))
    kept_on_foot = tx.keeps_rule("a certificate starts and ends where the walking did", on_foot)
    proved require kept_on_foot

    with_breaks = every_change(before, after, change => change.certifies_every_break(after))
    kept_breaks = tx.keeps_rule("a certificate records just its walk's breaks", with_breaks)
    proved require kept_breaks

    named = every_change(before, after, change => change.certifies_its_walker(after, actor, tx.now))
    kept_named = tx.keeps_rule("a certificate names its walker, and who granted it and when", named)
    proved require kept_named

    numbered = every_change(
      before,
      after,
      change => change.takes_number(before.certificates_granted + 1, certificates_granted),
    )
    kept_numbered = tx.keeps_rule("a certificate takes the next number", numbered)
    proved require kept_numbered

    counted = credentials.total_change(before.credentials, certificates_in)
      == i128(certificates_granted) - i128(before.certificates_granted)
    kept_counted = tx.keeps_rule("the count of certificates is how many there are", counted)
    proved require kept_counted

    // By the last two rules a change grants one at most, so any other was there before.
    once = every_change(before, after, change => change.certifies_new_days(before))
    kept_once = tx.keeps_rule("nobody gets two certificates for the same day", once)
    proved require kept_once

    // The rules above are enough for this, so it's proved and never run.
    if not tx.skips_proof {
      proved require if before.has_distinct_numbers() { after.has_distinct_numbers() }
    }
  }

  // The rules only see changes. When a new build starts, `before` is empty, and this sees all the
  // rows that others have saved.
  fn invariants(before: State, after: State, edit checks: saved_state.Checks) {
    checks.guard_rule(
      "the certificates are numbered from 1 to their count",
      before.credentials.size() > 0 or after.is_numbered_in_turn(),
    )
  }
}

// Whoever is making a change.
data Actor { id: Text, is_volunteer: Bool }

// One credential's change. It's none before it's started, and after it's deleted.
data Change { owner: Text, was: Credential?, now: Credential? }

fn every_change(before: State, after: State, holds: fn(Change) -> Bool) -> Bool {
  after.credentials.all_changes(before.credentials, (_, was, now) => {
    owner = was?.owner else (now?.owner else "")
    holds(Change { owner, was: opened(was), now: opened(now) })
  })
}

fn opened(row: Private<Credential>?) -> Credential? {
  stored = try row
  stored.read(private_rows.read_as(stored.owner))
}

fn Change.is_by_walker(self, actor: Actor) -> Bool { actor.id == @owner }
fn Change.is_by_desk(self, actor: Actor) -> Bool { actor.is_volunteer and actor.id != @owner }

fn Change.respects_stamps(self, actor: Actor) -> Bool {
  @was?.stamps == @now?.stamps
    or (@is_by_walker(actor) and @was?.stage is none | some(:draft | :returned))
}

fn Change.moves_in_turn(self, actor: Actor) -> Bool {
  match (@was?.stage, @now?.stage) {
    (none | some(:at_desk), some(:draft)) => @is_by_walker(actor)
    (some(:draft | :returned), none | some(:at_desk)) => @is_by_walker(actor)
    (some(:at_desk), some(:returned | :certified)) => @is_by_desk(actor)
    (from, to) => from == to
  }
}

// Anyone can join, and the desk's and the keepers' lists rebuild every walk that's waiting. This is
// about a dozen whole Caminos, at two stamps a day.
pub const most_stamps_waiting = 1_000

fn Change.fits_at_the_desk(self, after: State) -> Bool {
  if @was?.stage == :at_desk or @now?.stage != :at_desk { return true }
  theirs = after.credentials.all_with_key(it => it.owner, @owner).values()
  waiting = theirs.filter_map(row => opened(row)).filter(credential => credential.stage is :at_desk)
  waiting.sum(credential => credential.stamps.size) <= most_stamps_waiting
}

fn Change.respects_rulings(self, actor: Actor) -> Bool {
  now = @now else return true
  (@was?.rulings else []) == now.rulings or (@is_by_desk(actor) and @was?.stage == :at_desk)
}

fn Change.adds_sound_rulings(self) -> Bool {
  now = @now else return true
  earlier = @was?.rulings else []
  earlier == now.rulings or has_sound_rulings(earlier, now.rulings)
}

fn Change.forgets_no_ruling(self) -> Bool {
  now = @now else return true
  earlier = @was?.rulings else []
  earlier == now.rulings
    or earlier.all(ruling => now.rulings.any(later => later.day.date == ruling.day.date))
}

fn Change.explains_a_return(self) -> Bool {
  is_returned = @was?.stage != :returned and @now?.stage == :returned
  not is_returned
    or (@now?.history.last()?.kind is some(:sent_back(text)) and not looks_blank(text))
}

fn Change.leaves_no_doubt(self) -> Bool {
  grant = @now?.grant else return true
  grant.walk.is_settled()
}

fn Change.certifies_the_stamps(self, after: State) -> Bool {
  now = @now else return true
  grant = now.grant else return true
  has_earned_distance(grant, in_kept_towns(now.stamps, after.duplicates), now.rulings, after.paths)
}

fn Change.certifies_walked_ends(self, after: State) -> Bool {
  grant = @now?.grant else return true
  has_walked_ends(grant, after.towns)
}

fn Change.certifies_every_break(self, after: State) -> Bool {
  grant = @now?.grant else return true
  names_breaks(grant.certificate.breaks, grant.walk, after.towns)
}

fn certificates_in(row: Private<Credential>) -> Int {
  claim never panics

  credential = row.read(private_rows.read_as(row.owner)) else return 0
  if credential.grant is none { 0 } else { 1 }
}

fn Change.certifies_its_walker(self, after: State, actor: Actor, now: Moment) -> Bool {
  Certificate { walker, by, at, .. } = @now?.grant?.certificate else return true
  walker == after.name_of(@owner) and by == after.name_of(actor.id) and at == now
}

// The count only goes up by one, so a change can't give one number to two certificates.
fn Change.takes_number(self, next: Int, count: Int) -> Bool {
  number = @now?.grant?.certificate.number else return true
  number == next and number == count
}

fn Change.certifies_new_days(self, before: State) -> Bool {
  extent = @now?.grant?.certificate.extent else return true
  has_free_dates(before.credentials, @owner, extent)
}

// ## Rulings

pub spec fn are_sound_after(earlier: [Ruling], rulings: [Ruling]) -> Bool {
  opaque
  every ruling in rulings { earlier.has(ruling) or is_sound_among(ruling, rulings) }
}

spec fn is_sound_among(ruling: Ruling, rulings: [Ruling]) -> Bool {
  ruling.day.needs_a_person()
    and ruling.verdict.suits(ruling.day)
    and (ruling.verdict is :counted or not looks_blank(ruling.note))
    and rulings.count(other => other.day.date == ruling.day.date) == 1
}

fn has_sound_rulings(earlier: [Ruling], rulings: [Ruling]) -> Bool {
  claim result == are_sound_after(earlier, rulings)

  for at, ruling in rulings {
    // This also keeps the rules' proofs from reading what makes a day doubtful.
    invariant every i in 0..at {
      earlier.has(rulings[i]) or is_sound_among(rulings[i], rulings)
    }

    if earlier.has(ruling) { continue }
    if not ruling.day.is_doubtful() or not ruling.verdict.suits(ruling.day) { return false }
    if ruling.verdict is not :counted and looks_blank(ruling.note) { return false }
    if rulings.count(other => other.day.date == ruling.day.date) != 1 { return false }
  }

  true
}

// ## Numbers

spec fn State.has_distinct_numbers(self) -> Bool {
  every id: Text {
    if @credentials.row(id) is some(row) and certificate_of(row) is some(held) {
      held.number <= @certificates_granted and every other_id: Text {
        if other_id != id and @credentials.row(other_id) is some(other) {
          certificate_of(other)?.number != held.number
        }
      }
    }
  }
}

pub proof fn a_new_desk_has_distinct_numbers() { claim State {}.has_distinct_numbers() }

fn State.is_numbered_in_turn(self) -> Bool {
  numbers = @credentials.all()
    .map(row => opened(row.value())?.grant?.certificate.number)
    .filter_map(it => it)
    .sorted()
  numbers.size == @certificates_granted and numbers == List.filled_by(numbers.size, i => i + 1)
}
