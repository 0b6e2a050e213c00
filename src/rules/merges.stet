// The rules for merging towns.
part of state

fn merge_rules(before: State, after: State, edit tx: saved_state.Tx) {
  // A duplicate only gets another kept town when its own is merged into that one.
  lasting = after.duplicates.all_changes(before.duplicates, (id, was, now) => {
    kept = now else return false
    not after.duplicates.has(kept)
      and if was is some(earlier) {
        after.duplicates.get(earlier) == kept
      } else {
        not after.duplicates.all().values().has(id)
      }
  })

  kept_merged =
    tx.keeps_rule("a merge is never undone, and a duplicate takes no part in another", lasting)
  proved require kept_merged

  cut_off = after.duplicates.all_changes(
    before.duplicates,
    (id, was, _) => was is not none or has_no_path(after.paths, id),
  )
  kept_cut_off = tx.keeps_rule("after a merge, no path leads to the duplicate", cut_off)
  proved require kept_cut_off

  with_denials = after.duplicates.all_changes(before.duplicates, (id, was, now) => {
    was is not none
      or (now is some(kept) and keeps_denials(before.answers, after.answers, id, kept))
  })

  kept_denials = tx.keeps_rule("a merge never loses a keeper's denial", with_denials)
  proved require kept_denials
}

// No path leads to this town.
pub spec fn is_cut_off(paths: Paths, town: TownId) -> Bool {
  every ends: Stretch {
    if paths.row(ends) is not none { ends.0 != town and ends.1 != town }
  }
}

fn has_no_path(paths: Paths, town: TownId) -> Bool {
  claim result == is_cut_off(paths, town)

  paths.all().keys().all(ends => ends.0 != town and ends.1 != town)
}

// Each "no record" is still there, and each in the duplicate is now in the kept town.
pub spec fn are_denials_kept(
  earlier: Answers,
  answers: Answers,
  duplicate: TownId,
  kept: TownId,
) -> Bool {
  every key: AnswerKey {
    if earlier.row(key)?.reply == :no_record {
      answers.row(key)?.reply == :no_record
        and (key.1 != duplicate or answers.row(in_town(key, kept))?.reply == :no_record)
    }
  }
}

fn keeps_denials(earlier: Answers, answers: Answers, duplicate: TownId, kept: TownId) -> Bool {
  claim result == are_denials_kept(earlier, answers, duplicate, kept)

  earlier.all().keys().all(key => {
    earlier.get(key)?.reply != :no_record
      or (answers.get(key)?.reply == :no_record
        and (key.1 != duplicate or answers.get(in_town(key, kept))?.reply == :no_record))
  })
}
