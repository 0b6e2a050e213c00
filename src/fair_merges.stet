// What has to be true of a merge. As in fair_grants.stet, each spec function says one thing for the
// proofs, and the function below it tests that for the rules.
part of state

// No path leads to this town.
pub spec fn is_cut_off(paths: Paths, town: TownId) -> Bool {
  every ends: Stretch {
    if paths.row(ends) is not none { ends.0 != town and ends.1 != town }
  }
}

fn has_no_path(paths: Paths, town: TownId) -> Bool {
  claim result == is_cut_off(paths, town)

  paths.all().keys().all(ends => ends.0 != town and ends.1 != town)
}

// Each "no record" is still there, and each in the duplicate is now in the kept town.
pub spec fn are_denials_kept(
  earlier: Answers,
  answers: Answers,
  duplicate: TownId,
  kept: TownId,
) -> Bool {
  every key: AnswerKey {
    if earlier.row(key)?.reply == :no_record {
      answers.row(key)?.reply == :no_record
        and (key.1 != duplicate or answers.row(in_town(key, kept))?.reply == :no_record)
    }
  }
}

fn keeps_denials(earlier: Answers, answers: Answers, duplicate: TownId, kept: TownId) -> Bool {
  claim result == are_denials_kept(earlier, answers, duplicate, kept)

  earlier.all().keys().all(key => {
    earlier.get(key)?.reply != :no_record
      or (answers.get(key)?.reply == :no_record
        and (key.1 != duplicate or answers.get(in_town(key, kept))?.reply == :no_record))
  })
}

// The keeper had given this very answer in a town that has just been merged into this one.
fn is_passed_on(answer: Answer, key: AnswerKey, before: State, after: State) -> Bool {
  after.duplicates.all().keys().any(duplicate => {
    not before.duplicates.has(duplicate)
      and after.duplicates.get(duplicate) == key.1
      and before.answers.get(in_town(key, duplicate)) == answer
  })
}
