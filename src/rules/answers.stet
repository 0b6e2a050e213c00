// The rule for keepers' answers.
part of state

fn answer_rules(before: State, after: State, actor: Actor, edit tx: saved_state.Tx) {
  own_town = after.answers.all_changes(before.answers, (key, _, answer) => {
    (walker, town, _, keeper) = key
    is_own = keeper == actor.id and keeper != walker and before.keepers.has((keeper, town))
    answer is some(given) and (is_own or is_passed_on(given, key, before, after))
  })

  kept_answers =
    tx.keeps_rule("a keeper answers only for others' stays in their own town", own_town)
  proved require kept_answers
}

// The keeper had given this very answer in a town that has just been merged into this one.
fn is_passed_on(answer: Answer, key: AnswerKey, before: State, after: State) -> Bool {
  after.duplicates.all().keys().any(duplicate => {
    not before.duplicates.has(duplicate)
      and after.duplicates.get(duplicate) == key.1
      and before.answers.get(in_town(key, duplicate)) == answer
  })
}
