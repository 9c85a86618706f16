// The rules on the bursar's draft and on what's been published.
part of state

fn keep_route_rules(before: State, after: State, edit tx: saved_state.Tx) {
  draft_is_untouched = after.conditions.all_changes(before.conditions, (_, _, _) => false)
    and after.plans.all_changes(before.plans, (_, _, _) => false)
  kept_draft =
    tx.keeps_rule("only the bursar changes the draft", is_by_bursar(tx) or draft_is_untouched)
  proved require kept_draft

  only_new_editions = after.editions.all_changes(before.editions, (number, old_edition, _) => {
    is_by_bursar(tx) and old_edition is none and number == before.current_edition() + 1
  })

  kept_editions =
    tx.keeps_rule("only the bursar publishes, and an edition never changes", only_new_editions)
  proved require kept_editions
}
