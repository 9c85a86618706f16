// The rule on which messages need a reply.
part of state

fn keep_message_rules(before: State, after: State, edit tx: saved_state.Tx) {
  new_message_needs_reply = after.history.all_changes(before.history, (key, _, new_row) => {
    event = new_row?.read(private_rows.read_as(key.0)) else return true
    event.author_id != key.0 or event.what is not :wrote(_) or after.unread.get(key.0) == key.1
  })

  only_staff_clear = after.unread.all_changes(before.unread, (student_id, _, new_id) => {
    if new_id is not none { return student_id == tx.user_id }
    is_by_staff(tx) and after.decisions.has(student_id) == before.decisions.has(student_id)
  })

  kept_needs_reply = tx.keeps_rule(
    "a student's message needs a reply until staff clear it, which a decision doesn't",
    new_message_needs_reply and only_staff_clear,
  )
  proved require kept_needs_reply
}
