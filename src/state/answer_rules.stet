// The rules on a student's answers and presses.
part of state

fn keep_answer_rules(before: State, after: State, edit tx: saved_state.Tx) {
  only_own_case = after.cases.all_changes(before.cases, (student_id, _, new_case) => {
    student_id == tx.user_id and new_case?.owner == student_id
  })

  kept_own_case =
    tx.keeps_rule("only its student changes a case, and it's never removed", only_own_case)
  proved require kept_own_case

  only_own_presses = after.presses.all_changes(before.presses, (student_id, _, new_row) => {
    student_id == tx.user_id and new_row?.owner == student_id
  })

  kept_own_presses =
    tx.keeps_rule("only a student changes the record of their presses", only_own_presses)
  proved require kept_own_presses

  // A clerk's screen says which revision it shows, so a change that kept its number would be
  // missed.
  has_next_revision = after.cases.all_changes(before.cases, (student_id, old_case, new_case) => {
    reader = private_rows.read_as(student_id)
    new_case?.read(reader)?.revision == (old_case?.read(reader)?.revision else 0) + 1
  })

  kept_revision =
    tx.keeps_rule("each change to a case gives it the next revision", has_next_revision)
  proved require kept_revision

  only_undecided_cases = after.cases.all_changes(before.cases, (student_id, _, _) => {
    not before.decisions.has(student_id)
  })

  kept_lock = tx.keeps_rule("the answers behind a decision are locked", only_undecided_cases)
  proved require kept_lock

  changed_answer_has_line = after.cases.all_changes(before.cases, (student_id, _, _) => {
    reader = private_rows.read_as(student_id)
    new_answers = after.answers_of(reader)
    before.answers_of(reader).all((question, was) => {
      now = new_answers.get(question) else return false
      now == was
        or after.gained_line(before, reader, what => what == :changed_answer(question, was, now))
    })
  })

  kept_answer_line = tx.keeps_rule(
    "an answer is never removed, and each change to one has its line",
    changed_answer_has_line,
  )
  proved require kept_answer_line
}
