// The rules on the office's checks.
part of state

fn keep_check_rules(before: State, after: State, edit tx: saved_state.Tx) {
  only_staff_check = after.checks.all_changes(before.checks, (student_id, _, new_row) => {
    is_by_staff(tx) and student_id != tx.user_id and new_row?.owner == student_id
  })

  kept_checkers = tx.keeps_rule("only staff check a case, and never their own", only_staff_check)
  proved require kept_checkers

  only_undecided_cases = after.checks.all_changes(before.checks, (student_id, _, _) => {
    not before.decisions.has(student_id) and not after.decisions.has(student_id)
  })

  kept_lock = tx.keeps_rule("the checks behind a decision are locked", only_undecided_cases)
  proved require kept_lock

  checks_have_next_revision = after.checks.all_changes(before.checks, (student_id, _, _) => {
    reader = private_rows.read_as(student_id)
    after.checks_of(reader).revision == before.checks_of(reader).revision + 1
  })

  kept_revision = tx.keeps_rule(
    "each change to a case's checks gives them the next revision",
    checks_have_next_revision,
  )
  proved require kept_revision

  // The rule on what a line says does the rest: it has to give the check as it's saved.
  changed_check_has_line = after.checks.all_changes(before.checks, (student_id, _, _) => {
    reader = private_rows.read_as(student_id)
    (was, now) = (before.checks_of(reader), after.checks_of(reader))
    was.all_questions(now, question => {
      was.agrees_on(question, now)
        or after.gained_line(before, reader, what => what.checked_question() == question)
    })
  })

  kept_check_line = tx.keeps_rule("each change to a check has its line", changed_check_has_line)
  proved require kept_check_line
}

fn Happening.checked_question(self) -> Text? {
  if self is :checked(question, _, _, _) | :withdrew_check(question, _) { question } else { none }
}

fn CaseChecks.agrees_on(self, question: Str, other: CaseChecks) -> Bool {
  @checks.get(question) == other.checks.get(question)
    and @last_changes.get(question) == other.last_changes.get(question)
}

// Whether this is true of each question that either of the two has anything on.
fn CaseChecks.all_questions(self, other: CaseChecks, holds: fn(Str) -> Bool) -> Bool {
  @checks.all((question, _) => holds(question))
    and @last_changes.all((question, _) => holds(question))
    and other.checks.all((question, _) => holds(question))
    and other.last_changes.all((question, _) => holds(question))
}
