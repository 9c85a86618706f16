// The rules on making a decision and on reopening a case. What a decision locks is with the rules
// on answers and on checks.
part of state

fn keep_decision_rules(before: State, after: State, edit tx: saved_state.Tx) {
  staff_decide = after.decisions.all_changes(before.decisions, (student_id, old_row, new_row) => {
    is_by_staff(tx) and student_id != tx.user_id and (old_row is none or new_row is none)
  })

  kept_deciders = tx.keeps_rule(
    "only staff decide, never their own case, and never over a decision",
    staff_decide,
  )
  proved require kept_deciders

  bursar_reopens = after.decisions.all_changes(before.decisions, (student_id, _, new_row) => {
    count = before.reopenings.get(student_id) else 0
    new_row is not none or (is_by_bursar(tx) and after.reopenings.get(student_id) == count + 1)
  })

  kept_reopeners =
    tx.keeps_rule("only the bursar reopens a case, and each time is counted", bursar_reopens)
  proved require kept_reopeners

  // With the rule above, a count never goes back to what a clerk's old screen has.
  only_reopenings_count = after.reopenings.all_changes(before.reopenings, (student_id, _, _) => {
    before.decisions.has(student_id) and not after.decisions.has(student_id)
  })

  kept_count = tx.keeps_rule("only a reopening changes that count", only_reopenings_count)
  proved require kept_count

  decision_fits_case = after.decisions.all_changes(before.decisions, (student_id, _, new_row) => {
    stored = new_row else return true
    reader = private_rows.read_as(student_id)
    decision = stored.read(reader) else return false
    stored_case = after.cases.get(student_id) else return false
    case = stored_case.read(reader) else return false
    decision.clerk_id == tx.user_id
      and after.supports(decision, case, after.checks_of(reader).checks)
  })

  kept_agreement =
    tx.keeps_rule("a decision agrees with the latest answers and routes", decision_fits_case)
  proved require kept_agreement

  grant_has_its_checks = after.decisions.all_changes(before.decisions, (student_id, _, new_row) => {
    reader = private_rows.read_as(student_id)
    if new_row?.read(reader)?.outcome != :granted { return true }
    edition = after.editions.get(after.current_edition()) else return false
    made = after.checks_of(reader).checks
    can_be_granted(edition.routes, facts_from(after.answers_of(reader), made), made)
  })

  kept_marks = tx.keeps_rule(
    "a grant needs a met route whose marked conditions are checked",
    grant_has_its_checks,
  )
  proved require kept_marks

  refusal_has_waited = after.decisions.all_changes(before.decisions, (student_id, _, new_row) => {
    reader = private_rows.read_as(student_id)
    if new_row?.read(reader)?.outcome != :refused { return true }
    edition = after.editions.get(after.current_edition()) else return false
    can_be_refused(edition.routes, after.answers_of(reader), after.checks_of(reader).checks, tx.now)
  })

  kept_time_to_object =
    tx.keeps_rule("a refusal waits until the student has had time to object", refusal_has_waited)
  proved require kept_time_to_object

  // A reopening removes the decision, so its line is then the only record of it.
  decision_has_line = after.decisions.all_changes(before.decisions, (student_id, _, new_row) => {
    reader = private_rows.read_as(student_id)
    stored = new_row else return after.gained_line(before, reader, what => what is :reopened(_))
    decision = stored.read(reader) else return false
    after.gained_line(before, reader, what => what == :decided(decision.outcome, decision.note))
  })

  kept_decision_line =
    tx.keeps_rule("each decision and each reopening has its line", decision_has_line)
  proved require kept_decision_line

  changed_result_has_line = after.decisions.all_changes(before.decisions, (student_id, _, _) => {
    reader = private_rows.read_as(student_id)
    (some(was), some(now)) = (before.result_of(reader), after.result_of(reader)) else return true
    was == now or after.gained_line(before, reader, what => what == :changed_routes(was, now))
  })

  kept_result_line = tx.keeps_rule(
    "a reopening that changes a result has a line that says so",
    changed_result_has_line,
  )
  proved require kept_result_line

  no_message_waits = after.decisions.all_changes(before.decisions, (student_id, _, new_row) => {
    new_row is none or not (before.unread.has(student_id) or after.unread.has(student_id))
  })

  kept_reply_first = tx.keeps_rule("a case isn't decided while it needs a reply", no_message_waits)
  proved require kept_reply_first
}

fn State.supports(self, decision: Decision, case: Case, checks: Checks) -> Bool {
  if decision.revision != case.revision or decision.edition != @current_edition() { return false }
  edition = @editions.get(decision.edition) else return false
  match verdict_for(edition.routes, facts_from(case.answers, checks)) {
    :qualifies => decision.outcome == :granted
    :does_not_qualify => decision.outcome == :refused
    :undecided => false
  }
}
