// The office's checks of a student's answers: recording one, replacing it and withdrawing it.
import calls { Seen }
import server/backend { Staff, Tx, User }
import server/private_rows { Private }
import ../share/checking { Check, Source }
import ../share/verdict { Answer }
import ./access
import ./cases { CaseFile }
import ./history
import ./state { CheckChange, State }

pub type Reason = state.Reason

// Which check is meant, and the number of the last change to it that the clerk's screen showed.
// That's none if the question has never been checked.
pub data Target { student_id: Text, question: Text, last_change: Int? }

// Records a check, or replaces the one that's there. Returns the number of this change.
export mutation record(
  staff: Staff,
  edit db: State,
  edit tx: Tx,
  seen: Seen<Target>,
  finding: Answer,
  source: Source,
) -> Int {
  question = seen.value.question
  file = file_to_check(db, staff, tx, seen.value)
  if not file.routes.any(route => route.conditions.any(it => it.question == question)) {
    fail calls.invalid("The bursar has changed that question, so the check wasn't saved.")
  }

  if not file.answers.has(question) {
    fail calls.invalid("{file.name} hasn't answered that, so it can't be checked.")
  }

  was = file.checks.get(question)?.finding
  history.record(edit db, edit tx, file.student_id, :checked(question, was, finding, source))
  save(edit db, staff, tx, seen.value, Check { finding, source, at: tx.now })
}

// Returns the number of this change.
export mutation withdraw(
  staff: Staff,
  edit db: State,
  edit tx: Tx,
  seen: Seen<Target>,
  reason: Reason,
) -> Int {
  question = seen.value.question
  file = file_to_check(db, staff, tx, seen.value)
  if not file.checks.has(question) { fail calls.invalid("There's no check of that to withdraw.") }

  history.record(edit db, edit tx, file.student_id, :withdrew_check(question, reason))
  save(edit db, staff, tx, seen.value, none)
}

// Refuses the clerk's own case, a check that has changed since they saw it, and a decided case.
fn file_to_check(db: State, staff: Staff, tx: Tx, target: Target) -> CaseFile {
  access.check_may_decide(tx, target.student_id)
  file = cases.existing_file(db, User.of_staff(staff), target.student_id)
  last_change = file.check_changes.get(target.question)
  if last_change?.number != target.last_change {
    author = last_change?.author else "Someone"
    did = if file.checks.has(target.question) { "changed" } else { "withdrawn" }
    fail calls.invalid("{author} has {did} that check since you looked. Look at it again.")
  }

  if file.decision is some(decision) {
    fail calls.invalid("{decision.clerk} has decided this case, so its checks can't change.")
  }

  file
}

fn save(edit db: State, staff: Staff, tx: Tx, target: Target, check: Check?) -> Int {
  Target { student_id, question, last_change: _ } = target
  var row = access.checks(db, User.of_staff(staff), student_id)
  number = row.revision + 1
  row.revision = number
  row.last_changes[question] = CheckChange { number, author_id: tx.user_id }
  match check {
    some(recorded) => row.checks[question] = recorded
    none => _ = row.checks.swap_remove(question)
  }

  db.checks.put(student_id, Private(student_id, row))
  number
}
