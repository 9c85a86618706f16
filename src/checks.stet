// The office's checks of a student's answers: recording one, replacing it and withdrawing it.
import calls { Seen }
import server/backend { Staff, Tx, User }
import server/private_rows { Private }
import ../share/checking { Check, Source }
import ../share/scheme { is_on_a_route }
import ../share/verdict { Answer }
import ./access
import ./cases { CaseFile }
import ./history
import ./roles { Role }
import ./state { CheckChange, State }

pub type Reason = state.Reason

// Which check is meant, and the number of the last change to it that the clerk's screen showed.
// That's none if the question has never been checked.
pub data Target { student_id: Text, question: Text, last_change: Int? }

// Records a check, or replaces the one that's there. Returns the number of this change.
export mutation record(
  staff: Staff,
  edit db: State,
  edit tx: Tx,
  seen: Seen<Target>,
  finding: Answer,
  source: Source,
) -> Int {
  spec aim = seen.value

  // Only staff get this far, which a claim here doesn't know.
  claim if staff.role >= Role.clerk.rank() {
    succeeds
      == (may_change(aim, old db, old tx.user_id)
        and (old db).saved_answers(aim.student_id).has(aim.question)
        and (old db).newest_routes() is some(routes)
        and any route in routes { cases.has_question(route, aim.question) })
  }

  claim if succeeds {
    sets_only(aim, Check { finding, source, at: old tx.now }, db, old db)
      and result == db.saved_checks(aim.student_id).revision
  }

  question = seen.value.question
  file = file_to_check(db, staff, tx, seen.value)
  if not is_on_a_route(question, file.routes) {
    fail calls.invalid("The bursar has changed that question, so the check wasn't saved.")
  }

  if not file.answers.has(question) {
    fail calls.invalid("{file.name} hasn't answered that, so it can't be checked.")
  }

  was = file.checks.get(question)?.finding
  number = save(edit db, staff, tx, seen.value, Check { finding, source, at: tx.now })
  line_id =
    history.record(edit db, edit tx, file.student_id, :checked(question, was, finding, source))

  // This is the line that the store's rule looks for.
  prove (old db).history.row((file.student_id, line_id)) is none
    and db.saved_event(file.student_id, line_id)?.what == :checked(question, was, finding, source)
  number
}

// Returns the number of this change.
export mutation withdraw(
  staff: Staff,
  edit db: State,
  edit tx: Tx,
  seen: Seen<Target>,
  reason: Reason,
) -> Int {
  spec aim = seen.value
  claim if staff.role >= Role.clerk.rank() {
    succeeds
      == (may_change(aim, old db, old tx.user_id)
        and (old db).saved_checks(aim.student_id).checks.has(aim.question))
  }

  claim if succeeds {
    sets_only(aim, none, db, old db) and result == db.saved_checks(aim.student_id).revision
  }

  question = seen.value.question
  file = file_to_check(db, staff, tx, seen.value)
  if not file.checks.has(question) { fail calls.invalid("There's no check of that to withdraw.") }

  number = save(edit db, staff, tx, seen.value, none)
  line_id = history.record(edit db, edit tx, file.student_id, :withdrew_check(question, reason))
  prove (old db).history.row((file.student_id, line_id)) is none
    and db.saved_event(file.student_id, line_id)?.what == :withdrew_check(question, reason)
  number
}

// Whether it's someone else's open case, and that check is as the clerk saw it.
spec fn may_change(target: Target, db: State, clerk_id: Str) -> Bool {
  Target { student_id, question, last_change } = target
  student_id != clerk_id
    and db.saved_case(student_id) is not none
    and db.newest_routes() is not none
    and db.decisions.row(student_id) is none
    and db.saved_checks(student_id).last_changes.get(question)?.number == last_change
}

// Whether that's now the target's check, with no other changed, and no message cleared.
spec fn sets_only(target: Target, check: Check?, db: State, before: State) -> Bool {
  (was, now) = (before.saved_checks(target.student_id), db.saved_checks(target.student_id))
  db.checks.differs_only_at(before.checks, target.student_id)
    and db.saved_waiting_message(target.student_id)
      == before.saved_waiting_message(target.student_id)
    and now.checks.get(target.question) == check
    and every other: Text {
      other == target.question
        or (now.checks.get(other) == was.checks.get(other)
          and now.last_changes.get(other) == was.last_changes.get(other))
    }
}

// Refuses the clerk's own case, a check that has changed since they saw it, and a decided case.
fn file_to_check(db: State, staff: Staff, tx: Tx, target: Target) -> CaseFile {
  access.check_is_not_own_case(tx, target.student_id)
  file = cases.existing_file(db, User.of_staff(staff), target.student_id)
  last_change = file.check_changes.get(target.question)
  if last_change?.number != target.last_change {
    author = last_change?.author else "Someone"
    did = if file.checks.has(target.question) { "changed" } else { "withdrawn" }
    fail calls.invalid("{author} has {did} that check since you looked. Look at it again.")
  }

  if file.decision is some(decision) {
    fail calls.invalid("{decision.clerk} has decided this case, so its checks can't change.")
  }

  file
}

fn save(edit db: State, staff: Staff, tx: Tx, target: Target, check: Check?) -> Int {
  spec id = target.student_id
  claim if succeeds { sets_only(target, check, db, old db) }
  claim if succeeds {
    result == (old db).saved_checks(id).revision + 1
      and db.saved_checks(id).revision == result
      and db.saved_checks(id).last_changes.get(target.question)
        == CheckChange { number: result, author_id: tx.user_id }
  }

  Target { student_id, question, last_change: _ } = target
  var row = access.checks(db, User.of_staff(staff), student_id)
  number = row.revision + 1
  row.revision = number
  row.last_changes[question] = CheckChange { number, author_id: tx.user_id }
  match check {
    some(recorded) => row.checks[question] = recorded
    none => _ = row.checks.swap_remove(question)
  }

  db.checks.put(student_id, Private(student_id, row))
  number
}
