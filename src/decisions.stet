// Recording the final decision on a settled case, and reopening one.
part granting

import calls { Seen }
import server/backend { Staff, Tx, User }
import server/private_rows { Private }
import ../share/checking
import ../share/checking { Checks }
import ../share/scheme { Route }
import ../share/verdict { Answers, Verdict, verdict_for }
import ./access
import ./cases { CaseFile }
import ./history
import ./roles { Role }
import ./state { Decision, State }

pub type Note = state.Note
pub type Outcome = state.Outcome

// What the clerk had in front of them: which answers and checks, under which routes, and after how
// many reopenings.
pub data Basis {
  student_id: Text,
  revision: Int,
  check_revision: Int,
  edition: Int,
  reopenings: Int,
}

pub fn Basis.new(file: CaseFile) -> Basis {
  Basis {
    student_id: file.student_id,
    revision: file.revision,
    check_revision: file.check_revision,
    edition: file.edition,
    reopenings: file.reopenings,
  }
}

// Whether nothing has happened to the case since a screen was given this.
spec fn is_current(basis: Basis, db: State) -> Bool {
  db.saved_case(basis.student_id)?.revision == basis.revision
    and basis.check_revision == db.saved_checks(basis.student_id).revision
    and basis.edition == cases.edition_for(basis.student_id, db)
    and basis.reopenings == db.saved_reopenings(basis.student_id)
}

// `has_unread` is whether a message needs a reply, even one that has been read.
pub data Review { file: CaseFile, basis: Basis, is_own: Bool, may_reopen: Bool, has_unread: Bool }

export query review(staff: Staff, db: State, id: Text) -> Review {
  claim if succeeds {
    result.file.student_id == id
      and cases.is_as_saved(result.file, db)
      and result.basis.student_id == id
      and is_current(result.basis, db)
  }

  user = User.of_staff(staff)
  file = cases.existing_file(db, user, id)
  Review {
    file,
    basis: Basis(file),
    is_own: id == user.id,
    may_reopen: access.may_reopen(user, id),
    has_unread: access.waiting_message(db, user, id) is not none,
  }
}

export mutation decide(
  staff: Staff,
  edit db: State,
  edit tx: Tx,
  seen: Seen<Basis>,
  outcome: Outcome,
  note: Note,
) {
  spec id = seen.value.student_id
  spec wanted = if outcome == :granted { Verdict.qualifies } else { :does_not_qualify }

  // Only staff get this far, which a claim here doesn't know.
  claim if staff.role >= Role.clerk.rank() {
    succeeds
      == (id != old tx.user_id
        and (old db).decisions.row(id) is none
        and (old db).saved_waiting_message(id) is none
        and is_current(seen.value, old db)
        and (old db).newest_routes() is some(routes)
        and verdict_for(routes, (old db).saved_facts(id)) == wanted
        and allows(
          outcome,
          routes,
          (old db).saved_answers(id),
          (old db).saved_checks(id).checks,
          old tx.now,
        ))
  }

  claim if succeeds {
    db.decisions.differs_only_at(old db.decisions, id)
      and db.saved_decision(id) is some(saved)
      and saved.outcome == outcome
      and saved.note == note
  }

  basis = seen.value
  access.check_is_not_own_case(tx, basis.student_id)
  user = User.of_staff(staff)
  file = cases.existing_file(db, user, basis.student_id)
  needs_reply = access.waiting_message(db, user, basis.student_id) is not none
  check_can_finalize(file, needs_reply, basis, outcome, tx.now)
  record(edit db, edit tx, basis, outcome, note)
}

export mutation reopen(
  staff: Staff,
  edit db: State,
  edit tx: Tx,
  seen: Seen<Basis>,
  reason: state.Message,
) {
  spec id = seen.value.student_id

  // The server gives `staff` and `tx` the same role, which a proof doesn't know.
  claim if staff.role == old tx.role {
    succeeds
      == (staff.role >= Role.bursar.rank()
        and id != old tx.user_id
        and (old db).decisions.row(id) is not none
        and is_current(seen.value, old db)
        and (old db).editions.row(seen.value.edition) is not none)
  }

  claim if succeeds {
    db.decisions.differs_only_at(old db.decisions, id) and db.decisions.row(id) is none
  }

  student_id = seen.value.student_id
  access.check_may_reopen(tx, student_id)
  file = cases.existing_file(db, User.of_staff(staff), student_id)
  if file.decision is none { fail calls.invalid("This case is already open.") }
  seen.check_unchanged(Basis(file))

  db.decisions.remove(student_id)
  db.set_reopening_count(student_id, file.reopenings + 1)

  // The newest routes now apply. The reason goes last, so that it tops the student's screen.
  newest = db.editions.get(db.current_edition()) else panic("a decided case has an edition")
  (was, now) = (verdict_for(file.routes, file.facts), verdict_for(newest.routes, file.facts))
  result_line: Text? = if was == now {
    none
  } else {
    history.record(edit db, edit tx, student_id, :changed_routes(was, now))
  }

  history.record(edit db, edit tx, student_id, :reopened(reason))
  prove if result_line is some(line_id) {
    (old db).history.row((student_id, line_id)) is none
      and db.saved_event(student_id, line_id)?.what == :changed_routes(was, now)
  }
}

// Returns the id of the decision's line in the history.
fn record(
  edit db: State,
  edit tx: Tx,
  basis: Basis,
  outcome: Outcome,
  note: Note,
) -> ignorable Text {
  decision = Decision {
    outcome,
    revision: basis.revision,
    edition: basis.edition,
    clerk_id: tx.user_id,
    note,
    at: tx.now,
  }

  db.decisions.insert(basis.student_id, Private(basis.student_id, decision))
  history.record(edit db, edit tx, basis.student_id, :decided(outcome, note))
}

// Whether a grant has the checks that it needs, or a refusal has waited for objections.
spec fn allows(
  outcome: Outcome,
  routes: [Route],
  answers: Answers,
  checks: Checks,
  now: Moment,
) -> Bool {
  match outcome {
    :granted => checking.can_be_granted(routes, checking.facts_from(answers, checks), checks)
    :refused => checking.can_be_refused(routes, answers, checks, now)
  }
}

// The store's rules would all hold if nothing could be decided, so this claims exactly when it can.
fn check_can_finalize(
  file: CaseFile,
  needs_reply: Bool,
  basis: Basis,
  outcome: Outcome,
  now: Moment,
) {
  claim succeeds
    == (file.decision is none
      and not needs_reply
      and basis.revision == file.revision
      and basis.check_revision == file.check_revision
      and basis.edition == file.edition
      and basis.reopenings == file.reopenings
      and verdict_for(file.routes, file.facts)
        == (if outcome == :granted { :qualifies } else { :does_not_qualify })
      and (if outcome == :granted {
        checking.can_be_granted(file.routes, file.facts, file.checks)
      } else {
        checking.can_be_refused(file.routes, file.answers, file.checks, now)
      }))

  if file.decision is some(decision) {
    fail calls.invalid("{decision.clerk} has already decided this case.")
  }

  // By its code, the page knows that this hasn't told the clerk of any change below.
  if needs_reply {
    fail calls.invalid("{file.name}'s message needs a reply first.").with_code("needs_reply")
  }

  if basis.revision != file.revision {
    fail calls.invalid("{file.name} has changed an answer since you looked. Check the case again.")
  }

  if basis.check_revision != file.check_revision {
    fail calls.invalid("A check has changed since you looked. Look at the case again.")
  }

  if basis.edition != file.edition {
    fail calls.invalid("New routes have been published since you looked. Check the case again.")
  }

  if basis.reopenings != file.reopenings {
    fail calls.invalid("The bursar has reopened this case since you looked. Check it again.")
  }

  match (verdict_for(file.routes, file.facts), outcome) {
    (:qualifies, :granted) if checking.needs_checking(file.routes, file.facts, file.checks) =>
      fail calls.invalid("This case has checks to be made before it can be granted.")
    (:does_not_qualify, :refused)
      if not checking.can_be_refused(file.routes, file.answers, file.checks, now) =>
        fail calls.invalid("It was too early to refuse it, as {file.name} had time left to object.")
    (:qualifies, :granted) | (:does_not_qualify, :refused) => return
    (:undecided, _) => fail calls.invalid("This case is still undecided, so it can't be finalized.")
    else => fail calls.invalid("A decision has to agree with the student's answers.")
  }
}
