// Recording the final decision on a settled case.
import calls { Seen }
import server/backend { Staff, Tx, User }
import server/private_rows { Private }
import ../share/verdict { verdict_for }
import ./access
import ./cases { CaseFile }
import ./history
import ./state { Decision, State }

pub type Note = state.Note
pub type Outcome = state.Outcome

pub data Review { file: CaseFile, is_own: Bool }

export query review(staff: Staff, db: State, id: Text) -> Review {
  Review { file: cases.existing_file(db, User.of_staff(staff), id), is_own: id == staff.id }
}

// What the clerk had in front of them: which answers, under which routes.
pub data Basis { student_id: Text, revision: Int, edition: Int }

export mutation decide(
  staff: Staff,
  edit db: State,
  edit tx: Tx,
  seen: Seen<Basis>,
  outcome: Outcome,
  note: Note,
) {
  basis = seen.value
  access.check_may_decide(tx, basis.student_id)
  file = cases.existing_file(db, User.of_staff(staff), basis.student_id)
  check_can_finalize(file, basis, outcome)

  decision = Decision {
    outcome,
    revision: basis.revision,
    edition: basis.edition,
    clerk_id: tx.user_id,
    note,
    at: tx.now,
  }

  db.decisions.insert(basis.student_id, Private(basis.student_id, decision))
  history.record(edit db, edit tx, basis.student_id, :decided(outcome, note))
}

// The store's rules would all hold if nothing could be decided, so this claims exactly when it can.
fn check_can_finalize(file: CaseFile, basis: Basis, outcome: Outcome) {
  claim succeeds
    == (file.decision is none
      and (basis.revision, basis.edition) == (file.revision, file.edition)
      and verdict_for(file.routes, file.answers)
        == (if outcome == :granted { :qualifies } else { :does_not_qualify }))

  if file.decision is some(decision) {
    fail calls.invalid("{decision.clerk} has already decided this case.")
  }

  if basis.revision != file.revision {
    fail calls.invalid("{file.name} has changed an answer since you looked. Check the case again.")
  }

  if basis.edition != file.edition {
    fail calls.invalid("New routes have been published since you looked. Check the case again.")
  }

  match (verdict_for(file.routes, file.answers), outcome) {
    (:qualifies, :granted) | (:does_not_qualify, :refused) => return
    (:undecided, _) => fail calls.invalid("This case is still undecided, so it can't be finalized.")
    else => fail calls.invalid("A decision has to agree with the student's answers.")
  }
}
