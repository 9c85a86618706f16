// Who may see and do what. Queries and mutations get their rows from these functions, and don't
// test the user themselves.
import calls
import server/backend { Staff, Tx, User }
import server/private_rows
import server/private_rows { Private }
import server/store
import ./roles
import ./roles { Role }
import ./state { Case, Decision, Edition, Event, State }

// Everyone who is signed in may read what has been published.
pub fn current_edition(db: State, _user: User) -> Edition? { db.editions.get(db.current_edition()) }

// The draft is the bursar's alone.
pub fn check_may_draft(staff: Staff) { roles.check_is_bursar(staff.role) }

// The only way to look inside a private row. It gives none unless the row is the user's own, or the
// user works in the office.
pub fn open<T>(user: User, stored: Private<T>) -> read T? {
  from stored

  claim (result is not none) == (stored.owner == user.id or user.role >= Role.clerk.rank())

  if not may_see_case(user, stored.owner) { return none }
  stored.read(private_rows.read_as(stored.owner))
}

fn may_see_case(user: User, student_id: Str) -> Bool {
  student_id == user.id or user.role >= Role.clerk.rank()
}

// A student gets the same refusal for anyone else's id, whether or not that person has a case.
fn check_may_see_case(user: User, student_id: Str) {
  if not may_see_case(user, student_id) { fail no_such_case() }
}

// Gives none if the student hasn't answered anything.
pub fn case(db: State, user: User, student_id: Str) -> Case? {
  check_may_see_case(user, student_id)
  open_for(user, student_id, try db.cases.get(student_id))
}

pub fn decision(db: State, user: User, student_id: Str) -> Decision? {
  check_may_see_case(user, student_id)
  open_for(user, student_id, try db.decisions.get(student_id))
}

// A page of a case's history, newest first, with each event's id.
pub fn events(
  db: State,
  user: User,
  student_id: Str,
  cursor: Str,
  limit: Int,
) -> store.Page<(Text, Event)> {
  check_may_see_case(user, student_id)
  newest_first = db.history.all().under(student_id).reversed()
  newest_first.page(
    cursor,
    limit,
    (key, stored) => some((copy key.1, open_for(user, student_id, stored))),
  )
}

pub fn check_may_write(tx: Tx, student_id: Str) {
  if student_id != tx.user_id and tx.role < Role.clerk.rank() { fail no_such_case() }
}

pub fn no_such_case() -> calls.CallError { calls.not_found("There's no such case.") }

pub fn may_reopen(user: User, student_id: Str) -> Bool {
  user.role >= Role.bursar.rank() and student_id != user.id
}

pub fn check_may_reopen(tx: Tx, student_id: Str) {
  roles.check_is_bursar(tx.role)
  check_may_decide(tx, student_id)
}

pub fn check_may_decide(tx: Tx, student_id: Str) {
  if student_id == tx.user_id {
    fail calls.forbidden("A colleague has to deal with your own case.")
  }
}

fn open_for<T: Copy + Owned>(user: User, student_id: Str, stored: Private<T>) -> T {
  if stored.owner != student_id { panic("a row is kept under its owner's id") }
  open(user, stored) else panic("the user may see this student's rows")
}
