// Who may see and do what. Queries and mutations get their rows from these functions, and don't
// test the user themselves.
import calls { Seen }
import server/backend { Staff, Tx, User }
import server/private_rows
import server/private_rows { Private, Reader }
import server/store
import ./presses { Presses }
import ./roles
import ./roles { Role }
import ./state { Case, CaseChecks, Decision, Edition, Event, State }

// Everyone who is signed in may read what has been published.
pub fn current_edition(db: State, _user: User) -> Edition? { db.editions.get(db.current_edition()) }

// The draft is the bursar's alone.
pub fn check_may_draft(staff: Staff) { roles.check_is_bursar(staff.role) }

// The only way to look inside a student's private rows, which is open to them and to the office. A
// student gets the same refusal for anyone else's id, whether or not that person has a case.
fn reader_for(user: User, student_id: Str) -> Reader {
  claim succeeds == (student_id == user.id or user.role >= Role.clerk.rank())
  claim if succeeds { result.owner == student_id }

  if student_id != user.id and user.role < Role.clerk.rank() { fail no_such_case() }
  private_rows.read_as(student_id)
}

// Gives none if the student hasn't answered anything.
pub fn case(db: State, user: User, student_id: Str) -> Case? {
  reader = reader_for(user, student_id)
  open(reader, try db.cases.get(student_id))
}

pub fn past_presses(db: State, user: User, student_id: Str) -> Presses {
  reader = reader_for(user, student_id)
  stored = db.presses.get(student_id) else return Presses {}
  open(reader, stored)
}

pub fn checks(db: State, user: User, student_id: Str) -> CaseChecks {
  reader = reader_for(user, student_id)
  stored = db.checks.get(student_id) else return CaseChecks {}
  open(reader, stored)
}

pub fn decision(db: State, user: User, student_id: Str) -> Decision? {
  reader = reader_for(user, student_id)
  open(reader, try db.decisions.get(student_id))
}

pub fn reopenings(db: State, user: User, student_id: Str) -> Int {
  db.reopening_count(reader_for(user, student_id))
}

// The id of the student's last message, if it needs a reply.
pub fn waiting_message(db: State, user: User, student_id: Str) -> Text? {
  db.waiting_message(reader_for(user, student_id))
}

pub fn clear_waiting_message(edit db: State, staff: Staff, student_id: Str, seen: Seen<Text?>) {
  db.clear_waiting_message(reader_for(User.of_staff(staff), student_id), seen)
}

// A page of a case's history, newest first, with each event's id.
pub fn events(
  db: State,
  user: User,
  student_id: Str,
  cursor: Str,
  limit: Int,
) -> store.Page<(Text, Event)> {
  claim if succeeds {
    every item in result.items { identical(db.saved_event(student_id, item.0), some(item.1)) }
  }

  reader = reader_for(user, student_id)
  newest_first = db.history.all().under(student_id).reversed()
  page = newest_first.page(cursor, limit, (key, stored) => some((copy key.1, copy stored)))
  store.Page {
    items: page.items.map(((id, stored)) => (id, open(reader, stored))),
    next: page.next,
  }
}

// Passes each event in a case's history to `visit`, with its id, in the order of their ids.
pub fn each_event(db: State, user: User, student_id: Str, visit: fn(Str, take Event)) {
  reader = reader_for(user, student_id)
  for row in db.history.all().under(student_id) { visit(row.key().1, open(reader, row.value())) }
}

// For a line on the caller's own case. The office can always add to someone else's.
pub fn check_may_add_line(db: State, user: User, tx: Tx) {
  if not db.has_room_for_line(reader_for(user, tx.user_id), tx.now) {
    fail calls.invalid("You've sent too many messages and changes for one day. Try again tomorrow.")
  }
}

pub fn no_such_case() -> calls.CallError { calls.not_found("There's no such case.") }

pub fn may_decide(user: User, student_id: Str) -> Bool { student_id != user.id }

pub fn may_reopen(user: User, student_id: Str) -> Bool {
  user.role >= Role.bursar.rank() and student_id != user.id
}

pub fn check_may_reopen(tx: Tx, student_id: Str) {
  roles.check_is_bursar(tx.role)
  check_is_not_own_case(tx, student_id)
}

// For a decision, a reopening, a check or a reply.
pub fn check_is_not_own_case(tx: Tx, student_id: Str) {
  if student_id == tx.user_id {
    fail calls.forbidden("A colleague has to deal with your own case.")
  }
}

fn open<T: Copy + Owned>(reader: Reader, stored: Private<T>) -> T {
  stored.read(reader) else panic("a row is kept under its owner's id")
}
