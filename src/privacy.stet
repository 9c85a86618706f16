// Proves that a reply doesn't depend on what its caller may not see. Each function makes the same
// call on two states, which can differ in any way that's hidden from that caller. Nothing runs
// this. Add each new export that reads the State here.
import calls { CallError, Seen }
import extra/data_table
import server/backend { Staff, Tx, User }
import ../share/verdict { Answer }
import ./account
import ./cases
import ./decisions
import ./draft
import ./editions
import ./history
import ./presses { Origin }
import ./publishing
import ./queue
import ./roles { Role }
import ./state { State }

type Outcome<T, E> = replied(T) | refused(E)

// A refusal can give a secret away too, so those are compared as well.
fn outcome<T, E>(call: fn() -> T fails E) -> Outcome<T, E> {
  :replied(call() catch refusal { return :refused(refusal) })
}

// ## What a student can tell

// This asks nothing of the draft or of anyone else's rows, not even that they exist in both.
spec fn is_student_with_same_case(user: User, one: State, other: State) -> Bool {
  user.role < Role.clerk.rank()
    and identical(one.names, other.names)
    and identical(one.editions, other.editions)
    and identical(one.cases.row(user.id), other.cases.row(user.id))
    and identical(one.presses.row(user.id), other.presses.row(user.id))
    and identical(one.checks.row(user.id), other.checks.row(user.id))
    and identical(one.decisions.row(user.id), other.decisions.row(user.id))
    and one.saved_reopenings(user.id) == other.saved_reopenings(user.id)
    and one.saved_waiting_message(user.id) == other.saved_waiting_message(user.id)
    and one.history.count_in(:under(user.id)) == other.history.count_in(:under(user.id))
    and every id: Text {
      identical(one.history.row((user.id, id)), other.history.row((user.id, id)))
    }
}

// Code can't count a history that's too long for an Int, so this leaves that out.
proof fn the_limit_is_the_same(user: User, one: State, other: State, now: Moment) {
  spec count = one.history.count_in(:under(user.id))
  claim if is_student_with_same_case(user, one, other) and count <= Int.max_value() {
    one.is_at_daily_limit(user.id, now) == other.is_at_daily_limit(user.id, now)
  }

  if count <= Int.max_value() { as_many_were_sent(user, one, other, now, count) }
}

proof fn as_many_were_sent(user: User, one: State, other: State, now: Moment, count: Int) {
  require count <= Int.max_value()
  claim if is_student_with_same_case(user, one, other) {
    one.sent_lately(user.id, now, count) == other.sent_lately(user.id, now, count)
  }

  if count > 0 { as_many_were_sent(user, one, other, now, count - 1) }
}

pub fn a_student_reads_only_their_own_case(user: User, one: State, other: State) -> ProofOnly<Bool>
    fails nothing {
  claim result

  first = (
    outcome(() => account.me(user, one)),
    outcome(() => editions.current(user, one)),
    outcome(() => cases.mine(user, one)),
  )
  second = (
    outcome(() => account.me(user, other)),
    outcome(() => editions.current(user, other)),
    outcome(() => cases.mine(user, other)),
  )
  proof_only(not is_student_with_same_case(user, one, other) or identical(first, second))
}

pub fn asking_for_another_history_tells_nothing(
  user: User,
  one: State,
  other: State,
  student_id: Text,
  cursor: Text,
) -> ProofOnly<Bool> fails nothing {
  claim result

  first = outcome(() => history.lines(user, one, student_id, cursor))
  second = outcome(() => history.lines(user, other, student_id, cursor))
  proof_only(user.role >= Role.clerk.rank() or student_id == user.id or identical(first, second))
}

pub fn answering_tells_nothing(
  user: User,
  edit one: State,
  edit other: State,
  edit tx: Tx,
  edit other_tx: Tx,
  seen: Seen<cases.Entry>,
  answer: Answer,
  origin: Origin,
) -> ProofOnly<Bool> fails nothing {
  claim result

  spec applies = is_student_with_same_case(user, one, other)
    and identical(tx, other_tx)
    and tx.user_id == user.id
  proof the_limit_is_the_same(user, one, other, tx.now)
  first = outcome(() => cases.answer(user, edit one, edit tx, seen, answer, origin))
  second = outcome(() => cases.answer(user, edit other, edit other_tx, seen, answer, origin))
  proof_only(not applies or identical(first, second))
}

pub fn writing_tells_nothing(
  user: User,
  edit one: State,
  edit other: State,
  edit tx: Tx,
  edit other_tx: Tx,
  message: state.Message,
) -> ProofOnly<Bool> fails nothing {
  claim result

  spec applies = is_student_with_same_case(user, one, other)
    and identical(tx, other_tx)
    and tx.user_id == user.id
  proof the_limit_is_the_same(user, one, other, tx.now)
  first = outcome(() => history.write(user, edit one, edit tx, message))
  second = outcome(() => history.write(user, edit other, edit other_tx, message))
  proof_only(not applies or identical(first, second))
}

// ## What a clerk can tell

pub fn a_clerk_gets_nothing_from_the_draft(
  staff: Staff,
  one: State,
  other: State,
) -> ProofOnly<Bool> fails nothing {
  claim result

  first = (outcome(() => draft.workbench(staff, one)), outcome(() => publishing.impact(staff, one)))
  second =
    (outcome(() => draft.workbench(staff, other)), outcome(() => publishing.impact(staff, other)))
  proof_only(staff.role >= Role.bursar.rank() or identical(first, second))
}

pub fn a_review_shows_nothing_of_the_draft(
  staff: Staff,
  edit db: State,
  other: State,
  id: Text,
) -> ProofOnly<Bool> fails nothing {
  claim result

  first = outcome(() => decisions.review(staff, db, id))
  swap_in_draft(edit db, other)
  second = outcome(() => decisions.review(staff, db, id))
  proof_only(identical(first, second))
}

pub fn the_queue_shows_nothing_of_the_draft(
  staff: Staff,
  edit db: State,
  other: State,
  pile: queue.Pile,
  query: data_table.Query,
) -> ProofOnly<Bool> fails nothing {
  claim result

  first = outcome(() => queue.list(staff, db, pile, query))
  swap_in_draft(edit db, other)
  second = outcome(() => queue.list(staff, db, pile, query))
  proof_only(identical(first, second))
}

// `grant_listed` makes its reply from this, one case at a time.
pub fn passing_over_shows_nothing_of_the_draft(
  user: User,
  edit db: State,
  other: State,
  tx: Tx,
  basis: decisions.Basis,
) -> ProofOnly<Bool> fails nothing {
  claim result

  first = outcome(() => decisions.check_can_grant_from_list(db, tx, user, basis))
  swap_in_draft(edit db, other)
  second = outcome(() => decisions.check_can_grant_from_list(db, tx, user, basis))
  proof_only(identical(first, second))
}

fn swap_in_draft(edit db: State, other: State) {
  db.conditions = copy other.conditions
  db.plans = copy other.plans
}
