// A student's case: reading it, and answering its questions.
import calls { Seen }
import server/backend { Now, Tx, User }
import server/private_rows { Private }
import ../share/asking
import ../share/checking { Checks, facts_from }
import ../share/scheme { Route, Routes, is_on_a_route }
import ../share/verdict
import ../share/verdict { Answer, Answers }
import ./access
import ./account
import ./history
import ./presses { Origin }
import ./state { Case, CheckChange, Outcome, State }

pub data Ruling { outcome: Outcome, clerk: Text, note: Text, at: Moment }

// The last change to a question's check. If the check is still there, that's who made it.
pub data LastChange { number: Int, author: Text }

// All that the page needs to show where a student stands. `answers` are the student's own, and
// `facts` are what counts, with each check in the place of its answer. `changed_at` is none until
// their first answer.
pub data CaseFile {
  student_id: Text,
  name: Text,
  email: Text,
  edition: Int,
  routes: Routes,
  answers: Answers,
  revision: Int,
  changed_at: Moment?,
  checks: Checks,
  check_changes: Map<Text, LastChange>,
  check_revision: Int,
  facts: Answers,
  decision: Ruling?,
  reopenings: Int,
}

// Only a reopening removes a decision, and the count of those never goes down.
pub fn CaseFile.was_ever_decided(self) -> Bool { @decision is not none or @reopenings > 0 }

// `press_count` is how many of the student's presses the file takes in.
pub data OwnCase { file: CaseFile, press_count: Int }

// Gives none until the bursar has published something.
export query mine(user: User, db: State) -> OwnCase? {
  claim if db.saved_case(user.id) is not none
      and db.editions.row(edition_for(user.id, db)) is not none {
    succeeds
      and result is some(own)
      and own.file.student_id == user.id
      and is_as_saved(own.file, db)
      and own.press_count == db.saved_presses(user.id).count
  }

  OwnCase {
    file: try file_of(db, user, user.id),
    press_count: access.past_presses(db, user, user.id).count,
  }
}

pub fn file_of(db: State, user: User, student_id: Str) -> CaseFile? {
  case = access.case(db, user, student_id)
  decision = access.decision(db, user, student_id)
  edition = decision?.edition else db.current_edition()
  (answers, checked) = (case?.answers else Answers(), access.checks(db, user, student_id))
  CaseFile {
    student_id,
    name: account.name_of(db, student_id),
    email: case?.email else "",
    edition,
    routes: try db.editions.get(edition)?.routes,
    answers,
    revision: case?.revision else 0,
    changed_at: case?.changed_at,
    checks: checked.checks,
    check_changes: with_names(checked.last_changes, db),
    check_revision: checked.revision,
    facts: facts_from(answers, checked.checks),
    decision: decision.map(it => Ruling {
      outcome: it.outcome,
      clerk: account.name_of(db, it.clerk_id),
      note: it.note,
      at: it.at,
    }),
    reopenings: access.reopenings(db, user, student_id),
  }
}

fn with_names(changes: Map<Text, CheckChange>, db: State) -> Map<Text, LastChange> {
  claim every question: Text {
    result.get(question)?.number == changes.get(question)?.number
  }

  var named = Map<Text, LastChange>()
  for question, change in changes {
    author = account.name_of(db, change.author_id)
    named[question] = LastChange { number: change.number, author }
  }

  named
}

// For the office, which only deals with students who have begun.
pub fn existing_file(db: State, user: User, student_id: Str) -> CaseFile {
  claim if succeeds { result.student_id == student_id and is_as_saved(result, db) }

  if file_of(db, user, student_id) is some(file) and file.changed_at is not none { return file }
  fail access.no_such_case()
}

// Each file has its own copy of the routes, so go through these one at a time, and keep none. A
// list of them all would be more than a request may hold.
pub fn student_ids(db: State) -> List<Text> { db.cases.all().keys() }

// A case is shown under the edition that it was decided under, or else the newest.
pub spec fn edition_for(student_id: Str, db: State) -> Int {
  db.saved_decision(student_id)?.edition else db.current_edition()
}

pub spec fn is_as_saved(file: CaseFile, db: State) -> Bool {
  decision = db.saved_decision(file.student_id)
  db.saved_case(file.student_id) is some(case)
    and identical(file.answers, case.answers)
    and file.revision == case.revision
    and identical(file.checks, db.saved_checks(file.student_id).checks)
    and file.check_revision == db.saved_checks(file.student_id).revision
    and (every question: Text {
      file.check_changes.get(question)?.number
        == db.saved_checks(file.student_id).last_changes.get(question)?.number
    })
    and identical(file.facts, db.saved_facts(file.student_id))
    and file.decision?.outcome == decision?.outcome
    and (file.decision is none) == (db.decisions.row(file.student_id) is none)
    and file.edition == edition_for(file.student_id, db)
    and db.editions.row(file.edition) is some(edition)
    and identical(file.routes, edition.routes)
    and file.reopenings == db.saved_reopenings(file.student_id)
}

// For a screen that has to know when the time to object has passed.
export query current_time(now: Now) -> Moment { now }

// A question, and the `press_count` of the screen that showed it.
pub data Entry { question: Text, press_count: Int }

// A student may answer a question that they're being asked, or change an answer that they've given.
// Another tab's press that their screen hadn't shown may be the later one, so it stops this.
export mutation answer(
  user: User,
  edit db: State,
  edit tx: Tx,
  seen: Seen<Entry>,
  answer: Answer,
  origin: Origin,
) {
  // The server gives `user` and `tx` the same id, which a proof doesn't know.
  spec is_caller = user.id == old tx.user_id
  spec pressed = seen.value.question
  spec earlier = (old db).saved_answers(user.id)
  spec facts = (old db).saved_facts(user.id)
  spec past = (old db).saved_presses(user.id)
  spec is_behind = past.last_elsewhere(pressed, origin.earlier) > seen.value.press_count
  spec is_open = (old db).decisions.row(user.id) is none
  spec is_over_limit = earlier.has(pressed) and (old db).is_at_daily_limit(user.id, old tx.now)

  // It saves the answer that was pressed, and leaves the others alone.
  claim if succeeds and is_caller { db.saved_answers(user.id).get(pressed) == answer }
  claim if succeeds and is_caller {
    every other: Text {
      other == pressed or db.saved_answers(user.id).get(other) == earlier.get(other)
    }
  }

  // It's accepted exactly when it's wanted, and the screen wasn't behind. A repeat does no harm.
  claim if is_caller {
    succeeds
      == (is_open
        and (old db).newest_routes() is some(routes)
        and (earlier.get(pressed) == answer
          or (not is_behind and is_wanted(pressed, routes, earlier, facts) and not is_over_limit)))
  }

  // The press is recorded even if the answer is the same, so that an older one can't undo it.
  claim if succeeds and is_caller {
    identical(db.saved_presses(user.id), past.with_press(pressed, origin))
  }

  // Pressing the saved answer leaves the case as a clerk saw it, and adds no line.
  claim if is_caller and earlier.get(pressed) == answer {
    identical(db.cases, old db.cases) and identical(db.history, old db.history)
  }

  // The office never learns a new fact that's only on closed routes, or once the result is settled.
  claim if succeeds and is_caller and not earlier.has(pressed) {
    (old db).newest_routes() is some(routes)
      and not (any route in routes { verdict.is_wholly_met(route, facts) })
      and any route in routes {
        has_question(route, pressed) and not verdict.has_definite_failure(route, facts)
      }
  }

  file = file_of(db, user, tx.user_id) else fail calls.invalid("Applications haven't opened yet.")
  if file.decision is not none {
    fail calls.invalid("A clerk has recorded the final decision, so your answers can't change.")
  }

  question = seen.value.question
  previous = file.answers.get(question)
  so_far = access.past_presses(db, user, tx.user_id)
  if previous != answer
      and so_far.last_elsewhere(question, origin.earlier) > seen.value.press_count {
    fail calls.invalid(
      "You've answered “{question}” somewhere else meanwhile, so your answer here wasn't saved. Check it, and choose again."
    )
  }

  db.presses.put(tx.user_id, Private(tx.user_id, so_far.with_press(question, origin)))
  if previous == answer { return }

  check_is_wanted(file, question)
  if previous is not none { access.check_may_add_line(db, user, tx) }

  var answers = copy file.answers
  answers[question] = answer
  prove every other, was in file.answers { other == question or answers.get(other) == was }
  email = tx.members.get(tx.user_id)?.name else panic("whoever is signed in is a member")
  case = Case { email, answers, revision: file.revision + 1, changed_at: tx.now }
  db.cases.put(tx.user_id, Private(tx.user_id, case))
  if previous is some(was) {
    line_id =
      history.record(edit db, edit tx, copy tx.user_id, :changed_answer(question, was, answer))

    // This is the line that the store's rule looks for.
    prove (old db).history.row((tx.user_id, line_id)) is none
      and db.saved_event(tx.user_id, line_id)?.what == :changed_answer(question, was, answer)
  }
}

// Whether it's being asked, or has been answered and is still on a route.
spec fn is_wanted(question: Str, routes: [Route], answers: Answers, facts: Answers) -> Bool {
  (any asked in asking.deciding_conditions(routes, facts) { asked.question == question })
    or (answers.has(question) and any route in routes { has_question(route, question) })
}

pub spec fn has_question(route: Route, question: Str) -> Bool {
  any condition in route.conditions { condition.question == question }
}

// The office keeps no fact about a student that it had no reason to ask for.
fn check_is_wanted(file: CaseFile, question: Str) {
  if not is_on_a_route(question, file.routes) {
    fail calls.invalid("The bursar has changed that question, so your answer wasn't saved.")
  }

  is_asked = asking.deciding_conditions(file.routes, file.facts).any(it => it.question == question)
  if not is_asked and not file.answers.has(question) {
    fail calls.invalid("That question can't change your result now, so your answer wasn't saved.")
  }
}
