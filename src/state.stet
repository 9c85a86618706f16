// What the server saves, and the rules that it follows. Each change is synced to disk before the
// reply is sent.
part state/daily_limit, state/for_claims

import calls { Seen }
import server/members
import server/private_rows
import server/private_rows { Private, Reader }
import server/saved_state
import server/store
import ../share/checking { Checks, can_be_granted, can_be_refused, facts_from }
import ../share/scheme { Condition, RoutePlan, Routes }
import ../share/verdict { Answer, Answers, Verdict, verdict_for }
import ./presses { Presses }
import ./roles { Role }

// A form shows the message that follows each `where`.
pub type UserName = Text
  where not it.is_blank() and it.char_count() <= 100, "Enter a name of up to 100 characters."

// The page sends and gets what's inside these, and never a whole row.
pub data ConditionRow { condition: Condition }
pub data PlanRow { plan: RoutePlan }

// The routes as the bursar published them.
pub data Edition { routes: Routes, published_at: Moment }

// A case begins with its first answer. `revision` goes up with each change to the answers.
pub data Case { email: Text, answers: Answers, revision: Int, changed_at: Moment }

// Who last recorded, replaced or withdrew a question's check, and the revision that it made.
pub data CheckChange { number: Int, author_id: Text }

// The office's checks on one case. `revision` goes up with each change to them. A question stays in
// `last_changes` after its check is withdrawn, so that an older screen can't miss that.
pub data CaseChecks {
  checks: Checks = Checks(),
  last_changes: Map<Text, CheckChange> = Map(),
  revision: Int = 0,
}

pub type Reason = Text
  where not it.is_blank() and it.char_count() <= 500, "Give a reason of up to 500 characters."

pub type Outcome = granted | refused
pub type Note = Text where it.char_count() <= 2_000, "Keep this to 2,000 characters."

// `revision` and `edition` are the answers and the routes that the clerk was shown.
pub data Decision {
  outcome: Outcome,
  revision: Int,
  edition: Int,
  clerk_id: Text,
  note: Note,
  at: Moment,
}

pub type Message = Text
  where not it.is_blank() and it.char_count() <= 2_000, "Write up to 2,000 characters."

pub type Happening =
  | wrote(message: Text)
  | changed_answer(question: Text, was: Answer, now: Answer)
  | decided(outcome: Outcome, note: Text)
  | reopened(reason: Text)
  | changed_routes(was: Verdict, now: Verdict)
  | checked(question: Text, was: Answer?, now: Answer, source: Text)
  | withdrew_check(question: Text, reason: Text)

pub data Event { at: Moment, author_id: Text, what: Happening }

pub type State {
  // By user id. Students are shown these, and never anyone else's email address.
  pub names: store.Table<Text, UserName> = store.Table(),

  // The bursar's draft, by id.
  pub conditions: store.Table<Text, ConditionRow> = store.Table(),
  pub plans: store.Table<Text, PlanRow> = store.Table(),

  // By number, from 1. The last one is in force.
  pub editions: store.Table<Int, Edition> = store.Table(),

  // By the student's id, which is also each row's owner.
  pub cases: store.Table<Text, Private<Case>> = store.Table(),
  pub checks: store.Table<Text, Private<CaseChecks>> = store.Table(),
  pub decisions: store.Table<Text, Private<Decision>> = store.Table(),

  // By the student's id too. Pressing the saved answer counts, so these are kept apart from the
  // case, whose changes stop a decision.
  pub presses: store.Table<Text, Private<Presses>> = store.Table(),

  // How often each student's case has been reopened. This and `unread` aren't `pub`, since even
  // whether a student has a row is private. Reading either takes their Reader (below).
  reopenings: store.Table<Text, Int> = store.Table(),

  // By the student's id, and then in order. This only grows, so it's kept out of memory.
  pub history: store.Table<(Text, Text), Private<Event>, store.OnDisk> = store.Table(),

  // The id of each student's last message, until the office has dealt with it.
  unread: store.Table<Text, Text> = store.Table(),
}

pub State is store.Tables

pub const database = saved_state.Database<State>.new()

// Users sign in with an email address that they've shown is theirs. Their session is in a cookie.
pub const store_options: saved_state.Options = saved_state.Options {
  members: members.Options {
    token_transport: :cookie,
    names: :confirmed_emails,
    // So that a bursar who leaves can be removed by another. Any bursar can then demote or disable
    // the rest.
    top_role: Role.bursar.rank(),
  },
}

pub State is saved_state.Stored {
  keeps_members = true
  keeps_jobs = true
  staff_role = Role.clerk.rank()  // The lowest rank for an export that takes `Staff`.

  // This runs after every change, whichever mutation, job or sign-up made it. If a rule is broken,
  // nothing is saved. `stet prove` shows that no code can break one that has a `proved require`.
  fn rules(before: State, after: State, edit tx: saved_state.Tx) {
    State {
      names,
      conditions,
      plans,
      editions,
      cases,
      checks,
      decisions,
      presses,
      reopenings,
      history,
      unread,
    } = after

    is_staff = tx.role >= Role.clerk.rank()
    is_bursar = tx.role >= Role.bursar.rank()

    only_own_name = names.all_changes(before.names, (member_id, _, _) => member_id == tx.user_id)
    kept_names = tx.keeps_rule("only staff can set someone else's name", only_own_name or is_staff)
    proved require kept_names

    draft_is_untouched = conditions.all_changes(before.conditions, (_, _, _) => false)
      and plans.all_changes(before.plans, (_, _, _) => false)
    kept_draft = tx.keeps_rule("only the bursar changes the draft", is_bursar or draft_is_untouched)
    proved require kept_draft

    only_new_editions = editions.all_changes(before.editions, (number, old_edition, _) => {
      is_bursar and old_edition is none and number == before.current_edition() + 1
    })

    kept_editions =
      tx.keeps_rule("only the bursar publishes, and an edition never changes", only_new_editions)
    proved require kept_editions

    only_own_case = cases.all_changes(before.cases, (student_id, _, new_case) => {
      student_id == tx.user_id and new_case?.owner == student_id
    })

    kept_own_case =
      tx.keeps_rule("only its student changes a case, and it's never removed", only_own_case)
    proved require kept_own_case

    only_own_presses = presses.all_changes(before.presses, (student_id, _, new_row) => {
      student_id == tx.user_id and new_row?.owner == student_id
    })

    kept_presses =
      tx.keeps_rule("only a student changes the record of their presses", only_own_presses)
    proved require kept_presses

    // A clerk's screen says which revision it shows, so a change that kept its number would be
    // missed.
    is_counted = cases.all_changes(before.cases, (student_id, old_case, new_case) => {
      reader = private_rows.read_as(student_id)
      new_case?.read(reader)?.revision == (old_case?.read(reader)?.revision else 0) + 1
    })

    kept_counted = tx.keeps_rule("each change to a case gives it the next revision", is_counted)
    proved require kept_counted

    is_unlocked = cases.all_changes(before.cases, (student_id, _, _) => {
      not before.decisions.has(student_id)
    })

    kept_locks = tx.keeps_rule("the answers behind a decision are locked", is_unlocked)
    proved require kept_locks

    is_impartial = decisions.all_changes(before.decisions, (student_id, old_row, new_row) => {
      is_staff and student_id != tx.user_id and (old_row is none or new_row is none)
    })

    kept_impartial = tx.keeps_rule(
      "only staff decide, never their own case, and never over a decision",
      is_impartial,
    )
    proved require kept_impartial

    is_reopened_properly = decisions.all_changes(before.decisions, (student_id, _, new_row) => {
      count = before.reopenings.get(student_id) else 0
      new_row is not none or (is_bursar and reopenings.get(student_id) == count + 1)
    })

    kept_final = tx.keeps_rule(
      "only the bursar reopens a case, and each time is counted",
      is_reopened_properly,
    )
    proved require kept_final

    // With the rule above, a count never goes back to what a clerk's old screen has.
    only_by_reopening = reopenings.all_changes(before.reopenings, (student_id, _, _) => {
      before.decisions.has(student_id) and not decisions.has(student_id)
    })

    kept_reopenings = tx.keeps_rule("only a reopening changes that count", only_by_reopening)
    proved require kept_reopenings

    is_founded = decisions.all_changes(before.decisions, (student_id, _, new_row) => {
      stored = new_row else return true
      reader = private_rows.read_as(student_id)
      decision = stored.read(reader) else return false
      stored_case = cases.get(student_id) else return false
      case = stored_case.read(reader) else return false
      decision.clerk_id == tx.user_id
        and after.supports(decision, case, after.checks_of(reader).checks)
    })

    kept_founded = tx.keeps_rule("a decision agrees with the latest answers and routes", is_founded)
    proved require kept_founded

    only_additions = history.all_changes(before.history, (key, old_row, new_row) => {
      old_row is none and new_row?.owner == key.0 and (is_staff or key.0 == tx.user_id)
    })

    kept_history =
      tx.keeps_rule("a history is only added to, by its student or staff", only_additions)
    proved require kept_history

    // A reopening removes the decision, so its line is then the only record of it.
    is_decision_told = decisions.all_changes(before.decisions, (student_id, _, new_row) => {
      reader = private_rows.read_as(student_id)
      stored = new_row else return after.gained_line(before, reader, what => what is :reopened(_))
      decision = stored.read(reader) else return false
      after.gained_line(before, reader, what => what == :decided(decision.outcome, decision.note))
    })

    kept_decision_told =
      tx.keeps_rule("each decision and each reopening has its line", is_decision_told)
    proved require kept_decision_told

    is_answer_told = cases.all_changes(before.cases, (student_id, _, _) => {
      reader = private_rows.read_as(student_id)
      new_answers = after.answers_of(reader)
      before.answers_of(reader).all((question, was) => {
        now = new_answers.get(question) else return false
        now == was
          or after.gained_line(before, reader, what => what == :changed_answer(question, was, now))
      })
    })

    kept_answer_told = tx.keeps_rule(
      "an answer is never removed, and each change to one has its line",
      is_answer_told,
    )
    proved require kept_answer_told

    is_result_told = decisions.all_changes(before.decisions, (student_id, _, _) => {
      reader = private_rows.read_as(student_id)
      (some(was), some(now)) = (before.result_of(reader), after.result_of(reader)) else return true
      was == now or after.gained_line(before, reader, what => what == :changed_routes(was, now))
    })

    kept_result_told =
      tx.keeps_rule("a reopening that changes a result has a line that says so", is_result_told)
    proved require kept_result_told

    is_true = history.all_changes(before.history, (key, _, new_row) => {
      reader = private_rows.read_as(key.0)
      event = new_row?.read(reader) else return false
      event.author_id == tx.user_id
        and event.at == tx.now
        and after.bears_out(event, before, reader)
    })

    kept_true = tx.keeps_rule("a line says what happened, who did it and when", is_true)
    proved require kept_true

    is_within_allowance = history.all_changes(before.history, (key, _, _) => {
      is_staff or before.has_room_for_line(private_rows.read_as(key.0), tx.now)
    })

    kept_allowance = tx.keeps_rule("a student only adds so many lines a day", is_within_allowance)
    proved require kept_allowance

    is_flagged = history.all_changes(before.history, (key, _, new_row) => {
      event = new_row?.read(private_rows.read_as(key.0)) else return true
      event.author_id != key.0 or event.what is not :wrote(_) or unread.get(key.0) == key.1
    })

    is_cleared_properly = unread.all_changes(before.unread, (student_id, _, new_id) => {
      if new_id is not none { return student_id == tx.user_id }
      is_staff and decisions.has(student_id) == before.decisions.has(student_id)
    })

    kept_unread = tx.keeps_rule(
      "a student's message needs a reply until staff clear it, which a decision doesn't",
      is_flagged and is_cleared_properly,
    )
    proved require kept_unread

    is_heard_first = decisions.all_changes(before.decisions, (student_id, _, new_row) => {
      new_row is none or not (before.unread.has(student_id) or unread.has(student_id))
    })

    kept_heard = tx.keeps_rule("a case isn't decided while it needs a reply", is_heard_first)
    proved require kept_heard

    is_checked_by_office = checks.all_changes(before.checks, (student_id, _, new_row) => {
      is_staff and student_id != tx.user_id and new_row?.owner == student_id
    })

    kept_checkers =
      tx.keeps_rule("only staff check a case, and never their own", is_checked_by_office)
    proved require kept_checkers

    is_case_open = checks.all_changes(before.checks, (student_id, _, _) => {
      not before.decisions.has(student_id) and not decisions.has(student_id)
    })

    kept_check_locks = tx.keeps_rule("the checks behind a decision are locked", is_case_open)
    proved require kept_check_locks

    is_check_counted = checks.all_changes(before.checks, (student_id, _, _) => {
      reader = private_rows.read_as(student_id)
      after.checks_of(reader).revision == before.checks_of(reader).revision + 1
    })

    kept_check_counted =
      tx.keeps_rule("each change to a case's checks gives them the next revision", is_check_counted)
    proved require kept_check_counted

    // The rule on what a line says does the rest: it has to give the check as it's saved.
    is_check_told = checks.all_changes(before.checks, (student_id, _, _) => {
      reader = private_rows.read_as(student_id)
      (was, now) = (before.checks_of(reader), after.checks_of(reader))
      was.all_questions(now, question => {
        was.agrees_on(question, now)
          or after.gained_line(before, reader, what => what.checked_question() == question)
      })
    })

    kept_check_told = tx.keeps_rule("each change to a check has its line", is_check_told)
    proved require kept_check_told

    is_grant_checked = decisions.all_changes(before.decisions, (student_id, _, new_row) => {
      reader = private_rows.read_as(student_id)
      if new_row?.read(reader)?.outcome != :granted { return true }
      edition = editions.get(after.current_edition()) else return false
      made = after.checks_of(reader).checks
      can_be_granted(edition.routes, facts_from(after.answers_of(reader), made), made)
    })

    kept_grants = tx.keeps_rule(
      "a grant needs a met route whose marked conditions are checked",
      is_grant_checked,
    )
    proved require kept_grants

    had_time_to_object = decisions.all_changes(before.decisions, (student_id, _, new_row) => {
      reader = private_rows.read_as(student_id)
      if new_row?.read(reader)?.outcome != :refused { return true }
      edition = editions.get(after.current_edition()) else return false
      can_be_refused(
        edition.routes,
        after.answers_of(reader),
        after.checks_of(reader).checks,
        tx.now,
      )
    })

    kept_objections =
      tx.keeps_rule("a refusal waits until the student has had time to object", had_time_to_object)
    proved require kept_objections
  }
}

// The number of the edition that's in force, or 0 if nothing has been published.
pub fn State.current_edition(self) -> Int { @editions.size() }

pub fn State.reopening_count(self, reader: Reader) -> Int { @reopenings.get(reader.owner) else 0 }

pub fn State.set_reopening_count(edit self, student_id: Str, count: Int) {
  @reopenings.put(student_id, count)
}

pub fn State.unread_message(self, reader: Reader) -> Text? { @unread.get(reader.owner) }

pub fn State.set_unread_message(edit self, student_id: Str, line_id: Str) {
  @unread.put(student_id, line_id)
}

// This is the only way to clear a message, so one that came after the clerk looked can't be.
pub fn State.clear_unread_message(edit self, reader: Reader, seen: Seen<Text?>) {
  newest = @unread.get(reader.owner) else return
  seen.check_unchanged(some(newest), message: "They've written again since you looked.")
  @unread.remove(reader.owner)
}

// Students see these, so they only count the lines of one case. Earlier releases saved ids that are
// hex, and these sort after them.
pub fn line_id(number: Int) -> Text { "line-{number.zero_pad(12)}" }

// How many lines came before this one, or none if its id is hex.
pub fn line_number(id: Str) -> Int? { id.strip_prefix("line-")?.to_int() }

// ## For the rules

fn State.supports(self, decision: Decision, case: Case, checks: Checks) -> Bool {
  if decision.revision != case.revision or decision.edition != @current_edition() { return false }
  edition = @editions.get(decision.edition) else return false
  match verdict_for(edition.routes, facts_from(case.answers, checks)) {
    :qualifies => decision.outcome == :granted
    :does_not_qualify => decision.outcome == :refused
    :undecided => false
  }
}

// Whether the change since `before` added such a line to the history of the reader's student.
fn State.gained_line(
  self,
  before: State,
  reader: Reader,
  is_wanted: fn(Happening) -> Bool,
) -> Bool {
  claim result == any id: Text {
    @new_line(before, reader.owner, id) is some(what) and is_wanted(what)
  }

  // The newest lines come first, so this stops at once unless a rule is being broken.
  for row in @history.all().under(reader.owner).reversed() {
    invariant every id: Text {
      _rest.rows_left().has((reader.owner, id))
        or not (@new_line(before, reader.owner, id) is some(what) and is_wanted(what))
    }

    if before.history.has(row.key()) { continue }
    if row.value().read(reader) is some(event) and is_wanted(event.what) { return true }
  }

  false
}

// Whether the change since `before` did this to the case of the reader's student.
fn State.bears_out(self, event: Event, before: State, reader: Reader) -> Bool {
  (was_decided, is_decided) = (before.decisions.has(reader.owner), @decisions.has(reader.owner))
  match event.what {
    :wrote(_) => @cases.has(reader.owner)
    :changed_answer(question, was, now) => was != now
      and before.answers_of(reader).get(question) == was
      and @answers_of(reader).get(question) == now
    :decided(outcome, note) => {
      stored = @decisions.get(reader.owner) else return false
      decision = stored.read(reader) else return false
      not was_decided and decision.outcome == outcome and decision.note == note
    }
    :reopened(_) => was_decided and not is_decided
    :changed_routes(was, now) => was != now
      and not is_decided
      and (was_decided or @current_edition() > before.current_edition())
      and before.result_of(reader) == was
      and @result_of(reader) == now
    :checked(question, was, now, source) => {
      (earlier, later) = (before.checks_of(reader), @checks_of(reader))
      check = later.checks.get(question) else return false
      later.follows(earlier, question, event.author_id)
        and earlier.checks.get(question)?.finding == was
        and check.finding == now
        and check.source == source
        and check.at == event.at
        and @answers_of(reader).has(question)
        and @editions.get(@current_edition()) is some(edition)
        and edition.routes.any(route => route.conditions.any(it => it.question == question))
    }
    :withdrew_check(question, _) => {
      (earlier, later) = (before.checks_of(reader), @checks_of(reader))
      later.follows(earlier, question, event.author_id)
        and earlier.checks.has(question)
        and not later.checks.has(question)
    }
  }
}

fn Happening.checked_question(self) -> Text? {
  if self is :checked(question, _, _, _) | :withdrew_check(question, _) { question } else { none }
}

// Whether these are the next revision, and name this author for the change to that question.
fn CaseChecks.follows(self, earlier: CaseChecks, question: Str, author_id: Str) -> Bool {
  @revision == earlier.revision + 1
    and @last_changes.get(question) == CheckChange { number: @revision, author_id }
}

fn CaseChecks.agrees_on(self, question: Str, other: CaseChecks) -> Bool {
  @checks.get(question) == other.checks.get(question)
    and @last_changes.get(question) == other.last_changes.get(question)
}

// Whether this is true of each question that either of the two has anything on.
fn CaseChecks.all_questions(self, other: CaseChecks, holds: fn(Str) -> Bool) -> Bool {
  @checks.all((question, _) => holds(question))
    and @last_changes.all((question, _) => holds(question))
    and other.checks.all((question, _) => holds(question))
    and other.last_changes.all((question, _) => holds(question))
}

// Under the edition that the case was decided under, or else the one that's in force.
fn State.result_of(self, reader: Reader) -> Verdict? {
  decided = @decisions.get(reader.owner)
  edition = try @editions.get(decided?.read(reader)?.edition else @current_edition())
  stored = try @cases.get(reader.owner)
  case = try stored.read(reader)
  verdict_for(edition.routes, facts_from(case.answers, @checks_of(reader).checks))
}

fn State.answers_of(self, reader: Reader) -> Answers {
  claim identical(result, @saved_answers(reader.owner))

  stored = @cases.get(reader.owner) else return Answers()
  stored.read(reader)?.answers else Answers()
}

fn State.checks_of(self, reader: Reader) -> CaseChecks {
  claim identical(result, @saved_checks(reader.owner))

  stored = @checks.get(reader.owner) else return CaseChecks {}
  stored.read(reader) else CaseChecks {}
}
