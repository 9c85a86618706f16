// What the server saves. Each change is synced to disk before the reply is sent, and has to keep
// the rules in state/, which has a file for each subject.
part state/route_rules, state/answer_rules, state/check_rules, state/message_rules
part state/decision_rules, state/history_rules
part state/daily_limit, state/for_rules, state/for_claims

import calls { Seen }
import server/members
import server/private_rows
import server/private_rows { Private, Reader }
import server/saved_state
import server/store
import ../share/checking { Checks, can_be_granted, can_be_refused, facts_from }
import ../share/scheme { Condition, RoutePlan, Routes }
import ../share/verdict { Answer, Answers, Verdict, verdict_for }
import ./line_ids { line_id }
import ./presses { Presses }
import ./roles { Role }

// A form shows the message that follows each `where`.
pub type UserName = Text
  where not it.is_blank() and it.char_count() <= 100, "Enter a name of up to 100 characters."

// The page sends and gets what's inside these, and never a whole row.
pub data ConditionRow { condition: Condition }
pub data PlanRow { plan: RoutePlan }

// The routes as the bursar published them.
pub data Edition { routes: Routes, published_at: Moment }

// A case begins with its first answer. `revision` goes up with each change to the answers.
pub data Case { email: Text, answers: Answers, revision: Int, changed_at: Moment }

// Who last recorded, replaced or withdrew a question's check, and the revision that it made.
pub data CheckChange { number: Int, author_id: Text }

// The office's checks on one case. `revision` goes up with each change to them. A question stays in
// `last_changes` after its check is withdrawn, so that an older screen can't miss that.
pub data CaseChecks {
  checks: Checks = Checks(),
  last_changes: Map<Text, CheckChange> = Map(),
  revision: Int = 0,
}

pub type Reason = Text
  where not it.is_blank() and it.char_count() <= 500, "Give a reason of up to 500 characters."

pub type Outcome = granted | refused
pub type Note = Text where it.char_count() <= 2_000, "Keep this to 2,000 characters."

// `revision` and `edition` are the answers and the routes that the clerk was shown.
pub data Decision {
  outcome: Outcome,
  revision: Int,
  edition: Int,
  clerk_id: Text,
  note: Note,
  at: Moment,
}

pub type Message = Text
  where not it.is_blank() and it.char_count() <= 2_000, "Write up to 2,000 characters."

pub type Happening =
  | wrote(message: Text)
  | changed_answer(question: Text, was: Answer, now: Answer)
  | decided(outcome: Outcome, note: Text)
  | reopened(reason: Text)
  | changed_routes(was: Verdict, now: Verdict)
  | checked(question: Text, was: Answer?, now: Answer, source: Text)
  | withdrew_check(question: Text, reason: Text)

pub data Event { at: Moment, author_id: Text, what: Happening }

pub type State {
  // By user id. Students are shown these, and never anyone else's email address.
  pub names: store.Table<Text, UserName> = store.Table(),

  // The bursar's draft, by id.
  pub conditions: store.Table<Text, ConditionRow> = store.Table(),
  pub plans: store.Table<Text, PlanRow> = store.Table(),

  // By number, from 1. The last one is in force.
  pub editions: store.Table<Int, Edition> = store.Table(),

  // By the student's id, which is also each row's owner.
  pub cases: store.Table<Text, Private<Case>> = store.Table(),
  pub checks: store.Table<Text, Private<CaseChecks>> = store.Table(),
  pub decisions: store.Table<Text, Private<Decision>> = store.Table(),

  // By the student's id too. Pressing the saved answer counts, so these are kept apart from the
  // case, whose changes stop a decision.
  pub presses: store.Table<Text, Private<Presses>> = store.Table(),

  // How often each student's case has been reopened. This and `unread` aren't `pub`, since even
  // whether a student has a row is private. Reading either takes their Reader (below).
  reopenings: store.Table<Text, Int> = store.Table(),

  // By the student's id and the line's (line_ids.stet). This only grows, so it's kept out of
  // memory.
  pub history: store.Table<(Text, Text), Private<Event>, store.OnDisk> = store.Table(),

  // The id of each student's waiting message, which is their last one while it needs a reply.
  // Reading it changes nothing, but the table is saved under this name.
  unread: store.Table<Text, Text> = store.Table(),
}

pub State is store.Tables

pub const database = saved_state.Database<State>.new()

// Users sign in with an email address that they've shown is theirs. Their session is in a cookie.
pub const store_options: saved_state.Options = saved_state.Options {
  members: members.Options {
    token_transport: :cookie,
    names: :confirmed_emails,
    // So that a bursar who leaves can be removed by another. Any bursar can then demote or disable
    // the rest.
    top_role: Role.bursar.rank(),
  },
}

pub State is saved_state.Stored {
  keeps_members = true
  keeps_jobs = true
  staff_role = Role.clerk.rank()  // The lowest rank for an export that takes `Staff`.

  // This runs after every change, whichever mutation, job or sign-up made it. If a rule is broken,
  // nothing is saved. `stet prove` shows that no code can break one that has a `proved require`.
  fn rules(before: State, after: State, edit tx: saved_state.Tx) {
    // A new table won't compile until it's listed here, so that its rules aren't forgotten.
    State {
      names,
      conditions: _,
      plans: _,
      editions: _,
      cases: _,
      checks: _,
      decisions: _,
      presses: _,
      reopenings: _,
      history: _,
      unread: _,
    } = after

    // Keep one rule here. The prover only passes the others on to the mutations if this function
    // has a `proved require` of its own.
    only_own_name = names.all_changes(before.names, (member_id, _, _) => member_id == tx.user_id)
    kept_names =
      tx.keeps_rule("only staff can set someone else's name", only_own_name or is_by_staff(tx))
    proved require kept_names

    keep_route_rules(before, after, edit tx)
    keep_answer_rules(before, after, edit tx)
    keep_check_rules(before, after, edit tx)
    keep_message_rules(before, after, edit tx)
    keep_decision_rules(before, after, edit tx)
    keep_history_rules(before, after, edit tx)
  }
}

// The number of the edition that's in force, or 0 if nothing has been published.
pub fn State.current_edition(self) -> Int { @editions.size() }

pub fn State.reopening_count(self, reader: Reader) -> Int { @reopenings.get(reader.owner) else 0 }

pub fn State.set_reopening_count(edit self, student_id: Str, count: Int) {
  @reopenings.put(student_id, count)
}

pub fn State.waiting_message(self, reader: Reader) -> Text? { @unread.get(reader.owner) }

pub fn State.set_waiting_message(edit self, student_id: Str, line_id: Str) {
  @unread.put(student_id, line_id)
}

// This is the only way to clear a message, so one that came after the clerk looked can't be.
pub fn State.clear_waiting_message(edit self, reader: Reader, seen: Seen<Text?>) {
  newest = @unread.get(reader.owner) else return
  seen.check_unchanged(some(newest), message: "They've written again since you looked.")
  @unread.remove(reader.owner)
}
