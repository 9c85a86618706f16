// These tests break each rule in `State.rules` on purpose. The mutations never do, so nothing else
// would notice if a rule were weakened or removed. Where a change could break several rules, they
// name the one that they mean.
import ../share/checking { Check }
import ../share/scheme { Condition, Route }

pub fn empty_state() -> State { State {} }

fn edition_asking(question: Str) -> Edition {
  route = Route { name: "Only route", conditions: [Condition { question }] }
  Edition { routes: [route], published_at: Moment.epoch() }
}

fn case_of(student_id: Str, answer: verdict.Answer, revision: Int) -> Private<Case> {
  var answers = Answers()
  answers["In care?"] = answer
  Private(student_id, Case { email: "", answers, revision, changed_at: Moment.epoch() })
}

fn decision_on(
  student_id: Str,
  outcome: Outcome,
  revision: Int = 2,
  edition: Int = 1,
  by: Str = "cal",
) -> Private<Decision> {
  Private(student_id, Decision {
    outcome,
    revision,
    edition,
    clerk_id: by,
    note: "",
    at: Moment.epoch(),
  })
}

fn add_line(edit db: State, student_id: Str, by: Str, what: Happening) -> ignorable Text {
  (id, event) = ("line {db.history.size()}", Event { at: Moment.epoch(), author_id: by, what })
  db.history.insert((student_id, id), Private(student_id, event))
  id
}

fn ann_writes(edit db: State) {
  db.unread.put("ann", add_line(edit db, "ann", "ann", :wrote("Hello")))
}

// Ann qualifies, Bo doesn't, and Cy isn't sure. Di has been granted a waiver. Bo's case and Di's
// have each been reopened twice, and Ann's message needs a reply.
pub fn sample_state() -> State {
  var sample = State {}
  sample.editions.insert(1, edition_asking("In care?"))
  sample.cases.insert("ann", case_of("ann", :yes, revision: 2))
  sample.cases.insert("bo", case_of("bo", :no, revision: 2))
  sample.cases.insert("cy", case_of("cy", :not_sure, revision: 2))
  sample.cases.insert("di", case_of("di", :yes, revision: 2))
  sample.decisions.insert("di", decision_on("di", :granted))
  sample.reopenings.insert("bo", 2)
  sample.reopenings.insert("di", 2)
  greeting = Event { at: Moment.epoch(), author_id: "ann", what: :wrote("Hi") }
  sample.history.insert(("ann", "1"), Private("ann", greeting))
  sample.unread.insert("ann", "1")
  sample
}

// Returns the first rule that this person would break by making this edit to the sample.
fn broken_rule(user_id: Str, role: Role, make_edit: fn(edit State)) -> Text? {
  broken_from(sample_state(), user_id, role, make_edit)
}

fn broken_from(before: State, user_id: Str, role: Role, make_edit: fn(edit State)) -> Text? {
  var after = copy before, tx = saved_state.fake_tx(user_id, Moment.epoch(), role.rank())
  make_edit(edit after)
  saved_state.run_rules(before, after, edit tx)
  (tx.broken_rule?.text()).map(line => copy Str(line))
}

fn is_allowed(user_id: Str, role: Role, make_edit: fn(edit State)) -> Bool {
  broken_rule(user_id, role, make_edit) is none
}

test "only staff can set someone else's name" {
  expect is_allowed("ann", :student, db => db.names.put("ann", "Ann"))
  expect not is_allowed("bo", :student, db => db.names.put("ann", "Ann"))
  expect is_allowed("bo", :clerk, db => db.names.put("ann", "Ann"))
}

test "only the bursar publishes, and an edition never changes" {
  next = edition_asking("A carer?")
  expect is_allowed("bea", :bursar, db => db.editions.put(2, next))
  expect not is_allowed("cal", each(Role.student, Role.clerk), db => db.editions.put(2, next))
  expect not is_allowed("bea", :bursar, db => db.editions.put(each(1, 3), next))
  expect not is_allowed("bea", :bursar, db => db.editions.remove(1))
}

test "only the bursar changes the draft" {
  condition = ConditionRow { condition: Condition { question: "A carer?" } }
  plan = PlanRow { plan: RoutePlan { name: "Carers", condition_ids: [] } }
  for role in Role.all {
    expect is_allowed("cal", role, db => db.conditions.put("1", condition)) == (role is :bursar)
    expect is_allowed("cal", role, db => db.plans.put("1", plan)) == (role is :bursar)
  }
}

fn change_anns_answer(edit db: State, revision: Int = 3) {
  db.cases.put("ann", case_of("ann", :no, revision))
  add_line(edit db, "ann", "ann", :changed_answer("In care?", :yes, :no))
}

test "only its student changes a case, and it's never removed" {
  rule = "only its student changes a case, and it's never removed"
  changed = case_of("ann", :no, revision: 3)
  expect is_allowed("ann", :student, db => change_anns_answer(edit db))
  for role in Role.all {
    expect broken_rule("bo", role, db => db.cases.put("ann", changed)) == rule
    expect broken_rule("bo", role, db => db.cases.put("bo", changed)) == rule
    expect broken_rule("ann", role, db => db.cases.remove("ann")) == rule
  }
}

test "only a student changes the record of their presses" {
  (rule, row) = ("only a student changes the record of their presses", Private("ann", Presses {}))
  expect is_allowed("ann", :student, db => db.presses.put("ann", row))
  expect broken_rule("bo", each(Role.all), db => db.presses.put(each("ann", "bo"), row)) == rule
}

test "each change to a case gives it the next revision" {
  expect broken_rule("ann", :student, db => change_anns_answer(edit db, revision: each(1, 2, 4)))
    == "each change to a case gives it the next revision"
}

test "the answers behind a decision are locked" {
  expect broken_rule("di", :student, db => db.cases.put("di", case_of("di", :no, revision: 3)))
    == "the answers behind a decision are locked"
}

// Saves a decision along with its line.
fn record(edit db: State, stored: Private<Decision>) {
  decision = stored.read(private_rows.read_as(stored.owner)) else never
  db.decisions.put(stored.owner, stored)
  add_line(edit db, stored.owner, decision.clerk_id, :decided(decision.outcome, decision.note))
}

test "only staff decide, never their own case, and never over a decision" {
  rule = "only staff decide, never their own case, and never over a decision"
  expect is_allowed("cal", :clerk, db => record(edit db, decision_on("bo", :refused)))
  for (user_id, role, student_id) in [
    ("cal", Role.student, "ann"),
    ("ann", Role.bursar, "ann"),
    ("bea", Role.bursar, "di"),
  ] {
    decision = decision_on(student_id, :granted, by: user_id)
    expect broken_rule(user_id, role, db => record(edit db, decision)) == rule
  }
}

fn reopen_di(edit db: State, count: Int = 3) {
  db.decisions.remove("di")
  db.reopenings.put("di", count)
  add_line(edit db, "di", "bea", :reopened("An appeal"))
}

test "only the bursar reopens a case, and each time is counted" {
  rule = "only the bursar reopens a case, and each time is counted"
  expect is_allowed("bea", :bursar, db => reopen_di(edit db))
  expect broken_rule("cal", :clerk, db => reopen_di(edit db)) == rule
  expect broken_rule("di", :bursar, db => reopen_di(edit db))
    == "only staff decide, never their own case, and never over a decision"
  expect broken_rule("bea", :bursar, db => db.decisions.remove("di")) == rule
  for count in [0, 1, 2, 4] {
    expect broken_rule("bea", :bursar, db => reopen_di(edit db, count: count)) == rule
  }
}

test "only a reopening changes that count" {
  (rule, id) = ("only a reopening changes that count", each("bo", "di"))
  expect broken_rule("bea", :bursar, db => db.reopenings.put(id, each(1, 3))) == rule
  expect broken_rule("bea", :bursar, db => db.reopenings.remove(id)) == rule
  expect broken_rule("bea", :bursar, db => db.reopenings.put("ann", 1)) == rule
}

test "a decision agrees with the latest answers and routes" {
  rule = "a decision agrees with the latest answers and routes"
  expect is_allowed("cal", :clerk, db => record(edit db, decision_on("bo", :refused)))
  for wrong in [
    decision_on("ann", :refused),
    decision_on("bo", :granted),
    decision_on("cy", :refused),
    decision_on("cy", :granted),
    decision_on("nobody", :refused),
    decision_on("ann", :granted, revision: 1),
    decision_on("ann", :granted, by: "someone else"),
  ] {
    expect broken_rule("cal", :clerk, db => record(edit db, wrong)) == rule
  }

  expect rule == broken_rule("cal", :bursar, db => {
    db.editions.put(2, edition_asking("A carer?"))
    record(edit db, decision_on("ann", :granted))
  })
}

test "a history is only added to, by its student or staff" {
  rule = "a history is only added to, by its student or staff"
  expect is_allowed("ann", :student, db => ann_writes(edit db))
  expect is_allowed("cal", :clerk, db => add_line(edit db, "ann", "cal", :wrote("Hello")))
  expect broken_rule("bo", :student, db => add_line(edit db, "ann", "bo", :wrote("Hello"))) == rule

  line = Private("ann", Event { at: Moment.epoch(), author_id: "bea", what: :wrote("Hello") })
  expect broken_rule("bea", :bursar, db => db.history.put(("bo", "2"), line)) == rule
  expect broken_rule("bea", :bursar, db => db.history.put(("ann", "1"), line)) == rule
  expect broken_rule("bea", :bursar, db => db.history.remove(("ann", "1"))) == rule
}

test "each decision and each reopening has its line" {
  rule = "each decision and each reopening has its line"
  (student_id, what) = each(
    ("ann", Happening.wrote("Granted")),
    ("ann", Happening.decided(:refused, "")),
    ("ann", Happening.decided(:granted, "Another note")),
    ("bo", Happening.decided(:granted, "")),
    ("bo", Happening.reopened("An appeal")),
    ("di", Happening.wrote("Reopened")),
  )

  expect rule == broken_rule("cal", :clerk, db => {
    db.decisions.put("ann", decision_on("ann", :granted))
    add_line(edit db, student_id, "cal", what)
  })

  expect rule == broken_rule("bea", :bursar, db => {
    db.decisions.remove("di")
    db.reopenings.put("di", 3)
    add_line(edit db, student_id, "bea", what)
  })
}

fn set_anns_answers(edit db: State, given: [(Str, Answer)]) {
  answers = Map.of(given, it => (Text(it.0), it.1))
  case = Case { email: "", answers, revision: 3, changed_at: Moment.epoch() }
  db.cases.put("ann", Private("ann", case))
}

test "an answer is never removed, and each change to one has its line" {
  rule = "an answer is never removed, and each change to one has its line"
  with_another: [(Str, Answer)] = [("In care?", :yes), ("A carer?", :no)]
  expect is_allowed("ann", :student, db => set_anns_answers(edit db, with_another))
  expect broken_rule("ann", :student, db => set_anns_answers(edit db, with_another[1..])) == rule
  expect broken_rule("ann", :student, db => set_anns_answers(edit db, [("In care?", :no)])) == rule
  for wrong in [
    Happening.changed_answer("A carer?", :yes, :no),
    Happening.changed_answer("In care?", :not_sure, :no),
    Happening.changed_answer("In care?", :yes, :not_sure),
  ] {
    expect rule == broken_rule("ann", :student, db => {
      set_anns_answers(edit db, [("In care?", :no)])
      add_line(edit db, "ann", "ann", wrong)
    })
  }
}

test "a line from an earlier change doesn't count for a later one" {
  var before = sample_state(), tx = saved_state.fake_tx("cal", Moment.epoch(), Role.clerk.rank())
  add_line(edit before, "ann", "cal", :decided(:granted, ""))
  var after = copy before
  after.decisions.put("ann", decision_on("ann", :granted))
  saved_state.run_rules(before, after, edit tx)
  expect tx.broken_rule?.text() == "each decision and each reopening has its line"
}

const true_lines = "a line says what happened, who did it and when"

test "a line can't be put in someone else's name, or backdated" {
  expect broken_rule("ann", :student, db => add_line(edit db, "ann", "cal", :wrote("Granted")))
    == true_lines
  line = Private("ann", Event { at: Moment.epoch() - 1s, author_id: "cal", what: :wrote("Hello") })
  expect broken_rule("cal", :clerk, db => db.history.put(("ann", "2"), line)) == true_lines
}

test "a line can't tell of something that didn't happen" {
  (student_id, what) = each(
    ("nobody", Happening.wrote("Hello")),
    ("ann", Happening.changed_answer("In care?", :no, :yes)),
    ("ann", Happening.changed_answer("In care?", :yes, :no)),
    ("ann", Happening.changed_answer("In care?", :yes, :yes)),
    ("ann", Happening.decided(:granted, "")),
    ("di", Happening.decided(:granted, "")),
    ("ann", Happening.reopened("An appeal")),
    ("di", Happening.reopened("An appeal")),
    ("ann", Happening.changed_routes(:qualifies, :undecided)),
  )

  expect broken_rule("bea", :bursar, db => add_line(edit db, student_id, "bea", what)) == true_lines
}

test "a decision can't come with a second line that contradicts it" {
  expect true_lines == broken_rule("cal", :clerk, db => {
    record(edit db, decision_on("bo", :refused))
    add_line(edit db, "bo", "cal", each(Happening.decided(:granted, ""), :decided(:refused, "No")))
  })
}

fn publish_and_tell(edit db: State, student_id: Str, was: Verdict, now: Verdict) {
  db.editions.put(2, edition_asking("A carer?"))
  add_line(edit db, student_id, "bea", :changed_routes(was, now))
}

test "a line about new routes gives an open case's results before and after them" {
  expect is_allowed("bea", :bursar, db => publish_and_tell(edit db, "ann", :qualifies, :undecided))
  (student_id, was, now) = each(
    ("ann", Verdict.does_not_qualify, Verdict.undecided),
    ("ann", Verdict.qualifies, Verdict.does_not_qualify),
    ("cy", Verdict.undecided, Verdict.undecided),
    ("di", Verdict.qualifies, Verdict.undecided),
  )

  expect broken_rule("bea", :bursar, db => publish_and_tell(edit db, student_id, was, now))
    == true_lines
}

// Di's waiver was granted under edition 1, and she hasn't answered edition 2's question.
fn reopen_di_under_new_routes(edit db: State) {
  db.editions.put(2, edition_asking("A carer?"))
  reopen_di(edit db)
}

test "a reopening that changes a result has a line that says so" {
  rule = "a reopening that changes a result has a line that says so"
  expect broken_rule("bea", :bursar, db => reopen_di_under_new_routes(edit db)) == rule
  for now in [Verdict.undecided, Verdict.does_not_qualify] {
    broken = broken_rule("bea", :bursar, db => {
      reopen_di_under_new_routes(edit db)
      add_line(edit db, "di", "bea", :changed_routes(:qualifies, now))
    })

    expect if now is :undecided { broken is none } else { broken == rule }
  }

  expect true_lines == broken_rule("bea", :bursar, db => {
    reopen_di(edit db)
    add_line(edit db, "di", "bea", :changed_routes(:qualifies, :undecided))
  })
}

test "a student's message needs a reply until staff clear it, which a decision doesn't" {
  rule = "a student's message needs a reply until staff clear it, which a decision doesn't"
  expect broken_rule("ann", :student, db => add_line(edit db, "ann", "ann", :wrote("Hello")))
    == rule
  expect is_allowed("cal", :clerk, db => db.unread.remove("ann"))
  expect broken_rule(each("ann", "bo"), :student, db => db.unread.remove("ann")) == rule
  expect broken_rule("cal", :clerk, db => db.unread.put("bo", "1")) == rule
  expect rule == broken_rule("cal", :clerk, db => {
    record(edit db, decision_on("ann", :granted))
    db.unread.remove("ann")
  })
}

test "a case isn't decided while it needs a reply" {
  for role in [Role.clerk, Role.bursar] {
    expect broken_rule("cal", role, db => record(edit db, decision_on("ann", :granted)))
      == "a case isn't decided while it needs a reply"
  }
}

test "a student only adds so many lines a day" {
  (count, age, role) =
    (each(199, 200, 450), each(0s, 24h - 1ms, 24h), each(Role.student, Role.clerk))
  var before = State {}, tx = saved_state.fake_tx("ann", Moment.epoch(), role.rank())
  before.cases.insert("ann", case_of("ann", :yes, revision: 2))
  for number in 0..count {
    at = if number < count - 200 { tx.now - 48h } else { tx.now - age }
    before.history.insert(("ann", line_id(number)), Private("ann", Event {
      at,
      author_id: "ann",
      what: :wrote("Hi"),
    }))
  }

  var after = copy before
  if each(true, false) { ann_writes(edit after) } else { change_anns_answer(edit after) }
  saved_state.run_rules(before, after, edit tx)
  if role is :student and count >= 200 and age < 24h {
    expect tx.broken_rule?.text() == "a student only adds so many lines a day"
  } else {
    expect tx.broken_rule is none
  }
}

// Some lines in a row by one person, and the hours that then pass.
data Burst { by_student: Bool, lines: BurstSize, hours: Pause }
type BurstSize = Int where it is 1 | 99 | 100 | 199 | 200
type Pause = Int where it is 0 | 1 | 12 | 23 | 24
type Bursts = List<Burst> where it.size <= 6

test "a student has room for a line unless they've sent 200 themselves in a day" (bursts: Bursts) {
  var db = State {}, now = Moment.epoch(), sent_at = List<Moment>()
  for burst in bursts {
    author_id = if burst.by_student { "ann" } else { "cal" }
    for _ in 0..burst.lines {
      event = Event { at: now, author_id, what: :wrote("Hi") }
      db.history.insert(("ann", line_id(db.history.size())), Private("ann", event))
      if burst.by_student { sent_at.push(now) }
    }

    now += 1h * burst.hours
    expect db.has_room_for_line(private_rows.read_as("ann"), now)
      == (sent_at.count(at => now - at < 24h) < 200)
  }
}

// ## Checks

// A case's checks once someone has made the first, of "In care?".
fn first_check(finding: Answer, by: Str = "cal", at: Moment = Moment.epoch()) -> CaseChecks {
  var row = CaseChecks { revision: 1 }
  row.checks["In care?"] = Check { finding, source: "A list", at }
  row.last_changes["In care?"] = CheckChange { number: 1, author_id: by }
  row
}

fn save_with_line(edit db: State, student_id: Str, row: CaseChecks, by: Str = "cal") {
  db.checks.put(student_id, Private(student_id, row))
  add_line(edit db, student_id, by, :checked("In care?", none, :yes, "A list"))
}

test "only staff check a case, and never their own" {
  rule = "only staff check a case, and never their own"
  for role in Role.all {
    expect is_allowed("cal", role, db => save_with_line(edit db, "cy", first_check(:yes)))
      == (role is not :student)
    own = first_check(:yes, by: "cy")
    expect broken_rule("cy", role, db => save_with_line(edit db, "cy", own, by: "cy")) == rule
  }

  expect broken_rule("bo", :student, db => db.checks.put("cy", Private("cy", CaseChecks {})))
    == rule
  expect broken_rule("cal", :clerk, db => db.checks.put("cy", Private("bo", CaseChecks {}))) == rule
}

test "the checks behind a decision are locked" {
  rule = "the checks behind a decision are locked"
  expect broken_rule("cal", :clerk, db => save_with_line(edit db, "di", first_check(:yes))) == rule
  expect rule == broken_rule("cal", :clerk, db => {
    db.checks.put("bo", Private("bo", first_check(:no)))
    record(edit db, decision_on("bo", :refused))
  })
}

test "each change to a case's checks gives them the next revision" {
  row = CaseChecks { revision: each(0, 2) }
  expect broken_rule("cal", :clerk, db => db.checks.put("cy", Private("cy", row)))
    == "each change to a case's checks gives them the next revision"
}

// As `broken_rule`, for a clerk, from a sample in which Dee has checked that student's answer.
fn broken_after_check(student_id: Str, finding: Answer, make_edit: fn(edit State)) -> Text? {
  var before = sample_state()
  before.checks.put(student_id, Private(student_id, first_check(finding, by: "dee")))
  broken_from(before, "cal", :clerk, make_edit)
}

test "each change to a check has its line" {
  rule = "each change to a check has its line"
  expect broken_rule("cal", :clerk, db => db.checks.put("cy", Private("cy", first_check(:yes))))
    == rule

  // It's changed, backdated, put in another name, or taken away.
  row = each(
    first_check(:no, by: "dee"),
    first_check(:yes, by: "dee", at: Moment.epoch() - 168h),
    first_check(:yes),
    CaseChecks { last_changes: first_check(:yes, by: "dee").last_changes },
  )
  changed = Private("cy", CaseChecks { ..row, revision: 2 })
  expect broken_after_check("cy", :yes, db => db.checks.put("cy", changed)) == rule
}

test "a check's line gives it as it's saved, on a question that's been answered and is asked" {
  wrong = each(
    first_check(:no),
    first_check(:yes, by: "dee"),
    first_check(:yes, at: Moment.epoch() - 168h),
  )
  expect broken_rule("cal", :clerk, db => save_with_line(edit db, "cy", wrong)) == true_lines
  expect broken_rule("cal", :clerk, db => save_with_line(edit db, "nobody", first_check(:yes)))
    == true_lines
  expect true_lines == broken_rule("cal", :bursar, db => {
    db.editions.put(2, edition_asking("A carer?"))
    save_with_line(edit db, "cy", first_check(:yes))
  })
}

test "a line can't tell of a check or a withdrawal that the change didn't bring" {
  what = each<Happening>(
    :checked("In care?", :yes, :yes, "A list"),
    :withdrew_check("In care?", "A slip"),
  )
  expect broken_after_check("cy", :yes, db => add_line(edit db, "cy", "cal", what)) == true_lines
}

test "a decision goes by a check, and not by the answer that it replaces" {
  expect broken_after_check("bo", :yes, db => record(edit db, decision_on("bo", :granted))) is none
  expect broken_after_check("bo", :yes, db => record(edit db, decision_on("bo", :refused)))
    == "a decision agrees with the latest answers and routes"
}

test "a grant needs a met route whose marked conditions are checked" {
  marked = Route {
    name: "Care",
    conditions: [Condition { question: "In care?", must_be_checked: true }],
  }

  var before = sample_state()
  before.editions.put(1, Edition { routes: [marked], published_at: Moment.epoch() })
  before.unread.remove("ann")
  grant = decision_on("ann", :granted)
  expect broken_from(before, "cal", :clerk, db => record(edit db, grant))
    == "a grant needs a met route whose marked conditions are checked"
  expect broken_from(before, "cal", :clerk, db => record(edit db, decision_on("bo", :refused)))
    is none

  before.checks.put("ann", Private("ann", first_check(:yes)))
  expect broken_from(before, "cal", :clerk, db => record(edit db, grant)) is none
}

test "a refusal waits until the student has had time to object" {
  (student_id, age) = (each("bo", "cy"), each(0s, 168h - 1ms, 168h))
  var before = sample_state()
  before.checks.put(student_id, Private(student_id, first_check(:no, at: Moment.epoch() - age)))
  broken =
    broken_from(before, "cal", :clerk, db => record(edit db, decision_on(student_id, :refused)))

  // Bo's own answer agrees with the check.
  if student_id == "bo" or age == 168h {
    expect broken is none
  } else {
    expect broken == "a refusal waits until the student has had time to object"
  }
}
