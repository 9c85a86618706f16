// A plain model of one student's case, written from NOTES.md. It shares no logic with the server.
import calls { Seen }
import extra/data_table { Query }
import server/scenarios { TestClient, kill, start, wait }
import ../share/scheme { Condition, Route }
import ../share/verdict { Answer, Verdict }
import ./cases { Entry }
import ./checks { Target }
import ./decisions { Basis, Outcome }
import ./draft
import ./editions
import ./helpers {
  bench, draft_route, edit_condition, new_clerk, open_applications, own_case, own_screen, proposal,
  qualified, signed_in, waiting_message_of,
}
import ./history { Happening }
import ./main { play }
import ./presses { Origin }
import ./publishing { Proposal }
import ./queue

with scenarios

pub table Fact | question: Str | met_by: Answer {
  enrolled     | "Enrolled?"   | :yes
  low_income   | "Low income?" | :yes
  sponsored    | "Sponsored?"  | :no
  in_care      | "In care?"    | :yes
}

pub type Officer = clerk | bursar
pub type Tab = laptop | phone

// The id of the message that needs a reply, if there is one, and how many the student has written.
pub data Waiting { id: Text?, written: Int }

// Each has what its sender's screen showed, which may be out of date.
pub type Request =
  | answer(tab: Tab, fact: Fact, shown: Int, pressed: Answer)  // It shows that many presses.
  | decide(by: Officer, shown: Basis, outcome: Outcome)
  | grant_listed(by: Officer, shown: Basis)
  | reopen(shown: Basis)
  | publish(shown: Proposal)
  | student_writes
  | clerk_replies(shown: Waiting)
  | clerk_clears(shown: Waiting)
  | check_fact(by: Officer, fact: Fact, shown: Int?, finding: Answer?)  // None withdraws it.

pub data Checked { finding: Answer, hours_old: Int }

// It starts as `new_office` leaves things.
pub data Model {
  answers: [Answer?; 4] = [:yes, none, none, :yes],
  revision: Int = 2,
  presses: List<(Tab, Fact)> = [(:laptop, :enrolled), (:laptop, :in_care)],
  checks: [Checked?; 4] = [none; 4],
  last_changes: [Int?; 4] = [none; 4],
  check_revision: Int = 0,
  edition: Int = 1,
  is_marked: Bool = false,  // Whether "Sponsored?" and "In care?" must be checked.
  reopenings: Int = 0,
  decision: (Outcome, Int)? = none,  // with the edition that it was made under
  needs_reply: Bool = false,
  written: Int = 0,  // by the student
  history: List<Happening> = [],
}

// A set of facts has one bit for each. Every second edition has a route for low income alone.
fn Model.would_qualify(self, met: Int) -> Bool {
  routes = if @edition % 2 == 0 { [0b0111, 0b1001, 0b0010][..] } else { [0b0111, 0b1001][..] }
  routes.any(route => route & met == route)
}

// Every set of facts that could turn out to be met, given the answers and the checks. With
// `is_doubting`, a check that the student may still object to could turn out either way.
fn Model.possible_truths(self, is_doubting: Bool = false) -> List<Int> {
  List.filled_by(16, met => met).filter(met => Fact.all.all(fact => {
    (own, checked) = (@answers[Int(fact)], @checks[Int(fact)])
    if is_doubting and checked is some(it) and it.hours_old < 168 and it.finding != own {
      return true
    }

    given = checked?.finding else own else return true
    given is :not_sure or (given == fact.met_by) == ((met >> Int(fact)) & 1 == 1)
  }))
}

fn Model.result(self) -> Verdict {
  if @possible_truths().all(met => @would_qualify(met)) { return :qualifies }
  if @possible_truths().any(met => @would_qualify(met)) { :undecided } else { :does_not_qualify }
}

// A grant has to stand if each marked fact that's unchecked is untrue, and a refusal if each check
// that's in doubt is wrong.
fn Model.is_safe(self, outcome: Outcome) -> Bool {
  if outcome is :refused {
    return not @possible_truths(is_doubting: true).any(met => @would_qualify(met))
  }

  unchecked = [Fact.sponsored, Fact.in_care].filter(it => @is_marked and @checks[Int(it)] is none)
  @possible_truths().all(met => @would_qualify(met & ~unchecked.sum(it => 1 << Int(it))))
}

fn Model.could_hang_on(self, fact: Fact) -> Bool {
  @possible_truths().any(met => @would_qualify(met) != @would_qualify(met ^ (1 << Int(fact))))
}

fn Model.edition_shown(self) -> Int { @decision?.1 else @edition }

fn Model.is_as_shown(self, shown: Basis) -> Bool {
  (shown.revision, shown.edition, shown.reopenings) == (@revision, @edition_shown(), @reopenings)
    and shown.check_revision == @check_revision
}

// Whether "Grant these" counts the case.
fn Model.is_offered(self) -> Bool {
  @decision is none and @reopenings == 0 and not @needs_reply and @is_safe(:granted)
}

// Returns whether the request is accepted.
pub fn Model.handle(edit self, request: Request) -> Bool {
  match request {
    :answer(tab, fact, shown, pressed) => {
      saved = @answers[Int(fact)]
      is_overtaken = @presses[shown..].any(((from, about)) => from != tab and about == fact)
      if @decision is not none or (is_overtaken and saved != pressed) { return false }
      if saved is none and not @could_hang_on(fact) { return false }
      @presses.push((tab, fact))
      if saved == pressed { return true }
      if saved is some(was) { @history.push(:changed_answer(fact.question, was, pressed)) }
      @answers[Int(fact)] = pressed
      @revision += 1
    }
    :decide(_, shown, outcome) => {
      needed: Verdict = if outcome is :granted { :qualifies } else { :does_not_qualify }
      if @decision is not none or not @is_as_shown(shown) or @result() != needed { return false }
      if @needs_reply or not @is_safe(outcome) { return false }
      @decision = (outcome, @edition)
      @history.push(:decided(outcome, "A note"))
    }
    :grant_listed(by, shown) => return @reopenings == 0 and @handle(:decide(by, shown, :granted))
    :reopen(shown) => {
      if @decision is none or not @is_as_shown(shown) { return false }
      was: Verdict = if @decision?.0 == :granted { :qualifies } else { :does_not_qualify }
      if was != @result() { @history.push(:changed_routes(was, @result())) }
      @decision = none
      @reopenings += 1
      @history.push(:reopened("An appeal"))
    }
    :publish(shown) => {
      if shown.replaces != @edition { return false }
      was = @result()
      @edition += 1
      @is_marked = has_marks(shown.routes)
      if @decision is none and was != @result() { @history.push(:changed_routes(was, @result())) }
    }
    :student_writes => {
      @needs_reply = true
      @written += 1
      @history.push(:wrote("Hello"))
    }
    :clerk_replies(shown) | :clerk_clears(shown) => {
      if @needs_reply and shown.written != @written { return false }
      @needs_reply = false
      if request is :clerk_replies(_) { @history.push(:wrote("Hello")) }
    }
    :check_fact(_, fact, shown, finding) => {
      was = @checks[Int(fact)]?.finding
      if @decision is not none or shown != @last_changes[Int(fact)] { return false }
      if @answers[Int(fact)] is none or (finding is none and was is none) { return false }
      @checks[Int(fact)] = finding.map(it => Checked { finding: it, hours_old: 0 })
      @check_revision += 1
      @last_changes[Int(fact)] = @check_revision
      @history.push(match finding {
        some(now) => :checked(fact.question, was, now, "A list")
        none => :withdrew_check(fact.question, "A slip")
      })
    }
  }

  true
}

pub fn Model.visible(self) -> Model { Model { ..self, presses: [] } }

fn has_marks(routes: [Route]) -> Bool {
  routes.any(route => route.conditions.any(it => it.must_be_checked))
}

// ## The real server

pub data Office { bursar: TestClient, clerk: TestClient, student: TestClient, student_id: Text }

pub fn new_office() -> Office {
  (bursar, student) = (open_applications(), qualified("ann"))
  Office { bursar, clerk: new_clerk(), student, student_id: own_case(student).student_id }
}

// A session ends after a month.
fn Office.sign_in_again(edit self) {
  (@bursar, @clerk, @student) = (signed_in("bursar"), signed_in("cal"), signed_in("ann"))
}

pub fn Office.look(self) -> Basis { @clerk.send(Server.decisions.review(@student_id)).basis }

fn Office.offered(self) -> List<Basis> {
  @clerk.send(Server.queue.list(:ready, Query {})).candidates.map(it => it.basis)
}

// Adds the route for low income to the draft, or takes it out again.
pub fn Office.draft_next_edition(self, is_marked: Bool = false) -> Proposal {
  if has_marks(bench(@bursar).routes) != is_marked {
    for question in ["Sponsored?", "In care?"] {
      edit_condition(@bursar, question, it => { it.must_be_checked = is_marked })
    }
  }

  if bench(@bursar).plans.get(2) is some(route) {
    @bursar.send(Server.draft.remove_route(Seen.of(route)))
  } else {
    income = Condition { question: "Low income?", hint: "See your tax return." }
    draft_route(@bursar, "Hardship", [income])
  }

  proposal(@bursar).value
}

// Returns whether the request is accepted. A refusal has to be a deliberate one.
pub fn Office.handle(self, request: Request) -> Bool {
  reply = match request {
    :answer(tab, fact, shown, pressed) => {
      seen = Seen.of(Entry { question: fact.question, press_count: shown })
      origin = Origin { id: Int(tab), earlier: [Int(tab)] }  // No tab here is a duplicate.
      @student.post_call(Server.cases.answer(seen, pressed, origin))
    }
    :decide(by, shown, outcome) => {
      officer = if by is :clerk { @clerk } else { @bursar }
      officer.post_call(Server.decisions.decide(Seen.of(shown), outcome, "A note"))
    }
    :grant_listed(by, shown) => {
      officer = if by is :clerk { @clerk } else { @bursar }
      tally = officer.send(Server.decisions.grant_listed(Seen.of([shown]), "A note"))
      expect tally.granted + tally.passed_over.size == 1
      return tally.granted == 1
    }
    :reopen(shown) => @bursar.post_call(Server.decisions.reopen(Seen.of(shown), "An appeal"))
    :publish(shown) => @bursar.post_call(Server.publishing.publish(Seen.of(shown)))
    :student_writes => @student.post_call(Server.history.write("Hello"))
    :clerk_replies(shown) =>
      @clerk.post_call(Server.history.reply(@student_id, Seen.of(shown.id), "Hello"))
    :clerk_clears(shown) =>
      @clerk.post_call(Server.history.mark_read(@student_id, Seen.of(shown.id)))
    :check_fact(by, fact, shown, finding) => {
      officer = if by is :clerk { @clerk } else { @bursar }
      seen =
        Seen.of(Target { student_id: @student_id, question: fact.question, last_change: shown })
      match finding {
        some(now) => officer.post_call(Server.checks.record(seen, now, "A list"))
        none => officer.post_call(Server.checks.withdraw(seen, "A slip"))
      }
    }
  }

  expect reply.status() is 200 | 400 | 409
  reply.status() == 200
}

// The case as the student is shown it, in the model's terms. That leaves out the presses.
pub fn Office.observed(self) -> Model {
  (file, page) = (own_case(@student), @student.send(Server.history.lines(@student_id, "")))
  var answers: [Answer?; 4] = [none; 4]
  var checks: [Checked?; 4] = [none; 4], last_changes: [Int?; 4] = [none; 4]
  for fact in Fact.all {
    answers[Int(fact)] = file.answers.get(fact.question)
    last_changes[Int(fact)] = file.check_changes.get(fact.question)?.number
    checks[Int(fact)] = file.checks.get(fact.question)
      .map(it => Checked { finding: it.finding, hours_old: (Clock.now() - it.at).ms() / 1h.ms() })
  }

  published = @student.send(Server.editions.current()) else panic("nothing is published")
  Model {
    answers,
    revision: file.revision,
    presses: [],
    checks,
    last_changes,
    check_revision: file.check_revision,
    edition: published.number,
    is_marked: has_marks(published.routes),
    reopenings: file.reopenings,
    decision: file.decision.map(it => (it.outcome, file.edition)),
    needs_reply: page.unread is not none,
    written: page.lines.count(it => it.is_by_student and it.what is :wrote(_)),
    history: page.lines.map(it => it.what).reversed(),
  }
}

// The clerk and the bursar act on whatever they saw at the last look, and so does
// `answer_unseeing`.
type Step =
  | answer(Fact, Answer)
  | answer_unseeing(Tab, Fact, Answer)
  | look
  | decide(Officer, Outcome)
  | look_and_decide
  | grant_listed(Officer)
  | reopen
  | publish(is_marked: Bool)
  | write(by_student: Bool)
  | look_and_clear
  | crash
  | check_fact(Officer, Fact, Answer?)
  | look_and_check(Fact, Answer?)
  | pass_time(Pause)

table Pause     | hours: Int {
  brief         | 1
  half_a_week   | 84
  nearly_a_week | 167
  a_week        | 168
}

// The history then fits on a page. A reopening only adds two lines after a step that added none.
type Steps = List<Step> where it.size <= 24

fn compare_with_model(steps: [Step]) {
  play(() => {
    var office = new_office()
    var model = Model {}, shown = office.look(), waiting = Waiting { id: none, written: 0 }
    var shown_changes = model.last_changes, shown_presses = model.presses.size
    for step in steps {
      if step is :look | :look_and_decide | :look_and_clear | :look_and_check(_, _) {
        shown = office.look()
        shown_changes = model.last_changes
        shown_presses = model.presses.size
        waiting = Waiting { id: waiting_message_of(office.student).value, written: model.written }
      }

      request: Request = match step {
        :answer(fact, pressed) => :answer(:laptop, fact, model.presses.size, pressed)
        :answer_unseeing(tab, fact, pressed) => :answer(tab, fact, shown_presses, pressed)
        :look => continue
        :decide(by, outcome) => :decide(by, shown, outcome)
        :look_and_decide =>
          :decide(:clerk, shown, if model.result() is :qualifies { :granted } else { :refused })
        :grant_listed(by) => :grant_listed(by, shown)
        :reopen => :reopen(shown)
        :publish(is_marked) => :publish(office.draft_next_edition(is_marked: is_marked))
        :write(by_student) => if by_student { :student_writes } else { :clerk_replies(waiting) }
        :look_and_clear => :clerk_clears(waiting)
        :check_fact(by, fact, finding) => :check_fact(by, fact, shown_changes[Int(fact)], finding)
        :look_and_check(fact, finding) =>
          :check_fact(:clerk, fact, shown_changes[Int(fact)], finding)
        :pass_time(pause) => {
          wait(1h * pause.hours, jumps: 2)
          office.sign_in_again()
          for edit checked in model.checks {
            if edit checked is some(it) { it.hours_old += pause.hours }
          }

          continue
        }
        :crash => {
          kill()
          start([])
          continue
        }
      }

      expect office.handle(request) == model.handle(request)
      expect office.observed() == model.visible()
      expect own_screen(office.student).press_count == model.presses.size
      expect office.offered() == if model.is_offered() { [office.look()] } else { [] }
    }
  })
}

test "the server agrees with the model, whatever is done to a case" (steps: Steps) {
  compare_with_model(steps)
}

// Steps that are drawn freely seldom press one question from both tabs.
type Presses = List<(Tab, Answer, Bool)> where 6 <= it.size <= 12

test "the server agrees with the model on which of two tabs' presses are saved" (presses: Presses) {
  var steps = List<Step>()
  for (tab, answer, has_looked) in presses {
    if has_looked { steps.push(:look) }
    steps.push(:answer_unseeing(tab, :enrolled, answer))
  }

  compare_with_model(steps)
}

// Steps that are drawn freely seldom get as far as a decision that turns on a check. Each of these
// rounds adds at most five lines.
data Round { fact: Fact, answer: Answer, finding: Answer?, pause: Pause }
type Rounds = List<Round> where it.size <= 4

test "the server agrees with the model on when checks let a case be decided" (
  is_marked: Bool,
  rounds: Rounds,
) {
  var steps: List<Step> = [
    :publish(is_marked),
    :look_and_check(:in_care, :no),
    :answer(:low_income, :no),
  ]
  for Round { fact, answer, finding, pause } in rounds {
    steps.extend([
      :answer(fact, answer),
      :look_and_check(fact, finding),
      :pass_time(pause),
      :look_and_decide,
      :reopen,
    ])
  }

  compare_with_model(steps)
}
