// A plain model of one student's case, written from NOTES.md. It shares no logic with the server.
import calls { Seen }
import server/scenarios { TestClient, kill, start }
import ../share/scheme { Condition }
import ../share/verdict { Answer, Verdict }
import ./cases { Entry, own_case }
import ./decisions { Basis, Outcome, new_clerk, qualified }
import ./draft { bench, draft_route }
import ./history { Happening, unread_of }
import ./main { play }
import ./publishing { Proposal, open_applications, proposal }

with scenarios

pub table Fact | question: Str | met_by: Answer {
  enrolled     | "Enrolled?"   | :yes
  low_income   | "Low income?" | :yes
  sponsored    | "Sponsored?"  | :no
  in_care      | "In care?"    | :yes
}

pub type Officer = clerk | bursar

// The id of the message that needs a reply, if there is one, and how many the student has written.
pub data Unread { id: Text?, written: Int }

// Each has what its sender's screen showed, which may be out of date.
pub type Request =
  | answer(fact: Fact, shown: Answer?, pressed: Answer)
  | decide(by: Officer, shown: Basis, outcome: Outcome)
  | reopen(shown: Basis)
  | publish(shown: Proposal)
  | student_writes
  | clerk_replies(shown: Unread)
  | clerk_clears(shown: Unread)

// It starts as `new_office` leaves things.
pub data Model {
  answers: [Answer?; 4] = [:yes, none, none, :yes],
  revision: Int = 2,
  edition: Int = 1,
  reopenings: Int = 0,
  decision: (Outcome, Int)? = none,  // with the edition that it was made under
  needs_reply: Bool = false,
  written: Int = 0,  // by the student
  history: List<Happening> = [],
}

// A set of facts has one bit for each. Every second edition has a route for low income alone.
fn Model.would_qualify(self, met: Int) -> Bool {
  routes = if @edition % 2 == 0 { [0b0111, 0b1001, 0b0010][..] } else { [0b0111, 0b1001][..] }
  routes.any(route => route & met == route)
}

// Every set of facts that could turn out to be met, given the answers.
fn Model.possible_truths(self) -> List<Int> {
  List.filled_by(16, met => met).filter(met => Fact.all.all(fact => {
    given = @answers[Int(fact)] else return true
    given is :not_sure or (given == fact.met_by) == ((met >> Int(fact)) & 1 == 1)
  }))
}

fn Model.result(self) -> Verdict {
  if @possible_truths().all(met => @would_qualify(met)) { return :qualifies }
  if @possible_truths().any(met => @would_qualify(met)) { :undecided } else { :does_not_qualify }
}

fn Model.could_hang_on(self, fact: Fact) -> Bool {
  @possible_truths().any(met => @would_qualify(met) != @would_qualify(met ^ (1 << Int(fact))))
}

fn Model.edition_shown(self) -> Int { @decision?.1 else @edition }

fn Model.is_as_shown(self, shown: Basis) -> Bool {
  (shown.revision, shown.edition, shown.reopenings) == (@revision, @edition_shown(), @reopenings)
}

// Returns whether the request is accepted.
pub fn Model.handle(edit self, request: Request) -> Bool {
  match request {
    :answer(fact, shown, pressed) => {
      saved = @answers[Int(fact)]
      if @decision is not none { return false }
      if saved == pressed { return true }
      if saved != shown or (saved is none and not @could_hang_on(fact)) { return false }
      if saved is some(was) { @history.push(:changed_answer(fact.question, was, pressed)) }
      @answers[Int(fact)] = pressed
      @revision += 1
    }
    :decide(_, shown, outcome) => {
      needed: Verdict = if outcome is :granted { :qualifies } else { :does_not_qualify }
      if @decision is not none or not @is_as_shown(shown) or @result() != needed { return false }
      if @needs_reply { return false }
      @decision = (outcome, @edition)
      @history.push(:decided(outcome, "A note"))
    }
    :reopen(shown) => {
      if @decision is none or not @is_as_shown(shown) { return false }
      was: Verdict = if @decision?.0 == :granted { :qualifies } else { :does_not_qualify }
      if was != @result() { @history.push(:changed_routes(was, @result())) }
      @decision = none
      @reopenings += 1
      @history.push(:reopened("An appeal"))
    }
    :publish(shown) => {
      if shown.replaces != @edition { return false }
      was = @result()
      @edition += 1
      if @decision is none and was != @result() { @history.push(:changed_routes(was, @result())) }
    }
    :student_writes => {
      @needs_reply = true
      @written += 1
      @history.push(:wrote("Hello"))
    }
    :clerk_replies(shown) | :clerk_clears(shown) => {
      if @needs_reply and shown.written != @written { return false }
      @needs_reply = false
      if request is :clerk_replies(_) { @history.push(:wrote("Hello")) }
    }
  }

  true
}

// ## The real server

pub data Office { bursar: TestClient, clerk: TestClient, student: TestClient, student_id: Text }

pub fn new_office() -> Office {
  (bursar, student) = (open_applications(), qualified("ann"))
  Office { bursar, clerk: new_clerk(), student, student_id: own_case(student).student_id }
}

pub fn Office.look(self) -> Basis { @clerk.send(Server.decisions.review(@student_id)).basis }

// Adds the route for low income to the draft, or takes it out again.
pub fn Office.draft_next_edition(self) -> Proposal {
  if bench(@bursar).plans.get(2) is some(route) {
    @bursar.send(Server.draft.remove_route(Seen.of(route)))
  } else {
    income = Condition { question: "Low income?", hint: "See your tax return." }
    draft_route(@bursar, "Hardship", [income])
  }

  proposal(@bursar).value
}

// Returns whether the request is accepted. A refusal has to be a deliberate one.
pub fn Office.handle(self, request: Request) -> Bool {
  reply = match request {
    :answer(fact, shown, pressed) => @student.post_call(
      Server.cases.answer(Seen.of(Entry { question: fact.question, answer: shown }), pressed)
    )
    :decide(by, shown, outcome) => {
      officer = if by is :clerk { @clerk } else { @bursar }
      officer.post_call(Server.decisions.decide(Seen.of(shown), outcome, "A note"))
    }
    :reopen(shown) => @bursar.post_call(Server.decisions.reopen(Seen.of(shown), "An appeal"))
    :publish(shown) => @bursar.post_call(Server.publishing.publish(Seen.of(shown)))
    :student_writes => @student.post_call(Server.history.write("Hello"))
    :clerk_replies(shown) =>
      @clerk.post_call(Server.history.reply(@student_id, Seen.of(shown.id), "Hello"))
    :clerk_clears(shown) =>
      @clerk.post_call(Server.history.mark_read(@student_id, Seen.of(shown.id)))
  }

  expect reply.status() is 200 | 400 | 409
  reply.status() == 200
}

// The case as the student is shown it, in the model's terms.
pub fn Office.observed(self) -> Model {
  (file, page) = (own_case(@student), @student.send(Server.history.lines(@student_id, "")))
  var answers: [Answer?; 4] = [none; 4]
  for fact in Fact.all { answers[Int(fact)] = file.answers.get(fact.question) }
  Model {
    answers,
    revision: file.revision,
    edition: proposal(@bursar).value.replaces,
    reopenings: file.reopenings,
    decision: file.decision.map(it => (it.outcome, file.edition)),
    needs_reply: page.unread is not none,
    written: page.lines.count(it => it.is_by_student and it.what is :wrote(_)),
    history: page.lines.map(it => it.what).reversed(),
  }
}

// The clerk and the bursar act on whatever they saw at the last look.
type Step =
  | answer(Fact, Answer)
  | look
  | decide(Officer, Outcome)
  | look_and_decide
  | reopen
  | publish
  | write(by_student: Bool)
  | look_and_clear
  | crash

// The history then fits on a page. A reopening only adds two lines after a step that added none.
type Steps = List<Step> where it.size <= 24

test "the server agrees with the model, whatever is done to a case" (steps: Steps) {
  play(() => {
    office = new_office()
    var model = Model {}, shown = office.look(), unread = Unread { id: none, written: 0 }
    for step in steps {
      if step is :look | :look_and_decide | :look_and_clear {
        shown = office.look()
        unread = Unread { id: unread_of(office.student).value, written: model.written }
      }

      request: Request = match step {
        :answer(fact, pressed) => :answer(fact, model.answers[Int(fact)], pressed)
        :look => continue
        :decide(by, outcome) => :decide(by, shown, outcome)
        :look_and_decide =>
          :decide(:clerk, shown, if model.result() is :qualifies { :granted } else { :refused })
        :reopen => :reopen(shown)
        :publish => :publish(office.draft_next_edition())
        :write(by_student) => if by_student { :student_writes } else { :clerk_replies(unread) }
        :look_and_clear => :clerk_clears(unread)
        :crash => {
          kill()
          start([])
          continue
        }
      }

      expect office.handle(request) == model.handle(request)
      expect office.observed() == model
    }
  })
}
