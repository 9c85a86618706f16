// What tests share to set up a scene and read it back. `play`, which starts the server, is in
// main.tests.
//
// `Server.FILE.NAME(…)` makes the call that the page would. A client's `send` sends it and returns
// the result, or fails as it would on the page. `post_call` returns the whole reply.
import calls { Edit, Seen }
import test_tabs { BrowserTab, css }
import server/scenarios {
  Checkpoint, Reply, TestClient, anonymous, as_user, becomes_true, checkpoint, last_as_reply,
}
import ../share/checking { Source }
import ../share/joining { anyone_may_join }
import ../share/scheme { Condition, Route, RoutePlan }
import ../share/verdict { Answer }
import ./account
import ./cases { CaseFile, Entry, OwnCase }
import ./checks { Target }
import ./decisions { Basis, Outcome }
import ./draft { Workbench }
import ./editions
import ./history { Happening }
import ./people
import ./presses { Origin }
import ./publishing { Discarded, Proposal }
import ./reset
import ./roles { Role }

// ## Accounts

// Their address is `login` at example.com, or else their name there.
pub fn joined(name: Str, login: Str? = none) -> TestClient {
  if not anyone_may_join { return invited(name, login: login) }
  (who, since) = (login else name, checkpoint())
  _ = post_join(name, who, none)
  as_user(who).with_login(post_join(name, who, mailed_code(who, since)))
}

pub fn post_join(name: Str, login: Str, code: Text?) -> Reply {
  anonymous().post_call(Server.account.join(name, "{login}@example.com", "a-password", code))
}

// As `joined`, for someone whom the bursar invites.
pub fn invited(name: Str, role: Role = :student, login: Str? = none) -> TestClient {
  (who, since) = (login else name, checkpoint())
  signed_in("bursar").send(Server.people.invite(name, "{who}@example.com", role))
  anonymous().send(Server.reset.set_password(mailed_code(who, since), "a-password"))
  signed_in(who)
}

pub fn new_clerk(name: Str = "cal") -> TestClient { invited(name, :clerk) }

// The settings in `play` add a bursar, who is `signed_in("bursar")`.
pub fn signed_in(name: Str) -> TestClient {
  signing_in = Server.account.sign_in("{name}@example.com", "a-password")
  as_user(name).with_login(anonymous().post_call(signing_in))
}

pub fn id_of(staff: TestClient, name: Str) -> Text {
  everyone = staff.send(Server.people.list())
  copy (everyone.first_where(it => it.email == "{name}@example.com") else panic("not listed")).id
}

// Returns the code in the newest mail to them, which starts with that or with a link that ends in
// it.
pub fn mailed_code(name: Str, since: Checkpoint) -> Text {
  to_them: Text = "MAIL {name.lower_ascii()}@example.com"
  expect becomes_true(20s, () => not since.outgoing_calls(to_them).is_empty())
  line = copy last_as_reply(since.outgoing_calls(to_them)).body.lines()[0]
  Text(line.cut('#').1 else line)
}

// ## The routes

const enrolled = Condition { question: "Enrolled?" }
const low_income = Condition { question: "Low income?" }

pub const care = Route { name: "Care", conditions: [enrolled, Condition { question: "In care?" }] }
pub const income = Route { name: "Income", conditions: [enrolled, low_income] }

// This one has a hint, and a condition that's met by a no.
const unsponsored = Route {
  name: "Unsponsored",
  conditions: [
    enrolled,
    Condition { ..low_income, hint: "See your tax return." },
    Condition { question: "Sponsored?", met_by: :no },
  ],
}

// Publishes these routes, and returns the bursar.
pub fn open_applications(routes: [Route] = [unsponsored, care]) -> TestClient {
  bursar = signed_in("bursar")
  for route in routes { draft_route(bursar, route.name, route.conditions) }
  publish_draft(bursar)
  bursar
}

pub fn bench(bursar: TestClient) -> Workbench { bursar.send(Server.draft.workbench()) }

// Adds a route to the draft, along with any of its conditions that are new.
pub fn draft_route(bursar: TestClient, name: Str, conditions: [Condition]) {
  for condition in conditions {
    if not bench(bursar).conditions.any(it => it.condition == condition) {
      bursar.send(Server.draft.add_condition(condition))
    }
  }

  chosen = bench(bursar).conditions.filter(it => conditions.has(it.condition))
  bursar.send(Server.draft.add_route(RoutePlan { name, condition_ids: chosen.map(it => it.id) }))
}

// Changes the draft's condition that has this question.
pub fn edit_condition(bursar: TestClient, question: Str, make_edit: fn(edit Condition)) {
  row = copy (bench(bursar).conditions.first_where(it => it.condition.question == question)
    else never)
  var edited = copy row.condition
  make_edit(edit edited)
  _ = bursar.send(Server.draft.change_condition(row.id, Edit.of(row.condition, edited)))
}

pub fn proposal(bursar: TestClient) -> Seen<Proposal> {
  replaces = bursar.send(Server.editions.current())?.number else 0
  Seen.of(Proposal { routes: bench(bursar).routes, replaces })
}

pub fn whole_draft(bursar: TestClient) -> Seen<Discarded> {
  (shown, back_to) = (bench(bursar), proposal(bursar).value.replaces)
  Seen.of(Discarded { conditions: shown.conditions, plans: shown.plans, back_to })
}

pub fn publish_draft(bursar: TestClient) {
  bursar.send(Server.publishing.publish(proposal(bursar)))
}

// ## A student's case

// As `joined`, for a student who then meets the route `care`.
pub fn qualified(name: Str, login: Str? = none) -> TestClient {
  student = joined(name, login: login)
  for condition in care.conditions { say(student, condition.question, :yes) }
  student
}

pub fn say(student: TestClient, question: Str, answer: Answer) {
  student.send(Server.cases.answer(entry(student, question), answer, Origin { id: 0 }))
}

// The question as the student's screen would show it now.
pub fn entry(student: TestClient, question: Str) -> Seen<Entry> {
  Seen.of(Entry { question, press_count: own_screen(student).press_count })
}

pub fn own_screen(student: TestClient) -> OwnCase {
  student.send(Server.cases.mine()) else panic("nothing is published")
}

pub fn own_case(student: TestClient) -> CaseFile { own_screen(student).file }

// Oldest first.
pub fn history_of(student: TestClient) -> List<Happening> {
  page = student.send(Server.history.lines(own_case(student).student_id, ""))
  page.lines.map(it => it.what).reversed()
}

pub fn waiting_message_of(student: TestClient) -> Seen<Text?> {
  Seen.of(student.send(Server.history.lines(own_case(student).student_id, "")).unread)
}

// ## Checks and decisions

pub fn check_as(
  clerk: TestClient,
  student: TestClient,
  question: Str,
  finding: Answer,
  source: Source = "Registry list",
) {
  _ = clerk.send(Server.checks.record(target(student, question), finding, source))
}

pub fn take_back(clerk: TestClient, student: TestClient, question: Str) {
  _ = clerk.send(Server.checks.withdraw(target(student, question), "The wrong student"))
}

pub fn target(student: TestClient, question: Str) -> Seen<Target> {
  file = own_case(student)
  last_change = file.check_changes.get(question)?.number
  Seen.of(Target { student_id: file.student_id, question, last_change })
}

pub fn finalize(clerk: TestClient, student: TestClient, outcome: Outcome) {
  clerk.send(Server.decisions.decide(basis_of(student), outcome, ""))
}

pub fn basis_of(student: TestClient) -> Seen<Basis> { Seen.of(Basis(own_case(student))) }

// What "Grant these" would send for these students.
pub fn listing(students: [TestClient]) -> Seen<List<Basis>> {
  Seen.of(students.map(it => basis_of(it).value))
}

// The lines below the heading.
pub fn sheet_rows(staff: TestClient) -> List<Text> {
  staff.get("/decisions.csv").body.replace("\"", "").lines()[1..].map(it => Text(it))
}

// ## Screens

pub fn join_by_form(tab: BrowserTab, name: Str) {
  if not anyone_may_join {
    _ = invited(name)
    return sign_in_by_form(tab, name, "a-password")
  }

  tab.click("Create an account")
  tab.type("Email", "{name}@example.com")
  tab.type("Name", name)
  tab.type("Password", "a-password")
  since = checkpoint()
  tab.click("Join")
  tab.type("Code", mailed_code(name, since))
  tab.click("Join")
}

pub fn sign_in_by_form(tab: BrowserTab, name: Str, password: Str) {
  tab.type("Email", "{name}@example.com")
  tab.type("Password", password)
  tab.click("Sign in")
}

pub fn open_case(clerk: TestClient, student: TestClient) -> BrowserTab {
  clerk.open_tab("/cases/{own_case(student).student_id}")
}

pub fn grant(tab: BrowserTab) {
  tab.click("Grant the waiver")
  tab.click("Grant")
}

// The students in the office's list.
pub fn names(tab: BrowserTab) -> List<Text> { tab.texts(css(".row-link")) }

// Newest first.
pub fn history_on(tab: BrowserTab) -> List<Text> {
  tab.texts(css(".history li span, .history .written"))
}

// Whether every match is wholly within the screen's width, with nothing of it cut off.
pub fn fits(tab: BrowserTab, target: Str, width: Int) -> Bool {
  boxes = tab.bounding_boxes(target)
  not boxes.is_empty()
    and boxes.all(box => box.x >= 0.0 and box.x + box.width <= F64(width))
    and not tab.overflows_horizontally(target)
    and not tab.overflows_horizontally(css("html"))
}
