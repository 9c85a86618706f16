import server/scenarios { TestClient, anonymous, kill, start }
import ../share/scheme { Condition }
import ./account { joined }
import ./draft { bench }
import ./main { play }
import ./publishing { open_applications, publish_draft }

with scenarios

pub fn own_screen(student: TestClient) -> OwnCase {
  student.send(Server.cases.mine()) else panic("nothing is published")
}

pub fn own_case(student: TestClient) -> CaseFile { own_screen(student).file }

// The question as the student's screen would show it now.
pub fn entry(student: TestClient, question: Str) -> Seen<Entry> {
  Seen.of(Entry { question, press_count: own_screen(student).press_count })
}

pub fn say(student: TestClient, question: Str, answer: Answer) {
  student.send(Server.cases.answer(entry(student, question), answer, Origin { id: 0 }))
}

fn first_time(question: Str) -> Seen<Entry> { Seen.of(Entry { question, press_count: 0 }) }

pub fn reword(bursar: TestClient, question: Str, new_question: Str) {
  row = copy (bench(bursar).conditions.first_where(it => it.condition.question == question)
    else never)
  change = calls.Edit.of(row.condition, Condition { ..row.condition, question: new_question })
  _ = bursar.send(Server.draft.change_condition(row.id, change))
}

test "an answer is saved to the student's own case, and can be changed" {
  play(() => {
    (_, ann, bo) = (open_applications(), joined("ann"), joined("bo"))
    say(ann, "Enrolled?", :not_sure)
    say(ann, "Enrolled?", :no)
    say(ann, "Enrolled?", :no)
    expect own_case(ann).answers.get("Enrolled?") == :no and own_case(ann).revision == 2
    expect own_case(bo).answers.is_empty()
  })
}

test "nobody answers before applications open, or without signing in" {
  play(() => {
    call = Server.cases.answer(first_time("Enrolled?"), :yes, Origin { id: 0 })
    expect joined("ann").send(call) fails e and e.message == "Applications haven't opened yet."
    expect anonymous().send(call) fails e and e.kind is :signed_out
  })
}

test "a fact that can't change the result isn't collected" {
  play(() => {
    (_, ann) = (open_applications(), joined("ann"))
    say(ann, "Sponsored?", :yes)
    expect say(ann, "Low income?", :yes) fails e and e.message.contains("can't change your result")
    expect own_case(ann).answers.size == 1
  })
}

test "an answer from a screen that's behind doesn't undo a newer one" {
  play(() => {
    (_, ann) = (open_applications(), joined("ann"))
    say(ann, "Enrolled?", :yes)
    expect ann.send(Server.cases.answer(first_time("Enrolled?"), :no, Origin { id: 1 })) fails e
      and e.message.contains("somewhere else")
    expect own_case(ann).answers.get("Enrolled?") == :yes
  })
}

test "a reworded question is asked afresh, and the other answers stand" {
  play(() => {
    (bursar, ann) = (open_applications(), joined("ann"))
    say(ann, "Enrolled?", :yes)
    say(ann, "Sponsored?", :yes)
    say(ann, "In care?", :yes)
    reword(bursar, "In care?", "In care for a year?")
    publish_draft(bursar)

    file = own_case(ann)
    expect asking.deciding_conditions(file.routes, file.answers).map(it => Text(it.question))
      == ["In care for a year?"]
    expect say(ann, "In care?", :no) fails e and e.message.contains("has changed that question")
  })
}

test "an answer is saved once, even if the server crashes or its disk fails" {
  play(() => {
    (_, ann) = (open_applications(), joined("ann"))
    same_call = ann.with_header("idempotency-key", "first-answer")
    call = Server.cases.answer(first_time("Enrolled?"), :yes, Origin { id: 0 })
    _ = simulate(() => same_call.post_call(call))
    same_call.send(call)
    kill()
    start([])
    expect own_case(ann).revision == 1 and own_case(ann).answers.get("Enrolled?") == :yes
  })
}
