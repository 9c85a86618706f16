import server/scenarios { anonymous, kill, start }
import ./helpers { edit_condition, joined, open_applications, own_case, publish_draft, say }
import ./main { play }

with scenarios

fn first_time(question: Str) -> Seen<Entry> { Seen.of(Entry { question, press_count: 0 }) }

test "an answer is saved to the student's own case, and can be changed" {
  play(() => {
    (_, ann, bo) = (open_applications(), joined("ann"), joined("bo"))
    say(ann, "Enrolled?", :not_sure)
    say(ann, "Enrolled?", :no)
    say(ann, "Enrolled?", :no)
    expect own_case(ann).answers.get("Enrolled?") == :no and own_case(ann).revision == 2
    expect own_case(bo).answers.is_empty()
  })
}

test "nobody answers before applications open, or without signing in" {
  play(() => {
    call = Server.cases.answer(first_time("Enrolled?"), :yes, Origin { id: 0 })
    expect joined("ann").send(call) fails e and e.message == "Applications haven't opened yet."
    expect anonymous().send(call) fails e and e.kind is :signed_out
  })
}

test "a fact that can't change the result isn't collected" {
  play(() => {
    (_, ann) = (open_applications(), joined("ann"))
    say(ann, "Sponsored?", :yes)
    expect say(ann, "Low income?", :yes) fails e and e.message.contains("can't change your result")
    expect own_case(ann).answers.size == 1
  })
}

test "an answer from a screen that's behind doesn't undo a newer one" {
  play(() => {
    (_, ann) = (open_applications(), joined("ann"))
    say(ann, "Enrolled?", :yes)
    expect ann.send(Server.cases.answer(first_time("Enrolled?"), :no, Origin { id: 1 })) fails e
      and e.message.contains("somewhere else")
    expect own_case(ann).answers.get("Enrolled?") == :yes
  })
}

test "a reworded question is asked afresh, and the other answers stand" {
  play(() => {
    (bursar, ann) = (open_applications(), joined("ann"))
    say(ann, "Enrolled?", :yes)
    say(ann, "Sponsored?", :yes)
    say(ann, "In care?", :yes)
    edit_condition(bursar, "In care?", it => { it.question = "In care for a year?" })
    publish_draft(bursar)

    file = own_case(ann)
    expect asking.deciding_conditions(file.routes, file.facts).map(it => Text(it.question))
      == ["In care for a year?"]
    expect say(ann, "In care?", :no) fails e and e.message.contains("has changed that question")
  })
}

test "an answer is saved once, even if the server crashes or its disk fails" {
  play(() => {
    (_, ann) = (open_applications(), joined("ann"))
    same_call = ann.with_header("idempotency-key", "first-answer")
    call = Server.cases.answer(first_time("Enrolled?"), :yes, Origin { id: 0 })
    _ = simulate(() => same_call.post_call(call))
    same_call.send(call)
    kill()
    start([])
    expect own_case(ann).revision == 1 and own_case(ann).answers.get("Enrolled?") == :yes
  })
}
