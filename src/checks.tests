import extra/data_table { Query }
import server/scenarios { TestClient, checkpoint, wait }
import ../share/asking
import ../share/verdict { Verdict, verdict_for }
import ./decisions
import ./draft
import ./helpers {
  basis_of, bench, care, check_as, edit_condition, finalize, history_of, income, joined, new_clerk,
  open_applications, own_case, publish_draft, qualified, say, take_back, target, whole_draft,
}
import ./main { play }
import ./publishing { Shift }
import ./queue

with scenarios

fn result_for(student: TestClient) -> Verdict {
  file = own_case(student)
  verdict_for(file.routes, file.facts)
}

fn asked_of(student: TestClient) -> List<Text> {
  file = own_case(student)
  asking.in_asking_order(file.routes, file.facts).map(it => Text(it.question))
}

fn holdups(clerk: TestClient) -> List<Text> {
  clerk.send(Server.queue.list(:undecided, Query {})).holdups.map(it => it.question)
}

test "a check fills in a not sure, is locked by the decision, and outlasts a reopening" {
  play(() => {
    (bursar, ann, cal) = (open_applications([care, income]), joined("ann"), new_clerk())
    say(ann, "Enrolled?", :not_sure)
    say(ann, "In care?", :yes)
    expect holdups(cal) == ["Enrolled?"]
    expect check_as(cal, ann, "Low income?", :yes) fails e
      and e.message == "ann hasn't answered that, so it can't be checked."

    since = checkpoint()
    check_as(cal, ann, "Enrolled?", :yes)
    expect result_for(ann) == :qualifies and asked_of(ann).is_empty() and holdups(cal).is_empty()
    expect own_case(ann).answers.get("Enrolled?") == :not_sure
    expect history_of(ann) == [:checked("Enrolled?", none, :yes, "Registry list")]
    wait(1m)
    expect since.outgoing_calls("MAIL ann@example.com").size == 1

    finalize(cal, ann, :granted)
    locked = "cal has decided this case, so its checks can't change."
    expect check_as(cal, ann, "In care?", :yes) fails e and e.message == locked
    expect check_as(bursar, ann, "Enrolled?", :no) fails e and e.message == locked
    expect take_back(cal, ann, "Enrolled?") fails e and e.message == locked

    bursar.send(Server.decisions.reopen(basis_of(ann), "A mistake"))
    expect own_case(ann).checks.get("Enrolled?")?.finding == :yes and result_for(ann) == :qualifies
    expect history_of(ann).size == 3
  })
}

test "a check decides which new answers are taken, and its own answer can still change" {
  play(() => {
    (_, bo, cal) = (open_applications([care, income]), qualified("bo"), new_clerk())
    expect say(bo, "Low income?", :no) fails e and e.message.contains("can't change your result")
    check_as(cal, bo, "In care?", :no)
    expect result_for(bo) == :undecided and asked_of(bo) == ["Low income?"]
    say(bo, "Low income?", :no)
    say(bo, "In care?", :not_sure)
    expect result_for(bo) == :does_not_qualify
    expect history_of(bo).last() == :changed_answer("In care?", :yes, :not_sure)
  })
}

test "a try from before a check changed is refused, even if it was changed back" {
  play(() => {
    (_, di, cal, dee) =
      (open_applications([care, income]), qualified("di"), new_clerk(), new_clerk("dee"))
    (unchecked, other) = (target(di, "Enrolled?"), target(di, "In care?"))
    check_as(dee, di, "Enrolled?", :yes)
    first = target(di, "Enrolled?")
    check_as(dee, di, "Enrolled?", :yes)
    expect cal.send(Server.checks.withdraw(first, "A slip")) fails e
      and e.message == "dee has changed that check since you looked. Look at it again."

    take_back(dee, di, "Enrolled?")
    expect cal.send(Server.checks.record(unchecked, :no, "A list")) fails e
      and e.message == "dee has withdrawn that check since you looked. Look at it again."
    expect take_back(cal, di, "Enrolled?") fails e and e.message.contains("no check")

    say(di, "In care?", :no)
    _ = cal.send(Server.checks.record(other, :yes, "A letter"))
  })
}

test "a check stops a decision from before it, even if it's been withdrawn" {
  play(() => {
    (_, ed, cal) = (open_applications([care, income]), qualified("ed"), new_clerk())
    seen = basis_of(ed)
    check_as(cal, ed, "Enrolled?", :yes)
    if each(true, false) { take_back(cal, ed, "Enrolled?") }
    expect cal.send(Server.decisions.decide(seen, :granted, "")) fails e
      and e.message == "A check has changed since you looked. Look at the case again."
    finalize(cal, ed, :granted)
  })
}

test "a check counts in the effect of publishing, and belongs to its question's words" {
  play(() => {
    (bursar, fay, cal) = (open_applications([care, income]), qualified("fay"), new_clerk())
    check_as(cal, fay, "In care?", :no)
    bursar.send(Server.draft.remove_route(Seen.of(bench(bursar).plans[1])))
    expect bursar.send(Server.publishing.impact())
      == [Shift { was: :undecided, now: :does_not_qualify, students: 1 }]

    bursar.send(Server.publishing.discard(whole_draft(bursar)))
    edit_condition(bursar, "In care?", it => { it.question = "Ever in care?" })
    publish_draft(bursar)
    expect asked_of(fay) == ["Ever in care?", "Low income?"]
    expect not own_case(fay).facts.has("Ever in care?")
    expect check_as(cal, fay, "In care?", :yes) fails e
      and e.message.contains("has changed that question")

    edit_condition(bursar, "Ever in care?", it => { it.question = "In care?" })
    publish_draft(bursar)
    file = own_case(fay)
    expect file.answers.get("In care?") == :yes and file.checks.get("In care?")?.finding == :no
    expect asked_of(fay) == ["Low income?"] and history_of(fay).size == 1
  })
}

test "a student can't check a case, and nor can a clerk whose case it is" {
  play(() => {
    (bursar, ann, bo, cal) =
      (open_applications([care, income]), qualified("ann"), joined("bo"), new_clerk())
    say(cal, "Enrolled?", :not_sure)
    for student in [copy ann, copy cal] { check_as(bursar, student, "Enrolled?", :no) }
    for (checker, student) in [(copy ann, copy ann), (bo, copy ann), (copy cal, copy cal)] {
      expect check_as(checker, student, "Enrolled?", :yes) fails e and e.kind is :forbidden
      expect take_back(checker, student, "Enrolled?") fails e and e.kind is :forbidden
      expect history_of(student).size == 1
    }
  })
}

test "a source or a reason has from 1 to 500 characters, and isn't blank" {
  (text, status) = each(("", 400), (" \u{a0}", 400), ("é".repeat(501), 400), ("é".repeat(500), 200))
  play(() => {
    (_, ann, cal) = (open_applications([care, income]), qualified("ann"), new_clerk())
    check_as(cal, ann, "Enrolled?", :yes)
    id = own_case(ann).student_id
    seen = `"seen":{"student_id":"` + id + `","question":"Enrolled?","last_change":1}`
    reply = if each(true, false) {
      cal.post("/_calls/checks/record", "\{{seen},\"finding\":\"no\",\"source\":\"{text}\"}")
    } else {
      cal.post("/_calls/checks/withdraw", "\{{seen},\"reason\":\"{text}\"}")
    }

    expect reply.status() == status and history_of(ann).size == if status == 200 { 2 } else { 1 }
  })
}
