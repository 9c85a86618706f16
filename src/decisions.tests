import tasks
import server/scenarios { TestClient }
import ../share/scheme { Condition }
import ./account { joined }
import ./cases { own_case, say }
import ./draft { draft_route }
import ./history { unread_of }
import ./main { play }
import ./people { invited }
import ./publishing { open_applications, open_one_route, publish_draft }

with scenarios

pub fn qualified(name: Str) -> TestClient {
  student = joined(name)
  say(student, "Enrolled?", :yes)
  say(student, "In care?", :yes)
  student
}

// For `open_one_route`.
pub fn yes_to_both(name: Str) -> TestClient {
  student = joined(name)
  say(student, "A?", :yes)
  say(student, "B?", :yes)
  student
}

pub fn basis_of(student: TestClient) -> Seen<Basis> { Seen.of(Basis(own_case(student))) }

pub fn finalize(clerk: TestClient, student: TestClient, outcome: Outcome) {
  clerk.send(Server.decisions.decide(basis_of(student), outcome, ""))
}

pub fn new_clerk(name: Str = "cal") -> TestClient { invited(name, :clerk).0 }

test "a clerk grants a case that qualifies, which locks it" {
  play(() => {
    (bursar, ann, cal) = (open_applications(), qualified("ann"), new_clerk())
    expect finalize(cal, ann, :refused) fails e and e.message.contains("has to agree")
    finalize(cal, ann, :granted)
    expect own_case(ann).decision?.outcome == :granted
    expect say(ann, "In care?", :no) fails e and e.message.contains("final decision")
    expect finalize(bursar, ann, :granted) fails e
      and e.message == "cal has already decided this case."
  })
}

test "a student who isn't sure can't be refused, or granted" {
  play(() => {
    (_, ann, cal) = (open_applications(), joined("ann"), new_clerk())
    expect finalize(cal, ann, :refused) fails e and e.kind is :not_found
    say(ann, "Enrolled?", :not_sure)
    for outcome in Outcome.all {
      expect finalize(cal, ann, outcome) fails e and e.message.contains("still undecided")
    }

    say(ann, "Enrolled?", :no)
    expect finalize(cal, ann, :granted) fails e and e.message.contains("has to agree")
    finalize(cal, ann, :refused)
  })
}

test "answers that have changed aren't finalized, even if they were changed back" {
  play(() => {
    (_, ann, cal) = (open_applications(), qualified("ann"), new_clerk())
    seen = basis_of(ann)
    say(ann, "In care?", :no)
    say(ann, "In care?", :yes)
    expect cal.send(Server.decisions.decide(seen, :granted, "")) fails e
      and e.message == "ann has changed an answer since you looked. Check the case again."
    finalize(cal, ann, :granted)
  })
}

test "new routes stop a decision that's under way, and leave one that's been made" {
  play(() => {
    (bursar, ann, bo, cal) = (open_applications(), qualified("ann"), qualified("bo"), new_clerk())
    finalize(cal, ann, :granted)
    seen = basis_of(bo)
    draft_route(bursar, "Carer", [Condition { question: "A carer?" }])
    publish_draft(bursar)
    expect cal.send(Server.decisions.decide(seen, :granted, "")) fails e
      and e.message.contains("New routes")
    expect own_case(ann).routes.size == 2 and own_case(bo).routes.size == 3
  })
}

test "students can't decide, and nor can a clerk whose case it is" {
  play(() => {
    (bursar, ann, bo) = (open_applications(), qualified("ann"), joined("bo"))
    for student in [copy ann, bo] {
      expect finalize(student, ann, :granted) fails e and e.kind is :forbidden
    }

    bursar.send(Server.people.set_role(own_case(ann).student_id, :clerk))
    expect finalize(ann, ann, :granted) fails e and e.message.contains("your own case")
  })
}

test "only the bursar reopens a case, and screens from before that can't undo it" {
  play(() => {
    (bursar, ann, cal) = (open_applications(), qualified("ann"), new_clerk())
    at_first = basis_of(ann)
    reopening = Server.decisions.reopen(at_first, "An appeal")
    expect bursar.send(reopening) fails e and e.message == "This case is already open."
    finalize(cal, ann, :granted)
    for person in [copy cal, copy ann] {
      expect person.send(reopening) fails e and e.kind is :forbidden
    }

    bursar.send(reopening)
    expect cal.send(Server.decisions.decide(at_first, :granted, "")) fails e
      and e.message.contains("reopened")
    finalize(cal, ann, :granted)
    expect bursar.send(reopening) fails e and e.code == "changed_elsewhere"
  })
}

test "nobody decides a case while its message needs a reply, though it can be reopened" {
  play(() => {
    (bursar, di, cal) = (open_one_route(), yes_to_both("di"), new_clerk())
    id = own_case(di).student_id
    di.send(Server.history.write("Thank you"))
    for officer in [copy cal, copy bursar] {
      expect finalize(officer, di, :granted) fails e
        and e.message == "di's message needs a reply first."
    }

    cal.send(Server.history.mark_read(id, unread_of(di)))
    finalize(cal, di, :granted)

    di.send(Server.history.write("When will my bill change?"))
    bursar.send(Server.decisions.reopen(basis_of(di), "A mistake"))
    expect finalize(cal, di, :granted) fails e and e.message == "di's message needs a reply first."
    cal.send(Server.history.reply(id, unread_of(di), "Next week."))
    finalize(cal, di, :granted)
  })
}
