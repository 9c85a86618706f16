import server/scenarios { TestClient, checkpoint, wait }
import ../share/scheme { Condition }
import ./helpers {
  basis_of, care, check_as, draft_route, edit_condition, finalize, history_of, joined, listing,
  new_clerk, open_applications, own_case, publish_draft, qualified, say, sheet_rows,
  waiting_message_of,
}
import ./history
import ./main { play }
import ./people

with scenarios

test "a clerk grants a case that qualifies, which locks it" {
  play(() => {
    (bursar, ann, cal) = (open_applications(), qualified("ann"), new_clerk())
    expect finalize(cal, ann, :refused) fails e and e.message.contains("has to agree")
    finalize(cal, ann, :granted)
    expect own_case(ann).decision?.outcome == :granted
    expect say(ann, "In care?", :no) fails e and e.message.contains("final decision")
    expect finalize(bursar, ann, :granted) fails e
      and e.message == "cal has already decided this case."
  })
}

test "a student who isn't sure can't be refused, or granted" {
  play(() => {
    (_, ann, cal) = (open_applications(), joined("ann"), new_clerk())
    expect finalize(cal, ann, :refused) fails e and e.kind is :not_found
    say(ann, "Enrolled?", :not_sure)
    for outcome in Outcome.all {
      expect finalize(cal, ann, outcome) fails e and e.message.contains("still undecided")
    }

    say(ann, "Enrolled?", :no)
    expect finalize(cal, ann, :granted) fails e and e.message.contains("has to agree")
    finalize(cal, ann, :refused)
  })
}

test "answers that have changed aren't finalized, even if they were changed back" {
  play(() => {
    (_, ann, cal) = (open_applications(), qualified("ann"), new_clerk())
    seen = basis_of(ann)
    say(ann, "In care?", :no)
    say(ann, "In care?", :yes)
    expect cal.send(Server.decisions.decide(seen, :granted, "")) fails e
      and e.message == "ann has changed an answer since you looked. Check the case again."
    finalize(cal, ann, :granted)
  })
}

test "new routes stop a decision that's under way, and leave one that's been made" {
  play(() => {
    (bursar, ann, bo, cal) = (open_applications(), qualified("ann"), qualified("bo"), new_clerk())
    finalize(cal, ann, :granted)
    seen = basis_of(bo)
    draft_route(bursar, "Carer", [Condition { question: "A carer?" }])
    publish_draft(bursar)
    expect cal.send(Server.decisions.decide(seen, :granted, "")) fails e
      and e.message.contains("New routes")
    expect own_case(ann).routes.size == 2 and own_case(bo).routes.size == 3
  })
}

test "students can't decide, and nor can a clerk whose case it is" {
  play(() => {
    (bursar, ann, bo) = (open_applications(), qualified("ann"), joined("bo"))
    for student in [copy ann, bo] {
      expect finalize(student, ann, :granted) fails e and e.kind is :forbidden
    }

    bursar.send(Server.people.set_role(own_case(ann).student_id, :clerk))
    expect finalize(ann, ann, :granted) fails e and e.message.contains("your own case")
  })
}

test "only the bursar reopens a case, and screens from before that can't undo it" {
  play(() => {
    (bursar, ann, cal) = (open_applications(), qualified("ann"), new_clerk())
    at_first = basis_of(ann)
    reopening = Server.decisions.reopen(at_first, "An appeal")
    expect bursar.send(reopening) fails e and e.message == "This case is already open."
    finalize(cal, ann, :granted)
    for person in [copy cal, copy ann] {
      expect person.send(reopening) fails e and e.kind is :forbidden
    }

    bursar.send(reopening)
    expect cal.send(Server.decisions.decide(at_first, :granted, "")) fails e
      and e.message.contains("reopened")
    finalize(cal, ann, :granted)
    expect bursar.send(reopening) fails e and e.code == "changed_elsewhere"
  })
}

test "nobody decides a case while its message needs a reply, though it can be reopened" {
  play(() => {
    (bursar, di, cal) = (open_applications([care]), qualified("di"), new_clerk())
    id = own_case(di).student_id
    di.send(Server.history.write("Thank you"))
    for officer in [copy cal, copy bursar] {
      expect finalize(officer, di, :granted) fails e
        and e.message == "di's message needs a reply first."
    }

    cal.send(Server.history.mark_read(id, waiting_message_of(di)))
    finalize(cal, di, :granted)

    di.send(Server.history.write("When will my bill change?"))
    bursar.send(Server.decisions.reopen(basis_of(di), "A mistake"))
    expect finalize(cal, di, :granted) fails e and e.message == "di's message needs a reply first."
    cal.send(Server.history.reply(id, waiting_message_of(di), "Next week."))
    finalize(cal, di, :granted)
  })
}

// ## Granting several at once

fn passed_over(student: TestClient, why: Str) -> PassedOver {
  PassedOver { student_id: own_case(student).student_id, why }
}

test "each listed student gets a grant, a line, a mail and a row, and nobody else does" {
  play(() => {
    (_, cal) = (open_applications(), new_clerk())
    (ann, bo, cy) = (qualified("ann"), qualified("bo"), qualified("cy"))
    since = checkpoint()
    expect cal.send(Server.decisions.grant_listed(listing([copy ann, copy cy]), "Well done"))
      == Tally { granted: 2, passed_over: [] }

    wait(1m)
    for student in [ann, cy] {
      file = own_case(student)
      expect file.decision is some(it)
        and (it.outcome, it.clerk, it.note) == (:granted, "cal", "Well done")
      expect history_of(student) == [:decided(:granted, "Well done")]
      expect since.outgoing_calls("MAIL {file.email}").size == 1
    }

    expect own_case(bo).decision is none and since.outgoing_calls("MAIL").size == 2
    expect sheet_rows(cal) == [
      "ann,ann@example.com,granted,2027-03-01,cal,1,",
      "cy,cy@example.com,granted,2027-03-01,cal,1,",
    ]
  })
}

table Obstacle | why: Str {
  decided      | "The Bursar had already decided ann's case."
  reopened     | "The bursar has reopened this case. Open it, and read the reason first."
  changed_back | "ann has changed an answer since you looked. Check the case again."
  checked      | "A check has changed since you looked. Look at the case again."
  wrote        | "ann's message needs a reply first."
}

test "a listed case that has changed is passed over with the reason, and the rest are granted" {
  obstacle = each(Obstacle.all)
  play(() => {
    (bursar, ann, bo, cal) = (open_applications(), qualified("ann"), qualified("bo"), new_clerk())
    seen = listing([copy ann, copy bo])
    match obstacle {
      :decided | :reopened => finalize(bursar, ann, :granted)
      :changed_back => for answer in [verdict.Answer.no, :yes] { say(ann, "In care?", answer) }
      :checked => check_as(bursar, ann, "In care?", :yes)
      :wrote => ann.send(Server.history.write("Wait"))
    }

    if obstacle is :reopened {
      bursar.send(Server.decisions.reopen(basis_of(ann), "A mistake"))
    }

    (before, lines) = (own_case(ann), history_of(ann))
    expect cal.send(Server.decisions.grant_listed(seen, ""))
      == Tally { granted: 1, passed_over: [passed_over(ann, obstacle.why)] }
    expect own_case(ann) == before and history_of(ann) == lines
    expect own_case(bo).decision?.outcome == :granted
  })
}

test "a direct call can't grant a case that the button wouldn't list" {
  play(() => {
    (bursar, ann, bo, cy) = (open_applications(), qualified("ann"), qualified("bo"), joined("cy"))
    (di, ed, never_began) = (joined("di"), qualified("ed"), joined("flo"))
    finalize(bursar, ann, :granted)
    bursar.send(Server.decisions.reopen(basis_of(ann), "A mistake"))
    bursar.send(Server.people.set_role(own_case(bo).student_id, :clerk))
    say(cy, "Enrolled?", :no)
    say(di, "Enrolled?", :not_sure)
    under_old_routes = listing([copy ed])
    edit_condition(bursar, "In care?", it => { it.must_be_checked = true })
    publish_draft(bursar)
    for student in [copy ann, copy bo] { check_as(bursar, student, "In care?", :yes) }

    seen = listing([ann, copy bo, cy, di, ed, never_began]).value + under_old_routes.value
    tally = bo.send(Server.decisions.grant_listed(Seen.of(seen), ""))
    expect tally.granted == 0
      and tally.passed_over.map(it => it.why) == [
        Obstacle.reopened.why,
        "A colleague has to deal with your own case.",
        "A decision has to agree with the student's answers.",
        "This case is still undecided, so it can't be finalized.",
        "This case has checks to be made before it can be granted.",
        "There's no such case.",
        "New routes have been published since you looked. Check the case again.",
      ]
  })
}

test "a note that's too long grants nobody, and nor does a call from a student" {
  play(() => {
    (_, ann, bo, cal) = (open_applications(), qualified("ann"), qualified("bo"), new_clerk())
    (seen, longest) = (listing([copy ann, copy bo]), "語".repeat(2_000))
    expect bo.send(Server.decisions.grant_listed(seen, "Hi")) fails e and e.kind is :forbidden

    // A typed call can't hold such a note.
    call = Server.decisions.grant_listed(seen, longest)
    reply = cal.post("/_calls/decisions/grant_listed", call.body.replace(longest, "{longest}."))
    expect reply.status() == 400 and reply.body.contains("Keep this to 2,000 characters.")
    expect own_case(ann).decision is none and own_case(bo).decision is none
    expect cal.send(call).granted == 2 and own_case(bo).decision?.note == longest
  })
}

test "nobody gets a second decision by being listed twice, or from a second call" {
  play(() => {
    (bursar, ann, bo, cal) = (open_applications(), qualified("ann"), qualified("bo"), new_clerk())
    call = Server.decisions.grant_listed(listing([copy ann, copy bo, copy ann]), "")
    expect cal.send(call) == Tally {
      granted: 2,
      passed_over: [passed_over(ann, "cal had already decided ann's case.")],
    }

    bursar.send(Server.decisions.reopen(basis_of(bo), "A mistake"))
    expect cal.send(call).granted == 0
    expect history_of(ann) == [:decided(:granted, "")]
    expect history_of(bo) == [:decided(:granted, ""), :reopened("A mistake")]
  })
}
