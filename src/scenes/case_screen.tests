import test_tabs { BrowserTab, css }
import server/scenarios { TestClient, becomes_true, wait }
import ../../share/scheme { Condition }
import ../../share/verdict
import ../decisions
import ../helpers {
  basis_of, care, draft_route, finalize, grant, joined, new_clerk, open_applications, open_case,
  own_case, publish_draft, qualified, say, waiting_message_of,
}
import ../history
import ../main { play }
import ../people

with scenarios, test_tabs

test "a clerk grants a waiver, and the student's screen shows it and stops asking" {
  play(() => {
    (_, ann) = (open_applications(), qualified("ann"))
    (office, home) = (new_clerk().open_tab("/"), ann.open_tab("/"))
    office.click("ann")
    expect office.is_visible("Every condition of “Care” is met.")
    office.type("Note to the student (optional)", "Your bill will be updated.")
    grant(office)
    expect office.is_visible("Waiver granted") and not office.is_visible("Grant the waiver")
    expect becomes_true(15s, () => home.is_visible("Waiver granted"))
    expect home.is_visible("Your bill will be updated.") and home.count(css(".answer-buttons")) == 0
  })
}

test "a clerk refuses a case whose routes are all closed" {
  play(() => {
    (_, ann) = (open_applications(), joined("ann"))
    say(ann, "Enrolled?", :no)
    office = open_case(new_clerk(), ann)
    office.click("Refuse the waiver")
    office.click("Refuse")
    expect ann.open_tab("/").texts(css(".result h2")) == ["Waiver refused"]
  })
}

test "an undecided case lists just what could decide it, and offers no decision" {
  play(() => {
    (_, ann) = (open_applications(), joined("ann"))
    say(ann, "Low income?", :no)
    say(ann, "In care?", :not_sure)
    office = open_case(new_clerk(), ann)
    expect office.texts(css(".missing span")) == ["Enrolled?", "Unanswered", "In care?", "Not sure"]
    expect not office.is_visible("Final decision")
    expect office.texts(css(".checks li > :is(div, b)"))
      == ["Low income?", "No", "In care?", "Not sure"]
  })
}

test "a decision that's overtaken by a changed answer is refused" {
  play(() => {
    (_, ann) = (open_applications(), qualified("ann"))
    office = open_case(new_clerk(), ann)
    office.set_network(:late_request(2s))
    grant(office)
    say(ann, "In care?", :not_sure)
    expect becomes_true(
      15s,
      () => office.screen().contains("ann has changed an answer since you looked."),
    )
    expect own_case(ann).decision is none
  })
}

test "answers that change under the clerk's eyes stop their next press" {
  play(() => {
    (_, ann) = (open_applications(), qualified("ann"))
    office = open_case(new_clerk(), ann)
    for answer in [verdict.Answer.no, verdict.Answer.yes] {
      say(ann, "In care?", answer)
      wait(15s)
    }

    grant(office)
    expect office.screen().contains("ann has changed an answer since you looked.")
    expect own_case(ann).decision is none
    grant(office)
    expect office.is_visible("Waiver granted")
  })
}

// Each of these leaves Ann qualified, so granting would still agree with her answers.
type Upset = new_answers | answer_changed_back | new_routes | decided_and_reopened

// With a pause, the clerk's screen also draws the case as it is halfway.
fn cause(upset: Upset, bursar: TestClient, ann: TestClient, pause: Duration = 0s) {
  match upset {
    :new_answers => {
      say(ann, "In care?", :no)
      wait(pause)
      say(ann, "Low income?", :yes)
      say(ann, "Sponsored?", :no)
    }
    :answer_changed_back => {
      say(ann, "In care?", :no)
      wait(pause)
      say(ann, "In care?", :yes)
    }
    :new_routes => {
      draft_route(bursar, "Carer", [Condition { question: "A carer?" }])
      wait(pause)
      publish_draft(bursar)
    }
    :decided_and_reopened => {
      bursar.send(Server.history.mark_read(own_case(ann).student_id, waiting_message_of(ann)))
      finalize(bursar, ann, :granted)
      wait(pause)
      bursar.send(Server.decisions.reopen(basis_of(ann), "A mistake"))
    }
  }
}

// What the server says to a decision that's sent from before the upset.
table refusal_after(upset: Upset) -> Str {
  :new_answers or :answer_changed_back => "ann has changed an answer since you looked."
  :new_routes                          => "New routes have been published since you looked."
  :decided_and_reopened                => "The bursar has reopened this case since you looked."
}

test "a case that changes while the dialog is open isn't finalized until the clerk looks again" {
  play(() => {
    (bursar, ann) = (open_applications(), qualified("ann"))
    (office, upset) = (open_case(new_clerk(), ann), each(Upset.all))
    office.click("Grant the waiver")
    expect office.is_visible("Grant ann's waiver?")
    cause(upset, bursar, ann)

    wait(each(0s, 15s, 11m))
    office.click("Grant")
    expect office.screen().contains(refusal_after(upset)) and own_case(ann).decision is none

    wait(1s)
    grant(office)
    expect own_case(ann).decision?.outcome == :granted
  })
}

test "nor is it finalized if the change comes with the reply to the clerk's own message" {
  play(() => {
    (bursar, ann) = (open_applications(), qualified("ann"))
    (office, upset) = (open_case(new_clerk(), ann), each(Upset.all))
    office.set_network(:lost_reply(3))
    office.type("Write to the student", "This looks fine.")
    office.click("Send")
    office.click("Grant the waiver")
    cause(upset, bursar, ann)
    wait(40s)
    office.click("Grant")
    expect office.screen().contains(refusal_after(upset)) and own_case(ann).decision is none
  })
}

test "answers that change while the clerk's own message is being sent stop their next press" {
  play(() => {
    (bursar, ann) = (open_applications(), qualified("ann"))
    office = open_case(new_clerk(), ann)
    office.type("Write to the student", "Your letter from the council is fine.")
    office.set_network(:late_request(2s))
    office.click("Send")
    cause(:new_answers, bursar, ann)
    office.set_network(:ok)
    wait(15s)
    grant(office)
    expect own_case(ann).decision is none
  })
}

// What the clerk is in the middle of, which decides how a change reaches their screen.
type Errand = reading | writing | writing_with_lost_replies | clearing_a_message | offline

fn begin(errand: Errand, office: BrowserTab) {
  match errand {
    :reading => return
    :offline => office.set_network(:offline)
    :clearing_a_message => {
      office.set_network(:late_request(8s))
      office.click("No reply needed")
    }
    :writing | :writing_with_lost_replies => {
      office.type("Write to the student", "This looks fine.")
      office.set_network(if errand is :writing { :late_request(8s) } else { :lost_reply(3) })
      office.click("Send")
    }
  }
}

test "however a change reaches the clerk's screen, they're told of it before they can finalize" {
  (upset, errand, pause) = (each(Upset.all), each(Errand.all), each(0s, 3s))
  play(() => {
    (bursar, ann) = (open_applications(), qualified("ann"))
    if errand is not :reading | :offline { ann.send(Server.history.write("Thanks!")) }
    office = open_case(new_clerk(), ann)
    begin(errand, office)
    cause(upset, bursar, ann, pause: pause)
    wait(10s)
    office.set_network(:ok)
    wait(1m)

    grant(office)
    expect own_case(ann).decision is none and office.screen().contains(refusal_after(upset))
    wait(1s)
    grant(office)
    expect own_case(ann).decision?.outcome == :granted
  })
}

test "a dialog that says Grant never refuses a case whose result turned while it was open" {
  play(() => {
    (_, ann) = (open_applications(), qualified("ann"))
    office = open_case(new_clerk(), ann)
    office.click("Grant the waiver")
    say(ann, "Enrolled?", :no)
    wait(each(0s, 15s))
    office.click("Grant")
    expect becomes_true(15s, () => office.is_visible("Refuse the waiver"))
    expect own_case(ann).decision is none
  })
}

const needs_a_reply = "di's message needs a reply first. Reply below, or say that none is needed."

test "a message that comes while the clerk is confirming stops the decision, and keeps their note" {
  play(() => {
    (_, ann) = (open_applications([care]), joined("ann"))
    say(ann, "Enrolled?", :no)
    office = open_case(new_clerk(), ann)
    office.type("Note to the student (optional)", "Sorry.")
    office.click("Refuse the waiver")
    ann.send(Server.history.write("Wait, that answer's wrong"))
    wait(each(0s, 15s))
    office.click("Refuse")
    expect own_case(ann).decision is none
    expect office.screen().contains("ann's message needs a reply first.")
    expect office.value("Note to the student (optional)") == "Sorry."

    say(ann, "Enrolled?", :yes)
    expect ann.open_tab("/").is_visible("Still undecided")
  })
}

test "a case that needs a reply says so by the decision, and is granted once that's dealt with" {
  play(() => {
    (_, di) = (open_applications([care]), qualified("di"))
    di.send(Server.history.write("Thank you"))
    office = new_clerk().open_tab("/")
    expect office.texts(css("[role=tab]")) == [
      "Ready to decide (1)",
      "Needs checking (0)",
      "Undecided (0)",
      "Needs a reply (1)",
      "Decided (0)",
    ]
    office.click("di")
    expect office.is_disabled("Grant the waiver")
    expect office.texts(css("form.card .alert")) == [needs_a_reply]

    office.type("Note to the student (optional)", "Well done.")
    office.click("No reply needed")
    expect not office.is_visible(needs_a_reply)
    grant(office)
    expect own_case(di).decision?.note == "Well done."
  })
}

fn warnings_of_a_message(tab: BrowserTab) -> Int {
  tab.screen().split_text("needs a reply").list().size - 1
}

test "a waiting message is warned of once, and only until it's dealt with" {
  play(() => {
    (bursar, di) = (open_applications([care]), qualified("di"))
    office = open_case(new_clerk(), di)
    office.click("Grant the waiver")
    di.send(Server.history.write("Wait"))

    // An unsettled case loses its form, and its dialog too if the screen has time to follow.
    (answer, pause) = each<(verdict.Answer, Duration)>((:yes, 0s), (:yes, 15s), (:not_sure, 0s))
    say(di, "In care?", answer)
    wait(pause)
    office.click("Grant")
    expect own_case(di).decision is none and warnings_of_a_message(office) == 1

    bursar.send(Server.history.mark_read(own_case(di).student_id, waiting_message_of(di)))
    wait(15s)
    expect warnings_of_a_message(office) == 0
  })
}

test "a refusal for a message doesn't count as telling the clerk of a change that came with it" {
  play(() => {
    (bursar, ann) = (open_applications(), qualified("ann"))
    (office, upset) = (open_case(new_clerk(), ann), each(Upset.all))
    office.click("Grant the waiver")
    cause(upset, bursar, ann)
    ann.send(Server.history.write("Is that right now?"))
    office.click("Grant")
    expect office.screen().contains("ann's message needs a reply first.")

    bursar.send(Server.history.mark_read(own_case(ann).student_id, waiting_message_of(ann)))
    wait(15s)
    grant(office)
    expect own_case(ann).decision is none and office.screen().contains(refusal_after(upset))
    wait(1s)
    grant(office)
    expect own_case(ann).decision?.outcome == :granted
  })
}

test "a student can't open another's case, and a clerk isn't offered their own" {
  play(() => {
    (bursar, ann) = (open_applications(), qualified("ann"))
    expect not open_case(joined("bo"), ann).screen().contains("ann")
    bursar.send(Server.people.set_role(own_case(ann).student_id, :clerk))
    own = open_case(ann, ann)
    expect own.is_visible("A colleague has to deal with your own case.")
    expect not own.is_visible("Grant the waiver") and not own.is_visible("Check Enrolled?")
    own.click("My case")
    expect own.is_visible("You qualify")
  })
}

test "the bursar reopens a refusal, which stays in the history, and the student can go on" {
  play(() => {
    (bursar, ann, cal) = (open_applications(), joined("ann"), new_clerk())
    say(ann, "Enrolled?", :no)
    finalize(cal, ann, :refused)
    expect not open_case(cal, ann).is_visible("Reopen this case")
    office = open_case(bursar, ann)
    office.click("Reopen this case")
    office.type("Why are you reopening it?", "She pressed the wrong button.")
    office.click("Reopen")
    expect office.is_visible("The bursar reopened this case. Read why below before you decide it.")

    home = ann.open_tab("/")
    expect home.texts(css(".history li span, .history .written"))
      == ["The Bursar reopened the case", "She pressed the wrong button.", "cal refused the waiver"]
    home.click("Yes: Enrolled?")
    expect home.is_visible("Still undecided")
  })
}
