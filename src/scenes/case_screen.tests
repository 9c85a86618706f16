import test_tabs { BrowserTab, css }
import server/scenarios { TestClient, becomes_true, wait }
import ../../share/verdict
import ../people
import ../account { joined }
import ../cases { own_case, say }
import ../decisions { finalize, new_clerk, qualified }
import ../main { play }
import ../publishing { open_applications }

with scenarios, test_tabs

pub fn open_case(clerk: TestClient, student: TestClient) -> BrowserTab {
  clerk.open_tab("/cases/{own_case(student).student_id}")
}

fn grant(tab: BrowserTab) {
  tab.click("Grant the waiver")
  tab.click("Grant")
}

test "a clerk grants a waiver, and the student's screen shows it and stops asking" {
  play(() => {
    (_, ann) = (open_applications(), qualified("ann"))
    (office, home) = (new_clerk().open_tab("/"), ann.open_tab("/"))
    office.click("ann")
    expect office.is_visible("Every condition of “Care” is met.")
    office.type("Note to the student (optional)", "Your bill will be updated.")
    grant(office)
    expect office.is_visible("Waiver granted") and not office.is_visible("Grant the waiver")
    expect becomes_true(15s, () => home.is_visible("Waiver granted"))
    expect home.is_visible("Your bill will be updated.") and home.count(css(".answer-buttons")) == 0
  })
}

test "a clerk refuses a case whose routes are all closed" {
  play(() => {
    (_, ann) = (open_applications(), joined("ann"))
    say(ann, "Enrolled?", :no)
    office = open_case(new_clerk(), ann)
    office.click("Refuse the waiver")
    office.click("Refuse")
    expect ann.open_tab("/").texts(css(".result h2")) == ["Waiver refused"]
  })
}

test "an undecided case lists just what could decide it, and offers no decision" {
  play(() => {
    (_, ann) = (open_applications(), joined("ann"))
    say(ann, "Low income?", :no)
    say(ann, "In care?", :not_sure)
    office = open_case(new_clerk(), ann)
    expect office.texts(css(".missing span")) == ["Enrolled?", "Unanswered", "In care?", "Not sure"]
    expect not office.is_visible("Final decision")
    office.click("All answers (2)")
    expect office.texts(css(".all-answers li > *")) == ["Low income?", "No", "In care?", "Not sure"]
  })
}

test "a decision that's overtaken by a changed answer is refused" {
  play(() => {
    (_, ann) = (open_applications(), qualified("ann"))
    office = open_case(new_clerk(), ann)
    office.set_network(:late_request(2s))
    grant(office)
    say(ann, "In care?", :not_sure)
    expect becomes_true(
      15s,
      () => office.screen().contains("ann has changed an answer since you looked."),
    )
    expect own_case(ann).decision is none
  })
}

test "answers that change under the clerk's eyes stop their next press" {
  play(() => {
    (_, ann) = (open_applications(), qualified("ann"))
    office = open_case(new_clerk(), ann)
    for answer in [verdict.Answer.no, verdict.Answer.yes] {
      say(ann, "In care?", answer)
      wait(15s)
    }

    grant(office)
    expect office.screen().contains("has changed since") and own_case(ann).decision is none
    grant(office)
    expect office.is_visible("Waiver granted")
  })
}

test "a student can't open another's case, and a clerk isn't offered their own" {
  play(() => {
    (bursar, ann) = (open_applications(), qualified("ann"))
    expect not open_case(joined("bo"), ann).screen().contains("ann")
    bursar.send(Server.people.set_role(own_case(ann).student_id, :clerk))
    own = open_case(ann, ann)
    expect own.is_visible("A colleague has to deal with your own case.")
    expect not own.is_visible("Grant the waiver")
    own.click("My case")
    expect own.is_visible("You qualify")
  })
}

test "the bursar reopens a refusal, which stays in the history, and the student can go on" {
  play(() => {
    (bursar, ann, cal) = (open_applications(), joined("ann"), new_clerk())
    say(ann, "Enrolled?", :no)
    finalize(cal, ann, :refused)
    expect not open_case(cal, ann).is_visible("Reopen this case")
    office = open_case(bursar, ann)
    office.click("Reopen this case")
    office.type("Why are you reopening it?", "She pressed the wrong button.")
    office.click("Reopen")
    expect office.is_visible("The bursar reopened this case. Read why below before you decide it.")

    home = ann.open_tab("/")
    expect home.texts(css(".history li span, .history .written"))
      == ["The Bursar reopened the case", "She pressed the wrong button.", "cal refused the waiver"]
    home.click("Yes: Enrolled?")
    expect home.is_visible("Still undecided")
  })
}
