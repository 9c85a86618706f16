import test_tabs { BrowserTab, css }
import server/scenarios { TestClient, becomes_true, wait }
import ../checks
import ../helpers {
  care, check_as, edit_condition, finalize, grant, history_on, income, joined, new_clerk,
  open_applications, open_case, own_case, publish_draft, qualified, say, take_back,
}
import ../main { play }

with scenarios, test_tabs

fn result(tab: BrowserTab) -> Text { copy tab.texts(css(".result h2"))[0] }
fn checks_on(tab: BrowserTab) -> List<Text> { tab.texts(css(".check > *")) }

test "a student sees a check beside their answer, and can still change the answer" {
  play(() => {
    (_, ed, cal) = (open_applications([care, income]), joined("ed"), new_clerk())
    say(ed, "Enrolled?", :not_sure)
    say(ed, "In care?", :yes)
    home = ed.open_tab("/")
    check_as(cal, ed, "Enrolled?", :yes)
    expect becomes_true(15s, () => result(home) == "You qualify")

    shown: List<Text> = ["Office check: Yes", "Source: Registry list", "cal, Mar 1, 2027, 9:00 AM"]
    expect checks_on(home) == shown
    expect home.texts(css(".news p")) == ["cal checked “Enrolled?”: Yes", "Source: Registry list"]
    expect home.texts(css(".answered [aria-pressed=true]")) == ["Not sure", "Yes"]
    expect home.texts(css(".answered li > div > small"))
      == ["You can change your answer, but the office's check counts instead."]
    expect home.texts(css(".route-map li small")) == ["Office: Yes", "Yes"]
    expect home.count(css(".question, .to-find-out")) == 0

    home.click("No: Enrolled?")
    expect own_case(ed).answers.get("Enrolled?") == :no and result(home) == "You qualify"

    finalize(cal, ed, :granted)
    for tab in [ed.open_tab("/"), open_case(cal, ed)] {
      tab.click("All answers (2)")
      expect tab.screen().contains("Every condition of “Care” is met.")
      expect tab.texts(css(".all-answers li > b")) == ["No", "Yes"] and checks_on(tab) == shown
    }
  })
}

test "the office needs proof of what it couldn't confirm, while that could change the result" {
  play(() => {
    (_, gil, cal) = (open_applications([care, income]), qualified("gil"), new_clerk())
    check_as(cal, gil, "In care?", :not_sure)
    home = gil.open_tab("/")
    expect result(home) == "Still undecided" and home.is_visible("The office needs proof")
    expect home.texts(css(".to-prove li > div > span, .to-prove [aria-pressed=true]"))
      == ["In care?", "Yes"]
    expect home.texts(css(".question h2")) == ["Low income?"]
    expect not home.is_visible("Worth finding out")
    expect open_case(cal, gil).texts(css(".missing span"))
      == ["In care?", "Couldn't confirm", "Low income?", "Unanswered"]

    home.click("Yes: Low income?")
    expect result(home) == "You qualify" and not home.is_visible("The office needs proof")
    expect checks_on(home)[0] == "Office check: Couldn't confirm"
  })
}

test "a history has each check, replacement and withdrawal" {
  play(() => {
    (bursar, di, cal) = (open_applications([care, income]), qualified("di"), new_clerk())
    check_as(cal, di, "In care?", :not_sure)
    check_as(bursar, di, "In care?", :no, source: "Council letter")
    take_back(cal, di, "In care?")
    home = di.open_tab("/")
    expect checks_on(home).is_empty() and result(home) == "You qualify"
    expect history_on(home) == [
      "cal withdrew the check of “In care?”",
      "The wrong student",
      "The Bursar replaced the check of “In care?”: No, in place of Couldn't confirm",
      "Source: Council letter",
      "cal checked “In care?”: Couldn't confirm",
      "Source: Registry list",
    ]
  })
}

// ## The office's screen

fn fill_in(tab: BrowserTab, finding: Str, source: Str = "Registry list") {
  tab.click(finding)
  tab.type("Source", source)
}

fn check_on(tab: BrowserTab, question: Str, finding: Str) {
  tab.click("Check {question}")
  fill_in(tab, finding)
  tab.click("Record the check")
}

const check_changed = "A check has changed since you looked."

test "a clerk checks a not sure, and their first try grants it from the same screen" {
  play(() => {
    (_, ann) = (open_applications([care, income]), joined("ann"))
    say(ann, "Enrolled?", :not_sure)
    say(ann, "In care?", :yes)
    office = open_case(new_clerk(), ann)
    expect not office.is_visible("Check Low income?")
    office.set_network(each(:ok, :lost_reply(2), :repeat(5s)))
    check_on(office, "Enrolled?", "Yes")
    wait(45s)
    expect result(office) == "Qualifies" and own_case(ann).check_revision == 1
    expect office.texts(css(".checks li > b")) == ["Not sure", "Yes"]
    expect checks_on(office)
      == ["Office check: Yes", "Source: Registry list", "cal, Mar 1, 2027, 9:00 AM"]

    grant(office)
    expect result(office) == "Waiver granted" and office.count(css(".checks button")) == 0
  })
}

test "a replacement is refused if a colleague withdraws the check meanwhile" {
  play(() => {
    (_, di) = (open_applications([care, income]), joined("di"))
    say(di, "Enrolled?", :no)
    cals = open_case(new_clerk(), di)
    check_on(cals, "Enrolled?", "Yes")
    expect cals.texts(css(".missing li > div")) == ["In care?", "Low income?"]
    cals.click("Replace the check of Enrolled?")
    fill_in(cals, "Couldn't confirm", source: "Her tutor")

    dees = open_case(new_clerk("dee"), di)
    dees.click("Withdraw the check of Enrolled?")
    dees.type("Reason", "That was another Di.")
    dees.click("Withdraw the check")
    wait(each(0s, 15s))
    cals.click("Record the check")
    expect cals.screen().contains("dee has withdrawn that check since you looked.")
    expect cals.value("Source") == "Her tutor" and own_case(di).checks.is_empty()
    expect result(dees) == "Doesn't qualify"

    if each(true, false) {
      wait(1s)
      cals.click("Record the check")
      expect own_case(di).checks.get("Enrolled?")?.source == "Her tutor"
    } else {
      dees.click("Refuse the waiver")
      dees.click("Refuse")
      expect result(dees) == "Waiver refused"
      expect history_on(dees)[1..] == [
        "dee withdrew the check of “Enrolled?”",
        "That was another Di.",
        "cal checked “Enrolled?”: Yes",
        "Source: Registry list",
      ]
    }
  })
}

test "a check stops a colleague's decision, and doesn't hide a changed answer from its maker" {
  play(() => {
    (_, ed) = (open_applications([care, income]), qualified("ed"))
    (cals, dees) = (open_case(new_clerk(), ed), open_case(new_clerk("dee"), ed))
    check_on(cals, "Enrolled?", "Yes")
    wait(each(0s, 15s))
    grant(dees)
    expect dees.screen().contains(check_changed) and own_case(ed).decision is none

    say(ed, "Enrolled?", :no)
    check_on(cals, "In care?", "Yes")
    grant(cals)
    expect cals.screen().contains("ed has changed an answer since you looked.")
    expect own_case(ed).decision is none
    wait(1s)
    grant(cals)
    expect own_case(ed).decision?.outcome == :granted
  })
}

test "a clerk's own check doesn't hide one from another screen, before it or after" {
  play(() => {
    (bursar, ed, cal) = (open_applications([care, income]), qualified("ed"), new_clerk())
    (office, elsewhere, is_first) =
      (open_case(cal, ed), [bursar, copy cal][each(0, 1)], each(true, false))
    if is_first { check_as(elsewhere, ed, "In care?", :yes) }
    check_on(office, "Enrolled?", "Yes")
    if not is_first { check_as(elsewhere, ed, "In care?", :yes) }
    grant(office)
    expect office.screen().contains(check_changed) and own_case(ed).decision is none
    wait(1s)
    grant(office)
    expect own_case(ed).decision?.outcome == :granted
  })
}

test "the form says what's wrong with a source, and doesn't carry it to another question" {
  play(() => {
    (_, ed) = (open_applications([care, income]), qualified("ed"))
    office = open_case(new_clerk(), ed)
    office.click("Check Enrolled?")
    fill_in(office, "No", source: each(" ", "x".repeat(501)))
    office.click("Record the check")
    expect office.is_visible("Give a source of up to 500 characters.")
    expect own_case(ed).checks.is_empty()
    office.click("Cancel")
    office.click("Check In care?")
    expect office.value("Source") == "" and not office.is_checked("No")
  })
}

// ## Conditions that must be checked

fn left_to_check(tab: BrowserTab) -> List<Text> { tab.texts(css(".left-to-check :is(h3, li)")) }

// The piles that have any cases.
fn piles(clerk: TestClient) -> List<Text> {
  clerk.open_tab("/cases").texts(css("[role=tab]")).filter(it => not it.ends_with("(0)"))
}

test "the bursar marks conditions, and a grant then waits for one route's checks" {
  play(() => {
    (bursar, cal) = (open_applications([care, income]), new_clerk())
    draft = bursar.open_tab("/routes")
    expect not draft.screen().contains("Must be checked")
    for question in ["In care?", "Low income?"] {
      draft.click("Edit {question}")
      draft.click("Must be checked")
      draft.click("Save to the draft")
    }

    expect draft.texts(css(".conditions small"))
      == ["Care · Income", "Must be checked", "Care", "Must be checked", "Income"]
    expect draft.count(css(".routes .mark")) == 2
    draft.click("Review and publish")
    draft.click("Publish")

    gil = qualified("gil")
    (home, office) = (gil.open_tab("/"), open_case(cal, gil))
    expect result(home) == "You qualify" and home.screen().contains("The office has checks to make")
    expect piles(cal) == ["Needs checking (1)"] and left_to_check(office) == ["Care", "In care?"]
    expect office.is_disabled("Grant the waiver")
    expect finalize(cal, gil, :granted) fails e
      and e.message == "This case has checks to be made before it can be granted."

    check_on(office, "In care?", "Couldn't confirm")
    expect becomes_true(15s, () => home.is_visible("The office needs proof"))
    expect piles(cal) == ["Undecided (1)"] and left_to_check(office).is_empty()
    wait(1s)
    home.click("Yes: Low income?")
    expect becomes_true(15s, () => left_to_check(office) == ["Income", "Low income?"])

    wait(1s)
    check_on(office, "Low income?", "Yes")
    expect piles(cal) == ["Ready to decide (1)"] and left_to_check(office).is_empty()
    expect becomes_true(
      15s,
      () => home.screen().contains("A clerk will record the final decision."),
    )

    // He answered while this screen was open.
    grant(office)
    expect office.screen().contains("gil has changed an answer since you looked.")
    wait(1s)
    grant(office)
    expect result(office) == "Waiver granted"
  })
}

test "a mark applies once it's published, to open cases, and one checked route is enough" {
  play(() => {
    (bursar, cal, ann, bo) =
      (open_applications([care, income]), new_clerk(), joined("ann"), joined("bo"))
    for question in ["In care?", "Low income?", "Enrolled?"] { say(ann, question, :not_sure) }
    for question in ["In care?", "Low income?", "Enrolled?"] {
      say(ann, question, :yes)
      edit_condition(bursar, question, it => { it.must_be_checked = true })
    }

    say(bo, "Enrolled?", :no)
    finalize(cal, qualified("cy"), :granted)
    expect piles(cal) == ["Ready to decide (2)", "Decided (1)"]
    trial = bursar.open_tab("/routes/try")
    for choice in ["Yes: Enrolled?", "Yes: In care?"] { trial.click(choice) }
    expect trial.screen().contains("The office has checks to make")

    publish_draft(bursar)
    expect piles(cal) == ["Ready to decide (1)", "Needs checking (1)", "Decided (1)"]
    expect cal.open_tab("/cases?pile=to_check").texts(css(".row-link, td .badge, .detail"))
      == ["ann", "Qualifies", "Care, Income"]
    finalize(cal, bo, :refused)

    office = open_case(cal, ann)
    expect left_to_check(office)
      == ["Care", "Enrolled?", "In care?", "Income", "Enrolled?", "Low income?"]
    check_on(office, "Enrolled?", "Yes")
    expect left_to_check(office) == ["Care", "In care?", "Income", "Low income?"]
    check_on(office, "Low income?", "Yes")
    grant(office)
    expect result(office) == "Waiver granted"
  })
}
