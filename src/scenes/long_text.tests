// Long text wraps, and never makes a screen wider than the phone that it's on.
import test_tabs { BrowserTab, css }
import server/scenarios { wait }
import ../../share/scheme { Condition }
import ../checks
import ../decisions
import ../helpers {
  basis_of, care, check_as, draft_route, fits, income, invited, joined, new_clerk,
  open_applications, open_case, own_case, publish_draft, qualified, say, signed_in, target,
  waiting_message_of,
}
import ../history
import ../main { play }

with scenarios, test_tabs

const link = "See https://www.example.ac.uk/students/registry/letters/enrolment/confirmation"

test "on a phone, all three answers show beside a long link or a long question" {
  (width, question) = (each(390, 320), each<Text>("Enrolled?", "Q".repeat(200)))
  play(() => {
    bursar = signed_in("bursar")
    draft_route(bursar, "Only", [Condition { question, hint: link }])
    publish_draft(bursar)
    tab = joined("ann").open_tab("/my-case")
    tab.resize(width, 800)
    expect tab.texts(css(".answer-buttons button")) == ["Yes", "No", "Not sure"]
    expect fits(tab, css(".answer-buttons button"), width)
    expect fits(tab, css(".question p", text: link), width)
      and fits(tab, css(".question h2"), width)

    // A button that's waiting stays where it was, so that a correction doesn't miss.
    boxes = tab.bounding_boxes(css(".answer-buttons button")).map(it => (it.x, it.width))
    tab.set_network(:late_reply(1500ms))
    tab.click("Not sure: {question}")
    expect tab.texts(css("[aria-busy=true]")) == ["Not sure"]
    wait(1s)
    expect tab.bounding_boxes(css(".answer-buttons button")).map(it => (it.x, it.width)) == boxes

    wait(5s)
    expect fits(tab, css(".to-find-out button"), width)
    expect fits(tab, css(".to-find-out small", text: link), width)
  })
}

test "on a phone, the clerk's screen has room for a long email address" {
  width = each(390, 320)
  play(() => {
    _ = open_applications([care, income])
    office = open_case(new_clerk(), qualified("a".repeat(48)))
    office.resize(width, 800)
    expect fits(office, css("hgroup p", showing: "{"a".repeat(48)}@example.com"), width)
  })
}

// ## Every screen, with each text as long as it may be, and no spaces

fn unbroken(first: Str, length: Int) -> Text { first.pad_end(length, 'W') }

// These could cut their text off without making the page any wider. A table's menu overhangs its
// cell.
const holders = "h1, h2, h3, p, li, td:not(:has(button)), label, button, blockquote, dialog"

fn all_fits(tab: BrowserTab, width: Int) -> Bool {
  fits(tab, css(":is({holders}):not(.sr-only)"), width)
}

test "no screen or dialog is made wider by any text that someone can write" {
  set_time_limit(3m)
  width = each(320, 800)
  play(() => {
    (bursar, one, two) = (signed_in("bursar"), unbroken("One", 200), unbroken("Two", 200))
    (hint, route, note) = (unbroken("Hint", 500), unbroken("Route", 60), unbroken("Note", 2_000))
    draft_route(bursar, route, [one, two].map(it => Condition { question: it, hint }))
    draft_route(bursar, "Spare", [one, two, "Three?"].map(it => Condition { question: it, hint }))
    publish_draft(bursar)
    ann = invited(unbroken("Ann", 100), :student, login: "a".repeat(64))
    cal = invited(unbroken("Cal", 100), :bursar, login: "c".repeat(64))
    (home, office) = (ann.open_tab("/my-case"), cal.open_tab("/routes"))
    for tab in [home, office] { tab.resize(width, 800) }

    expect all_fits(office, width)
    for button in ["Edit {one}", "Edit {route}", "Remove {one}"] {
      office.click(button)
      expect all_fits(office, width)
      office.press("escape")
    }

    for address in ["/routes/try", "/people"] {
      office.visit(address)
      expect all_fits(office, width)
    }

    // Ann is undecided, with an answer to find out and another that the office couldn't confirm.
    say(ann, one, :not_sure)
    say(ann, two, :yes)
    check_as(cal, ann, two, :not_sure, source: unbroken("Source", 500))
    ann.send(Server.history.write(note))
    case_address = "/cases/{own_case(ann).student_id}"
    for address in ["/cases?pile=undecided", case_address] {
      office.visit(address)
      expect all_fits(office, width)
    }

    office.click("Replace the check of {two}")
    expect all_fits(office, width)
    office.press("escape")

    // She's then told of a press that wasn't saved, under the office's reply.
    cal.send(Server.history.reply(own_case(ann).student_id, waiting_message_of(ann), note))
    home.reload()
    home.set_network(:late_request(1500ms))
    home.click("No: {one}")
    say(ann, one, :not_sure)
    wait(5s)
    expect home.screen().contains("wasn't saved")
    expect all_fits(home, width)

    // She qualifies, and is granted her waiver behind the list's confirmation.
    _ = cal.send(Server.checks.withdraw(target(ann, two), unbroken("Reason", 500)))
    say(ann, one, :yes)
    office.visit(case_address)
    office.click("Grant the waiver")
    expect all_fits(office, width)
    office.press("escape")
    office.visit("/cases")
    expect all_fits(office, width)
    office.click("Grant these (1)")
    expect all_fits(office, width)
    cal.send(Server.decisions.decide(basis_of(ann), :granted, note))
    office.click("Grant")
    expect all_fits(office, width)
    for (tab, address) in [(home, "/my-case"), (office, case_address)] {
      tab.visit(address)
      tab.click("All answers (2)")
      expect all_fits(tab, width)
    }
  })
}
