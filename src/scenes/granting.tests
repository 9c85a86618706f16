import test_tabs { BrowserTab, css }
import server/scenarios { TestClient, becomes_true, checkpoint, wait }
import ../decisions
import ../helpers {
  basis_of, care, check_as, edit_condition, finalize, fits, history_of, id_of, income, joined,
  names, new_clerk, open_applications, open_case, own_case, publish_draft, qualified, say,
  sheet_rows,
}
import ../history
import ../main { play }
import ../people

with scenarios, test_tabs

const note_field = "Note to each student (optional)"

fn listed(tab: BrowserTab) -> List<Text> { tab.texts(css(".listed small")) }
fn reported(tab: BrowserTab) -> List<Text> { tab.texts(css(".grant-report :is(p, li)")) }
fn has_button(tab: BrowserTab) -> Bool { tab.screen().contains("Grant these") }

fn has_one_grant(student: TestClient, clerk: Str, note: Str) -> Bool {
  own_case(student).decision is some(it)
    and it.outcome == :granted
    and it.clerk == clerk
    and it.note == note
    and history_of(student) == [:decided(:granted, note)]
}

fn is_untouched(student: TestClient) -> Bool {
  own_case(student).decision is none and history_of(student).is_empty()
}

test "a clerk cancels, and then grants all who qualify with one note" {
  play(() => {
    (_, cal) = (open_applications([care]), new_clerk())
    (students, di) = (["ann", "bo", "cy"].map(it => qualified(it)), joined("di"))
    say(di, "Enrolled?", :no)
    (tab, since, note) = (cal.open_tab("/cases"), checkpoint(), "Your bill will be adjusted.")
    tab.click("Grant these (3)")
    expect listed(tab) == ["ann@example.com", "bo@example.com", "cy@example.com"]
    tab.type(note_field, "Never sent")
    tab.click("Cancel")
    expect listed(tab).is_empty() and students.all(it => is_untouched(it))

    tab.click("Grant these (3)")
    expect tab.value(note_field) == ""
    tab.type(note_field, note)
    tab.click("Grant")
    expect tab.is_visible("3 waivers were granted.") and listed(tab).is_empty()
    expect students.all(it => has_one_grant(it, "cal", note)) and is_untouched(di)
    expect names(tab) == ["di"] and not has_button(tab)

    wait(1m)
    expect since.outgoing_calls("MAIL").size == 3
    for at, name in ["ann", "bo", "cy"] {
      expect since.outgoing_calls("MAIL {name}@example.com").size == 1
      expect sheet_rows(cal)[at] == "{name},{name}@example.com,granted,2027-03-01,cal,1,"
    }
  })
}

test "only the page that's showing is granted, and the list then shows the rest" {
  play(() => {
    (_, cal) = (open_applications([care]), new_clerk())
    students = List.filled_by(30, number => qualified("s{number}"))
    tab = cal.open_tab("/cases")
    expect tab.is_visible("Grant these (25)")
    tab.click("Next page")
    tab.click("Grant these (5)")
    expect listed(tab) == List.filled_by(5, number => Text("s{25 + number}@example.com"))
    tab.click("Grant")
    expect students[..25].all(it => is_untouched(it))
    expect students[25..].all(it => has_one_grant(it, "cal", ""))
    expect names(tab) == List.filled_by(25, number => Text("s{number}"))
    expect tab.is_visible("Grant these (25)")

    tab.visit("/cases?sort=-name&page_size=2")
    tab.click("Grant these (2)")
    expect listed(tab) == ["s9@example.com", "s8@example.com"]
  })
}

test "a search narrows it, and a reopened case is left for its own screen" {
  play(() => {
    (bursar, cal) = (open_applications([care]), new_clerk())
    (ann, bo) = (qualified("Ann Smith", login: "ann"), qualified("Bo Smith", login: "bo"))
    (cy, tab) = (qualified("Cy Jones", login: "cy"), cal.open_tab("/cases"))
    tab.type(css("[type=search]"), "smith")
    expect becomes_true(2s, () => tab.is_visible("Grant these (2)"))
    tab.click("Grant these (2)")
    tab.click("Grant")
    expect has_one_grant(ann, "cal", "") and is_untouched(cy)

    bursar.send(Server.decisions.reopen(basis_of(ann), "A mistake"))
    expect has_one_grant(bo, "cal", "")
    tab.type(css("[type=search]"), "")
    expect becomes_true(15s, () => names(tab) == ["Ann Smith", "Cy Jones"])
    tab.click("Grant these (1)")
    expect tab.texts(css(".listed li")) == ["Cy Jones cy@example.com"]

    office = open_case(cal, ann)
    office.click("Grant the waiver")
    office.click("Grant")
    expect own_case(ann).decision?.outcome == :granted
  })
}

test "a case that needs checking has no button until it's checked" {
  play(() => {
    (bursar, cal, dee) = (open_applications([care]), new_clerk(), new_clerk(name: "dee"))
    edit_condition(bursar, "In care?", it => { it.must_be_checked = true })
    publish_draft(bursar)
    (gil, tab) = (qualified("gil"), cal.open_tab("/cases?pile=to_check"))
    expect names(tab) == ["gil"] and not has_button(tab)

    check_as(dee, gil, "In care?", :yes)
    expect becomes_true(15s, () => tab.is_visible("Ready to decide (1)"))
    tab.click("Ready to decide (1)")
    tab.click("Grant these (1)")
    tab.click("Grant")
    expect tab.is_visible("1 waiver was granted.") and own_case(gil).decision?.clerk == "cal"
    tab.click("Decided (1)")
    expect names(tab) == ["gil"] and not has_button(tab)
  })
}

test "the clerk's own case and one that needs a reply are left out" {
  play(() => {
    (bursar, ann, bo, _) =
      (open_applications([care]), qualified("ann"), qualified("bo"), qualified("cy"))
    bursar.send(Server.people.set_role(own_case(ann).student_id, :clerk))
    bo.send(Server.history.write("One moment"))
    tab = ann.open_tab("/cases")
    expect names(tab) == ["ann", "bo", "cy"]
    tab.click("Grant these (1)")
    expect listed(tab) == ["cy@example.com"]
    tab.click("Cancel")
    tab.click("Needs a reply (1)")
    expect names(tab) == ["bo"] and not has_button(tab)
    expect bursar.open_tab("/cases").is_visible("Grant these (2)")
  })
}

test "a disabled student is listed and granted, and isn't mailed then or once she's enabled" {
  play(() => {
    (bursar, cal, _) = (open_applications([care, income]), new_clerk(), qualified("ann"))
    id = id_of(bursar, "ann")
    bursar.send(Server.people.set_disabled(id, true))
    (tab, since) = (cal.open_tab("/cases"), checkpoint())
    tab.click("Grant these (1)")
    expect listed(tab) == ["ann@example.com"]
    tab.click("Grant")
    expect sheet_rows(cal) == ["ann,ann@example.com,granted,2027-03-01,cal,1,"]

    wait(1m)
    bursar.send(Server.people.set_disabled(id, false))
    wait(1h)
    expect since.outgoing_calls("MAIL").is_empty()
  })
}

test "the confirmation doesn't follow the list, and a colleague's decision stands" {
  play(() => {
    (_, cal, dee) = (open_applications([care]), new_clerk(), new_clerk(name: "dee"))
    (ann, bo, tab) = (qualified("ann"), qualified("bo"), cal.open_tab("/cases"))
    tab.click("Grant these (2)")
    dee.send(Server.decisions.decide(basis_of(ann), :granted, "From Dee"))
    ed = qualified("ed")
    wait(each(0s, 15s))
    expect listed(tab) == ["ann@example.com", "bo@example.com"]
    tab.click("Grant")
    report: List<Text> = [
      "1 waiver was granted. Passed over:",
      "ann (ann@example.com): dee had already decided ann's case.",
    ]
    expect reported(tab) == report
    expect has_one_grant(ann, "dee", "From Dee") and has_one_grant(bo, "cal", "")
    expect is_untouched(ed) and names(tab) == ["ed"]

    // It outlasts time, a look at her case, and another grant, which empties the pile.
    wait(10m)
    tab.click("ann")
    expect tab.address() == "/cases/{own_case(ann).student_id}"
    tab.back()
    tab.click("Grant these (1)")
    tab.click("Grant")
    expect reported(tab) == report and names(tab).is_empty()
    tab.click(css(".grant-report button", text: "Dismiss"))
    expect reported(tab).is_empty()
  })
}

test "a clerk who leaves before the reply comes is still told who was passed over" {
  play(() => {
    (bursar, cal, ann, bo) =
      (open_applications([care]), new_clerk(), qualified("ann"), qualified("bo"))
    tab = cal.open_tab("/people")
    tab.click("Cases")
    tab.click("Grant these (2)")
    finalize(bursar, bo, :granted)
    tab.set_network(:lost_reply(2))
    tab.click("Grant")
    tab.back()
    wait(1m)
    tab.click("Cases")
    expect has_one_grant(ann, "cal", "")
      and reported(tab) == [
        "1 waiver was granted. Passed over:",
        "bo (bo@example.com): The Bursar had already decided bo's case.",
      ]
  })
}

test "answers that change behind the confirmation aren't finalized until the next press" {
  play(() => {
    (_, cal, ann) = (open_applications([care]), new_clerk(), qualified("ann"))
    tab = cal.open_tab("/cases")
    tab.click("Grant these (1)")
    tab.type(note_field, "Well done")
    say(ann, "In care?", :no)
    wait(15s)
    say(ann, "In care?", :yes)
    wait(15s)
    expect tab.value(note_field) == "Well done"
    tab.click("Grant")
    expect own_case(ann).decision is none
      and reported(tab) == [
        "No waivers were granted. Passed over:",
        "ann (ann@example.com): ann has changed an answer since you looked. Check the case again.",
      ]

    wait(1s)
    tab.click("Grant these (1)")
    tab.click("Grant")
    expect own_case(ann).decision?.outcome == :granted
  })
}

test "a note of 2,001 characters is refused, and can be shortened" {
  play(() => {
    (_, cal, ann) = (open_applications([care]), new_clerk(), qualified("ann"))
    (tab, longest) = (cal.open_tab("/cases"), "🎓".repeat(2_000))
    tab.click("Grant these (1)")
    tab.type(note_field, "{longest}.")
    tab.click("Grant")
    expect tab.is_visible("Keep this to 2,000 characters.") and is_untouched(ann)
    tab.type(note_field, longest)
    tab.click("Grant")
    expect has_one_grant(ann, "cal", longest)
  })
}

test "a second press, or a call that's sent again, grants each student once" {
  play(() => {
    (_, cal, ann, bo) = (open_applications([care]), new_clerk(), qualified("ann"), qualified("bo"))
    (tab, since) = (cal.open_tab("/cases"), checkpoint())
    tab.click("Grant these (2)")
    tab.set_network(each(:lost_reply(1), :lost_reply(3), :repeat(5s), :late_request(8s)))
    tab.double_click("Grant")
    expect becomes_true(1m, () => tab.is_visible("2 waivers were granted."))
    wait(1m)
    expect has_one_grant(ann, "cal", "") and has_one_grant(bo, "cal", "")
    expect reported(tab).is_empty() and since.outgoing_calls("MAIL").size == 2
  })
}

test "it can't be cancelled while it's being sent, but can be once that has failed" {
  play(() => {
    (_, cal, ann) = (open_applications([care]), new_clerk(), qualified("ann"))
    tab = cal.open_tab("/cases")
    tab.click("Grant these (1)")
    tab.set_network(:lost_request(1_000))
    tab.click("Grant")
    tab.press("escape")
    expect tab.is_disabled("Cancel") and listed(tab) == ["ann@example.com"]

    wait(1m)
    tab.set_network(:ok)
    expect becomes_true(1m, () => tab.is_enabled("Cancel"))
    tab.press("escape")
    expect listed(tab).is_empty() and is_untouched(ann)
  })
}

test "on a phone, the time of refusal has room, and the button and its confirmation fit" {
  play(() => {
    (bursar, cal, bo) = (open_applications([care]), new_clerk(), qualified("bo"))
    check_as(cal, bo, "In care?", :no)
    bo.send(Server.history.write("I was in care until May."))
    ann = qualified("Ann".repeat(33), login: "ann".repeat(20))
    tab = cal.open_tab("/cases")
    tab.resize(390, 800)
    (reason, one_line) = (css(".detail", showing: "Every route"), css(".detail", text: "Care"))
    expect tab.has_text(reason, "Every route is closed. It can be refused from Mar 8, 2027")

    // With the gaps between them, three lines are less high than this, and four are higher.
    expect tab.bounding_box(reason).height < 4.0 * tab.bounding_box(one_line).height
    expect fits(tab, "Grant these (1)", 390)

    tab.click("Grant these (1)")
    expect fits(tab, css("dialog"), 390) and fits(tab, css(".listed"), 390)
    finalize(bursar, ann, :granted)
    tab.click("Grant")
    expect fits(tab, css(".grant-report"), 390)
  })
}
