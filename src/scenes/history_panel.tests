import calls { Seen }
import test_tabs { BrowserTab, css }
import server/scenarios { becomes_true, wait }
import ../helpers {
  finalize, history_on, joined, new_clerk, open_applications, open_case, own_case, qualified, say,
  waiting_message_of,
}
import ../history
import ../main { play }

with scenarios, test_tabs

test "a student asks for help, a clerk replies, and both see all that has happened" {
  play(() => {
    (_, ann, cal) = (open_applications(), joined("ann"), new_clerk())
    say(ann, "Enrolled?", :not_sure)
    home = ann.open_tab("/")
    home.type("Write to the bursar's office", "Does part time count?")
    home.click("Send")

    office = cal.open_tab("/")
    office.click("Needs a reply (1)")
    office.click("ann")
    expect office.is_visible("There's a message below that needs a reply.")
    office.type("Write to the student", "Not this year.")
    office.click("Send")
    expect becomes_true(15s, () => home.texts(css(".news p")) == ["cal wrote", "Not this year."])
    say(ann, "Enrolled?", :no)
    finalize(cal, ann, :refused)

    expected: List<Text> = [
      "cal refused the waiver",
      "ann changed “Enrolled?” from Not sure to No",
      "cal wrote",
      "Not this year.",
      "ann wrote",
      "Does part time count?",
    ]
    expect becomes_true(15s, () => history_on(home) == expected and history_on(office) == expected)
    office.click("All cases")
    expect office.is_visible("Needs a reply (0)")
  })
}

test "a message can be cleared with no reply, but not one that came after the clerk looked" {
  play(() => {
    (_, ann, cal) = (open_applications(), qualified("ann"), new_clerk())
    id = own_case(ann).student_id
    ann.send(Server.history.write("Thanks!"))
    seen = waiting_message_of(ann)
    ann.send(Server.history.write("Wait, one answer is wrong."))
    expect cal.send(Server.history.mark_read(id, seen)) fails e
      and e.message.contains("written again")
    expect ann.send(Server.history.mark_read(id, seen)) fails e and e.kind is :forbidden

    open_case(cal, ann).click("No reply needed")
    expect cal.open_tab("/").is_visible("Needs a reply (0)")
  })
}

test "a reply doesn't clear a message that came after the clerk looked" {
  play(() => {
    (_, ann, cal) = (open_applications(), qualified("ann"), new_clerk())
    ann.send(Server.history.write("Thanks!"))
    office = open_case(cal, ann)
    office.type("Write to the student", "You're welcome.")
    office.set_network(:late_request(2s))
    office.click("Send")
    ann.send(Server.history.write("Wait, one answer is wrong."))
    wait(15s)
    expect cal.open_tab("/").is_visible("Needs a reply (1)")
  })
}

type Handling = reply | clear

fn deal_with_message(handling: Handling, office: BrowserTab) {
  if handling is :reply { office.type("Write to the student", "You're welcome.") }
  office.click(if handling is :reply { "Send" } else { "No reply needed" })
}

// When a student's message arrives, on a screen that the clerk has already read.
type Arrival = just_before | while_reading | during_a_decision | during_a_reopening

test "however a new message reaches the clerk's screen, they're told of it before it's cleared" {
  (handling, arrival) = (each(Handling.all), each(Arrival.all))
  play(() => {
    (bursar, ann, cal) = (open_applications(), qualified("ann"), new_clerk())
    id = own_case(ann).student_id
    if arrival is :during_a_reopening { finalize(cal, ann, :granted) }

    // A decision can't be begun while a message is waiting.
    if arrival is not :during_a_decision and (handling is :clear or each(true, false)) {
      ann.send(Server.history.write("Thanks!"))
    }

    office = open_case(if arrival is :during_a_reopening { bursar } else { cal }, ann)
    if arrival is :during_a_decision {
      office.set_network(:late_request(2s))
      office.click("Grant the waiver")
      office.click("Grant")
    } else if arrival is :during_a_reopening {
      office.click("Reopen this case")
      office.type("Why are you reopening it?", "A mistake")
      office.set_network(:late_request(2s))
      office.click("Reopen")
    }

    ann.send(Server.history.write("Wait, one answer is wrong."))
    office.set_network(:ok)
    if arrival is not :just_before { wait(15s) }
    deal_with_message(handling, office)
    expect cal.send(Server.history.lines(id, "")).unread is not none
    expect office.screen().contains("They've written again since you looked.")
    if handling is :reply {
      expect office.value("Write to the student") == "You're welcome."
    }

    wait(1s)
    deal_with_message(handling, office)
    expect cal.send(Server.history.lines(id, "")).unread is none
  })
}

test "a long history comes a page at a time" {
  play(() => {
    (_, ann) = (open_applications(), qualified("ann"))
    for number in 1..=27 { ann.send(Server.history.write("{number}")) }

    tab = ann.open_tab("/")
    expect tab.count(css(".history .written")) == 25
    tab.click("Show earlier")
    expect tab.texts(css(".history .written"))[23..] == ["4", "3", "2", "1"]
  })
}

test "another student can't read a case's history, or write in it" {
  play(() => {
    (_, id, bo) = (open_applications(), own_case(qualified("ann")).student_id, qualified("bo"))
    expect bo.send(Server.history.lines(id, "")) fails e and e.kind is :not_found
    expect bo.send(Server.history.reply(id, Seen.of(none), "Hello")) fails e
      and e.kind is :forbidden
  })
}
