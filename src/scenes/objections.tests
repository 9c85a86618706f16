import test_tabs { css }
import time
import server/scenarios { TestClient, becomes_true, move_clock, wait }
import ../helpers {
  care, check_as, finalize, income, joined, new_clerk, open_applications, open_case, own_case,
  qualified, say, waiting_message_of,
}
import ../history
import ../main { play }

with scenarios, test_tabs

// As in "08T10:00", for 10:00 on 8 March.
fn wait_until(day_and_time: Str) {
  moment = time.parse("2027-03-{day_and_time}:00Z") else panic("that isn't a time")
  wait(moment - Clock.now())
}

// They say that they were in care, but at 10:00 on 1 March the office finds that they weren't.
fn overruled(name: Str, clerk: TestClient) -> TestClient {
  student = qualified(name)
  wait_until("01T10:00")
  check_as(clerk, student, "In care?", :no)
  say(student, "Low income?", :no)
  student
}

// The time that's given by the case's row, by its screen and by the student's screen.
fn times_given(clerk: TestClient, student: TestClient) -> List<Text> {
  var times = List<Text>()
  for tab in [clerk.open_tab("/cases"), open_case(clerk, student), student.open_tab("/")] {
    for text in tab.texts(css(".detail, .objection")) {
      if text.cut_text("can be refused from ").1 is some(rest) { times.push(rest) }
    }

    tab.close()
  }

  times
}

const too_early = "It was too early to refuse it, as bo had time left to object."

test "both sides are told when a case can be refused, and it can't be a minute earlier" {
  play(() => {
    (_, cal) = (open_applications([care, income]), new_clerk())
    bo = overruled("bo", cal)
    expect times_given(cal, bo) == List.filled(3, Text("Mar 8, 2027, 10:00:00 AM."))

    wait_until("08T09:59")
    (list, office, home) = (cal.open_tab("/cases"), open_case(cal, bo), bo.open_tab("/"))
    expect list.is_visible("Ready to decide (1)") and home.is_visible("You don't qualify")
    expect office.is_disabled("Refuse the waiver")
    expect finalize(cal, bo, :refused) fails e and e.message == too_early

    wait_until("08T10:00")
    wait(1s)
    for tab in [copy list, copy office, copy home] {
      expect not tab.screen().contains("refused from")
    }

    office.click("Refuse the waiver")
    office.click("Refuse")
    expect own_case(bo).decision?.outcome == :refused
  })
}

test "there's no wait while the student's own answer agrees with the check" {
  play(() => {
    (_, cal) = (open_applications([care, income]), new_clerk())
    bo = overruled("bo", cal)
    wait_until("02T10:00")
    say(bo, "In care?", :no)
    expect times_given(cal, bo).is_empty()
    if each(true, false) { return finalize(cal, bo, :refused) }

    say(bo, "In care?", :not_sure)
    expect times_given(cal, bo) == List.filled(3, Text("Mar 8, 2027, 10:00:00 AM."))
    expect finalize(cal, bo, :refused) fails e and e.message == too_early
  })
}

test "an objection holds up the refusal, and another check doesn't count as a reply" {
  play(() => {
    (_, cal) = (open_applications([care, income]), new_clerk())
    bo = overruled("bo", cal)
    wait_until("07T10:00")
    bo.send(Server.history.write("I was in care until May."))
    check_as(cal, bo, "Enrolled?", :yes)
    wait_until("08T10:01")
    expect finalize(cal, bo, :refused) fails e and e.code == "needs_reply"
    cal.send(
      Server.history.reply(own_case(bo).student_id, waiting_message_of(bo), "That was too short.")
    )
    finalize(cal, bo, :refused)
  })
}

test "a second check doesn't put the time back, and a replacement starts its own time again" {
  play(() => {
    (_, cal) = (open_applications([care, income]), new_clerk())
    cy = overruled("cy", cal)
    wait_until("04T15:30")
    check_as(cal, cy, "Enrolled?", :no)
    expect times_given(cal, cy) == List.filled(3, Text("Mar 8, 2027, 10:00:00 AM."))

    wait_until("05T12:00")
    check_as(cal, cy, "In care?", :no, source: "Council letter")
    expect times_given(cal, cy) == List.filled(3, Text("Mar 11, 2027, 3:30:00 PM."))
    wait_until("11T15:29")
    expect finalize(cal, cy, :refused) fails e and e.message.contains("too early")
    wait_until("11T15:31")
    finalize(cal, cy, :refused)
  })
}

test "a grant doesn't wait for objections" {
  play(() => {
    (_, cal, di) = (open_applications([care, income]), new_clerk(), joined("di"))
    say(di, "Enrolled?", :no)
    check_as(cal, di, "Enrolled?", :yes)
    say(di, "In care?", :yes)
    expect times_given(cal, di).is_empty()
    finalize(cal, di, :granted)
  })
}

test "an open screen follows a new check, and goes by the server's clock" {
  play(() => {
    (_, cal, bo) = (open_applications([care, income]), new_clerk(), qualified("bo"))
    office = open_case(cal, bo)
    check_as(cal, bo, "Enrolled?", :no)
    expect becomes_true(15s, () => office.count(css(".objection")) == 1)
    move_clock(168h)
    expect becomes_true(2m, () => not office.is_disabled("Refuse the waiver"))
  })
}
