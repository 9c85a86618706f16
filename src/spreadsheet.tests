import server/private_rows { Private }
import server/saved_state
import server/scenarios { kill, move_clock, start, wait }
import ../share/scheme { Condition }
import ./decisions
import ./helpers {
  basis_of, care, draft_route, finalize, income, invited, joined, new_clerk, open_applications,
  own_case, publish_draft, qualified, say, sheet_rows, waiting_message_of,
}
import ./history
import ./main { play }
import ./state { Happening, Outcome }

test "the spreadsheet has each final decision, and only staff can get it" with scenarios {
  play(() => {
    (bursar, cal) = (open_applications(), new_clerk())
    (ann, bo, _waiting) = (qualified("ann"), joined("bo"), qualified("cy"))
    say(bo, "Enrolled?", :no)
    finalize(cal, ann, :granted)
    finalize(bursar, bo, :refused)

    expect cal.get("/decisions.csv").body
      .lines()[0]
      .ends_with("Student,Email,Decision,Date (UTC),Decided by,Edition,Earlier decisions")
    expect sheet_rows(cal) == [
      "ann,ann@example.com,granted,2027-03-01,cal,1,",
      "bo,bo@example.com,refused,2027-03-01,The Bursar,1,",
    ]
    expect ann.get("/decisions.csv").status() == 403
  })
}

test "a reopened case keeps its one row, with the decisions that were withdrawn" with scenarios {
  play(() => {
    (bursar, cal) = (open_applications([care]), new_clerk())
    (_never_decided, bo) = (qualified("ann"), qualified("bo"))
    finalize(cal, bo, :granted)
    expect sheet_rows(cal) == ["bo,bo@example.com,granted,2027-03-01,cal,1,"]
    wait(48h)
    bursar.send(Server.decisions.reopen(basis_of(bo), "A mistake"))
    expect sheet_rows(cal) == ["bo,bo@example.com,reopened,2027-03-03,The Bursar,,granted"]

    say(bo, "In care?", :no)
    wait(24h)
    finalize(cal, bo, :refused)
    expect sheet_rows(cal) == ["bo,bo@example.com,refused,2027-03-04,cal,1,granted"]

    for _ in 0..30 { bo.send(Server.history.write("Please look again.")) }
    wait(24h)
    bursar.send(Server.decisions.reopen(basis_of(bo), "An appeal"))
    expect sheet_rows(cal) == ["bo,bo@example.com,reopened,2027-03-05,The Bursar,,granted; refused"]
  })
}

test "the decisions keep their order when the server's clock is set back" with scenarios {
  play(() => {
    (bursar, cal, ann) = (open_applications([care, income]), new_clerk(), qualified("ann"))
    bea = invited("bea", :bursar)
    finalize(cal, ann, :granted)
    wait(1m)
    bursar.send(Server.decisions.reopen(basis_of(ann), "A mistake"))
    move_clock(0s - 5m)
    say(ann, "Enrolled?", :no)
    finalize(cal, ann, :refused)
    expect sheet_rows(cal) == ["ann,ann@example.com,refused,2027-03-01,cal,1,granted"]

    move_clock(0s - 5m)
    bea.send(Server.decisions.reopen(basis_of(ann), "An appeal"))
    expect sheet_rows(cal) == ["ann,ann@example.com,reopened,2027-03-01,bea,,granted; refused"]
  })
}

test "a row is the same whichever release saved each of its history's lines" {
  var db = state.sample_state(), tx = saved_state.fake_tx("bea", Moment.epoch())
  db.names.insert("bea", "Bea")
  lines: [Happening] = [
    :decided(:granted, ""), :reopened("A mistake"), :decided(:refused, ""), :reopened("An appeal"),
  ]
  for number, what in lines {
    id = if each(true, false) { tx.new_id() } else { line_ids.line_id(number) }
    event = Event { at: Moment.epoch() + 24h * number, author_id: "bea", what }
    db.history.insert(("bo", id), Private("bo", event))
  }

  expect row_for(db, backend.fake_user("bo"), "bo")?.join(",")
    == ",,reopened,1970-01-04,Bea,,granted; refused"
}

// Which release saved a line, and what its clock said.
data Stamp { is_first_release: Bool, day: u8 }

// A decision, some messages, and the reopening.
data Round { outcome: Outcome, decided: Stamp, messages: List<Stamp>, reopened: Stamp }
type Rounds = List<Round> where 2 <= it.size <= 6

test "a row has its decisions in the order that they were made, whatever the clock said" (
  rounds: Rounds,
) {
  var db = state.sample_state(), tx = saved_state.fake_tx("bea", Moment.epoch())
  var lines = List<(Stamp, Happening, Text)>()
  for number, round in rounds {
    db.names.insert("bursar {number}", "Bursar {number}")
    lines.push((round.decided, :decided(round.outcome, ""), "cal"))
    for stamp in round.messages { lines.push((stamp, :wrote("Hello"), "bo")) }
    lines.push((round.reopened, :reopened("An appeal"), "bursar {number}"))
  }

  db.set_reopening_count("bo", rounds.size)
  for number, (stamp, what, author_id) in lines {
    id = if stamp.is_first_release { tx.new_id() } else { line_ids.line_id(number) }
    event = Event { at: Moment.epoch() + 24h * stamp.day, author_id, what }
    db.history.insert(("bo", id), Private("bo", event))
  }

  last = rounds.size - 1
  day = time.date(Moment.epoch() + 24h * rounds[last].reopened.day)
  expect row_for(db, backend.fake_user("bo"), "bo")?.join(",")
    == ",,reopened,{day},Bursar {last},,{rounds.map(it => it.outcome.name).join("; ")}"
}

type OneOfTwo = Int where 0 <= it <= 1
type Between = nothing | messages | new_routes | crash

// Each day, an officer decides a student's case if it's open, and otherwise reopens it.
data Day { student: OneOfTwo, officer: OneOfTwo, outcome: Outcome, then: Between }
type Days = List<Day> where 6 <= it.size <= 12

// What a row should say. `standing` is its cells from the decision to the edition.
data Expected { standing: Text? = none, outcome: Outcome? = none, withdrawn: List<Text> = [] }

test "a case is in the spreadsheet from its first decision on, as it stands that day" (days: Days)
    with scenarios {
  play(() => {
    (bursar, bea) = (open_applications([care]), invited("bea", :bursar))
    officers = [(copy bursar, "The Bursar"), (bea, "bea")]
    students = [(qualified("bo"), "bo"), (qualified("ann"), "ann")]
    var expected = [Expected {}, Expected {}], edition = 1
    for number, day in days {
      ((student, _), (officer, by)) = (students[day.student], officers[day.officer])
      date = "2027-03-{(number + 1).zero_pad(2)}"
      edit row = expected[day.student]
      if row.outcome.take() is some(outcome) {
        officer.send(Server.decisions.reopen(basis_of(student), "An appeal"))
        row.standing = "reopened,{date},{by},"
        row.withdrawn.push(outcome.name)
      } else {
        say(student, "Enrolled?", if day.outcome is :granted { :yes } else { :no })
        finalize(officer, student, day.outcome)
        row.standing = "{day.outcome.name},{date},{by},{edition}"
        row.outcome = day.outcome
      }

      wait(24h)
      match day.then {
        :nothing => {}
        :messages => {
          for _ in 0..26 { student.send(Server.history.write("Hello")) }
          officer.send(
            Server.history.reply(own_case(student).student_id, waiting_message_of(student), "Hi")
          )
        }
        :new_routes => {
          edition += 1
          draft_route(bursar, "Route {edition}", [Condition { question: "Enrolled?" }])
          publish_draft(bursar)
        }
        :crash => {
          kill()
          start([])
        }
      }

      expect sheet_rows(bursar) == [0, 1].filter_map(at => {
        (name, earlier) = (students[at].1, expected[at].withdrawn.join("; "))
        some("{name},{name}@example.com,{try expected[at].standing},{earlier}")
      })
    }
  })
}
