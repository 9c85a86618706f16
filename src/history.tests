import server/saved_state
import server/scenarios { kill, start, wait }
import ./decisions
import ./helpers {
  basis_of, edit_condition, finalize, new_clerk, open_applications, own_case, publish_draft,
  qualified, say, waiting_message_of,
}
import ./main { play }
import ./state

test "a line's id doesn't count the other students whose results changed" with scenarios {
  play(() => {
    (bursar, students) = (open_applications(), [qualified("ann"), qualified("bo")])
    edit_condition(bursar, "Enrolled?", it => { it.question = "Full time?" })
    publish_draft(bursar)
    for student in students {
      page = student.send(Server.history.lines(own_case(student).student_id, ""))
      expect page.lines.map(it => it.id) == ["line-000000000000"]
    }
  })
}

test "a reopening that brings in new routes says that they changed the result" with scenarios {
  play(() => {
    (bursar, ann) = (open_applications(), qualified("ann"))
    finalize(bursar, ann, :granted)
    edit_condition(bursar, "Enrolled?", it => { it.question = "Full time?" })
    publish_draft(bursar)
    bursar.send(Server.decisions.reopen(basis_of(ann), "To mend the note"))
    page = ann.send(Server.history.lines(own_case(ann).student_id, ""))
    expect page.lines.map(it => it.what) == [
      :reopened("To mend the note"),
      :changed_routes(:qualifies, :undecided),
      :decided(:granted, ""),
    ]
  })
}

test "new lines come after first-release lines" {
  var db = state.empty_state(), tx = saved_state.fake_tx("ann", Clock.now())
  first = Event { at: tx.now, author_id: "ann", what: :wrote("0") }
  db.history.insert(("ann", tx.new_id()), Private("ann", first))
  for number in 1..=11 { record(edit db, edit tx, "ann", :wrote("{number}")) }

  page = lines(backend.fake_user("ann"), db, "ann", "")
  expect page.lines.map(it => it.what).reversed() == List.filled_by(12, i => Happening.wrote("{i}"))
}

test "one student can't keep adding to the disk" with scenarios {
  play(() => {
    (bursar, ann, bo) = (open_applications(), qualified("ann"), qualified("bo"))
    statuses = List.filled_by(300, _ => ann.post_call(Server.history.write("Hello")).status())
    expect statuses == List.filled(200, 200) + List.filled(100, 400)
    expect say(ann, "In care?", :no) fails e and e.message.contains("Try again tomorrow.")

    // It holds up nobody else, and a restart doesn't reset it.
    bo.send(Server.history.write("Hello"))
    bursar.send(
      Server.history.reply(own_case(ann).student_id, waiting_message_of(ann), "Please stop.")
    )
    kill()
    start([])
    wait(23h)
    expect ann.send(Server.history.write("Hello")) fails e and e.message.contains("for one day")
    wait(1h)
    say(ann, "In care?", :no)
  })
}

test "a clerk's messages don't use up a student's daily limit" with scenarios {
  play(() => {
    (_, ann, cal) = (open_applications(), qualified("ann"), new_clerk())
    id = own_case(ann).student_id
    say(ann, "Enrolled?", :no)
    for _ in 0..200 { cal.send(Server.history.reply(id, Seen.of(none), "Hello")) }

    ann.send(Server.history.write("Wait, that answer's wrong"))
    say(ann, "Enrolled?", :yes)
  })
}

// That's each answer to a long questionnaire changed three times, and a long conversation.
test "the busiest real student is never held up" with scenarios {
  play(() => {
    (bursar, ann) = (open_applications(), qualified("ann"))
    id = own_case(ann).student_id
    for _ in 0..2 {
      for turn in 0..120 {
        say(ann, "In care?", if turn % 2 == 0 { :not_sure } else { :yes })
      }

      for _ in 0..30 {
        ann.send(Server.history.write("Does this count?"))
        bursar.send(Server.history.reply(id, waiting_message_of(ann), "Tell me more."))
      }

      wait(24h)
    }
  })
}
