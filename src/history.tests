import server/saved_state
import server/scenarios { TestClient }
import ./cases { own_case, reword }
import ./decisions { basis_of, finalize, qualified }
import ./main { play }
import ./publishing { open_applications, publish_draft }
import ./state

pub fn unread_of(student: TestClient) -> Seen<Text?> {
  Seen.of(student.send(Server.history.lines(own_case(student).student_id, "")).unread)
}

test "a line's id doesn't count the other students whose results changed" with scenarios {
  play(() => {
    (bursar, students) = (open_applications(), [qualified("ann"), qualified("bo")])
    reword(bursar, "Enrolled?", "Full time?")
    publish_draft(bursar)
    for student in students {
      page = student.send(Server.history.lines(own_case(student).student_id, ""))
      expect page.lines.map(it => it.id) == ["line-000000000000"]
    }
  })
}

test "a reopening that brings in new routes says that they changed the result" with scenarios {
  play(() => {
    (bursar, ann) = (open_applications(), qualified("ann"))
    finalize(bursar, ann, :granted)
    reword(bursar, "Enrolled?", "Full time?")
    publish_draft(bursar)
    bursar.send(Server.decisions.reopen(basis_of(ann), "To mend the note"))
    page = ann.send(Server.history.lines(own_case(ann).student_id, ""))
    expect page.lines.map(it => it.what) == [
      :reopened("To mend the note"),
      :changed_routes(:qualifies, :undecided),
      :decided(:granted, ""),
    ]
  })
}

test "new lines come after those that an earlier release saved" {
  var db = state.empty_state(), tx = saved_state.fake_tx("ann", Clock.now())
  first = Event { at: tx.now, author_id: "ann", what: :wrote("0") }
  db.history.insert(("ann", tx.new_id()), Private("ann", first))
  for number in 1..=11 { record(edit db, edit tx, "ann", :wrote("{number}")) }

  page = lines(backend.fake_user("ann"), db, "ann", "")
  expect page.lines.map(it => it.what).reversed() == List.filled_by(12, i => Happening.wrote("{i}"))
}

test "one student can't keep adding to the disk" with scenarios {
  play(() => {
    (_, ann) = (open_applications(), qualified("ann"))
    statuses = List.filled_by(300, _ => ann.post_call(Server.history.write("Hello")).status())
    expect statuses.first() == 200 and statuses.last() == 400
  })
}
