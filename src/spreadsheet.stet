// Every case that has ever been decided, as a file for whoever adjusts the bills.
import csv
import time
import server/backend { Staff, User }
import server/http
import server/sheets
import ./access
import ./account
import ./cases
import ./line_ids { Place, Placer }
import ./state { database, Event, State }

const headings: List<Text> = [
  "Student", "Email", "Decision", "Date (UTC)", "Decided by", "Edition", "Earlier decisions",
]

pub fn download(staff: Staff, request: http.Request) -> http.Response {
  database.read(request, db => {
    var sheet =
      csv.Writer.for_people(',', [:words, :words, :words, :general, :words, :general, :words])
    sheet.write_row(headings)
    for student_id in cases.student_ids(db) {
      row = row_for(db, User.of_staff(staff), student_id) catch _ {
        panic("staff may see every case")
      }

      if row is some(cells) { sheet.write_row(cells) }
    }

    sheets.download("decisions.csv", sheet)
  })
}

// Gives a cell for each heading, or none if the case has never been decided.
fn row_for(db: State, user: User, student_id: Str) -> List<Text>? {
  claim if succeeds {
    (result is not none)
      == (db.decisions.row(student_id) is not none or db.saved_reopenings(student_id) > 0)
  }

  claim if succeeds and result is some(cells) {
    cells.get(2) == (db.saved_decision(student_id)?.outcome.name else "reopened")
  }

  file = cases.existing_file(db, user, student_id)
  if not file.was_ever_decided() { return none }

  // A reopening removes the decision, which is then only in the history.
  past = if file.reopenings > 0 { decisions_and_reopenings(db, user, student_id) } else { [] }

  outcomes =
    past.filter_map(it => if it.what is :decided(outcome, _) { some(outcome.name) } else { none })
  withdrawn = outcomes[..file.reopenings].join("; ")
  if file.decision is some(decision) {
    (outcome, day) = (decision.outcome.name, time.date(decision.at))
    return [file.name, file.email, outcome, "{day}", decision.clerk, "{file.edition}", withdrawn]
  }

  latest = past.last_where(it => it.what is :reopened(_)) else panic("each reopening has its line")
  (day, bursar) = (time.date(latest.at), account.name_of(db, latest.author_id))
  [file.name, file.email, "reopened", "{day}", bursar, "", withdrawn]
}

// In the order that they were made. A history may be too long to hold, so this keeps no other line.
fn decisions_and_reopenings(db: State, user: User, student_id: Str) -> List<Event> {
  var found = List<(Place, Event)>(), placer = Placer()
  access.each_event(db, user, student_id, (id, event) => {
    place = placer.place_next(id)
    if event.what is :decided(_, _) | :reopened(_) { found.push((place, event)) }
  })

  found.sorted_by(it => it.0).map(it => it.1)
}
