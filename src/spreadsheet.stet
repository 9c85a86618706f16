// The final decisions as a file, for whoever adjusts the bills.
import csv
import time
import server/backend { Staff, User }
import server/http
import server/sheets
import ./cases
import ./state { database }

pub fn download(staff: Staff, request: http.Request) -> http.Response {
  database.read(request, db => {
    var sheet = csv.Writer.for_people(',', [:words, :words, :words, :general, :words, :general])
    sheet.write_row(["Student", "Email", "Decision", "Date (UTC)", "Decided by", "Edition"])
    for student_id in cases.student_ids(db) {
      file = cases.existing_file(db, User.of_staff(staff), student_id) catch _ {
        panic("staff may see every case")
      }

      decision = file.decision else continue
      day = time.date(decision.at)
      sheet.write_row([
        file.name,
        file.email,
        decision.outcome.name,
        "{day}",
        decision.clerk,
        "{file.edition}",
      ])
    }

    sheets.download("decisions.csv", sheet)
  })
}
