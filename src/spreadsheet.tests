import server/scenarios
import ./account { joined }
import ./cases { say }
import ./decisions { finalize, new_clerk, qualified }
import ./main { play }
import ./publishing { open_applications }

test "the spreadsheet has each final decision, and only staff can get it" with scenarios {
  play(() => {
    (bursar, cal) = (open_applications(), new_clerk())
    (ann, bo, _waiting) = (qualified("ann"), joined("bo"), qualified("cy"))
    say(bo, "Enrolled?", :no)
    finalize(cal, ann, :granted)
    finalize(bursar, bo, :refused)

    lines = cal.get("/decisions.csv").body.replace("\"", "").lines().map(it => Text(it))
    expect lines[1..] == [
      "ann,ann@example.com,granted,2027-03-01,cal,1",
      "bo,bo@example.com,refused,2027-03-01,The Bursar,1",
    ]
    expect ann.get("/decisions.csv").status() == 403
  })
}
