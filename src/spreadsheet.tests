import server/scenarios { TestClient, wait }
import ./account { joined }
import ./cases { say }
import ./decisions { basis_of, finalize, new_clerk, qualified, yes_to_both }
import ./main { play }
import ./publishing { open_applications, open_one_route }
import ./history

// The lines below the heading.
pub fn sheet_rows(staff: TestClient) -> List<Text> {
  staff.get("/decisions.csv").body.replace("\"", "").lines()[1..].map(it => Text(it))
}

test "the spreadsheet has each final decision, and only staff can get it" with scenarios {
  play(() => {
    (bursar, cal) = (open_applications(), new_clerk())
    (ann, bo, _waiting) = (qualified("ann"), joined("bo"), qualified("cy"))
    say(bo, "Enrolled?", :no)
    finalize(cal, ann, :granted)
    finalize(bursar, bo, :refused)

    expect sheet_rows(cal) == [
      "ann,ann@example.com,granted,2027-03-01,cal,1",
      "bo,bo@example.com,refused,2027-03-01,The Bursar,1",
    ]
    expect ann.get("/decisions.csv").status() == 403
  })
}

test "a reopened case keeps its one row, with the decisions that were withdrawn" with scenarios {
  play(() => {
    (bursar, cal) = (open_one_route(), new_clerk())
    (_never_decided, bo) = (yes_to_both("ann"), yes_to_both("bo"))
    finalize(cal, bo, :granted)
    wait(48h)
    bursar.send(Server.decisions.reopen(basis_of(bo), "A mistake"))
    expect sheet_rows(cal) == ["bo,bo@example.com,reopened,2027-03-03,The Bursar,,granted"]

    say(bo, "B?", :no)
    wait(24h)
    finalize(cal, bo, :refused)
    expect sheet_rows(cal) == ["bo,bo@example.com,refused,2027-03-04,cal,1,granted"]

    for _ in 0..30 { bo.send(Server.history.write("Please look again.")) }
    wait(24h)
    bursar.send(Server.decisions.reopen(basis_of(bo), "An appeal"))
    expect sheet_rows(cal) == ["bo,bo@example.com,reopened,2027-03-05,The Bursar,,granted; refused"]
  })
}
