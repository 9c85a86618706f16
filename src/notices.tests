import server/scenarios { checkpoint, last_as_reply, wait }
import ./helpers { finalize, new_clerk, open_applications, own_case, qualified, waiting_message_of }
import ./history
import ./main { play }

test "a student is mailed when the office acts, but not what it did" with scenarios {
  play(() => {
    (_, ann, cal) = (open_applications(), qualified("ann"), new_clerk())
    (id, since) = (own_case(ann).student_id, checkpoint())
    ann.send(Server.history.write("Hello"))
    cal.send(Server.history.reply(id, waiting_message_of(ann), "About your time in care"))
    finalize(cal, ann, :granted)
    wait(1m)

    mails = since.outgoing_calls("MAIL ann@example.com")
    expect mails.size == 2 and since.outgoing_calls("MAIL").size == 2
    expect last_as_reply(mails).body.lines() == [
      "There's news about your fee waiver. Sign in to read it:",
      "",
      "https://app.example/my-case",
    ]
  })
}
