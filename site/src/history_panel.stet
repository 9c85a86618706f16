// The messages on a case, among the other things that have happened to it.
import calls
import widgets/relative_time { RelativeTime }
import ../../src/history { Happening, Line }
import ./wording { answer_label, verdict_label }

pub view HistoryPanel(student_id: Text, is_office: Bool) {
  live newest = Server.history.lines(student_id, "")

  <section class="history">
    <h2>"Messages and history"</h2>
    <form
      on.submit={
        await Server.history.write(student_id, form)
        form.reset()
      }
    >
      <label>
        if is_office { "Write to the student" } else { "Write to the bursar's office" }
        <textarea name="message" rows="2" required></textarea>
      </label>
      <div class="row">
        <button>"Send"</button>
        if is_office and @newest?.unread is some(id) {
          <MarkRead student_id={student_id} message_id={id}/>
        }
      </div>
    </form>
    <ol><LinesFrom student_id={student_id} cursor=""/></ol>
  </section>
}

// Puts the office's last word at the top of a student's screen, until something else happens. A
// decision has a banner of its own.
pub view LatestNews(student_id: Text) {
  live newest = Server.history.lines(student_id, "")

  if @newest?.lines.first() is some(line)
      and not line.is_by_student
      and line.what is not :decided(_, _) {
    <div class="alert warning news">
      <p><b>{line.author}</b>" {summary(line.what)}"</p>
      if line.what is :wrote(text) | :reopened(text) { <p class="written">{text}</p> }
    </div>
  }
}

view MarkRead(student_id: Text, message_id: Text) {
  live decision = calls.deciding_on(message_id)

  <button
    type="button"
    class="ghost"
    on.click={await Server.history.mark_read(student_id, @decision.seen)}
  >
    "No reply needed"
  </button>
}

// One page of lines, and then the earlier pages if they're asked for.
view LinesFrom(student_id: Text, cursor: Text) {
  live page = Server.history.lines(student_id, cursor)
  var shows_earlier = false

  if @page is some(page) {
    for line in page.lines { <HistoryLine line={line}/> }
    if page.next is some(next) {
      if @shows_earlier {
        <LinesFrom student_id={student_id} cursor={next}/>
      } else {
        <li><button class="link" on.click={@shows_earlier = true}>"Show earlier"</button></li>
      }
    }
  }
}

view HistoryLine(line: Line) {
  <li class.from-office={not line.is_by_student}>
    <p>
      <span><b>{line.author}</b>" {summary(line.what)}"</span>
      <RelativeTime at={line.at} is_past={true}/>
    </p>
    if line.what is :wrote(text) | :reopened(text) { <p class="written">{text}</p> }
    if line.what is :decided(_, note) and not note.is_blank() { <p class="written">{note}</p> }
  </li>
}

fn summary(what: Happening) -> Text {
  match what {
    :wrote(_) => "wrote"
    :changed_answer(question, was, now) =>
      "changed “{question}” from {answer_label(was)} to {answer_label(now)}"
    :decided(outcome, _) => "{outcome.name} the waiver"
    :reopened(_) => "reopened the case"
    :changed_routes(was, now) => "published new routes, which changed the result from “{verdict_label(was)}” to “{verdict_label(now)}”"
  }
}
