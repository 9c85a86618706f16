// The messages on a case, among the other things that have happened to it.
import widgets/relative_time { RelativeTime }
import ../../src/history { Happening, Line, Message }
import ./first_look { first_look }
import ./wording { answer_label, finding_label, verdict_label }

pub view HistoryPanel(student_id: Text, is_office: Bool) {
  live newest = Server.history.lines(student_id, "")

  <section class="history">
    <h2>"Messages and history"</h2>
    if not is_office {
      <MessageForm
        label="Write to the bursar's office"
        on.send={await Server.history.write(value)}
      />
    } else if @newest is some(page) {
      <ReplyForm student_id={student_id} waiting_id={page.unread}/>
    }
    <ol><LinesFrom student_id={student_id} cursor=""/></ol>
  </section>
}

// Puts the office's last word at the top of a student's screen, until something else happens. A
// decision has a banner of its own.
pub view LatestNews(student_id: Text) {
  live newest = Server.history.lines(student_id, "")

  if @newest?.lines.first() is some(line)
      and not line.is_by_student
      and line.what is not :decided(_, _) {
    <div class="alert warning news">
      <p><b>{line.author}</b>" {summary(line.what)}"</p>
      if written_with(line.what) is some(text) { <p class="written">{text}</p> }
    </div>
  }
}

// `waiting_id` is the id of the message that needs a reply, if one does.
view ReplyForm(student_id: Text, waiting_id: Text?) {
  live look = first_look(waiting_id)

  fn reply(message: Message) {
    await @look.send(seen => await Server.history.reply(student_id, seen, message))
  }

  fn clear() {
    await @look.send(seen => await Server.history.mark_read(student_id, seen))
  }

  <MessageForm label="Write to the student" on.send={await reply(value)}>
    if waiting_id is not none {
      <button type="button" class="ghost" on.click={await clear()}>"No reply needed"</button>
    }
  </MessageForm>
}

view MessageForm(label: Str, children: view(), on.send: Message) {
  fn send(message: Message) { await on.send(message) }

  <form
    on.submit={
      await send(form)
      form.reset()
    }
  >
    <label>{label} <textarea name="message" rows="2" required></textarea></label>
    <div class="row"><button>"Send"</button>children()</div>
  </form>
}

// One page of lines, and then the earlier pages if they're asked for.
view LinesFrom(student_id: Text, cursor: Text) {
  live page = Server.history.lines(student_id, cursor)
  var shows_earlier = false

  if @page is some(page) {
    for line in page.lines { <HistoryLine line={line}/> }
    if page.next is some(next) {
      if @shows_earlier {
        <LinesFrom student_id={student_id} cursor={next}/>
      } else {
        <li><button class="link" on.click={@shows_earlier = true}>"Show earlier"</button></li>
      }
    }
  }
}

view HistoryLine(line: Line) {
  <li class.from-office={not line.is_by_student}>
    <p>
      <span><b>{line.author}</b>" {summary(line.what)}"</span>
      <RelativeTime at={line.at} is_past={true}/>
    </p>
    if written_with(line.what) is some(text) { <p class="written">{text}</p> }
  </li>
}

fn summary(what: Happening) -> Text {
  match what {
    :wrote(_) => "wrote"
    :changed_answer(question, was, now) =>
      "changed “{question}” from {answer_label(was)} to {answer_label(now)}"
    :decided(outcome, _) => "{outcome.name} the waiver"
    :reopened(_) => "reopened the case"
    :changed_routes(was, now) => "applied new routes, which changed the result from “{verdict_label(was)}” to “{verdict_label(now)}”"
    :checked(question, none, now, _) => "checked “{question}”: {finding_label(now)}"
    :checked(question, some(was), now, _) =>
      "replaced the check of “{question}”: {finding_label(now)}, in place of {finding_label(was)}"
    :withdrew_check(question, _) => "withdrew the check of “{question}”"
  }
}

fn written_with(what: Happening) -> Text? {
  match what {
    :wrote(text) | :reopened(text) | :withdrew_check(_, text) => text
    :decided(_, note) => if note.is_blank() { none } else { note }
    :checked(_, _, _, source) => "Source: {source}"
    :changed_answer(_, _, _) | :changed_routes(_, _) => none
  }
}
