// What has happened on a case, including the messages between the student and the office.
import calls { Seen }
import server/backend { Staff, Tx, User }
import server/private_rows { Private }
import ./access
import ./account
import ./cases
import ./line_ids
import ./notices
import ./state { Event, State }

pub type Happening = state.Happening
pub type Message = state.Message

pub data Line { key id: Text, at: Moment, author: Text, is_by_student: Bool, what: Happening }

// `next` is the cursor for the earlier lines. `unread` is the id of the student's last message, if
// it needs a reply. Reading it changes nothing.
pub data Lines { lines: List<Line>, next: Text?, unread: Text? }

const page_size = 25

// Gives the newest lines first. The first cursor is "".
export query lines(user: User, db: State, student_id: Text, cursor: Text) -> Lines {
  claim if succeeds {
    result.unread == db.saved_waiting_message(student_id)
      and every line in result.lines { is_as_saved(line, db, student_id) }
  }

  page = access.events(db, user, student_id, cursor, page_size)
  Lines {
    lines: page.items.map(((id, event)) => Line {
      id,
      at: event.at,
      author: account.name_of(db, event.author_id),
      is_by_student: event.author_id == student_id,
      what: event.what,
    }),
    next: page.next,
    unread: access.waiting_message(db, user, student_id),
  }
}

spec fn is_as_saved(line: Line, db: State, student_id: Str) -> Bool {
  db.saved_event(student_id, line.id) is some(event)
    and line.at == event.at
    and line.what == event.what
    and line.author == account.name_of(db, event.author_id)
    and line.is_by_student == (event.author_id == student_id)
}

// A student writes to the office about their own case.
export mutation write(user: User, edit db: State, edit tx: Tx, message: Message) {
  claim if succeeds { has_gained(db, old db, old tx.user_id, :wrote(message)) }
  claim if user.id == old tx.user_id
      and (old db).saved_case(user.id) is not none
      and (old db).editions.row(cases.edition_for(user.id, old db)) is not none {
    succeeds == not (old db).is_at_daily_limit(user.id, old tx.now)
  }

  student_id = copy tx.user_id
  _ = cases.existing_file(db, user, student_id)
  access.check_may_add_line(db, user, tx)
  id = record(edit db, edit tx, student_id, :wrote(message))
  db.set_waiting_message(student_id, id)
}

// `seen` is the id of the message that needed a reply when the clerk looked, if one did.
export mutation reply(
  staff: Staff,
  edit db: State,
  edit tx: Tx,
  student_id: Text,
  seen: Seen<Text?>,
  message: Message,
) {
  claim if succeeds { has_gained(db, old db, student_id, :wrote(message)) }
  claim if succeeds { clears_only(seen.value, db, old db, student_id) }

  access.check_is_not_own_case(tx, student_id)
  _ = cases.existing_file(db, User.of_staff(staff), student_id)
  access.clear_waiting_message(edit db, staff, student_id, seen)
  record(edit db, edit tx, student_id, :wrote(message))
}

// This is "No reply needed", which clears a message. It isn't called when one is read.
export mutation mark_read(staff: Staff, edit db: State, student_id: Text, seen: Seen<Text?>) {
  claim if succeeds { clears_only(seen.value, db, old db, student_id) }

  access.clear_waiting_message(edit db, staff, student_id, seen)
}

pub spec fn has_gained(db: State, before: State, student_id: Str, what: Happening) -> Bool {
  any id: Text {
    before.history.row((student_id, id)) is none and db.saved_event(student_id, id)?.what == what
  }
}

// Whether the case now needs no reply, and no message but `seen` has stopped needing one.
spec fn clears_only(seen: Text?, db: State, before: State, student_id: Str) -> Bool {
  db.saved_waiting_message(student_id) is none and every id: Text {
    db.saved_waiting_message(id) == before.saved_waiting_message(id)
      or (id == student_id and before.saved_waiting_message(id) == seen)
  }
}

// Returns the new line's id. The student is told of whatever they didn't do themselves.
pub fn record(edit db: State, edit tx: Tx, student_id: Str, what: Happening) -> ignorable Text {
  spec line = Event { at: old tx.now, author_id: old tx.user_id, what }
  claim if succeeds {
    db.history.differs_only_at(old db.history, (student_id, result))
      and (old db.history).row((student_id, result)) is none
      and identical(db.history.row((student_id, result)), some(Private(student_id, line)))
  }

  // An id from `tx.new_id()` would count the lines that the same change added to other cases.
  id = line_ids.line_id(db.history.count_under(student_id))
  event = Event { at: tx.now, author_id: tx.user_id, what }
  db.history.insert((student_id, id), Private(student_id, event))
  if student_id != tx.user_id { notices.add(edit tx, student_id) }
  id
}
