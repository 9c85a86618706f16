// What has happened on a case, including the messages between the student and the office.
import calls { Seen }
import server/backend { Staff, Tx, User }
import server/private_rows { Private }
import ./access
import ./account
import ./cases
import ./notices
import ./state { Event, State }

pub type Happening = state.Happening
pub type Message = state.Message

pub data Line { key id: Text, at: Moment, author: Text, is_by_student: Bool, what: Happening }

// `next` is the cursor for the earlier lines. `unread` is the id of the student's last message, if
// the office hasn't dealt with it.
pub data Lines { lines: List<Line>, next: Text?, unread: Text? }

const page_size = 25

// Gives the newest lines first. The first cursor is "".
export query lines(user: User, db: State, student_id: Text, cursor: Text) -> Lines {
  claim if succeeds {
    result.unread == db.saved_unread(student_id)
      and every line in result.lines { is_as_saved(line, db, student_id) }
  }

  page = access.events(db, user, student_id, cursor, page_size)
  Lines {
    lines: page.items.map(((id, event)) => Line {
      id,
      at: event.at,
      author: account.name_of(db, event.author_id),
      is_by_student: event.author_id == student_id,
      what: event.what,
    }),
    next: page.next,
    unread: access.unread(db, user, student_id),
  }
}

spec fn is_as_saved(line: Line, db: State, student_id: Str) -> Bool {
  db.saved_event(student_id, line.id) is some(event)
    and line.at == event.at
    and line.what == event.what
    and line.author == account.name_of(db, event.author_id)
    and line.is_by_student == (event.author_id == student_id)
}

export mutation write(user: User, edit db: State, edit tx: Tx, student_id: Text, message: Message) {
  claim if succeeds {
    any id: Text {
      (old db).history.row((student_id, id)) is none
        and db.saved_event(student_id, id)?.what == :wrote(message)
    }
  }

  access.check_may_write(tx, student_id)
  _ = cases.existing_file(db, user, student_id)
  id = record(edit db, edit tx, student_id, :wrote(message))
  db.set_unread_message(student_id, if student_id == tx.user_id { id } else { none })
}

// For a message that needs no reply. `seen` is its id, so that a later one isn't cleared unread.
export mutation mark_read(staff: Staff, edit db: State, student_id: Text, seen: Seen<Text>) {
  newest = access.unread(db, User.of_staff(staff), student_id) else return
  seen.check_unchanged(newest, message: "They've written again since you looked.")
  db.set_unread_message(student_id, none)
}

// Returns the new line's id. The student is told of whatever they didn't do themselves.
pub fn record(edit db: State, edit tx: Tx, student_id: Str, what: Happening) -> ignorable Text {
  spec line = Event { at: old tx.now, author_id: old tx.user_id, what }
  claim if succeeds {
    db.history.differs_only_at(old db.history, (student_id, result))
      and (old db.history).row((student_id, result)) is none
      and identical(db.history.row((student_id, result)), some(Private(student_id, line)))
  }

  // Students see this id, and one from `tx.new_id()` would count the lines that the same change
  // added to other cases. Earlier releases saved such ids, which are hex, so these sort after them.
  id = "line-{db.history.count_under(student_id).zero_pad(12)}"
  event = Event { at: tx.now, author_id: tx.user_id, what }
  db.history.insert((student_id, id), Private(student_id, event))
  if student_id != tx.user_id { notices.add(edit tx, student_id) }
  id
}
