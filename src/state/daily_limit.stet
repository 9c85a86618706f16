// How many lines a student may add to their history in a day.
part of state

// Anyone can join, and a history is kept for good, so without a limit one account could fill the
// disk. This is far more than a person needs.
pub const lines_a_day = 200

// Whether the reader's student has added fewer than that in the last 24 hours. The office's lines
// don't count, or a clerk could silence a student by writing to them. The count goes back by
// number, so it stops at a first-release line.
pub fn State.has_room_for_line(self, reader: Reader, now: Moment) -> Bool {
  claim result == not @is_at_daily_limit(reader.owner, now)
  claim @history.count_in(:under(reader.owner)) <= Int.max_value()

  count = @history.count_under(reader.owner)
  var unseen = count, sent = 0
  while unseen > 0 and sent < lines_a_day {
    invariant 0 <= sent <= lines_a_day
    invariant @sent_lately(reader.owner, now, count)
      == sent + @sent_lately(reader.owner, now, unseen)

    unseen -= 1
    stored = @history.get((reader.owner, line_id(unseen))) else return true
    event = stored.read(reader) else panic("a row is kept under its owner's id")
    if event.at + 24h <= now { return true }
    if event.author_id == reader.owner { sent += 1 }
  }

  sent < lines_a_day
}

// ## For claims

// Only what the student has sent counts, so nobody else can bring them to the limit.
pub spec fn State.is_at_daily_limit(self, student_id: Str, now: Moment) -> Bool {
  @sent_lately(student_id, now, @history.count_in(:under(student_id))) >= lines_a_day
}

// How many of a history's first `count` lines are by its student, back to one that's a day old.
pub spec fn State.sent_lately(self, student_id: Str, now: Moment, count: Int) -> Int {
  claim result >= 0

  if count <= 0 { return 0 }
  event = @saved_event(student_id, line_id(count - 1)) else return 0
  if event.at + 24h <= now { return 0 }
  @sent_lately(student_id, now, count - 1) + if event.author_id == student_id { 1 } else { 0 }
}
