// The words that claims use for what's saved, including what's inside a student's private rows.
// None of this runs.
part of state

pub spec fn State.saved_case(self, student_id: Str) -> Case? {
  @cases.row(student_id)?.read(private_rows.read_as(student_id))
}

pub spec fn State.saved_answers(self, student_id: Str) -> Answers {
  @saved_case(student_id)?.answers else Answers()
}

pub spec fn State.saved_presses(self, student_id: Str) -> Presses {
  @presses.row(student_id)?.read(private_rows.read_as(student_id)) else Presses {}
}

pub spec fn State.saved_checks(self, student_id: Str) -> CaseChecks {
  @checks.row(student_id)?.read(private_rows.read_as(student_id)) else CaseChecks {}
}

pub spec fn State.saved_facts(self, student_id: Str) -> Answers {
  facts_from(@saved_answers(student_id), @saved_checks(student_id).checks)
}

pub spec fn State.newest_routes(self) -> Routes? { @editions.row(@current_edition())?.routes }

pub spec fn State.saved_decision(self, student_id: Str) -> Decision? {
  @decisions.row(student_id)?.read(private_rows.read_as(student_id))
}

pub spec fn State.saved_reopenings(self, student_id: Str) -> Int {
  @reopenings.row(student_id) else 0
}

pub spec fn State.saved_waiting_message(self, student_id: Str) -> Text? { @unread.row(student_id) }

pub spec fn State.saved_event(self, student_id: Str, line_id: Str) -> Event? {
  @history.row((student_id, line_id))?.read(private_rows.read_as(student_id))
}

spec fn State.new_line(self, before: State, student_id: Str, line_id: Str) -> Happening? {
  if before.history.row((student_id, line_id)) is not none { return none }
  @saved_event(student_id, line_id)?.what
}
