// What the rules on several subjects share.
part of state

fn is_by_staff(tx: saved_state.Tx) -> Bool { tx.role >= Role.clerk.rank() }
fn is_by_bursar(tx: saved_state.Tx) -> Bool { tx.role >= Role.bursar.rank() }

// Whether the change since `before` added such a line to the history of the reader's student.
fn State.gained_line(
  self,
  before: State,
  reader: Reader,
  is_wanted: fn(Happening) -> Bool,
) -> Bool {
  claim result == any id: Text {
    @new_line(before, reader.owner, id) is some(what) and is_wanted(what)
  }

  // The newest lines come first, so this stops at once unless a rule is being broken.
  for row in @history.all().under(reader.owner).reversed() {
    invariant every id: Text {
      _rest.rows_left().has((reader.owner, id))
        or not (@new_line(before, reader.owner, id) is some(what) and is_wanted(what))
    }

    if before.history.has(row.key()) { continue }
    if row.value().read(reader) is some(event) and is_wanted(event.what) { return true }
  }

  false
}

// Under the edition that the case was decided under, or else the one that's in force.
fn State.result_of(self, reader: Reader) -> Verdict? {
  decided = @decisions.get(reader.owner)
  edition = try @editions.get(decided?.read(reader)?.edition else @current_edition())
  stored = try @cases.get(reader.owner)
  case = try stored.read(reader)
  verdict_for(edition.routes, facts_from(case.answers, @checks_of(reader).checks))
}

fn State.answers_of(self, reader: Reader) -> Answers {
  claim identical(result, @saved_answers(reader.owner))

  stored = @cases.get(reader.owner) else return Answers()
  stored.read(reader)?.answers else Answers()
}

fn State.checks_of(self, reader: Reader) -> CaseChecks {
  claim identical(result, @saved_checks(reader.owner))

  stored = @checks.get(reader.owner) else return CaseChecks {}
  stored.read(reader) else CaseChecks {}
}
