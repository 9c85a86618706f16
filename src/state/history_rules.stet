// The rules on a history's lines. That a change has to add a line is with the rules on that change.
part of state

fn keep_history_rules(before: State, after: State, edit tx: saved_state.Tx) {
  only_additions = after.history.all_changes(before.history, (key, old_row, new_row) => {
    old_row is none and new_row?.owner == key.0 and (is_by_staff(tx) or key.0 == tx.user_id)
  })

  kept_additions =
    tx.keeps_rule("a history is only added to, by its student or staff", only_additions)
  proved require kept_additions

  line_says_what_happened = after.history.all_changes(before.history, (key, _, new_row) => {
    reader = private_rows.read_as(key.0)
    event = new_row?.read(reader) else return false
    event.author_id == tx.user_id and event.at == tx.now and after.bears_out(event, before, reader)
  })

  kept_true_lines =
    tx.keeps_rule("a line says what happened, who did it and when", line_says_what_happened)
  proved require kept_true_lines

  is_within_daily_limit = after.history.all_changes(before.history, (key, _, _) => {
    is_by_staff(tx) or before.has_room_for_line(private_rows.read_as(key.0), tx.now)
  })

  kept_daily_limit = tx.keeps_rule("a student only adds so many lines a day", is_within_daily_limit)
  proved require kept_daily_limit
}

// Whether the change since `before` did this to the case of the reader's student.
fn State.bears_out(self, event: Event, before: State, reader: Reader) -> Bool {
  (was_decided, is_decided) = (before.decisions.has(reader.owner), @decisions.has(reader.owner))
  match event.what {
    :wrote(_) => @cases.has(reader.owner)
    :changed_answer(question, was, now) => was != now
      and before.answers_of(reader).get(question) == was
      and @answers_of(reader).get(question) == now
    :decided(outcome, note) => {
      stored = @decisions.get(reader.owner) else return false
      decision = stored.read(reader) else return false
      not was_decided and decision.outcome == outcome and decision.note == note
    }
    :reopened(_) => was_decided and not is_decided
    :changed_routes(was, now) => was != now
      and not is_decided
      and (was_decided or @current_edition() > before.current_edition())
      and before.result_of(reader) == was
      and @result_of(reader) == now
    :checked(question, was, now, source) => {
      (earlier, later) = (before.checks_of(reader), @checks_of(reader))
      check = later.checks.get(question) else return false
      later.follows(earlier, question, event.author_id)
        and earlier.checks.get(question)?.finding == was
        and check.finding == now
        and check.source == source
        and check.at == event.at
        and @answers_of(reader).has(question)
        and @editions.get(@current_edition()) is some(edition)
        and edition.routes.any(route => route.conditions.any(it => it.question == question))
    }
    :withdrew_check(question, _) => {
      (earlier, later) = (before.checks_of(reader), @checks_of(reader))
      later.follows(earlier, question, event.author_id)
        and earlier.checks.has(question)
        and not later.checks.has(question)
    }
  }
}

// Whether these are the next revision, and name this author for the change to that question.
fn CaseChecks.follows(self, earlier: CaseChecks, question: Str, author_id: Str) -> Bool {
  @revision == earlier.revision + 1
    and @last_changes.get(question) == CheckChange { number: @revision, author_id }
}
