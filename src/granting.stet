// "Grant these", which grants the waivers of a page of cases at once. This is a part, and not a
// module, so that its call keeps the address decisions/grant_listed.
part of decisions

// A student whom the confirmation listed, and why they weren't granted their waiver.
pub data PassedOver { student_id: Text, why: Text }

pub data Tally { granted: Int, passed_over: List<PassedOver> }

// `seen` is the cases that the confirmation listed. One that can't be granted doesn't stop the
// rest.
export mutation grant_listed(
  staff: Staff,
  edit db: State,
  edit tx: Tx,
  seen: Seen<List<Basis>>,
  note: Note,
) -> Tally {
  spec is_staff = staff.role >= Role.clerk.rank()

  // Nobody is granted unless they were listed, as they still stand, and no decision is replaced.
  claim if succeeds {
    only_grants(seen.value, db, old db, old tx.user_id, old tx.now, note)
  }

  // Each student who is granted gains just one line, and nobody else gains any.
  claim if succeeds {
    only_tells_of_grants(db, old db, old tx.user_id, old tx.now, note)
  }

  claim if succeeds { adds_one_line_at_most(db, old db) }
  claim if succeeds { tells_of_each_grant(db, old db) }

  // Everyone who can be granted is, whatever has happened to the others. The rest are named.
  claim if is_staff {
    succeeds and every basis in seen.value {
      if is_grantable(basis, old db, old tx.user_id) {
        is_newly_decided(basis.student_id, db, old db)
      }
    }
  }

  claim if succeeds {
    every basis in seen.value { is_accounted_for(basis.student_id, result, db, old db) }
  }

  claim if succeeds {
    result.granted == db.decisions.size() - (old db).decisions.size()
  }

  var tally = Tally { granted: 0, passed_over: [] }
  for done, basis in seen.value {
    invariant tx.user_id == old tx.user_id and tx.now == old tx.now
    invariant only_grants(seen.value, db, old db, tx.user_id, tx.now, note)
    invariant only_tells_of_grants(db, old db, tx.user_id, tx.now, note)
    invariant adds_one_line_at_most(db, old db)
    invariant tells_of_each_grant(db, old db)
    invariant every earlier in seen.value[..done] {
      if is_staff and is_grantable(earlier, old db, tx.user_id) {
        is_newly_decided(earlier.student_id, db, old db)
      }
    }

    check_can_grant_from_list(db, tx, User.of_staff(staff), basis) catch refusal {
      tally.passed_over.push(PassedOver { student_id: basis.student_id, why: refusal.message })
      continue
    }

    line_id = record(edit db, edit tx, basis, :granted, note)
    tally.granted += 1

    // These are the two rows that the invariants have to account for.
    spec id = basis.student_id
    prove db.saved_decision(id) == Decision {
      outcome: :granted,
      revision: basis.revision,
      edition: basis.edition,
      clerk_id: tx.user_id,
      note,
      at: tx.now,
    }

    prove (old db).history.row((id, line_id)) is none
      and db.saved_event(id, line_id)
        == state.Event { at: tx.now, author_id: tx.user_id, what: :decided(:granted, note) }
  }

  tally
}

// For a clerk who has only seen the case's row.
pub fn check_can_grant_from_list(db: State, tx: Tx, user: User, basis: Basis) {
  claim if succeeds { is_grantable(basis, db, tx.user_id) }
  claim if user.role >= Role.clerk.rank() and is_grantable(basis, db, tx.user_id) { succeeds }

  access.check_is_not_own_case(tx, basis.student_id)
  file = cases.existing_file(db, user, basis.student_id)
  if file.decision is some(decision) {
    fail calls.invalid("{decision.clerk} had already decided {file.name}'s case.")
  }

  if file.reopenings > 0 {
    fail calls.invalid("The bursar has reopened this case. Open it, and read the reason first.")
  }

  needs_reply = access.waiting_message(db, user, basis.student_id) is not none
  check_can_finalize(file, needs_reply, basis, :granted, tx.now)
}

// ## For the claims

spec fn is_grantable(basis: Basis, db: State, clerk_id: Str) -> Bool {
  id = basis.student_id
  id != clerk_id
    and db.decisions.row(id) is none
    and db.saved_reopenings(id) <= 0
    and db.saved_waiting_message(id) is none
    and is_current(basis, db)
    and db.newest_routes() is some(routes)
    and verdict_for(routes, db.saved_facts(id)) == :qualifies
    and checking.can_be_granted(routes, db.saved_facts(id), db.saved_checks(id).checks)
}

spec fn is_newly_decided(id: Str, db: State, before: State) -> Bool {
  before.decisions.row(id) is none and db.decisions.row(id) is not none
}

spec fn is_accounted_for(id: Str, tally: Tally, db: State, before: State) -> Bool {
  is_newly_decided(id, db, before) or any passed in tally.passed_over { passed.student_id == id }
}

// Whether each change to the decisions is this clerk's grant, with this note, of a listed case.
spec fn only_grants(
  listed: [Basis],
  db: State,
  before: State,
  clerk_id: Text,
  at: Moment,
  note: Note,
) -> Bool {
  every id: Text {
    identical(db.decisions.row(id), before.decisions.row(id)) or any basis in listed {
      basis.student_id == id
        and is_grantable(basis, before, clerk_id)
        and db.saved_decision(id) == Decision {
          outcome: :granted,
          revision: basis.revision,
          edition: basis.edition,
          clerk_id,
          note,
          at,
        }
    }
  }
}

spec fn only_tells_of_grants(
  db: State,
  before: State,
  author_id: Text,
  at: Moment,
  note: Note,
) -> Bool {
  every key: (Text, Text) {
    identical(db.history.row(key), before.history.row(key))
      or (before.history.row(key) is none
        and is_newly_decided(key.0, db, before)
        and db.saved_event(key.0, key.1)
          == state.Event { at, author_id, what: :decided(:granted, note) })
  }
}

spec fn tells_of_each_grant(db: State, before: State) -> Bool {
  every id: Text {
    identical(db.decisions.row(id), before.decisions.row(id))
      or (db.saved_decision(id) is some(saved)
        and history.has_gained(db, before, id, :decided(saved.outcome, saved.note)))
  }
}

spec fn adds_one_line_at_most(db: State, before: State) -> Bool {
  every one: (Text, Text) {
    every other: (Text, Text) {
      one.0 != other.0
        or one == other
        or identical(db.history.row(one), before.history.row(one))
        or identical(db.history.row(other), before.history.row(other))
    }
  }
}
