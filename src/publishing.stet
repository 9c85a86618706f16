// What the bursar does with the draft as a whole: starting it, publishing it and giving it up.
import calls { Seen }
import server/backend { Staff, Tx, User }
import ../share/scheme { Route, RoutePlan, Routes }
import ../share/verdict { Verdict, verdict_for }
import ./access
import ./cases
import ./draft { DraftCondition, DraftRoute, Workbench }
import ./example
import ./history
import ./state { ConditionRow, Edition, PlanRow, State }

// The drafted routes, and the number of the edition that they would replace.
pub data Proposal { routes: List<Route>, replaces: Int }

fn proposal_in(db: State) -> Proposal {
  Proposal { routes: draft.drafted_routes(db), replaces: db.current_edition() }
}

// How many students would go from one result to another.
pub data Shift { was: Verdict, now: Verdict, students: Int }

// What publishing the draft would do to the cases that have no final decision.
export query impact(staff: Staff, db: State) -> List<Shift> {
  access.check_may_draft(staff)
  routes = Routes.of(draft.drafted_routes(db)) else return []
  var counts = Map<(Verdict, Verdict), Int>()
  for change in changed_results(db, staff, routes) {
    counts.get_or_insert((change.was, change.now), 0) += 1
  }

  counts.map((results, students) => Shift { was: results.0, now: results.1, students })
}

data ChangedResult { student_id: Text, was: Verdict, now: Verdict }

fn changed_results(db: State, staff: Staff, routes: Routes) -> List<ChangedResult> {
  claim if succeeds {
    every change: ChangedResult { result.has(change) == would_change(change, db, routes) }
  }

  var changes = List<ChangedResult>()
  student_ids = cases.student_ids(db)
  for done, student_id in student_ids {
    invariant every change: ChangedResult {
      changes.has(change)
        == (would_change(change, db, routes) and student_ids[..done].has(change.student_id))
    }

    file = cases.existing_file(db, User.of_staff(staff), student_id)
    if file.decision is not none { continue }
    (was, now) = (verdict_for(file.routes, file.facts), verdict_for(routes, file.facts))
    if was != now { changes.push(ChangedResult { student_id, was, now }) }
  }

  changes
}

// Whether publishing `routes` would change the result of this student's open case in that way.
spec fn would_change(change: ChangedResult, db: State, routes: Routes) -> Bool {
  ChangedResult { student_id, was, now } = change
  db.saved_case(student_id) is not none
    and db.editions.row(db.current_edition()) is some(edition)
    and db.decisions.row(student_id) is none
    and was != now
    and was == verdict_for(edition.routes, db.saved_facts(student_id))
    and now == verdict_for(routes, db.saved_facts(student_id))
}

spec fn is_told(change: ChangedResult, db: State, before: State) -> Bool {
  history.has_gained(db, before, change.student_id, :changed_routes(change.was, change.now))
}

export mutation publish(staff: Staff, edit db: State, edit tx: Tx, seen: Seen<Proposal>) {
  // Students get the routes that the bursar was shown.
  claim if succeeds {
    db.newest_routes() is some(routes) and routes == seen.value.routes
  }

  // No student's result changes without a line that tells them.
  claim if succeeds and db.newest_routes() is some(routes) {
    every change: ChangedResult {
      not would_change(change, old db, routes) or is_told(change, db, old db)
    }
  }

  access.check_may_draft(staff)
  proposal = proposal_in(db)
  seen.check_unchanged(proposal)
  routes = Routes.of(proposal.routes) else fail calls.invalid("Add at least one route first.")
  if db.editions.get(proposal.replaces)?.routes == routes {
    fail calls.invalid("These routes are already published.")
  }

  changes = changed_results(db, staff, routes)
  for done, change in changes {
    invariant every earlier in changes[..done] { is_told(earlier, db, old db) }
    invariant tx.user_id == old tx.user_id and tx.now == old tx.now
    invariant every key: (Text, Text) {
      identical(db.history.row(key), old db.history.row(key))
        or (db.saved_event(key.0, key.1) is some(event)
          and event.author_id == tx.user_id
          and event.at == tx.now
          and event.what is :changed_routes(was, now)
          and would_change(ChangedResult { student_id: key.0, was, now }, old db, routes))
    }

    history.record(edit db, edit tx, change.student_id, :changed_routes(change.was, change.now))
  }

  db.editions.insert(db.current_edition() + 1, Edition { routes, published_at: tx.now })
}

// All that a discard deletes, including any condition that's on no route, and the number of the
// edition that takes its place.
pub data Discarded { conditions: List<DraftCondition>, plans: List<DraftRoute>, back_to: Int }

export mutation discard(staff: Staff, edit db: State, edit tx: Tx, seen: Seen<Discarded>) {
  access.check_may_draft(staff)
  Workbench { conditions, plans, routes: _ } = draft.workbench(staff, db)
  seen.check_unchanged(Discarded { conditions, plans, back_to: db.current_edition() })
  edition = db.editions.get(db.current_edition())
    else fail calls.invalid("Nothing has been published to go back to.")

  replace_draft(edit db, edit tx, edition.routes)
}

export mutation load_example(staff: Staff, edit db: State, edit tx: Tx) {
  access.check_may_draft(staff)
  if db.conditions.size() > 0 {
    fail calls.invalid("The example only goes into an empty draft.")
  }

  replace_draft(edit db, edit tx, example.routes())
}

fn replace_draft(edit db: State, edit tx: Tx, routes: [Route]) {
  for id in db.plans.all().keys() { db.plans.remove(id) }
  for id in db.conditions.all().keys() { db.conditions.remove(id) }

  var ids = Map<Text, Text>()
  for route in routes {
    var plan = RoutePlan { name: route.name, condition_ids: [] }
    for condition in route.conditions {
      id = copy ids.get_or_insert(condition.question, tx.new_id())
      db.conditions.put(id, ConditionRow { condition })
      plan.condition_ids.push(id)
    }

    db.plans.insert(tx.new_id(), PlanRow { plan })
  }
}
