// What the bursar does with the draft as a whole: starting it, publishing it and giving it up.
import calls { Seen }
import server/backend { Staff, Tx }
import ../share/scheme { Route, RoutePlan, Routes }
import ./access
import ./draft
import ./example
import ./state { ConditionRow, Edition, PlanRow, State }

// The drafted routes, and the number of the edition that they would replace.
pub data Proposal { routes: List<Route>, replaces: Int }

fn proposal_in(db: State) -> Proposal {
  Proposal { routes: draft.drafted_routes(db), replaces: db.current_edition() }
}

export mutation publish(staff: Staff, edit db: State, edit tx: Tx, seen: Seen<Proposal>) {
  access.check_may_draft(staff)
  proposal = proposal_in(db)
  seen.check_unchanged(proposal)
  routes = Routes.of(proposal.routes) else fail calls.invalid("Add at least one route first.")
  if db.editions.get(proposal.replaces)?.routes == routes {
    fail calls.invalid("These routes are already published.")
  }

  db.editions.insert(db.current_edition() + 1, Edition { routes, published_at: tx.now })
}

export mutation discard(staff: Staff, edit db: State, edit tx: Tx, seen: Seen<Proposal>) {
  access.check_may_draft(staff)
  seen.check_unchanged(proposal_in(db))
  edition = db.editions.get(db.current_edition())
    else fail calls.invalid("Nothing has been published to go back to.")

  replace_draft(edit db, edit tx, edition.routes)
}

export mutation load_example(staff: Staff, edit db: State, edit tx: Tx) {
  access.check_may_draft(staff)
  if db.conditions.size() > 0 {
    fail calls.invalid("The example only goes into an empty draft.")
  }

  replace_draft(edit db, edit tx, example.routes())
}

fn replace_draft(edit db: State, edit tx: Tx, routes: [Route]) {
  for id in db.plans.all().keys() { db.plans.remove(id) }
  for id in db.conditions.all().keys() { db.conditions.remove(id) }

  var ids = Map<Text, Text>()
  for route in routes {
    var plan = RoutePlan { name: route.name, condition_ids: [] }
    for condition in route.conditions {
      id = copy ids.get_or_insert(condition.question, tx.new_id())
      db.conditions.put(id, ConditionRow { condition })
      plan.condition_ids.push(id)
    }

    db.plans.insert(tx.new_id(), PlanRow { plan })
  }
}
