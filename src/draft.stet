// The bursar's working copy of the conditions and routes. Students see none of it until it's
// published.
import calls { Edit, Seen }
import unicode
import server/backend { Staff, Tx }
import ../share/scheme { Condition, Route, RoutePlan }
import ./access
import ./state { ConditionRow, PlanRow, State }

pub data DraftCondition { key id: Text, condition: Condition }
pub data DraftRoute { key id: Text, plan: RoutePlan }

// `routes` is what students would get, with one for each of `plans`.
pub data Workbench {
  conditions: List<DraftCondition>,
  plans: List<DraftRoute>,
  routes: List<Route>,
}

export query workbench(staff: Staff, db: State) -> Workbench {
  access.check_may_draft(staff)
  Workbench {
    conditions: db.conditions.all()
      .map(row => DraftCondition { id: row.key(), condition: row.value().condition }),
    plans: db.plans.all().map(row => DraftRoute { id: row.key(), plan: row.value().plan }),
    routes: drafted_routes(db),
  }
}

fn plans(db: State) -> List<RoutePlan> { db.plans.all().map(row => row.value().plan) }

pub fn drafted_routes(db: State) -> List<Route> {
  plans(db).map(plan => Route {
    name: plan.name,
    conditions: plan.condition_ids.map(id => {
      db.conditions.get(id)?.condition else panic("a condition that's on a route can't be removed")
    }),
  })
}

// ## Conditions

export mutation add_condition(staff: Staff, edit db: State, edit tx: Tx, condition: Condition) {
  access.check_may_draft(staff)
  _ = save_condition(edit db, tx.new_id(), condition)
}

export mutation change_condition(
  staff: Staff,
  edit db: State,
  id: Text,
  change: Edit<Condition>,
) -> Condition {
  access.check_may_draft(staff)
  saved =
    db.conditions.get(id)?.condition else fail calls.not_found("That condition has been removed.")
  save_condition(edit db, id, change.over(saved))
}

fn save_condition(edit db: State, id: Str, typed: Condition) -> Condition {
  question = scheme.Question.of(unicode.trim(typed.question))
    else fail calls.invalid("Write a question.", field: "question")

  wanted = reading_key(question)
  for row in db.conditions.all() {
    if row.key() != id and reading_key(row.value().condition.question) == wanted {
      fail calls.invalid("Another condition already asks that.", field: "question")
    }
  }

  condition = Condition { ..typed, question }
  db.conditions.put(id, ConditionRow { condition })
  condition
}

export mutation remove_condition(staff: Staff, edit db: State, seen: Seen<DraftCondition>) {
  access.check_may_draft(staff)
  id = seen.value.id
  condition = db.conditions.get(id)?.condition else return
  seen.check_unchanged(DraftCondition { id, condition })
  if plans(db).first_where(it => it.condition_ids.has(id)) is some(plan) {
    fail calls.invalid("The route “{plan.name}” has this condition. Take it off there first.")
  }

  db.conditions.remove(id)
}

// ## Routes

export mutation add_route(staff: Staff, edit db: State, edit tx: Tx, plan: RoutePlan) {
  access.check_may_draft(staff)
  _ = save_route(edit db, tx.new_id(), plan)
}

export mutation change_route(
  staff: Staff,
  edit db: State,
  id: Text,
  change: Edit<RoutePlan>,
) -> RoutePlan {
  access.check_may_draft(staff)
  saved = db.plans.get(id)?.plan else fail calls.not_found("That route has been removed.")
  save_route(edit db, id, change.over(saved))
}

fn save_route(edit db: State, id: Str, typed: RoutePlan) -> RoutePlan {
  if typed.condition_ids.is_empty() {
    fail calls.invalid("Tick at least one condition, or everyone would qualify.")
  }

  if not typed.condition_ids.all(it => db.conditions.has(it)) {
    fail calls.invalid("One of those conditions has been removed. Open the route again.")
  }

  wanted = reading_key(typed.name)
  for row in db.plans.all() {
    if row.key() != id and reading_key(row.value().plan.name) == wanted {
      fail calls.invalid("Another route already has that name.", field: "name")
    }
  }

  // This drops repeats, and gives every route its conditions in the same order.
  condition_ids = db.conditions.all().keys().filter(it => typed.condition_ids.has(it))
  plan = RoutePlan { name: typed.name, condition_ids }
  db.plans.put(id, PlanRow { plan })
  plan
}

export mutation remove_route(staff: Staff, edit db: State, seen: Seen<DraftRoute>) {
  access.check_may_draft(staff)
  id = seen.value.id
  plan = db.plans.get(id)?.plan else return
  seen.check_unchanged(DraftRoute { id, plan })
  db.plans.remove(id)
}

// Two questions, or two names, are twins if they have the same key. Text that's pasted from a
// document brings odd spaces, and characters that can't be seen.
fn reading_key(text: Str) -> Text {
  var visible = ""
  for character in text.chars {
    if not unicode.is_default_ignorable(character) { visible.push_char(character) }
  }

  unicode.name_key(unicode.words(visible).join(" "))
}
