// Works out which missing facts could change a student's result. Nothing else is asked.
part asking_proofs

import ./scheme { Condition, Route, has_one_condition_per_question }
import ./verdict
import ./verdict { Answers, condition_standing, route_standing, verdict_for }

// The conditions to ask about, each once. They're unanswered, or were answered "not sure".
pub fn deciding_conditions(routes: [Route], facts: Answers) -> List<Condition> {
  claim every condition in result {
    verdict_for(routes, facts) == :undecided and condition_standing(condition, facts) == :open
  }

  claim every condition in result {
    any route in routes {
      is_worth_pursuing(route, routes, facts) and route.conditions.has(condition)
    }
  }

  claim if verdict_for(routes, facts) == :undecided {
    every route in routes {
      every condition in route.conditions {
        not is_worth_pursuing(route, routes, facts)
          or condition_standing(condition, facts) != :open
          or result.has(condition)
      }
    }
  }

  var found = List<Condition>()
  if verdict_for(routes, facts) != :undecided { return found }
  for route in routes {
    if not is_worth_pursuing(route, routes, facts) { continue }
    for condition in route.conditions {
      is_missing = condition_standing(condition, facts) == :open
      if is_missing and not found.has(condition) { found.push(condition) }
    }
  }

  found
}

// An open route is set aside if another needs only some of the same facts, since finishing the
// longer one would finish the shorter one on the way.
pub fn is_worth_pursuing(route: Route, routes: [Route], facts: Answers) -> Bool {
  claim if result { route_standing(route, facts) == :open }

  route_standing(route, facts) == :open
    and not routes.any(other => is_shortcut(other, route, facts))
}

fn is_shortcut(other: Route, route: Route, facts: Answers) -> Bool {
  route_standing(other, facts) == :open
    and has_all_missing(route, other, facts)
    and not has_all_missing(other, route, facts)
}

// Whether `route` has every condition that `other` is still waiting for.
fn has_all_missing(route: Route, other: Route, facts: Answers) -> Bool {
  other.conditions.all(it => condition_standing(it, facts) != :open or route.conditions.has(it))
}

// The same conditions, with those that bear on most routes first, and then those that are nearest
// to finishing one.
pub fn in_asking_order(routes: [Route], facts: Answers) -> List<Condition> {
  claim is_permutation(result, deciding_conditions(routes, facts))

  pursued = routes.filter(it => is_worth_pursuing(it, routes, facts))
  deciding_conditions(routes, facts).sorted_by(condition => {
    having_it = pursued.filter(route => route.conditions.has(condition))
    (-having_it.size, having_it.map(route => missing_count(route, facts)).min() else 0)
  })
}

pub fn missing_count(route: Route, facts: Answers) -> Int {
  route.conditions.count(it => condition_standing(it, facts) == :open)
}
