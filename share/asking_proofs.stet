// Proofs that the questions asked are the right ones, in the student's terms. None of this runs.
part of asking

// No question is missed. Once those that are asked have a yes or a no, the case is settled.
pub proof fn the_questions_asked_are_enough(routes: [Route], facts: Answers, later: Answers) {
  require verdict.keeps_definite_answers(facts, later)
  require every condition in deciding_conditions(routes, facts) {
    condition_standing(condition, later) != :open
  }

  claim verdict_for(routes, later) != :undecided

  verdict.no_missing_fact_overturns_a_result(routes, facts, later)
  prove every route in routes {
    route_standing(route, facts) != :open or has_pursued_part(route, routes, facts)
  } by {
    if route_standing(route, facts) == :open { shortcuts_end(route, routes, facts) }
  }
}

spec fn has_pursued_part(route: Route, routes: [Route], facts: Answers) -> Bool {
  any other in routes {
    is_worth_pursuing(other, routes, facts) and has_all_missing(route, other, facts)
  }
}

// Each shortcut has fewer shortcuts of its own, so following them ends at a route that's pursued.
proof fn shortcuts_end(route: Route, routes: [Route], facts: Answers) {
  require routes.has(route) and route_standing(route, facts) == :open
  claim has_pursued_part(route, routes, facts)
  decreases routes.count(it => is_shortcut(it, route, facts))

  if routes.first_where(it => is_shortcut(it, route, facts)) is some(shorter) {
    counts_fewer(routes, it => is_shortcut(it, shorter, facts), it => is_shortcut(it, route, facts))
    shortcuts_end(shorter, routes, facts)
  }
}

proof fn counts_fewer(routes: [Route], narrow: fn(Route) -> Bool, wide: fn(Route) -> Bool) {
  require every route in routes { not narrow(route) or wide(route) }
  claim routes.count(narrow) <= routes.count(wide)
  claim if (any route in routes { wide(route) and not narrow(route) }) {
    routes.count(narrow) < routes.count(wide)
  }

  if routes.size > 0 { counts_fewer(routes[..routes.size - 1], narrow, wide) }
}

// No question is idle. For each one that's asked, the other missing facts could turn out so that
// its answer alone makes the difference between qualifying and not.
pub proof fn each_question_could_decide_it(routes: [Route], facts: Answers, asked: Condition) {
  require has_one_condition_per_question(routes)
  require facts.size + routes.flat_map(it => it.conditions).size < 1 << 30  // It fits in a Map.
  require deciding_conditions(routes, facts).has(asked)
  claim any rest: Answers { hangs_on(asked, routes, facts, rest) }

  route = routes.first_where(it => {
    is_worth_pursuing(it, routes, facts) and it.conditions.has(asked)
  }) else never

  rest = only_meeting(route, routes.flat_map(it => it.conditions), facts)
  only_that_route_is_left(route, routes, facts, rest)
  turns_on_one_answer(asked, route, routes, rest)

  // So `rest` is the way of turning out that the claim asks for.
  prove hangs_on(asked, routes, facts, rest)
}

// With the facts filled in by `only_meeting`, a route is met only if it has all that `route` was
// missing. That's what `route` having no shortcut comes to.
proof fn only_that_route_is_left(route: Route, routes: [Route], facts: Answers, rest: Answers) {
  require routes.has(route) and is_worth_pursuing(route, routes, facts)
  require verdict_for(routes, facts) == :undecided
  require verdict.keeps_definite_answers(facts, rest)
  require every other in routes {
    every condition in other.conditions {
      condition_standing(condition, facts) != :open
        or condition_standing(condition, rest)
          == (if route.conditions.has(condition) { :met } else { :failed })
    }
  }

  claim route_standing(route, rest) == :met
  claim every other in routes {
    route_standing(other, rest) == :failed or has_all_missing(other, route, facts)
  }

  prove every other in routes { not is_shortcut(other, route, facts) }
  prove every other in routes {
    route_standing(other, rest) == :failed or route_standing(other, facts) == :open
  }
}

proof fn turns_on_one_answer(asked: Condition, route: Route, routes: [Route], rest: Answers) {
  require has_one_condition_per_question(routes) and rest.size < 1 << 30
  require routes.has(route) and route.conditions.has(asked) and route_standing(route, rest) == :met
  require every other in routes {
    route_standing(other, rest) == :failed or other.conditions.has(asked)
  }

  claim verdict_for(routes, answered(rest, asked, is_met: true)) == :qualifies
  claim verdict_for(routes, answered(rest, asked, is_met: false)) == :does_not_qualify

  with_it = answered(rest, asked, is_met: true)
  prove every condition in route.conditions { condition_standing(condition, with_it) == :met }

  without = answered(rest, asked, is_met: false)
  prove every other in routes { route_standing(other, without) == :failed } by {
    prove every condition in other.conditions {
      condition.question != asked.question or condition == asked
    }
  }
}

spec fn hangs_on(asked: Condition, routes: [Route], facts: Answers, rest: Answers) -> Bool {
  verdict.keeps_definite_answers(facts, rest)
    and verdict_for(routes, answered(rest, asked, is_met: true)) == :qualifies
    and verdict_for(routes, answered(rest, asked, is_met: false)) == :does_not_qualify
}

fn answered(take facts: Answers, condition: Condition, is_met: Bool) -> Answers {
  facts[condition.question] = if is_met == (condition.met_by == :yes) { :yes } else { :no }
  facts
}

// Fills in the missing facts so that those on `route` are met, and all the others fail.
fn only_meeting(route: Route, conditions: [Condition], facts: Answers) -> Answers {
  require facts.size + conditions.size < 1 << 30
  require every a in conditions {
    every b in conditions { a.question != b.question or a == b }
  }

  claim never panics
  claim terminates
  claim result.size <= facts.size + conditions.size
  claim verdict.keeps_definite_answers(facts, result)
  claim every condition in conditions {
    condition_standing(condition, facts) != :open
      or condition_standing(condition, result)
        == (if route.conditions.has(condition) { :met } else { :failed })
  }

  var filled = copy facts
  for at, condition in conditions {
    invariant filled.size <= facts.size + at

    if condition_standing(condition, facts) == :open {
      filled = answered(filled, condition, is_met: route.conditions.has(condition))
    }
  }

  filled
}
