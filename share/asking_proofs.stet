// Proofs that the questions asked are the right ones, in the student's terms. None of this runs.
part of asking

// No question is missed. Once those that are asked have a yes or a no, the case is settled.
pub proof fn the_questions_asked_are_enough(routes: [Route], answers: Answers, later: Answers) {
  require verdict.keeps_definite_answers(answers, later)
  require every condition in deciding_conditions(routes, answers) {
    condition_standing(condition, later) != :open
  }

  claim verdict_for(routes, later) != :undecided

  verdict.no_missing_fact_overturns_a_result(routes, answers, later)
  prove every route in routes {
    route_standing(route, answers) != :open or has_pursued_part(route, routes, answers)
  } by {
    if route_standing(route, answers) == :open { shortcuts_end(route, routes, answers) }
  }
}

spec fn has_pursued_part(route: Route, routes: [Route], answers: Answers) -> Bool {
  any other in routes {
    is_worth_pursuing(other, routes, answers) and has_all_missing(route, other, answers)
  }
}

// Each shortcut has fewer shortcuts of its own, so following them ends at a route that's pursued.
proof fn shortcuts_end(route: Route, routes: [Route], answers: Answers) {
  require routes.has(route) and route_standing(route, answers) == :open
  claim has_pursued_part(route, routes, answers)
  decreases routes.count(it => is_shortcut(it, route, answers))

  if routes.first_where(it => is_shortcut(it, route, answers)) is some(shorter) {
    counts_fewer(
      routes,
      it => is_shortcut(it, shorter, answers),
      it => is_shortcut(it, route, answers),
    )
    shortcuts_end(shorter, routes, answers)
  }
}

proof fn counts_fewer(routes: [Route], narrow: fn(Route) -> Bool, wide: fn(Route) -> Bool) {
  require every route in routes { not narrow(route) or wide(route) }
  claim routes.count(narrow) <= routes.count(wide)
  claim if (any route in routes { wide(route) and not narrow(route) }) {
    routes.count(narrow) < routes.count(wide)
  }

  if routes.size > 0 { counts_fewer(routes[..routes.size - 1], narrow, wide) }
}

// No question is idle. For each one that's asked, the other missing facts could turn out so that
// its answer alone makes the difference between qualifying and not.
pub proof fn each_question_could_decide_it(routes: [Route], answers: Answers, asked: Condition) {
  require has_one_condition_per_question(routes)
  require answers.size + routes.flat_map(it => it.conditions).size < 1 << 30  // It fits in a Map.
  require deciding_conditions(routes, answers).has(asked)
  claim any rest: Answers { hangs_on(asked, routes, answers, rest) }

  route = routes.first_where(it => {
    is_worth_pursuing(it, routes, answers) and it.conditions.has(asked)
  }) else never

  rest = only_meeting(route, routes.flat_map(it => it.conditions), answers)
  only_that_route_is_left(route, routes, answers, rest)
  turns_on_one_answer(asked, route, routes, rest)

  // So `rest` is the way of turning out that the claim asks for.
  prove hangs_on(asked, routes, answers, rest)
}

// With the facts filled in by `only_meeting`, a route is met only if it has all that `route` was
// missing. That's what `route` having no shortcut comes to.
proof fn only_that_route_is_left(route: Route, routes: [Route], answers: Answers, rest: Answers) {
  require routes.has(route) and is_worth_pursuing(route, routes, answers)
  require verdict_for(routes, answers) == :undecided
  require verdict.keeps_definite_answers(answers, rest)
  require every other in routes {
    every condition in other.conditions {
      condition_standing(condition, answers) != :open
        or condition_standing(condition, rest)
          == (if route.conditions.has(condition) { :met } else { :failed })
    }
  }

  claim route_standing(route, rest) == :met
  claim every other in routes {
    route_standing(other, rest) == :failed or has_all_missing(other, route, answers)
  }

  prove every other in routes { not is_shortcut(other, route, answers) }
  prove every other in routes {
    route_standing(other, rest) == :failed or route_standing(other, answers) == :open
  }
}

proof fn turns_on_one_answer(asked: Condition, route: Route, routes: [Route], rest: Answers) {
  require has_one_condition_per_question(routes) and rest.size < 1 << 30
  require routes.has(route) and route.conditions.has(asked) and route_standing(route, rest) == :met
  require every other in routes {
    route_standing(other, rest) == :failed or other.conditions.has(asked)
  }

  claim verdict_for(routes, answered(rest, asked, is_met: true)) == :qualifies
  claim verdict_for(routes, answered(rest, asked, is_met: false)) == :does_not_qualify

  with_it = answered(rest, asked, is_met: true)
  prove every condition in route.conditions { condition_standing(condition, with_it) == :met }

  without = answered(rest, asked, is_met: false)
  prove every other in routes { route_standing(other, without) == :failed } by {
    prove every condition in other.conditions {
      condition.question != asked.question or condition == asked
    }
  }
}

spec fn hangs_on(asked: Condition, routes: [Route], answers: Answers, rest: Answers) -> Bool {
  verdict.keeps_definite_answers(answers, rest)
    and verdict_for(routes, answered(rest, asked, is_met: true)) == :qualifies
    and verdict_for(routes, answered(rest, asked, is_met: false)) == :does_not_qualify
}

fn answered(take answers: Answers, condition: Condition, is_met: Bool) -> Answers {
  answers[condition.question] = if is_met == (condition.met_by == :yes) { :yes } else { :no }
  answers
}

// Fills in the missing facts so that those on `route` are met, and all the others fail.
fn only_meeting(route: Route, conditions: [Condition], answers: Answers) -> Answers {
  require answers.size + conditions.size < 1 << 30
  require every a in conditions {
    every b in conditions { a.question != b.question or a == b }
  }

  claim never panics
  claim terminates
  claim result.size <= answers.size + conditions.size
  claim verdict.keeps_definite_answers(answers, result)
  claim every condition in conditions {
    condition_standing(condition, answers) != :open
      or condition_standing(condition, result)
        == (if route.conditions.has(condition) { :met } else { :failed })
  }

  var filled = copy answers
  for at, condition in conditions {
    invariant filled.size <= answers.size + at

    if condition_standing(condition, answers) == :open {
      filled = answered(filled, condition, is_met: route.conditions.has(condition))
    }
  }

  filled
}
