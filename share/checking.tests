import ./verdict { answers_of, route_of }

// Each of these findings, as a check that was made at that time.
fn checks_of(findings: Answers, at: Moment = Moment.epoch()) -> Checks {
  Map.of(findings.keys(), it => (copy it, Check { finding: findings[it], source: "A list", at }))
}

test "a check counts in the place of its answer, and leaves the others alone" {
  answers = answers_of(yes: "ab", no: "c", not_sure: "d")
  expect facts_from(answers, checks_of(answers_of(yes: "d", no: "a", not_sure: "c")))
    == answers_of(yes: "bd", no: "a", not_sure: "c")
  expect facts_from(answers, Checks()) == answers
}

// A route whose conditions all have to be checked.
fn marked(letters: Str) -> Route {
  conditions = route_of(letters).conditions.map(it => Condition { ..it, must_be_checked: true })
  Route { name: letters, conditions }
}

fn is_grantable(routes: [Route], yes: Str, checked: Str) -> Bool {
  can_be_granted(routes, answers_of(yes: yes), checks_of(answers_of(yes: checked)))
}

test "a grant needs one route that's both met and checked" {
  routes = [marked("ab"), marked("cd")]
  expect is_grantable(routes, "abcd", checked: "cd")
  expect not is_grantable(routes, "abcd", checked: "ac")
  expect not is_grantable([marked("ab"), route_of("cd")], "abc", checked: "a")
  expect is_grantable([marked("ab"), route_of("cd")], "abcd", checked: "")
}
