import ./helpers { answers_of, route_of }

// Each of these findings, as a check that was made at that time.
fn checks_of(findings: Answers, at: Moment = Moment.epoch()) -> Checks {
  Map.of(findings.keys(), it => (copy it, Check { finding: findings[it], source: "A list", at }))
}

test "a check counts in the place of its answer, and leaves the others alone" {
  answers = answers_of(yes: "ab", no: "c", not_sure: "d")
  expect facts_from(answers, checks_of(answers_of(yes: "d", no: "a", not_sure: "c")))
    == answers_of(yes: "bd", no: "a", not_sure: "c")
  expect facts_from(answers, Checks()) == answers
}

// A route whose conditions all have to be checked.
fn marked(letters: Str) -> Route {
  conditions = route_of(letters).conditions.map(it => Condition { ..it, must_be_checked: true })
  Route { name: letters, conditions }
}

fn is_grantable(routes: [Route], yes: Str, checked: Str) -> Bool {
  can_be_granted(routes, answers_of(yes: yes), checks_of(answers_of(yes: checked)))
}

test "a grant needs one route that's both met and checked" {
  routes = [marked("ab"), marked("cd")]
  expect is_grantable(routes, "abcd", checked: "cd")
  expect not is_grantable(routes, "abcd", checked: "ac")
  expect not is_grantable([marked("ab"), route_of("cd")], "abc", checked: "a")
  expect is_grantable([marked("ab"), route_of("cd")], "abcd", checked: "")
}

fn on_day(day: Int) -> Moment { Moment.epoch() + 24h * day }

// Each of these questions is checked as No, on that day.
fn noes(days: [(Str, Int)]) -> Checks {
  Map.of(days, it => (Text(it.0), Check { finding: :no, source: "A list", at: on_day(it.1) }))
}

test "a refusal waits for the slowest route, and each route for its oldest failure" {
  (routes, answers) = ([route_of("ab"), route_of("cd")], answers_of(yes: "abc", not_sure: "d"))
  expect refusable_from(routes, answers, noes([("a", 5), ("b", 1), ("d", 3)])) == on_day(10)
  expect refusable_from(routes, answers, noes([("a", 5), ("c", 9), ("d", 3)])) == on_day(12)
  expect refusable_from(routes, answers, noes([("a", 5)])) is none
  expect not can_be_refused(routes, answers, noes([("a", 5)]), on_day(99))
}

test "a check is open to objection for exactly 168 hours, unless the answer agrees" {
  (routes, checks) = ([route_of("a")], noes([("a", 0)]))
  expect not can_be_refused(routes, answers_of(yes: "a"), checks, on_day(7) - 1ms)
  expect can_be_refused(routes, answers_of(yes: "a"), checks, on_day(7))
  expect not can_be_refused(routes, answers_of(not_sure: "a"), checks, on_day(-1))
  expect can_be_refused(routes, answers_of(no: "a"), checks, on_day(0))
}

test "a failure in the student's own words needs no wait, unless a check has overruled it" {
  (routes, answers) = ([route_of("aB")], answers_of(yes: "ab"))
  expect can_be_refused(routes, answers, noes([("a", 0)]), on_day(0))
  expect refusable_from(routes, answers, noes([("a", 0), ("b", 0)])) == on_day(7)
}
