// What the office's checks do to a case. The server and the page both use this.
import ./scheme { Condition, Route }
import ./verdict
import ./verdict { Answer, Answers, condition_standing, route_standing }

// A form shows the message that follows the `where`.
pub type Source = Text
  where not it.is_blank() and it.char_count() <= 500, "Give a source of up to 500 characters."

// `finding` is :not_sure if the office couldn't confirm the fact. `at` is when the check was
// recorded, or last replaced.
pub data Check { finding: Answer, source: Source, at: Moment }

// Like an answer, a check is kept under the exact words of its question.
pub type Checks = Map<Text, Check>

// The student's answers, with each check in the place of its answer. Results go by these.
pub fn facts_from(answers: Answers, checks: Checks) -> Answers {
  claim every question: Text { result.get(question) == fact_for(question, answers, checks) }

  var facts = copy answers
  for question, check in checks {
    if answers.has(question) { facts[question] = check.finding }
  }

  facts
}

// ## Conditions that must be checked

// The route's marked conditions that have no check.
pub fn left_to_check(route: Route, checks: Checks) -> List<Condition> {
  claim every condition: Condition {
    result.has(condition)
      == (route.conditions.has(condition)
        and condition.must_be_checked
        and not checks.has(condition.question))
  }

  route.conditions.filter(it => it.must_be_checked and not checks.has(it.question))
}

pub fn can_be_granted(routes: [Route], facts: Answers, checks: Checks) -> Bool {
  claim result == (any route in routes { is_met_and_checked(route, facts, checks) })

  routes.any(it => route_standing(it, facts) == :met and left_to_check(it, checks).is_empty())
}

// Whether the student qualifies, but can't be granted the waiver until more is checked.
pub fn needs_checking(routes: [Route], facts: Answers, checks: Checks) -> Bool {
  verdict.verdict_for(routes, facts) == :qualifies and not can_be_granted(routes, facts, checks)
}

// ## Time to object

const time_to_object = 168h

// When a check stops being open to objection. Gives none if the student's own answer agrees with
// it, or there's no check.
fn objection_ends(question: Str, answers: Answers, checks: Checks) -> Moment? {
  check = try checks.get(question)
  if answers.get(question) == check.finding { none } else { check.at + time_to_object }
}

// When the first of the route's definite failures stops being open to objection. Gives none if it
// has one that doesn't have to wait.
fn closed_from(route: Route, facts: Answers, answers: Answers, checks: Checks) -> Moment? {
  proved require identical(facts, facts_from(answers, checks))
  claim every now: Moment {
    has_firm_failure(route, answers, checks, now)
      == (verdict.has_definite_failure(route, facts) and not (result is some(from) and now < from))
  }

  failures = route.conditions.filter(it => condition_standing(it, facts) == :failed)
  if failures.any(it => objection_ends(it.question, answers, checks) is none) { return none }
  failures.filter_map(it => objection_ends(it.question, answers, checks)).min()
}

// The earliest time that a student who doesn't qualify can be refused, which may have passed. Gives
// none if there's nothing to wait for, or if that isn't their result.
pub fn refusable_from(routes: [Route], answers: Answers, checks: Checks) -> Moment? {
  spec is_failing = verdict.verdict_for(routes, facts_from(answers, checks)) == :does_not_qualify
  claim if not is_failing { result is none }
  claim every now: Moment {
    (every route in routes { has_firm_failure(route, answers, checks, now) })
      == (is_failing and not (result is some(from) and now < from))
  }

  facts = facts_from(answers, checks)
  if verdict.verdict_for(routes, facts) != :does_not_qualify { return none }

  var latest: Moment? = none
  for done, route in routes {
    invariant every now: Moment {
      (every earlier in routes[..done] { has_firm_failure(earlier, answers, checks, now) })
        == not (latest is some(from) and now < from)
    }

    if closed_from(route, facts, answers, checks) is some(from) {
      latest = max(from, latest else from)
    }
  }

  latest
}

pub fn can_be_refused(routes: [Route], answers: Answers, checks: Checks, now: Moment) -> Bool {
  claim result == (every route in routes { has_firm_failure(route, answers, checks, now) })

  verdict.verdict_for(routes, facts_from(answers, checks)) == :does_not_qualify
    and not (refusable_from(routes, answers, checks) is some(from) and now < from)
}

// ## NOTES.md's words, for the claims

pub spec fn fact_for(question: Str, answers: Answers, checks: Checks) -> Answer? {
  answer = try answers.get(question)
  checks.get(question)?.finding else answer
}

pub spec fn is_met_and_checked(route: Route, facts: Answers, checks: Checks) -> Bool {
  verdict.is_wholly_met(route, facts) and every condition in route.conditions {
    not condition.must_be_checked or checks.has(condition.question)
  }
}

spec fn is_open_to_objection(question: Str, answers: Answers, checks: Checks, now: Moment) -> Bool {
  checks.get(question) is some(check)
    and now < check.at + 168h
    and answers.get(question) != check.finding
}

// Whether the route has a definite failure that isn't open to objection.
spec fn has_firm_failure(route: Route, answers: Answers, checks: Checks, now: Moment) -> Bool {
  any condition in route.conditions {
    verdict.is_definitely_failed(condition, facts_from(answers, checks))
      and not is_open_to_objection(condition.question, answers, checks, now)
  }
}

// ## What must never happen

// Nobody is refused because of a check that's less than seven days old. If any or all of those were
// withdrawn, the student still wouldn't qualify.
pub proof fn no_refusal_rests_on_a_recent_check(
  routes: [Route],
  answers: Answers,
  checks: Checks,
  now: Moment,
  kept: Checks,
) {
  require can_be_refused(routes, answers, checks, now)
  require every question: Text {
    kept.get(question) == checks.get(question)
      or (not kept.has(question)
        and checks.get(question) is some(check)
        and now < check.at + 24h * 7)
  }

  claim verdict.verdict_for(routes, facts_from(answers, kept)) == :does_not_qualify
}

// A marked condition is never taken on the student's word. Whatever they had answered to those, the
// waiver could still be granted.
pub proof fn no_grant_rests_on_a_marked_answer(
  routes: [Route],
  answers: Answers,
  checks: Checks,
  otherwise: Answers,
) {
  require every route in routes {
    every condition in route.conditions {
      otherwise.has(condition.question) == answers.has(condition.question)
        and (condition.must_be_checked
          or otherwise.get(condition.question) == answers.get(condition.question))
    }
  }

  claim can_be_granted(routes, facts_from(otherwise, checks), checks)
    == can_be_granted(routes, facts_from(answers, checks), checks)
}
