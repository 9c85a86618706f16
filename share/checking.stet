// What the office's checks do to a case. The server and the page both use this.
import ./scheme { Condition, Route }
import ./verdict
import ./verdict { Answer, Answers, route_standing }

// A form shows the message that follows the `where`.
pub type Source = Text
  where not it.is_blank() and it.char_count() <= 500, "Give a source of up to 500 characters."

// `finding` is :not_sure if the office couldn't confirm the fact. `at` is when the check was
// recorded, or last replaced.
pub data Check { finding: Answer, source: Source, at: Moment }

// Like an answer, a check is kept under the exact words of its question.
pub type Checks = Map<Text, Check>

// The student's answers, with each check in the place of its answer. Results go by these.
pub fn facts_from(answers: Answers, checks: Checks) -> Answers {
  claim every question: Text { result.get(question) == fact_for(question, answers, checks) }

  var facts = copy answers
  for question, check in checks {
    if answers.has(question) { facts[question] = check.finding }
  }

  facts
}

// The route's marked conditions that have no check.
pub fn left_to_check(route: Route, checks: Checks) -> List<Condition> {
  claim every condition: Condition {
    result.has(condition)
      == (route.conditions.has(condition)
        and condition.must_be_checked
        and not checks.has(condition.question))
  }

  route.conditions.filter(it => it.must_be_checked and not checks.has(it.question))
}

pub fn can_be_granted(routes: [Route], facts: Answers, checks: Checks) -> Bool {
  claim result == (any route in routes { is_met_and_checked(route, facts, checks) })

  routes.any(it => route_standing(it, facts) == :met and left_to_check(it, checks).is_empty())
}

// Whether the student qualifies, but can't be granted the waiver until more is checked.
pub fn needs_checking(routes: [Route], facts: Answers, checks: Checks) -> Bool {
  verdict.verdict_for(routes, facts) == :qualifies and not can_be_granted(routes, facts, checks)
}

// ## The ticket's words, for the claims

pub spec fn fact_for(question: Str, answers: Answers, checks: Checks) -> Answer? {
  answer = try answers.get(question)
  checks.get(question)?.finding else answer
}

pub spec fn is_met_and_checked(route: Route, facts: Answers, checks: Checks) -> Bool {
  verdict.is_wholly_met(route, facts) and every condition in route.conditions {
    not condition.must_be_checked or checks.has(condition.question)
  }
}

// ## What must never happen

// A marked condition is never taken on the student's word. Whatever they had answered to those, the
// waiver could still be granted.
pub proof fn no_grant_rests_on_a_marked_answer(
  routes: [Route],
  answers: Answers,
  checks: Checks,
  otherwise: Answers,
) {
  require every route in routes {
    every condition in route.conditions {
      otherwise.has(condition.question) == answers.has(condition.question)
        and (condition.must_be_checked
          or otherwise.get(condition.question) == answers.get(condition.question))
    }
  }

  claim can_be_granted(routes, facts_from(otherwise, checks), checks)
    == can_be_granted(routes, facts_from(answers, checks), checks)
}
