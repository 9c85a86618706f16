// What the office's checks do to a case. The server and the page both use this.
import ./verdict { Answer, Answers }

// A form shows the message that follows the `where`.
pub type Source = Text
  where not it.is_blank() and it.char_count() <= 500, "Give a source of up to 500 characters."

// `finding` is :not_sure if the office couldn't confirm the fact. `at` is when the check was
// recorded, or last replaced.
pub data Check { finding: Answer, source: Source, at: Moment }

// Like an answer, a check is kept under the exact words of its question.
pub type Checks = Map<Text, Check>

// The student's answers, with each check in the place of its answer. Results go by these.
pub fn facts_from(answers: Answers, checks: Checks) -> Answers {
  claim every question: Text { result.get(question) == fact_for(question, answers, checks) }

  var facts = copy answers
  for question, check in checks {
    if answers.has(question) { facts[question] = check.finding }
  }

  facts
}

// ## The ticket's words, for the claims

pub spec fn fact_for(question: Str, answers: Answers, checks: Checks) -> Answer? {
  answer = try answers.get(question)
  checks.get(question)?.finding else answer
}
