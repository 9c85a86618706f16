import ./verdict { answers_of }

// Each of these findings, as a check that was made at that time.
fn checks_of(findings: Answers, at: Moment = Moment.epoch()) -> Checks {
  Map.of(findings.keys(), it => (copy it, Check { finding: findings[it], source: "A list", at }))
}

test "a check counts in the place of its answer, and leaves the others alone" {
  answers = answers_of(yes: "ab", no: "c", not_sure: "d")
  expect facts_from(answers, checks_of(answers_of(yes: "d", no: "a", not_sure: "c")))
    == answers_of(yes: "bd", no: "a", not_sure: "c")
  expect facts_from(answers, Checks()) == answers
}
