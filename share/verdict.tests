import ./helpers { answers_of, route_of }

fn on_two_routes(answers: Answers) -> Verdict {
  verdict_for([route_of("ab"), route_of("cD")], answers)
}

test "one route that's wholly met is enough, whatever happens on the others" {
  expect on_two_routes(answers_of(yes: "ab")) == :qualifies
  expect on_two_routes(answers_of(yes: "ab", no: "c")) == :qualifies
  expect on_two_routes(answers_of(yes: "c", no: "ad")) == :qualifies
}

test "parts of different routes don't add up to a waiver" {
  expect on_two_routes(answers_of(yes: "ac")) == :undecided
  expect on_two_routes(answers_of(yes: "acd", no: "b")) == :does_not_qualify
}

test "a student only fails once every route has a definite failure" {
  expect on_two_routes(answers_of()) == :undecided
  expect on_two_routes(answers_of(no: "ab")) == :undecided
  expect on_two_routes(answers_of(no: "ac", not_sure: "bd")) == :does_not_qualify
}

test "not sure doesn't count as no, even where a no would help" {
  expect on_two_routes(answers_of(no: "a", not_sure: "c")) == :undecided
  expect on_two_routes(answers_of(yes: "c", not_sure: "d")) == :undecided
}
