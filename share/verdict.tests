// A route whose questions are single letters. A capital is a condition that's met by a no.
pub fn route_of(letters: Str) -> Route {
  conditions = letters.bytes.map(letter => Condition {
    question: "{Char(letter)}".lower_ascii(),
    met_by: if letter is 'A'..='Z' { :no } else { :yes },
  })

  Route { name: letters, conditions }
}

// Each argument has the letters of the questions that got that answer.
pub fn answers_of(yes: Str = "", no: Str = "", not_sure: Str = "") -> Answers {
  var answers = Answers()
  for letter in yes.chars { answers["{letter}"] = :yes }
  for letter in no.chars { answers["{letter}"] = :no }
  for letter in not_sure.chars { answers["{letter}"] = :not_sure }
  answers
}

fn on_two_routes(answers: Answers) -> Verdict {
  verdict_for([route_of("ab"), route_of("cD")], answers)
}

test "one route that's wholly met is enough, whatever happens on the others" {
  expect on_two_routes(answers_of(yes: "ab")) == :qualifies
  expect on_two_routes(answers_of(yes: "ab", no: "c")) == :qualifies
  expect on_two_routes(answers_of(yes: "c", no: "ad")) == :qualifies
}

test "parts of different routes don't add up to a waiver" {
  expect on_two_routes(answers_of(yes: "ac")) == :undecided
  expect on_two_routes(answers_of(yes: "acd", no: "b")) == :does_not_qualify
}

test "a student only fails once every route has a definite failure" {
  expect on_two_routes(answers_of()) == :undecided
  expect on_two_routes(answers_of(no: "ab")) == :undecided
  expect on_two_routes(answers_of(no: "ac", not_sure: "bd")) == :does_not_qualify
}

test "not sure doesn't count as no, even where a no would help" {
  expect on_two_routes(answers_of(no: "a", not_sure: "c")) == :undecided
  expect on_two_routes(answers_of(yes: "c", not_sure: "d")) == :undecided
}
