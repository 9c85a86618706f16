// What the tests in share/ use to spell out routes and answers.
import ./scheme { Condition, Route }
import ./verdict { Answers }

// A route whose questions are single letters. A capital is a condition that's met by a no.
pub fn route_of(letters: Str) -> Route {
  conditions = letters.bytes.map(letter => Condition {
    question: "{Char(letter)}".lower_ascii(),
    met_by: if letter is 'A'..='Z' { :no } else { :yes },
  })

  Route { name: letters, conditions }
}

// Each argument has the letters of the questions that got that answer.
pub fn answers_of(yes: Str = "", no: Str = "", not_sure: Str = "") -> Answers {
  var answers = Answers()
  for letter in yes.chars { answers["{letter}"] = :yes }
  for letter in no.chars { answers["{letter}"] = :no }
  for letter in not_sure.chars { answers["{letter}"] = :not_sure }
  answers
}
