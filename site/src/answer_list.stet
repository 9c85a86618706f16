// A case's answers, for someone who can't change them.
import ../../share/scheme { Condition, Route }
import ../../share/verdict { Answers }
import ./wording { answer_label }

// In the order that they were first answered. This leaves out questions that are no longer asked.
pub fn answered_conditions(routes: [Route], answers: Answers) -> List<Condition> {
  conditions = routes.flat_map(it => it.conditions)
  answers.keys().filter_map(question => conditions.first_where(it => it.question == question))
}

pub view AnswerList(routes: List<Route>, answers: Answers) {
  live answered = answered_conditions(routes, answers)

  <details class="all-answers">
    <summary>"All answers ({@answered.size})"</summary>
    <ul class="list entries">
      for condition in @answered key condition.question {
        answer = answers.get(condition.question) else continue
        <li><div>{condition.question}</div><b>{answer_label(answer)}</b></li>
      }
    </ul>
  </details>
}
