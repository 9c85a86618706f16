// A case's answers and their checks, for someone who can't change them.
import ../../share/scheme { Condition, Route }
import ../../share/verdict { Answers }
import ../../src/cases { CaseFile }
import ./check_note { CheckNote, signed_checks }
import ./wording { answer_label }

// In the order that they were first answered. This leaves out questions that are no longer asked.
pub fn answered_conditions(routes: [Route], answers: Answers) -> List<Condition> {
  conditions = routes.flat_map(it => it.conditions)
  answers.keys().filter_map(question => conditions.first_where(it => it.question == question))
}

pub view AnswerList(file: CaseFile) {
  live answered = answered_conditions(file.routes, file.answers)
  live checks = signed_checks(file)

  <details class="all-answers">
    <summary>"All answers ({@answered.size})"</summary>
    <ul class="list entries">
      for condition in @answered key condition.question {
        question = condition.question
        answer = file.answers.get(question) else continue
        <li>
          <div>{question}</div>
          <b>{answer_label(answer)}</b>
          <CheckNote signed={@checks.get(question)}/>
        </li>
      }
    </ul>
  </details>
}
