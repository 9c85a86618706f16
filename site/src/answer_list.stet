// A case's answers and their checks, for someone who can't change them.
import locale
import ../../share/checking { Check }
import ../../share/scheme { Condition, Route }
import ../../share/verdict { Answers }
import ../../src/cases { CaseFile, LastChange }
import ./wording { answer_label, finding_label }

// In the order that they were first answered. This leaves out questions that are no longer asked.
pub fn answered_conditions(routes: [Route], answers: Answers) -> List<Condition> {
  conditions = routes.flat_map(it => it.conditions)
  answers.keys().filter_map(question => conditions.first_where(it => it.question == question))
}

pub view AnswerList(file: CaseFile) {
  live answered = answered_conditions(file.routes, file.answers)

  <details class="all-answers">
    <summary>"All answers ({@answered.size})"</summary>
    <ul class="list entries">
      for condition in @answered key condition.question {
        question = condition.question
        answer = file.answers.get(question) else continue
        <li>
          <div>{question}</div>
          <b>{answer_label(answer)}</b>
          <CheckNote check={file.checks.get(question)} change={file.check_changes.get(question)}/>
        </li>
      }
    </ul>
  </details>
}

// Draws nothing if there's no check.
pub view CheckNote(check: Check?, change: LastChange?) {
  if (check, change) is (some(made), some(last)) {
    <p class="check">
      <b>"Office check: {finding_label(made.finding)}"</b>
      <span class="written">"Source: {made.source}"</span>
      <small>"{last.author}, {locale.date_time(made.at)}"</small>
    </p>
  }
}
