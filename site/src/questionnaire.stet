// The next question, the facts that are worth finding out, and the answers so far.
import ../../share/asking
import ../../share/scheme { Condition, Route }
import ../../share/verdict { Answer, Answers }
import ./answering
import ./answer_list { answered_conditions }
import ./check_note { CheckNote, SignedCheck, SignedChecks }
import ./wording { answer_label }

pub data Choice { question: Text, answer: Answer }

pub view Questionnaire(
  routes: List<Route>,
  answers: Answers,
  facts: Answers,
  checks: SignedChecks = SignedChecks(),
  on.choose: Choice,
) {
  live deciding = asking.in_asking_order(routes, facts)
  live unanswered = @deciding.filter(it => not answers.has(it.question))
  live to_prove = @deciding.filter(it => checks.has(it.question))
  live to_find_out =
    @deciding.filter(it => answers.has(it.question) and not checks.has(it.question))
  live answered = answered_conditions(routes, answers).filter(it => not @deciding.has(it))

  if @unanswered.first() is some(next) {
    <QuestionCard
      key={next.question}
      condition={next}
      left={@unanswered.size}
      takes_focus={not answers.is_empty()}
      on.choose={on.choose(value)}
    />
  }
  if not @to_prove.is_empty() {
    <section class="to-prove">
      <h2>"The office needs proof"</h2>
      <p class="muted">
        "It couldn't confirm these, and each could still change your result. Write to it below."
      </p>
      <ul class="list entries" tabindex="-1">
        for condition in @to_prove key condition.question {
          answer = answers.get(condition.question) else continue
          <EntryRow
            condition={condition}
            answer={answer}
            note={condition.hint}
            check={checks.get(condition.question)}
            on.choose={on.choose(value)}
          />
        }
      </ul>
    </section>
  }
  if not @to_find_out.is_empty() {
    <section class="to-find-out">
      <h2>"Worth finding out"</h2>
      <p class="muted">"You weren't sure of these, and each could still change your result."</p>
      <ul class="list entries" tabindex="-1">
        for condition in @to_find_out key condition.question {
          <EntryRow
            condition={condition}
            answer={:not_sure}
            note={condition.hint}
            on.choose={on.choose(value)}
          />
        }
      </ul>
    </section>
  }
  if not @answered.is_empty() {
    <section class="answered">
      <h2>"Your answers"</h2>
      <ul class="list entries" tabindex="-1">
        for condition in @answered key condition.question {
          answer = answers.get(condition.question) else continue
          note = if answer is :not_sure and not checks.has(condition.question) {
            "No need to find out. It can't change your result."
          } else {
            ""
          }
          <EntryRow
            condition={condition}
            answer={answer}
            note={note}
            check={checks.get(condition.question)}
            on.choose={on.choose(value)}
          />
        }
      </ul>
    </section>
  }
}

view QuestionCard(condition: Condition, left: Int, takes_focus: Bool, on.choose: Choice) {
  <div class="card question">
    <p class="muted">
      if left == 1 { "Last question" } else { "At most {left} questions left" }
    </p>
    <h2 tabindex="-1" autofocus={takes_focus}>{condition.question}</h2>
    if not condition.hint.is_blank() { <p>{condition.hint}</p> }
    <AnswerButtons question={condition.question} chosen={none} on.choose={on.choose(value)}/>
    <p class="muted">
      "“Not sure” never counts as no. You can change an answer until the final decision."
    </p>
  </div>
}

view EntryRow(
  condition: Condition,
  answer: Answer,
  note: Str,
  check: SignedCheck? = none,
  on.choose: Choice,
) {
  <li>
    <div>
      <span>{condition.question}</span>
      if not note.is_blank() { <small>{note}</small> }
      if check is not none {
        <small>"You can change your answer, but the office's check counts instead."</small>
      }
    </div>
    <AnswerButtons question={condition.question} chosen={answer} on.choose={on.choose(value)}/>
    <CheckNote signed={check}/>
  </li>
}

view AnswerButtons(question: Str, chosen: Answer?, on.choose: Choice) {
  <div
    class="answer-buttons"
    class.segmented={chosen is not none}
    role="group"
    aria-label={question}
  >
    for answer in Answer.all key answer {
      <button
        aria-label="{answer_label(answer)}: {question}"
        aria-pressed={chosen.map(it => it == answer)}
        aria-busy={answering.is_being_saved(question, answer)}
        on.click={on.choose(Choice { question, answer })}
      >
        {answer_label(answer)}
      </button>
    }
  </div>
}
