// Where the office checks a student's answers.
import widgets/dialog
import ../../share/checking { Source }
import ../../share/verdict { Answer }
import ../../src/cases { CaseFile }
import ../../src/checks { Reason, Target }
import ./answer_list { answered_conditions }
import ./check_note { CheckNote, signed_checks }
import ./first_look { first_look }
import ./wording { answer_label, finding_label }

data Task { question: Text, is_withdrawal: Bool = false }

// `on.save` is given the number of each change that's made here.
pub view CheckList(file: CaseFile, on.save: Int) {
  live checks = signed_checks(file)
  var begun: Task? = none

  <section class="checks">
    <h2>"Answers and checks"</h2>
    <ul class="list entries" tabindex="-1">
      for condition in answered_conditions(file.routes, file.answers) key condition.question {
        question = condition.question
        answer = file.answers.get(question) else continue
        <li>
          <div>{question}</div>
          <b>{answer_label(answer)}</b>
          <span class="row row-buttons">
            if file.checks.has(question) {
              <button
                class="small"
                aria-label="Replace the check of {question}"
                on.click={@begun = Task { question }}
              >
                "Replace"
              </button>
              <button
                class="small"
                aria-label="Withdraw the check of {question}"
                on.click={@begun = Task { question, is_withdrawal: true }}
              >
                "Withdraw"
              </button>
            } else {
              <button
                class="small"
                aria-label="Check {question}"
                on.click={@begun = Task { question }}
              >
                "Check"
              </button>
            }
          </span>
          <CheckNote signed={@checks.get(question)}/>
        </li>
      }
    </ul>
  </section>
  if @begun is some(begun) {
    <CheckDialog
      key={begun.question}
      file={file}
      question={begun.question}
      is_withdrawal={begun.is_withdrawal}
      on.save={await on.save(value)}
      on.close={@begun = none}
    />
  }
}

view CheckDialog(file: CaseFile, question: Text, is_withdrawal: Bool, on.save: Int, on.close) {
  live last_change = file.check_changes.get(question)?.number
  live look =
    first_look(Target { student_id: file.student_id, question, last_change: @last_change })

  fn record(finding: Answer, source: Source) -> Int {
    await @look.send(seen => await Server.checks.record(seen, finding, source))
  }

  fn withdraw(reason: Reason) -> Int {
    await @look.send(seen => await Server.checks.withdraw(seen, reason))
  }

  <dialog.AlertDialog class="editor" aria-label="Check" on.close={on.close()}>
    <h2>
      if is_withdrawal { "Withdraw the check of “{question}”" } else { "Check “{question}”" }
    </h2>
    <form
      key={question}
      on.submit={
        number = if is_withdrawal { await withdraw(form) } else { await record(form) }
        await on.save(number)
        await on.close()
      }
    >
      if file.answers.get(question) is some(answer) {
        <p>"{file.name} answered " <b>{answer_label(answer)}</b> "."</p>
      }
      <CheckNote signed={signed_checks(file).get(question)}/>
      if is_withdrawal {
        <label>"Reason" <textarea name="reason" rows="2" required autofocus></textarea></label>
        <p class="muted">"The student sees this, and their own answer counts again."</p>
      } else {
        <fieldset class="choices">
          <legend>"What did you find?"</legend>
          for finding in Answer.all key finding {
            <label>
              <input type="radio" name="finding" value={finding.name} required/>
              {finding_label(finding)}
            </label>
          }
        </fieldset>
        <label>"Source" <textarea name="source" rows="2" required></textarea></label>
        <p class="muted">"The student sees this, and it counts in place of their answer."</p>
      }
      <footer>
        <button type="button" on.click={on.close()}>"Cancel"</button>
        <button class="primary">
          if is_withdrawal { "Withdraw the check" } else { "Record the check" }
        </button>
      </footer>
    </form>
  </dialog.AlertDialog>
}
