// A student's own case.
import ../../src/cases { CaseFile, Entry }
import ./answering
import ./answer_list { AnswerList }
import ./check_note { signed_checks }
import ./history_panel { HistoryPanel, LatestNews }
import ./layout { Shell }
import ./objections { exact_time, refusal_wait }
import ./questionnaire { Questionnaire }
import ./result { FinalDecision, Result }
import ./route_map { RouteMap }

view MyCaseScreen() at "/my-case" in Shell {
  live mine = await Server.cases.mine()

  <title>"Your fee waiver"</title>
  if @mine is some(own) {
    <MyCase file={own.file} press_count={own.press_count}/>
  } else {
    <div class="empty">
      <h1>"Applications haven't opened yet"</h1>
      <p>"The bursar is still setting out the routes to a fee waiver."</p>
    </div>
  }
}

view MyCase(file: CaseFile, press_count: Int) {
  live wait = refusal_wait(file)

  <header>
    <hgroup>
      <h1>"Your fee waiver"</h1>
      if file.decision is none {
        <p>
          "Answer what you can. Each answer is saved at once, and the bursar's office can see it."
        </p>
      }
    </hgroup>
  </header>
  <div class="case">
    <div>
      <LatestNews student_id={file.student_id}/>
      if file.decision is some(decision) {
        <FinalDecision decision={decision} file={file}/>
        <AnswerList file={file}/>
      } else {
        <Result routes={file.routes} facts={file.facts} checks={file.checks}/>
        if @wait.until is some(moment) {
          <p class="alert warning objection">
            "This rests on a check that differs from your answer. To object, write to the office below. Your waiver can be refused from {exact_time(moment)}."
          </p>
        }
        <Questionnaire
          routes={file.routes}
          answers={file.answers}
          facts={file.facts}
          checks={signed_checks(file)}
          on.choose={answering.press(Entry { question: value.question, press_count }, value.answer)}
        />
      }
      if file.changed_at is not none {
        <HistoryPanel student_id={file.student_id} is_office={false}/>
      }
    </div>
    <aside><RouteMap routes={file.routes} facts={file.facts} checks={file.checks}/></aside>
  </div>
}
