// One student's case, as the office sees it.
import calls
import icons { Icon }
import widgets/dialog
import widgets/relative_time { RelativeTime }
import ../../share/asking
import ../../share/verdict { verdict_for }
import ../../src/cases { CaseFile }
import ../../src/decisions { Basis, Outcome }
import ./history_panel { HistoryPanel }
import ./layout { Shell }
import ./result { Banner, FinalDecision }
import ./route_map { RouteMap }
import ./wording { routes_that_are }

view CaseScreen(id: Text) at "/cases/{id}" in Shell {
  live review = await Server.decisions.review(id)
  live file = @review.file

  <title>"{@file.name}'s case"</title>
  <header>
    <hgroup>
      <h1>{@file.name}</h1>
      <p>
        "{@file.email} · edition {@file.edition} of the routes"
        if @file.changed_at is some(moment) {
          " · last answered "
          <RelativeTime at={moment} is_past={true}/>
        }
      </p>
    </hgroup>
    <a class="button ghost" href="/cases"><Icon name={icons.arrow_left}/>"All cases"</a>
  </header>
  <div class="case">
    <div>
      if @file.decision is some(decision) {
        <FinalDecision decision={decision} file={@file}/>
      } else {
        <OpenCase file={@file} is_own={@review.is_own}/>
      }
      <HistoryPanel student_id={id} is_office={not @review.is_own}/>
    </div>
    <aside><RouteMap routes={@file.routes} answers={@file.answers}/></aside>
  </div>
}

view OpenCase(file: CaseFile, is_own: Bool) {
  live result = verdict_for(file.routes, file.answers)

  match @result {
    :qualifies => <Banner tone={:met} title="Qualifies">
      "Every condition of {routes_that_are(:met, file.routes, file.answers)} is met."
    </Banner>
    :does_not_qualify => <Banner tone={:failed} title="Doesn't qualify">
      "Every route has a definite failure."
    </Banner>
    :undecided => <Banner tone={:open} title="Undecided">
      "It can't be finalized until the answers settle it."
    </Banner>
  }
  if @result is :undecided {
    <MissingFacts file={file}/>
  } else if is_own {
    <p class="alert">"A colleague has to deal with your own case."</p>
  }
  <DecisionForm file={file} is_offered={@result is not :undecided and not is_own}/>
}

view MissingFacts(file: CaseFile) {
  <section>
    <h2>"What could decide it"</h2>
    <ul class="list entries missing">
      for condition in asking.in_asking_order(file.routes, file.answers) key condition.question {
        <li>
          <div>
            <span>{condition.question}</span>
            if not condition.hint.is_blank() { <small>{condition.hint}</small> }
          </div>
          if file.answers.has(condition.question) {
            <span class="badge warning">"Not sure"</span>
          } else {
            <span class="badge">"Unanswered"</span>
          }
        </li>
      }
    </ul>
  </section>
}

// This stays while it isn't offered, so that it notices a case that's unsettled and settled again.
view DecisionForm(file: CaseFile, is_offered: Bool) {
  live basis = Basis { student_id: file.student_id, revision: file.revision, edition: file.edition }
  live decision = calls.deciding_on(@basis)
  live is_granting = verdict_for(file.routes, file.answers) is :qualifies
  var note = ""

  fn finalize(outcome: Outcome) {
    (verb, is_destructive) = if outcome is :granted { ("Grant", false) } else { ("Refuse", true) }
    detail = "This is final, and locks their answers. Only the bursar can reopen the case."
    if await dialog.confirm(
      "{verb} {file.name}'s waiver?",
      detail,
      accept: verb,
      is_destructive: is_destructive,
    ) {
      await Server.decisions.decide(@decision.seen, outcome, @note)
    }
  }

  if is_offered {
    <form class="card" on.submit={await finalize(if @is_granting { :granted } else { :refused })}>
      <h2>"Final decision"</h2>
      <label>
        "Note to the student (optional)"
        <textarea rows="2" maxlength="2000" value={edit @note}></textarea>
      </label>
      <footer>
        <button class="primary">
          if @is_granting { "Grant the waiver" } else { "Refuse the waiver" }
        </button>
      </footer>
    </form>
  }
}
