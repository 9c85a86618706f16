// One student's case, as the office sees it.
import icons { Icon }
import widgets/relative_time { RelativeTime }
import ../../share/asking
import ../../share/checking
import ../../share/verdict { route_standing, verdict_for }
import ../../src/cases { CaseFile }
import ../../src/decisions
import ./check_forms { CheckList }
import ./decision_forms { DecisionForm, ReopenForm }
import ./answer_list { AnswerList }
import ./history_panel { HistoryPanel }
import ./layout { Shell }
import ./result { Banner, FinalDecision }
import ./route_map { RouteMap }
import ./wording { routes_that_are }

view CaseScreen(id: Text) at "/cases/{id}" in Shell {
  live review = await Server.decisions.review(id)
  live file = @review.file
  var own_checks = List<Int>()

  <title>"{@file.name}'s case"</title>
  <header>
    <hgroup>
      <h1>{@file.name}</h1>
      <p>
        "{@file.email} · edition {@file.edition} of the routes"
        if @file.changed_at is some(moment) {
          " · last answered "
          <RelativeTime at={moment} is_past={true}/>
        }
      </p>
    </hgroup>
    <a class="button ghost" href="/cases"><Icon name={icons.arrow_left}/>"All cases"</a>
  </header>
  <div class="case">
    <div>
      if @file.decision is some(decision) {
        <FinalDecision decision={decision} file={@file}/>
        if @review.may_reopen { <ReopenForm basis={@review.basis}/> }
      } else {
        <OpenCase file={@file} is_own={@review.is_own}/>
      }
      <DecisionForm
        file={@file}
        basis={@review.basis}
        own_checks={@own_checks}
        is_own={@review.is_own}
        needs_reply={@review.has_unread}
      />
      if @file.decision is none and not @review.is_own {
        <CheckList file={@file} on.save={@own_checks.push(value)}/>
      } else {
        <AnswerList file={@file}/>
      }
      <HistoryPanel student_id={id} is_office={not @review.is_own}/>
    </div>
    <aside><RouteMap routes={@file.routes} facts={@file.facts} checks={@file.checks}/></aside>
  </div>
}

view OpenCase(file: CaseFile, is_own: Bool) {
  live result = verdict_for(file.routes, file.facts)

  match @result {
    :qualifies => <Banner tone={:met} title="Qualifies">
      "Every condition of {routes_that_are(:met, file.routes, file.facts)} is met."
    </Banner>
    :does_not_qualify => <Banner tone={:failed} title="Doesn't qualify">
      "Every route has a definite failure."
    </Banner>
    :undecided => <Banner tone={:open} title="Undecided">
      "It can't be finalized until the answers settle it."
    </Banner>
  }
  if file.reopenings > 0 {
    <p class="alert warning">
      "The bursar reopened this case. Read why below before you decide it."
    </p>
  }
  if checking.needs_checking(file.routes, file.facts, file.checks) { <LeftToCheck file={file}/> }
  if @result is :undecided {
    <MissingFacts file={file}/>
  } else if is_own {
    <p class="alert">"A colleague has to deal with your own case."</p>
  }
}

view LeftToCheck(file: CaseFile) {
  <section class="left-to-check">
    <h2>"Left to check"</h2>
    for route in file.routes.filter(it => route_standing(it, file.facts) == :met) key route.name {
      <h3>{route.name}</h3>
      <ul class="list entries">
        for condition in checking.left_to_check(route, file.checks) key condition.question {
          <li><div>{condition.question}</div></li>
        }
      </ul>
    }
  </section>
}

view MissingFacts(file: CaseFile) {
  <section>
    <h2>"What could decide it"</h2>
    <ul class="list entries missing">
      for condition in asking.in_asking_order(file.routes, file.facts) key condition.question {
        <li>
          <div>
            <span>{condition.question}</span>
            if not condition.hint.is_blank() { <small>{condition.hint}</small> }
          </div>
          if file.checks.has(condition.question) {
            <span class="badge warning">"Couldn't confirm"</span>
          } else if file.answers.has(condition.question) {
            <span class="badge warning">"Not sure"</span>
          } else {
            <span class="badge">"Unanswered"</span>
          }
        </li>
      }
    </ul>
  </section>
}
