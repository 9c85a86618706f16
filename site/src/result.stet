// The banner that tells a student where they stand.
import icons { Icon }
import locale
import ../../share/asking
import ../../share/checking { Checks, needs_checking }
import ../../share/scheme { Route }
import ../../share/verdict { Answers, route_standing, verdict_for }
import ../../src/cases { CaseFile, Ruling }
import ./wording { routes_that_are }

pub view Result(routes: List<Route>, facts: Answers, checks: Checks = Checks()) {
  <div role="status">
    match verdict_for(routes, facts) {
      :qualifies => <Banner tone={:met} title="You qualify">
        "You meet every condition of {routes_that_are(:met, routes, facts)}. "
        if needs_checking(routes, facts, checks) {
          "The office has checks to make before it records the final decision."
        } else {
          "A clerk will record the final decision."
        }
      </Banner>
      :does_not_qualify => <Banner tone={:failed} title="You don't qualify">
        "Each route has a condition that you don't meet. If an answer is wrong, change it before a clerk records the final decision."
        if not checks.is_empty() { " If a check is wrong, write to the office." }
      </Banner>
      :undecided => <Banner tone={:open} title="Still undecided">
        {whats_left(routes, facts)}
      </Banner>
    }
  </div>
}

fn whats_left(routes: [Route], facts: Answers) -> Text {
  open = routes.count(it => route_standing(it, facts) == :open)
  missing = asking.deciding_conditions(routes, facts).size
  "{open.with_noun("route is", "routes are")} open, and {missing.with_noun("fact", "facts")} could change your result."
}

pub view FinalDecision(decision: Ruling, file: CaseFile) {
  live signed = "{decision.clerk} recorded this final decision on {locale.date_time(decision.at)}."

  match decision.outcome {
    :granted => <Banner tone={:met} title="Waiver granted">
      "Every condition of {routes_that_are(:met, file.routes, file.facts)} is met. {@signed}"
    </Banner>
    :refused => <Banner tone={:failed} title="Waiver refused">
      "Each route has a condition that isn't met. {@signed}"
    </Banner>
  }
  if not decision.note.is_blank() { <blockquote class="written">{decision.note}</blockquote> }
}

pub view Banner(tone: verdict.Standing, title: Str, children: view()) {
  <div
    class="result"
    class.is-met={tone is :met}
    class.is-failed={tone is :failed}
    class.is-waiting={tone is :open}
  >
    match tone {
      :met => <Icon name={icons.circle_check}/>
      :failed => <Icon name={icons.circle_x}/>
      :open => <Icon name={icons.circle_dashed}/>
    }
    <div><h2>{title}</h2><p>children()</p></div>
  </div>
}
