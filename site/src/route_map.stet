// Each route, and how far a student's answers and the office's checks go along it.
import icons { Icon }
import ../../share/asking
import ../../share/checking { Checks }
import ../../share/scheme { Condition, Route }
import ../../share/verdict { Answers, condition_standing, route_standing, verdict_for }
import ./wording { answer_label, finding_label }

// How a condition is drawn. An `idle` one is missing, but couldn't change the result.
type Mark = met | failed | unsure | waiting | idle

fn mark_for(condition: Condition, facts: Answers, deciding: [Condition]) -> Mark {
  match condition_standing(condition, facts) {
    :met => :met
    :failed => :failed
    :open if not deciding.has(condition) => :idle
    :open => if facts.has(condition.question) { :unsure } else { :waiting }
  }
}

pub view RouteMap(routes: List<Route>, facts: Answers, checks: Checks = Checks()) {
  live deciding = asking.deciding_conditions(routes, facts)
  live is_settled = verdict_for(routes, facts) != :undecided

  <section class="route-map">
    <h2>"Routes to a waiver"</h2>
    for route in routes.sorted_by(it => route_standing(it, facts) != :met) key route.name {
      <RouteProgress
        route={route}
        facts={facts}
        checks={checks}
        deciding={@deciding}
        is_settled={@is_settled}
      />
    }
  </section>
}

view RouteProgress(
  route: Route,
  facts: Answers,
  checks: Checks,
  deciding: List<Condition>,
  is_settled: Bool,
) {
  live standing = route_standing(route, facts)

  <article class="card route" class.closed={@standing is :failed}>
    <header>
      <h3>{route.name}</h3>
      match @standing {
        :met => <span class="badge success">"Met"</span>
        :failed => <span class="badge danger">"Closed"</span>
        :open if is_settled => <span class="badge">"Not needed"</span>
        :open => <span class="badge primary">
          "Open, {asking.missing_count(route, facts)} to go"
        </span>
      }
    </header>
    <div class="track" aria-hidden="true">
      for condition in route.conditions key condition.question {
        <span class="is-{mark_for(condition, facts, deciding).name}"></span>
      }
    </div>
    <ul>
      for condition in route.conditions key condition.question {
        mark = mark_for(condition, facts, deciding)

        // A closed route only needs to say what closed it, and one that isn't needed says nothing.
        if @standing is :open and is_settled { continue }
        if @standing is :failed and mark is not :failed { continue }
        <ConditionLine
          condition={condition}
          mark={mark}
          answer={facts.get(condition.question)}
          is_checked={checks.has(condition.question)}
        />
      }
    </ul>
  </article>
}

view ConditionLine(condition: Condition, mark: Mark, answer: verdict.Answer?, is_checked: Bool) {
  <li class="is-{mark.name}">
    match mark {
      :met => <Icon name={icons.check}/>
      :failed => <Icon name={icons.x}/>
      :unsure => <Icon name={icons.circle_question_mark}/>
      :waiting => <Icon name={icons.circle_dashed}/>
      :idle => <Icon name={icons.minus}/>
    }
    <span>{condition.question}</span>
    <small>
      if mark is :idle {
        "Not needed"
      } else if answer is some(given) {
        if is_checked { "Office: {finding_label(given)}" } else { {answer_label(given)} }
      } else {
        "Needs {condition.met_by.name}"
      }
    </small>
  </li>
}
