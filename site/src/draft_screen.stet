// Where the bursar sets out the routes to a waiver.
import calls
import icons { Icon }
import widgets/dialog
import ../../share/scheme { Route }
import ../../src/draft { DraftCondition, DraftRoute, Workbench }
import ../../src/editions
import ./draft_forms { ConditionDialog, RouteDialog }
import ./layout { Shell }
import ./publish_bar { PublishBar }

view DraftScreen() at "/routes" in Shell {
  live bench = await Server.draft.workbench()
  live published = await Server.editions.current()

  <title>"Routes to a waiver"</title>
  <header>
    <hgroup>
      <h1>"Routes to a waiver"</h1>
      <p>"A student qualifies by meeting every condition on any one route."</p>
    </hgroup>
    if not @bench.routes.is_empty() {
      <a class="button" href="/routes/try"><Icon name={icons.play}/>"Try it as a student"</a>
    }
  </header>
  <PublishBar bench={@bench} published={@published}/>
  <RouteCards bench={@bench}/>
  <ConditionList bench={@bench}/>
}

view RouteCards(bench: Workbench) {
  var is_adding = false

  <section>
    <header>
      <h2>"Routes"</h2>
      <button disabled={bench.conditions.is_empty()} on.click={@is_adding = true}>
        <Icon name={icons.plus}/>
        "Add a route"
      </button>
    </header>
    if bench.plans.is_empty() {
      <p class="empty">
        "There are no routes yet. Write the conditions below, then group them here."
      </p>
    }
    <div class="routes" tabindex="-1">
      for i, drafted in bench.plans {
        route = bench.routes.get(i) else continue
        <RouteCard drafted={drafted} route={route} bench={bench}/>
      }
    </div>
  </section>
  if @is_adding {
    <RouteDialog choices={bench.conditions} on.close={@is_adding = false}/>
  }
}

view RouteCard(drafted: DraftRoute, route: Route, bench: Workbench) {
  live decision = calls.deciding_on(drafted)
  var is_editing = false

  <article class="card route">
    <header>
      <h3>{route.name}</h3>
      <RowButtons
        name={route.name}
        on.edit={@is_editing = true}
        on.remove={await Server.draft.remove_route(@decision.seen)}
      />
    </header>
    <ul>
      for condition in route.conditions key condition.question {
        <li>
          <span>
            {condition.question}
            if condition.must_be_checked { <small class="mark warning">"Must be checked"</small> }
          </span>
          <span class="badge">"Needs {condition.met_by.name}"</span>
        </li>
      }
    </ul>
    if easier_than(route, bench.routes) is some(easier) {
      <p class="alert warning">
        "Anyone who meets this route also meets “{easier}”, so it adds nobody."
      </p>
    }
  </article>
  if @is_editing {
    <RouteDialog saved={copy drafted} choices={bench.conditions} on.close={@is_editing = false}/>
  }
}

// The name of another route whose conditions are all on this one too.
fn easier_than(route: Route, routes: [Route]) -> Text? {
  routes.first_where(other => {
    other.name != route.name and other.conditions.all(it => route.conditions.has(it))
  })?.name
}

view ConditionList(bench: Workbench) {
  var is_adding = false

  <section>
    <header>
      <h2>"Conditions"</h2>
      <button on.click={@is_adding = true}><Icon name={icons.plus}/>"Add a condition"</button>
    </header>
    if bench.conditions.is_empty() {
      <p class="empty">"Each condition is a yes-or-no question. Several routes can share one."</p>
    }
    <ul class="list conditions" tabindex="-1">
      for drafted in bench.conditions {
        on_routes = bench.routes.filter(it => it.conditions.has(drafted.condition))
        <ConditionRow drafted={drafted} route_names={on_routes.map(it => it.name)}/>
      }
    </ul>
  </section>
  if @is_adding { <ConditionDialog on.close={@is_adding = false}/> }
}

view ConditionRow(drafted: DraftCondition, route_names: List<Text>) {
  live decision = calls.deciding_on(drafted)
  live condition = drafted.condition
  var is_editing = false

  <li>
    <div>
      {@condition.question}
      if @condition.must_be_checked { <small class="mark warning">"Must be checked"</small> }
      if route_names.is_empty() {
        <small class="warning">"On no route, so nobody is asked it"</small>
      } else {
        <small>{route_names.join(" · ")}</small>
      }
    </div>
    <span class="badge">"Needs {@condition.met_by.name}"</span>
    <RowButtons
      name={@condition.question}
      on.edit={@is_editing = true}
      on.remove={await Server.draft.remove_condition(@decision.seen)}
    />
    if @is_editing {
      <ConditionDialog saved={copy drafted} on.close={@is_editing = false}/>
    }
  </li>
}

view RowButtons(name: Str, on.edit, on.remove) {
  <span class="row-buttons">
    <button class="ghost icon" aria-label="Edit {name}" on.click={on.edit()}>
      <Icon name={icons.pencil}/>
    </button>
    <button
      class="ghost icon"
      aria-label="Remove {name}"
      on.click={
        title = "Remove “{name}” from the draft?"
        if await dialog.confirm(title, accept: "Remove", is_destructive: true) { await on.remove() }
      }
    >
      <Icon name={icons.trash_2}/>
    </button>
  </span>
}
