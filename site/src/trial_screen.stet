// Lets the bursar answer the draft as a student would. Nothing here reaches the server.
import icons { Icon }
import ../../share/verdict { Answers }
import ../../src/draft
import ./layout { Shell }
import ./questionnaire { Questionnaire }
import ./result { Result }
import ./route_map { RouteMap }

view TrialScreen() at "/routes/try" in Shell {
  live bench = await Server.draft.workbench()
  var answers = Answers()

  <title>"Try the draft"</title>
  <header>
    <hgroup>
      <h1>"Try the draft"</h1>
      <p>"This is what a student would see. Your answers aren't saved."</p>
    </hgroup>
    <div class="row">
      <a class="button ghost" href="/routes"><Icon name={icons.arrow_left}/>"Back to the draft"</a>
      <button disabled={@answers.is_empty()} on.click={@answers = Answers()}>"Start again"</button>
    </div>
  </header>
  if @bench.routes.is_empty() {
    <p class="empty">"Add a route to the draft first."</p>
  } else {
    <div class="case">
      <div>
        <Result routes={@bench.routes} facts={@answers}/>
        <Questionnaire
          routes={@bench.routes}
          answers={@answers}
          facts={@answers}
          on.choose={@answers[value.question] = value.answer}
        />
      </div>
      <aside><RouteMap routes={@bench.routes} facts={@answers}/></aside>
    </div>
  }
}
