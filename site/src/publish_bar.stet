// Says whether the draft is what students have, and offers to publish it if not.
import calls
import locale
import widgets/dialog
import widgets/toasts
import ../../src/draft { Workbench }
import ../../src/editions { Published }
import ../../src/publishing { Discarded, Proposal, Shift }
import ./wording { verdict_label }

pub view PublishBar(bench: Workbench, published: Published?) {
  live proposal = Proposal { routes: bench.routes, replaces: published?.number else 0 }
  live decision = calls.deciding_on(@proposal)
  live discarding = calls.deciding_on(Discarded {
    conditions: bench.conditions,
    plans: bench.plans,
    back_to: @proposal.replaces,
  })

  var is_reviewing = false

  if bench.conditions.is_empty() and published is none {
    <div class="alert notice">
      <p>"Write your own conditions and routes, or begin with an example and change it."</p>
      <button on.click={await Server.publishing.load_example()}>"Start from an example"</button>
    </div>
  } else if published is some(edition) and edition.routes == bench.routes {
    <p class="alert success notice">
      "Students have these routes. They're edition {edition.number}, from {locale.date_time(edition.published_at)}."
    </p>
  } else {
    <div class="alert warning notice">
      if published is some(edition) {
        <p>"This draft has changes. Students still have edition {edition.number}."</p>
        <button
          on.click={
            detail =
              "The draft goes back to edition {edition.number}, and loses any other conditions."
            if await dialog.confirm("Discard?", detail, accept: "Discard", is_destructive: true) {
              await Server.publishing.discard(@discarding.seen)
            }
          }
        >
          "Discard changes"
        </button>
      } else {
        <p>"This is a draft. Students can't apply until you publish it."</p>
      }
      <button class="primary" disabled={bench.routes.is_empty()} on.click={@is_reviewing = true}>
        "Review and publish"
      </button>
    </div>
  }
  if @is_reviewing {
    <PublishDialog
      proposal={@proposal}
      on.close={@is_reviewing = false}
      on.publish={
        await Server.publishing.publish(@decision.seen)
        @is_reviewing = false
        toasts.show("The routes are published.", kind: :success)
      }
    />
  }
}

view PublishDialog(proposal: Proposal, on.publish, on.close) {
  live impact = Server.publishing.impact()

  <dialog.Dialog class="editor" aria-label="Publish" on.close={on.close()}>
    <h2>"Publish edition {proposal.replaces + 1}?"</h2>
    <form on.submit={await on.publish()}>
      <p>
        "Its {proposal.routes.size.with_noun("route", "routes")} will apply at once to every case that has no final decision."
      </p>
      if @impact is some(shifts) { <Impact shifts={shifts}/> }
      <footer>
        <button type="button" on.click={on.close()}>"Not yet"</button>
        <button class="primary" disabled={@impact is none}>"Publish"</button>
      </footer>
    </form>
  </dialog.Dialog>
}

view Impact(shifts: List<Shift>) {
  if shifts.is_empty() {
    <p class="alert success">"No student's result will change."</p>
  } else {
    <p class="alert warning">"Some results will change, and those students will be emailed."</p>
    <ul class="list shifts">
      for shift in shifts key (shift.was, shift.now) {
        <li>
          <div>"{verdict_label(shift.was)} → {verdict_label(shift.now)}"</div>
          <b>{shift.students.with_noun("student", "students")}</b>
        </li>
      }
    </ul>
  }
}
