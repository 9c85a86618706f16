// The dialogs that add a condition or a route to the draft, or edit the one that's `saved`.
import editing { Draft }
import widgets/dialog
import ../../src/draft { DraftCondition, DraftRoute }
import ./layout { Field }

pub view ConditionDialog(saved: DraftCondition? = none, on.close) {
  var typed = Draft.of(saved?.condition)

  <dialog.AlertDialog class="editor" aria-label="Condition" on.close={on.close()}>
    <h2>
      if saved is none { "Add a condition" } else { "Edit this condition" }
    </h2>
    <form
      edits={edit @typed}
      key={saved?.id else "new"}
      on.submit={
        if saved is some(row) {
          await Server.draft.change_condition(row.id, form)
        } else {
          await Server.draft.add_condition(form)
        }
        await on.close()
      }
    >
      <Field label="Question" value={edit @typed.question} required autofocus/>
      if saved is not none {
        <p class="muted">"If you change its words at all, students are asked it afresh."</p>
      }
      <label>
        "The answer that meets it"
        <select value={edit @typed.met_by}>
          <option value="yes">"Yes"</option>
          <option value="no">"No"</option>
        </select>
      </label>
      <label>
        <input type="checkbox" checked={edit @typed.must_be_checked}/>
        "Must be checked"
      </label>
      <p class="muted">
        "If it must, the office has to check the answer before a grant can rest on it."
      </p>
      <label>
        "How a student can find out (optional)"
        <textarea rows="3" value={edit @typed.hint}></textarea>
      </label>
      <SaveOrCancel on.cancel={on.close()}/>
    </form>
  </dialog.AlertDialog>
}

pub view RouteDialog(saved: DraftRoute? = none, choices: List<DraftCondition>, on.close) {
  var typed = Draft.of(copy saved?.plan)

  <dialog.AlertDialog class="editor" aria-label="Route" on.close={on.close()}>
    <h2>
      if saved is none { "Add a route" } else { "Edit this route" }
    </h2>
    <form
      edits={edit @typed}
      key={saved?.id else "new"}
      on.submit={
        if saved is some(row) {
          await Server.draft.change_route(row.id, form)
        } else {
          await Server.draft.add_route(form)
        }
        await on.close()
      }
    >
      <Field label="Name" value={edit @typed.name} required autofocus/>
      <fieldset class="choices">
        <legend>"A student has to meet all of these"</legend>
        for choice in choices {
          <label>
            <input type="checkbox" value={choice.id} checked={edit @typed.condition_ids}/>
            "{choice.condition.question} ({choice.condition.met_by.name})"
          </label>
        }
      </fieldset>
      <SaveOrCancel on.cancel={on.close()}/>
    </form>
  </dialog.AlertDialog>
}

view SaveOrCancel(on.cancel) {
  <footer>
    <button type="button" on.click={on.cancel()}>"Cancel"</button>
    <button class="primary">"Save to the draft"</button>
  </footer>
}
