// The forms that finalize a case and reopen one.
import calls
import widgets/dialog
import ../../share/verdict { verdict_for }
import ../../src/cases { CaseFile }
import ../../src/decisions { Basis, Outcome }

// This stays while it isn't offered, so that it notices a case that's unsettled and settled again.
pub view DecisionForm(file: CaseFile, basis: Basis, is_offered: Bool) {
  live decision = calls.deciding_on(basis)
  live is_granting = verdict_for(file.routes, file.answers) is :qualifies
  var note = ""

  fn finalize(outcome: Outcome) {
    // The dialog hides the case, so whatever arrives while it's open hasn't been seen.
    seen = @decision.seen
    (verb, is_destructive) = if outcome is :granted { ("Grant", false) } else { ("Refuse", true) }
    detail = "This is final, and locks their answers. Only the bursar can reopen the case."
    if await dialog.confirm(
      "{verb} {file.name}'s waiver?",
      detail,
      accept: verb,
      is_destructive: is_destructive,
    ) {
      await Server.decisions.decide(seen, outcome, @note)
    }
  }

  if is_offered {
    <form class="card" on.submit={await finalize(if @is_granting { :granted } else { :refused })}>
      <h2>"Final decision"</h2>
      <label>
        "Note to the student (optional)"
        <textarea rows="2" maxlength="2000" value={edit @note}></textarea>
      </label>
      <footer>
        <button class="primary">
          if @is_granting { "Grant the waiver" } else { "Refuse the waiver" }
        </button>
      </footer>
    </form>
  }
}

pub view ReopenForm(basis: Basis) {
  live decision = calls.deciding_on(basis)
  var is_open = false

  if @is_open {
    <form class="card" on.submit={await Server.decisions.reopen(@decision.seen, form)}>
      <label>
        "Why are you reopening it?"
        <textarea name="reason" rows="2" required autofocus></textarea>
      </label>
      <p class="muted">
        "The student sees this, and can change their answers again. The newest routes will apply."
      </p>
      <footer>
        <button type="button" on.click={@is_open = false}>"Cancel"</button>
        <button class="primary">"Reopen"</button>
      </footer>
    </form>
  } else {
    <div><button on.click={@is_open = true}>"Reopen this case"</button></div>
  }
}
