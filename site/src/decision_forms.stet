// The forms that finalize a case and reopen one.
import calls { Seen }
import notices
import widgets/dialog
import ../../share/checking { needs_checking }
import ../../share/verdict { verdict_for }
import ../../src/cases { CaseFile }
import ../../src/decisions { Basis, Note, Outcome }
import ./first_look { first_look }
import ./objections { exact_time, refusal_wait }

// A clerk needn't be told of their own checks, but one of those doesn't vouch for anyone else's
// that came before it.
fn past_own_checks(take basis: Basis, own_checks: [Int]) -> Basis {
  while own_checks.has(basis.check_revision + 1) { basis.check_revision += 1 }
  basis
}

// This stays while it isn't offered, so that it notices a case that's unsettled and settled again,
// or decided and reopened. `own_checks` has the number of each change that this screen has made to
// the checks.
pub view DecisionForm(
  file: CaseFile,
  basis: Basis,
  own_checks: List<Int>,
  is_own: Bool,
  needs_reply: Bool,
) {
  live look = first_look(basis)
  live result = verdict_for(file.routes, file.facts)
  live is_granting = @result is :qualifies
  live is_unchecked = needs_checking(file.routes, file.facts, file.checks)
  live wait = refusal_wait(file)
  var typed = ""

  fn finalize(outcome: Outcome, note: Note) {
    (verb, is_destructive) = if outcome is :granted { ("Grant", false) } else { ("Refuse", true) }
    detail = "This is final, and locks their answers. Only the bursar can reopen the case."
    if await dialog.confirm(
      "{verb} {file.name}'s waiver?",
      detail,
      accept: verb,
      is_destructive: is_destructive,
    ) {
      await @look.send(first => {
        // allow(unchecked-edit): No refresh changes either of these.
        seen = Seen.of(past_own_checks(first.value, own_checks))
        await Server.decisions.decide(seen, outcome, note)
      })

      @typed = ""
    }
  }

  // The warnings below already say this, and unlike an error they go once it's no longer true. A
  // `catch` won't do, since a refusal is shown anyway if its form has gone.
  task drop_repeated_warning {
    restart on notices.all

    for notice in notices.all {
      if notice.code == "needs_reply" { notice.choose(:dismiss) }
    }
  }

  if @wait.until is some(moment) {
    <p class="alert warning objection">
      "{file.name} has time to object to a check. The case can be refused from {exact_time(moment)}."
    </p>
  }
  if file.decision is none and @result is not :undecided and not is_own {
    <form
      class="card"
      on.submit={await finalize(if @is_granting { :granted } else { :refused }, form)}
    >
      <h2>"Final decision"</h2>
      <label>
        "Note to the student (optional)"
        <textarea name="note" rows="2" value={edit @typed}></textarea>
      </label>
      if needs_reply {
        <p class="alert warning" role="alert">
          "{file.name}'s message needs a reply first. Reply below, or say that none is needed."
        </p>
      }
      if @is_unchecked {
        <p class="alert warning">"It can't be granted until one route has all its checks."</p>
      }
      <footer>
        <button class="primary" disabled={needs_reply or @is_unchecked or @wait.until is not none}>
          if @is_granting { "Grant the waiver" } else { "Refuse the waiver" }
        </button>
      </footer>
    </form>
  } else if file.decision is none and needs_reply {
    <p class="alert warning">"There's a message below that needs a reply."</p>
  }
}

// This is the one act on a case that doesn't go by `first_look`. A reopening applies to the
// decision that's on the screen when it's sent, even if that changed while the reason was being
// typed.
pub view ReopenForm(basis: Basis) {
  live decision = calls.deciding_on(basis)
  var is_open = false

  if @is_open {
    <form class="card" on.submit={await Server.decisions.reopen(@decision.seen, form)}>
      <label>
        "Why are you reopening it?"
        <textarea name="reason" rows="2" required autofocus></textarea>
      </label>
      <p class="muted">
        "The student sees this, and can change their answers again. The newest routes will apply."
      </p>
      <footer>
        <button type="button" on.click={@is_open = false}>"Cancel"</button>
        <button class="primary">"Reopen"</button>
      </footer>
    </form>
  } else {
    <div><button on.click={@is_open = true}>"Reopen this case"</button></div>
  }
}
