// Granting a page of waivers at once: the confirmation, and what came of it.
import calls { Seen }
import widgets/dialog
import widgets/toasts
import ../../src/decisions { Note, Tally }
import ../../src/queue { Candidate }

// A confirmation that passed someone over.
data Report { listed: List<Candidate>, tally: Tally }

// These aren't a view's, so that they're still there after the clerk has opened one of the cases.
var reports: List<Report> = []

table granted_text(count: Int) -> Text {
  0    => "No waivers were granted."
  1    => "1 waiver was granted."
  else => "{count} waivers were granted."
}

pub view GrantDialog(listed: List<Candidate>, on.close) {
  // It's too late to cancel once the call is on its way.
  var is_sending = false

  fn grant(note: Note) {
    @is_sending = true

    // allow(unchecked-edit): `listed` is a copy, which no refresh changes.
    seen = Seen.of(listed.map(it => it.basis))
    tally = await Server.decisions.grant_listed(seen, note) catch refusal {
      @is_sending = false
      fail refusal
    }

    if tally.passed_over.is_empty() {
      toasts.show(granted_text(tally.granted), kind: :success)
    } else {
      @reports.push(Report { listed, tally })
    }

    await on.close()
  }

  <dialog.AlertDialog
    class="editor"
    aria-label="Grant waivers"
    on.close={if not @is_sending { on.close() }}
  >
    <h2>"Grant {listed.size.with_noun("waiver", "waivers")}?"</h2>
    <form on.submit={await grant(form)}>
      <p>"This is final, and locks their answers. Only the bursar can reopen a case."</p>
      <ul class="list listed" aria-label="Students" tabindex="0">
        for student in listed key student.basis.student_id {
          <li><div>{student.name}<small>{student.email}</small></div></li>
        }
      </ul>
      <label>
        "Note to each student (optional)"
        <textarea name="note" rows="2"></textarea>
      </label>
      <footer>
        <button type="button" disabled={@is_sending} on.click={on.close()}>"Cancel"</button>
        <button class="primary">"Grant"</button>
      </footer>
    </form>
  </dialog.AlertDialog>
}

pub view GrantReports() {
  for at, report in @reports key at {
    <div class="alert warning notice grant-report" role="alert">
      <p>"{granted_text(report.tally.granted)} Passed over:"</p>
      <ul>
        for passed in report.tally.passed_over key passed.student_id {
          student = report.listed.first_where(it => it.basis.student_id == passed.student_id)
            else panic("only a listed student is passed over")
          <li>
            <a href="/cases/{passed.student_id}">{student.name}</a>
            " ({student.email}): {passed.why}"
          </li>
        }
      </ul>
      <button on.click={_ = @reports.remove(at)}>"Dismiss"</button>
    </div>
  }
}
