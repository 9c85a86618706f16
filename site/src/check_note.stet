// A check as it's shown beside an answer, with who made it.
import locale
import ../../share/checking { Check }
import ../../src/cases { CaseFile }
import ./wording { finding_label }

pub data SignedCheck { check: Check, author: Text }

// By question.
pub type SignedChecks = Map<Text, SignedCheck>

// A case's file has the authors apart from the checks, since it also says who withdrew one.
pub fn signed_checks(file: CaseFile) -> SignedChecks {
  var signed = SignedChecks()
  for question, change in file.check_changes {
    check = file.checks.get(question) else continue
    signed[question] = SignedCheck { check, author: change.author }
  }

  signed
}

// Draws nothing if there's no check.
pub view CheckNote(signed: SignedCheck?) {
  if signed is some(made) {
    <p class="check">
      <b>"Office check: {finding_label(made.check.finding)}"</b>
      <span class="written">"Source: {made.check.source}"</span>
      <small>"{made.author}, {locale.date_time(made.check.at)}"</small>
    </p>
  }
}
