// What someone writes is saved whole, or they're told why it wasn't.
import test_tabs { BrowserTab, css }
import server/scenarios { TestClient, checkpoint, wait }
import ../decisions { Outcome }
import ../helpers {
  bench, care, check_as, finalize, history_of, income, new_clerk, open_applications, open_case,
  own_case, qualified, say,
}
import ../main { play }
import ../people

with scenarios, test_tabs

// Unlike `type`, this enters it all at once.
fn paste_over(tab: BrowserTab, field: Str, text: Str) {
  tab.type(field, "")
  tab.paste(field, text)
}

test "a decision's note of 2,001 characters is refused and kept, and can be shortened" {
  (outcome, ending) = (each(Outcome.all), "Pay 1,250 pounds by 1 March.")
  (verb, note) =
    (if outcome is :granted { "Grant" } else { "Refuse" }, ending.pad_start(2_000, 'x'))
  play(() => {
    (_, cal, ann) = (open_applications([care, income]), new_clerk(), qualified("ann"))
    if outcome is :refused { say(ann, "Enrolled?", :no) }
    (office, field) = (open_case(cal, ann), "Note to the student (optional)")
    (before, since) = (history_of(ann), checkpoint())
    paste_over(office, field, "x{note}")
    office.click("{verb} the waiver")
    expect not office.is_visible("{verb} ann's waiver?")
    wait(1m)
    expect own_case(ann).decision is none and history_of(ann) == before
    expect since.outgoing_calls("MAIL").is_empty()
    expect office.is_visible("Keep this to 2,000 characters.") and office.value(field) == "x{note}"

    paste_over(office, field, note)
    office.click("{verb} the waiver")
    expect office.is_visible("{verb} ann's waiver?")
    office.click(verb)
    expect own_case(ann).decision is some(it) and it.outcome == outcome and it.note == note
  })
}

// ## Every field for text, once someone is signed in

table Field    | label: Str                              | limit: Int | send: Str {
  note         | "Note to the student (optional)"        | 2_000      | "Grant the waiver"
  listed_note  | "Note to each student (optional)"       | 2_000      | "Grant"
  message      | "Write to the bursar's office"          | 2_000      | "Send"
  reply        | "Write to the student"                  | 2_000      | "Send"
  reopening    | "Why are you reopening it?"             | 2_000      | "Reopen"
  source       | "Source"                                | 500        | "Record the check"
  withdrawal   | "Reason"                                | 500        | "Withdraw the check"
  question     | "Question"                              | 200        | "Save to the draft"
  hint         | "How a student can find out (optional)" | 500        | "Save to the draft"
  route        | "Name"                                  | 60         | "Save to the draft"
  invited_name | "Their name"                            | 100        | "Invite"
}

// Returns a tab that has the field, in a form that needs nothing else.
fn open_form(field: Field, bursar: TestClient, ann: TestClient) -> BrowserTab {
  if field is :reopening { finalize(bursar, ann, :granted) }
  if field is :withdrawal { check_as(bursar, ann, "In care?", :no) }
  tab = match field {
    :message => ann.open_tab("/my-case")
    :listed_note => bursar.open_tab("/cases")
    :question | :hint | :route => bursar.open_tab("/routes")
    :invited_name => bursar.open_tab("/people")
    :note | :reply | :reopening | :source | :withdrawal => open_case(bursar, ann)
  }

  match field {
    :note | :message | :reply => {}
    :listed_note => tab.click("Grant these (1)")
    :reopening => tab.click("Reopen this case")
    :source => {
      tab.click("Check In care?")
      tab.click(css("[name=finding][value=yes]"))
    }
    :withdrawal => tab.click("Withdraw the check of In care?")
    :question | :hint => tab.click("Edit In care?")
    :route => tab.click("Edit Care")
    :invited_name => {
      tab.click("Invite someone")
      tab.type("Their email", "di@example.com")
    }
  }

  tab
}

fn all_that_is_written(bursar: TestClient, ann: TestClient) -> List<Text> {
  var texts = bursar.send(Server.people.list()).map(it => it.name)
  for row in bench(bursar).conditions { texts.extend([row.condition.question, row.condition.hint]) }
  for row in bench(bursar).plans { texts.push(row.plan.name) }
  for what in history_of(ann) {
    match what {
      :wrote(text) | :reopened(text) | :decided(_, text) => texts.push(text)
      :checked(_, _, _, text) | :withdrew_check(_, text) => texts.push(text)
      :changed_answer(_, _, _) | :changed_routes(_, _) => {}
    }
  }

  texts
}

// A browser counts the second letter as two.
test "in every field, a text is saved whole if it fits, and is otherwise refused and kept" {
  (field, letter) = (each(Field.all), each("x", "🎓"))
  play(() => {
    (bursar, ann) = (open_applications([care, income]), qualified("ann"))
    (tab, longest) = (open_form(field, bursar, ann), letter.repeat(field.limit))
    before = all_that_is_written(bursar, ann)
    for text in [longest + letter, copy longest] {
      expect all_that_is_written(bursar, ann) == before
      paste_over(tab, field.label, text)
      expect tab.value(field.label) == text
      tab.click(field.send)
      if text != longest {
        expect tab.has_text(css(".field-error"), "{field.limit.with_commas()} characters")
        expect tab.value(field.label) == text
      } else if field is :note {
        tab.click("Grant")
      }
    }

    expect all_that_is_written(bursar, ann).has(longest)
  })
}
